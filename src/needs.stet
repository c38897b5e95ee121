// What a partly shipped unit still needs. It's owed all that was planned when its last piece
// shipped, but is committed only to the replacements by which it keeps a piece, and to their
// stand-ins.
import ./line { Batch, Count, Piece, Step, amount, count_of, joined }
import ./supply { Depot }
import ./weights { Weights, kit_weight, weight, weight_of }
import ./withdrawals { Records }

// The `loose` steps lead to an owed piece, but the unit isn't committed to them. In `pieces`, all
// that came by such a step is folded back into the part that it replaced.
pub type Needs { pub readonly pieces: List<Piece>, loose: Set<Step> }

pub fn Needs.new(unit: Batch, depot: Depot, serial: Int) -> Needs {
  records = Records { catalog: depot.catalog, withdrawn: depot.withdrawn }
  loose = loose_steps(unit, records)

  // A unit that's held as withdrawn isn't planned, and shows what it's owed.
  if loose.is_empty() or unit.owed.any(piece => is_stranded(piece, loose, depot, serial)) {
    return Needs { pieces: unit.owed, loose: Set() }
  }

  var pieces = copy unit.owed
  while deepest_loose(pieces, loose) is some(at) {
    pieces = with_kit_folded(pieces, at, records, depot)
  }

  Needs { pieces, loose }
}

fn loose_steps(unit: Batch, records: Records) -> Set<Step> {
  // Whatever the unit keeps came by its first step.
  if unit.owed.all(piece => piece.via.size <= 1) { return Set() }

  kept = Set.of(unit.shipped.flat_map(piece => piece.via.map(step => step.replacement)))
  var loose =
    Set.of(unit.owed.flat_map(piece => piece.via.filter(step => not kept.has(step.replacement))))
  loose.retain(step => not kept.any(id => records.are_alike(id, step.replacement, step.replaces)))
  loose
}

// How many of the piece's first steps the unit is committed to.
fn committed_steps(piece: Piece, loose: Set<Step>) -> Size {
  piece.via.find_where(step => loose.has(step)) else piece.via.size
}

fn is_stranded(piece: Piece, loose: Set<Step>, depot: Depot, serial: Int) -> Bool {
  piece.via[..committed_steps(piece, loose)].any(
    step => not depot.catalog.fits(step.replacement, serial)
  )
}

fn deepest_loose(pieces: [Piece], loose: Set<Step>) -> Size? {
  depths = pieces.map(piece => if committed_steps(piece, loose) < piece.via.size {
    piece.via.size
  } else {
    0
  })

  depths.find(try depths.filter(depth => depth > 0).max())
}

// Puts the part that the piece's last step replaced in the place of its whole kit.
fn with_kit_folded(pieces: [Piece], at: Size, records: Records, depot: Depot) -> List<Piece> {
  piece = pieces[at]
  step = piece.via[piece.via.size - 1]
  var kit = List<Piece>(), others = List<Piece>()
  for each in pieces[at..] {
    if have_same_way(each, piece, records) { kit.push(each) } else { others.push(each) }
  }

  quantity = Count(count_of(kit, piece.part) / step.quantity)
  for successor in records.kit(step.replacement, step.replaces) else panic("it was planned") {
    take_out(edit kit, successor.part, quantity * successor.quantity)
  }

  if not kit.is_empty() {
    panic("the unit keeps nothing of this kit, so it's owed whole")
  }

  replaced = Piece {
    part: step.replaces,
    quantity,
    price: depot.listing(step.replaces).price,
    via: piece.via[..piece.via.size - 1],
  }

  pieces[..at] + [replaced] + others
}

// A returned piece may name a replacement whose stand-in the others name.
fn have_same_way(ours: Piece, theirs: Piece, records: Records) -> Bool {
  if ours.via.size != theirs.via.size { return false }
  for at, step in ours.via {
    other = theirs.via[at]
    if step.replaces != other.replaces
        or not records.are_alike(step.replacement, other.replacement, step.replaces) {
      return false
    }
  }

  true
}

fn take_out(edit pieces: List<Piece>, part: Str, quantity: Int) {
  if count_of(pieces, part) != quantity {
    panic("the unit keeps nothing of this kit, so it's owed whole")
  }

  pieces.retain(piece => piece.part != part)
}

// ## Prices

// Prices a plan for these needs. An owed piece that stays the same part keeps its price, and any
// other costs its list price.
pub fn Needs.set_prices(self, edit unit: Batch, depot: Depot) {
  if @loose.is_empty() { return }

  var unmatched = copy unit.owed
  unit.ready = @priced(unit.ready, edit unmatched, depot)
  unit.waiting = @priced(unit.waiting, edit unmatched, depot)
}

fn Needs.priced(self, planned: [Piece], edit unmatched: List<Piece>, depot: Depot) -> List<Piece> {
  var priced = List<Piece>()
  for piece in planned {
    var left = Int(piece.quantity)
    while left > 0 and unmatched.find_where(owed => @stays_same(owed, piece)) is some(at) {
      owed = unmatched.remove(at)
      quantity = min(left, owed.quantity)
      if quantity < owed.quantity {
        unmatched.insert(at, Piece { ..owed, quantity: owed.quantity - quantity })
      }

      priced.push(Piece { ..piece, quantity, price: owed.price })
      left -= quantity
    }

    if left > 0 {
      priced.push(Piece { ..piece, quantity: left, price: depot.listing(piece.part).price })
    }
  }

  joined(priced)
}

// It's the same part, for the same need.
fn Needs.stays_same(self, owed: Piece, planned: Piece) -> Bool {
  if owed.part != planned.part { return false }
  count = committed_steps(owed, @loose) + 1
  parts_on_way(planned).first_items(count) == parts_on_way(owed).first_items(count)
}

fn parts_on_way(piece: Piece) -> List<Text> {
  piece.via.map(step => copy step.replaces) + [piece.part]
}
