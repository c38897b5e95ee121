// What a partly shipped unit still needs. It's owed all that was planned when its last piece
// shipped, but is committed only to the replacements by which it keeps a piece, and to their
// stand-ins.
import ./catalog { Catalog, Successor }
import ./line { Batch }
import ./piece { Count, Piece, Step, amount, come_from, count_of, joined }
import ./supply { Depot }
import ./weights {
  Weights, are_vias_balanced, folds_evenly, is_never_folded, is_step_balanced, kit_weight, weight,
  weight_of,
}
import ./withdrawals { are_alike }

// Whatever a unit keeps came by the same first step as all that it's owed. So an owed piece with no
// more steps than this is never folded back, and is needed whatever the plan.
pub const sure_steps = 1

// The claims have a term of their own for that, so that one slip can't change both.
claim every piece: Piece { (piece.via.size <= sure_steps) == is_never_folded(piece) }

// The `loose` steps lead to an owed piece, but the unit isn't committed to them. In `pieces`, all
// that came by such a step is folded back into the part that it replaced.
pub type Needs { pub readonly pieces: List<Piece>, loose: Set<Step> }

pub fn Needs.new(unit: Batch, depot: Depot, serial: Int) -> Needs {
  claim every weights: Weights {
    if folds_evenly(unit.owed, depot, weights) {
      weight(result.pieces, weights) == weight(unit.owed, weights)
    }
  }

  loose = loose_steps(unit, depot.catalog)

  // A unit that's held as withdrawn isn't planned, and shows what it's owed.
  if loose.is_empty() or unit.owed.any(piece => is_stranded(piece, loose, depot, serial)) {
    return Needs { pieces: unit.owed, loose: Set() }
  }

  var pieces = copy unit.owed
  while deepest_loose(pieces, loose) is some(at) { pieces = with_kit_folded(pieces, at, depot) }

  Needs { pieces, loose }
}

fn loose_steps(unit: Batch, catalog: Catalog) -> Set<Step> {
  if unit.owed.all(piece => piece.via.size <= sure_steps) { return Set() }

  kept = Set.of(unit.shipped.flat_map(piece => piece.via.map(step => step.replacement)))
  var loose =
    Set.of(unit.owed.flat_map(piece => piece.via.filter(step => not kept.has(step.replacement))))
  loose.retain(step => not kept.any(id => are_alike(catalog, id, step.replacement, step.replaces)))
  loose
}

// How many of the piece's first steps the unit is committed to.
fn committed_steps(piece: Piece, loose: Set<Step>) -> Size {
  piece.via.find_where(step => loose.has(step)) else piece.via.size
}

fn is_stranded(piece: Piece, loose: Set<Step>, depot: Depot, serial: Int) -> Bool {
  piece.via[..committed_steps(piece, loose)].any(
    step => not depot.catalog.fits(step.replacement, serial)
  )
}

fn deepest_loose(pieces: [Piece], loose: Set<Step>) -> Size? {
  depths = pieces.map(piece => if committed_steps(piece, loose) < piece.via.size {
    piece.via.size
  } else {
    0
  })

  depths.find(try depths.filter(depth => depth > 0).max())
}

// Puts the part that the piece's last step replaced in the place of its whole kit.
fn with_kit_folded(pieces: [Piece], at: Size, depot: Depot) -> List<Piece> {
  claim every weights: Weights {
    if are_vias_balanced(pieces, depot, weights) {
      weight(result, weights) == weight(pieces, weights)
        and are_vias_balanced(result, depot, weights)
    }
  }

  piece = pieces[at]
  step = piece.via[piece.via.size - 1]
  kit = depot.catalog.kit(step.replacement, step.replaces) else panic("it was planned")
  (in_kit, others) = split_by_via(pieces[at..], piece, depot.catalog)
  quantity = Count(count_of(in_kit, piece.part) / step.quantity)
  if not are_whole_kits(in_kit, kit, quantity) { panic("the unit keeps nothing of this kit") }

  replaced = Piece {
    part: step.replaces,
    quantity,
    price: depot.listing(step.replaces).price,
    via: piece.via[..piece.via.size - 1],
  }

  prove every weights: Weights {
    if is_step_balanced(step, depot, weights) {
      kit_weight(kit, weights) == weight_of(step.replaces, weights)
    }
  }

  pieces[..at] + [replaced] + others
}

// Returns the pieces that have the same `via` as `like`, and the others.
fn split_by_via(pieces: [Piece], like: Piece, catalog: Catalog) -> (List<Piece>, List<Piece>) {
  claim every piece in result.1 { pieces.has(piece) }
  claim every weights: Weights {
    weight(result.0, weights) + weight(result.1, weights) == weight(pieces, weights)
  }

  var same = List<Piece>(), others = List<Piece>()
  for at, piece in pieces {
    invariant every weights: Weights {
      weight(same, weights) + weight(others, weights) == weight(pieces[..at], weights)
    }

    if have_same_via(piece, like, catalog) { same.push(piece) } else { others.push(piece) }
  }

  (same, others)
}

// A returned piece may name a replacement whose stand-in the others name.
fn have_same_via(ours: Piece, theirs: Piece, catalog: Catalog) -> Bool {
  if ours.via.size != theirs.via.size { return false }
  for at, step in ours.via {
    other = theirs.via[at]
    if step.replaces != other.replaces
        or not are_alike(catalog, step.replacement, other.replacement, step.replaces) {
      return false
    }
  }

  true
}

fn are_whole_kits(take pieces: List<Piece>, kit: [Successor], count: Count) -> Bool {
  claim every weights: Weights {
    if result {
      weight(old pieces, weights) == count * kit_weight(kit, weights)
    }
  }

  for at, successor in kit {
    invariant every weights: Weights {
      weight(pieces, weights) + count * kit_weight(kit[..at], weights)
        == weight(old pieces, weights)
    }

    if take_out(edit pieces, successor.part) != count * successor.quantity { return false }
  }

  pieces.is_empty()
}

// Returns how many of the part there were.
fn take_out(edit pieces: List<Piece>, part: Str) -> Int {
  claim every weights: Weights {
    weight(pieces, weights) + result * weight_of(part, weights) == weight(old pieces, weights)
  }

  var count = 0
  while pieces.find_where(piece => piece.part == part) is some(at) {
    count += pieces.remove(at).quantity
  }

  count
}

// ## Prices

// Prices a plan for these needs. An owed piece that stays the same part keeps its price, and any
// other costs its list price.
pub fn Needs.set_prices(self, edit unit: Batch, depot: Depot) {
  claim unit == (Batch { ..old unit, ready: unit.ready, waiting: unit.waiting })
  claim are_same_but_for_price(unit.ready, (old unit).ready)
    and are_same_but_for_price(unit.waiting, (old unit).waiting)

  if @loose.is_empty() { return }

  var unmatched = copy unit.owed
  unit.ready = @priced(unit.ready, edit unmatched, depot)
  unit.waiting = @priced(unit.waiting, edit unmatched, depot)
}

fn Needs.priced(self, planned: [Piece], edit unmatched: List<Piece>, depot: Depot) -> List<Piece> {
  claim are_same_but_for_price(result, planned)

  var priced = List<Piece>()
  for at, piece in planned {
    invariant are_same_but_for_price(priced, planned[..at])

    priced.append(@priced_piece(piece, edit unmatched, depot))
  }

  joined(priced)
}

fn Needs.priced_piece(
  self,
  piece: Piece,
  edit unmatched: List<Piece>,
  depot: Depot,
) -> List<Piece> {
  claim are_same_but_for_price(result, [piece])

  var priced = List<Piece>(), left = Int(piece.quantity)
  while left > 0 {
    invariant left >= 0
      and every each in priced { each.part == piece.part and each.via == piece.via }
    invariant every part: Text {
      amount(priced, part) == if part == piece.part { piece.quantity - left } else { 0 }
    }

    var share = Piece { ..piece, quantity: left, price: depot.listing(piece.part).price }
    if unmatched.find_where(owed => @stays_same(owed, piece)) is some(at) {
      share.quantity = min(left, unmatched[at].quantity)
      share.price = unmatched[at].price
      if share.quantity < unmatched[at].quantity {
        unmatched[at].quantity -= share.quantity
      } else {
        _ = unmatched.remove(at)
      }
    }

    left -= share.quantity
    priced.push(share)
  }

  priced
}

// It's the same part, for the same need.
fn Needs.stays_same(self, owed: Piece, planned: Piece) -> Bool {
  if owed.part != planned.part { return false }
  count = committed_steps(owed, @loose) + 1
  parts_along_via(planned).first_items(count) == parts_along_via(owed).first_items(count)
}

fn parts_along_via(piece: Piece) -> List<Text> {
  piece.via.map(step => copy step.replaces) + [piece.part]
}

// ## Terms for the claims

spec fn are_same_but_for_price(ours: [Piece], theirs: [Piece]) -> Bool {
  come_from(ours, theirs)
    and every part: Text { amount(ours, part) == amount(theirs, part) }
    and every weights: Weights { weight(ours, weights) == weight(theirs, weights) }
}
