// Checks the rules against what callers are shown. It's written from SPEC.md, is slow and plain,
// and calls none of the code that it checks.
import ./catalog { ListPrice, Money, Replacement, Swap }
import ./line { Ordered }
import ./order_view { BatchView, LineView, OrderView }
import ./piece { Piece, Step }

// What a test has done, by its own account. Lines are known by their order's id and their number.
pub data Diary {
  live: List<Replacement> = [],
  withdrawn: List<Replacement> = [],
  stock: Map<Text, Int> = Map(),
  prices: Map<Text, ListPrice> = Map(),
  ordered: Map<Int, List<Ordered>> = Map(),
  approved: Map<(Int, Int), Money> = Map(),
  // The packing lists, less the return notes.
  shipped: List<Shipped> = [],
  // Each is forgotten once its line keeps no such piece.
  sendings: List<Sending> = [],
  // The `via` of each piece that was planned for a unit, when one of its pieces may have shipped.
  committed: Map<(Int, Int), List<List<Step>>> = Map(),
  // What the packing lists and return notes have counted as filled.
  filled: Map<(Int, Int), Int> = Map(),
  // How many units were canceled by count.
  given_up: Map<(Int, Int), Int> = Map(),
  // Where first call can go in a circle, an order may be planned with new parts beside old stock.
  may_circle: Bool = false,
}

// A piece from a packing list.
pub data Shipped { order_id: Int, serial: Int, line: Int, piece: Piece }

// `in_force` has the machine's replacements at the time.
pub data Sending { sent: Shipped, in_force: List<Replacement> }

pub fn Diary.note_shipped(edit self, sent: Shipped) {
  @shipped.push(sent)
  @sendings.push(Sending { sent, in_force: @on_machine(sent.serial) })
}

// A piece on a return note has to be one that the line shipped, at that price and `via`.
pub fn Diary.note_returned(edit self, order_id: Int, line: Int, piece: Piece) {
  for _ in 0..piece.quantity {
    at = @shipped.find_where(sent => {
      sent.order_id == order_id and sent.line == line and kind_of(sent.piece) == kind_of(piece)
    }) else panic("it has shipped, and hasn't come back")

    if @shipped[at].piece.quantity > 1 {
      @shipped[at].piece.quantity -= 1
    } else {
      _ = @shipped.remove(at)
    }
  }

  kept = @shipped.map(source_of)
  @sendings.retain(each => kept.has(source_of(each.sent)))
}

fn source_of(sent: Shipped) -> (Int, Int, Text, List<Step>) {
  (sent.order_id, sent.line, sent.piece.part, sent.piece.via)
}

fn kind_of(piece: Piece) -> Piece { Piece { ..piece, quantity: 1 } }

// `orders` are oldest first.
pub fn Diary.audit(self, orders: [OrderView]) {
  first_calls = orders.map(order => @first_calls(order, orders))
  for at, order in orders {
    var left = @stock_left_for(at, orders, first_calls)
    (id, serial) = (order.heading.value.id, order.heading.value.serial)
    expect @ordered.get(id) == order.lines.map(line => copy line.ordered)
    sets = @sets_for(order, orders)
    audit_sets(order, sets)
    changed = sets.filter(set => set.was_sent_new or set.has_new(still_to_come(order)))
    for set in changed {
      @audit_whole_set(order, set)
      if @may_circle { continue }
      @audit_change_over(order, set, changed, less_circling(left, at, set, orders, first_calls))
    }

    var unpicked = copy left
    for pick in order.ready { unpicked[pick.part] -= pick.quantity }
    for line in order.lines {
      @audit_line(id, serial, line)
      @audit_holds(order, line, sets)
      @audit_rewriting(order, line, sets)
      for batch in line.supply {
        for piece in batch.ready { left[piece.part] -= piece.quantity * batch.units }
      }

      @audit_stock(order, line, changed, left)
    }

    expect unpicked == left and left.all((_, count) => count >= 0)
  }
}

// The old parts of the sets that the order is partway through.
fn Diary.first_calls(self, order: OrderView, orders: [OrderView]) -> Set<Text> {
  partway = @sets_for(order, orders).filter(set => @is_partway(order, set))
  Set.of(partway.flat_map(set => set.old_parts.keys()))
}

// A part goes to the orders with first call on it and then to the others, oldest first among each.
fn Diary.stock_left_for(
  self,
  at: Int,
  orders: [OrderView],
  first_calls: [Set<Text>],
) -> Map<Text, Int> {
  var left = copy @stock
  for other_at, other in orders {
    for pick in other.ready {
      (ours, theirs) = (first_calls[at].has(pick.part), first_calls[other_at].has(pick.part))
      is_ahead = if ours == theirs { other_at < at } else { theirs }
      if is_ahead { left[pick.part] -= pick.quantity }
    }
  }

  left
}

// First call goes in a circle if an order's change-over takes a part, and a partway order is held
// for that part's dearer successor. The old parts that it then waits for are denied to the first
// order.
fn less_circling(
  stock: Map<Text, Int>,
  at: Int,
  set: Sides,
  orders: [OrderView],
  first_calls: [Set<Text>],
) -> Map<Text, Int> {
  taken = batches(orders[at])
    .flat_map(batch => copy batch.ready)
    .filter(piece => piece.via.any(step => step.replacement == set.id))
  var left = copy stock
  for other_at in at + 1..orders.size {
    held = batches(orders[other_at]).filter(batch => batch.hold is not none)
    dear = held.filter(batch => batch.hold is some(:approval)).flat_map(coming_for)
    steps = dear.flat_map(piece => copy piece.via)
    if not steps.any(step => taken.any(piece => piece.part == step.replaces)) { continue }

    for batch in held {
      for piece in coming_for(batch) {
        if first_calls[other_at].has(piece.part) {
          left[piece.part] -= batch.units * piece.quantity
        }
      }
    }
  }

  left
}

// A unit that isn't held waits for a part, or goes on to its successor, only if none is `left` by
// this line and those ahead of it.
fn Diary.audit_stock(
  self,
  order: OrderView,
  line: LineView,
  changed: [Sides],
  left: Map<Text, Int>,
) {
  // Old stock may be what was declined, or what would get one more of the line's units held.
  may_pass_over =
    line.declined_price is not none or line.supply.any(batch => batch.hold is not none)
  for batch in line.supply {
    if batch.hold is not none { continue }
    expect batch.waiting.all(piece => left[piece.part] == 0)
    if may_pass_over or @may_circle { continue }

    for piece in batch.ready + batch.waiting {
      for step in piece.via[@committed_steps(order, line, batch, piece)..] {
        expect left[step.replaces] == 0 or changed.any(set => set.old_parts.has(step.replaces))
      }
    }
  }
}

// A unit that isn't held waits for a replaced part only if its line names what else to order, a
// price was declined, or the order has shipped an old part of a set.
fn Diary.audit_rewriting(self, order: OrderView, line: LineView, sets: [Sides]) {
  if not line.order_with.is_empty()
      or order.lines.any(each => each.declined_price is not none)
      or sets.any(set => set.has_old(@sent_on(order))) {
    return
  }

  swaps = @swaps_for(order)
  for batch in line.supply {
    if batch.hold is not none { continue }
    expect not batch.waiting.any(piece => swaps.any(swap => swap.part == piece.part))
  }
}

// How many of the first steps to this piece are by replacements that the unit keeps a piece by, or
// by their stand-ins.
fn Diary.kept_steps(self, batch: BatchView, piece: Piece) -> Int {
  kept = batch.shipped.flat_map(sent => sent.via.map(step => step.replacement))
  piece.via.find_where(step => not kept.any(id => @can_stand_in(@recorded(id), step)))
    else piece.via.size
}

// How many of those steps the unit may be bound to, since they were planned when a piece shipped.
fn Diary.committed_steps(
  self,
  order: OrderView,
  line: LineView,
  batch: BatchView,
  piece: Piece,
) -> Int {
  if batch.shipped.is_empty() { return 0 }
  vias = @committed.get((order.heading.value.id, line.number)) else panic("the line has shipped")
  for count in reverse 1..=@kept_steps(batch, piece) {
    steps = piece.via[..count].map(step => @as_first_recorded(step))
    if vias.any(via => via.first_items(count).map(step => @as_first_recorded(step)) == steps) {
      return count
    }
  }

  0
}

fn Diary.on_machine(self, serial: Int) -> List<Replacement> {
  @live.filter(each => each.serials.any(range => range.from <= serial and serial <= range.to))
}

fn Diary.swaps_for(self, order: OrderView) -> List<Swap> {
  @on_machine(order.heading.value.serial).flat_map(each => copy each.swaps)
}

fn Diary.audit_line(self, order_id: Int, serial: Int, line: LineView) {
  ordered = line.ordered
  packed = @shipped
    .filter(sent => sent.order_id == order_id and sent.line == line.number)
    .map(sent => sent.piece)
  expect line.filled == (@filled.get((order_id, line.number)) else 0)
  expect line.filled <= @covered(ordered.part, packed, 0).0

  var unshown = Map<Piece, Int>()
  for piece in packed { unshown.get_or_insert(kind_of(piece), 0) += piece.quantity }
  for batch in line.supply {
    for piece in batch.shipped {
      unshown.get_or_insert(kind_of(piece), 0) -= batch.units * piece.quantity
    }
  }

  expect unshown.all((_, count) => count == 0)
  expect line.filled
    == line.supply.sum(batch => batch.units * @covered(ordered.part, batch.shipped, 0).0)

  expect line.filled + line.canceled + owed_units(line) == ordered.quantity
  if line.status == :canceled {
    expect line.supply.all(batch => batch.ready.is_empty() and batch.waiting.is_empty())
    return
  }

  // A unit that was given up is listed only for its shipped pieces, and has nothing more to come.
  kept =
    line.supply.filter(batch => is_owed(batch) or @covered(ordered.part, batch.shipped, 0).0 > 0)
  expect line.canceled == (@given_up.get((order_id, line.number)) else 0)
  expect kept.sum(batch => batch.units) == ordered.quantity - line.canceled
  expect line.supply.sum(batch => batch.units) <= ordered.quantity
  expect line.supply[kept.size..].all(batch => not batch.shipped.is_empty() and not kept.has(batch))
  expect (line.status == :filled) == (owed_units(line) == 0)

  fitting = @on_machine(serial).map(each => each.id)
  for batch in kept {
    pieces = batch.shipped + batch.ready + batch.waiting
    expect @covered(ordered.part, pieces, 0) == (1, true)

    offered = if batch.hold is some(:withdrawn) { batch.ready } else { batch.ready + batch.waiting }
    expect offered.all(piece => piece.via.all(step => fitting.has(step.replacement)))

    price = pieces.sum(piece => Money(piece.price) * piece.quantity)
    expect price == batch.unit_price and (batch.ready.is_empty() or price <= @limit(order_id, line))
  }
}

pub fn is_owed(batch: BatchView) -> Bool {
  not batch.ready.is_empty() or not batch.waiting.is_empty()
}

pub fn owed_units(line: LineView) -> Int { line.supply.filter(is_owed).sum(batch => batch.units) }

// Returns how many whole units of `part` the pieces make up, and whether nothing is left over. The
// pieces all came to `part` by the first `depth` steps of their `via`.
fn Diary.covered(self, part: Str, pieces: [Piece], depth: Int) -> (Int, Bool) {
  direct = pieces.filter(piece => piece.via.size == depth)
  var units = direct.sum(piece => piece.quantity), explained = direct.size, is_exact = true
  expect direct.all(piece => piece.part == part)

  for replacement in @live + @withdrawn {
    swap = replacement.swaps.first_where(swap => swap.part == part) else continue
    below = pieces.filter(piece => {
      piece.via.size > depth and @as_first_recorded(piece.via[depth]).replacement == replacement.id
    })

    if below.is_empty() { continue }

    var kits = List<Int>()
    for successor in swap.becomes {
      own = below.filter(piece => part_after(piece, depth) == successor.part)
      expect own.all(
        piece => piece.via[depth].replaces == part
          and piece.via[depth].quantity == successor.quantity
      )
      (count, is_whole) = @covered(successor.part, own, depth + 1)
      kits.push(count / successor.quantity)
      explained += own.size
      is_exact = is_exact and is_whole and count == kits[0] * successor.quantity
    }

    units += kits.min() else panic("a swap has a successor")
  }

  expect explained == pieces.size
  (units, is_exact)
}

fn part_after(piece: Piece, depth: Int) -> Str {
  if depth + 1 < piece.via.size { piece.via[depth + 1].replaces } else { piece.part }
}

// ## Stand-ins

// Whether the replacement has the same old parts as the step's own, and the same kit at that step.
fn Diary.can_stand_in(self, replacement: Replacement, step: Step) -> Bool {
  original = @recorded(step.replacement)
  original.swaps.size == replacement.swaps.size and original.swaps.all(ours => {
    theirs = replacement.swaps.first_where(swap => swap.part == ours.part) else return false
    ours.part != step.replaces
      or ours.becomes.sorted_by(next => next.part[..])
        == theirs.becomes.sorted_by(next => next.part[..])
  })
}

// One kit's pieces may name several replacements that stand in for each other. This gives them all
// the same one.
fn Diary.as_first_recorded(self, step: Step) -> Step {
  var first = step.replacement
  for replacements in [@live[..], @withdrawn[..]] {
    for each in replacements {
      if each.id < first and @can_stand_in(each, step) { first = each.id }
    }
  }

  Step { ..step, replacement: first }
}

// Whether one of the steps has been withdrawn, and nothing on the machine stands in.
fn Diary.is_stranded(self, steps: [Step], serial: Int) -> Bool {
  steps.any(step => {
    @withdrawn.any(each => each.id == step.replacement)
      and not @on_machine(serial).any(each => @can_stand_in(each, step))
  })
}

// ## Sets

// A set as one order sees it. `is_kept_old` means that the order may have no new part of it.
data Sides {
  id: Int,
  old_parts: Set<Text>,
  new_parts: Set<Text>,
  was_sent_new: Bool,
  is_kept_old: Bool,
}

fn Sides.has_old(self, pieces: [Piece]) -> Bool { pieces.any(piece => @old_parts.has(piece.part)) }

fn Sides.has_new(self, pieces: [Piece]) -> Bool { pieces.any(piece => @new_parts.has(piece.part)) }

fn Diary.sets_for(self, order: OrderView, orders: [OrderView]) -> List<Sides> {
  serial = order.heading.value.serial
  fitting = @on_machine(serial)
  swaps = fitting.flat_map(each => copy each.swaps)
  on_machine = @shipped.filter(sent => sent.serial == serial).map(sent => sent.piece)
  parts = @stock.keys()

  fitting.filter(each => each.swaps.size > 1).map(set => {
    var sides = Sides {
      id: set.id,
      old_parts: Set.of(parts.filter(part => is_old(swaps, set, part))),
      new_parts: Set.of(parts.filter(part => is_new(swaps, set, part))),
      was_sent_new: false,
      is_kept_old: false,
    }

    is_partway =
      orders.any(other => other.heading.value.serial == serial and @is_partway(other, sides))
    sides.was_sent_new = sides.has_new(on_machine)
      or @sendings.any(each => each.sent.serial == serial and went_as_new(each, set, sides))
    sides.is_kept_old = sides.has_old(@sent_on(order)) or (is_partway and not sides.was_sent_new)
    sides
  })
}

fn Diary.is_partway(self, order: OrderView, set: Sides) -> Bool {
  set.has_old(@sent_on(order)) and set.has_old(still_owed(order))
}

// Whether, when it shipped, the part took the place of one of the set's new parts, or was new for
// one of its members in some set. That's so however it was ordered, and whatever has been
// withdrawn.
fn went_as_new(sending: Sending, set: Replacement, sides: Sides) -> Bool {
  swaps = sending.in_force.flat_map(each => copy each.swaps)
  sending.in_force.any(earlier => earlier.swaps.any(swap => {
    is_member = earlier.swaps.size > 1 and set.swaps.any(member => member.part == swap.part)
    (is_member or sides.new_parts.has(swap.part))
      and turns_into(swaps, swap.part, sending.sent.piece.part)
  }))
}

fn Diary.recorded(self, id: Int) -> read Replacement {
  @live.first_where(each => each.id == id)
    else @withdrawn.first_where(each => each.id == id)
    else panic("the test recorded it")
}

fn audit_sets(order: OrderView, sets: [Sides]) {
  ready = batches(order).flat_map(batch => copy batch.ready)
  for set in sets {
    if set.is_kept_old { expect not set.has_new(ready) }
    if set.has_old(ready) { expect not set.has_new(ready) and not set.was_sent_new }
  }
}

// If it's the service that chooses to start a machine on a set, the order brings all of that set.
fn Diary.audit_whole_set(self, order: OrderView, set: Sides) {
  coming = still_to_come(order)
  is_used = coming.any(piece => piece.via.any(step => step.replacement == set.id))
  if set.was_sent_new or not is_used or @is_bound_to(order, set) { return }

  swaps = @swaps_for(order)
  expect @recorded(set.id).swaps.all(member => brings_kit(swaps, member.part, coming))
}

// Whether a new part was ordered by its own number, or may be owed to a kit that has partly
// shipped.
fn Diary.is_bound_to(self, order: OrderView, set: Sides) -> Bool {
  order.lines.any(line => line.supply.any(batch => coming_for(batch).any(piece => {
    parts = piece.via.map(step => copy step.replaces) + [piece.part]
    parts[..@committed_steps(order, line, batch, piece) + 1].any(part => set.new_parts.has(part))
  })))
}

fn brings_kit(swaps: [Swap], part: Str, pieces: [Piece]) -> Bool {
  swap = swaps.first_where(swap => swap.part == part) else return false
  swap.becomes.all(next => {
    next.is_common
      or pieces.any(piece => piece.part == next.part)
      or brings_kit(swaps, next.part, pieces)
  })
}

// A set changes over only if a new part is wanted by another way, a price was declined, an old part
// is old in another of the `changed` sets, or the old `stock` doesn't cover the order.
fn Diary.audit_change_over(
  self,
  order: OrderView,
  set: Sides,
  changed: [Sides],
  stock: Map<Text, Int>,
) {
  if set.was_sent_new or @will_want_new(order, set, stock) or @has_declined_need(order, set) {
    return
  }

  var needed = Map<Text, Int>()
  for line in order.lines {
    for batch in line.supply {
      var by_old_part = Map<Text, List<Piece>>()
      for piece in coming_for(batch) {
        at = piece.via.find_where(step => step.replacement == set.id) else {
          if set.new_parts.has(piece.part) { return }
          continue
        }

        if line.declined_price is not none or at < @committed_steps(order, line, batch, piece) {
          return
        }

        by_old_part.get_or_insert(piece.via[at].replaces, [])
          .push(Piece { ..piece, via: piece.via[at..] })
      }

      for part, pieces in by_old_part {
        needed.get_or_insert(part, 0) += batch.units * @covered(part, pieces, 0).0
      }
    }
  }

  expect needed.any((part, count) => {
    count > stock[part] or changed.any(other => other.id != set.id and other.old_parts.has(part))
  })
}

// Whether a held unit will take stock back from one that then needs a new part of the set.
fn Diary.will_want_new(self, order: OrderView, set: Sides, stock: Map<Text, Int>) -> Bool {
  swaps = @swaps_for(order)
  held = batches(order).filter(batch => batch.hold is not none).flat_map(coming_for)
  held.any(lent => {
    wanted = batches(order).sum(batch => coming_for(batch).sum(piece => {
      if piece.part == lent.part { batch.units * piece.quantity } else { 0 }
    }))

    0 < stock[lent.part] < wanted and may_bring(swaps, lent.part, set.new_parts)
  })
}

// Whether a declined kit has an old part of the set. That counts as needed, though it isn't shown.
fn Diary.has_declined_need(self, order: OrderView, set: Sides) -> Bool {
  swaps = @swaps_for(order)
  order.lines.any(
    line => line.declined_price is not none and line.supply.any(batch => {
      batch.waiting.any(piece => may_bring(swaps, piece.part, set.old_parts))
    })
  )
}

fn may_bring(swaps: [Swap], part: Str, wanted: Set<Text>) -> Bool {
  swap = swaps.first_where(swap => swap.part == part) else return false
  swap.becomes.any(next => wanted.has(next.part) or may_bring(swaps, next.part, wanted))
}

fn Diary.sent_on(self, order: OrderView) -> List<Piece> {
  @shipped.filter(sent => sent.order_id == order.heading.value.id).map(sent => sent.piece)
}

pub fn batches(order: OrderView) -> List<BatchView> {
  order.lines.flat_map(line => copy line.supply)
}

fn still_owed(order: OrderView) -> List<Piece> {
  batches(order).flat_map(batch => batch.ready + batch.waiting)
}

fn still_to_come(order: OrderView) -> List<Piece> { batches(order).flat_map(coming_for) }

// What a withdrawn unit is owed may never ship.
fn coming_for(batch: BatchView) -> List<Piece> {
  if batch.hold is some(:withdrawn) { [] } else { batch.ready + batch.waiting }
}

fn is_old(swaps: [Swap], set: Replacement, part: Str) -> Bool {
  set.swaps.any(member => part == member.part or turns_into(swaps, part, member.part))
}

fn is_new(swaps: [Swap], set: Replacement, part: Str) -> Bool {
  set.swaps.any(member => turns_into(swaps, member.part, part))
}

fn turns_into(swaps: [Swap], older: Str, newer: Str) -> Bool {
  swap = swaps.first_where(swap => swap.part == older) else return false
  swap.becomes.any(
    next => not next.is_common and (next.part == newer or turns_into(swaps, next.part, newer))
  )
}

// ## Holds

// Each hold has its reason, and each reason its hold.
fn Diary.audit_holds(self, order: OrderView, line: LineView, sets: [Sides]) {
  limit = @limit(order.heading.value.id, line)
  expect (line.asked_price is not none)
    == line.supply.any(batch => batch.hold is some(:approval) and not is_declined(line, batch))

  for batch in line.supply {
    planned = batch.ready + batch.waiting
    expect (batch.hold is some(:withdrawn)) == planned.any(
      piece => @is_stranded(piece.via[..@kept_steps(batch, piece)], order.heading.value.serial)
    )

    waits_for_partner =
      sets.any(set => not set.was_sent_new and set.has_new(planned) and @has_dear_unit(order, set))
    hold = batch.hold else {
      expect not waits_for_partner and (planned.is_empty() or batch.unit_price <= limit)
      continue
    }

    expect batch.ready.is_empty()
    match hold {
      // It has partly shipped, and has fallen back on just the parts that it needs.
      :approval if is_declined(line, batch) => expect not batch.shipped.is_empty()
        and planned.all(piece => @kept_steps(batch, piece) == piece.via.size)
      :approval => {
        expect line.asked_price is some(asked) and limit < batch.unit_price <= asked
      }
      :partner_approval => expect waits_for_partner and batch.unit_price <= limit
      :would_mix => expect sets.any(set => {
        (set.has_new(planned) and set.is_kept_old)
          or (set.has_old(planned) and (set.was_sent_new or set.has_new(still_to_come(order))))
      })
      :withdrawn => expect not batch.shipped.is_empty()
    }
  }
}

fn is_declined(line: LineView, batch: BatchView) -> Bool {
  line.declined_price is some(declined) and batch.unit_price >= declined
}

fn Diary.limit(self, order_id: Int, line: LineView) -> Money {
  @approved.get((order_id, line.number)) else line.ordered.unit_price
}

// Whether a unit with one of the set's new parts needs approval, now or once it may ship.
fn Diary.has_dear_unit(self, order: OrderView, set: Sides) -> Bool {
  order.lines.any(line => line.supply.any(batch => {
    batch.hold is some(:approval | :would_mix)
      and set.has_new(batch.waiting)
      and batch.unit_price > @limit(order.heading.value.id, line)
  }))
}
