// Checks the rules against what callers are shown. It's written from SPEC.md, is slow and plain,
// and calls none of the code that it checks.
import ./catalog { ListPrice, Money, Replacement, Swap }
import ./line { Ordered, Piece }
import ./order_view { LineView, OrderView }

// What a test has done, by its own account. Lines are known by their order's id and their number.
pub data Diary {
  live: List<Replacement> = [],
  withdrawn: List<Replacement> = [],
  stock: Map<Text, Int> = Map(),
  prices: Map<Text, ListPrice> = Map(),
  ordered: Map<Int, List<Ordered>> = Map(),
  approved: Map<(Int, Int), Money> = Map(),
  shipped: List<Shipped> = [],
  // What the packing lists have counted as filled.
  filled: Map<(Int, Int), Int> = Map(),
}

// A piece from a packing list.
pub data Shipped { order_id: Int, serial: Int, line: Int, piece: Piece }

pub fn Diary.audit(self, orders: [OrderView]) {
  for order in orders {
    expect @ordered.get(order.heading.value.id) == order.lines.map(line => copy line.ordered)
    @audit_sets(order, orders)
    for line in order.lines {
      @audit_line(order.heading.value.id, order.heading.value.serial, line)
    }
  }

  @audit_stock(orders)
}

// No more is ready than is in stock. A unit that isn't held waits for a part only if all of it is
// ready for this order or an earlier one.
fn Diary.audit_stock(self, orders: [OrderView]) {
  var left = copy @stock
  for order in orders {
    for pick in order.ready { left.get_or_insert(pick.part, 0) -= pick.quantity }
    for batch in order.lines.flat_map(line => copy line.supply) {
      if batch.hold is none { expect batch.waiting.all(piece => left.get(piece.part) == 0) }
    }
  }

  expect left.all((_, count) => count >= 0)
}

fn Diary.on_machine(self, serial: Int) -> List<Replacement> {
  @live.filter(each => each.serials.any(range => range.from <= serial and serial <= range.to))
}

fn Diary.audit_line(self, order_id: Int, serial: Int, line: LineView) {
  ordered = line.ordered
  packed = @shipped
    .filter(sent => sent.order_id == order_id and sent.line == line.number)
    .map(sent => sent.piece)
  expect line.filled == (@filled.get((order_id, line.number)) else 0)
  expect line.filled <= @covered(ordered.part, packed, 0).0
  expect packed.sum(piece => piece.quantity)
    == line.supply.sum(batch => batch.units * batch.shipped.sum(piece => piece.quantity))
  expect line.filled
    == line.supply.sum(batch => batch.units * @covered(ordered.part, batch.shipped, 0).0)
  if line.status == :canceled { return }

  expect line.supply.sum(batch => batch.units) == ordered.quantity
  fitting = @on_machine(serial).map(each => each.id)
  for batch in line.supply {
    pieces = batch.shipped + batch.ready + batch.waiting
    expect @covered(ordered.part, pieces, 0) == (1, true)

    offered = if batch.hold is some(:withdrawn) { batch.ready } else { batch.ready + batch.waiting }
    expect offered.all(piece => piece.via.all(step => fitting.has(step.replacement)))

    limit: Money = @approved.get((order_id, line.number)) else ordered.unit_price
    price = pieces.sum(piece => Money(piece.price) * piece.quantity)
    expect price == batch.unit_price and (batch.ready.is_empty() or price <= limit)
  }
}

// Returns how many whole units of `part` the pieces make up, and whether nothing is left over. The
// pieces all came to `part` by the first `depth` steps of their way.
fn Diary.covered(self, part: Str, pieces: [Piece], depth: Int) -> (Int, Bool) {
  direct = pieces.filter(piece => piece.via.size == depth)
  var units = direct.sum(piece => piece.quantity), explained = direct.size, is_exact = true
  expect direct.all(piece => piece.part == part)

  for replacement in @live + @withdrawn {
    swap = replacement.swaps.first_where(swap => swap.part == part) else continue
    below = pieces.filter(
      piece => piece.via.size > depth and piece.via[depth].replacement == replacement.id
    )
    if below.is_empty() { continue }

    var kits = List<Int>()
    for successor in swap.becomes {
      own = below.filter(piece => part_after(piece, depth) == successor.part)
      expect own.all(
        piece => piece.via[depth].replaces == part
          and piece.via[depth].quantity == successor.quantity
      )
      (count, is_whole) = @covered(successor.part, own, depth + 1)
      kits.push(count / successor.quantity)
      explained += own.size
      is_exact = is_exact and is_whole and count == kits[0] * successor.quantity
    }

    units += kits.min() else panic("a swap has a successor")
  }

  expect explained == pieces.size
  (units, is_exact)
}

fn part_after(piece: Piece, depth: Int) -> Str {
  if depth + 1 < piece.via.size { piece.via[depth + 1].replaces } else { piece.part }
}

fn Diary.audit_sets(self, order: OrderView, orders: [OrderView]) {
  serial = order.heading.value.serial
  fitting = @on_machine(serial)
  swaps = fitting.flat_map(each => copy each.swaps)
  sets = fitting.filter(each => each.swaps.size > 1)
  ready = order.ready.map(pick => copy pick.part)
  on_machine = @shipped.filter(sent => sent.serial == serial).map(sent => copy sent.piece.part)

  // The sets of which this order may have no new part.
  var kept_old = List<Replacement>()
  for set in sets {
    is_partway = orders.any(other => {
      other.heading.value.serial == serial
        and has_old(swaps, set, @sent_on(other))
        and has_old(swaps, set, still_to_come(other))
    })

    if has_old(swaps, set, @sent_on(order))
        or (is_partway and not has_new(swaps, set, on_machine)) {
      expect not has_new(swaps, set, ready)
      kept_old.push(set)
    }

    if has_old(swaps, set, ready) { expect not has_new(swaps, set, ready + on_machine) }
  }

  // No new part is held for longer than that.
  for batch in order.lines.flat_map(line => copy line.supply) {
    if batch.hold is not some(:would_mix) { continue }
    held = batch.waiting.map(piece => copy piece.part)
    expect sets.any(set => has_old(swaps, set, held))
      or kept_old.any(set => has_new(swaps, set, held))
  }
}

fn Diary.sent_on(self, order: OrderView) -> List<Text> {
  @shipped.filter(sent => sent.order_id == order.heading.value.id).map(sent => copy sent.piece.part)
}

fn still_to_come(order: OrderView) -> List<Text> {
  order.lines
    .flat_map(line => line.supply.flat_map(batch => batch.ready + batch.waiting))
    .map(piece => copy piece.part)
}

fn has_old(swaps: [Swap], set: Replacement, parts: [Text]) -> Bool {
  parts.any(
    part => set.swaps.any(member => part == member.part or turns_into(swaps, part, member.part))
  )
}

fn has_new(swaps: [Swap], set: Replacement, parts: [Text]) -> Bool {
  parts.any(part => set.swaps.any(member => turns_into(swaps, member.part, part)))
}

fn turns_into(swaps: [Swap], older: Str, newer: Str) -> Bool {
  swap = swaps.first_where(swap => swap.part == older) else return false
  swap.becomes.any(
    next => not next.is_common and (next.part == newer or turns_into(swaps, next.part, newer))
  )
}
