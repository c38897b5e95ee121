// Plays random histories on a service, and audits every order after each step.
import random { Rng }
import ./audit { Diary, Shipped }
import ./catalog { ListPrice, Replacement, SerialRange }
import ./line { Ordered, Quantity }
import ./order_view { LineView, OrderView, Pick }
import ./piece { Count }
import ./samples
import ./service { Service }

pub const parts: [Str] = ["K", "A", "B", "C", "A2", "B2", "C2", "A3", "B3", "BOLT", "BOLT2"]

// Many of these clash, and are then refused. The first two make sets of the oldest parts.
pub const menu: [Str] = [
  "A > A2, 2 ~BOLT; B > B2",
  "A > 2 A2; B > B2; C > C2",
  "A2 > A3; B2 > 2 B3",
  "A2 > A3; C > C2",
  "K > A, 2 B, C",
  "K > A, B2",
  "K > C2, ~A2",
  "A > A2, C, BOLT",
  "C > B2",
  "B2 > B3, ~BOLT",
  "BOLT > 2 BOLT2",
]

const serial_ranges = [SerialRange {}, SerialRange { to: 100 }, SerialRange { from: 101 }]

// The lines of all the orders, each time that they were looked at.
pub type Seen = List<List<LineView>>

type History<S: Service> {
  service: S,
  rng: Rng,
  has_returns: Bool,
  gives_up: Bool,
  diary: Diary = Diary {},
  orders: List<OrderView> = [],
  seen: Seen = [],
}

fn start<S: Service>(
  take service: S,
  seed: u64,
  has_returns: Bool = false,
  gives_up: Bool = false,
) -> History<S> {
  var history = History { service, rng: random.new(seed), has_returns, gives_up }
  for part in parts {
    // Newer parts cost less, so that only some replacements need approval.
    price = if part.size == 1 { 40 } else { 15 }
    history.service.add_part(part, price)
    history.diary.prices[part] = ListPrice(price)
    history.change_stock(part, history.rng.below(4))
  }

  history
}

pub fn play<S: Service>(take service: S, seed: u64, steps: Int, has_returns: Bool = false) -> Seen {
  var history = start(service, seed, has_returns)
  for _ in 0..steps {
    history.take_step()
    history.look()
  }

  history.finish()
  history.seen
}

// Starts with replacements and a backlog, and mostly works on that, so that several orders for one
// machine are under way at once.
pub fn play_backlog<S: Service>(
  take service: S,
  seed: u64,
  steps: Int,
  has_returns: Bool = false,
  gives_up: Bool = false,
) -> Seen {
  var history = start(service, seed, has_returns, gives_up)
  history.record(menu[history.rng.below(2)], SerialRange {})
  for _ in 0..3 { history.record_any() }
  for part in parts { history.change_stock(part, history.rng.below(4)) }
  for _ in 0..3 { history.place([("A", 1), ("B", 1)], serial: 100) }
  for _ in 0..2 { history.place_any() }
  history.work_off(steps)
  history.seen
}

// Starts with two sets that have nothing to do with each other, and orders that have both. The old
// stock covers only some of those, and any new part may need approval.
pub fn play_two_sets<S: Service>(take service: S, seed: u64, steps: Int) -> Seen {
  var history = start(service, seed)
  for swaps in [menu[0], "C > C2; K > B3"] { history.record(swaps, SerialRange {}) }
  for part in ["A2", "B2", "C2", "B3"] { history.set_price(part, history.rng.below(60)) }
  for _ in 0..3 {
    history.place([("A", 1), ("B", 1), ("C", 1), ("K", 1)], serial: 100)
  }

  history.work_off(steps)
  history.seen
}

// Starts with replacements that are drawn at random, and so has shapes that the menu lacks, such as
// sets that share a new part. Most of the older parts are out of stock.
pub fn play_any_catalog<S: Service>(
  take service: S,
  seed: u64,
  steps: Int,
  has_returns: Bool = false,
  gives_up: Bool = false,
) -> Seen {
  var history = start(service, seed, has_returns, gives_up)
  for _ in 0..2 + history.rng.below(6) {
    history.record(any_swaps(edit history.rng), SerialRange {})
  }

  for part in parts {
    if history.rng.below(2) == 0 { history.change_stock(part, -history.diary.stock[part]) }
  }

  for _ in 0..3 {
    wanted = parts[..6].filter(part => history.rng.below(part.size * 3) < 2).map(part => (part, 1))
    if not wanted.is_empty() {
      history.place(wanted, serial: 100 + 100 * history.rng.below(2))
    }
  }

  history.work_off(steps)
  history.seen
}

// Starts kits on two machines, and keeps withdrawing their replacements and recording like ones.
pub fn play_corrections<S: Service>(
  take service: S,
  seed: u64,
  steps: Int,
  has_returns: Bool = false,
  gives_up: Bool = false,
) -> Seen {
  var history = start(service, seed, has_returns, gives_up)
  for _ in 0..5 {
    history.record(menu[history.rng.below(menu.size)], SerialRange {})
  }

  for part in parts[..4] { history.change_stock(part, -history.diary.stock[part]) }
  for serial in [100, 200] {
    history.place([("K", 2), ("A", 2), ("B", 1), ("C", 1)], serial)
  }

  for _ in 0..steps {
    history.look()
    match history.rng.below(8) {
      0..=2 => history.record_again()
      3 => history.take_step()
      else => history.work_on_any()
    }
  }

  history.finish()
  history.seen
}

// These are a set, what it may be corrected to, and successors of its new parts.
const versions_of_a_set: [Str] = [
  "A > A2; B > B2",
  "A > A3; B > B2",
  "A > A2, ~BOLT; B > B3",
  "A > C2; B > B2; C > BOLT2",
  "A2 > A3",
  "B2 > B3, ~BOLT",
]

// Orders have new parts by their own numbers as often as by older ones, and the set keeps changing.
pub fn play_changing_set<S: Service>(take service: S, seed: u64, steps: Int) -> Seen {
  var history = start(service, seed, has_returns: true)
  history.record(versions_of_a_set[0], SerialRange {})
  for _ in 0..steps {
    history.look()
    match history.rng.below(8) {
      0..=1 => history.record_one_of(versions_of_a_set)
      2 => {
        wanted = [["A", "A2", "A3"], ["B", "B", "B2"]].map(
          numbers => (numbers[history.rng.below(3)], 1 + history.rng.below(2))
        )
        history.place(wanted, serial: 100 + 100 * history.rng.below(2))
      }
      3 => history.take_step()
      else => history.work_on_any()
    }
  }

  history.finish()
  history.seen
}

const kits_in_a_kit: [Str] = [
  "K > 2 A, B, BOLT",
  "A > A2",
  "A > 2 A2, C",
  "A > A3, ~BOLT",
  "A > A2, ~BOLT; B > B2",
  "A > A3; B > B2",
  "A2 > A3",
  "A2 > 2 A3, C2",
  "BOLT > BOLT2",
]

// Kits ship a piece at a time, while the replacements, stock and prices of their other pieces
// change.
pub fn play_nested_kits<S: Service>(take service: S, seed: u64, steps: Int) -> Seen {
  var history = start(service, seed, has_returns: true)
  history.set_price("K", 130)
  history.record(kits_in_a_kit[0], SerialRange {})
  for _ in 0..3 { history.record_one_of(kits_in_a_kit) }
  for part in parts[..2] { history.change_stock(part, -history.diary.stock[part]) }
  for serial in [100, 100, 200] { history.place([("K", 2), ("B", 1)], serial) }
  for _ in 0..steps {
    history.look()
    part = parts[1 + history.rng.below(parts.size - 1)]
    match history.rng.below(10) {
      0..=1 => history.record_one_of(kits_in_a_kit)
      2..=3 => history.change_stock(part, history.rng.below(5) - 2)
      4 => history.set_price(part, history.rng.below(70))
      5 => history.take_step()
      else => history.work_on_any()
    }
  }

  history.finish()
  history.seen
}

// If a replacement of its first part is in force, this corrects that.
fn History.record_one_of(edit self, choices: [Str]) {
  swaps = choices[@rng.below(choices.size)]
  part = samples.swaps(swaps)[0].part
  corrects = @diary.live.first_where(each => each.old_parts().has(part))?.id
  @record(swaps, serial_ranges[@rng.below(4) / 3], corrects)
}

// Each has a set, and kits that lead to its old parts. Their other pieces may be scarce or dear.
const kits_of_old_parts: [Str] = [
  "A > A2, ~BOLT; B > B2 | K > A, ~BOLT | C > B, ~BOLT | BOLT > BOLT2",
  "A > A2; B > B2, ~BOLT | K > A3, ~B | C > B, C2 | C2 > BOLT2",
  "A > A2; B > B2 | K > A, ~BOLT; C > C2 | BOLT > BOLT2",
  "A > A2; B > B2 | C > C2; BOLT > BOLT2 | K > A, C",
]

// Later orders start on old sets, and then compete with earlier ones for stock that comes and goes.
pub fn play_scarce_old_parts<S: Service>(
  take service: S,
  seed: u64,
  steps: Int,
  has_returns: Bool = false,
  gives_up: Bool = false,
) -> Seen {
  var history = start(service, seed, has_returns, gives_up)
  for swaps in kits_of_old_parts[history.rng.below(kits_of_old_parts.size)].split('|') {
    history.record(swaps, SerialRange {})
  }

  for part in parts[4..] { history.set_price(part, history.rng.below(50)) }
  for most in [4, 3, 2, 2] {
    wanted = parts[..4]
      .filter(_ => history.rng.below(4) > 0)
      .map(part => (part, 1 + history.rng.below(most)))
    if not wanted.is_empty() {
      history.place(wanted, serial: if most > 2 { 100 } else { 200 })
    }
  }

  scarce = ["K", "A", "A", "B", "B", "C", "C2", "BOLT"]
  for _ in 0..steps {
    history.look()
    match history.rng.below(8) {
      0..=3 =>
        history.change_stock(scarce[history.rng.below(scarce.size)], history.rng.below(5) - 2)
      4..=5 => history.ship_an_old_part()
      6 => history.work_on_any()
      else => history.take_step()
    }
  }

  history.finish()
  history.seen
}

// The last orders are partway, and their kits are held unless they get a BOLT. The first ones take
// a BOLT only if they're denied a B.
pub fn play_circles<S: Service>(take service: S, seed: u64, steps: Int) -> Seen {
  var history = start(service, seed)
  history.diary.may_circle = true
  history.set_price("K", 55)
  history.set_price("BOLT2", 16)
  for swaps in ["A > A2; B > B2, ~BOLT", "K > B, ~BOLT", "BOLT > BOLT2"] {
    history.record(swaps, SerialRange {})
  }

  for part in ["A", "K"] { history.change_stock(part, 20) }
  history.place([("A", 1), ("B", 1 + history.rng.below(3))], serial: 100)
  for _ in 0..2 {
    history.place([("B", 1 + history.rng.below(3))], serial: 100)
  }

  for _ in 0..2 {
    history.place([("A", 1), ("K", 1 + history.rng.below(3))], serial: 200)
    id = history.orders[history.orders.size - 1].heading.value.id
    history.ship(id, [Pick { line: 1, part: "A", quantity: 1 }])
  }

  history.change_stock("K", -history.diary.stock["K"])
  for _ in 0..steps {
    part = if history.rng.below(2) == 0 { "B" } else { "BOLT" }
    history.change_stock(part, history.rng.below(7) - history.diary.stock[part])
    history.look()
    if history.rng.below(6) == 0 { history.work_on_any() }
  }

  history.finish()
  history.seen
}

fn History.ship_an_old_part(edit self) {
  order: OrderView = copy (@rng.choice(@orders) else return)
  pick = order.ready.first_where(pick => parts[..4].has(pick.part)) else return
  @ship(order.heading.value.id, [Pick { ..pick, quantity: 1 }])
}

// Up to three parts, each with up to three successors from further on in the list.
fn any_swaps(edit rng: Rng) -> Text {
  first_new = 2 + rng.below(parts.size - 3)
  any_parts(edit rng, parts[..first_new])
    .map(part => {
      var successors = List<Text>()
      for at, successor in any_parts(edit rng, parts[first_new..]) {
        mark = if at > 0 and rng.below(2) == 0 { "~" } else { "" }
        successors.push("{1 + rng.below(5) / 4} {mark}{successor}")
      }

      "{part} > {successors.join(", ")}"
    })
    .join("; ")
}

fn any_parts(edit rng: Rng, choices: [Str]) -> List<Str> {
  var chosen = List<Str>()
  for _ in 0..=rng.below(3) { chosen.push_unique(choices[rng.below(choices.size)]) }
  chosen
}

fn History.work_off(edit self, steps: Int) {
  for _ in 0..steps {
    @look()
    if @rng.below(4) == 0 { @take_step() } else { @work_on_any() }
  }

  @finish()
}

// Audits the orders. If the history has them, it may then make a return or give up units, and audit
// the orders again.
fn History.look(edit self) {
  @audit()
  if @has_returns and @rng.below(4) == 0 {
    @take_back_any()
    @audit()
  }

  if @gives_up and @rng.below(5) == 0 {
    @give_up_any()
    @audit()
  }
}

fn History.audit(edit self) {
  @orders = @orders.map(order => @service.view(order.heading.value.id))
  @diary.audit(@orders)
  @seen.push(@orders.flat_map(order => copy order.lines))
}

fn any_lines(edit rng: Rng, most: Int) -> List<(Str, Int)> {
  var wanted = List<(Str, Int)>()
  for _ in 0..=rng.below(most) {
    // The first few are the oldest, and are the ones that customers mostly order.
    part = parts[rng.below(if rng.below(3) == 0 { parts.size } else { 4 })]
    wanted.push((part, 1 + rng.below(3)))
  }

  wanted
}

fn History.take_step(edit self) {
  match @rng.below(22) {
    0..=3 => @record_any()
    4..=6 => @place_any()
    7..=9 => @change_stock(parts[@rng.below(parts.size)], @rng.below(9) - 2)
    10 => @set_price(parts[@rng.below(parts.size)], @rng.below(60))
    11 => @withdraw()
    12 => @record_any(corrects: @rng.choice(@diary.live)?.id)
    13 => @add_lines()
    else => @work_on_any()
  }
}

fn History.record_any(edit self, corrects: Int? = none) {
  (swaps, range) = (menu[@rng.below(menu.size)], serial_ranges[@rng.below(serial_ranges.size)])
  @record(swaps, range, corrects)
}

// Records an earlier replacement in another order, and half of the time with one thing changed. If
// it's still in force, this corrects it.
fn History.record_again(edit self) {
  recorded = @diary.live + @diary.withdrawn
  earlier = @rng.choice(recorded) else return
  var swaps = copy earlier.swaps
  @rng.shuffle(edit swaps)
  for edit swap in swaps { @rng.shuffle(edit swap.becomes) }
  match @rng.below(8) {
    0 => swaps[0].becomes[0].quantity = 3
    1 => for edit next in swaps[0].becomes { next.is_common = false }
    2 => swaps[0].becomes.retain(next => not next.is_common)
    3 => swaps.truncate(max(swaps.size - 1, 1))
    else => {}
  }

  range = serial_ranges[@rng.below(serial_ranges.size)]
  is_live = @diary.live.has(earlier)
  @record(samples.describe_swaps(swaps), range, if is_live { earlier.id } else { none })
}

fn History.record(edit self, swaps: Str, range: SerialRange, corrects: Int? = none) {
  id = @service.record(swaps, range, corrects) else return
  if @diary.live.find_where(each => each.id == corrects) is some(at) {
    @diary.withdrawn.push(@diary.live.remove(at))
  }

  @diary.live.push(Replacement { id, serials: [range], swaps: samples.swaps(swaps) })
}

fn History.withdraw(edit self) {
  if @diary.live.is_empty() { return }
  replacement = @diary.live.remove(@rng.below(@diary.live.size))
  @service.withdraw(replacement.id)
  @diary.withdrawn.push(replacement)
}

fn History.place_any(edit self) {
  wanted = any_lines(edit @rng, most: 4)
  @place(wanted, 100 + 100 * @rng.below(2))
}

fn History.place(edit self, wanted: [(Str, Int)], serial: Int) {
  id = @service.place(wanted, serial)
  @note_ordered(id, wanted)
  @orders.push(@service.view(id))
}

// Adds what an order's lines say is missing from a set, or else anything.
fn History.add_lines(edit self) {
  order: OrderView = copy (@rng.choice(@orders) else return)
  id = order.heading.value.id
  missing = order.lines.flat_map(line => copy line.order_with)
  wanted = if missing.is_empty() {
    any_lines(edit @rng, most: 2)
  } else {
    parts.filter(part => missing.has(part)).map(part => (part, 1))
  }

  is_open = order.lines.any(line => line.status is not :filled | :canceled)
  expect @service.add_lines(id, wanted) == is_open
  if is_open { @note_ordered(id, wanted) }
}

fn History.note_ordered(edit self, id: Int, wanted: [(Str, Int)]) {
  for (part, quantity) in wanted {
    ordered = Ordered { part, quantity: Quantity(quantity), unit_price: @diary.prices[part] }
    @diary.ordered.get_or_insert(id, []).push(ordered)
  }
}

fn History.set_price(edit self, part: Str, price: Int) {
  @service.set_price(part, price)
  @diary.prices[part] = ListPrice(price)
}

fn History.change_stock(edit self, part: Str, change: Int) {
  edit stock = @diary.stock.get_or_insert(part, 0)
  expect @service.change_stock(part, change) == (stock + change >= 0)
  if stock + change >= 0 { stock += change }
}

fn History.work_on_any(edit self) {
  order: OrderView = copy (@rng.choice(@orders) else return)
  id = order.heading.value.id
  line = order.lines[@rng.below(order.lines.size)]
  if line.asked_price is not none { return @decide(id, line, is_approved: @rng.below(3) > 0) }
  if @rng.below(12) == 0 and line.status is :waiting | :ready {
    @service.cancel(id, line.number)
  } else if not order.ready.is_empty() {
    @ship(id, any_picks(edit @rng, order.ready))
  }
}

// Half of the time it's one pick. Otherwise it's up to four, which may name a piece twice.
fn any_picks(edit rng: Rng, ready: [Pick]) -> List<Pick> {
  var left = copy ready, picks = List<Pick>()
  for _ in 0..(if rng.below(2) == 0 { 1 } else { 2 + rng.below(3) }) {
    if left.is_empty() { break }
    pick = left.remove(rng.below(left.size))
    quantity = 1 + rng.below(pick.quantity)
    picks.push(Pick { ..pick, quantity })
    if quantity < pick.quantity {
      left.push(Pick { ..pick, quantity: pick.quantity - quantity })
    }
  }

  picks
}

fn History.decide(edit self, id: Int, line: LineView, is_approved: Bool) {
  price = line.asked_price else return
  @service.decide(id, line.number, if is_approved { :approve } else { :decline }, price)
  if is_approved { @diary.approved[(id, line.number)] = price }
}

fn History.ship(edit self, id: Int, picks: [Pick]) {
  order = @service.view(id)
  for pick in picks {
    for batch in order.lines[pick.line - 1].supply {
      if not batch.ready.any(piece => piece.part == pick.part) { continue }
      for piece in batch.ready + batch.waiting {
        @diary.committed.get_or_insert((id, pick.line), []).push_unique(piece.via)
      }
    }
  }

  lines = @service.ship(id, picks)
  for line in lines {
    for piece in line.pieces {
      @diary.note_shipped(Shipped {
        order_id: id,
        serial: order.heading.value.serial,
        line: line.number,
        piece,
      })

      @diary.stock.get_or_insert(piece.part, 0) -= piece.quantity
    }
  }

  expect lines.sum(line => line.pieces.sum(piece => piece.quantity))
    == picks.sum(pick => pick.quantity)

  // Each piece is listed under the line that it was picked for, as that line was ordered.
  for pick in picks {
    packed = lines.first_where(line => line.number == pick.line) else panic("it's listed")
    expect packed.ordered == @diary.ordered[id][pick.line - 1]
    expect packed.pieces.filter(piece => piece.part == pick.part).sum(piece => piece.quantity)
      == picks
        .filter(each => each.line == pick.line and each.part == pick.part)
        .sum(each => each.quantity)
  }

  for line in lines {
    edit filled = @diary.filled.get_or_insert((id, line.number), 0)
    filled += line.filled_now
    expect line.filled == filled
  }
}

// Now and then it asks for one more than the line has kept, which has to be refused.
fn History.take_back_any(edit self) {
  id = @rng.choice(@diary.shipped)?.order_id else return
  var kept = Map<(Int, Text), Int>()
  for sent in @diary.shipped.filter(sent => sent.order_id == id) {
    kept.get_or_insert((sent.line, sent.piece.part), 0) += sent.piece.quantity
  }

  // It's sorted, since the server and the bench list a shipment's lines in different orders.
  all = kept.keys().sorted().map(key => Pick { line: key.0, part: key.1, quantity: kept[key] })
  picks = if @rng.below(6) == 0 { copy all } else { any_picks(edit @rng, all) }
  restock = @rng.below(2) == 0
  if @rng.below(8) == 0 {
    too_many = picks + all.filter(pick => pick.line == picks[0].line and pick.part == picks[0].part)
    expect @service.take_back(id, too_many, restock) is none
    return
  }

  lines = @service.take_back(id, picks, restock) else panic("they have all shipped")
  var unlisted = Map<(Int, Text), Int>()
  for pick in picks {
    unlisted.get_or_insert((pick.line, pick.part), 0) += pick.quantity
  }

  for line in lines {
    expect line.ordered == @diary.ordered[id][line.number - 1]
    expect line.filled <= @diary.filled[(id, line.number)]
    @diary.filled[(id, line.number)] = line.filled
    for piece in line.pieces {
      @diary.note_returned(id, line.number, piece)
      unlisted[(line.number, piece.part)] -= piece.quantity
      if restock { @diary.stock[piece.part] += piece.quantity }
    }
  }

  expect unlisted.all((_, count) => count == 0)
}

// It goes for a line with a partly shipped kit if the order has one, and may ask for too many.
fn History.give_up_any(edit self) {
  order: OrderView = copy (@rng.choice(@orders) else return)
  id = order.heading.value.id
  line = order.lines.first_where(
    each => each.supply.any(batch => audit.is_owed(batch) and not batch.shipped.is_empty())
  ) else order.lines[@rng.below(order.lines.size)]
  units = 1 + @rng.below(2)
  is_allowed = units <= audit.owed_units(line)
  expect @service.give_up(id, line.number, Count(units)) == is_allowed
  if not is_allowed { return }

  @diary.given_up.get_or_insert((id, line.number), 0) += units
  after = @service.view(id).lines[line.number - 1]
  expect after.approved_price == line.approved_price and after.declined_price == line.declined_price
  expect (after.status == :canceled) == (line.canceled + units == line.ordered.quantity)
}

// With enough stock and every price approved, all that's left is what can never ship.
fn History.finish(edit self) {
  for part in parts { @change_stock(part, 10_000) }
  while @advance_orders() {}

  // A partway order that can't finish puts off another's approval for good. The audit allows a
  // `partner_approval` only beside such a unit of the same set, since no other price is left.
  @audit()
  for batch in @orders.flat_map(audit.batches) {
    expect batch.waiting.is_empty()
      or batch.hold is some(:withdrawn | :would_mix | :partner_approval)
  }

  for part, stock in @diary.stock { expect @service.stock(part) == stock }
}

// Approves and ships all that it can of each order. Returns whether it shipped anything, since that
// may release an earlier order.
fn History.advance_orders(edit self) -> Bool {
  var has_shipped = false
  for at in 0..@orders.size {
    id = @orders[at].heading.value.id
    loop {
      order = @service.view(id)
      if order.lines.first_where(line => line.asked_price is not none) is some(line) {
        @decide(id, line, is_approved: true)
      } else if order.lines.first_where(
        line => line.supply.any(batch => batch.hold is some(:approval))
      ) is some(line) {
        // Its kit can only be finished at a price that was declined.
        @decide(id, LineView { ..line, asked_price: line.declined_price }, is_approved: true)
      } else if not order.ready.is_empty() {
        @ship(id, order.ready)
        has_shipped = true
      } else {
        break
      }
    }
  }

  has_shipped
}
