// The real planner, with lists in place of the database. It plays histories far faster than the
// server does, and so reaches the rare cases between orders.
import format
import ./catalog { Catalog, ListPrice, Money, Replacement, SerialRange }
import ./dispatch { Dispatch, OtherOrder }
import ./history
import ./line { Line, Ordered, Quantity, Verdict }
import ./movements { MovedLine }
import ./order_view { Heading, OrderView, Pick }
import ./past { Past, Period }
import ./piece { Count, Piece }
import ./planner
import ./progress { Address, Progress }
import ./queue { Queue }
import ./returns
import ./samples
import ./service { Service }
import ./shipments { PackedLine }
import ./supply { Depot, Listing }

data Stored { to: Address, lines: List<Line> = [], sendings: List<Sending> = [] }

data Sending { line: Int, piece: Piece, at: Moment }

// `depot` has all of the stock. What has been sent is read from the lines, where the server goes by
// its packing lists and return notes.
pub type Bench {
  depot: Depot = Depot { catalog: Catalog([]), listings: Map() },
  orders: List<Stored> = [],
  last_replacement: Int = 0,
  periods: Map<Int, Period> = Map(),
  now: Moment = Moment.from_ms(0),
}

pub fn Bench.new() -> Bench { Bench {} }

fn open_lines(order: Stored) -> List<Line> { order.lines.filter(line => line.is_open()) }

// It does what backlog.replan does, for all families at once.
fn Bench.replan(edit self) {
  @now += 1s
  var progress = Progress()
  for order in @orders {
    for part in sent_parts(order) { progress.note_sent(order.to, part) }
    progress.note_sent_new(order.to.serial, @sets_sent_new_by(order))
  }

  var queue = Queue(@depot, progress)
  for order in @orders {
    if progress.sets_sent_old(@depot.catalog, order.to).is_empty() { continue }
    queue.look_ahead(order.to, open_lines(order))
  }

  queue.settle(round => {
    for edit order in @orders {
      for line in round.plan(order.to, open_lines(order)) { order.lines[line.number - 1] = line }
    }
  })
}

fn Bench.sets_sent_new_by(self, order: Stored) -> List<Int> {
  if @depot.catalog.withdrawn.is_empty() or order.sendings.is_empty() { return [] }
  past = Past(@depot.catalog, @periods)
  order.sendings.flat_map(sent => past.sets_sent_new(order.to.serial, sent.piece.part, sent.at))
}

fn Bench.catalog_withdrawing(self, id: Int?) -> Catalog {
  in_force = @depot.catalog.replacements.values()
  Catalog(
    in_force.filter(each => each.id != id),
    withdrawn: @depot.catalog.withdrawn.values() + in_force.filter(each => each.id == id),
  )
}

fn Bench.append_lines(edit self, id: Int, wanted: [(Str, Int)]) {
  for (part, quantity) in wanted {
    ordered = Ordered { part, quantity: Quantity(quantity), unit_price: @depot.listing(part).price }
    number = @orders[id].lines.size + 1
    @orders[id].lines.push(Line(number, ordered))
  }

  @replan()
}

fn Bench.ship_line(edit self, id: Int, number: Int, picks: [Pick]) -> PackedLine {
  var shipping = copy @orders[id].lines[number - 1]
  filled_before = shipping.filled()
  pieces = shipments.ship_picks(edit shipping, picks) catch _ { panic("it was ready") }
  for pick in picks { @depot.listings[pick.part].free -= pick.quantity }

  for piece in pieces {
    @orders[id].sendings.push(Sending { line: number, piece, at: @now })
  }

  @orders[id].lines[number - 1] = shipping
  filled = shipping.filled()
  PackedLine {
    number,
    ordered: shipping.ordered,
    pieces,
    filled_now: filled - filled_before,
    filled,
  }
}

fn sent_pieces(order: Stored) -> List<Piece> {
  order.lines.flat_map(line => line.listed_batches().flat_map(batch => copy batch.shipped))
}

fn sent_parts(order: Stored) -> Set<Text> {
  Set.of(sent_pieces(order).map(piece => copy piece.part))
}

// All of an order's lines, with the facts that they'd be checked against if they shipped now.
fn Bench.dispatch(self, order: Stored) -> Dispatch {
  others = @orders.filter(other => other.to.serial == order.to.serial and other.to != order.to)
  Dispatch {
    catalog: @depot.catalog,
    serial: order.to.serial,
    lines: order.lines,
    sent_on_order: sent_parts(order),
    sets_sent_new: Set.of((others + [order]).flat_map(each => @sets_sent_new_by(each))),
    other_orders: others.map(other => {
      lines = open_lines(other)
      OtherOrder {
        sent: sent_parts(other),
        owed: Set.of(
          planner.needed_parts(@depot, other.to.serial, lines) + planner.planned_parts(lines)
        ),
      }
    }),
  }
}

pub Bench is Service {
  fn add_part(edit self, part: Str, price: Int) {
    @depot.listings[part] = Listing { price: ListPrice(price), free: 0 }
  }

  fn set_price(edit self, part: Str, price: Int) {
    @depot.listings[part].price = ListPrice(price)
    @replan()
  }

  fn change_stock(edit self, part: Str, change: Int) -> Bool {
    @depot.listings[part].free = Size.of(@stock(part) + change) else return false
    @replan()
    true
  }

  fn stock(self, part: Str) -> Int { @depot.listing(part).free }

  fn record(edit self, swaps: Str, range: SerialRange, corrects: Int?) -> Int? {
    @last_replacement += 1
    new = Replacement { id: @last_replacement, serials: [range], swaps: samples.swaps(swaps) }
    var catalog = @catalog_withdrawing(corrects)
    catalog.record(new) catch _ { return none }
    if corrects is some(id) { @periods[id].until = @now }
    @periods[new.id] = Period { from: @now }
    @depot.catalog = catalog
    @replan()
    new.id
  }

  fn withdraw(edit self, id: Int) {
    @periods[id].until = @now
    @depot.catalog = @catalog_withdrawing(id)
    @replan()
  }

  fn place(edit self, wanted: [(Str, Int)], serial: Int) -> Int {
    id = @orders.size
    @orders.push(Stored { to: Address { order_id: id, serial } })
    @append_lines(id, wanted)
    id
  }

  fn add_lines(edit self, id: Int, wanted: [(Str, Int)]) -> Bool {
    if open_lines(@orders[id]).is_empty() { return false }
    @append_lines(id, wanted)
    true
  }

  fn cancel(edit self, id: Int, number: Int) {
    @orders[id].lines[number - 1].cancel()
    @replan()
  }

  fn give_up(edit self, id: Int, number: Int, units: Count) -> Bool {
    @orders[id].lines[number - 1].give_up(units) catch _ { return false }
    @replan()
    true
  }

  fn decide(edit self, id: Int, number: Int, verdict: Verdict, price: Money) {
    expect @orders[id].lines[number - 1].decide(verdict, price)
    @replan()
  }

  fn ship(edit self, id: Int, picks: [Pick]) -> List<PackedLine> {
    // The last check never refuses a fresh plan.
    expect @orders.all(order => @dispatch(order).is_safe())

    var packed = List<PackedLine>()
    for number, on_line in picks.group_by(pick => pick.line) {
      packed.push(@ship_line(id, number, on_line))
    }

    @replan()
    packed
  }

  fn take_back(edit self, id: Int, picks: [Pick], restock: Bool) -> List<MovedLine>? {
    var lines = copy @orders[id].lines, returned = List<MovedLine>()
    for number, on_line in picks.group_by(pick => pick.line) {
      returned.push(returns.take_back_picks(edit lines[number - 1], on_line) catch _ {
        return none
      })
    }

    @orders[id].sendings.retain(sent => lines[sent.line - 1].listed_batches().any(batch => {
      batch.shipped.any(piece => piece.part == sent.piece.part and piece.via == sent.piece.via)
    }))

    @orders[id].lines = lines
    if restock {
      for pick in picks { @depot.listings[pick.part].free += pick.quantity }
    }

    @replan()
    returned
  }

  fn view(self, id: Int) -> OrderView {
    order = @orders[id]
    heading = Heading {
      id,
      serial: order.to.serial,
      customer_id: 1,
      reference: "",
      placed_at: Moment.from_ms(0),
    }

    OrderView {
      heading: format.Flat(heading),
      lines: order.lines.map(order_view.of_line),
      ready: order.lines.flat_map(order_view.picks_of),
    }
  }
}

test "the rules hold after every step of many random histories" (seed: u64) {
  _ = history.play(Bench(), seed, steps: 60)
}

test "the rules hold while many random backlogs are worked off" (seed: u64) {
  _ = history.play_backlog(Bench(), seed, steps: 25)
}

test "the rules hold while random orders of two unrelated sets are worked off" (seed: u64) {
  _ = history.play_two_sets(Bench(), seed, steps: 25)
}

test "the rules hold on catalogs that are drawn at random" (seed: u64) {
  _ = history.play_any_catalog(Bench(), seed, steps: 25)
}

test "the rules hold where a set changes over for the need of a held unit, or a declined one" {
  seed: u64 =
    each(16_078_450_868_357_169_626, 17_189_214_208_500_083_263, 4_067_390_531_556_987_396)
  _ = history.play_any_catalog(Bench(), seed, steps: 25)
}

test "the rules hold while random kits that have partly shipped are corrected" (seed: u64) {
  _ = history.play_corrections(Bench(), seed, steps: 25)
}

test "the rules hold while a set keeps changing, however its new parts were ordered" (seed: u64) {
  _ = history.play_changing_set(Bench(), seed, steps: 40)
}

test "a partly shipped kit is tied only to what it keeps, whatever becomes of its other pieces" (
  seed: u64,
) {
  _ = history.play_nested_kits(Bench(), seed, steps: 40)
}

test "the rules hold in a history where every way to finish a nested kit is declined" {
  _ = history.play_nested_kits(Bench(), 4_497_269_681_890_927_945, steps: 40)
}

test "the rules hold where a unit is committed to just the first steps of what was planned" {
  _ = history.play_nested_kits(Bench(), 237, steps: 40)
  _ = history.play_corrections(Bench(), 3011, steps: 40, has_returns: true, gives_up: true)
}

test "the rules hold while random orders compete for the rest of an old set" (seed: u64) {
  _ = history.play_scarce_old_parts(Bench(), seed, steps: 25)
}

test "no old part goes to the wrong order when first call goes in a circle" (seed: u64) {
  _ = history.play_circles(Bench(), seed, steps: 15)
}

test "the rules hold in a history where a withdrawn unit waits for an old part" {
  _ = history.play(Bench(), 188_978_561_027, steps: 60)
}

// ## With returns

test "the rules hold in random histories with returns" (seed: u64) {
  _ = history.play(Bench(), seed, steps: 60, has_returns: true)
}

test "the rules hold while pieces of a random backlog come back" (seed: u64) {
  _ = history.play_backlog(Bench(), seed, steps: 40, has_returns: true)
}

test "the rules hold while pieces come back on catalogs that are drawn at random" (seed: u64) {
  _ = history.play_any_catalog(Bench(), seed, steps: 40, has_returns: true)
}

test "the rules hold while pieces of corrected kits come back" (seed: u64) {
  _ = history.play_corrections(Bench(), seed, steps: 40, has_returns: true)
}

test "the rules hold while scarce old parts come back" (seed: u64) {
  _ = history.play_scarce_old_parts(Bench(), seed, steps: 40, has_returns: true)
}

// ## With units that are given up, and returns

test "the rules hold while units of a random backlog are given up" (seed: u64) {
  _ = history.play_backlog(Bench(), seed, steps: 40, has_returns: true, gives_up: true)
}

test "the rules hold while units are given up on catalogs that are drawn at random" (seed: u64) {
  _ = history.play_any_catalog(Bench(), seed, steps: 40, has_returns: true, gives_up: true)
}

test "the rules hold while corrected kits are given up" (seed: u64) {
  _ = history.play_corrections(Bench(), seed, steps: 40, has_returns: true, gives_up: true)
}

test "the rules hold while units that compete for old parts are given up" (seed: u64) {
  _ = history.play_scarce_old_parts(Bench(), seed, steps: 40, has_returns: true, gives_up: true)
}

test "the rules hold where units are given up while first call goes in a circle" {
  _ = history.play_scarce_old_parts(
    Bench(),
    9_914_588,
    steps: 40,
    has_returns: true,
    gives_up: true,
  )
}
