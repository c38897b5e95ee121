// Plans random orders whose lines compete for scarce stock, and checks what held units leave to the
// rest. It needs no server, so it tries far more of those than the histories do.
import random { Rng }
import ./catalog { Catalog, ListPrice, Money }
import ./history { menu, parts }
import ./line { Line, Ordered, Quantity }
import ./order_view
import ./planner { Order }
import ./samples
import ./supply { Depot, Listing }

// `depot` is the stock before the order is promised any, and `left` is what remains after.
data Trial { rng: Rng, depot: Depot, left: Depot, order: Order }

fn Trial.new(seed: u64, choices: [Str]) -> Trial {
  var rng = random.new(seed)
  catalog = any_catalog(edit rng, choices, first_id: 1)
  var depot = Depot { catalog, listings: Map() }, order = Order { serial: 100, lines: [] }
  for part in parts { depot.listings[part] = any_listing(edit rng) }
  for number in 1..=5 {
    part = parts[rng.below(if rng.below(2) == 0 { parts.size } else { 4 })]
    (quantity, unit_price) = (Quantity(1 + rng.below(3)), ListPrice(rng.below(90)))
    order.lines.push(Line(number, Ordered { part, quantity, unit_price }))
  }

  _ = order.partway_sets.add(rng.below(8))
  var trial = Trial { rng, left: depot, depot, order }
  trial.plan()
  trial
}

fn any_catalog(edit rng: Rng, choices: [Str], first_id: Int) -> Catalog {
  var catalog = Catalog([])
  for id in first_id..first_id + 7 {
    // One that clashes with an earlier one is left out.
    catalog.record(samples.replacement(id, choices[rng.below(choices.size)])) catch _ {}
  }

  catalog
}

fn any_listing(edit rng: Rng) -> Listing {
  Listing { price: ListPrice(rng.below(40)), free: rng.below(5) }
}

fn Trial.plan(edit self) {
  @left = @depot
  planner.allocate(edit @left, edit @order)
}

// Ships a piece, decides on a price, or changes a part's price and stock.
fn Trial.take_step(edit self) {
  at = @rng.below(@order.lines.size)
  edit line = @order.lines[at]
  if @rng.below(2) == 0 and @rng.choice(order_view.picks_of(line)) is some(pick) {
    _ = line.ship(pick.part, 1)
    _ = (@order.sent_on_order.add(pick.part), @order.sent_to_machine.add(pick.part))
  } else if @rng.below(3) == 0 and line.asked_price() is some(price) {
    expect line.decide(if @rng.below(2) == 0 { :approve } else { :decline }, price)
  } else {
    part = parts[@rng.below(parts.size)]
    @depot.listings[part] = any_listing(edit @rng)
  }

  @plan()
}

fn check_plans(seed: u64, choices: [Str], check: fn(Trial)) {
  for round in 0..10 {
    var trial = Trial(seed *% 10 +% u64(round), choices)
    for _ in 0..10 {
      check(trial)
      trial.take_step()
    }
  }
}

test "a unit that isn't held never waits for a part that's left in stock" (seed: u64) {
  check_plans(seed, menu, trial => {
    for batch in trial.order.lines.flat_map(line => copy line.batches) {
      if batch.hold is not none { continue }
      expect batch.waiting.all(piece => trial.left.listing(piece.part).free == 0)
    }
  })
}

fn expect_one_approval_is_enough(trial: Trial) {
  for at, line in trial.order.lines {
    price = line.asked_price() else continue
    var approved = copy trial
    expect approved.order.lines[at].decide(:approve, price)
    approved.plan()
    expect approved.order.lines[at].asked_price() is none
  }
}

test "a line isn't asked about again once its price is approved" (seed: u64) {
  check_plans(seed, menu, expect_one_approval_is_enough)
}

test "one approval is enough when two sets that share a new part both wait for approval" {
  check_plans(each(1219, 6795, 403_497), menu, expect_one_approval_is_enough)
}

// Sets are left out, since they tie lines to each other in other ways.
test "the other lines are planned as if a line that's all held weren't there" (seed: u64) {
  check_plans(seed, menu.filter(swaps => not swaps.contains(";")), trial => {
    for at, line in trial.order.lines {
      if line.batches.any(batch => batch.hold is none) { continue }
      var without = copy trial
      _ = without.order.lines.remove(at)
      others = copy without.order.lines
      without.plan()
      expect without.order.lines == others
    }
  })
}

fn without_withdrawn_units(take lines: List<Line>) -> List<Line> {
  for edit line in lines {
    line.batches.retain(batch => batch.hold is not some(:withdrawn))
  }

  lines
}

fn offers(lines: [Line]) -> List<(List<order_view.Pick>, Money?, List<Text>)> {
  lines.map(line => (order_view.picks_of(line), line.asked_price(), copy line.order_with))
}

test "the other units are planned as if those that are held as withdrawn weren't there" (
  seed: u64,
) {
  check_plans(seed, menu, trial => {
    // Each line starts a unit, and then every replacement is withdrawn for another.
    var later = copy trial
    for edit line in later.order.lines {
      if order_view.picks_of(line).last() is some(pick) { _ = line.ship(pick.part, 1) }
    }

    in_force = any_catalog(edit later.rng, menu, first_id: 11).replacements.values()
    later.depot.catalog = Catalog(in_force, withdrawn: trial.depot.catalog.replacements.values())
    for part in parts[4..] { later.depot.listings[part].free += 9 }
    later.plan()

    var without = copy later
    without.order.lines = without_withdrawn_units(later.order.lines)
    without.plan()
    expect offers(without.order.lines) == offers(later.order.lines)
  })
}
