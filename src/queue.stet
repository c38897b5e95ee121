// Shares the stock among a backlog's orders. Each part goes to the orders that have first call on
// it, and then to the others, oldest first among each.
//
// What a first call takes can depend on an earlier order, which may leave it held for a dearer
// piece. So the backlog is planned in rounds. Each supposes how much the first calls will leave,
// and the plans stand once that turns out to be so. One round is nearly always enough.
import ./line { Line }
import ./planner
import ./progress { Address, Progress }
import ./supply { Depot, Listing }

type Listings = Map<Text, Listing>

// `depot` has all of the stock.
pub type Queue { depot: Depot, progress: Progress, rehearsal: Round }

pub fn Queue.new(take depot: Depot, take progress: Progress) -> Queue {
  Queue { rehearsal: Round(depot, progress, depot.listings, Map()), depot, progress }
}

// An order that has begun an old set affects earlier orders too. So each of those is looked at
// before any is planned, oldest first.
pub fn Queue.look_ahead(edit self, to: Address, take lines: List<Line>) {
  @progress.note_owed(@depot.catalog, to, planner.owed_parts(lines))

  // It's supposed that the order will get all of its other parts.
  @rehearsal.usual.listings = @depot.listings
  _ = @rehearsal.plan(to, lines)
}

// `plan_all` has a round plan every order, oldest first. Only its last call's plans are right.
pub fn Queue.settle<E>(edit self, plan_all: fn(edit Round) fails E) {
  // Only its plan shows that a line owes an old part as a common piece of a kit. If that makes
  // another order partway, they're all planned again.
  loop {
    found = @settle_first_calls(plan_all)
    if found.partway_sets == @progress.partway_sets { return }
    @progress = found
  }
}

// Rounds can go in a circle: an order that's denied an old part takes a bolt instead, which gets
// the partway order held, which frees the old part. So after this many, other orders may count only
// on the least that first calls have left since. That can't rise again, so the rounds end.
const max_free_rounds = 4

fn Queue.settle_first_calls<E>(self, plan_all: fn(edit Round) fails E) -> Progress {
  var supposed = copy @rehearsal.uncalled, spare = Map<Text, Size>(), round_count = 0
  loop {
    var round = Round(@depot, @progress, supposed, spare)
    plan_all(edit round)
    round_count += 1
    if round.uncalled.all(
      (part, left) => left.free == supposed[part].free + (spare.get(part) else 0)
    ) {
      return round.progress
    }

    spare.clear()
    for part, left in round.uncalled {
      if round_count < max_free_rounds or left.free <= supposed[part].free {
        supposed[part] = left
      } else {
        spare[part] = left.free - supposed[part].free
      }
    }
  }
}

// First calls draw on `uncalled`, which starts as all of the stock. Every other need draws on
// `usual`, which starts as what they're supposed to leave. Whatever else they leave is `spare`. No
// plan may count on that, but it goes to the units that wait for it.
pub type Round { progress: Progress, uncalled: Listings, usual: Depot, spare: Map<Text, Size> }

fn Round.new(
  depot: Depot,
  take progress: Progress,
  take supposed: Listings,
  take spare: Map<Text, Size>,
) -> Round {
  Round { progress, uncalled: depot.listings, usual: Depot { ..depot, listings: supposed }, spare }
}

pub fn Round.plan(edit self, to: Address, take lines: List<Line>) -> List<Line> {
  // If the plan has an old part of a set that the order has begun, the order is partway through it.
  begun = @progress.begun_sets(@usual.catalog, to)
  called = Set.of(begun.flat_map(set => set.old_parts.keys()))

  @swap_stock(called)
  var planned = @progress.plan(edit @usual, to, lines)
  @swap_stock(called)

  for edit line in planned {
    for part, edit count in @spare { line.top_up(part, edit count) }
  }

  planned
}

fn Round.swap_stock(edit self, parts: Set<Text>) {
  for part in parts {
    edit uncalled = @uncalled.get(part) else panic("a family is loaded whole")
    edit usual = @usual.listings.get(part) else panic("a family is loaded whole")
    swap(edit uncalled, edit usual)
  }
}
