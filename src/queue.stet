// Shares the stock among a backlog's orders. Each part goes to the orders that have first call on
// it, and then to the others, oldest first among each.
//
// What a first call takes can depend on an earlier order, which may leave it held for a dearer
// piece. So the backlog is planned in rounds. Each supposes how much the first calls will leave,
// and the plans stand once that turns out to be so. One round is nearly always enough.
import ./line { Line, is_awaited, ready_on }
import ./part_sets { Lineage }
import ./planner
import ./progress { Address, Progress }
import ./supply { Depot, Listing }
import ./withdrawals

type Listings = Map<Text, Listing>

// `depot` has all of the stock.
pub type Queue { depot: Depot, progress: Progress, rehearsal: Round }

pub fn Queue.new(take depot: Depot, take progress: Progress) -> Queue {
  Queue { rehearsal: Round(depot, progress, depot.listings, Map()), depot, progress }
}

// An order that has sent an old part of a set affects earlier orders too. So each of those is
// looked at before any is planned, oldest first.
pub fn Queue.look_ahead(edit self, to: Address, take lines: List<Line>) {
  withdrawals.carry_over(@depot.catalog, to.serial, edit lines)
  @progress.note_owed(@depot.catalog, to, planner.needed_parts(@depot, to.serial, lines))

  // It's supposed that the order will get all of its other parts.
  @rehearsal.usual.listings = @depot.listings
  _ = @rehearsal.plan(to, lines)
}

// `plan_all` has a round plan every order, oldest first. Only its last call's plans are right.
pub fn Queue.settle<E>(edit self, plan_all: fn(edit Round) fails E) {
  // Only its plan shows that a line owes an old part as a common piece of a kit. If that makes
  // another order partway, they're all planned again.
  loop {
    found = @settle_first_calls(plan_all)
    if found.partway_sets == @progress.partway_sets { return }
    @progress = found
  }
}

// Rounds can go in a circle: an order that's denied an old part takes a bolt instead, which gets
// the partway order held, which frees the old part. So after this many, other orders may count only
// on the least that first calls have left since. That can't rise again, so the rounds end.
const max_free_rounds = 4

fn Queue.settle_first_calls<E>(self, plan_all: fn(edit Round) fails E) -> Progress {
  var supposed = copy @rehearsal.uncalled, spare = Map<Text, Size>(), round_count = 0
  loop {
    var round = Round(@depot, @progress, supposed, spare)
    plan_all(edit round)
    round_count += 1
    if round.uncalled.all(
      (part, left) => left.free == supposed[part].free + (spare.get(part) else 0)
    ) {
      return round.progress
    }

    spare.clear()
    for part, left in round.uncalled {
      if round_count < max_free_rounds or left.free <= supposed[part].free {
        supposed[part] = left
      } else {
        spare[part] = left.free - supposed[part].free
      }
    }
  }
}

// First calls draw on `uncalled`, which starts as all of the stock. Every other need draws on
// `usual`, which starts as what they're supposed to leave. Whatever else they leave is `spare`. No
// plan may count on that, but it goes to the units that wait for it.
pub type Round { progress: Progress, uncalled: Listings, usual: Depot, spare: Map<Text, Size> }

fn Round.new(
  depot: Depot,
  take progress: Progress,
  take supposed: Listings,
  take spare: Map<Text, Size>,
) -> Round {
  Round { progress, uncalled: depot.listings, usual: Depot { ..depot, listings: supposed }, spare }
}

pub fn Round.plan(edit self, to: Address, take lines: List<Line>) -> List<Line> {
  var planned = @plan_in_turn(to, lines)
  for edit line in planned {
    for part, edit count in @spare { line.top_up(part, edit count) }
  }

  planned
}

fn Round.plan_in_turn(edit self, to: Address, take lines: List<Line>) -> List<Line> {
  // Once an order has sent an old part of a set, it waits for another only if first calls have all
  // of that.
  claim every id, set in (old @usual).catalog.replacements {
    every part: Text {
      if (old @progress).has_sent_old((old @usual).catalog, to, id)
          and Lineage { catalog: (old @usual).catalog, serial: to.serial }.is_old(set, part)
          and is_awaited(result, part) {
        free(@uncalled, part) == 0
      }
    }
  }

  // What's ready is drawn from one stock or the other, and nothing else is.
  claim every part: Text {
    free(@uncalled, part) + @usual.free(part)
      == free(old @uncalled, part) + (old @usual).free(part) - ready_on(result, part)
  }

  called = @called_parts(to)
  swap_stock(called, edit @uncalled, edit @usual.listings)
  planned = @progress.plan(edit @usual, to, lines)
  swap_stock(called, edit @uncalled, edit @usual.listings)
  planned
}

// Returns the old parts of each set of which the order has sent one. If its plan has another, it's
// partway.
fn Round.called_parts(self, to: Address) -> Set<Text> {
  claim every id, set in @usual.catalog.replacements {
    every part: Text {
      if @progress.has_sent_old(@usual.catalog, to, id)
          and Lineage { catalog: @usual.catalog, serial: to.serial }.is_old(set, part) {
        result.has(part)
      }
    }
  }

  var parts = Set<Text>()
  for set in @progress.sets_sent_old(@usual.catalog, to) { parts.add_all(set.old_parts) }
  parts
}

fn swap_stock(parts: Set<Text>, edit ours: Listings, edit theirs: Listings) {
  claim every part: Text {
    free(ours, part) == free(if parts.has(part) { old theirs } else { old ours }, part)
      and free(theirs, part) == free(if parts.has(part) { old ours } else { old theirs }, part)
  }

  for part in parts {
    invariant every each: Text {
      is_done = parts.has(each) and not _rest.has(each)
      free(ours, each) == free(if is_done { old theirs } else { old ours }, each)
        and free(theirs, each) == free(if is_done { old ours } else { old theirs }, each)
    }

    edit our = ours.get(part) else panic("a family is loaded whole")
    edit their = theirs.get(part) else panic("a family is loaded whole")
    swap(edit our, edit their)
  }
}

spec fn free(listings: Listings, part: Str) -> Int {
  if listings.get(part) is some(listing) { listing.free } else { 0 }
}
