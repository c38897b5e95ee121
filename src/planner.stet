// Plans an order: decides which sets of parts change over, and holds back what mustn't ship.
import ./change_over { Outlook }
import ./holds { fits_machine, is_held_or_within, is_within, none_can_ship, waits_only_for_stock }
import ./line { Batch, Line }
import ./needs { Needs }
import ./part_sets { Lineage, PartSet }
import ./piece { Piece }
import ./supply { Depot, Scope }
import ./weights {
  Weights, all_fold_evenly, all_supply_owed, is_balanced, is_whole, planning_keeps_whole,
}
import ./withdrawals

// An order's open lines, and the parts that have shipped: on this order, and on any of the
// machine's. `partway_sets` has the ids of the sets that one of those orders is partway through.
// `sets_sent_new` has those of which the machine was sent a new part, by a replacement that has
// since been withdrawn.
pub data Order {
  serial: Int,
  lines: List<Line>,
  sent_on_order: Set<Text> = Set(),
  sent_to_machine: Set<Text> = Set(),
  partway_sets: Set<Int> = Set(),
  sets_sent_new: Set<Int> = Set(),
}

fn Order.has_sent_old(self, set: PartSet) -> Bool { @sent_on_order.has_any(set.old_parts) }

fn Order.machine_has_new(self, set: PartSet) -> Bool {
  @sent_to_machine.has_any(set.new_parts) or @sets_sent_new.has(set.replacement)
}

fn Order.lineage(self, depot: Depot) -> Lineage {
  Lineage { catalog: depot.catalog, serial: @serial }
}

// Plans an order from the depot's free stock, and holds what it's promised.
pub fn allocate(edit depot: Depot, edit order: Order) {
  claim line.have_same_terms(order.lines, (old order).lines)

  claim every line in order.lines {
    every batch in line.batches {
      fits_machine(batch, depot.catalog, (old order).serial)
        and is_within(batch, line.approved_price)
        and is_held_or_within(batch, line.approved_price)
    }
  }

  // Later orders are left with just what this one isn't promised.
  claim every part: Text {
    depot.free(part) == (old depot).free(part) - line.ready_on(order.lines, part)
  }

  // A unit that's held keeps no stock, and any other waits only for a part of which none is left.
  claim every line in order.lines {
    every batch in line.batches {
      if batch.hold is none {
        every piece in batch.waiting { depot.free(piece.part) == 0 }
      } else {
        batch.ready.is_empty()
      }
    }
  }

  // No unit loses a piece or gains one.
  claim every weights: Weights {
    every at in 0..order.lines.size {
      if is_balanced((old depot).catalog, order.serial, weights)
          and all_fold_evenly(order.lines[at], old depot, weights)
          and is_whole((old order).lines[at], weights) {
        is_whole(order.lines[at], weights)
      }
    }
  }

  withdrawals.carry_over(depot.catalog, order.serial, edit order.lines)
  sets = part_sets.find(depot.catalog, order.serial, needed_parts(depot, order.serial, order.lines))
  order.lines = plan(depot, order, sets)
  prove every weights: Weights {
    every at in 0..order.lines.size {
      if is_balanced(depot.catalog, order.serial, weights)
          and all_fold_evenly(order.lines[at], depot, weights)
          and is_whole((old order).lines[at], weights) {
        is_whole(order.lines[at], weights)
      }
    }
  } by {
    planning_keeps_whole(order.lines[at], (old order).lines[at], depot, order.serial, weights)
  }

  depot.reserve(order.lines)
}

fn plan(depot: Depot, order: Order, sets: [PartSet]) -> List<Line> {
  claim line.have_same_terms(result, order.lines)
  claim are_supplied(result, depot, order) and waits_only_for_stock(result, depot)
  claim every line in result {
    every batch in line.batches {
      fits_machine(batch, depot.catalog, order.serial)
        and is_within(batch, line.approved_price)
        and is_held_or_within(batch, line.approved_price)
    }
  }

  // No old part is ready beside a new one, or after the machine was sent a new one. No new part is
  // ready after the order shipped an old one.
  claim every set in sets {
    (none_can_ship(result, set.old_parts) or none_can_ship(result, set.new_parts))
      and (none_can_ship(result, set.old_parts) or not was_sent_new(order, set))
      and (none_can_ship(result, set.new_parts) or not order.sent_on_order.has_any(set.old_parts))
  }

  // No machine gets its first new part of a set while an order is partway through the old ones.
  claim every set in sets {
    if order.partway_sets.has(set.replacement) {
      none_can_ship(result, set.new_parts) or was_sent_new(order, set)
    }
  }

  (changed, undecided) = starting_sides(depot, order, sets)
  var known_missing = Map<Int, List<Text>>()
  loop {
    var best = draft(depot, order, sets, copy changed)
    while change_sets(depot, order, sets, undecided, known_missing, edit best) {}

    // A line that gets a held unit's stock may no longer need the new part that completed a set.
    // Then the sides are chosen again, and that set stays old.
    lines = with_holds(depot, order, sets, best)
    chosen = undecided.filter(set => best.changed.has(set.replacement))
    halved = missing_members(order.lineage(depot), chosen, lines)
    if halved.is_empty() { return lines }
    for id, missing in halved { known_missing[id] = missing }
  }
}

fn with_holds(depot: Depot, order: Order, sets: [PartSet], chosen: Draft) -> List<Line> {
  proved require is_drafted(chosen, depot, order, sets)

  rules = holds.Rules {
    scope: Scope { depot, serial: order.serial, barred: chosen.barred },
    paused: paused_parts(order, sets),
    sets_not_sent_new: sets.filter(set => not order.machine_has_new(set)),
  }

  rules.apply(chosen.lines)
}

pub fn needed_parts(depot: Depot, serial: Int, lines: [Line]) -> List<Text> {
  needs_by_batch(depot, serial, lines).flat_map(pieces => pieces.map(piece => copy piece.part))
}

fn needs_by_batch(depot: Depot, serial: Int, lines: [Line]) -> List<List<Piece>> {
  lines.flat_map(line => line.batches.map(batch => Needs(batch, depot, serial).pieces))
}

pub fn planned_parts(lines: [Line]) -> List<Text> {
  all_batches(lines).flat_map(Batch.planned_parts)
}

fn all_batches(lines: [Line]) -> List<Batch> { lines.flat_map(line => copy line.batches) }

// A withdrawn unit may never ship, so it has no say in a set.
fn is_live(batch: Batch, lineage: Lineage) -> Bool {
  are_live(batch.ready, lineage) and are_live(batch.waiting, lineage)
}

fn are_live(pieces: [Piece], lineage: Lineage) -> Bool {
  pieces.all(piece => piece.fits(lineage.catalog, lineage.serial))
}

fn live_batches(lines: [Line], lineage: Lineage) -> List<Batch> {
  var batches = all_batches(lines)
  batches.retain(batch => is_live(batch, lineage))
  batches
}

fn live_lines(lines: [Line], lineage: Lineage) -> List<Line> {
  lines.map(line => Line { ..line, batches: line.batches.filter(batch => is_live(batch, lineage)) })
}

// ## Old or new

// `changed` has the ids of the sets that are supplied new.
fn barred_parts(order: Order, sets: [PartSet], changed: Set<Int>) -> Set<Text> {
  claim bars_a_mix(result, order, sets)

  var barred = Set<Text>()
  for set in sets {
    is_changed = changed.has(set.replacement)
    if is_changed or order.machine_has_new(set) { barred.add_all(set.old_parts) }
    if not is_changed or order.has_sent_old(set) { barred.add_all(set.new_parts) }
  }

  barred
}

// The new parts that have to wait while an order is partway through the old ones. That ends, so
// unlike barred parts they're still planned.
fn paused_parts(order: Order, sets: [PartSet]) -> Set<Text> {
  claim every set in sets {
    if order.partway_sets.has(set.replacement) {
      result.has_all(set.new_parts) or was_sent_new(order, set)
    }
  }

  var paused = Set<Text>()
  for set in sets {
    if order.partway_sets.has(set.replacement) and not order.machine_has_new(set) {
      paused.add_all(set.new_parts)
    }
  }

  paused
}

// A plan as if no unit were held, so that a set is chosen for all of the order's need.
// `stuck_units` are those that wait for a barred part.
data Draft { changed: Set<Int>, barred: Set<Text>, lines: List<Line>, stuck_units: Int }

fn draft(depot: Depot, order: Order, sets: [PartSet], take changed: Set<Int>) -> Draft {
  claim is_drafted(result, depot, order, sets)

  barred = barred_parts(order, sets, changed)
  lines = Scope { depot, serial: order.serial, barred }.draft(order.lines)
  stuck_units = live_batches(lines, order.lineage(depot))
    .sum(batch => if batch.waits_for_any(barred) { batch.units } else { 0 })
  Draft { changed, barred, lines, stuck_units }
}

// Each set starts old, unless its new parts have been sent or asked for. Returns the ids of those
// that start new, and the others that may yet change over.
fn starting_sides(depot: Depot, order: Order, sets: [PartSet]) -> (Set<Int>, List<PartSet>) {
  var needed = Set<Text>()
  for pieces in needs_by_batch(depot, order.serial, order.lines) {
    if are_live(pieces, order.lineage(depot)) {
      needed.extend(pieces.map(piece => copy piece.part))
    }
  }

  var changed = Set<Int>(), undecided = List<PartSet>()
  for set in sets {
    if order.has_sent_old(set) { continue }
    if order.machine_has_new(set) or needed.has_any(set.new_parts) {
      _ = changed.add(set.replacement)
    } else {
      undecided.push(set)
    }
  }

  (changed, undecided)
}

// Changes over the sets that keep a line waiting, and returns whether there were any. A line that
// waits only because part of a set wasn't ordered is told so.
fn change_sets(
  depot: Depot,
  order: Order,
  sets: [PartSet],
  undecided: [PartSet],
  known_missing: Map<Int, List<Text>>,
  edit current: Draft,
) -> Bool {
  proved require is_drafted(current, depot, order, sets)
  claim is_drafted(current, depot, order, sets)

  lineage = order.lineage(depot)
  count = current.changed.size
  proposals =
    current.outlook(lineage, sets, undecided).proposals(live_lines(current.lines, lineage))
  for proposal in proposals {
    if current.changed.has_all(proposal.sets) { continue }

    trial = draft(depot, order, sets, current.changed.union(proposal.sets))
    helped = helped_lines(lineage, current.lines, trial.lines, proposal.awaited)
    if helped.is_empty() or trial.stuck_units > current.stuck_units { continue }

    var missing = missing_members(lineage, undecided, trial.lines)
    for id, parts in known_missing {
      if proposal.sets.has(id) { missing[id] = parts }
    }

    if missing.is_empty() { current = trial }
    for part in missing.values().flat_map(parts => copy parts) {
      for at in helped { current.lines[at].order_with.push_unique(part) }
    }
  }

  current.changed.size > count
}

fn Draft.outlook(self, lineage: Lineage, sets: [PartSet], undecided: [PartSet]) -> Outlook {
  changed = sets.filter(set => @changed.has(set.replacement))
  Outlook {
    lineage,
    old_sets: undecided.filter(set => not @changed.has(set.replacement)),
    retired: Set.of(changed.flat_map(set => set.old_parts.keys())),
    planned: Set.of(live_batches(@lines, lineage).flat_map(Batch.planned_parts)),
  }
}

// Returns the positions of the lines that waited for one of these parts, and now get more in its
// place. One whose successor was declined doesn't.
fn helped_lines(lineage: Lineage, before: [Line], after: [Line], awaited: Set<Text>) -> List<Int> {
  var helped = List<Int>()
  for at, line in before {
    if line.batches.any(
      batch => line.lacking(batch).any(piece => awaited.has(piece.part)) and is_live(batch, lineage)
    ) and successor_count(after[at], awaited) > successor_count(line, awaited) {
      helped.push(at)
    }
  }

  helped
}

fn successor_count(line: Line, replaced: Set<Text>) -> Int {
  line.batches.sum(batch => batch.planned().sum(piece => {
    batch.units * piece.quantity * piece.via.count(step => replaced.has(step.replaces))
  }))
}

// For each of the sets that these lines change over only in part, returns the other members.
fn missing_members(lineage: Lineage, sets: [PartSet], lines: [Line]) -> Map<Int, List<Text>> {
  var parts = Set<Text>(), used = Set<Int>(), missing = Map<Int, List<Text>>()
  for piece in live_batches(lines, lineage).flat_map(batch => batch.planned()) {
    _ = parts.add(piece.part)
    for step in piece.via { _ = used.add(step.replacement) }
  }

  for set in sets {
    if not used.has(set.replacement) { continue }
    unchanged = set.members.filter(member => not lineage.has_kit(parts, member))
    if not unchanged.is_empty() { missing[set.replacement] = unchanged }
  }

  missing
}

// ## Terms for the claims

// The stock covers all that's ready, and each unit's plan supplies what it's owed.
spec fn are_supplied(lines: [Line], depot: Depot, order: Order) -> Bool {
  depot.has_stock_for(lines)
    and every line in lines { all_supply_owed(line.batches, depot, order.serial) }
}

spec fn was_sent_new(order: Order, set: PartSet) -> Bool {
  order.sent_to_machine.has_any(set.new_parts) or order.sets_sent_new.has(set.replacement)
}

spec fn bars_a_mix(barred: Set<Text>, order: Order, sets: [PartSet]) -> Bool {
  every set in sets {
    (barred.has_all(set.old_parts) or barred.has_all(set.new_parts))
      and (barred.has_all(set.old_parts) or not was_sent_new(order, set))
      and (barred.has_all(set.new_parts) or not order.sent_on_order.has_any(set.old_parts))
  }
}

spec fn is_drafted(draft: Draft, depot: Depot, order: Order, sets: [PartSet]) -> Bool {
  line.have_same_terms(draft.lines, order.lines)
    and are_supplied(draft.lines, depot, order)
    and bars_a_mix(draft.barred, order, sets)
    and Scope { depot, serial: order.serial, barred: draft.barred }.uses_up_stock(draft.lines)
}
