// Holds back the units that mustn't ship, and gives their stock to the rest of the order.
import ./catalog { Catalog, Money }
import ./line { Batch, Fact, Hold, Line, has_same_terms, per_unit, ready_on, tally, total_ready }
import ./part_sets { PartSet }
import ./piece { Piece, all_fit, cost_in_cents, joined, none_of }
import ./supply { Depot, Scope, Taken, promised }
import ./weights { all_supply_owed, supplies_owed }

// The `paused` parts may be planned, but can't be ready yet. The machine has been sent no new part
// of the `sets_not_sent_new`, so those can still stay old.
pub data Rules { scope: Scope, paused: Set<Text>, sets_not_sent_new: List<PartSet> }

// Turns a draft, in which every unit has its stock, into a plan.
pub fn Rules.apply(self, draft: [Line]) -> List<Line> {
  proved require @scope.depot.has_stock_for(draft) and @scope.uses_up_stock(draft)
  proved require every line in draft { @is_supplied(line) }
  claim waits_only_for_stock(result, @scope.depot)
  claim @scope.depot.has_stock_for(result)
  claim every line in result { @is_supplied(line) }
  claim line.have_same_terms(result, draft)
  claim every line in result {
    every batch in line.batches { @is_safe(batch, line.approved_price) }
  }

  has_holds = draft.any(line => line.batches.any(batch => @own_hold(batch, line) is not none))
  var lines = if has_holds { @share_stock(draft) } else { copy draft }

  prove @is_shared_out(lines)
  spec shared = lines

  // Nothing unsafe gets past this, however the stock was shared.
  for at in 0..lines.size {
    invariant every part: Text { ready_on(lines, part) == ready_on(shared, part) }
    invariant every line in lines {
      every batch in line.batches {
        if batch.hold is none {
          @scope.depot.has_given_all(batch.waiting, shared)
        } else {
          batch.ready.is_empty()
        }
      }
    }

    @hold_units(edit lines[at])
  }

  lines
}

fn Rules.hold_units(self, edit line: Line) {
  claim every batch in line.batches {
    (batch.hold is not none and batch.ready.is_empty()) or (old line).batches.has(batch)
  }

  claim if every batch in (old line).batches {
    @keeps_no_stock_if_held(batch, line.approved_price)
  } {
    every part: Text {
      total_ready(line.batches, part) == total_ready((old line).batches, part)
    }
  }

  claim every part: Text {
    total_ready(line.batches, part) <= total_ready((old line).batches, part)
  }

  claim if @is_supplied(old line) { @is_supplied(line) }
  claim has_same_terms(line, old line)
  claim every batch in line.batches { @is_safe(batch, line.approved_price) }

  for at in 0..line.batches.size {
    if @own_hold(line.batches[at], line) is some(reason) { line.batches[at].put_on_hold(reason) }
  }
}

// Returns why this unit can't ship, whatever becomes of the order's other units.
fn Rules.own_hold(self, batch: Batch, line: Line) -> Hold? {
  claim (result is none) == @may_ship(batch, line.approved_price)

  if not batch.planned().all(piece => piece.fits(@scope.depot.catalog, @scope.serial)) {
    :withdrawn
  } else if batch.plans_any(@scope.barred) or batch.plans_any(@paused) {
    :would_mix
  } else if batch.unit_price() > line.approved_price {
    :approval
  } else {
    none
  }
}

// ## Sets that wait for approval
//
// If a unit with a set's new part needs approval, the set is pending, and every unit with one of
// its new parts is held. Shipping one would leave no way back to the old parts after a decline.

fn Rules.share_stock(self, draft: [Line]) -> List<Line> {
  proved require every line in draft { @is_supplied(line) }
  claim @is_shared_out(result)
  claim @scope.depot.has_stock_for(result)
  claim every line in result { @is_supplied(line) }
  claim line.have_same_terms(result, draft)

  var lines = copy draft, pending = List<PartSet>()
  @replan(edit lines, pending)
  @hold_sets(@sets_not_sent_new, edit lines, edit pending)

  // A set may have needed approval only for want of stock that another has since given up. So each
  // is tried again, for as long as that leaves fewer pending.
  while pending.size > 1 {
    tried = copy pending
    for at, set in tried {
      pending.retain(other => other.replacement != set.replacement)
      @replan(edit lines, pending)
      @hold_sets(tried[at..at + 1], edit lines, edit pending)
      @hold_sets(@sets_not_sent_new, edit lines, edit pending)
    }

    if pending.size >= tried.size { break }
  }

  lines
}

// Makes those of the sets that need approval pending, and then any that need it as a result.
fn Rules.hold_sets(self, sets: [PartSet], edit lines: List<Line>, edit pending: List<PartSet>) {
  proved require @is_shared_out(lines)
  proved require @scope.depot.has_stock_for(lines)
  proved require every line in lines { @is_supplied(line) }
  claim @is_shared_out(lines)
  claim @scope.depot.has_stock_for(lines)
  claim every line in lines { @is_supplied(line) }
  claim line.have_same_terms(lines, old lines)

  loop {
    dear = sets.filter(set => not pending.has(set) and @needs_approval(lines, set))
    if dear.is_empty() { return }
    pending.append(dear)
    @replan(edit lines, pending)
  }
}

fn Rules.needs_approval(self, lines: [Line], set: PartSet) -> Bool {
  lines.any(
    line => line.batches.any(batch => batch.plans_any(set.new_parts) and @will_ask(batch, line))
  )
}

// A unit with a paused part isn't asked about yet, but may be declined once it is.
fn Rules.will_ask(self, batch: Batch, line: Line) -> Bool {
  match batch.hold {
    some(:approval) => true
    some(:would_mix) =>
      not batch.plans_any(@scope.barred) and batch.unit_price() > line.approved_price
    else => false
  }
}

// ## Planning around held units

fn Rules.replan(self, edit lines: List<Line>, pending: [PartSet]) {
  proved require every line in lines { @is_supplied(line) }
  claim @is_shared_out(lines)
  claim @scope.depot.has_stock_for(lines)
  claim every line in lines { @is_supplied(line) }
  claim line.have_same_terms(lines, old lines)

  pending_parts = Set.of(pending.flat_map(set => set.new_parts.keys()))
  var taken = Taken()
  for at in 0..lines.size {
    invariant every part: Text { promised(taken, part) == ready_on(lines[..at], part) }
    invariant every line in lines[..at] {
      @have_their_share(line.batches, line.approved_price, taken)
    }

    @replan_line(edit lines[at], pending_parts, edit taken)
  }
}

fn Rules.replan_line(self, edit line: Line, pending_parts: Set<Text>, edit taken: Taken) {
  proved require @scope.depot.can_give(taken)
  proved require @is_supplied(line)
  claim @scope.depot.can_give(taken) and @have_their_share(line.batches, line.approved_price, taken)
  claim every part: Text {
    promised(taken, part) == promised(old taken, part) + total_ready(line.batches, part)
  }

  claim @is_supplied(line)
  claim has_same_terms(line, old line)

  // This only saves time, since an order is planned again for each set that becomes pending.
  if line.batches.all(batch => is_held_with(batch, pending_parts)) { return }

  // A pending set's units will all take their stock at once. So its lines keep the quotes that they
  // had before it was held.
  if not line.batches.any(batch => batch.plans_any(pending_parts)) { @quote(edit line, copy taken) }

  var batches = List<Batch>()
  for at, quoted in line.batches {
    invariant every fact: Fact { tally(batches, fact) == tally(line.batches[..at], fact) }
    invariant @have_their_share(batches, line.approved_price, taken)
    invariant @scope.depot.can_give(taken)
    invariant every part: Text {
      promised(taken, part) == promised(old taken, part) + total_ready(batches, part)
    }

    var units_left = Int(quoted.units)
    while units_left > 0 {
      invariant @have_their_share(batches, line.approved_price, taken)

      invariant every fact: Fact {
        tally(batches, fact) + units_left * per_unit(quoted.shipped, quoted.owed, fact)
          == tally(line.batches[..at + 1], fact)
      }

      unit = @replan_unit(quoted, line, pending_parts, taken)
      batch = @scope.promise(unit, units_left, edit taken)
      units_left -= batch.units
      add_batch(edit batches, batch)
    }
  }

  line.batches = batches
  if line.order_with.is_empty() { return }
  if not @sets_not_sent_new.any(set => line.waits_for_any(set.sources)) { line.order_with = [] }
}

fn is_held_with(batch: Batch, parts: Set<Text>) -> Bool {
  batch.hold is not none and batch.ready.is_empty() and batch.waits_for_any(parts)
}

// Plans the line as it would be if its units all took their stock, and asks a price that covers it.
fn Rules.quote(self, edit line: Line, take taken: Taken) {
  proved require @scope.depot.can_give(taken)
  claim @is_supplied(line)
  claim has_same_terms(line, old line)

  line.batches = @scope.plan_line(line, edit taken).batches
  @hold_units(edit line)
  line.quoted_price = line.highest_unapproved_price()
}

// A unit has the stock that held units have left, unless that would get it held too. Then it stays
// with the parts that it was quoted.
fn Rules.replan_unit(
  self,
  quoted: Batch,
  line: Line,
  pending_parts: Set<Text>,
  taken: Taken,
) -> Batch {
  proved require supplies_owed(quoted, @scope.depot, @scope.serial)
  claim if result.hold is none {
    @may_ship(result, line.approved_price) and @scope.takes_all_it_can(result, taken)
  } else {
    result.ready.is_empty()
  }

  claim supplies_owed(result, @scope.depot, @scope.serial)
  claim result.shipped == quoted.shipped and result.owed == quoted.owed

  is_pending = quoted.plans_any(pending_parts)
  if not is_pending {
    unit = @scope.plan_unit(line, quoted.unplanned(), taken)
    if @own_hold(unit, line) is none and not unit.plans_any(pending_parts) { return unit }
  }

  var unit = quoted
  if @own_hold(quoted, line) is some(reason) {
    unit.put_on_hold(reason)
  } else if is_pending {
    unit.put_on_hold(:partner_approval)
  } else {
    unit = @scope.restock(quoted, taken)
    unit.ready = joined(unit.ready)
    unit.waiting = joined(unit.waiting)
  }

  unit
}

// Joins it to the last one, if their units are alike.
fn add_batch(edit batches: List<Batch>, take batch: Batch) {
  claim every part: Text {
    total_ready(batches, part) == total_ready(old batches, part) + total_ready([old batch], part)
  }

  claim every each in batches {
    (old batches).has(each) or each == (Batch { ..old batch, units: each.units })
  }

  claim every fact: Fact {
    tally(batches, fact) == tally(old batches, fact) + tally([old batch], fact)
  }

  if edit batches.last() is some(last) and last == (Batch { ..batch, units: last.units }) {
    last.units += batch.units
  } else {
    batches.push(batch)
  }
}

// ## Terms for the claims

// Only units that are marked as withdrawn may even show a piece that doesn't fit.
pub spec fn fits_machine(batch: Batch, catalog: Catalog, serial: Int) -> Bool {
  all_fit(batch.ready, catalog, serial)
    and (batch.hold is some(:withdrawn) or all_fit(batch.waiting, catalog, serial))
}

pub spec fn is_within(batch: Batch, limit: Money) -> Bool {
  batch.ready.is_empty()
    or cost_in_cents(batch.shipped + batch.ready + batch.waiting) <= limit.units
}

pub spec fn is_held_or_within(batch: Batch, limit: Money) -> Bool {
  batch.hold is not none
    or cost_in_cents(batch.shipped + batch.ready + batch.waiting) <= limit.units
}

// None of the parts is ready, or would be if there were more stock.
pub spec fn none_can_ship(lines: [Line], parts: Set<Text>) -> Bool {
  every line in lines {
    every batch in line.batches {
      none_of(batch.ready, parts) and (batch.hold is not none or none_of(batch.waiting, parts))
    }
  }
}

spec fn Rules.is_supplied(self, line: Line) -> Bool {
  all_supply_owed(line.batches, @scope.depot, @scope.serial)
}

spec fn Rules.is_safe(self, batch: Batch, limit: Money) -> Bool {
  fits_machine(batch, @scope.depot.catalog, @scope.serial)
    and is_within(batch, limit)
    and none_of(batch.ready, @scope.barred)
    and none_of(batch.ready, @paused)
    and (batch.hold is not none or @may_ship(batch, limit))
}

// Nothing about the unit itself calls for a hold.
spec fn Rules.may_ship(self, batch: Batch, limit: Money) -> Bool {
  @are_allowed(batch.ready)
    and @are_allowed(batch.waiting)
    and cost_in_cents(batch.shipped) + cost_in_cents(batch.ready) + cost_in_cents(batch.waiting)
      <= limit.units
}

spec fn Rules.are_allowed(self, pieces: [Piece]) -> Bool {
  all_fit(pieces, @scope.depot.catalog, @scope.serial)
    and none_of(pieces, @scope.barred)
    and none_of(pieces, @paused)
}

spec fn Rules.keeps_no_stock_if_held(self, batch: Batch, limit: Money) -> Bool {
  batch.ready.is_empty() or (batch.hold is none and @may_ship(batch, limit))
}

spec fn Rules.have_their_share(self, batches: [Batch], limit: Money, taken: Taken) -> Bool {
  every batch in batches {
    @keeps_no_stock_if_held(batch, limit)
      and (batch.hold is not none or @scope.depot.is_out_of(batch.waiting, taken))
  }
}

// A unit that's held has nothing ready. Any other waits for a part only if all that's free of it is
// ready on these lines.
pub spec fn waits_only_for_stock(lines: [Line], depot: Depot) -> Bool {
  every line in lines {
    every batch in line.batches {
      if batch.hold is none {
        depot.has_given_all(batch.waiting, lines)
      } else {
        batch.ready.is_empty()
      }
    }
  }
}

spec fn Rules.is_shared_out(self, lines: [Line]) -> Bool {
  waits_only_for_stock(lines, @scope.depot) and every line in lines {
    every batch in line.batches { @keeps_no_stock_if_held(batch, line.approved_price) }
  }
}
