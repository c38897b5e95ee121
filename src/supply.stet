// Chooses old stock or successors for each unit of an order's lines.
import ./catalog { Catalog, ListPrice, Offer }
import ./line {
  Batch, Fact, Line, has_same_terms, per_unit, ready_on, tally, total_ready, without_plans,
}
import ./needs { Needs }
import ./piece { Count, Piece, Step, all_fit, amount, come_from, cost_in_cents, count_of, none_of }
import ./weights {
  Weights, all_supply_owed, is_balanced, kit_weight, planned_weight, supplies_owed, weight,
  weight_of,
}

// `free` is the stock that no order ahead of this one holds.
pub data Listing { price: ListPrice, free: Size }

// It has a listing for every part that its orders and its catalog name.
pub data Depot { catalog: Catalog, listings: Map<Text, Listing> }

pub fn Depot.listing(self, part: Str) -> Listing {
  @listings.get(part) else panic("a family is loaded whole")
}

// Holds the stock that these lines are promised.
pub fn Depot.reserve(edit self, lines: [Line]) {
  claim identical(@catalog, old @catalog)
  claim every part: Text { @free(part) == (old self).free(part) - ready_on(lines, part) }

  for line in lines {
    spec before = self
    for at, batch in line.batches {
      invariant every part: Text {
        @free(part) == before.free(part) - total_ready(line.batches[..at], part)
      }

      @reserve_batch(batch)
    }
  }
}

fn Depot.reserve_batch(edit self, batch: Batch) {
  claim identical(@catalog, old @catalog)
  claim every part: Text {
    @free(part) == (old self).free(part) - batch.units * amount(batch.ready, part)
  }

  for piece in batch.ready {
    edit listing = @listings.get(piece.part) else panic("a family is loaded whole")
    listing.free = Size.of(listing.free - piece.quantity * batch.units)
      else panic("a plan promises no more than is free")
  }
}

// What a plan is being made for. The `barred` parts would make a mix of old and new.
pub data Scope { depot: read Depot, serial: Int, barred: read Set<Text> }

// How many of each part the plan has promised so far.
pub type Taken = Map<Text, Int>

fn Scope.left(self, part: Str, taken: Taken) -> Int {
  claim result == @depot.free(part) - promised(taken, part)

  @depot.listing(part).free - (taken.get(part) else 0)
}

// A barred part that can't be avoided is left waiting.
pub fn Scope.draft(self, lines: [Line]) -> List<Line> {
  claim line.have_same_terms(result, lines)
  claim every line in result { all_supply_owed(line.batches, @depot, @serial) }
  claim @depot.has_stock_for(result) and @uses_up_stock(result)

  var taken = Taken(), drafted = List<Line>()
  for each in lines {
    invariant every part: Text { promised(taken, part) == ready_on(drafted, part) }
    invariant every line in drafted {
      every batch in line.batches { @waits_rightly(batch, taken) }
    }

    drafted.push(@plan_line(each, edit taken))
  }

  drafted
}

pub fn Scope.plan_line(self, line: Line, edit taken: Taken) -> Line {
  proved require @depot.can_give(taken)
  claim @depot.can_give(taken)
  claim every part: Text {
    promised(taken, part) == promised(old taken, part) + total_ready(result.batches, part)
  }

  claim every batch in result.batches { @waits_rightly(batch, taken) }
  claim has_same_terms(result, line)
  claim all_supply_owed(result.batches, @depot, @serial)

  var batches = List<Batch>()
  to_plan = without_plans(line.batches)
  for at, unplanned in to_plan {
    var units_left = Int(unplanned.units)
    while units_left > 0 {
      invariant every batch in batches { @waits_rightly(batch, taken) }

      invariant every fact: Fact {
        tally(batches, fact) + units_left * per_unit(unplanned.shipped, unplanned.owed, fact)
          == tally(to_plan[..at + 1], fact)
      }

      unit = @plan_unit(line, unplanned, taken)
      batch = @promise(unit, units_left, edit taken)
      units_left -= batch.units
      batches.push(batch)
    }
  }

  Line { ..line, batches, quoted_price: none, order_with: [] }
}

// Takes the stock for as many units as can be supplied just as this one is, and returns them.
pub fn Scope.promise(self, take unit: Batch, most: Count, edit taken: Taken) -> Batch {
  claim result == (Batch { ..old unit, units: result.units }) and result.units <= most
  claim every part: Text {
    promised(taken, part) == promised(old taken, part) + result.units * amount(result.ready, part)
  }

  claim if @depot.can_give(old taken) { @depot.can_give(taken) }
  claim every part: Text {
    promised(taken, part) >= promised(old taken, part) + amount(result.ready, part)
  }

  var units = Int(most)
  for at, piece in unit.ready {
    invariant every each in unit.ready[..at] {
      if units >= 1 {
        units * amount(unit.ready, each.part) <= @depot.free(each.part) - promised(taken, each.part)
      }
    }

    units = min(units, @left(piece.part, taken) / count_of(unit.ready, piece.part))
  }

  unit.units = Count.of(units) else panic("there's stock for the unit that was planned")
  prove every part: Text {
    amount(unit.ready, part) == 0 or any piece in unit.ready { piece.part == part }
  }

  for at, piece in unit.ready {
    invariant every part: Text {
      promised(taken, part) == promised(old taken, part) + units * amount(unit.ready[..at], part)
    }

    taken.get_or_insert(piece.part, 0) += piece.quantity * units
  }

  unit
}

// Which successors a unit may be given.
type Successors = any_generation | newest_only | no_successors

// If the usual choice costs what a sales engineer has declined, the newest parts may cost less.
// Failing that, the unit waits for just what it needs, as does one whose replacement was
// withdrawn.
pub fn Scope.plan_unit(self, line: Line, unplanned: Batch, taken: Taken) -> Batch {
  proved require unplanned.is_unplanned()
  claim result.hold is none and (@is_blocked(result) or @takes_all_it_can(result, taken))
  claim supplies_owed(result, @depot, @serial)
  claim result.shipped == unplanned.shipped and result.owed == unplanned.owed

  needs = Needs(unplanned, @depot, @serial)
  if not needs.pieces.all(piece => piece.fits(@depot.catalog, @serial)) {
    return Batch { ..unplanned, waiting: needs.pieces }
  }

  for successors in [Successors.any_generation, Successors.newest_only] {
    unit = @supply_needs(unplanned, needs, successors, taken)
    if not line.has_declined(unit.unit_price()) { return unit }
  }

  @supply_needs(unplanned, needs, :no_successors, taken)
}

fn Scope.supply_needs(
  self,
  unplanned: Batch,
  needs: Needs,
  successors: Successors,
  taken: Taken,
) -> Batch {
  proved require unplanned.is_unplanned()
  claim result.hold is none and @takes_all_it_can(result, taken)
  claim result.shipped == unplanned.shipped and result.owed == unplanned.owed
  claim every weights: Weights {
    if is_balanced(@depot.catalog, @serial, weights) {
      planned_weight(result, weights) == weight(needs.pieces, weights)
    }
  }

  var unit = @supply_all(unplanned, needs.pieces, successors, taken)
  needs.set_prices(edit unit, @depot)
  unit
}

// Plans the same parts for this unit, and works out afresh which of them are ready.
pub fn Scope.restock(self, planned: Batch, taken: Taken) -> Batch {
  claim result.hold is none and @takes_all_it_can(result, taken)
  claim come_from(result.ready + result.waiting, planned.ready + planned.waiting)
  claim planned_cost(result) == planned_cost(planned)
  claim result.shipped == planned.shipped and result.owed == planned.owed
  claim every weights: Weights {
    if is_balanced(@depot.catalog, @serial, weights) {
      planned_weight(result, weights) == planned_weight(planned, weights)
    }
  }

  @supply_all(planned.unplanned(), planned.planned(), :no_successors, taken)
}

fn Scope.supply_all(
  self,
  unplanned: Batch,
  pieces: [Piece],
  successors: Successors,
  taken: Taken,
) -> Batch {
  proved require unplanned.is_unplanned()
  claim result.hold is none and @takes_all_it_can(result, taken)
  claim if successors is :no_successors {
    come_from(result.ready, pieces)
      and come_from(result.waiting, pieces)
      and planned_cost(result) == cost_in_cents(pieces)
  }

  claim result.shipped == unplanned.shipped and result.owed == unplanned.owed

  // No piece is lost or added: however the parts are weighed, if each replacement weighs as much as
  // the part that it replaces, then the plan weighs as much as the pieces.
  claim every weights: Weights {
    if is_balanced(@depot.catalog, @serial, weights) {
      planned_weight(result, weights)
        == planned_weight(unplanned, weights) + weight(pieces, weights)
    }
  }

  var unit = unplanned
  for piece in pieces { @supply(edit unit, piece, successors, taken) }

  unit
}

// Takes what stock there is of this piece, and supplies the rest by its successors, if it has any
// for this machine. The catalog's limits bound the depth and the quantities.
fn Scope.supply(self, edit unit: Batch, piece: Piece, successors: Successors, taken: Taken) {
  proved require @takes_all_it_can(unit, taken)
  claim @takes_all_it_can(unit, taken) and unit.hold == (old unit).hold
  claim if successors is :no_successors {
    come_from(unit.ready, (old unit).ready + [piece])
      and come_from(unit.waiting, (old unit).waiting + [piece])
      and planned_cost(unit) == planned_cost(old unit) + piece.price.units * piece.quantity
  }

  claim unit.shipped == (old unit).shipped and unit.owed == (old unit).owed
  claim every weights: Weights {
    if is_balanced(@depot.catalog, @serial, weights) {
      planned_weight(unit, weights)
        == planned_weight(old unit, weights) + piece.quantity * weight_of(piece.part, weights)
    }
  }

  found = if successors is :no_successors { none } else { @usable_offer(piece.part) }
  is_passed_over = successors is :newest_only and found is not none and not unit.owes(piece.part)
  available = Size(@left(piece.part, taken) - count_of(unit.ready, piece.part))
  in_stock = if is_passed_over or @barred.has(piece.part) {
    0
  } else {
    min(piece.quantity, available)
  }

  if in_stock > 0 { unit.ready.push(Piece { ..piece, quantity: in_stock }) }

  short = Count.of(piece.quantity - in_stock) else return
  offer = found else {
    unit.waiting.push(Piece { ..piece, quantity: short })
    return
  }

  spec before = unit
  prove every weights: Weights {
    planned_weight(before, weights)
      == planned_weight(old unit, weights)
        + (piece.quantity - short) * weight_of(piece.part, weights)
  }

  for at, successor in offer.becomes {
    invariant every weights: Weights {
      if is_balanced(@depot.catalog, @serial, weights) {
        planned_weight(unit, weights)
          == planned_weight(before, weights) + short * kit_weight(offer.becomes[..at], weights)
      }
    }

    step = Step {
      replacement: offer.replacement,
      replaces: piece.part,
      quantity: successor.quantity,
    }

    next = Piece {
      part: successor.part,
      quantity: short * successor.quantity,
      price: @depot.listing(successor.part).price,
      via: copy piece.via + [step],
    }

    // allow(may-not-terminate): the catalog has no circles, and limits how long a chain is.
    @supply(edit unit, next, successors, taken)
  }
}

// Returns the part's replacement on this machine, unless that would lead to a barred part.
fn Scope.usable_offer(self, part: Str) -> Offer? {
  claim if result is some(offer) { @depot.catalog.has_offer(offer, part, @serial) }

  offer = try @depot.catalog.offer(part, @serial)
  for successor in offer.becomes {
    // allow(may-not-terminate): the catalog has no circles, and limits how long a chain is.
    if @barred.has(successor.part) and @usable_offer(successor.part) is none { return none }
  }

  offer
}

// ## Terms for the claims

pub spec fn Depot.free(self, part: Str) -> Int {
  if @listings.get(part) is some(listing) { listing.free } else { 0 }
}

pub spec fn promised(taken: Taken, part: Str) -> Int { taken.get(part) else 0 }

pub spec fn Depot.can_give(self, taken: Taken) -> Bool {
  every part: Text { promised(taken, part) <= @free(part) }
}

pub spec fn Depot.has_stock_for(self, lines: [Line]) -> Bool {
  every part: Text { ready_on(lines, part) <= @free(part) }
}

pub spec fn planned_cost(unit: Batch) -> Int {
  cost_in_cents(unit.ready) + cost_in_cents(unit.waiting)
}

// The unit waits for a part that it can't be given, whatever is in stock.
pub spec fn Scope.is_blocked(self, unit: Batch) -> Bool {
  not (all_fit(unit.waiting, @depot.catalog, @serial) and none_of(unit.waiting, @barred))
}

// If the unit waits for a part that isn't barred, it has all that was left of it.
pub spec fn Scope.takes_all_it_can(self, unit: Batch, taken: Taken) -> Bool {
  every piece in unit.waiting {
    @barred.has(piece.part)
      or @depot.free(piece.part) <= promised(taken, piece.part) + amount(unit.ready, piece.part)
  }
}

pub spec fn Depot.is_out_of(self, pieces: [Piece], taken: Taken) -> Bool {
  every piece in pieces { @free(piece.part) <= promised(taken, piece.part) }
}

spec fn Scope.waits_rightly(self, unit: Batch, taken: Taken) -> Bool {
  unit.hold is none and (@is_blocked(unit) or @depot.is_out_of(unit.waiting, taken))
}

// All that's free of these parts is ready on these lines.
pub spec fn Depot.has_given_all(self, pieces: [Piece], lines: [Line]) -> Bool {
  every piece in pieces { @free(piece.part) <= ready_on(lines, piece.part) }
}

pub spec fn Scope.uses_up_stock(self, lines: [Line]) -> Bool {
  every line in lines {
    every batch in line.batches {
      batch.hold is none and (@is_blocked(batch) or @depot.has_given_all(batch.waiting, lines))
    }
  }
}
