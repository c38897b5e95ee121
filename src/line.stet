// An order line: what was ordered, and how each of its units is being supplied.
part canceling, pricing, shipping, taking_back

import json { Json }
import sql { Row }
import ./catalog { ListPrice, Money }
import ./piece {
  Count, Piece, amount, amount_like, come_from, cost_in_cents, count_of, joined, multiplied,
  none_of, split_off,
}
import ./weights { Weights, is_one_of, is_whole, weight, weight_of }

// Why units can't ship, whatever is in stock.
pub type Hold =
  | approval  // They cost more than has been approved.
  | partner_approval  // A part that they must be changed with waits for approval.
  | would_mix  // They need a part that can't go with others that the machine is sent.
  | withdrawn  // They have started to ship, and need a withdrawn replacement with no stand-in.

// Ordered units that are in the same state. Each list holds the pieces of just one of those units.
//
// `shipped` and `owed` are the facts, and together answer one unit. Until something ships, what's
// owed is the ordered part. `ready` and `waiting` are the present plan for supplying what's owed,
// or the older parts that needs.stet leads it back to.
pub data Batch {
  units: Count,
  shipped: List<Piece> = [],
  owed: List<Piece>,
  ready: List<Piece> = [],
  waiting: List<Piece> = [],
  hold: Hold? = none,
}

pub fn Batch.is_filled(self) -> Bool { @owed.is_empty() }

pub fn Batch.owes(self, part: Str) -> Bool { @owed.any(piece => piece.part == part) }

pub fn Batch.planned(self) -> List<Piece> { @ready + @waiting }

pub fn Batch.planned_parts(self) -> List<Text> { @planned().map(piece => copy piece.part) }

pub fn Batch.unplanned(self) -> Batch { Batch { units: @units, shipped: @shipped, owed: @owed } }

fn Batch.has_plan(self) -> Bool {
  not @ready.is_empty() or not @waiting.is_empty() or @hold is not none
}

pub spec fn Batch.is_unplanned(self) -> Bool {
  @ready.is_empty() and @waiting.is_empty() and @hold is none
}

pub fn Batch.plans_any(self, parts: Set<Text>) -> Bool {
  claim result != (none_of(@ready, parts) and none_of(@waiting, parts))

  @ready.any(piece => parts.has(piece.part)) or @waits_for_any(parts)
}

pub fn Batch.waits_for_any(self, parts: Set<Text>) -> Bool {
  @waiting.any(piece => parts.has(piece.part))
}

pub fn Batch.unit_price(self) -> Money {
  claim result.units == cost_in_cents(@shipped + @ready + @waiting)

  (@shipped + @planned()).sum(piece => Money(piece.price) * piece.quantity)
}

// Units that are held leave their stock to others.
pub fn Batch.put_on_hold(edit self, reason: Hold) {
  @waiting = @planned()
  @ready = []
  @hold = reason
}

pub type Quantity = Int where 1 <= it <= 10_000

// What the customer asked for, which never changes.
pub data Ordered is Json { part: Text, quantity: Quantity, unit_price: ListPrice }

// Units that were canceled by count. They're kept apart from a line's `batches`, so that no plan or
// shipment can reach them, and they're never filled. What they had shipped may still come back.
pub type GivenUp = List<Batch> where it.all(batch => not batch.is_filled() and not batch.has_plan())

// A unit may ship at up to `approved_price`, which starts as the ordered price. Nothing is offered
// at `declined_price` or above.
pub data Line {
  number: Int,
  ordered: Ordered,
  approved_price: Money,
  declined_price: Money? = none,
  batches: List<Batch>,
  given_up: GivenUp = [],
  // What the dearest unit would cost after an approval. That may be one that's ready now, with
  // stock that a held unit would take back.
  quoted_price: Money? = none,
  // If these were ordered too, the line could change over to new parts instead of waiting.
  order_with: List<Text> = [],
  is_canceled: Bool = false,
}

// Something to count over a line's units. None depends on a plan. The units that are `unlike` a
// part are those whose shipped and owed pieces don't weigh as much as one of it.
pub type Fact = units | filled | shipped(Text) | shipped_like(Piece) | unlike(Text, Weights)

pub spec fn per_unit(shipped: [Piece], owed: [Piece], fact: Fact) -> Int {
  opaque
  match fact {
    :units => 1
    :filled => if owed.is_empty() { 1 } else { 0 }
    :shipped(part) => amount(shipped, part)
    :shipped_like(piece) => amount_like(shipped, piece)
    :unlike(part, weights) => if weight(shipped, weights) + weight(owed, weights)
        == weight_of(part, weights) {
      0
    } else {
      1
    }
  }
}

pub spec fn tally(batches: [Batch], fact: Fact) -> Int {
  batches.sum(batch => batch.units * per_unit(batch.shipped, batch.owed, fact))
}

// Counts over all of the line's units, including those that were given up.
pub spec fn total(line: Line, fact: Fact) -> Int {
  tally(line.batches, fact) + tally(line.given_up, fact)
}

// The units that the line still has to supply.
pub spec fn still_owed(line: Line) -> Int {
  if line.is_canceled { 0 } else { tally(line.batches, :units) - tally(line.batches, :filled) }
}

// It's the same line but for its plan. It has the same original order, price limit and given-up
// units, and as many units, filled units and shipped pieces.
pub spec fn has_same_terms(ours: Line, theirs: Line) -> Bool {
  ours.number == theirs.number
    and ours.ordered == theirs.ordered
    and ours.approved_price == theirs.approved_price
    and ours.is_canceled == theirs.is_canceled
    and ours.given_up == theirs.given_up
    and every fact: Fact { tally(ours.batches, fact) == tally(theirs.batches, fact) }
}

pub spec fn have_same_terms(ours: [Line], theirs: [Line]) -> Bool {
  ours.size == theirs.size and every at in 0..ours.size { has_same_terms(ours[at], theirs[at]) }
}

pub fn Line.new(number: Int, ordered: Ordered) -> Line {
  claim result.ordered == ordered and result.approved_price == ordered.unit_price
  claim tally(result.batches, :units) == ordered.quantity and tally(result.batches, :filled) == 0
  claim every weights: Weights { is_whole(result, weights) }
  claim result.given_up.is_empty()

  Line {
    number,
    ordered,
    approved_price: ordered.unit_price,
    batches: [Batch.unstarted(ordered, ordered.quantity)],
  }
}

fn Batch.unstarted(ordered: Ordered, units: Count) -> Batch {
  piece = Piece { part: ordered.part, quantity: 1, price: ordered.unit_price, via: [] }
  Batch { units, owed: [piece], waiting: [piece] }
}

pub fn Line.filled(self) -> Int {
  claim result == tally(@batches, :filled)

  @batches.sum(batch => if batch.is_filled() { batch.units } else { 0 })
}

// How many units have been given up. On a canceled line, that's all of those that aren't filled.
pub fn Line.canceled(self) -> Int {
  claim if not @is_canceled { result == tally(@given_up, :units) }

  if @is_canceled { @ordered.quantity - @filled() } else { unit_count(@given_up) }
}

// How many units are still to be supplied.
fn Line.owed_units(self) -> Int {
  claim result == still_owed(self)

  if @is_canceled { 0 } else { unit_count(@batches) - @filled() }
}

pub fn unit_count(batches: [Batch]) -> Int {
  claim result == tally(batches, :units)

  batches.sum(batch => Int(batch.units))
}

pub fn Line.is_open(self) -> Bool {
  not @is_canceled and @batches.any(batch => not batch.is_filled())
}

pub fn Line.has_ready(self) -> Bool { @batches.any(batch => not batch.ready.is_empty()) }

pub fn Line.waits_for_any(self, parts: Set<Text>) -> Bool {
  @batches.any(batch => batch.waits_for_any(parts))
}

// Returns the batches without their plans, joined where their facts are the same. Units that have
// started to ship come first, so that they're the first to get stock.
pub fn without_plans(planned: [Batch]) -> List<Batch> {
  claim every fact: Fact { tally(result, fact) == tally(planned, fact) }
  claim every batch in result { batch.is_unplanned() and has_facts_of_one(batch, planned) }

  var units = UnitCounts()
  for at, batch in planned {
    invariant every fact: Fact {
      tally_counts(units.entry_list(), fact) == tally(planned[..at], fact)
    }

    invariant every facts, _ in units {
      any each in planned { facts.0 == each.shipped and facts.1 == each.owed }
    }

    count_units(edit units, batch)
  }

  var batches = units.map((facts, count) => Batch { units: count, shipped: facts.0, owed: facts.1 })
  batches.sort_by(batch => batch.shipped.is_empty())
  batches
}

spec fn has_facts_of_one(batch: Batch, others: [Batch]) -> Bool {
  any other in others { batch.shipped == other.shipped and batch.owed == other.owed }
}

// How many units have each pair of shipped and owed pieces.
type UnitCounts = Map<(List<Piece>, List<Piece>), Int>

spec fn tally_counts(counts: [MapEntry<(List<Piece>, List<Piece>), Int>], fact: Fact) -> Int {
  counts.sum(entry => entry.value * per_unit(entry.key.0, entry.key.1, fact))
}

fn count_units(edit counts: UnitCounts, batch: Batch) {
  claim every fact: Fact {
    tally_counts(counts.entry_list(), fact)
      == tally_counts((old counts).entry_list(), fact)
        + batch.units * per_unit(batch.shipped, batch.owed, fact)
  }

  claim every facts, _ in counts {
    (old counts).has(facts) or (facts.0 == batch.shipped and facts.1 == batch.owed)
  }

  facts = (batch.shipped, batch.owed)
  before = counts.get(facts) else 0
  counts[facts] = before + batch.units
}

pub type Status = waiting | ready | needs_approval | filled | canceled
pub Status is Json

pub fn Line.status(self) -> Status {
  claim (result is :filled)
    == (not @is_canceled and every batch in @batches { batch.owed.is_empty() })

  if @is_canceled { return :canceled }
  if not @is_open() { return :filled }
  if @asked_price() is not none { return :needs_approval }
  if @has_ready() { :ready } else { :waiting }
}

// The units that the line shows. One that was given up is listed while it has a shipped piece.
pub fn Line.listed_batches(self) -> List<Batch> {
  claim every like: Piece {
    tally(result, :shipped_like(like)) == total(self, :shipped_like(like))
  }

  @batches + @given_up.filter(batch => not batch.shipped.is_empty())
}

// Gives this stock of a part to the units that wait for it and aren't held, in their order.
pub fn Line.top_up(edit self, part: Str, edit stock: Size) {
  claim every other: Text {
    total_ready(@batches, other)
      == total_ready(old @batches, other) + if other == part { old stock - stock } else { 0 }
  }

  claim stock == 0
    or every batch in @batches { batch.hold is not none or amount(batch.waiting, part) == 0 }

  claim every batch in @batches {
    any before in old @batches { has_same_plan(batch, before) }
  }

  claim has_same_terms(self, old self)
  claim every weights: Weights {
    if is_whole(old self, weights) { is_whole(self, weights) }
  }

  while stock > 0 {
    at = @batches.find_where(batch => batch.hold is none and count_of(batch.waiting, part) > 0)
      else break
    share = min(count_of(@batches[at].waiting, part), stock)
    units = min(@batches[at].units, stock / share)
    @split_batch(at, units)
    @batches[at].make_ready(part, share)
    stock -= units * share
  }

  if @batches.all(batch => batch.waiting.is_empty()) { @order_with = [] }
}

// The unit has the same hold, pieces and price. Unless it's held, more of them may be ready.
spec fn has_same_plan(now: Batch, before: Batch) -> Bool {
  now.hold == before.hold
    and now.shipped == before.shipped
    and (now.hold is none or now.ready == before.ready)
    and come_from(now.ready + now.waiting, before.ready + before.waiting)
    and cost_in_cents(now.ready + now.waiting) == cost_in_cents(before.ready + before.waiting)
}

fn Batch.make_ready(edit self, part: Str, quantity: Count) {
  proved require @hold is none and quantity <= amount(@waiting, part)
  claim has_same_plan(self, old self) and @units == old @units and @owed == old @owed
  claim every other: Text {
    amount(@ready, other) == amount(old @ready, other) + if other == part { quantity } else { 0 }
  }

  claim every weights: Weights {
    weight(@ready + @waiting, weights) == weight(old @ready + old @waiting, weights)
  }

  (given, still_waiting) = split_off(@waiting, part, quantity)
  @ready = joined(@ready + given)
  @waiting = still_waiting
}

pub spec fn total_ready(batches: [Batch], part: Str) -> Int {
  batches.sum(batch => batch.units * amount(batch.ready, part))
}

pub spec fn ready_on(lines: [Line], part: Str) -> Int {
  lines.sum(line => total_ready(line.batches, part))
}

// A unit that isn't held waits for the part.
pub spec fn is_awaited(lines: [Line], part: Str) -> Bool {
  any line in lines {
    any batch in line.batches {
      batch.hold is none and any piece in batch.waiting { piece.part == part }
    }
  }
}

// Leaves this many units in the batch, and puts any others just after it.
fn Line.split_batch(edit self, at: Size, units: Count) {
  require at < @batches.size and units <= @batches[at].units
  claim every part: Text {
    total_ready(@batches, part) == total_ready(old @batches, part)
  }

  claim every fact: Fact { tally(@batches, fact) == tally(old @batches, fact) }
  claim every weights: Weights {
    if is_whole(old self, weights) { is_whole(self, weights) }
  }

  claim at < @batches.size and @batches[at] == (Batch { ..(old @batches)[at], units })
  claim every batch in @batches {
    any before in old @batches { batch == (Batch { ..before, units: batch.units }) }
  }

  spec rest = (old @batches)[at].units - units
  claim @batches[..at] == (old @batches)[..at]
  claim if rest > 0 {
    @batches.size == (old @batches).size + 1
      and @batches[at + 1] == (Batch { ..(old @batches)[at], units: rest })
      and @batches[at + 2..] == (old @batches)[at + 1..]
  }

  others = Count.of(@batches[at].units - units) else return
  @batches[at].units = units
  @batches.insert(at + 1, Batch { ..copy @batches[at], units: others })
}
