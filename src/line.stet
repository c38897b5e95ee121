// An order line: what was ordered, and how each of its units is being supplied.
part batch, canceling, pricing, shipping, taking_back, topping_up

import json { Json }
import sql { Row }
import ./catalog { ListPrice, Money }
import ./piece {
  Count, Piece, amount, amount_like, come_from, cost_in_cents, count_of, joined, multiplied,
  none_of, split_off,
}
import ./weights { Weights, are_whole, is_one_of, is_whole, weight, weight_of }

pub type Quantity = Int where 1 <= it <= 10_000

// What the customer asked for, which never changes.
pub data Ordered is Json { part: Text, quantity: Quantity, unit_price: ListPrice }

// Units that were canceled by count. They're kept apart from a line's `batches`, so that no plan or
// shipment can reach them, and they're never filled. What they had shipped may still come back.
pub type GivenUp = List<Batch> where it.all(batch => not batch.is_filled() and not batch.has_plan())

// A unit may ship at up to `approved_price`, which starts as the ordered price. Nothing is offered
// at `declined_price` or above.
pub data Line {
  number: Int,
  ordered: Ordered,
  approved_price: Money,
  declined_price: Money? = none,
  batches: List<Batch>,
  given_up: GivenUp = [],
  // What the dearest unit would cost after an approval. That may be one that's ready now, with
  // stock that a held unit would take back.
  quoted_price: Money? = none,
  // If these were ordered too, the line could change over to new parts instead of waiting.
  order_with: List<Text> = [],
  is_canceled: Bool = false,
}

pub fn Line.new(number: Int, ordered: Ordered) -> Line {
  claim result.ordered == ordered and result.approved_price == ordered.unit_price
  claim tally(result.batches, :units) == ordered.quantity and tally(result.batches, :filled) == 0
  claim every weights: Weights { is_whole(result, weights) }
  claim result.given_up.is_empty()

  Line {
    number,
    ordered,
    approved_price: ordered.unit_price,
    batches: [Batch.unstarted(ordered, ordered.quantity)],
  }
}

pub fn Line.filled(self) -> Int {
  claim result == tally(@batches, :filled)

  @batches.sum(batch => if batch.is_filled() { batch.units } else { 0 })
}

// How many units have been given up. On a canceled line, that's all of those that aren't filled.
pub fn Line.canceled(self) -> Int {
  claim if not @is_canceled { result == tally(@given_up, :units) }

  if @is_canceled { @ordered.quantity - @filled() } else { unit_count(@given_up) }
}

// How many units are still to be supplied.
fn Line.owed_units(self) -> Int {
  claim result == still_owed(self)

  if @is_canceled { 0 } else { unit_count(@batches) - @filled() }
}

pub fn Line.is_open(self) -> Bool {
  not @is_canceled and @batches.any(batch => not batch.is_filled())
}

pub fn Line.has_ready(self) -> Bool { @batches.any(batch => not batch.ready.is_empty()) }

pub fn Line.waits_for_any(self, parts: Set<Text>) -> Bool {
  @batches.any(batch => batch.waits_for_any(parts))
}

pub type Status = waiting | ready | needs_approval | filled | canceled
pub Status is Json

pub fn Line.status(self) -> Status {
  claim (result is :filled)
    == (not @is_canceled and every batch in @batches { batch.owed.is_empty() })

  if @is_canceled { return :canceled }
  if not @is_open() { return :filled }
  if @asked_price() is not none { return :needs_approval }
  if @has_ready() { :ready } else { :waiting }
}

// The units that the line shows. One that was given up is listed while it has a shipped piece.
pub fn Line.listed_batches(self) -> List<Batch> {
  claim every like: Piece {
    tally(result, :shipped_like(like)) == total(self, :shipped_like(like))
  }

  @batches + @given_up.filter(batch => not batch.shipped.is_empty())
}

// ## Terms for the claims

// Something to count over a line's units. None depends on a plan. The units that are `unlike` a
// part are those whose shipped and owed pieces don't weigh as much as one of it.
pub type Fact = units | filled | shipped(Text) | shipped_like(Piece) | unlike(Text, Weights)

pub spec fn per_unit(shipped: [Piece], owed: [Piece], fact: Fact) -> Int {
  opaque
  match fact {
    :units => 1
    :filled => if owed.is_empty() { 1 } else { 0 }
    :shipped(part) => amount(shipped, part)
    :shipped_like(piece) => amount_like(shipped, piece)
    :unlike(part, weights) => if weight(shipped, weights) + weight(owed, weights)
        == weight_of(part, weights) {
      0
    } else {
      1
    }
  }
}

pub spec fn tally(batches: [Batch], fact: Fact) -> Int {
  batches.sum(batch => batch.units * per_unit(batch.shipped, batch.owed, fact))
}

// Counts over all of the line's units, including those that were given up.
pub spec fn total(line: Line, fact: Fact) -> Int {
  tally(line.batches, fact) + tally(line.given_up, fact)
}

// The units that the line still has to supply.
pub spec fn still_owed(line: Line) -> Int {
  if line.is_canceled { 0 } else { tally(line.batches, :units) - tally(line.batches, :filled) }
}

// It's the same line but for its plan. It has the same original order, price limit and given-up
// units, and as many units, filled units and shipped pieces.
pub spec fn has_same_terms(ours: Line, theirs: Line) -> Bool {
  ours.number == theirs.number
    and ours.ordered == theirs.ordered
    and ours.approved_price == theirs.approved_price
    and ours.is_canceled == theirs.is_canceled
    and ours.given_up == theirs.given_up
    and every fact: Fact { tally(ours.batches, fact) == tally(theirs.batches, fact) }
}

pub spec fn have_same_terms(ours: [Line], theirs: [Line]) -> Bool {
  ours.size == theirs.size and every at in 0..ours.size { has_same_terms(ours[at], theirs[at]) }
}

pub spec fn total_ready(batches: [Batch], part: Str) -> Int {
  batches.sum(batch => batch.units * amount(batch.ready, part))
}

pub spec fn ready_on(lines: [Line], part: Str) -> Int {
  lines.sum(line => total_ready(line.batches, part))
}

// A unit that isn't held waits for the part.
pub spec fn is_awaited(lines: [Line], part: Str) -> Bool {
  any line in lines {
    any batch in line.batches {
      batch.hold is none and any piece in batch.waiting { piece.part == part }
    }
  }
}
