// An order line: what was ordered, and how each of its units is being supplied.
import json { Json }
import ./catalog { ListPrice, Money }

pub type Count = Int where it >= 1

// In this replacement, each of the part `replaces` became `quantity` of the next part on the way.
pub data Step { replacement: Int, replaces: Text, quantity: Count }

// `via` leads from the ordered part to this one, and is empty for the ordered part itself.
pub data Piece { part: Text, quantity: Count, price: ListPrice, via: List<Step> }

// Ordered units that are in the same state. Each list holds the pieces of just one of those units.
//
// `shipped` and `owed` are the facts, and together answer one unit. Until something ships, what's
// owed is the ordered part. `ready` and `waiting` are the present plan for supplying what's owed.
pub data Batch {
  units: Count,
  shipped: List<Piece> = [],
  owed: List<Piece>,
  ready: List<Piece> = [],
  waiting: List<Piece> = [],
}

pub Piece is Json

pub fn count_of(pieces: [Piece], part: Str) -> Int {
  pieces.sum(piece => if piece.part == part { piece.quantity } else { 0 })
}

pub fn Batch.is_filled(self) -> Bool { @owed.is_empty() }

pub fn Batch.planned(self) -> List<Piece> { @ready + @waiting }

pub fn Batch.unit_price(self) -> Money {
  (@shipped + @planned()).sum(piece => Money(piece.price) * piece.quantity)
}

pub type Quantity = Int where 1 <= it <= 10_000

// What the customer asked for, which never changes.
pub data Ordered is Json { part: Text, quantity: Quantity, unit_price: ListPrice }

pub data Line { number: Int, ordered: Ordered, batches: List<Batch> }

pub fn Line.new(number: Int, ordered: Ordered) -> Line {
  piece = Piece { part: ordered.part, quantity: 1, price: ordered.unit_price, via: [] }
  Line {
    number,
    ordered,
    batches: [Batch { units: ordered.quantity, owed: [piece], waiting: [piece] }],
  }
}

pub fn Line.filled(self) -> Int {
  @batches.sum(batch => if batch.is_filled() { batch.units } else { 0 })
}

pub fn Line.is_open(self) -> Bool { @batches.any(batch => not batch.is_filled()) }

pub fn Line.has_ready(self) -> Bool { @batches.any(batch => not batch.ready.is_empty()) }

// Returns the batches without their plans, joined where their facts are the same. Units that have
// started to ship come first, so that they're the first to get stock.
pub fn Line.unplanned_batches(self) -> List<Batch> {
  var units = Map<(List<Piece>, List<Piece>), Int>()
  for batch in @batches {
    units.get_or_insert((batch.shipped, batch.owed), 0) += batch.units
  }

  var batches = List<Batch>()
  for (shipped, owed), count in units { batches.push(Batch { units: count, shipped, owed }) }
  batches.sort_by(batch => batch.shipped.is_empty())
  batches
}

pub type Status = waiting | ready | filled
pub Status is Json

pub fn Line.status(self) -> Status {
  if not @is_open() { :filled } else if @has_ready() { :ready } else { :waiting }
}
