// The state of an ordered unit: what it has shipped, what it's owed, and the plan for that.
part of line

// Why units can't ship, whatever is in stock.
pub type Hold =
  | approval  // They cost more than has been approved.
  | partner_approval  // A part that they must be changed with waits for approval.
  | would_mix  // They need a part that can't go with others that the machine is sent.
  | withdrawn  // They have started to ship, and need a withdrawn replacement with no stand-in.

// Ordered units that are in the same state. Each list holds the pieces of just one of those units.
//
// `shipped` and `owed` are the facts, and together answer one unit. Until something ships, what's
// owed is the ordered part. `ready` and `waiting` are the present plan for supplying what's owed,
// or the older parts that needs.stet leads it back to.
pub data Batch {
  units: Count,
  shipped: List<Piece> = [],
  owed: List<Piece>,
  ready: List<Piece> = [],
  waiting: List<Piece> = [],
  hold: Hold? = none,
}

fn Batch.unstarted(ordered: Ordered, units: Count) -> Batch {
  piece = Piece { part: ordered.part, quantity: 1, price: ordered.unit_price, via: [] }
  Batch { units, owed: [piece], waiting: [piece] }
}

pub fn Batch.is_filled(self) -> Bool { @owed.is_empty() }

pub fn Batch.owes(self, part: Str) -> Bool { @owed.any(piece => piece.part == part) }

pub fn Batch.planned(self) -> List<Piece> { @ready + @waiting }

pub fn Batch.planned_parts(self) -> List<Text> { @planned().map(piece => copy piece.part) }

pub fn Batch.unplanned(self) -> Batch { Batch { units: @units, shipped: @shipped, owed: @owed } }

fn Batch.has_plan(self) -> Bool {
  not @ready.is_empty() or not @waiting.is_empty() or @hold is not none
}

pub fn Batch.plans_any(self, parts: Set<Text>) -> Bool {
  claim result != (none_of(@ready, parts) and none_of(@waiting, parts))

  @ready.any(piece => parts.has(piece.part)) or @waits_for_any(parts)
}

pub fn Batch.waits_for_any(self, parts: Set<Text>) -> Bool {
  @waiting.any(piece => parts.has(piece.part))
}

pub fn Batch.unit_price(self) -> Money {
  claim result.units == cost_in_cents(@shipped + @ready + @waiting)

  (@shipped + @planned()).sum(piece => Money(piece.price) * piece.quantity)
}

// Units that are held leave their stock to others.
pub fn Batch.put_on_hold(edit self, reason: Hold) {
  @waiting = @planned()
  @ready = []
  @hold = reason
}

// ## Lists of batches

pub fn unit_count(batches: [Batch]) -> Int {
  claim result == tally(batches, :units)

  batches.sum(batch => Int(batch.units))
}

// Returns the batches without their plans, joined where their facts are the same. Units that have
// started to ship come first, so that they're the first to get stock.
pub fn without_plans(planned: [Batch]) -> List<Batch> {
  claim every fact: Fact { tally(result, fact) == tally(planned, fact) }
  claim every batch in result { batch.is_unplanned() and has_facts_of_one(batch, planned) }

  var units = UnitCounts()
  for at, batch in planned {
    invariant every fact: Fact {
      tally_counts(units.entry_list(), fact) == tally(planned[..at], fact)
    }

    invariant every facts, _ in units {
      any each in planned { facts.0 == each.shipped and facts.1 == each.owed }
    }

    count_units(edit units, batch)
  }

  var batches = units.map((facts, count) => Batch { units: count, shipped: facts.0, owed: facts.1 })
  batches.sort_by(batch => batch.shipped.is_empty())
  batches
}

// How many units have each pair of shipped and owed pieces.
type UnitCounts = Map<(List<Piece>, List<Piece>), Int>

fn count_units(edit counts: UnitCounts, batch: Batch) {
  claim every fact: Fact {
    tally_counts(counts.entry_list(), fact)
      == tally_counts((old counts).entry_list(), fact)
        + batch.units * per_unit(batch.shipped, batch.owed, fact)
  }

  claim every facts, _ in counts {
    (old counts).has(facts) or (facts.0 == batch.shipped and facts.1 == batch.owed)
  }

  facts = (batch.shipped, batch.owed)
  before = counts.get(facts) else 0
  counts[facts] = before + batch.units
}

// Leaves this many units in the batch, and puts any others just after it.
fn split_batch(edit batches: List<Batch>, at: Size, units: Count) {
  require at < batches.size and units <= batches[at].units
  claim every part: Text { total_ready(batches, part) == total_ready(old batches, part) }

  claim every fact: Fact { tally(batches, fact) == tally(old batches, fact) }
  claim every weights: Weights {
    every part: Text {
      if are_whole(old batches, part, weights) { are_whole(batches, part, weights) }
    }
  }

  claim at < batches.size and batches[at] == (Batch { ..(old batches)[at], units })
  claim every batch in batches {
    any before in old batches { batch == (Batch { ..before, units: batch.units }) }
  }

  spec rest = (old batches)[at].units - units
  claim batches[..at] == (old batches)[..at]
  claim if rest > 0 {
    batches.size == (old batches).size + 1
      and batches[at + 1] == (Batch { ..(old batches)[at], units: rest })
      and batches[at + 2..] == (old batches)[at + 1..]
  }

  others = Count.of(batches[at].units - units) else return
  batches[at].units = units
  batches.insert(at + 1, Batch { ..copy batches[at], units: others })
}

// ## Terms for the claims

pub spec fn Batch.is_unplanned(self) -> Bool {
  @ready.is_empty() and @waiting.is_empty() and @hold is none
}

spec fn has_facts_of_one(batch: Batch, others: [Batch]) -> Bool {
  any other in others { batch.shipped == other.shipped and batch.owed == other.owed }
}

spec fn tally_counts(counts: [MapEntry<(List<Piece>, List<Piece>), Int>], fact: Fact) -> Int {
  counts.sum(entry => entry.value * per_unit(entry.key.0, entry.key.1, fact))
}
