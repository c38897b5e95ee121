// Cancels a line, or gives up some of its units.
part of line

// Gives up every unit that isn't filled. One that has partly shipped stays on record, still owed.
pub fn Line.cancel(edit self) {
  // Canceling fills nothing, and forgets nothing that has shipped.
  claim @ordered == old @ordered and tally(@batches, :filled) <= tally(old @batches, :filled)
  claim @given_up == old @given_up
  claim every part: Text {
    tally(@batches, :shipped(part)) == tally(old @batches, :shipped(part))
  }

  claim every like: Piece {
    tally(@batches, :shipped_like(like)) == tally(old @batches, :shipped_like(like))
  }

  claim every batch in @batches {
    batch.is_unplanned() and has_facts_of_one(batch, old @batches)
  }

  @batches = without_plans(@batches).filter(batch => not batch.shipped.is_empty())
  @order_with = []
  @is_canceled = true
}

pub data TooManyUnits {}

// Gives up this many of the unfilled units, the last listed first.
pub fn Line.give_up(edit self, units: Count) {
  claim fails == (units > still_owed(old self))
  claim if fails { self == old self }
  claim if succeeds {
    still_owed(self) == still_owed(old self) - units
      and tally(@given_up, :units) == tally(old @given_up, :units) + units
      and @is_canceled == (tally(@given_up, :units) == total(self, :units))
  }

  // No unit or shipped piece is lost, and the units that stay are as they were.
  claim every fact: Fact { total(self, fact) == total(old self, fact) }
  claim tally(@batches, :filled) == tally(old @batches, :filled)
  claim are_among(@batches, old @batches)
  claim @ordered == old @ordered
    and @approved_price == old @approved_price
    and @declined_price == old @declined_price

  if units > @owed_units() { fail TooManyUnits {} }

  (kept, given_up) = split_unfilled(@batches, staying: @owed_units() - units)
  @given_up = without_plans(given_up + @given_up)
  @batches = kept
  @order_with = []
  @is_canceled = @batches.is_empty()
}

// Returns the filled units with this many of the first unfilled ones, and all the other units.
fn split_unfilled(batches: [Batch], staying: Size) -> (List<Batch>, List<Batch>) {
  claim every fact: Fact {
    tally(result.0, fact) + tally(result.1, fact) == tally(batches, fact)
  }

  claim tally(result.0, :filled) == tally(batches, :filled) and are_among(result.0, batches)
  claim tally(result.0, :units) == min(tally(batches, :filled) + staying, tally(batches, :units))

  var kept = List<Batch>(), others = List<Batch>(), left = Int(staying)
  for at, batch in batches {
    invariant every fact: Fact {
      tally(kept, fact) + tally(others, fact) == tally(batches[..at], fact)
    }

    invariant tally(kept, :filled) == tally(batches[..at], :filled)
    invariant left >= 0 and tally(kept, :units) + left == tally(kept, :filled) + staying
    invariant left == 0 or others.is_empty()

    count = if batch.is_filled() { batch.units } else { min(batch.units, left) }
    if count > 0 { kept.push(Batch { ..batch, units: count }) }
    if count < batch.units { others.push(Batch { ..batch, units: batch.units - count }) }
    if not batch.is_filled() { left -= count }
  }

  (kept, others)
}

// Each of the batches is one of the `originals`, apart from its number of units.
spec fn are_among(batches: [Batch], originals: [Batch]) -> Bool {
  every batch in batches {
    any original in originals { batch == (Batch { ..original, units: batch.units }) }
  }
}
