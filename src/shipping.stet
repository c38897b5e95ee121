// Ships the pieces that a line's units have ready.
part of line

pub data NotReady {}

// Ships this many of a part, giving each unit all that it has ready before the next gets any.
// Returns the pieces that were sent, with their quantities over all of the units.
pub fn Line.ship(edit self, part: Str, quantity: Count) -> List<Piece> {
  // Only what's ready can ship, and then it's no longer ready.
  claim fails == (quantity > total_ready(old @batches, part))
  claim if fails { self == old self }
  claim if succeeds {
    every other: Text {
      amount(result, other) == (if other == part { quantity } else { 0 })
        and total_ready(@batches, other) == total_ready(old @batches, other) - amount(result, other)
    }
  }

  // Nothing ships for a unit that was given up.
  claim @given_up == old @given_up

  // No unit is lost or added, and the line records each piece that was sent.
  claim @ordered == old @ordered and tally(@batches, :units) == tally(old @batches, :units)
  claim if succeeds {
    every other: Text {
      tally(@batches, :shipped(other))
        == tally(old @batches, :shipped(other)) + amount(result, other)
    }
  }

  claim if succeeds { has_recorded(@batches, old @batches, result) }
  claim every weights: Weights {
    if is_whole(old self, weights) { is_whole(self, weights) }
  }

  if quantity > @ready_count(part) { fail NotReady {} }

  var left = Int(quantity), sent = List<Piece>()
  while left > 0 {
    invariant every other: Text {
      amount(sent, other) == (if other == part { quantity - left } else { 0 })
        and total_ready(@batches, other) == total_ready(old @batches, other) - amount(sent, other)
        and tally(@batches, :shipped(other))
          == tally(old @batches, :shipped(other)) + amount(sent, other)
    }

    pieces = @ship_from_first_batch(part, left)
    left -= count_of(pieces, part)
    sent = joined(sent + pieces)
  }

  sent
}

fn Line.ready_count(self, part: Str) -> Int {
  claim result == total_ready(@batches, part)

  @batches.sum(batch => batch.units * count_of(batch.ready, part))
}

// Ships up to `most`, in equal shares, for units of the first batch that has the part ready.
fn Line.ship_from_first_batch(edit self, part: Str, most: Count) -> List<Piece> {
  claim amount(result, part) <= most and @ordered == old @ordered
  claim every other: Text {
    (other == part or amount(result, other) == 0)
      and total_ready(@batches, other) == total_ready(old @batches, other) - amount(result, other)
      and tally(@batches, :shipped(other))
        == tally(old @batches, :shipped(other)) + amount(result, other)
  }

  claim has_recorded(@batches, old @batches, result)
  claim tally(@batches, :units) == tally(old @batches, :units)
  claim every weights: Weights {
    if is_whole(old self, weights) { is_whole(self, weights) }
  }

  at = @batches.find_where(batch => count_of(batch.ready, part) > 0) else panic("enough are ready")
  share = min(count_of(@batches[at].ready, part), most)
  units = min(@batches[at].units, most / share)
  split_batch(edit @batches, at, units)
  spec before = @batches
  sent = @batches[at].ship(part, share)
  prove every other: Text {
    tally(@batches, :shipped(other)) == tally(before, :shipped(other)) + amount(sent, other) * units
  }

  multiplied(sent, units)
}

// Ships this many for each unit, and records the rest of its plan as owed. The unit is committed
// only to the replacements by which it keeps a piece, so needs.stet may still fold the others back.
fn Batch.ship(edit self, part: Str, quantity: Count) -> List<Piece> {
  proved require quantity <= amount(@ready, part)

  // Whatever was planned, and hasn't just shipped, is still owed. So a unit is filled only by
  // shipping the last of its pieces.
  claim every other: Text {
    amount(@owed, other)
        == amount(old @ready, other) + amount(old @waiting, other) - amount(result, other)
      and amount(@shipped, other) == amount(old @shipped, other) + amount(result, other)
      and amount(@ready, other) == amount(old @ready, other) - amount(result, other)
      and amount(result, other) == if other == part { quantity } else { 0 }
  }

  claim every weights: Weights {
    every whole: Text {
      if is_one_of(old self, whole, weights) { is_one_of(self, whole, weights) }
    }
  }

  claim every like: Piece {
    amount_like(@shipped, like) == amount_like(old @shipped, like) + amount_like(result, like)
  }

  claim if @is_filled() { @ready.is_empty() and @waiting.is_empty() }
  claim @units == old @units and @waiting == old @waiting

  (sent, kept) = split_off(@ready, part, quantity)
  @ready = kept
  @shipped = joined(@shipped + sent)
  @owed = joined(@planned())
  sent
}

// The batches show just these pieces more as shipped, each at its price and `via`.
spec fn has_recorded(now: [Batch], before: [Batch], sent: [Piece]) -> Bool {
  every like: Piece {
    tally(now, :shipped_like(like)) == tally(before, :shipped_like(like)) + amount_like(sent, like)
  }
}
