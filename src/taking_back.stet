// Takes shipped pieces back from a line's units.
part of line

// How many of each part.
pub type PartCounts = Map<Text, Size>

pub data NotShipped {}

// Returns the pieces as they shipped, with their quantities over all of the units. The units that
// lose one have no plan for it until the line is planned again.
pub fn Line.take_back(edit self, wanted: PartCounts) -> List<Piece> {
  // Only what has shipped can come back, and all of that can.
  claim fails == any part, count in wanted { count > total(old self, :shipped(part)) }
  claim if fails { self == old self }
  claim if succeeds {
    every part: Text { amount(result, part) == count_in(wanted, part) }
  }

  // What's credited is just what the line no longer shows, each at its price and `via`.
  claim if succeeds { line_has_given(self, old self, result) }
  claim keeps_terms(self, old self)

  // The units that were given up stay so, and can only lose pieces.
  claim tally(@given_up, :units) == tally(old @given_up, :units)
  claim every part: Text {
    tally(@given_up, :shipped(part)) <= tally(old @given_up, :shipped(part))
  }

  // A unit that counts as filled was so before, and has lost no piece.
  claim are_still_filled(@batches, old @batches)

  // An open line is owed all that it gave back, and a canceled one has no plan.
  claim if not @is_canceled { stay_whole(@batches, old @batches, @ordered.part) }
  claim if succeeds and @is_canceled {
    every batch in @batches { batch.is_unplanned() }
  }

  if wanted.any(
    (part, count) => count > shipped_count(@batches, part) + shipped_count(@given_up, part)
  ) {
    fail NotShipped {}
  }

  var left = copy wanted, returned = List<Piece>()
  returned.append(@take_from_given_up(:whole_units, edit left))
  returned.append(
    take_from_units(edit @batches, @ordered, :whole_units, of_filled: false, edit left)
  )
  returned.append(
    take_from_units(edit @batches, @ordered, :whole_units, of_filled: true, edit left)
  )
  returned.append(@take_from_given_up(:any_pieces, edit left))
  returned.append(
    take_from_units(edit @batches, @ordered, :any_pieces, of_filled: false, edit left)
  )
  returned.append(take_from_units(edit @batches, @ordered, :any_pieces, of_filled: true, edit left))
  prove every batch in @batches { has_none_of(batch.shipped, left) }
  prove every batch in @given_up { has_none_of(batch.shipped, left) }
  prove every part: Text {
    count_in(left, part) == 0 or total(self, :shipped(part)) == 0
  }

  if @is_canceled { @cancel() }
  joined(returned)
}

fn shipped_count(batches: [Batch], part: Str) -> Int {
  claim result == tally(batches, :shipped(part))

  batches.sum(batch => batch.units * count_of(batch.shipped, part))
}

// First the units that can give back all that they have shipped do so, and then any that has a
// piece.
type Pass = whole_units | any_pieces

// Units that were given up are unfilled and listed last, so they come first in each pass. They give
// back as others do, but nothing is planned for what they lose.
fn Line.take_from_given_up(edit self, pass: Pass, edit left: PartCounts) -> List<Piece> {
  claim line_has_given(self, old self, result) and are_placed(result, left, old left)
  claim self == (Line { ..old self, given_up: @given_up })
  claim tally(@given_up, :units) == tally(old @given_up, :units)
  claim if pass is :any_pieces {
    every batch in @given_up { has_none_of(batch.shipped, left) }
  }

  var batches: List<Batch> = copy @given_up
  returned = take_from_units(edit batches, @ordered, pass, of_filled: false, edit left)
  @given_up = without_plans(batches)
  returned
}

// Goes through the filled units or the unfilled ones, the last listed first.
fn take_from_units(
  edit batches: List<Batch>,
  ordered: Ordered,
  pass: Pass,
  of_filled: Bool,
  edit left: PartCounts,
) -> List<Piece> {
  claim batches_have_given(batches, old batches, result) and are_placed(result, left, old left)
  claim stay_whole(batches, old batches, ordered.part)
  claim are_still_filled(batches, old batches)
  claim if pass is :any_pieces {
    every batch in batches {
      has_none_of(batch.shipped, left)
        or ((old batches).has(batch) and batch.is_filled() != of_filled)
    }
  }

  var returned = List<Piece>()
  for at in reverse 0..batches.size {
    invariant at <= batches.size and batches[..at] == (old batches)[..at]
    invariant if pass is :any_pieces {
      every batch in batches[at..] {
        has_none_of(batch.shipped, left)
          or ((old batches).has(batch) and batch.is_filled() != of_filled)
      }
    }

    if batches[at].is_filled() == of_filled {
      returned.append(take_from_batch(edit batches, ordered, at, pass, edit left))
    }
  }

  returned
}

// The batch's last units give first. Any that give nothing stay at `at`, and the others follow
// them.
fn take_from_batch(
  edit batches: List<Batch>,
  ordered: Ordered,
  at: Size,
  pass: Pass,
  edit left: PartCounts,
) -> List<Piece> {
  require at < batches.size
  claim batches_have_given(batches, old batches, result) and are_placed(result, left, old left)
  claim stay_whole(batches, old batches, ordered.part)
  claim are_still_filled(batches, old batches)
  claim at < batches.size and batches[..at] == (old batches)[..at]
  claim if pass is :any_pieces {
    every batch in batches[at..] {
      has_none_of(batch.shipped, left) or (old batches)[at + 1..].has(batch)
    }
  }

  var returned = List<Piece>()
  loop {
    invariant at < batches.size and batches[..at] == (old batches)[..at]
    invariant batches_have_given(batches, old batches, returned)
      and are_placed(returned, left, old left)
    invariant stay_whole(batches, old batches, ordered.part)
    invariant are_still_filled(batches, old batches)
    invariant every batch in batches[at + 1..] {
      has_none_of(batch.shipped, left) or (old batches)[at + 1..].has(batch)
    }

    (given, kept) = split_by_counts(batches[at].shipped, left)
    if given.is_empty() or (pass is :whole_units and not kept.is_empty()) { return returned }

    units = take_shares(edit left, given, most: batches[at].units)
    is_last = units == batches[at].units
    returned.append(take_from_last_units(edit batches, ordered, at, units, given, kept))
    if is_last { return returned }
  }
}

// The last `units` of the batch each give back the same pieces, as a batch of their own.
fn take_from_last_units(
  edit batches: List<Batch>,
  ordered: Ordered,
  at: Size,
  units: Count,
  given: [Piece],
  kept: [Piece],
) -> List<Piece> {
  proved require at < batches.size and units <= batches[at].units
  proved require are_split(batches[at].shipped, given, kept) and not given.is_empty()
  claim every part: Text { amount(result, part) == amount(given, part) * units }
  claim batches_have_given(batches, old batches, result)
  claim stay_whole(batches, old batches, ordered.part)
  claim are_still_filled(batches, old batches)

  spec giver = if units < (old batches)[at].units { at + 1 } else { at }
  claim giver < batches.size and batches[giver].shipped == kept
  claim batches[..at] == (old batches)[..at] and batches[giver + 1..] == (old batches)[at + 1..]

  others = batches[at].units - units
  if others > 0 { split_batch(edit batches, at, others) }
  take_from_each_unit(edit batches, ordered, if others > 0 { at + 1 } else { at }, given, kept)
}

fn take_from_each_unit(
  edit batches: List<Batch>,
  ordered: Ordered,
  at: Size,
  given: [Piece],
  kept: [Piece],
) -> List<Piece> {
  proved require at < batches.size
  proved require are_split(batches[at].shipped, given, kept) and not given.is_empty()
  claim every part: Text {
    amount(result, part) == amount(given, part) * (old batches)[at].units
  }

  claim batches_have_given(batches, old batches, result)
  claim stay_whole(batches, old batches, ordered.part)
  claim are_still_filled(batches, old batches)
  claim batches.size == (old batches).size and batches[at].shipped == kept
  claim batches[..at] == (old batches)[..at] and batches[at + 1..] == (old batches)[at + 1..]

  batches[at].give_back(given, kept, ordered)
  multiplied(given, batches[at].units)
}

// Returns up to these counts of each part, and all the other pieces.
fn split_by_counts(pieces: [Piece], counts: PartCounts) -> (List<Piece>, List<Piece>) {
  claim are_split(pieces, result.0, result.1)
  claim every part: Text {
    amount(result.0, part) == min(count_in(counts, part), amount(pieces, part))
  }

  var taken = List<Piece>(), kept = List<Piece>()
  for at, piece in pieces {
    invariant are_split(pieces[..at], taken, kept)
    invariant every part: Text {
      amount(taken, part) == min(count_in(counts, part), amount(pieces[..at], part))
    }

    count = min(piece.quantity, (counts.get(piece.part) else 0) - count_of(taken, piece.part))
    if count > 0 { taken.push(Piece { ..piece, quantity: count }) }
    if count < piece.quantity {
      kept.push(Piece { ..piece, quantity: piece.quantity - count })
    }
  }

  (taken, kept)
}

// Takes one unit's share off the counts as often as it goes, and returns how often that was.
fn take_shares(edit counts: PartCounts, share: [Piece], most: Count) -> Count {
  claim result <= most
  claim every part: Text {
    count_in(counts, part) == count_in(old counts, part) - amount(share, part) * result
  }

  var times = Int(most)
  for piece in share {
    times = min(times, counts[piece.part] / count_of(share, piece.part))
  }

  for at, piece in share {
    invariant every part: Text {
      count_in(counts, part) == count_in(old counts, part) - amount(share[..at], part) * times
    }

    counts[piece.part] -= piece.quantity * times
  }

  Count(times)
}

// A unit that keeps a piece stays committed to its kit. One that keeps none starts afresh.
fn Batch.give_back(edit self, given: [Piece], take kept: List<Piece>, ordered: Ordered) {
  proved require are_split(@shipped, given, kept) and not given.is_empty()
  claim @units == old @units and @shipped == old kept and not @is_filled()
  claim every weights: Weights {
    if is_one_of(old self, ordered.part, weights) { is_one_of(self, ordered.part, weights) }
  }

  if kept.is_empty() {
    self = Batch.unstarted(ordered, @units)
    return
  }

  @shipped = kept
  @owed = joined(@owed + given)
  @waiting = joined(@waiting + given)
}

// ## Terms for the claims

spec fn count_in(counts: PartCounts, part: Str) -> Int { counts.get(part) else 0 }

spec fn has_none_of(pieces: [Piece], counts: PartCounts) -> Bool {
  every part: Text { count_in(counts, part) == 0 or amount(pieces, part) == 0 }
}

spec fn are_placed(pieces: [Piece], left: PartCounts, before: PartCounts) -> Bool {
  every part: Text {
    count_in(left, part) == count_in(before, part) - amount(pieces, part)
  }
}

spec fn are_split(pieces: [Piece], given: [Piece], kept: [Piece]) -> Bool {
  every part: Text {
    amount(given, part) + amount(kept, part) == amount(pieces, part)
  }
    and every like: Piece {
      amount_like(given, like) + amount_like(kept, like) == amount_like(pieces, like)
    }
    and every weights: Weights {
      weight(given, weights) + weight(kept, weights) == weight(pieces, weights)
    }
}

// The line shows just these pieces fewer as shipped.
spec fn line_has_given(now: Line, before: Line, pieces: [Piece]) -> Bool {
  every part: Text {
    total(now, :shipped(part)) == total(before, :shipped(part)) - amount(pieces, part)
  }
    and every like: Piece {
      total(now, :shipped_like(like))
        == total(before, :shipped_like(like)) - amount_like(pieces, like)
    }
}

// These batches show just those pieces fewer as shipped.
spec fn batches_have_given(now: [Batch], before: [Batch], pieces: [Piece]) -> Bool {
  every part: Text {
    tally(now, :shipped(part)) == tally(before, :shipped(part)) - amount(pieces, part)
  }
    and every like: Piece {
      tally(now, :shipped_like(like))
        == tally(before, :shipped_like(like)) - amount_like(pieces, like)
    }
}

spec fn keeps_terms(now: Line, before: Line) -> Bool {
  now.ordered == before.ordered
    and now.approved_price == before.approved_price
    and now.declined_price == before.declined_price
    and now.is_canceled == before.is_canceled
}

// There are as many units, and the pieces of each still make one of the ordered part.
spec fn stay_whole(now: [Batch], before: [Batch], part: Str) -> Bool {
  tally(now, :units) == tally(before, :units) and every weights: Weights {
    if are_whole(before, part, weights) { are_whole(now, part, weights) }
  }
}

spec fn are_still_filled(now: [Batch], before: [Batch]) -> Bool {
  tally(now, :filled) <= tally(before, :filled) and every batch in now {
    if batch.owed.is_empty() {
      any earlier in before { earlier.owed.is_empty() and earlier.shipped == batch.shipped }
    }
  }
}
