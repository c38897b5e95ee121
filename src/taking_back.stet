// Takes shipped pieces back from a line's units.
part of line

// How many of each part.
pub type PartCounts = Map<Text, Size>

pub data NotShipped {}

// Returns the pieces as they shipped, with their quantities over all of the units. The units that
// lose one have no plan for it until the line is planned again.
pub fn Line.take_back(edit self, wanted: PartCounts) -> List<Piece> {
  if wanted.any((part, count) => count > @shipped_count(part)) { fail NotShipped {} }

  var left = copy wanted, returned = List<Piece>()
  for pass in Pass.all {
    for is_filled in [false, true] {
      for at in reverse 0..@batches.size {
        if @batches[at].is_filled() != is_filled { continue }
        returned.append(@take_from_batch(at, pass, edit left))
      }
    }
  }

  if @is_canceled { @cancel() }
  joined(returned)
}

fn Line.shipped_count(self, part: Str) -> Int {
  @batches.sum(batch => batch.units * count_of(batch.shipped, part))
}

// First the units that can give back all that they have shipped do so, and then any that has a
// piece.
type Pass = whole_units | any_pieces

// The batch's last units give first. Any that give nothing stay at `at`, and the others follow
// them.
fn Line.take_from_batch(edit self, at: Size, pass: Pass, edit left: PartCounts) -> List<Piece> {
  var returned = List<Piece>()
  loop {
    (given, kept) = split_by_counts(@batches[at].shipped, left)
    if given.is_empty() or (pass is :whole_units and not kept.is_empty()) { return returned }

    units = take_shares(edit left, given, most: @batches[at].units)
    returned.append(multiplied(given, units))
    others = @batches[at].units - units
    if others > 0 { @split_batch(at, others) }
    @batches[if others > 0 { at + 1 } else { at }].give_back(given, kept, @ordered)
    if others == 0 { return returned }
  }
}

// Returns up to these counts of each part, and all the other pieces.
fn split_by_counts(pieces: [Piece], counts: PartCounts) -> (List<Piece>, List<Piece>) {
  var taken = List<Piece>(), kept = List<Piece>()
  for piece in pieces {
    count = min(piece.quantity, (counts.get(piece.part) else 0) - count_of(taken, piece.part))
    if count > 0 { taken.push(Piece { ..piece, quantity: count }) }
    if count < piece.quantity {
      kept.push(Piece { ..piece, quantity: piece.quantity - count })
    }
  }

  (taken, kept)
}

// Takes one unit's share off the counts as often as it goes, and returns how often that was.
fn take_shares(edit counts: PartCounts, share: [Piece], most: Count) -> Count {
  var times = Int(most)
  for piece in share {
    times = min(times, counts[piece.part] / count_of(share, piece.part))
  }

  for piece in share { counts[piece.part] -= piece.quantity * times }

  Count(times)
}

// A unit that keeps a piece stays committed to its kit. One that keeps none starts afresh.
fn Batch.give_back(edit self, given: [Piece], take kept: List<Piece>, ordered: Ordered) {
  if kept.is_empty() {
    self = Batch.unstarted(ordered, @units)
    return
  }

  @shipped = kept
  @owed = joined(@owed + given)
  @waiting = joined(@waiting + given)
}
