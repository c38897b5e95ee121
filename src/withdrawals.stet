// A withdrawal ends a replacement's offers, but can't take back what has shipped by it. A kit that
// has partly shipped goes on by a stand-in, if it has one.
import ./catalog { Catalog, Replacement, Successor }
import ./line { Batch, Fact, Line, has_same_terms, per_unit }
import ./piece { Piece, Step }
import ./weights { Weights, is_whole, weight }

// Has the pieces that are still owed name the stand-in of each withdrawn replacement in their
// `via`. A step that has none stays as it is, and so keeps its unit held.
pub fn carry_over(catalog: Catalog, serial: Int, edit lines: List<Line>) {
  claim line.have_same_terms(lines, old lines)
  claim every weights: Weights {
    every at in 0..lines.size {
      if is_whole((old lines)[at], weights) { is_whole(lines[at], weights) }
    }
  }

  claim every at in 0..lines.size { is_line_carried(catalog, lines[at], (old lines)[at], serial) }

  var known = StandIns()
  for at in 0..lines.size { carry_line(catalog, serial, edit lines[at], edit known) }
}

// A wide kit has the same step on each of its pieces, so each replacement and part is looked up
// once.
type StandIns = Map<(Int, Text), Int?>

fn carry_line(catalog: Catalog, serial: Int, edit line: Line, edit known: StandIns) {
  proved require are_right(catalog, known, serial)
  claim are_right(catalog, known, serial) and is_line_carried(catalog, line, old line, serial)
  claim has_same_terms(line, old line)
  claim every weights: Weights {
    if is_whole(old line, weights) { is_whole(line, weights) }
  }

  for at in 0..line.batches.size {
    carry_batch(catalog, serial, edit line.batches[at], edit known)
  }
}

fn carry_batch(catalog: Catalog, serial: Int, edit batch: Batch, edit known: StandIns) {
  proved require are_right(catalog, known, serial)
  claim are_right(catalog, known, serial) and is_batch_carried(catalog, batch, old batch, serial)
  claim every weights: Weights {
    weight(batch.owed, weights) == weight((old batch).owed, weights)
  }

  claim every fact: Fact {
    per_unit(batch.shipped, batch.owed, fact) == per_unit(batch.shipped, (old batch).owed, fact)
  }

  for at in 0..batch.owed.size {
    carry_piece(catalog, serial, edit batch.owed[at], edit known)
  }
}

fn carry_piece(catalog: Catalog, serial: Int, edit piece: Piece, edit known: StandIns) {
  proved require are_right(catalog, known, serial)
  claim are_right(catalog, known, serial) and is_piece_carried(catalog, piece, old piece, serial)

  for edit step in piece.via {
    if not catalog.withdrawn.has(step.replacement) { continue }
    found = known.get_or_insert_by(
      (step.replacement, step.replaces),
      () => stand_in(catalog, step.replacement, step.replaces, serial),
    )
    if found is some(id) { step.replacement = id }
  }
}

fn stand_in(catalog: Catalog, withdrawn_id: Int, part: Str, serial: Int) -> Int? {
  claim is_stand_in_or_none(catalog, result, withdrawn_id, part, serial)

  original = try catalog.withdrawn.get(withdrawn_id)
  offer = try catalog.offer(part, serial)
  in_force = catalog.replacement(offer.replacement)
  if not have_same_old_parts(original, in_force) { return none }

  for swap in original.swaps {
    if swap.part == part and is_same_kit(swap.becomes, offer.becomes) { return offer.replacement }
  }

  none
}

// Whether either of two replacements could stand in for the other, for this part.
pub fn are_alike(catalog: Catalog, id: Int, other_id: Int, part: Str) -> Bool {
  id == other_id
    or (catalog.kit(id, part) is some(ours)
      and catalog.kit(other_id, part) is some(theirs)
      and is_same_kit(ours, theirs)
      and have_same_old_parts(catalog.recorded(id), catalog.recorded(other_id)))
}

fn have_same_old_parts(ours: Replacement, theirs: Replacement) -> Bool {
  claim result == (replaces_all_of(ours, theirs) and replaces_all_of(theirs, ours))

  ours.swaps.all(swap => theirs.swaps.any(other => other.part == swap.part))
    and theirs.swaps.all(other => ours.swaps.any(swap => swap.part == other.part))
}

fn is_same_kit(ours: [Successor], theirs: [Successor]) -> Bool {
  claim result == every next: Successor { ours.has(next) == theirs.has(next) }

  Set.of(ours) == Set.of(theirs)
}

// ## Terms for the claims

// It's in force for the machine, replaces just the same parts, and gives this one the same kit.
spec fn stands_in(catalog: Catalog, id: Int, withdrawn_id: Int, part: Str, serial: Int) -> Bool {
  catalog.lists_machine(id, serial)
    and catalog.replacements.get(id) is some(in_force)
    and catalog.withdrawn.get(withdrawn_id) is some(original)
    and replaces_all_of(in_force, original)
    and replaces_all_of(original, in_force)
    and any ours in in_force.swaps {
      any theirs in original.swaps {
        ours.part == part
          and theirs.part == part
          and every next: Successor { ours.becomes.has(next) == theirs.becomes.has(next) }
      }
    }
}

spec fn replaces_all_of(ours: Replacement, theirs: Replacement) -> Bool {
  every other in theirs.swaps {
    any swap in ours.swaps { swap.part == other.part }
  }
}

spec fn is_stand_in_or_none(
  catalog: Catalog,
  found: Int?,
  withdrawn_id: Int,
  part: Str,
  serial: Int,
) -> Bool {
  opaque
  match found {
    some(id) => stands_in(catalog, id, withdrawn_id, part, serial)
    none => not catalog.is_unambiguous(serial)
      or every id: Int { not stands_in(catalog, id, withdrawn_id, part, serial) }
  }
}

spec fn are_right(catalog: Catalog, known: StandIns, serial: Int) -> Bool {
  every key, found in known { is_stand_in_or_none(catalog, found, key.0, key.1, serial) }
}

// The step names its stand-in, or it has none and is as it was.
spec fn is_step_carried(catalog: Catalog, now: Step, before: Step, serial: Int) -> Bool {
  now == (Step { ..before, replacement: now.replacement })
    and (is_stand_in_or_none(catalog, now.replacement, before.replacement, before.replaces, serial)
      or (now == before
        and is_stand_in_or_none(catalog, none, before.replacement, before.replaces, serial)))
}

spec fn is_piece_carried(catalog: Catalog, now: Piece, before: Piece, serial: Int) -> Bool {
  now == (Piece { ..before, via: now.via })
    and now.via.size == before.via.size
    and every at in 0..now.via.size {
      is_step_carried(catalog, now.via[at], before.via[at], serial)
    }
}

spec fn is_batch_carried(catalog: Catalog, now: Batch, before: Batch, serial: Int) -> Bool {
  now == (Batch { ..before, owed: now.owed })
    and now.owed.size == before.owed.size
    and every at in 0..now.owed.size {
      is_piece_carried(catalog, now.owed[at], before.owed[at], serial)
    }
}

spec fn is_line_carried(catalog: Catalog, now: Line, before: Line, serial: Int) -> Bool {
  now.batches.size == before.batches.size and every at in 0..now.batches.size {
    is_batch_carried(catalog, now.batches[at], before.batches[at], serial)
  }
}
