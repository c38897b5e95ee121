// A withdrawal takes a replacement out of the catalog, but can't take back what has shipped by it.
import ./catalog { Catalog, Replacement }
import ./line { Line, Step }
import ./part_sets

pub data Records { catalog: read Catalog, withdrawn: read Map<Int, Replacement> }

// Returns the ids of the catalog's sets that a machine was started on, when it was sent this part
// by way of a replacement that has since been withdrawn. The part then stands in for one of their
// new parts, or changed one of their members over as part of an earlier set.
pub fn Records.sets_started(self, serial: Int, part: Str, via: [Step]) -> List<Int> {
  var ids = List<Int>(), successor = part
  for step in reverse via {
    replacement = @withdrawn.get(step.replacement) else @catalog.replacement(step.replacement)
    if is_common(replacement, step.replaces, successor) { break }

    successor = step.replaces
    if not @withdrawn.has(step.replacement) { continue }

    was_set = replacement.swaps.size > 1
    for set in part_sets.find(@catalog, serial, [step.replaces]) {
      if set.new_parts.has(step.replaces) or (was_set and set.members.has(step.replaces)) {
        ids.push(set.replacement)
      }
    }
  }

  ids
}

fn is_common(replacement: Replacement, replaced: Str, successor: Str) -> Bool {
  replacement.swaps.any(
    swap => swap.part == replaced
      and swap.becomes.any(next => next.part == successor and next.is_common)
  )
}

// ## Stand-ins

// Has the pieces that are still owed name the stand-in of each withdrawn replacement on their way.
// A step that has none stays as it is, and so keeps its unit held.
pub fn Records.carry_over(self, serial: Int, edit lines: List<Line>) {
  // A wide kit has the same step on each of its pieces, so each is looked up once.
  var known = Map<(Int, Text), Int?>()
  for edit line in lines {
    for edit batch in line.batches {
      for edit piece in batch.owed {
        for edit step in piece.via {
          if not @withdrawn.has(step.replacement) { continue }
          found = known.get_or_insert_by(
            (step.replacement, step.replaces),
            () => @stand_in(step.replacement, step.replaces, serial),
          )
          if found is some(id) { step.replacement = id }
        }
      }
    }
  }
}

// Returns the id of the machine's replacement for this part, if it replaces just the same parts as
// the withdrawn one did, and gives this part the same kit.
fn Records.stand_in(self, withdrawn_id: Int, part: Str, serial: Int) -> Int? {
  original = try @withdrawn.get(withdrawn_id)
  offer = try @catalog.offer(part, serial)
  in_force = @catalog.replacement(offer.replacement)
  has_same_kit =
    original.swaps.any(swap => swap.part == part and Set.of(swap.becomes) == Set.of(offer.becomes))
  if has_same_kit and Set.of(original.old_parts()) == Set.of(in_force.old_parts()) {
    in_force.id
  } else {
    none
  }
}
