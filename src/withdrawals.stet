// A withdrawal takes a replacement out of the catalog, but can't take back what has shipped by it.
import ./catalog { Catalog, Replacement }
import ./line { Step }
import ./part_sets

pub data Records { catalog: read Catalog, withdrawn: read Map<Int, Replacement> }

// Returns the ids of the catalog's sets that a machine was started on, when it was sent this part
// by way of a replacement that has since been withdrawn. The part then stands in for one of their
// new parts, or changed one of their members over as part of an earlier set.
pub fn Records.sets_started(self, serial: Int, part: Str, via: [Step]) -> List<Int> {
  var ids = List<Int>(), successor = part
  for step in reverse via {
    replacement = @withdrawn.get(step.replacement) else @catalog.replacement(step.replacement)
    if is_common(replacement, step.replaces, successor) { break }

    successor = step.replaces
    if not @withdrawn.has(step.replacement) { continue }

    was_set = replacement.swaps.size > 1
    for set in part_sets.find(@catalog, serial, [step.replaces]) {
      if set.new_parts.has(step.replaces) or (was_set and set.members.has(step.replaces)) {
        ids.push(set.replacement)
      }
    }
  }

  ids
}

fn is_common(replacement: Replacement, replaced: Str, successor: Str) -> Bool {
  replacement.swaps.any(
    swap => swap.part == replaced
      and swap.becomes.any(next => next.part == successor and next.is_common)
  )
}
