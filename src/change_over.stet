// Works out which sets have to change over together, for a part that an order waits for to be
// replaced. These are only proposals: the planner drafts each one, and keeps those that work.
import ./line { Line }
import ./part_sets { Lineage, PartSet }

// Changing the `sets` over would let each of the `awaited` parts be replaced.
pub data Proposal { sets: Set<Int>, awaited: Set<Text> }

// An order as it's drafted so far. The `old_sets` are those that may yet change over, and `retired`
// has the old parts of those that have.
pub data Outlook {
  lineage: Lineage,
  old_sets: List<PartSet>,
  retired: Set<Text>,
  planned: Set<Text>,
}

pub fn Outlook.proposals(self, lines: [Line]) -> List<Proposal> {
  var awaited_by_sets = Map<List<Int>, Set<Text>>()
  for part in awaited_parts(lines) {
    _ = awaited_by_sets.get_or_insert(@needed_sets(part), Set()).add(part)
  }

  // After a decline, a later generation may cost less than the next one.
  for part in awaited_parts(lines.filter(line => line.declined_price is not none)) {
    later = @old_sets.filter(set => set.sources.has(part)).map(set => set.replacement)
    for ids in later.chunks(1).list() + [later[..]] {
      _ = awaited_by_sets.get_or_insert(@needed_sets(part, along_with: ids), Set()).add(part)
    }
  }

  awaited_by_sets.map((ids, awaited) => Proposal { sets: Set.of(ids), awaited })
}

fn awaited_parts(lines: [Line]) -> Set<Text> {
  var parts = Set<Text>()
  for line in lines {
    for batch in line.batches {
      for piece in line.lacking(batch) { _ = parts.add(piece.part) }
    }
  }

  parts
}

// A set is needed if a successor is new in it. Its old parts then have to be replaced in their
// turn.
fn Outlook.needed_sets(self, part: Str, along_with: [Int] = []) -> List<Int> {
  var needed = Set.of(along_with), replaced = Set<Text>(), successors = Set<Text>()
  var to_replace: List<Text> = [part]
  while not to_replace.is_empty() {
    for older in to_replace {
      if replaced.add(older) { successors.extend(@lineage.successors(older, :all)) }
    }

    to_replace = successors.intersection(@retired).keys()
    for set in @old_sets {
      if set.new_parts.has_any(successors) { _ = needed.add(set.replacement) }
      if not needed.has(set.replacement) { continue }
      for older in set.old_parts {
        if @planned.has(older) or successors.has(older) { to_replace.push(older) }
      }
    }

    to_replace.retain(older => not replaced.has(older))
  }

  needed.keys().sorted()
}
