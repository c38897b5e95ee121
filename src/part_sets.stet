// Finds the sets of parts that must be changed together on a machine. A set is a replacement with
// several swaps.
part descent

import ./catalog { Catalog, Replacement, Swap }

// What's old or new goes by the part, so it doesn't matter under which number it was ordered. A
// member's predecessors are old too, and its successors' successors are new.
pub data PartSet {
  replacement: Int,
  members: List<Text>,
  old_parts: Set<Text>,
  new_parts: Set<Text>,
  // The new parts, and every part whose line could be supplied with one.
  sources: Set<Text>,
}

// Returns every set that has one of these parts, or anything that they may be replaced by.
pub fn find(catalog: Catalog, serial: Int, parts: [Text]) -> List<PartSet> {
  claim every id, replacement in catalog.replacements {
    spec lineage = Lineage { catalog, serial }
    if catalog.is_unambiguous(serial)
        and lineage.is_set(id)
        and lineage.reaches(parts, replacement) {
      any set in result { lineage.describes(set, replacement) }
    }
  }

  lineage = Lineage { catalog, serial }
  ids = lineage.replacements_reached(parts)
  var sets = List<PartSet>()
  for at, id in ids {
    invariant every done in ids[..at] {
      if catalog.is_unambiguous(serial)
          and lineage.is_set(done)
          and catalog.replacements.get(done) is some(replacement) {
        any set in sets { lineage.describes(set, replacement) }
      }
    }

    replacement = catalog.replacement(id)
    if replacement.swaps.size > 1 { sets.push(lineage.set_of(replacement)) }
  }

  sets
}

// Returns every set in which one of these parts is old or new, and perhaps others.
pub fn around(catalog: Catalog, serial: Int, parts: Set<Text>) -> List<PartSet> {
  claim every id, replacement in catalog.replacements {
    spec lineage = Lineage { catalog, serial }
    if catalog.is_unambiguous(serial)
        and lineage.is_set(id)
        and (lineage.has_old(replacement, parts) or lineage.has_new(replacement, parts)) {
      any set in result { lineage.describes(set, replacement) }
    }
  }

  spec lineage = Lineage { catalog, serial }
  prove every part in parts { lineage.becomes(part, part, :all) } by {
    becomes_itself(lineage, part, :all)
  }

  find(catalog, serial, parts.keys())
}

// How the parts descend from each other on one machine.
pub data Lineage { catalog: read Catalog, serial: Int }

// Which successors to follow. A part's `own` leave out the common parts in its kit.
pub type Links = all | own

// Returns their ids, in order.
fn Lineage.replacements_reached(self, parts: [Text]) -> List<Int> {
  claim every id, replacement in @catalog.replacements {
    if @catalog.is_unambiguous(@serial) and @is_set(id) and @reaches(parts, replacement) {
      result.has(id)
    }
  }

  reachable = @with_successors(parts, :all)
  related = @with_predecessors(reachable.keys(), :own)
  prove every id, replacement in @catalog.replacements {
    if @catalog.is_unambiguous(@serial) and @is_set(id) and @reaches(parts, replacement) {
      any swap in replacement.swaps { related.has(swap.part) }
    }
  } by {
    reaches_a_member(self, parts, reachable, related, id, replacement)
  }

  ids = @replacements_of(related.keys())
  prove every id, replacement in @catalog.replacements {
    if @catalog.is_unambiguous(@serial) and @is_set(id) and @reaches(parts, replacement) {
      ids.has(id)
    }
  }

  ids.keys().sorted()
}

fn Lineage.replacements_of(self, parts: [Text]) -> Set<Int> {
  claim every part in parts { @has_replacement(result, part) }

  var ids = Set<Int>()
  for at, part in parts {
    invariant every done in parts[..at] { @has_replacement(ids, done) }

    if @catalog.offer(part, @serial) is some(offer) { _ = ids.add(offer.replacement) }
  }

  ids
}

fn Lineage.set_of(self, replacement: Replacement) -> PartSet {
  claim if @catalog.is_unambiguous(@serial) { @describes(result, replacement) }

  var new_parts = Set<Text>()
  for at, swap in replacement.swaps {
    invariant if @catalog.is_unambiguous(@serial) {
      every part: Text {
        new_parts.has(part) == any done in replacement.swaps[..at] { @comes_of(done, part) }
      }
    }

    new_parts.add_all(@new_parts_of(swap))
  }

  old_parts = @with_predecessors(replacement.old_parts(), :own)
  proof follow_back(self, old_parts, :own)
  PartSet {
    replacement: replacement.id,
    members: replacement.old_parts(),
    old_parts,
    sources: @with_predecessors(new_parts.keys(), :all),
    new_parts,
  }
}

// Returns what the swap's part becomes, at any remove.
fn Lineage.new_parts_of(self, swap: Swap) -> Set<Text> {
  claim if @catalog.is_unambiguous(@serial) {
    every part: Text { result.has(part) == @comes_of(swap, part) }
  }

  own = swap.becomes.filter(next => not next.is_common).map(next => copy next.part)
  new_parts = @with_successors(own, :own)
  proof if @catalog.is_unambiguous(@serial) { follow_forward(self, new_parts, :own) }
  new_parts
}

// Whether the parts have all that takes this one's place, in any generation, apart from common
// parts. One of them isn't enough, since it may be there for another member's kit.
pub fn Lineage.has_kit(self, parts: Set<Text>, part: Str) -> Bool {
  kit = @successors(part, :own)

  // allow(may-not-terminate): the catalog has no circles, and limits how long a chain is.
  not kit.is_empty() and kit.all(next => parts.has(next) or @has_kit(parts, next))
}

pub fn Lineage.successors(self, part: Str, links: Links) -> List<Text> {
  claim every newer in result { @is_step(part, newer, links) }
  claim every newer: Text {
    if @catalog.is_unambiguous(@serial) and @is_step(part, newer, links) { result.has(newer) }
  }

  offer = @catalog.offer(part, @serial) else return []
  offer.becomes.filter(next => links is :all or not next.is_common).map(next => copy next.part)
}

fn Lineage.with_successors(self, parts: [Text], links: Links) -> Set<Text> {
  claim every part in parts { result.has(part) }
  claim if @catalog.is_unambiguous(@serial) { @has_successors(result, links) }
  claim every part in result {
    any first in parts { @becomes(first, part, links) }
  }

  var found = Set<Text>(), to_visit = copy parts
  prove every part in parts { @becomes(part, part, links) } by { becomes_itself(self, part, links) }
  while to_visit.pop() is some(part) {
    invariant every each in parts { found.has(each) or to_visit.has(each) }
    invariant every each: Text {
      if found.has(each) or to_visit.has(each) {
        any first in parts { @becomes(first, each, links) }
      }
    }

    invariant every older: Text {
      every newer: Text {
        if @catalog.is_unambiguous(@serial) and found.has(older) and @is_step(older, newer, links) {
          found.has(newer) or to_visit.has(newer)
        }
      }
    }

    prove every first: Text {
      every newer: Text {
        if @becomes(first, part, links) and @is_step(part, newer, links) {
          @becomes(first, newer, links)
        }
      }
    } by {
      becomes_next(self, first, part, newer, links)
    }

    if found.add(part) { to_visit.append(@successors(part, links)) }
  }

  found
}

fn Lineage.with_predecessors(self, parts: [Text], links: Links) -> Set<Text> {
  claim every part in parts { result.has(part) }
  claim @has_predecessors(result, links)

  var found = Set<Text>(), to_visit = copy parts
  while to_visit.pop() is some(part) {
    invariant every each in parts { found.has(each) or to_visit.has(each) }
    invariant every older: Text {
      every newer: Text {
        if found.has(newer) and @is_step(older, newer, links) {
          found.has(older) or to_visit.has(older)
        }
      }
    }

    if found.add(part) { to_visit.append(@predecessors(part, links)) }
  }

  found
}

fn Lineage.predecessors(self, part: Str, links: Links) -> List<Text> {
  claim every older: Text {
    if @is_step(older, part, links) { result.has(older) }
  }

  origins = @catalog.origins(part)
  prove every older: Text {
    if @is_step(older, part, links) {
      any origin in origins {
        origin.part == older
          and (links is :all or not origin.is_common)
          and @catalog.lists_machine(origin.replacement, @serial)
      }
    }
  }

  origins
    .filter(
      origin => (links is :all or not origin.is_common)
        and @catalog.fits(origin.replacement, @serial)
    )
    .map(origin => copy origin.part)
}
