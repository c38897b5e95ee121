// Terms for the claims on sets. They say what's old and new from the recorded replacements alone,
// and use none of the catalog's indexes or the code that finds the sets.
part of part_sets

pub spec fn Lineage.is_set(self, id: Int) -> Bool {
  @catalog.lists_machine(id, @serial)
    and @catalog.replacements.get(id) is some(replacement)
    and replacement.swaps.size > 1
}

// A replacement for this machine puts `newer` in the place of `older`.
pub spec fn Lineage.is_step(self, older: Str, newer: Str, links: Links) -> Bool {
  opaque
  any id, replacement in @catalog.replacements {
    @catalog.lists_machine(id, @serial) and any swap in replacement.swaps {
      swap.part == older and any next in swap.becomes {
        next.part == newer and (links is :all or not next.is_common)
      }
    }
  }
}

pub spec data Chain { parts: List<Text> }

pub spec fn Lineage.leads(self, chain: Chain, older: Str, newer: Str, links: Links) -> Bool {
  chain.parts.size > 0
    and chain.parts[0] == older
    and chain.parts[chain.parts.size - 1] == newer
    and every at in 1..chain.parts.size { @is_step(chain.parts[at - 1], chain.parts[at], links) }
}

// It takes any number of steps, or none.
pub spec fn Lineage.becomes(self, older: Str, newer: Str, links: Links) -> Bool {
  opaque
  any chain: Chain { @leads(chain, older, newer, links) }
}

pub spec fn Lineage.is_old(self, set: Replacement, part: Str) -> Bool {
  any swap in set.swaps { @becomes(part, swap.part, :own) }
}

pub spec fn Lineage.is_new(self, set: Replacement, part: Str) -> Bool {
  any swap in set.swaps { @comes_of(swap, part) }
}

pub spec fn Lineage.comes_of(self, swap: Swap, part: Str) -> Bool {
  any next in swap.becomes { not next.is_common and @becomes(next.part, part, :own) }
}

pub spec fn Lineage.has_old(self, set: Replacement, parts: Set<Text>) -> Bool {
  any part in parts { @is_old(set, part) }
}

pub spec fn Lineage.has_new(self, set: Replacement, parts: Set<Text>) -> Bool {
  any part in parts { @is_new(set, part) }
}

// The set has each of the replacement's old parts, and just its new ones.
pub spec fn Lineage.describes(self, set: PartSet, replacement: Replacement) -> Bool {
  set.replacement == replacement.id and every part: Text {
    (set.old_parts.has(part) or not @is_old(replacement, part))
      and set.new_parts.has(part) == @is_new(replacement, part)
  }
}

// One of the parts is old or new in the set, or may be replaced by one that is.
pub spec fn Lineage.reaches(self, parts: [Text], set: Replacement) -> Bool {
  opaque
  any first in parts {
    any part: Text {
      @becomes(first, part, :all) and (@is_old(set, part) or @is_new(set, part))
    }
  }
}

spec fn Lineage.has_replacement(self, ids: Set<Int>, part: Str) -> Bool {
  every id, replacement in @catalog.replacements {
    every swap in replacement.swaps {
      if @catalog.is_unambiguous(@serial) and @is_set(id) and swap.part == part { ids.has(id) }
    }
  }
}

spec fn Lineage.has_successors(self, parts: Set<Text>, links: Links) -> Bool {
  every older: Text {
    every newer: Text {
      if parts.has(older) and @is_step(older, newer, links) { parts.has(newer) }
    }
  }
}

spec fn Lineage.has_predecessors(self, parts: Set<Text>, links: Links) -> Bool {
  every older: Text {
    every newer: Text {
      if parts.has(newer) and @is_step(older, newer, links) { parts.has(older) }
    }
  }
}

// ## Lemmas

proof fn becomes_itself(lineage: Lineage, part: Text, links: Links) {
  claim lineage.becomes(part, part, links)

  prove lineage.leads(Chain { parts: [part] }, part, part, links)
}

proof fn becomes_next(lineage: Lineage, first: Text, older: Text, newer: Text, links: Links) {
  claim if lineage.becomes(first, older, links) and lineage.is_step(older, newer, links) {
    lineage.becomes(first, newer, links)
  }

  prove every chain: Chain {
    if lineage.leads(chain, first, older, links) and lineage.is_step(older, newer, links) {
      lineage.leads(Chain { parts: chain.parts + [newer] }, first, newer, links)
    }
  }
}

proof fn follow_forward(lineage: Lineage, parts: Set<Text>, links: Links) {
  require lineage.has_successors(parts, links)
  claim every older: Text {
    every newer: Text {
      if parts.has(older)
          and (lineage.becomes(older, newer, links) or lineage.becomes(older, newer, :own)) {
        parts.has(newer)
      }
    }
  }

  prove every older: Text {
    every newer: Text {
      if lineage.is_step(older, newer, :own) { lineage.is_step(older, newer, links) }
    }
  }

  prove every chain: Chain {
    every older: Text {
      every newer: Text {
        if parts.has(older)
            and (lineage.leads(chain, older, newer, links)
              or lineage.leads(chain, older, newer, :own)) {
          parts.has(newer)
        }
      }
    }
  } by {
    prove every at in 0..chain.parts.size { parts.has(chain.parts[at]) }
  }
}

proof fn follow_back(lineage: Lineage, parts: Set<Text>, links: Links) {
  require lineage.has_predecessors(parts, links)
  claim every older: Text {
    every newer: Text {
      if parts.has(newer) and lineage.becomes(older, newer, links) { parts.has(older) }
    }
  }
}

// An old part leads forward to one of the set's members, and a new part leads back to one.
proof fn reaches_a_member(
  lineage: Lineage,
  parts: [Text],
  reachable: Set<Text>,
  related: Set<Text>,
  id: Int,
  set: Replacement,
) {
  require lineage.is_set(id), lineage.catalog.replacements.get(id) == set
  require every part in parts { reachable.has(part) }, lineage.has_successors(reachable, :all)
  require every part in reachable { related.has(part) }, lineage.has_predecessors(related, :own)
  claim if lineage.reaches(parts, set) {
    any swap in set.swaps { related.has(swap.part) }
  }

  follow_forward(lineage, reachable, :all)
  follow_back(lineage, related, :own)
}
