// What the builder sells, and which parts have been replaced by which.
import json { Json }

// It goes in a path as it is, so it starts with a letter or a digit, and has no slash.
pub type PartNumber = Text
  where is_part_number(it), "must be 1 to 40 letters, digits, dots, dashes or underscores"

fn is_part_number(text: Str) -> Bool {
  first = text.bytes.first() else return false
  text.size <= 40
    and (first.is_letter() or first.is_digit())
    and text.bytes.all(byte => byte.is_letter() or byte.is_digit() or byte is '.' | '-' | '_')
}

pub type Money = Decimal(2)
pub type ListPrice = Money where 0 <= it <= 10_000_000

// ## Replacements

const last_serial = 999_999_999_999_999
pub type Serial = Int where 0 <= it <= last_serial

// Both ends are included.
pub data SerialRange { from: Serial = 0, to: Serial = last_serial }
  where from <= to, "can't end before it starts"

pub SerialRange is Json

pub type PieceCount = Int where 1 <= it <= 1000

// A common part, such as a standard bolt, goes with old and new parts alike.
pub data Successor { part: Text, quantity: PieceCount = 1, is_common: Bool = false }
pub Successor is Json

// One of `part` is replaced by all of `becomes`.
pub data Swap { part: Text, becomes: List<Successor> }
pub Swap is Json

// If it has several swaps, their parts must be changed together.
pub data Replacement { id: Int, serials: List<SerialRange>, swaps: List<Swap> }

pub fn Replacement.fits(self, serial: Int) -> Bool {
  @serials.any(range => range.from <= serial <= range.to)
}

pub fn Replacement.old_parts(self) -> List<Text> { @swaps.map(swap => copy swap.part) }

pub fn Replacement.new_parts(self) -> List<Text> {
  @swaps.flat_map(swap => swap.becomes.map(successor => copy successor.part))
}

fn Replacement.shares_a_machine_with(self, other: Replacement) -> Bool {
  @serials.any(
    ours => other.serials.any(theirs => ours.from <= theirs.to and theirs.from <= ours.to)
  )
}

// ## The catalog

// In this replacement, `part` has the successor that was looked up.
pub data Origin { replacement: Int, part: Text, is_common: Bool }

// `replacements` are those in force. The `withdrawn` ones are in no index and are never offered,
// but a line may have shipped pieces by them.
pub type Catalog {
  pub readonly replacements: Map<Int, Replacement> = Map(),
  pub readonly withdrawn: Map<Int, Replacement> = Map(),
  ids_by_old_part: Map<Text, List<Int>> = Map(),
  origins_by_new_part: Map<Text, List<Origin>> = Map(),
}
  // The indexes leave nothing out.
  claim every id, replacement in @replacements {
    replacement.id == id and every swap in replacement.swaps {
      is_listed(@ids_by_old_part, swap.part, id) and has_origins(@origins_by_new_part, id, swap)
    }
  }

spec fn is_listed(index: Map<Text, List<Int>>, part: Str, id: Int) -> Bool {
  index.get(part) is some(ids) and ids.has(id)
}

spec fn has_origin(index: Map<Text, List<Origin>>, part: Str, origin: Origin) -> Bool {
  index.get(part) is some(origins) and origins.has(origin)
}

spec fn keeps_origins(now: Map<Text, List<Origin>>, before: Map<Text, List<Origin>>) -> Bool {
  every part: Text {
    every origin: Origin {
      if has_origin(before, part, origin) { has_origin(now, part, origin) }
    }
  }
}

spec fn has_origins(index: Map<Text, List<Origin>>, id: Int, swap: Swap) -> Bool {
  every next in swap.becomes {
    has_origin(index, next.part, Origin {
      replacement: id,
      part: swap.part,
      is_common: next.is_common,
    })
  }
}

pub fn Catalog.new(replacements: [Replacement], withdrawn: [Replacement] = []) -> Catalog {
  var catalog = Catalog { withdrawn: Map.of(withdrawn, each => (each.id, each)) }
  for replacement in replacements { catalog.add(replacement) }
  catalog
}

fn Catalog.add(edit self, replacement: Replacement) {
  claim every id: Int {
    @replacements.get(id)
      == if id == replacement.id { some(replacement) } else { (old @replacements).get(id) }
  }

  @replacements[replacement.id] = replacement
  index_old_parts(edit @ids_by_old_part, replacement)
  for at, swap in replacement.swaps {
    invariant keeps_origins(@origins_by_new_part, old @origins_by_new_part)
    invariant every done in replacement.swaps[..at] {
      has_origins(@origins_by_new_part, replacement.id, done)
    }

    index_origins(edit @origins_by_new_part, replacement.id, swap)
  }
}

fn index_old_parts(edit index: Map<Text, List<Int>>, replacement: Replacement) {
  claim every part: Text {
    every id: Int {
      if is_listed(old index, part, id) { is_listed(index, part, id) }
    }
  }

  claim every swap in replacement.swaps { is_listed(index, swap.part, replacement.id) }

  for swap in replacement.swaps { index.get_or_insert(swap.part, []).push(replacement.id) }
}

fn index_origins(edit index: Map<Text, List<Origin>>, id: Int, swap: Swap) {
  claim keeps_origins(index, old index)
  claim has_origins(index, id, swap)

  for successor in swap.becomes {
    origin = Origin { replacement: id, part: swap.part, is_common: successor.is_common }
    index.get_or_insert(successor.part, []).push(origin)
  }
}

pub fn Catalog.replacement(self, id: Int) -> read Replacement {
  @replacements.get(id) else panic("only the catalog's own ids are indexed")
}

// It may have been withdrawn.
pub fn Catalog.recorded(self, id: Int) -> read Replacement {
  @withdrawn.get(id) else @replacement(id)
}

// What the replacement makes of this part, even if it has been withdrawn.
pub fn Catalog.kit(self, id: Int, part: Str) -> [Successor]? {
  for swap in @recorded(id).swaps {
    if swap.part == part { return swap.becomes }
  }

  none
}

fn Catalog.ids_replacing(self, part: Str) -> [Int] { @ids_by_old_part.get(part) else [] }

pub fn Catalog.origins(self, part: Str) -> [Origin] { @origins_by_new_part.get(part) else [] }

// The engineer listed this machine's serial number for the replacement, and hasn't withdrawn it.
pub spec fn Catalog.lists_machine(self, id: Int, serial: Int) -> Bool {
  @replacements.get(id) is some(replacement)
    and any range in replacement.serials { range.from <= serial and serial <= range.to }
}

// It's false if the replacement isn't in force, as when it has been withdrawn.
pub fn Catalog.fits(self, id: Int, serial: Int) -> Bool {
  claim result == @lists_machine(id, serial)

  @replacements.get(id) is some(replacement) and replacement.fits(serial)
}

pub data Offer { replacement: Int, becomes: [Successor] }

// The offer is one of a replacement's swaps, for this part, and it's for this machine.
pub spec fn Catalog.has_offer(self, offer: Offer, part: Str, serial: Int) -> Bool {
  @lists_machine(offer.replacement, serial)
    and @replacements.get(offer.replacement) is some(replacement)
    and any swap in replacement.swaps { swap.part == part and swap.becomes == offer.becomes }
}

spec fn Catalog.replaces(self, id: Int, part: Str, serial: Int) -> Bool {
  @lists_machine(id, serial)
    and @replacements.get(id) is some(replacement)
    and any swap in replacement.swaps { swap.part == part }
}

// No part has two replacements on this machine.
pub spec fn Catalog.is_unambiguous(self, serial: Int) -> Bool {
  every id, ours in @replacements {
    every other_id, theirs in @replacements {
      if @lists_machine(id, serial) and @lists_machine(other_id, serial) {
        every swap in ours.swaps {
          every other in theirs.swaps {
            if swap.part == other.part { id == other_id and swap == other }
          }
        }
      }
    }
  }
}

// Returns what replaces this part on this machine. At most one replacement does, since `record`
// refuses a second.
pub fn Catalog.offer(self, part: Str, serial: Int) -> Offer? {
  claim if result is some(offer) { @has_offer(offer, part, serial) }
  claim every id, replacement in @replacements {
    every swap in replacement.swaps {
      if @is_unambiguous(serial) and @lists_machine(id, serial) and swap.part == part {
        result is some(offer) and offer.replacement == id and offer.becomes == swap.becomes
      }
    }
  }

  ids = @ids_replacing(part)
  for at, id in ids {
    invariant every done in ids[..at] { not @replaces(done, part, serial) }

    replacement = @replacement(id)
    if not replacement.fits(serial) { continue }
    for swap in replacement.swaps {
      if swap.part == part { return Offer { replacement: id, becomes: swap.becomes } }
    }
  }

  none
}

// ## Recording a replacement

// Kits of kits multiply, so these limit what one ordered unit can turn into.
pub const max_entries = 100
pub const max_pieces = 100_000

pub type Refusal = overlaps(Int) | circular | too_large

pub fn Catalog.record(edit self, new: Replacement) {
  claim every serial: Int {
    if (old self).is_unambiguous(serial) and every swap in new.swaps {
      every other in new.swaps {
        if swap.part == other.part { swap == other }
      }
    } {
      @is_unambiguous(serial)
    }
  }

  if @overlap(new) is some(id) { fail Refusal.overlaps(id) }
  if @leads_back_to(new) { fail Refusal.circular }

  var extended = self, known = Map<Text, Expansion>()
  extended.add(new)
  for part, _ in extended.ids_by_old_part {
    expansion = extended.largest_expansion(part, edit known)
    if expansion.entries > max_entries or expansion.pieces > max_pieces { fail Refusal.too_large }
  }

  self = extended
}

// Returns a replacement that has one of the same old parts on one of the same machines.
fn Catalog.overlap(self, new: Replacement) -> Int? {
  claim if result is none {
    every swap in new.swaps {
      every id: Int {
        every serial: Int {
          not (@replaces(id, swap.part, serial)
            and any range in new.serials { range.from <= serial <= range.to })
        }
      }
    }
  }

  for swap in new.swaps {
    for id in @ids_replacing(swap.part) {
      if @replacement(id).shares_a_machine_with(new) { return id }
    }
  }

  none
}

// Follows whole replacements and not single swaps, so that no part is both old and new in a set.
fn Catalog.leads_back_to(self, new: Replacement) -> Bool {
  old_parts = new.old_parts()
  var to_visit = new.new_parts(), followed = Set<Int>()
  while to_visit.pop() is some(part) {
    if old_parts.has(part) { return true }
    for id in @ids_replacing(part) {
      if followed.add(id) { to_visit.append(@replacement(id).new_parts()) }
    }
  }

  false
}

// `entries` counts a part and each of its successors at every level, and `pieces` what's packed.
data Expansion { entries: Int, pieces: Int }

fn Catalog.largest_expansion(self, part: Str, edit known: Map<Text, Expansion>) -> Expansion {
  if known.get(part) is some(expansion) { return expansion }

  var largest = Expansion { entries: 1, pieces: 1 }
  for id in @ids_replacing(part) {
    var entries = 1, pieces = 0
    for swap in @replacement(id).swaps {
      if swap.part != part { continue }
      for successor in swap.becomes {
        // allow(may-not-terminate): the catalog has no circles, and limits how long a chain is.
        inner = @largest_expansion(successor.part, edit known)
        entries += inner.entries
        pieces += inner.pieces * successor.quantity
      }
    }

    largest = Expansion {
      entries: max(largest.entries, entries),
      pieces: max(largest.pieces, pieces),
    }
  }

  known[part] = largest
  largest
}
