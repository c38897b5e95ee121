// What the builder sells, and which parts have been replaced by which.
import json { Json }

// It goes in a path as it is, so it starts with a letter or a digit, and has no slash.
pub type PartNumber = Text
  where is_part_number(it), "must be 1 to 40 letters, digits, dots, dashes or underscores"

fn is_part_number(text: Str) -> Bool {
  first = text.bytes.first() else return false
  text.size <= 40
    and (first.is_letter() or first.is_digit())
    and text.bytes.all(byte => byte.is_letter() or byte.is_digit() or byte is '.' | '-' | '_')
}

pub type Money = Decimal(2)
pub type ListPrice = Money where 0 <= it <= 10_000_000

// ## Replacements

const last_serial = 999_999_999_999_999
pub type Serial = Int where 0 <= it <= last_serial

// Both ends are included.
pub data SerialRange { from: Serial = 0, to: Serial = last_serial }
  where from <= to, "can't end before it starts"

pub SerialRange is Json

pub type PieceCount = Int where 1 <= it <= 1000

// A common part, such as a standard bolt, goes with old and new parts alike.
pub data Successor { part: Text, quantity: PieceCount = 1, is_common: Bool = false }
pub Successor is Json

// One of `part` is replaced by all of `becomes`.
pub data Swap { part: Text, becomes: List<Successor> }
pub Swap is Json

// If it has several swaps, their parts must be changed together.
pub data Replacement { id: Int, serials: List<SerialRange>, swaps: List<Swap> }

pub fn Replacement.fits(self, serial: Int) -> Bool {
  @serials.any(range => range.from <= serial <= range.to)
}

pub fn Replacement.old_parts(self) -> List<Text> { @swaps.map(swap => copy swap.part) }

pub fn Replacement.new_parts(self) -> List<Text> {
  @swaps.flat_map(swap => swap.becomes.map(successor => copy successor.part))
}

fn Replacement.shares_a_machine_with(self, other: Replacement) -> Bool {
  @serials.any(
    ours => other.serials.any(theirs => ours.from <= theirs.to and theirs.from <= ours.to)
  )
}

// ## The catalog

// In this replacement, `part` has the successor that was looked up.
pub data Origin { replacement: Int, part: Text, is_common: Bool }

pub type Catalog {
  pub readonly replacements: Map<Int, Replacement> = Map(),
  ids_by_old_part: Map<Text, List<Int>> = Map(),
  origins_by_new_part: Map<Text, List<Origin>> = Map(),
}

pub fn Catalog.new(replacements: [Replacement]) -> Catalog {
  var catalog = Catalog {}
  for replacement in replacements { catalog.add(replacement) }
  catalog
}

fn Catalog.add(edit self, replacement: Replacement) {
  @replacements[replacement.id] = replacement
  for swap in replacement.swaps {
    @ids_by_old_part.get_or_insert(swap.part, []).push(replacement.id)
    for successor in swap.becomes {
      origin = Origin {
        replacement: replacement.id,
        part: swap.part,
        is_common: successor.is_common,
      }

      @origins_by_new_part.get_or_insert(successor.part, []).push(origin)
    }
  }
}

pub fn Catalog.replacement(self, id: Int) -> read Replacement {
  @replacements.get(id) else panic("only the catalog's own ids are indexed")
}

fn Catalog.ids_replacing(self, part: Str) -> [Int] { @ids_by_old_part.get(part) else [] }

pub fn Catalog.origins(self, part: Str) -> [Origin] { @origins_by_new_part.get(part) else [] }

// The engineer listed this machine's serial number for the replacement, and hasn't withdrawn it.
pub spec fn Catalog.lists_machine(self, id: Int, serial: Int) -> Bool {
  @replacements.get(id) is some(replacement)
    and any range in replacement.serials { range.from <= serial and serial <= range.to }
}

// It's false if the replacement isn't in the catalog, as when it has been withdrawn.
pub fn Catalog.fits(self, id: Int, serial: Int) -> Bool {
  claim result == @lists_machine(id, serial)

  @replacements.get(id) is some(replacement) and replacement.fits(serial)
}

pub data Offer { replacement: Int, becomes: [Successor] }

// The offer is one of a replacement's swaps, for this part, and it's for this machine.
pub spec fn Catalog.has_offer(self, offer: Offer, part: Str, serial: Int) -> Bool {
  @lists_machine(offer.replacement, serial)
    and @replacements.get(offer.replacement) is some(replacement)
    and any swap in replacement.swaps { swap.part == part and swap.becomes == offer.becomes }
}

// Returns what replaces this part on this machine. At most one replacement does, since `record`
// refuses a second.
pub fn Catalog.offer(self, part: Str, serial: Int) -> Offer? {
  claim if result is some(offer) { @has_offer(offer, part, serial) }

  for id in @ids_replacing(part) {
    replacement = @replacement(id)
    if not replacement.fits(serial) { continue }
    for swap in replacement.swaps {
      if swap.part == part { return Offer { replacement: id, becomes: swap.becomes } }
    }
  }

  none
}

// ## Recording a replacement

// Kits of kits multiply, so these limit what one ordered unit can turn into.
pub const max_entries = 100
pub const max_pieces = 100_000

pub type Refusal = overlaps(Int) | circular | too_large

pub fn Catalog.record(edit self, new: Replacement) {
  for part in new.old_parts() {
    for id in @ids_replacing(part) {
      if @replacement(id).shares_a_machine_with(new) { fail Refusal.overlaps(id) }
    }
  }

  if @leads_back_to(new) { fail Refusal.circular }

  var extended = self, known = Map<Text, Expansion>()
  extended.add(new)
  for part, _ in extended.ids_by_old_part {
    expansion = extended.largest_expansion(part, edit known)
    if expansion.entries > max_entries or expansion.pieces > max_pieces { fail Refusal.too_large }
  }

  self = extended
}

// Follows whole replacements and not single swaps, so that no part is both old and new in a set.
fn Catalog.leads_back_to(self, new: Replacement) -> Bool {
  old_parts = new.old_parts()
  var to_visit = new.new_parts(), followed = Set<Int>()
  while to_visit.pop() is some(part) {
    if old_parts.has(part) { return true }
    for id in @ids_replacing(part) {
      if followed.add(id) { to_visit.append(@replacement(id).new_parts()) }
    }
  }

  false
}

// `entries` counts a part and each of its successors at every level, and `pieces` what's packed.
data Expansion { entries: Int, pieces: Int }

fn Catalog.largest_expansion(self, part: Str, edit known: Map<Text, Expansion>) -> Expansion {
  if known.get(part) is some(expansion) { return expansion }

  var largest = Expansion { entries: 1, pieces: 1 }
  for id in @ids_replacing(part) {
    var entries = 1, pieces = 0
    for swap in @replacement(id).swaps {
      if swap.part != part { continue }
      for successor in swap.becomes {
        // allow(may-not-terminate): the catalog has no circles, and limits how long a chain is.
        inner = @largest_expansion(successor.part, edit known)
        entries += inner.entries
        pieces += inner.pieces * successor.quantity
      }
    }

    largest = Expansion {
      entries: max(largest.entries, entries),
      pieces: max(largest.pieces, pieces),
    }
  }

  known[part] = largest
  largest
}
