// Finds the sets of parts that must be changed together on a machine. A set is a replacement with
// several swaps.
import ./catalog { Catalog, Replacement }

// `new_parts` are what this part becomes, at any remove.
pub data Member { part: Text, new_parts: Set<Text> }

// What's old or new goes by the part, so it doesn't matter under which number it was ordered. A
// member's predecessors are old too, and its successors' successors are new.
pub data PartSet {
  replacement: Int,
  members: List<Member>,
  old_parts: Set<Text>,
  new_parts: Set<Text>,
  // The new parts, and every part whose line could be supplied with one.
  sources: Set<Text>,
}

// Returns every set that has one of these parts, or anything that they may be replaced by.
pub fn find(catalog: Catalog, serial: Int, parts: [Text]) -> List<PartSet> {
  lineage = Lineage { catalog, serial }
  reachable = lineage.with_successors(parts, :all)

  var ids = Set<Int>()
  for part in lineage.with_predecessors(reachable.keys(), :own) {
    if catalog.offer(part, serial) is some(offer) { _ = ids.add(offer.replacement) }
  }

  var sets = List<PartSet>()
  for id in ids.keys().sorted() {
    replacement = catalog.replacement(id)
    if replacement.swaps.size > 1 { sets.push(lineage.set_of(replacement)) }
  }

  sets
}

// How the parts descend from each other on one machine.
data Lineage { catalog: read Catalog, serial: Int }

// Which successors to follow. A part's `own` leave out the common parts in its kit.
type Links = all | own

fn Lineage.set_of(self, replacement: Replacement) -> PartSet {
  members = replacement.old_parts().map(part => {
    Member { part, new_parts: @with_successors(@successors(part, :own), :own) }
  })

  var new_parts = Set<Text>()
  for member in members { new_parts.add_all(member.new_parts) }

  PartSet {
    replacement: replacement.id,
    members,
    old_parts: @with_predecessors(replacement.old_parts(), :own),
    sources: @with_predecessors(new_parts.keys(), :all),
    new_parts,
  }
}

fn Lineage.successors(self, part: Str, links: Links) -> List<Text> {
  offer = @catalog.offer(part, @serial) else return []
  offer.becomes.filter(next => links is :all or not next.is_common).map(next => copy next.part)
}

fn Lineage.with_successors(self, parts: [Text], links: Links) -> Set<Text> {
  closure(parts, part => @successors(part, links))
}

fn Lineage.with_predecessors(self, parts: [Text], links: Links) -> Set<Text> {
  closure(parts, part => @predecessors(part, links))
}

fn Lineage.predecessors(self, part: Str, links: Links) -> List<Text> {
  @catalog.origins(part)
    .filter(origin => links is :all or not origin.is_common)
    .filter(origin => @catalog.replacement(origin.replacement).fits(@serial))
    .map(origin => copy origin.part)
}

fn closure(parts: [Text], next: fn(Str) -> List<Text>) -> Set<Text> {
  var found = Set<Text>(), to_visit = copy parts
  while to_visit.pop() is some(part) {
    if found.add(part) { to_visit.append(next(part)) }
  }

  found
}
