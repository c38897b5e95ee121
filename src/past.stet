// What a part counted as when it shipped, by the replacements that were in force then.
import ./catalog { Catalog }
import ./part_sets

// When a replacement was recorded, and when it was withdrawn.
pub data Period { from: Moment, until: Moment? = none }

fn Period.covers(self, at: Moment) -> Bool {
  @from <= at and not (@until is some(end) and end <= at)
}

// `ever` is the catalog as if nothing had been withdrawn.
pub type Past { catalog: read Catalog, periods: read Map<Int, Period>, ever: Catalog }

pub fn Past.new(catalog: Catalog, periods: Map<Int, Period>) -> Past {
  Past {
    catalog,
    periods,
    ever: Catalog(catalog.replacements.values() + catalog.withdrawn.values()),
  }
}

// Returns the ids of the catalog's sets in which this part was new when the machine was sent it, by
// a replacement that has since been withdrawn. The part then took the place of one of their new
// parts, or was new for one of their members in an earlier set. It doesn't matter how it was
// ordered.
pub fn Past.sets_sent_new(self, serial: Int, part: Str, shipped_at: Moment) -> List<Int> {
  var ids = List<Int>(), found = Set<Text>(), to_visit: List<Text> = [part]
  while to_visit.pop() is some(successor) {
    for origin in @ever.origins(successor) {
      if origin.is_common or not @was_in_force(origin.replacement, serial, shipped_at) { continue }
      if found.add(origin.part) { to_visit.push(origin.part) }
      if @catalog.replacements.has(origin.replacement) { continue }

      was_set = @ever.replacement(origin.replacement).swaps.size > 1
      for set in part_sets.find(@catalog, serial, [origin.part]) {
        if set.new_parts.has(origin.part) or (was_set and set.members.has(origin.part)) {
          ids.push(set.replacement)
        }
      }
    }
  }

  ids
}

fn Past.was_in_force(self, id: Int, serial: Int, at: Moment) -> Bool {
  @ever.fits(id, serial) and @periods[id].covers(at)
}

// Each moment at which the replacements in force changed, in order.
pub fn Past.changes(self) -> List<Moment> {
  periods = @periods.values()
  (periods.map(period => period.from) + periods.filter_map(period => period.until)).sorted()
}
