// What has shipped so far, and which orders that leaves partway through a set.
import ./catalog { Catalog }
import ./line { Line, is_awaited, ready_on }
import ./part_sets { Lineage, PartSet }
import ./planner { Order }
import ./supply { Depot }

// An order, and the machine that it's for.
pub data Address { order_id: Int, serial: Int }

pub type Progress {
  by_order: Map<Int, Set<Text>> = Map(),
  by_machine: Map<Int, Set<Text>> = Map(),
  // For each machine, the ids of the sets that `note_sent_new` was given.
  sets_sent_new: Map<Int, Set<Int>> = Map(),
  // For each machine, the ids of the sets that one of its orders is partway through.
  pub readonly partway_sets: Map<Int, Set<Int>> = Map(),
}

pub fn Progress.new() -> Progress { Progress {} }

pub fn Progress.note_sent(edit self, to: Address, part: Str) {
  _ = @by_order.get_or_insert(to.order_id, Set()).add(part)
  _ = @by_machine.get_or_insert(to.serial, Set()).add(part)
}

// For the sets that the catalog alone no longer shows the machine to have a new part of.
pub fn Progress.note_sent_new(edit self, serial: Int, sets: [Int]) {
  @sets_sent_new.get_or_insert(serial, Set()).extend(sets)
}

// Returns the sets of which this order has shipped an old part.
pub fn Progress.sets_sent_old(self, catalog: Catalog, to: Address) -> List<PartSet> {
  claim every id, replacement in catalog.replacements {
    if @has_sent_old(catalog, to, id) {
      any set in result {
        Lineage { catalog, serial: to.serial }.describes(set, replacement)
      }
    }
  }

  parts = @by_order.get(to.order_id) else return []
  part_sets.around(catalog, to.serial, parts).filter(set => parts.has_any(set.old_parts))
}

// An order that has sent an old part of a set is partway through it, for as long as it owes one.
pub fn Progress.note_owed(edit self, catalog: Catalog, to: Address, owed: [Text]) {
  claim every id, replacement in catalog.replacements {
    if (old self).has_sent_old(catalog, to, id) and any part in owed {
      Lineage { catalog, serial: to.serial }.is_old(replacement, part)
    } {
      @is_partway(to.serial, id)
    }
  }

  claim every serial: Int {
    every id: Int {
      if (old self).is_partway(serial, id) { @is_partway(serial, id) }
    }
  }

  sets = @sets_sent_old(catalog, to)
  for at, set in sets {
    invariant every serial: Int {
      every id: Int {
        if (old self).is_partway(serial, id) { @is_partway(serial, id) }
      }
    }

    invariant every done in sets[..at] {
      if any part in owed { done.old_parts.has(part) } { @is_partway(to.serial, done.replacement) }
    }

    if owed.any(part => set.old_parts.has(part)) {
      _ = @partway_sets.get_or_insert(to.serial, Set()).add(set.replacement)
    }
  }
}

// Plans an order's open lines, and notes any set that the plan leaves it partway through.
pub fn Progress.plan(
  edit self,
  edit depot: Depot,
  to: Address,
  take lines: List<Line>,
) -> List<Line> {
  claim every part: Text {
    depot.free(part) == (old depot).free(part) - ready_on(result, part)
  }

  claim every part: Text {
    if is_awaited(result, part) { depot.free(part) == 0 }
  }

  var order = Order {
    serial: to.serial,
    lines,
    sent_on_order: @by_order.get(to.order_id) else Set(),
    sent_to_machine: @by_machine.get(to.serial) else Set(),
    partway_sets: @partway_sets.get(to.serial) else Set(),
    sets_sent_new: @sets_sent_new.get(to.serial) else Set(),
  }

  planner.allocate(edit depot, edit order)
  if not order.sent_on_order.is_empty() {
    @note_owed(depot.catalog, to, planner.planned_parts(order.lines))
  }

  order.lines
}

// ## Terms for the claims

pub spec fn Progress.has_sent_old(self, catalog: Catalog, to: Address, id: Int) -> Bool {
  lineage = Lineage { catalog, serial: to.serial }
  catalog.is_unambiguous(to.serial)
    and lineage.is_set(id)
    and catalog.replacements.get(id) is some(replacement)
    and @by_order.get(to.order_id) is some(sent)
    and lineage.has_old(replacement, sent)
}

spec fn Progress.is_partway(self, serial: Int, id: Int) -> Bool {
  @partway_sets.get(serial) is some(ids) and ids.has(id)
}
