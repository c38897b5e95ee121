// What has shipped so far, and which orders that leaves partway through a set.
import ./catalog { Catalog }
import ./line { Line }
import ./part_sets { PartSet }
import ./planner { Order }
import ./supply { Depot }

// An order, and the machine that it's for.
pub data Address { order_id: Int, serial: Int }

pub type Progress {
  by_order: Map<Int, Set<Text>> = Map(),
  by_machine: Map<Int, Set<Text>> = Map(),
  // For each machine, the ids of the sets that one of its orders is partway through.
  pub readonly partway_sets: Map<Int, Set<Int>> = Map(),
}

pub fn Progress.new() -> Progress { Progress {} }

pub fn Progress.note_sent(edit self, to: Address, part: Str) {
  _ = @by_order.get_or_insert(to.order_id, Set()).add(part)
  _ = @by_machine.get_or_insert(to.serial, Set()).add(part)
}

// Returns the sets of which this order has shipped an old part.
pub fn Progress.begun_sets(self, catalog: Catalog, to: Address) -> List<PartSet> {
  parts = @by_order.get(to.order_id) else return []
  part_sets.find(catalog, to.serial, parts.keys()).filter(set => parts.has_any(set.old_parts))
}

// An order is partway through a set that it has begun, for as long as it owes an old part of it.
pub fn Progress.note_owed(edit self, catalog: Catalog, to: Address, owed: [Text]) {
  for set in @begun_sets(catalog, to) {
    if owed.any(part => set.old_parts.has(part)) {
      _ = @partway_sets.get_or_insert(to.serial, Set()).add(set.replacement)
    }
  }
}

// Plans an order's open lines, and notes any set that the plan leaves it partway through.
pub fn Progress.plan(
  edit self,
  edit depot: Depot,
  to: Address,
  take lines: List<Line>,
) -> List<Line> {
  var order = Order {
    serial: to.serial,
    lines,
    sent_on_order: @by_order.get(to.order_id) else Set(),
    sent_to_machine: @by_machine.get(to.serial) else Set(),
    partway_sets: @partway_sets.get(to.serial) else Set(),
  }

  planner.allocate(edit depot, edit order)
  if not order.sent_on_order.is_empty() {
    @note_owed(depot.catalog, to, planner.planned_parts(order.lines))
  }

  order.lines
}
