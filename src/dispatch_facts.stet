// Gathers the facts by which the last check judges a shipment.
import sql { Row }
import server/db { Tx }
import ./access
import ./dispatch { Dispatch, OtherOrder }
import ./family
import ./line { Line }
import ./needs
import ./progress { Address }
import ./shipping_history

data OwedRow is Row { order_id: Int, part: Text }

// The lines are those of one order that are about to ship.
pub fn load(edit tx: Tx, to: Address, take lines: List<Line>) -> Dispatch {
  claim if succeeds { result.serial == to.serial and result.lines == old lines }

  related = family.load(edit tx, lines.map(line => copy line.ordered.part))
  var sent_on_order = Set<Text>(), others = Map<Int, OtherOrder>()
  for row in shipping_history.load_sent(edit tx, [to.serial], related.parts) {
    if row.order_id == to.order_id {
      _ = sent_on_order.add(row.part)
    } else {
      _ = others.get_or_insert(row.order_id, OtherOrder { sent: Set(), owed: Set() }).sent
        .add(row.part)
    }
  }

  // Postgres picks the parts out of the plans, which may be too many to load. An owed piece with
  // more than the sure steps may no longer be needed, so it counts only if it's planned.
  for row in tx.all<OwedRow>("""
    select distinct order_line.order_id, piece.part
    from {access.all_open_lines(related.parts)}, jsonb_array_elements_text(
      jsonb_path_query_array(order_line.supply, '$.batches[*].owed[*] ? (@.via.size() <= $sure_steps).part',
          jsonb_build_object('sure_steps', {needs.sure_steps}::bigint))
        || jsonb_path_query_array(order_line.supply, '$.batches[*].ready[*].part')
        || jsonb_path_query_array(order_line.supply, '$.batches[*].waiting[*].part')) as piece (part)
    where order_line.order_id = any({others.keys()})
    """) {
    _ = others[row.order_id].owed.add(row.part)
  }

  sent_new = shipping_history.load_sets_sent_new(edit tx, [to.serial], related)
  Dispatch {
    catalog: related.catalog,
    serial: to.serial,
    lines,
    sent_on_order,
    other_orders: others.values(),
    sets_sent_new: Set.of(sent_new.get(to.serial) else []),
  }
}
