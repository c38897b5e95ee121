// Keeps the stored plans up to date.
import sql { Row }
import server/db { Tx }
import ./access
import ./catalog { ListPrice }
import ./family
import ./line_rows { LineRow }
import ./planner { Order }
import ./supply { Depot, Listing }

data PartRow is Row { number: Text, price: ListPrice, stock: Size }
data OpenLine is Row { serial: Int, stored: LineRow }

// Plans every open line in these parts' families afresh, oldest order first. Call it at the end of
// any change to a part, a replacement or a line, since packers go by the stored plans.
pub fn replan(edit tx: Tx, parts: [Text]) {
  related = family.load(edit tx, parts)
  open = tx.all<OpenLine>("""
    select spare_order.serial, order_line.*
    from {access.all_lines()} join {access.all_orders()} on spare_order.id = order_line.order_id
    where order_line.is_open and order_line.part = any({related.parts})
    order by order_line.order_id, order_line.number
    """)

  if open.is_empty() { return }

  stocked = tx.all<PartRow>("select * from part where number = any({related.parts})")
  listings = Map.of(stocked, part => (part.number, Listing { price: part.price, free: part.stock }))
  var depot = Depot { catalog: related.catalog, listings }

  sent = load_sent(edit tx, Set.of(open.map(row => row.serial)).keys(), related.parts)
  for rows in open.chunks_by(row => row.stored.order_id) {
    var order = Order {
      serial: rows[0].serial,
      lines: rows.map(row => row.stored.line()),
      sent_on_order: sent.by_order.get(rows[0].stored.order_id) else Set(),
      sent_to_machine: sent.by_machine.get(rows[0].serial) else Set(),
    }

    planner.allocate(edit depot, edit order)
    for at, row in rows {
      tx.save(access.all_lines(), row.stored, LineRow(row.stored.order_id, order.lines[at]))
    }
  }
}

data SentRow is Row { serial: Int, order_id: Int, part: Text }
data Sent { by_order: Map<Int, Set<Text>> = Map(), by_machine: Map<Int, Set<Text>> = Map() }

// Returns which of these parts have ever shipped to these machines.
fn load_sent(edit tx: Tx, serials: [Int], parts: [Text]) -> Sent {
  rows = tx.all<SentRow>("""
    select distinct spare_order.serial, shipment_piece.order_id, shipment_piece.part
    from {access.all_orders()} join {access.all_shipment_pieces()} on shipment_piece.order_id = spare_order.id
    where spare_order.serial = any({serials}) and shipment_piece.part = any({parts})
    """)

  var sent = Sent {}
  for row in rows {
    _ = sent.by_order.get_or_insert(row.order_id, Set()).add(row.part)
    _ = sent.by_machine.get_or_insert(row.serial, Set()).add(row.part)
  }

  sent
}
