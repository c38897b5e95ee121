// Keeps the stored plans up to date.
import sql { Row }
import server/db { Tx }
import ./access
import ./catalog { ListPrice }
import ./family
import ./line_rows { LineRow }
import ./planner { Order }
import ./supply { Depot, Listing }

data PartRow is Row { number: Text, price: ListPrice, stock: Size }
data OpenLine is Row { serial: Int, stored: LineRow }

// Plans every open line in these parts' families afresh, oldest order first. Call it at the end of
// any change to a part, a replacement or a line, since packers go by the stored plans.
pub fn replan(edit tx: Tx, parts: [Text]) {
  related = family.load(edit tx, parts)
  open = tx.all<OpenLine>("""
    select spare_order.serial, order_line.*
    from {access.all_lines()} join {access.all_orders()} on spare_order.id = order_line.order_id
    where order_line.is_open and order_line.part = any({related.parts})
    order by order_line.order_id, order_line.number
    """)

  if open.is_empty() { return }

  stocked = tx.all<PartRow>("select * from part where number = any({related.parts})")
  listings = Map.of(stocked, part => (part.number, Listing { price: part.price, free: part.stock }))
  var depot = Depot { catalog: related.catalog, listings }

  for rows in open.chunks_by(row => row.stored.order_id) {
    var order = Order { serial: rows[0].serial, lines: rows.map(row => row.stored.line()) }
    planner.allocate(edit depot, edit order)
    for at, row in rows {
      tx.save(access.all_lines(), row.stored, LineRow(row.stored.order_id, order.lines[at]))
    }
  }
}
