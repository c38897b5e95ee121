// Keeps the stored plans up to date.
import sql { Row }
import server/db { Tx }
import ./access
import ./catalog { ListPrice }
import ./family
import ./line_rows { LineRow }
import ./planner { Order }
import ./supply { Depot, Listing }

data PartRow is Row { number: Text, price: ListPrice, stock: Size }
data OpenOrder is Row { id: Int, serial: Int, line_count: Int }

// Plans every open line in these parts' families afresh, oldest order first. Call it at the end of
// any change to a part, a replacement or a line, since packers go by the stored plans.
pub fn replan(edit tx: Tx, parts: [Text]) {
  related = family.load(edit tx, parts)
  open_lines = access.all_lines().where("is_open and part = any({related.parts})")
  orders = tx.all<OpenOrder>("""
    select spare_order.id, spare_order.serial, count(*) as line_count
    from {open_lines} join {access.all_orders()} on spare_order.id = order_line.order_id
    group by spare_order.id, spare_order.serial order by spare_order.id
    """)

  if orders.is_empty() { return }

  stocked = tx.all<PartRow>("select * from part where number = any({related.parts})")
  listings = Map.of(stocked, part => (part.number, Listing { price: part.price, free: part.stock }))
  var depot = Depot { catalog: related.catalog, listings }
  sent = load_sent(edit tx, Set.of(orders.map(order => order.serial)).keys(), related.parts)

  for page in in_pages(orders) {
    stored = tx.all<LineRow>("""
      select * from {open_lines} where order_id = any({page.map(order => order.id)})
      order by order_id, number
      """)

    for at, rows in stored.chunks_by(row => row.order_id) {
      replan_order(edit tx, edit depot, page[at], rows, sent)
    }
  }
}

fn replan_order(edit tx: Tx, edit depot: Depot, open: OpenOrder, rows: [LineRow], sent: Sent) {
  var order = Order {
    serial: open.serial,
    lines: rows.map(LineRow.line),
    sent_on_order: sent.by_order.get(open.id) else Set(),
    sent_to_machine: sent.by_machine.get(open.serial) else Set(),
  }

  planner.allocate(edit depot, edit order)
  for at, row in rows {
    tx.save(access.all_lines(), row, LineRow(open.id, order.lines[at]))
  }
}

// Lines are loaded a page at a time, so that memory doesn't grow with the backlog.
const lines_per_page = 200

fn in_pages(orders: [OpenOrder]) -> List<[OpenOrder]> {
  var pages = List<[OpenOrder]>(), start = 0, line_count = 0
  for at, order in orders {
    line_count += order.line_count
    if line_count < lines_per_page and at + 1 < orders.size { continue }
    pages.push(orders[start..at + 1])
    start = at + 1
    line_count = 0
  }

  pages
}

data SentRow is Row { serial: Int, order_id: Int, part: Text }
data Sent { by_order: Map<Int, Set<Text>> = Map(), by_machine: Map<Int, Set<Text>> = Map() }

// Returns which of these parts have ever shipped to these machines.
fn load_sent(edit tx: Tx, serials: [Int], parts: [Text]) -> Sent {
  rows = tx.all<SentRow>("""
    select distinct spare_order.serial, shipment_piece.order_id, shipment_piece.part
    from {access.all_orders()} join {access.all_shipment_pieces()} on shipment_piece.order_id = spare_order.id
    where spare_order.serial = any({serials}) and shipment_piece.part = any({parts})
    """)

  var sent = Sent {}
  for row in rows {
    _ = sent.by_order.get_or_insert(row.order_id, Set()).add(row.part)
    _ = sent.by_machine.get_or_insert(row.serial, Set()).add(row.part)
  }

  sent
}
