// Keeps the stored plans up to date.
import sql { Row }
import server/db { Tx }
import ./access
import ./catalog { Catalog, ListPrice }
import ./family
import ./line_rows { LineRow }
import ./planner
import ./progress { Address, Progress }
import ./supply { Depot, Listing }

data PartRow is Row { number: Text, price: ListPrice, stock: Size }
data OpenOrder is Row { id: Int, serial: Int, line_count: Int }

fn OpenOrder.address(self) -> Address { Address { order_id: @id, serial: @serial } }

// Plans every open line in these parts' families afresh, oldest order first. Call it at the end of
// any change to a part, a replacement or a line, since packers go by the stored plans.
pub fn replan(edit tx: Tx, parts: [Text]) {
  related = family.load(edit tx, parts)
  orders = tx.all<OpenOrder>("""
    select spare_order.id, spare_order.serial, count(*) as line_count
    from {open_lines(related.parts)} join {access.all_orders()} on spare_order.id = order_line.order_id
    group by spare_order.id, spare_order.serial order by spare_order.id
    """)

  if orders.is_empty() { return }

  stocked = tx.all<PartRow>("select * from part where number = any({related.parts})")
  listings = Map.of(stocked, part => (part.number, Listing { price: part.price, free: part.stock }))
  depot = Depot { catalog: related.catalog, listings }
  var progress =
    load_progress(edit tx, Set.of(orders.map(order => order.serial)).keys(), related.parts)

  // An order that's partway through a set holds earlier orders too, so those are found first.
  begun = orders.filter(open => not progress.begun_sets(depot.catalog, open.address()).is_empty())
  for page in in_pages(begun) {
    for at, rows in load_lines(edit tx, page, related.parts).chunks_by(row => row.order_id) {
      owed = planner.owed_parts(rows.map(LineRow.line))
      progress.note_owed(depot.catalog, page[at].address(), owed)
    }
  }

  // Only its plan shows that a line owes an old part as a common piece of a kit. If that makes
  // another order partway, they're all planned again.
  loop {
    known = copy progress.partway_sets
    var left = copy depot
    for page in in_pages(orders) {
      for at, rows in load_lines(edit tx, page, related.parts).chunks_by(row => row.order_id) {
        replan_order(edit tx, edit left, page[at], rows, edit progress)
      }
    }

    if progress.partway_sets == known { break }
  }
}

// Renews the plans that an earlier release made by other rules, one family in each transaction.
pub fn replan_outdated() {
  while db.transaction(replan_one_outdated) {}
}

// Returns false if there's none left.
fn replan_one_outdated(edit tx: Tx) -> Bool {
  part = tx.one<Text>("select part from part_to_replan order by part limit 1") else return false
  related = family.load(edit tx, [part])
  tx.execute("delete from part_to_replan where part = any({related.parts})")
  replan(edit tx, [part])
  true
}

fn open_lines(parts: [Text]) -> sql.Rows<access.Lines> {
  access.all_lines().where("is_open and part = any({parts})").read_only()
}

fn load_lines(edit tx: Tx, orders: [OpenOrder], parts: [Text]) -> List<LineRow> {
  tx.all<LineRow>("""
    select * from {open_lines(parts)} where order_id = any({orders.map(order => order.id)})
    order by order_id, number
    """)
}

fn replan_order(
  edit tx: Tx,
  edit depot: Depot,
  open: OpenOrder,
  rows: [LineRow],
  edit progress: Progress,
) {
  lines = progress.plan(edit depot, open.address(), rows.map(LineRow.line))
  for at, row in rows {
    tx.save(access.all_lines(), row, LineRow(open.id, lines[at]))
  }
}

// Lines are loaded a page at a time, so that memory doesn't grow with the backlog.
const lines_per_page = 200

fn in_pages(orders: [OpenOrder]) -> List<[OpenOrder]> {
  var pages = List<[OpenOrder]>(), start = 0, line_count = 0
  for at, order in orders {
    line_count += order.line_count
    if line_count < lines_per_page and at + 1 < orders.size { continue }
    pages.push(orders[start..at + 1])
    start = at + 1
    line_count = 0
  }

  pages
}

data SentRow is Row { serial: Int, order_id: Int, part: Text }

// Returns which of these parts have ever shipped to these machines.
fn load_progress(edit tx: Tx, serials: [Int], parts: [Text]) -> Progress {
  rows = tx.all<SentRow>("""
    select distinct spare_order.serial, shipment_piece.order_id, shipment_piece.part
    from {access.all_orders()} join {access.all_shipment_pieces()} on shipment_piece.order_id = spare_order.id
    where spare_order.serial = any({serials}) and shipment_piece.part = any({parts})
    """)

  var progress = Progress()
  for row in rows {
    progress.note_sent(Address { order_id: row.order_id, serial: row.serial }, row.part)
  }

  progress
}
