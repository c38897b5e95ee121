// Keeps the stored plans up to date.
import error
import sql { Row }
import server/db { Tx }
import ./access
import ./catalog { ListPrice }
import ./family
import ./line
import ./line_rows { LineRow }
import ./progress { Address }
import ./queue { Queue, Round }
import ./shipping_history
import ./supply { Depot, Listing }
import ./turns

data PartRow is Row { number: Text, price: ListPrice, stock: Size }
data OpenOrder is Row { id: Int, serial: Int, line_count: Int }

fn OpenOrder.address(self) -> Address { Address { order_id: @id, serial: @serial } }

// Plans every open line in these parts' families afresh. Call it at the end of any change to a
// part, a replacement or a line, since packers go by the stored plans.
pub fn replan(edit tx: Tx, parts: [Text], time_limit: Duration = turns.planning_limit) {
  start_time = Clock.monotonic()
  related = family.load(edit tx, parts)
  orders = tx.all<OpenOrder>("""
    select spare_order.id, spare_order.serial, count(*) as line_count
    from {access.all_open_lines(related.parts)} join {access.all_orders()} on spare_order.id = order_line.order_id
    group by spare_order.id, spare_order.serial order by spare_order.id
    """)

  if orders.is_empty() { return }

  stocked = tx.all<PartRow>("select * from part where number = any({related.parts})")
  listings = Map.of(stocked, part => (part.number, Listing { price: part.price, free: part.stock }))
  depot = Depot { catalog: related.catalog, listings }
  progress = shipping_history.load_progress(
    edit tx,
    Set.of(orders.map(order => order.serial)).keys(),
    related,
  )
  with_old_sent =
    orders.filter(open => not progress.sets_sent_old(depot.catalog, open.address()).is_empty())

  var queue = Queue(depot, progress)
  for page in in_pages(with_old_sent) {
    for at, rows in load_lines(edit tx, page, related.parts).chunks_by(row => row.order_id) {
      queue.look_ahead(page[at].address(), rows.map(LineRow.line))
    }
  }

  queue.settle(round => {
    for page in in_pages(orders) {
      if Clock.monotonic() - start_time > time_limit {
        fail error.new(
          503,
          "planning took over {time_limit}, and other changes have to have their turn",
        )
      }

      for at, rows in load_lines(edit tx, page, related.parts).chunks_by(row => row.order_id) {
        replan_order(edit tx, edit round, page[at], rows)
      }
    }
  })
}

// The latest `replan` was for this part, among others.
pub spec fn has_renewed(part: Str) -> Bool {
  last replan(_, parts, _) returned _ and parts.has(part)
}

// The plans were renewed, and nothing has been written since.
pub spec fn is_up_to_date() -> Bool {
  replan returned _ and after replan(_, _, _) returned _ { db.Db.write never called }
}

// Renews the plans that an earlier release made by other rules, one family in each transaction.
pub fn replan_outdated() {
  while db.transaction(replan_one_outdated) {}
}

// Returns false if there's none left.
fn replan_one_outdated(edit tx: Tx) -> Bool {
  turns.wait(edit tx)
  part = tx.one<Text>("select part from part_to_replan order by part limit 1") else return false
  related = family.load(edit tx, [part])
  tx.execute("delete from part_to_replan where part = any({related.parts})")
  replan(edit tx, [part], time_limit: forever)
  true
}

fn load_lines(edit tx: Tx, orders: [OpenOrder], parts: [Text]) -> List<LineRow> {
  tx.all<LineRow>("""
    select * from {access.all_open_lines(parts)} where order_id = any({orders.map(order => order.id)})
    order by order_id, number
    """)
}

fn replan_order(edit tx: Tx, edit round: Round, open: OpenOrder, rows: [LineRow]) {
  lines = round.plan(open.address(), rows.map(LineRow.line))
  for at, row in rows {
    tx.save(access.all_lines(), row, LineRow(open.id, lines[at]))
  }
}

// Lines are loaded a page at a time, so that memory doesn't grow with the backlog.
const lines_per_page = 200

fn in_pages(orders: [OpenOrder]) -> List<[OpenOrder]> {
  var pages = List<[OpenOrder]>(), start = 0, line_count = 0
  for at, order in orders {
    line_count += order.line_count
    if line_count < lines_per_page and at + 1 < orders.size { continue }
    pages.push(orders[start..at + 1])
    start = at + 1
    line_count = 0
  }

  pages
}
