// The routes by which sales engineers decide on higher prices.
import error
import json { Json }
import sql { Row }
import server/db { Page, Tx }
import server/http
import server/owned
import server/verbs { Verbs }
import ./access { Sales }
import ./backlog
import ./catalog { Money }
import ./line { Line, Verdict }
import ./line_rows { LineRow }
import ./order_view { LineView, OrderView }
import ./turns

pub fn add_routes(edit router: http.Router<Text>) {
  router.query("GET /approvals", list_approvals)
  router.change("POST /orders/:id/lines/:number/decision", decide)
}

data Request is Json { order_id: Int, line: LineView }

data PlanSize is Row { order_id: Int, number: Int, bytes: Int }

// A page ends early where an order's reply would.
fn list_approvals(sales: Sales, edit tx: Tx, paging: owned.Wanted<100>) -> Page<Request> {
  asking = sales.lines().where("needs_approval")
  sizes: sql.Rows<PlanSize> =
    "select order_id, number, octet_length(supply::text) as bytes from {asking}"
  var wanted = paging.page(), bytes = 0
  for at, size in tx.page<PlanSize>(sizes, "order_id, number", wanted).items {
    bytes += size.bytes
    if at > 0 and bytes > order_view.max_plan_bytes {
      wanted.limit = at
      break
    }
  }

  page = tx.page<LineRow>(asking, "order_id, number", wanted)
  items =
    page.items.map(row => Request { order_id: row.order_id, line: order_view.of_line(row.line()) })
  Page { items, next: page.next }
}

// It names the price, so that nobody approves one that has changed since they looked.
data Decision is Json { verdict: Verdict, unit_price: Money }

fn decide(sales: Sales, edit tx: Tx, id: Int, number: Int, decision: Decision) -> OrderView {
  claim if succeeds { backlog.is_up_to_date() }
  claim before backlog.replan(_, parts, _) {
    every Line.decide(line, _, _) returned _ { parts.has(line.ordered.part) }
  }

  turns.wait(edit tx)
  row = error.found(
    tx.one<LineRow>("select * from {sales.lines()} where order_id = {id} and number = {number}")
  )
  var decided = row.line()
  if not decided.decide(decision.verdict, decision.unit_price) {
    fail error.conflict("That isn't the price that this line asks for.", code: "price_not_asked")
  }

  tx.save(sales.lines(), row, LineRow(id, decided))
  tx.execute("""
    insert into {sales.decisions()} (order_id, line_number, verdict, unit_price, account_id)
    values ({id}, {number}, {decision.verdict}, {decision.unit_price}, {sales.account_id})
    """)

  backlog.replan(edit tx, [row.part])
  error.found(order_view.find(edit tx, sales.viewer(), id))
}
