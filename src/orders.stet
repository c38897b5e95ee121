// The routes for placing and following orders.
import error
import json { Json }
import sql { Row }
import system
import server/db { Page, Tx }
import server/http { Created }
import server/owned
import server/row
import server/verbs { Verbs }
import ./access { Buyer, Viewer }
import ./backlog
import ./catalog { ListPrice, PartNumber, Serial }
import ./line { Line, Ordered, Quantity, TooManyUnits }
import ./line_rows { LineRow }
import ./order_view { Heading, OrderView }
import ./piece { Count }
import ./turns

pub fn add_routes(edit router: http.Router<Text>) {
  router.read("GET /orders", list_orders)
  router.change("POST /orders", place)
  router.change("POST /orders/:id/lines", add_lines)

  // A reply has at least one line, and a cancel may have made that larger than other changes could.
  router.with(http.Options { memory: 1 << 30, cpu: 20s }, group => {
    group.query("GET /orders/:id", show_part_of_order)
  })

  // A cancel has to go through, however large the plans have grown, and it can make others larger.
  // Changes take turns, so only one has this much at a time.
  router.with(http.Options { memory: system.no_limit, cpu: turns.longest_pause }, group => {
    group.change("POST /orders/:id/lines/:number/cancel", cancel_line)
  })
}

type Having = open_lines | ready_pieces
data Filter is http.Query { having: Having? = none }

fn list_orders(viewer: Viewer, filter: Filter, paging: owned.Wanted<100>) -> Page<Heading> {
  var rows = viewer.orders()
  if filter.having is some(having) {
    lines = viewer.lines().where(match having {
      :open_lines => "is_open"
      :ready_pieces => "has_ready"
    })

    rows = rows.where("id in (select order_line.order_id from {lines})")
  }

  db.page<Heading>(rows, "id", paging.page())
}

// The reply starts after the line that has this number.
data LineCursor is http.Query { after: Size = 0 }

fn show_part_of_order(viewer: Viewer, edit tx: Tx, id: Int, cursor: LineCursor) -> OrderView {
  error.found(order_view.find(edit tx, viewer, id, cursor.after))
}

fn show_order(viewer: Viewer, edit tx: Tx, id: Int) -> OrderView {
  error.found(order_view.find(edit tx, viewer, id))
}

const max_lines = 200
const max_open_lines_per_customer = 5000

data NewLine is Json { part: PartNumber, quantity: Quantity }
type NewLines = List<NewLine> where 1 <= it.size <= max_lines, "must have 1 to 200 lines"
type Reference = Text where it.char_count() <= 100
data NewOrder is Json { serial: Serial, reference: Reference = "", lines: NewLines }

fn place(buyer: Buyer, edit tx: Tx, new: NewOrder) -> Created<OrderView> {
  claim if succeeds { backlog.is_up_to_date() }

  turns.wait(edit tx)
  customer_id = tx.one<Int>(
    "select customer_id from {buyer.viewer.machines()} where serial = {new.serial}"
  ) else fail error.not_found("There's no such machine.")

  heading = row.required(tx.execute_one<Heading>("""
    insert into {buyer.orders()} (serial, customer_id, reference)
    values ({new.serial}, {customer_id}, {new.reference}) returning *
    """))

  append_lines(edit tx, buyer, heading, new.lines, first_number: 1)
  Created(show_order(buyer.viewer, edit tx, heading.id))
}

data MoreLines is Json { lines: NewLines }

// This is how a customer completes a set, without losing the first lines' prices.
fn add_lines(buyer: Buyer, edit tx: Tx, id: Int, more: MoreLines) -> Created<OrderView> {
  turns.wait(edit tx)
  heading = error.found(tx.find<Heading>(buyer.orders(), id))
  open_flags = tx.all<Bool>("select is_open from {buyer.lines()} where order_id = {id}")
  if not open_flags.has(true) {
    fail error.conflict("The order has no open line.", code: "closed")
  }

  if open_flags.size + more.lines.size > max_lines {
    fail error.conflict("An order may have {max_lines} lines.", code: "too_many_lines")
  }

  append_lines(edit tx, buyer, heading, more.lines, first_number: open_flags.size + 1)
  Created(show_order(buyer.viewer, edit tx, id))
}

// Without `units`, the whole line is canceled. A null is refused, since it may be a slip.
data Cancellation { units: Count? = none }
Cancellation is Json { null_is_none = false }

fn cancel_line(
  buyer: Buyer,
  edit tx: Tx,
  id: Int,
  number: Int,
  body: http.Body,
  sent: http.Later<Cancellation>,
) -> OrderView {
  claim if succeeds { backlog.is_up_to_date() }
  claim before backlog.replan(_, parts, _) {
    every Line.cancel(line) returned _ { parts.has(line.ordered.part) }
      and every Line.give_up(line, _) returned _ { parts.has(line.ordered.part) }
  }

  units = if body.bytes.is_empty() { none } else { sent.read().units }
  turns.wait(edit tx)
  before = error.found(
    tx.one<LineRow>("select * from {buyer.lines()} where order_id = {id} and number = {number}")
  )
  if not before.is_open { fail error.conflict("The line isn't open.", code: "closed") }

  var canceled = before.line()
  match units {
    none => canceled.cancel()
    some(count) => canceled.give_up(count) catch TooManyUnits(_) {
      fail error.conflict("The line isn't owed that many units.", code: "too_many_units")
    }
  }

  tx.save(buyer.lines(), before, LineRow(id, canceled))
  backlog.replan(edit tx, [before.part], time_limit: forever)
  show_order(buyer.viewer, edit tx, id)
}

data PriceRow is Row { number: Text, price: ListPrice }

fn append_lines(edit tx: Tx, buyer: Buyer, order: Heading, new: [NewLine], first_number: Int) {
  claim if succeeds {
    backlog.is_up_to_date() and every wanted in new { backlog.has_renewed(wanted.part) }
  }

  check_quota(edit tx, buyer, order.customer_id, new.size)
  parts: List<Text> = new.map(wanted => copy wanted.part)
  found = tx.all<PriceRow>("select number, price from part where number = any({parts})")
  prices = Map.of(found, part => (part.number, part.price))

  var rows = List<LineRow>()
  for at, wanted in new {
    number = first_number + at
    unit_price = prices.get(wanted.part) else fail error.bad_request(
      "Line {number} names a part that isn't in the catalog.",
      code: "unknown_part",
    )
    ordered = Ordered { part: wanted.part, quantity: wanted.quantity, unit_price }
    rows.push(LineRow(order.id, Line(number, ordered)))
  }

  _ = tx.insert_all(buyer.lines(), rows)
  backlog.replan(edit tx, parts)
}

// Every change plans all the open lines of a family, so one customer mustn't add them without end.
fn check_quota(edit tx: Tx, buyer: Buyer, customer_id: Int, adding: Int) {
  open = row.required(tx.one<Int>("""
    select count(*) from {buyer.viewer.lines()} where is_open and order_id in
      (select spare_order.id from {buyer.viewer.orders()} where spare_order.customer_id = {customer_id})
    """))

  if open + adding > max_open_lines_per_customer {
    fail error.conflict(
      "A customer may have {max_open_lines_per_customer} open lines.",
      code: "too_many_lines",
    )
  }
}
