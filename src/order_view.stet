// What a caller is shown of an order.
import format
import json { Json }
import sql { Row }
import server/db { Tx }
import server/row_ids
import ./access { Viewer }
import ./catalog { Money }
import ./line { Batch, Hold, Line, Ordered, Status, still_owed, tally, total }
import ./line_rows { LineRow }
import ./piece { Count, Piece }

// `reference` is the customer's own, such as a purchase order's number.
pub data Heading is Json, Row {
  id: Int,
  serial: Int,
  customer_id: Int,
  reference: Text,
  placed_at: Moment,
}

// If it has a `next`, the order goes on after that line, and `ready` covers only these lines.
pub data OrderView is Json {
  heading: format.Flat<Heading>,
  lines: List<LineView>,
  ready: List<Pick>,
  next: Int? = none,
}

// Something to pack. A shipment is a list of these.
pub data Pick is Json { line: Int, part: Text, quantity: Count }

// An order is never deleted, so a repeated request may always be shown its first reply.
pub OrderView is row_ids.Searchable {
  skip heading
  skip lines
  skip ready
}

pub data LineView is Json {
  number: Int,
  ordered: Ordered,
  status: Status,
  filled: Int,
  canceled: Int,
  approved_price: Money,
  asked_price: Money?,
  declined_price: Money?,
  order_with: List<Text>,
  supply: List<BatchView>,
}

// The pieces are those of each unit.
pub data BatchView is Json {
  units: Int,
  unit_price: Money,
  hold: Hold?,
  shipped: List<Piece>,
  ready: List<Piece>,
  waiting: List<Piece>,
}

// Plans can grow without end, a line at a time. So a reply has only as many lines as have this much
// stored plan between them, or else just one.
pub const max_plan_bytes = 16_000_000

// Shows the first of the lines that come `after` that number.
pub fn find(edit tx: Tx, viewer: Viewer, id: Int, after: Int = 0) -> OrderView? {
  heading = try tx.find<Heading>(viewer.orders(), id)
  wanted = viewer.lines().where("order_id = {id} and number > {after}")
  next = tx.one<Int>("""
    select number - 1 from (
      select number, count(*) over so_far as line_count, sum(octet_length(supply::text)) over so_far as bytes
      from {wanted} window so_far as (order by number)) sized
    where line_count > 1 and bytes > {max_plan_bytes}::bigint order by number limit 1
    """)

  rows = tx.all<LineRow>(
    "select * from {wanted} where number <= {next else Int.max_value()} order by number"
  )
  lines = rows.map(LineRow.line)
  OrderView {
    heading: format.Flat(heading),
    lines: lines.map(of_line),
    ready: lines.flat_map(picks_of),
    next,
  }
}

pub fn picks_of(line: Line) -> List<Pick> {
  var counts = Map<Text, Int>()
  for batch in line.batches {
    for piece in batch.ready {
      counts.get_or_insert(piece.part, 0) += piece.quantity * batch.units
    }
  }

  counts.map((part, quantity) => Pick { line: line.number, part, quantity })
}

pub fn of_line(line: Line) -> LineView {
  claim result.ordered == line.ordered and result.filled == tally(line.batches, :filled)

  // LineRow.new lets no other line be saved.
  claim if line.is_canceled or total(line, :units) == line.ordered.quantity {
    result.filled + result.canceled + still_owed(line) == line.ordered.quantity
  }

  LineView {
    number: line.number,
    ordered: line.ordered,
    status: line.status(),
    filled: line.filled(),
    canceled: line.canceled(),
    approved_price: line.approved_price,
    asked_price: line.asked_price(),
    declined_price: line.declined_price,
    order_with: line.order_with,
    supply: line.listed_batches().map(of_batch),
  }
}

fn of_batch(batch: Batch) -> BatchView {
  BatchView {
    units: batch.units,
    unit_price: batch.unit_price(),
    hold: batch.hold,
    shipped: batch.shipped,
    ready: batch.ready,
    waiting: batch.waiting,
  }
}
