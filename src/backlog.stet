// Keeps the stored plans up to date.
import error
import json
import sql { Row }
import server/db { Tx }
import ./access
import ./catalog { Catalog, ListPrice }
import ./dispatch { Dispatch, OtherOrder }
import ./family { Family }
import ./line { Line }
import ./line_rows { LineRow }
import ./movements { StoredVia }
import ./past { Past }
import ./progress { Address, Progress }
import ./queue { Queue, Round }
import ./supply { Depot, Listing }
import ./turns

data PartRow is Row { number: Text, price: ListPrice, stock: Size }
data OpenOrder is Row { id: Int, serial: Int, line_count: Int }

fn OpenOrder.address(self) -> Address { Address { order_id: @id, serial: @serial } }

// Plans every open line in these parts' families afresh. Call it at the end of
// any change to a part, a replacement or a line, since packers go by the stored plans.
pub fn replan(edit tx: Tx, parts: [Text], time_limit: Duration = turns.planning_limit) {
  started = Clock.monotonic()
  related = family.load(edit tx, parts)
  orders = tx.all<OpenOrder>("""
    select spare_order.id, spare_order.serial, count(*) as line_count
    from {open_lines(related.parts)} join {access.all_orders()} on spare_order.id = order_line.order_id
    group by spare_order.id, spare_order.serial order by spare_order.id
    """)

  if orders.is_empty() { return }

  stocked = tx.all<PartRow>("select * from part where number = any({related.parts})")
  listings = Map.of(stocked, part => (part.number, Listing { price: part.price, free: part.stock }))
  depot = Depot { catalog: related.catalog, withdrawn: related.withdrawn, listings }
  progress = load_progress(edit tx, Set.of(orders.map(order => order.serial)).keys(), related)
  begun = orders.filter(open => not progress.begun_sets(depot.catalog, open.address()).is_empty())

  var queue = Queue(depot, progress)
  for page in in_pages(begun) {
    for at, rows in load_lines(edit tx, page, related.parts).chunks_by(row => row.order_id) {
      queue.look_ahead(page[at].address(), rows.map(LineRow.line))
    }
  }

  queue.settle(round => {
    for page in in_pages(orders) {
      if Clock.monotonic() - started > time_limit {
        fail error.new(
          503,
          "planning took over {time_limit}, and other changes have to have their turn",
        )
      }

      for at, rows in load_lines(edit tx, page, related.parts).chunks_by(row => row.order_id) {
        replan_order(edit tx, edit round, page[at], rows)
      }
    }
  })
}

// The latest `replan` was for this part, among others.
pub spec fn has_renewed(part: Str) -> Bool {
  last replan(_, parts, _) returned _ and parts.has(part)
}

// The plans were renewed, and nothing has been written since.
pub spec fn is_up_to_date() -> Bool {
  replan returned _ and after replan(_, _, _) returned _ { db.Db.write never called }
}

// Renews the plans that an earlier release made by other rules, one family in each transaction.
pub fn replan_outdated() {
  while db.transaction(replan_one_outdated) {}
}

// Returns false if there's none left.
fn replan_one_outdated(edit tx: Tx) -> Bool {
  turns.wait(edit tx)
  part = tx.one<Text>("select part from part_to_replan order by part limit 1") else return false
  related = family.load(edit tx, [part])
  tx.execute("delete from part_to_replan where part = any({related.parts})")
  replan(edit tx, [part], time_limit: forever)
  true
}

fn open_lines(parts: [Text]) -> sql.Rows<access.Lines> {
  access.all_lines().where("is_open and part = any({parts})").read_only()
}

fn load_lines(edit tx: Tx, orders: [OpenOrder], parts: [Text]) -> List<LineRow> {
  tx.all<LineRow>("""
    select * from {open_lines(parts)} where order_id = any({orders.map(order => order.id)})
    order by order_id, number
    """)
}

fn replan_order(edit tx: Tx, edit round: Round, open: OpenOrder, rows: [LineRow]) {
  lines = round.plan(open.address(), rows.map(LineRow.line))
  for at, row in rows {
    tx.save(access.all_lines(), row, LineRow(open.id, lines[at]))
  }
}

// Lines are loaded a page at a time, so that memory doesn't grow with the backlog.
const lines_per_page = 200

fn in_pages(orders: [OpenOrder]) -> List<[OpenOrder]> {
  var pages = List<[OpenOrder]>(), start = 0, line_count = 0
  for at, order in orders {
    line_count += order.line_count
    if line_count < lines_per_page and at + 1 < orders.size { continue }
    pages.push(orders[start..at + 1])
    start = at + 1
    line_count = 0
  }

  pages
}

// ## What has shipped

data Movement is Row {
  order_id: Int,
  line_number: Int,
  part: Text,
  via: json.AsText<StoredVia>,
  quantity: Int,
  moved_at: Moment,
}

// Every piece on a packing list, and every one on a return note with its quantity negated. A piece
// that has come back counts as never sent.
fn movements() -> sql.Rows<Movement> {
  """
    select order_id, line_number, part, via, quantity,
      (select shipment.shipped_at from {access.all_shipments()} where shipment.id = shipment_piece.shipment_id) as moved_at
    from {access.all_shipment_pieces()}
    union all select order_id, line_number, part, via, -quantity,
      (select return_note.returned_at from {access.all_return_notes()} where return_note.id = return_piece.return_id)
    from {access.all_return_pieces()}
    """
}

data SentRow is Row { serial: Int, order_id: Int, part: Text }

// Returns which of these parts have shipped to these machines, and haven't all come back.
fn load_sent(edit tx: Tx, serials: [Int], parts: [Text]) -> List<SentRow> {
  tx.all<SentRow>("""
    select spare_order.serial, moved.order_id, moved.part
    from {access.all_orders()} join {movements()} moved on moved.order_id = spare_order.id
    where spare_order.serial = any({serials}) and moved.part = any({parts})
    group by spare_order.serial, moved.order_id, moved.part having sum(moved.quantity) > 0
    """)
}

data SendingRow is Row { serial: Int, part: Text, shipped_at: Moment }

// Returns the sets that each of these machines was started on, by way of a withdrawn replacement.
fn load_started(edit tx: Tx, serials: [Int], related: Family) -> Map<Int, List<Int>> {
  var started = Map<Int, List<Int>>()
  if related.withdrawn.is_empty() { return started }

  // A shipment counts until its line keeps none of that piece. Of those that had the same
  // replacements in force, one is enough.
  past = Past(related.catalog, related.withdrawn, related.periods)
  for row in tx.all<SendingRow>("""
    select serial, part, min(moved_at) as shipped_at
    from (
      select *, min(kept) over (partition by order_id, line_number, part, via order by moved_at desc) as least_kept
      from (
        select spare_order.serial, moved.*,
          sum(quantity) over (partition by order_id, line_number, part, via order by moved_at) as kept
        from {access.all_orders()} join {movements()} moved on moved.order_id = spare_order.id
        where spare_order.serial = any({serials}) and moved.part = any({related.parts})) so_far) since
    where quantity > 0 and least_kept > 0
    group by serial, part, width_bucket(moved_at, {past.changes()}::timestamptz[])
    """) {
    sets = past.sets_started(row.serial, row.part, row.shipped_at)
    started.get_or_insert(row.serial, []).append(sets)
  }

  started
}

fn load_progress(edit tx: Tx, serials: [Int], related: Family) -> Progress {
  var progress = Progress()
  for serial, sets in load_started(edit tx, serials, related) {
    progress.note_started(serial, sets)
  }

  for row in load_sent(edit tx, serials, related.parts) {
    progress.note_sent(Address { order_id: row.order_id, serial: row.serial }, row.part)
  }

  progress
}

data OwedRow is Row { order_id: Int, part: Text }

// Gathers the facts that bear on shipping from these lines of one order.
pub fn load_dispatch(edit tx: Tx, to: Address, take lines: List<Line>) -> Dispatch {
  claim if succeeds { result.serial == to.serial and result.lines == old lines }

  related = family.load(edit tx, lines.map(line => copy line.ordered.part))
  var sent_on_order = Set<Text>(), others = Map<Int, OtherOrder>()
  for row in load_sent(edit tx, [to.serial], related.parts) {
    if row.order_id == to.order_id {
      _ = sent_on_order.add(row.part)
    } else {
      _ = others.get_or_insert(row.order_id, OtherOrder { sent: Set(), owed: Set() }).sent
        .add(row.part)
    }
  }

  // Postgres picks the parts out of the plans, which may be too many to load. An owed piece that's
  // further from the ordered part may no longer be needed, so it counts only if it's planned.
  for row in tx.all<OwedRow>("""
    select distinct order_line.order_id, piece.part
    from {open_lines(related.parts)}, jsonb_array_elements_text(
      jsonb_path_query_array(order_line.supply, '$.batches[*].owed[*] ? (@.via.size() <= 1).part')
        || jsonb_path_query_array(order_line.supply, '$.batches[*].ready[*].part')
        || jsonb_path_query_array(order_line.supply, '$.batches[*].waiting[*].part')) as piece (part)
    where order_line.order_id = any({others.keys()})
    """) {
    _ = others[row.order_id].owed.add(row.part)
  }

  started = load_started(edit tx, [to.serial], related)
  Dispatch {
    catalog: related.catalog,
    serial: to.serial,
    lines,
    sent_on_order,
    other_orders: others.values(),
    started_sets: Set.of(started.get(to.serial) else []),
  }
}
