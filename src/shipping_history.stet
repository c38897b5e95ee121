// Reads what machines have been sent, from everyone's packing lists and return notes.
import json
import sql { Row }
import server/db { Tx }
import ./access
import ./family { Family }
import ./movements { StoredVia }
import ./past { Past }
import ./progress { Address, Progress }

pub fn load_progress(edit tx: Tx, serials: [Int], related: Family) -> Progress {
  var progress = Progress()
  for serial, sets in load_sets_sent_new(edit tx, serials, related) {
    progress.note_sent_new(serial, sets)
  }

  for row in load_sent(edit tx, serials, related.parts) {
    progress.note_sent(Address { order_id: row.order_id, serial: row.serial }, row.part)
  }

  progress
}

// ## Parts that have been sent

data Movement is Row {
  order_id: Int,
  line_number: Int,
  part: Text,
  via: json.AsText<StoredVia>,
  quantity: Int,
  moved_at: Moment,
}

// Every piece on a packing list, and every one on a return note with its quantity negated. A piece
// that has come back counts as never sent.
fn all_movements() -> sql.Rows<Movement> {
  """
    select order_id, line_number, part, via, quantity,
      (select shipment.shipped_at from {access.all_shipments()} where shipment.id = shipment_piece.shipment_id) as moved_at
    from {access.all_shipment_pieces()}
    union all select order_id, line_number, part, via, -quantity,
      (select return_note.returned_at from {access.all_return_notes()} where return_note.id = return_piece.return_id)
    from {access.all_return_pieces()}
    """
}

pub data SentRow is Row { serial: Int, order_id: Int, part: Text }

// Returns which of these parts have shipped to these machines, and haven't all come back.
pub fn load_sent(edit tx: Tx, serials: [Int], parts: [Text]) -> List<SentRow> {
  tx.all<SentRow>("""
    select spare_order.serial, moved.order_id, moved.part
    from {access.all_orders()} join {all_movements()} moved on moved.order_id = spare_order.id
    where spare_order.serial = any({serials}) and moved.part = any({parts})
    group by spare_order.serial, moved.order_id, moved.part having sum(moved.quantity) > 0
    """)
}

// ## Parts that were new when they shipped

// `kept` is how many of that piece the line had just after the movement.
data Balance is Row { serial: Int, moved: Movement, kept: Int }

fn balances(serials: [Int], parts: [Text]) -> sql.Rows<Balance> {
  """
    select spare_order.serial, moved.*,
      sum(quantity) over (partition by order_id, line_number, part, via order by moved_at) as kept
    from {access.all_orders()} join {all_movements()} moved on moved.order_id = spare_order.id
    where spare_order.serial = any({serials}) and moved.part = any({parts})
    """
}

// `least_kept` is the fewest of that piece that the line has had at any time since the movement.
data LowPoint is Row { balance: Balance, least_kept: Int }

fn low_points(serials: [Int], parts: [Text]) -> sql.Rows<LowPoint> {
  """
    select *, min(kept) over (partition by order_id, line_number, part, via order by moved_at desc) as least_kept
    from {balances(serials, parts)} balance
    """
}

data SendingRow is Row { serial: Int, part: Text, shipped_at: Moment }

// Returns the shipments that still count, which they do until their line keeps none of that piece.
// Of those between the same two `changes` to the replacements in force, the first is enough.
fn load_sendings(
  edit tx: Tx,
  serials: [Int],
  parts: [Text],
  changes: [Moment],
) -> List<SendingRow> {
  tx.all<SendingRow>("""
    select serial, part, min(moved_at) as shipped_at from {low_points(serials, parts)} low_point
    where quantity > 0 and least_kept > 0
    group by serial, part, width_bucket(moved_at, {changes}::timestamptz[])
    """)
}

// Returns the sets of which each machine was sent a new part, by a replacement that has since been
// withdrawn.
pub fn load_sets_sent_new(edit tx: Tx, serials: [Int], related: Family) -> Map<Int, List<Int>> {
  var by_machine = Map<Int, List<Int>>()
  if related.catalog.withdrawn.is_empty() { return by_machine }

  past = Past(related.catalog, related.periods)
  for row in load_sendings(edit tx, serials, related.parts, past.changes()) {
    sets = past.sets_sent_new(row.serial, row.part, row.shipped_at)
    by_machine.get_or_insert(row.serial, []).append(sets)
  }

  by_machine
}
