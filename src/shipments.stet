// The routes for shipping, and for packing lists.
import error
import json { Json }
import sql { Row }
import server/db { Page, Tx }
import server/http { Created }
import server/owned
import server/row
import server/row_ids
import server/verbs { Verbs }
import ./access { Viewer, Warehouse }
import ./backlog
import ./dispatch { Dispatch }
import ./dispatch_facts
import ./line { Line, NotReady, Ordered }
import ./line_rows { LineRow }
import ./movements { MovedLine, MovedRow, Picks, PieceRow }
import ./order_view { Heading, Pick }
import ./piece { Count, Piece }
import ./progress { Address }
import ./turns

pub fn add_routes(edit router: http.Router<Text>) {
  router.with(http.Options { max_body: movements.max_body }, group => {
    group.change("POST /orders/:id/shipments", ship)
  })

  router.query("GET /orders/:id/shipments", list_shipments)
  router.query("GET /shipments/:id", show_packing_list)
}

data Shipment is Json, Row { id: Int, order_id: Int, shipped_at: Moment }

// ## Shipping

// The warehouse says what it packed, since the plan may have changed after it was read.
data NewShipment is Json { pieces: Picks }

fn ship(warehouse: Warehouse, edit tx: Tx, id: Int, new: NewShipment) -> Created<PackingList> {
  claim if succeeds { backlog.is_up_to_date() }
  claim before backlog.replan(_, parts, _) {
    any Dispatch.is_safe(checked) returned _ {
      every line in checked.lines { parts.has(line.ordered.part) }
    }
  }

  turns.wait(edit tx)
  order = error.found(tx.find<Heading>(warehouse.viewer().orders(), id))
  shipment = row.required(
    tx.execute_one<Shipment>(
      "insert into {warehouse.shipments()} (order_id) values ({id}) returning *"
    )
  )

  picks_by_line = new.pieces.group_by(pick => pick.line)
  picked = movements.load_lines(edit tx, warehouse, id, picks_by_line.keys())
  to = Address { order_id: id, serial: order.serial }
  if not dispatch_facts.load(edit tx, to, picked.map(LineRow.line)).is_safe() {
    fail error.other("the stored plan of order {id} breaks a rule, so nothing of it can ship")
  }

  for number, picks in picks_by_line {
    ship_line(edit tx, warehouse, shipment, movements.picked_line(picked, number), picks)
  }

  backlog.replan(edit tx, picked.map(line => copy line.part))
  Created(show_packing_list(warehouse.viewer(), edit tx, shipment.id))
}

data ShippedPieceRow is Row { shipment_id: Int, piece: PieceRow }

fn ship_line(
  edit tx: Tx,
  warehouse: Warehouse,
  shipment: Shipment,
  before: LineRow,
  picks: [Pick],
) {
  var shipping = before.line()
  filled_before = shipping.filled()
  sent = ship_picks(edit shipping, picks) catch NotReady(_) {
    fail error.conflict("Line {before.number} doesn't have those pieces ready.", code: "not_ready")
  }

  for piece in sent {
    tx.must_change("update part set stock = stock - {piece.quantity} where number = {piece.part}")
  }

  tx.save(warehouse.lines(), before, LineRow(before.order_id, shipping))
  tx.execute("""
    insert into {warehouse.shipment_lines()} (shipment_id, order_id, line_number, filled_before, filled)
    values ({shipment.id}, {before.order_id}, {before.number}, {filled_before}, {shipping.filled()})
    """)

  rows = movements.piece_rows(before.order_id, before.number, sent)
    .map(piece => ShippedPieceRow { shipment_id: shipment.id, piece })
  _ = tx.insert_all(warehouse.shipment_pieces(), rows)
}

// A part's picks ship as one, since each would split the line's units further.
pub fn ship_picks(edit line: Line, picks: [Pick]) -> List<Piece> {
  counts = movements.add_up(picks) else fail NotReady {}
  var sent = List<Piece>()
  for part, count in counts { sent.append(line.ship(part, Count(count))) }

  sent
}

// ## Packing lists

// It's made from what was saved at the time, so nothing that happens later changes it.
pub data PackingList is Json {
  id: Int,
  shipped_at: Moment,
  order: Heading,
  lines: List<PackedLine>,
}

// A shipment is never deleted, so a repeated request may always be shown its first reply.
PackingList is row_ids.Searchable {
  skip order
  skip lines
}

// `filled_now` counts the ordered units that this shipment completed, and `filled` all so far.
pub data PackedLine is Json {
  number: Int,
  ordered: Ordered,
  pieces: List<Piece>,
  filled_now: Int,
  filled: Int,
}

data PackedRow is Row { moved: MovedRow, filled_before: Int }

fn list_shipments(
  viewer: Viewer,
  edit tx: Tx,
  id: Int,
  paging: owned.Wanted<100>,
) -> Page<Shipment> {
  _ = error.found(tx.find<Heading>(viewer.orders(), id))
  tx.page<Shipment>(viewer.shipments().where("order_id = {id}"), "id", paging.page())
}

fn show_packing_list(viewer: Viewer, edit tx: Tx, id: Int) -> PackingList {
  shipment = error.found(tx.find<Shipment>(viewer.shipments(), id))
  order = row.required(tx.find<Heading>(viewer.orders(), shipment.order_id))
  pieces = tx.all<PieceRow>(
    "select * from {viewer.shipment_pieces()} where shipment_id = {id} order by position"
  )
  packed = tx.all<PackedRow>("""
    select shipment_line.*, order_line.part, order_line.quantity, order_line.ordered_price
    from {viewer.shipment_lines()} join {viewer.lines()}
      on order_line.order_id = shipment_line.order_id and order_line.number = shipment_line.line_number
    where shipment_line.shipment_id = {id} order by shipment_line.line_number
    """)

  PackingList {
    id,
    shipped_at: shipment.shipped_at,
    order,
    lines: packed.map(line => packed_line(line, pieces)),
  }
}

fn packed_line(packed: PackedRow, all_pieces: [PieceRow]) -> PackedLine {
  MovedLine { number, ordered, pieces, filled } = packed.moved.line(all_pieces)
  PackedLine { number, ordered, pieces, filled_now: filled - packed.filled_before, filled }
}
