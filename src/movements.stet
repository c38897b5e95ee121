// What shipments and returns have in common. Each is asked for by picks, and is recorded as the
// pieces that moved on each line.
import error
import json { Json }
import sql { Row }
import server/db { Tx }
import ./access { Warehouse }
import ./catalog { ListPrice }
import ./line { Ordered, PartCounts, Quantity }
import ./line_rows { LineRow }
import ./order_view { Pick }
import ./piece { Count, Piece, Step }

// ## Picks

pub type Picks = List<Pick> where not it.is_empty(), "can't be empty"

// A body has room for every piece of the largest order.
pub const max_body = 2_000_000

// Returns those of these lines that the order has.
pub fn load_lines(
  edit tx: Tx,
  warehouse: Warehouse,
  order_id: Int,
  numbers: [Int],
) -> List<LineRow> {
  tx.all<LineRow>(
    "select * from {warehouse.lines()} where order_id = {order_id} and number = any({numbers})"
  )
}

pub fn picked_line(lines: [LineRow], number: Int) -> read LineRow {
  claim if succeeds { lines.has(result) }

  lines.first_where(line => line.number == number)
    else fail error.bad_request("The order has no line {number}.", code: "unknown_line")
}

// Adds up one line's picks, and keeps the parts in the order in which they were first named.
// Returns none if a total is too large to count, which is more than any line has.
pub fn add_up(picks: [Pick]) -> PartCounts? {
  var counts = PartCounts()
  for pick in picks {
    edit total = counts.get_or_insert(pick.part, 0)
    total = try Size.of(try total.checked_add(pick.quantity))
  }

  counts
}

// ## The record of what moved

// `filled` counts the ordered units that were filled afterward.
pub data MovedLine is Json { number: Int, ordered: Ordered, pieces: List<Piece>, filled: Int }

// A piece's `via`, as its column holds it.
pub data StoredVia { steps: List<Step> }
pub StoredVia is Json { is_saved = true }

// The columns that `shipment_piece` and `return_piece` both have.
pub data PieceRow is Row {
  order_id: Int,
  line_number: Int,
  position: Int,
  part: Text,
  quantity: Count,
  price: ListPrice,
  via: json.AsText<StoredVia>,
}

pub fn piece_rows(order_id: Int, line_number: Int, pieces: [Piece]) -> List<PieceRow> {
  List.filled_by(pieces.size, position => PieceRow {
    order_id,
    line_number,
    position,
    part: pieces[position].part,
    quantity: pieces[position].quantity,
    price: pieces[position].price,
    via: json.AsText(StoredVia { steps: pieces[position].via }),
  })
}

fn PieceRow.piece(self) -> Piece {
  Piece { part: @part, quantity: @quantity, price: @price, via: @via.value.steps }
}

// A row of `shipment_line` or `return_line`, with what that line ordered.
pub data MovedRow is Row {
  line_number: Int,
  part: Text,
  quantity: Quantity,
  ordered_price: ListPrice,
  filled: Int,
}

// `pieces` are those of the whole packing list or return note.
pub fn MovedRow.line(self, pieces: [PieceRow]) -> MovedLine {
  MovedLine {
    number: @line_number,
    ordered: Ordered { part: @part, quantity: @quantity, unit_price: @ordered_price },
    pieces: pieces.filter(piece => piece.line_number == @line_number).map(PieceRow.piece),
    filled: @filled,
  }
}
