// The routes for taking shipped pieces back, and for return notes.
import error
import json { Json, RawJson }
import sql { Row }
import server/db { Page, Tx }
import server/http { Created }
import server/owned
import server/row
import server/row_ids
import server/verbs { Verbs }
import ./access { Viewer, Warehouse }
import ./backlog
import ./line { Line, NotShipped, PartCounts }
import ./line_rows { LineRow }
import ./movements { MovedLine, MovedRow, Picks, PieceRow }
import ./order_view { Heading, Pick }
import ./turns

pub fn add_routes(edit router: http.Router<Text>) {
  router.with(http.Options { max_body: movements.max_body }, group => {
    group.change("POST /orders/:id/returns", take_back)
  })

  router.query("GET /orders/:id/returns", list_notes)
  router.query("GET /returns/:id", show_note)
}

data NoteRow is Row { id: Int, order_id: Int, returned_at: Moment, restock: Bool }

// ## Taking pieces back

// Pieces that aren't restocked were damaged or lost.
data NewReturn is Json { pieces: Picks, restock: Bool }

fn take_back(warehouse: Warehouse, edit tx: Tx, id: Int, new: NewReturn) -> Created<ReturnNote> {
  claim if succeeds { backlog.is_up_to_date() }
  claim before backlog.replan(_, parts, _) {
    every Line.take_back(line, _) returned _ { parts.has(line.ordered.part) }
  }

  turns.wait(edit tx)
  _ = error.found(tx.find<Heading>(warehouse.viewer().orders(), id))
  picks_by_line = new.pieces.group_by(pick => pick.line)
  stored = movements.load_lines(edit tx, warehouse, id, picks_by_line.keys())

  var lines = List<MovedLine>()
  for number, picks in picks_by_line {
    invariant every Line.take_back(line, _) returned _ {
      any each in lines { each.ordered.part == line.ordered.part }
    }

    before = movements.picked_line(stored, number)
    var after = before.line()
    lines.push(take_back_picks(edit after, picks) catch NotShipped(_) {
      fail error.conflict(
        "Line {number} hasn't shipped those pieces, or they have come back already.",
        code: "not_shipped",
      )
    })

    tx.save(warehouse.lines(), before, LineRow(id, after))
  }

  note = row.required(
    tx.execute_one<NoteRow>(
      "insert into {warehouse.return_notes()} (order_id, restock) values ({id}, {new.restock}) returning *"
    )
  )
  for line in lines { save_line(edit tx, warehouse, note, line) }
  if new.restock { restock(edit tx, lines) }

  backlog.replan(edit tx, lines.map(line => copy line.ordered.part))
  Created(show_note(warehouse.viewer(), edit tx, note.id))
}

// A line's picks come back as one, since together they may make up whole units.
pub fn take_back_picks(edit line: Line, picks: [Pick]) -> MovedLine {
  wanted = movements.add_up(picks) else fail NotShipped {}
  pieces = line.take_back(wanted)
  MovedLine { number: line.number, ordered: line.ordered, pieces, filled: line.filled() }
}

data ReturnedPieceRow is Row { return_id: Int, piece: PieceRow }

fn save_line(edit tx: Tx, warehouse: Warehouse, note: NoteRow, line: MovedLine) {
  tx.execute("""
    insert into {warehouse.return_lines()} (return_id, order_id, line_number, filled)
    values ({note.id}, {note.order_id}, {line.number}, {line.filled})
    """)

  rows = movements.piece_rows(note.order_id, line.number, line.pieces)
    .map(piece => ReturnedPieceRow { return_id: note.id, piece })
  _ = tx.insert_all(warehouse.return_pieces(), rows)
}

// Each part is updated once, since 200 lines may have it.
fn restock(edit tx: Tx, lines: [MovedLine]) {
  var counts = PartCounts()
  for line in lines {
    for piece in line.pieces { counts.get_or_insert(piece.part, 0) += piece.quantity }
  }

  for part, count in counts {
    tx.must_change("update part set stock = stock + {count} where number = {part}")
  }
}

// ## Return notes

// It's made from what was saved at the time, so nothing that happens later changes it.
pub data ReturnNote is Json {
  id: Int,
  returned_at: Moment,
  order: Heading,
  restock: Bool,
  credit: RawJson,
  lines: List<MovedLine>,
}

// A note is never deleted, so a repeated request may always be shown its first reply.
ReturnNote is row_ids.Searchable {
  skip order
  skip credit
  skip lines
}

// It's written as Money is, but the largest order costs more than that can hold.
fn credit_for(lines: [MovedLine]) -> RawJson {
  cents = lines.sum(line => line.pieces.sum(piece => i128(piece.price.units) * piece.quantity))
  RawJson.read_json("{cents / 100}.{Int(cents % 100).zero_pad(2)}") else panic("it's a number")
}

// One note may have as many entries as the largest packing list, and 100 of those wouldn't fit in a
// reply. So a page ends early once it has this many.
const entries_per_page = 20_000

fn list_notes(viewer: Viewer, edit tx: Tx, id: Int, paging: owned.Wanted<100>) -> Page<ReturnNote> {
  order = error.found(tx.find<Heading>(viewer.orders(), id))
  rows = viewer.return_notes().where("order_id = {id}")
  page = tx.page<NoteRow>(rows, "id", paging.page())

  var items = List<ReturnNote>(), entry_count = 0
  for stored in page.items {
    if entry_count >= entries_per_page {
      shorter = db.PageRequest { ..paging.page(), limit: items.size }
      return Page { items, next: tx.page<NoteRow>(rows, "id", shorter).next }
    }

    note = load_note(viewer, edit tx, order, stored)
    entry_count += note.lines.sum(line => line.pieces.size)
    items.push(note)
  }

  Page { items, next: page.next }
}

fn show_note(viewer: Viewer, edit tx: Tx, id: Int) -> ReturnNote {
  note = error.found(tx.find<NoteRow>(viewer.return_notes(), id))
  load_note(viewer, edit tx, row.required(tx.find<Heading>(viewer.orders(), note.order_id)), note)
}

fn load_note(viewer: Viewer, edit tx: Tx, order: Heading, note: NoteRow) -> ReturnNote {
  pieces = tx.all<PieceRow>(
    "select * from {viewer.return_pieces()} where return_id = {note.id} order by position"
  )
  returned = tx.all<MovedRow>("""
    select return_line.*, order_line.part, order_line.quantity, order_line.ordered_price
    from {viewer.return_lines()} join {viewer.lines()}
      on order_line.order_id = return_line.order_id and order_line.number = return_line.line_number
    where return_line.return_id = {note.id} order by return_line.line_number
    """)

  lines = returned.map(moved => moved.line(pieces))
  ReturnNote {
    id: note.id,
    returned_at: note.returned_at,
    order,
    restock: note.restock,
    credit: credit_for(lines),
    lines,
  }
}
