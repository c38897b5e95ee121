// The routes for parts.
import error
import json { Json }
import sql { Row }
import server/db { Page, Tx }
import server/http { Created }
import server/owned
import server/row_ids
import server/verbs { Verbs }
import ./access { Engineer, Sales, Viewer, Warehouse }
import ./backlog
import ./catalog { ListPrice, PartNumber }
import ./turns

pub fn add_routes(edit router: http.Router<Text>) {
  router.read("GET /parts", list_parts)
  router.read("GET /parts/:number", show_part)
  router.change("POST /parts", add_part)
  router.change("PUT /parts/:number/price", set_price)
  router.change("POST /parts/:number/stock", change_stock)
}

type Name = Text where 1 <= it.char_count() <= 200

data NewPart is Json { number: PartNumber, name: Name, price: ListPrice }
data Part is Json, Row { number: Text, name: Text, price: ListPrice, stock: Int }

// A part is never deleted, so a repeated request may always be shown its first reply.
Part is row_ids.Searchable {
  skip number
  skip name
}

fn list_parts(_: Viewer, paging: owned.Wanted<100>) -> Page<Part> {
  all: sql.Rows<Part> = "select * from part"
  db.page<Part>(all, "number", paging.page())
}

fn show_part(_: Viewer, number: PartNumber) -> Part {
  error.found(db.one<Part>("select * from part where number = {number}"))
}

fn add_part(_: Engineer, edit tx: Tx, new: NewPart) -> Created<Part> {
  added = tx.execute_one<Part>("""
    insert into part (number, name, price) values ({new.number}, {new.name}, {new.price})
    on conflict (number) do nothing returning *
    """)

  Created(added else fail error.conflict("That part number is taken.", code: "number_taken"))
}

data NewPrice is Json { price: ListPrice }

fn set_price(_: Sales, edit tx: Tx, number: PartNumber, new: NewPrice) -> Part {
  claim if succeeds {
    backlog.is_up_to_date() and backlog.has_renewed(result.number)
  }

  turns.wait(edit tx)
  part = error.found(
    tx.execute_one<Part>("update part set price = {new.price} where number = {number} returning *")
  )
  backlog.replan(edit tx, [part.number])
  part
}

type StockDifference = Int where -1_000_000_000 <= it <= 1_000_000_000

// It's a difference and not a count, so that it can't undo a shipment that's made at the same time.
data StockChange is Json { change: StockDifference }

fn change_stock(_: Warehouse, edit tx: Tx, number: PartNumber, body: StockChange) -> Part {
  claim if succeeds {
    backlog.is_up_to_date() and backlog.has_renewed(result.number)
  }

  turns.wait(edit tx)
  part = error.found(tx.one<Part>("select * from part where number = {number}"))
  stock = part.stock + body.change
  if stock < 0 {
    fail error.conflict("Only {part.stock} are in stock.", code: "not_in_stock")
  }

  tx.must_change("update part set stock = {stock} where number = {number}")
  backlog.replan(edit tx, [part.number])
  Part { ..part, stock }
}
