// The routes for parts.
import error
import json { Json }
import sql { Row }
import server/db { Tx }
import server/http { Created }
import server/row_ids
import server/verbs { Verbs }
import ./access { Engineer }
import ./catalog { ListPrice, PartNumber }

pub fn add_routes(edit router: http.Router<Text>) { router.change("POST /parts", add_part) }

type Name = Text where 1 <= it.char_count() <= 200

data NewPart is Json { number: PartNumber, name: Name, price: ListPrice }
data Part is Json, Row { number: Text, name: Text, price: ListPrice, stock: Int }

// A part is never deleted, so a repeated request may always be shown its first reply.
Part is row_ids.Searchable {
  skip number
  skip name
}

fn add_part(_: Engineer, edit tx: Tx, new: NewPart) -> Created<Part> {
  added = tx.execute_one<Part>("""
    insert into part (number, name, price) values ({new.number}, {new.name}, {new.price})
    on conflict (number) do nothing returning *
    """)

  Created(added else fail error.conflict("That part number is taken.", code: "number_taken"))
}
