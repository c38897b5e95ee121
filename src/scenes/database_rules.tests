// What the database itself refuses, whatever the program asks of it.
import error
import keys { KeyChecks }
import sql
import server/db { Db }
import server/scenarios
import server/test_db
import /src/main { with_server }
import /src/scene { open_shop }
import ./setups { order_with_dearer_successor }

with scenarios
with Keys, KeyChecks = scene.fake_keys()

test "the database refuses a changed original line, or a price that nobody approved" {
  with_server(() => {
    _ = order_with_dearer_successor(open_shop())
    with db.Pool = db.new_pool(), Db = test_db.of_scene() {
      expect db.execute("update order_line set part = 'B'") fails error.Error { status: 500, .. }
      expect db.execute("update order_line set approved_price = 150") fails error.Error {
        status: 500,
        ..,
      }

      expect db.execute("update order_line set approved_price = 100") == 1
    }
  })
}

test "the database refuses negative stock, or a change to what has shipped" {
  with_server(() => {
    shop = open_shop()
    shop.add_part("A", 10, stock: 1)
    expect shop.ship(shop.order([("A", 1)]), [(1, "A", 1)]).status() == 201
    with db.Pool = db.new_pool(), Db = test_db.of_scene() {
      expect db.execute("update part set stock = -1") fails error.Error {
        cause: :constraint(_),
        ..,
      }

      expect db.execute("update shipment_piece set quantity = 2") fails error.Error {
        status: 500,
        ..,
      }
    }
  })
}

test "the database refuses to lose a line or a shipped piece, or to recount a packing list" {
  with_server(() => {
    shop = open_shop()
    shop.add_part("A", 10, stock: 1)
    expect shop.ship(shop.order([("A", 2), ("A", 1)]), [(1, "A", 1)]).status() == 201
    statements: List<sql.Statement> = [
      "delete from order_line where number = 2",
      "delete from shipment_piece",
      "update shipment_line set filled = 2",
    ]

    with db.Pool = db.new_pool(), Db = test_db.of_scene() {
      for statement in statements {
        expect db.execute(statement) fails error.Error { status: 500, .. }
      }
    }
  })
}

const no_steps = `{"steps":[]}`

fn second_note(quantity: Int, price: Int, via: Str) -> sql.Statement {
  """
    with note as (insert into return_note (id, order_id, restock) values (2, 1, true)),
      line as (insert into return_line values (2, 1, 1, 0))
    insert into return_piece values (2, 1, 1, 0, 'A', {quantity}, {price}::bigint, {via}::text::jsonb)
    """
}

test "the database refuses to take back what hasn't shipped, or to change a return note" {
  with_server(() => {
    shop = open_shop()
    shop.add_part("A", 10, stock: 2)
    id = shop.order([("A", 2)])
    _ = (shop.ship(id, [(1, "A", 2)]), shop.take_back(id, [(1, "A", 1)]))
    statements: List<sql.Statement> = [
      second_note(quantity: 2, price: 10, via: no_steps),
      second_note(quantity: 1, price: 11, via: no_steps),
      second_note(quantity: 1, price: 10, via: "[]"),
      "update return_note set restock = false",
      "update return_line set filled = 0",
      "update return_piece set price = 9",
      "delete from return_piece",
    ]

    with db.Pool = db.new_pool(), Db = test_db.of_scene() {
      for statement in statements {
        expect db.execute(statement) fails error.Error { status: 500, .. }
      }

      expect db.execute(second_note(quantity: 1, price: 10, via: no_steps)) == 1
    }
  })
}
