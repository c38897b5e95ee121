// What shipments and returns have in common: how their picks are added up, refused and listed.
import json
import keys { KeyChecks }
import server/scenarios { Reply }
import /src/main { with_server }
import /src/scene { Shop, open_shop }
import ./setups { record_pump_kit }

with scenarios
with Keys, KeyChecks = scene.fake_keys()

data Shuffled { id: Int, packing_list: Reply, note: Reply }

// The order is for two PUMP and three F. It ships all but a SEAL, and returns some of each part.
// Both times, the picks are out of order and name the F twice.
fn ship_and_return_shuffled(shop: Shop) -> Shuffled {
  record_pump_kit(shop, successor_price: 80)
  shop.add_part("F", 10, stock: 9)
  id = shop.order([("PUMP", 2), ("F", 3)])
  packing_list = shop.ship(id, [(2, "F", 1), (1, "SEAL", 3), (2, "F", 2), (1, "PUMP-2", 2)])
  note = shop.take_back(id, [(2, "F", 1), (1, "SEAL", 1), (1, "PUMP-2", 1), (2, "F", 1)])
  Shuffled { id, packing_list, note }
}

// Each line of a packing list or a return note.
fn summary(reply: Reply) -> List<Text> {
  List.filled_by(reply.int_at("lines.size"), at => {
    line = "lines.{at}"
    pieces = List.filled_by(reply.int_at("{line}.pieces.size"), position => {
      piece = "{line}.pieces.{position}"
      "{reply.int_at("{piece}.quantity")} {reply.text_at("{piece}.part")}"
    })

    "{reply.int_at("{line}.number")}: {pieces.join(", ")}; filled {reply.int_at("{line}.filled")}"
  })
}

test "a packing list and a return note go by line, and add up the picks of a part" {
  with_server(() => {
    shop = open_shop()
    moved = ship_and_return_shuffled(shop)
    expect summary(moved.packing_list) == ["1: 3 SEAL, 2 PUMP-2; filled 1", "2: 3 F; filled 3"]
    expect summary(moved.note) == ["1: 1 SEAL, 1 PUMP-2; filled 1", "2: 2 F; filled 1"]
    expect moved.note.json_at("credit") == "105.00"
    expect ["PUMP-2", "SEAL", "F"].map(part => shop.stock(part)) == [8, 7, 8]
  })
}

fn refusal(reply: Reply) -> Text { "{reply.status()} {reply.text_at("code")}" }

test "a shipment or a return with two bad picks is refused for the first" {
  with_server(() => {
    shop = open_shop()
    id = ship_and_return_shuffled(shop).id
    too_many = (1, "PUMP-2", 9)
    no_line = (3, "F", 1)
    expect refusal(shop.ship(id, [too_many, no_line])) == "409 not_ready"
    expect refusal(shop.take_back(id, [too_many, no_line])) == "409 not_shipped"
    expect refusal(shop.ship(id, [no_line, too_many])) == "400 unknown_line"
    expect refusal(shop.take_back(id, [no_line, too_many])) == "400 unknown_line"
  })
}

// Reads a list of two, one at a time, and returns this field of each.
fn page_by_page(shop: Shop, path: Str, field: Str) -> List<Text> {
  first = shop.ann.get("{path}?limit=1")
  second = shop.ann.get("{path}?limit=1&after={first.text_at("next")}")
  expect first.int_at("items.size") == 1 and second.int_at("items.size") == 1
  expect json.parse(second.body).at("next").opt_text() is none
  [first.json_at("items.0.{field}"), second.json_at("items.0.{field}")]
}

test "an order's shipments and returns are listed in pages, oldest first" {
  with_server(() => {
    shop = open_shop()
    older = ship_and_return_shuffled(shop)
    newer = shop.ship(older.id, [(2, "F", 1)])
    expect shop.take_back(older.id, [(2, "F", 1)]).status() == 201
    expect page_by_page(shop, "/orders/{older.id}/shipments", "id")
      == [older.packing_list.json_at("id"), newer.json_at("id")]
    expect page_by_page(shop, "/orders/{older.id}/returns", "credit") == ["105.00", "10.00"]
  })
}
