// Shipments, and their packing lists.
import keys { KeyChecks }
import random
import tasks
import server/scenarios
import /src/main { with_server }
import /src/scene { open_shop }
import ./setups { order_with_dearer_successor }

with scenarios
with Keys, KeyChecks = scene.fake_keys()

test "packing lists tie each piece to the original line, and stay as they were" {
  with_server(() => {
    shop = open_shop()
    shop.add_part("A", 100, stock: 1)
    for (part, stock) in [("X", 5), ("Y", 0), ("Z", 5)] { shop.add_part(part, 20, stock) }
    id = shop.order([("A", 2)])
    _ = shop.replace("A > X, 2 Y")
    expect shop.ann.get("/orders/{id}").json_at("ready")
      == `[{"line":1,"part":"A","quantity":1},{"line":1,"part":"X","quantity":1}]`

    first = shop.ship(id, [(1, "A", 1), (1, "X", 1)])
    expect first.text_at("order.reference") == "PO 7" and first.int_at("lines.0.filled") == 1
    expect shop.plan(id) == ["1x(A!) 1x(X!, 2 Y?)"]
      and shop.ann.get("/parts/X").int_at("stock") == 4

    _ = shop.replace("Y > Z")
    expect shop.ship(id, [(1, "Z", 1)]).int_at("lines.0.filled_now") == 0
    last = shop.ship(id, [(1, "Z", 1)])
    expect last.json_at("lines.0.ordered") == `{"part":"A","quantity":2,"unit_price":100.00}`
    expect last.json_at("lines.0.pieces.0.via")
      == `[{"replacement":1,"replaces":"A","quantity":2},{"replacement":2,"replaces":"Y","quantity":1}]`
    expect last.int_at("lines.0.filled_now") == 1 and last.int_at("lines.0.filled") == 2
    expect shop.view(id).lines[0].status == :filled

    _ = shop.set_price("X", 1)
    expect shop.ann.get("/shipments/{first.int_at("id")}").body == first.body
    expect shop.ann.get("/orders/{id}/shipments").int_at("items.size") == 3
  })
}

test "a shipment with any piece that isn't ready changes nothing" {
  with_server(() => {
    shop = open_shop()
    id = order_with_dearer_successor(shop)
    _ = shop.change_stock("A", 1)
    for extra in ["A", "B"] {
      expect shop.ship(id, [(1, "A", 1), (1, extra, 1)]).text_at("code") == "not_ready"
    }

    expect shop.ship(id, [(1, "A", 1), (1, "A", Int.max_value())]).text_at("code") == "not_ready"
    expect shop.ship(id, [(1, "A", 1), (2, "A", 1)]).text_at("code") == "unknown_line"
    expect shop.ship(id, []).status() == 400 and shop.ship(id + 1, [(1, "A", 1)]).status() == 404
    expect shop.plan(id) == ["1x(A) 1x(B?)[approval]"]
      and shop.ann.get("/parts/A").int_at("stock") == 1
    expect shop.ann.get("/orders/{id}/shipments").int_at("items.size") == 0
  })
}

test "a shipment comes out the same however its pieces are split into picks" (seed: u64) {
  with_server(() => {
    shop = open_shop()
    shop.add_part("A", 100)
    for part in ["X", "Y"] { shop.add_part(part, 10, stock: 100) }
    _ = shop.replace("A > X, 2 Y")
    (whole, split) = (shop.order([("A", 20)]), shop.order([("A", 20)]))

    var rng = random.new(seed), picks = List<(Int, Str, Int)>()
    for _ in 0..5 {
      for part in ["X", "Y"] { picks.push((1, part, 1 + rng.below(4))) }
    }

    totals =
      ["X", "Y"].map(part => (1, part, picks.sum(pick => if pick.1 == part { pick.2 } else { 0 })))
    expect shop.ship(split, picks).json_at("lines") == shop.ship(whole, totals).json_at("lines")

    // A filled line isn't planned again, so it stays as its last shipment leaves it.
    rest = [(1, "X", 20 - totals[0].2), (1, "Y", 40 - totals[1].2)]
    one_by_one = rest.flat_map(pick => List.filled(pick.2, (1, pick.1, 1)))
    expect shop.ship(split, one_by_one).json_at("lines") == shop.ship(whole, rest).json_at("lines")
    expect shop.view(split).lines == shop.view(whole).lines
  })
}

test "two packers at once can't ship the same piece" {
  with_server(() => {
    shop = open_shop()
    shop.add_part("A", 10, stock: 5)
    id = shop.order([("A", 1)])
    expect tasks.map_index(2, _ => shop.ship(id, [(1, "A", 1)]).status()).sorted() == [201, 409]
    expect shop.ann.get("/parts/A").int_at("stock") == 4
  })
}
