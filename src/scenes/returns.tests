// Returns, their notes, and what's owed again.
import keys { KeyChecks }
import tasks
import server/scenarios
import /src/line
import /src/main { with_server }
import /src/scene { Shop, add_customer, decide, open_shop }
import ./setups {
  held_pair, partway_pair, pump_kit, seals_held, ship_two_pumps, start_pair_with,
  stock_one_old_pair, stock_pair, two_orders_of_a_pair,
}

with scenarios
with Keys, KeyChecks = scene.fake_keys()

test "a broken piece is credited and owed again at the price that it shipped at" {
  with_server(() => {
    shop = open_shop()
    (id, later) = (ship_two_pumps(shop), shop.order([("SEAL", 5)]))
    packed = shop.ann.get("/shipments/1")
    expect shop.plan(later) == ["5x(SEAL)"] and shop.set_price("SEAL", 9).status() == 200

    note = shop.take_back(id, [(1, "SEAL", 1)], restock: false)
    expect note.status() == 201 and note.json_at("order") == packed.json_at("order")
    expect note.json_at("restock") == "false" and note.json_at("credit") == "5.00"
    expect note.json_at("lines")
      == `[{"number":1,"ordered":{"part":"PUMP","quantity":2,"unit_price":100.00},"pieces":[`
        + `{"part":"SEAL","quantity":1,"price":5.00,"via":[{"replacement":1,"replaces":"PUMP","quantity":2}]}`
        + `],"filled":1}]`
    expect shop.stock("SEAL") == 5 and shop.plan(later) == ["4x(SEAL) 1x(SEAL?)"]
    expect shop.plan(id) == ["1x(PUMP-2!, 2 SEAL!) 1x(PUMP-2!, SEAL!, SEAL)"]
    line = shop.view(id).lines[0]
    expect line.supply[1].ready[0].price == 5 and line.asked_price is none

    again = shop.ship(id, [(1, "SEAL", 1)])
    expect again.int_at("lines.0.filled_now") == 1 and again.int_at("lines.0.filled") == 2
    expect shop.ann.get("/shipments/1").body == packed.body
    expect shop.ann.get("/returns/{note.int_at("id")}").body == note.body
  })
}

test "a unit that comes back whole starts afresh" {
  with_server(() => {
    shop = open_shop()
    id = ship_two_pumps(shop)
    _ = shop.set_price("SEAL", 9)
    note = shop.take_back(id, [(1, "SEAL", 2), (1, "PUMP-2", 1)])
    expect note.json_at("credit") == "100.00" and note.int_at("lines.0.filled") == 1
    expect shop.stock("PUMP-2") == 8 and shop.stock("SEAL") == 7
    expect shop.plan(id) == ["1x(PUMP-2!, 2 SEAL!) 1x(PUMP-2?, 2 SEAL?)[approval]"]
    expect shop.view(id).lines[0].asked_price == 108

    _ = shop.change_stock("PUMP", 1)
    expect shop.plan(id) == ["1x(PUMP-2!, 2 SEAL!) 1x(PUMP)"]
    expect shop.view(id).lines[0].supply[1].unit_price == 100
    expect shop.sales.get("/approvals").int_at("items.size") == 0
  })
}

test "a return that's refused changes nothing" {
  with_server(() => {
    shop = open_shop()
    id = ship_two_pumps(shop)
    before = shop.view(id)
    too_many: List<List<(Int, Str, Int)>> = [
      [(1, "PUMP", 1)],
      [(1, "NONE", 1)],
      [(1, "SEAL", 3), (1, "SEAL", 2)],
      [(1, "PUMP-2", 1), (1, "SEAL", 5)],
      [(1, "SEAL", Int.max_value())],
      [(1, "SEAL", 1), (1, "SEAL", Int.max_value())],
    ]

    for picks in too_many {
      refusal = shop.take_back(id, picks)
      expect refusal.status() == 409 and refusal.text_at("code") == "not_shipped"
    }

    unknown = shop.take_back(id, [(1, "SEAL", 1), (2, "SEAL", 1)])
    expect unknown.status() == 400 and unknown.text_at("code") == "unknown_line"
    expect shop.take_back(id, []).status() == 400
    expect shop.take_back(id + 1, [(1, "SEAL", 1)]).status() == 404

    (path, body) =
      ("/orders/{id}/returns", `{"pieces":[{"line":1,"part":"SEAL","quantity":3}],"restock":true}`)
    for bad in [body.replace(`,"restock":true`, ""), body.replace("3", "0")] {
      expect shop.warehouse.post(path, bad).status() == 400
    }

    for caller in [shop.ann, shop.sales] { expect caller.post(path, body).status() == 403 }
    expect shop.view(id).lines == before.lines and shop.ann.get(path).int_at("items.size") == 0
    expect shop.stock("PUMP-2") == 7 and shop.stock("SEAL") == 5
  })
}

test "a return that's repeated makes one note, which only those who may see its order can read" {
  with_server(() => {
    shop = open_shop()
    id = ship_two_pumps(shop)
    keyed = Shop { ..shop, warehouse: shop.warehouse.with_header("idempotency-key", "box 1") }
    note = keyed.take_back(id, [(1, "SEAL", 3)])
    expect keyed.take_back(id, [(1, "SEAL", 3)]).body == note.body
    expect note.json_at("credit") == "15.00" and note.int_at("lines.0.filled") == 0
    expect shop.stock("SEAL") == 8 and shop.take_back(id, [(1, "SEAL", 2)]).status() == 409

    (list, one) = ("/orders/{id}/returns", "/returns/{note.int_at("id")}")
    expect shop.ann.get(list).json_at("items") == "[{note.body}]"
    expect shop.ann.get(one).body == note.body
    bo = add_customer(shop.sales, "bo", [300])
    expect bo.get(list).status() == 404 and bo.get(one).status() == 404
  })
}

test "a withdrawn kit that comes back whole is planned afresh, and one that lacks a piece is held" {
  with_server(() => {
    shop = open_shop()
    (first, second) = (ship_two_pumps(shop), shop.order([("PUMP", 1)]))
    _ = shop.ship(second, [(1, "PUMP-2", 1)])
    shop.add_part("PUMP-3", 95, stock: 9)
    _ = shop.replace("PUMP > PUMP-3", corrects: 1)
    expect shop.plan(second) == seals_held
    _ = shop.take_back(second, [(1, "PUMP-2", 1)])
    expect shop.plan(second) == ["1x(PUMP-3)"]

    _ = shop.take_back(first, [(1, "SEAL", 1)])
    expect shop.plan(first) == ["1x(PUMP-2!, 2 SEAL!) 1x(PUMP-2!, SEAL!, SEAL?)[withdrawn]"]
    expect shop.take_back(first, [(1, "PUMP-2", 1), (1, "SEAL", 1)]).int_at("lines.0.filled") == 1
    expect shop.plan(first) == ["1x(PUMP-2!, 2 SEAL!) 1x(PUMP-3)"]
  })
}

test "a canceled line stays canceled, whatever comes back" {
  with_server(() => {
    shop = open_shop()
    (_, id) = (ship_two_pumps(shop), shop.order([("PUMP", 2)]))
    _ = shop.ship(id, [(1, "PUMP-2", 2), (1, "SEAL", 2)])
    expect shop.ann.post("/orders/{id}/lines/1/cancel", "").status() == 200
    expect shop.take_back(id, [(1, "PUMP-2", 1)]).int_at("lines.0.filled") == 1
    expect shop.take_back(id, [(1, "PUMP-2", 1)]).int_at("lines.0.filled") == 0
    expect shop.view(id).lines[0].status == :canceled and shop.plan(id) == ["1x(2 SEAL!)"]
  })
}

test "a returned piece may have a stand-in or be replaced, and is credited as it last shipped" {
  with_server(() => {
    shop = open_shop()
    id = ship_two_pumps(shop)
    _ = (shop.set_price("SEAL", 9), shop.replace(pump_kit, corrects: 1))
    expect shop.take_back(id, [(1, "SEAL", 2)]).int_at("lines.0.pieces.0.via.0.replacement") == 1
    expect shop.ship(id, [(1, "SEAL", 1)]).int_at("lines.0.pieces.0.via.0.replacement") == 2
    note = shop.take_back(id, [(1, "SEAL", 1)], restock: false)
    expect note.int_at("lines.0.pieces.0.via.0.replacement") == 2
    expect note.json_at("credit") == "5.00"

    shop.add_part("SEAL-2", 6, stock: 9)
    _ = (shop.replace("SEAL > SEAL-2"), shop.change_stock("SEAL", -6))
    expect shop.plan(id) == ["1x(PUMP-2!, 2 SEAL!) 1x(PUMP-2!, 2 SEAL-2?)[approval]"]
    expect shop.view(id).lines[0].asked_price == 102
  })
}

test "a line that opens again keeps its approved and declined prices, and its place in the queue" {
  with_server(() => {
    shop = open_shop()
    for (part, price, stock) in [("V", 100, 0), ("V2", 120, 1)] {
      shop.add_part(part, price, stock)
    }

    _ = shop.replace("V > V2")
    id = shop.order([("V", 1)])
    _ = (decide(shop.sales, id, "approve", 120), shop.set_price("V2", 150))
    _ = (decide(shop.sales, id, "decline", 150), shop.set_price("V2", 120))
    expect shop.ship(id, [(1, "V2", 1)]).int_at("lines.0.filled") == 1
    later = shop.order([("V2", 1)])

    _ = shop.take_back(id, [(1, "V2", 1)])
    expect shop.plan(id) == ["1x(V2)"] and shop.plan(later) == ["1x(V2?)"]
    expect shop.ann.get("/orders?having=ready_pieces").int_at("items.0.id") == id
    _ = shop.set_price("V2", 150)
    expect shop.plan(id) == ["1x(V?)"] and shop.view(id).lines[0].asked_price is none
    expect shop.ann.post("/orders/{id}/lines/1/cancel", "").status() == 200
  })
}

test "two clerks at once can't take back the same piece" {
  with_server(() => {
    shop = open_shop()
    id = ship_two_pumps(shop)
    statuses = tasks.map_index(2, _ => shop.take_back(id, [(1, "SEAL", 3)]).status())
    expect statuses.sorted() == [201, 409] and shop.stock("SEAL") == 8
    expect shop.ann.get("/orders/{id}/returns").int_at("items.size") == 1
  })
}

// ## Returns and sets

const changed_over: List<Text> = ["1x(A2)", "1x(B2)"]

test "taking back the old part of a set that can't be finished changes both orders over" {
  with_server(() => {
    shop = open_shop()
    (first, second) = two_orders_of_a_pair(shop)
    _ = (shop.ship(first, [(1, "A", 1)]), shop.change_stock("B", -1))
    expect shop.plan(first) == ["1x(A!)", "1x(B?)"] and shop.plan(second) == held_pair

    _ = shop.take_back(first, [(1, "A", 1)])
    expect shop.plan(first) == changed_over
      and shop.plan(second) == changed_over
      and shop.stock("A") == 1
    for id in [first, second] { expect shop.ship(id, [(1, "A2", 1)]).status() == 201 }
  })
}

test "a return can leave a finished order partway through an old set, and another ends that" {
  with_server(() => {
    shop = open_shop()
    (first, second) = two_orders_of_a_pair(shop)
    _ = shop.ship(first, [(1, "A", 1), (2, "B", 1)])
    expect shop.plan(second) == changed_over

    _ = shop.take_back(first, [(2, "B", 1)], restock: false)
    expect shop.plan(first) == ["1x(A!)", "1x(B?)"] and shop.plan(second) == held_pair
    _ = shop.take_back(first, [(1, "A", 1)], restock: false)
    expect shop.plan(first) == changed_over and shop.plan(second) == changed_over
  })
}

test "a machine may have old parts again once all of its new ones have come back" {
  with_server(() => {
    shop = open_shop()
    stock_one_old_pair(shop)
    id = shop.order([("A", 1), ("B", 1)])
    _ = shop.change_stock("B", -1)
    _ = (shop.ship(id, [(1, "A2", 1), (2, "B2", 1)]), shop.change_stock("B", 1))
    _ = shop.take_back(id, [(1, "A2", 1)])
    expect shop.plan(id) == ["1x(A2)", "1x(B2!)"]

    _ = shop.take_back(id, [(2, "B2", 1)])
    expect shop.plan(id) == ["1x(A)", "1x(B)"] and shop.ship(id, [(1, "A", 1)]).status() == 201
  })
}

test "a machine may have old parts again once a withdrawn replacement's new one has come back" {
  with_server(() => {
    shop = open_shop()
    id = start_pair_with(shop, "A3", ["A > A2; B > B2", "A2 > A3"])
    _ = (shop.engineer.post("/replacements/2/withdraw", ""), shop.change_stock("A", 1))
    expect shop.plan(id) == ["1x(A3!)", "1x(B2)"]
    _ = shop.take_back(id, [(1, "A3", 1)])
    expect shop.plan(id) == ["1x(A)", "1x(B)"] and shop.ship(id, [(2, "B", 1)]).status() == 201
  })
}

test "a part still counts as sent while one of it is kept" {
  with_server(() => {
    shop = open_shop()
    stock_pair(shop)
    id = shop.order([("A", 2), ("B", 1)])
    _ = (shop.change_stock("A", 1), shop.replace("A > A2; B > B2"), shop.change_stock("B", 1))
    _ = (shop.ship(id, [(1, "A", 2)]), shop.change_stock("B", -1))
    _ = shop.take_back(id, [(1, "A", 1)])
    expect shop.plan(id) == ["1x(A!) 1x(A)", "1x(B?)"]
  })
}

test "a return gives an order first call on the rest of its old set, and another takes that away" {
  with_server(() => {
    shop = open_shop()
    stock_one_old_pair(shop)
    shop.add_part("C", 1)
    (earlier, id) = (shop.order([("C", 1)], serial: 200), shop.order([("A", 1), ("B", 1)]))
    _ = (shop.ship(id, [(1, "A", 1), (2, "B", 1)]), shop.add_lines(earlier, [("B", 1)]))
    _ = shop.take_back(id, [(2, "B", 1)])
    expect shop.plan(id) == partway_pair and shop.plan(earlier)[1] == "1x(B?)"

    _ = shop.take_back(id, [(1, "A", 1)])
    expect shop.plan(id) == changed_over and shop.plan(earlier)[1] == "1x(B)"
  })
}

test "an old part that comes back after a change-over is held until the rest of its set does" {
  with_server(() => {
    shop = open_shop()
    (first, second) = two_orders_of_a_pair(shop)
    _ = (shop.ship(first, [(1, "A", 1), (2, "B", 1)]), shop.ship(second, [(1, "A2", 1)]))
    _ = shop.take_back(first, [(2, "B", 1)])
    expect shop.plan(first) == ["1x(A!)", "1x(B?)[would_mix]"]
    expect shop.plan(second) == ["1x(A2!)", "1x(B2)"]

    _ = shop.take_back(first, [(1, "A", 1)])
    expect shop.plan(first) == changed_over
  })
}

test "a return that races with a shipment can't start a machine on a set that it leaves partway" {
  shipping = each(0, 1)
  with_server(() => {
    shop = open_shop()
    (first, second) = two_orders_of_a_pair(shop)
    _ = shop.ship(first, [(1, "A", 1), (2, "B", 1)])
    replies = tasks.map_index(2, i => if i == shipping {
      shop.ship(second, [(1, "A2", 1)])
    } else {
      shop.take_back(first, [(2, "B", 1)])
    })

    expect replies[1 - shipping].status() == 201
    if replies[shipping].status() == 201 {
      expect shop.plan(first) == ["1x(A!)", "1x(B?)[would_mix]"]
    } else {
      expect replies[shipping].text_at("code") == "not_ready"
      expect shop.plan(first) == partway_pair and shop.plan(second) == held_pair
    }
  })
}
