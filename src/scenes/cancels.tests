// Canceling a line, or some of its units.
import keys { KeyChecks }
import tasks
import server/scenarios
import /src/main { with_server }
import /src/scene { Shop, add_customer, decide, open_shop }
import ./setups { pump_kit, ship_two_pumps, stock_one_old_pair, tallies }

with scenarios
with Keys, KeyChecks = scene.fake_keys()

test "canceling frees the stock, and doesn't fill a kit that has partly shipped" {
  with_server(() => {
    shop = open_shop()
    for (part, stock) in [("A", 0), ("X", 2), ("Y", 2)] { shop.add_part(part, 10, stock) }
    _ = (shop.set_price("A", 20), shop.replace("A > X, Y"))
    (first, second) = (shop.order([("A", 3)]), shop.order([("Y", 1)]))
    _ = shop.ship(first, [(1, "X", 2), (1, "Y", 1)])
    expect shop.plan(second) == ["1x(Y?)"]

    expect shop.ann.post("/orders/{first}/lines/1/cancel", "").int_at("lines.0.filled") == 1
    expect shop.plan(first) == ["1x(X!, Y!) 1x(X!)"] and shop.plan(second) == ["1x(Y)"]
    expect shop.ship(first, [(1, "Y", 1)]).text_at("code") == "not_ready"
    expect tallies(shop, first) == (:canceled, 1, 2) and tallies(shop, second) == (:ready, 0, 0)
  })
}

// ## Canceling some of a line's units

// Three of the five are in stock.
fn order_five_filters(shop: Shop) -> Int {
  shop.add_part("FILTER", 10, stock: 3)
  shop.order([("FILTER", 5)])
}

fn ship_three_filters(shop: Shop) -> Int {
  id = order_five_filters(shop)
  expect shop.ship(id, [(1, "FILTER", 3)]).status() == 201
  id
}

test "the units that a cancel leaves keep their price and their place in the queue" {
  with_server(() => {
    shop = open_shop()
    id = ship_three_filters(shop)
    _ = shop.set_price("FILTER", 12)
    later = shop.order([("FILTER", 1)])
    _ = shop.take_back(id, [(1, "FILTER", 1)])
    reply = shop.give_up(id, 1)
    expect reply.status() == 200 and reply.body == shop.ann.get("/orders/{id}").body
    expect tallies(shop, id) == (:ready, 2, 1)
    expect shop.plan(id) == ["2x(FILTER!) 1x(FILTER) 1x(FILTER?)"]
    expect shop.view(id).lines[0].supply.all(batch => batch.unit_price == 10)

    _ = shop.change_stock("FILTER", 1)
    expect shop.plan(id) == ["2x(FILTER!) 2x(FILTER)"] and shop.plan(later) == ["1x(FILTER?)"]
    _ = shop.ship(id, [(1, "FILTER", 2)])
    expect tallies(shop, id) == (:filled, 4, 1)
  })
}

test "units that are given up leave their stock to the next order, until none is left" {
  with_server(() => {
    shop = open_shop()
    (id, later) = (order_five_filters(shop), shop.order([("FILTER", 2)]))
    expect shop.ann.get("/orders/{later}").int_at("lines.0.canceled") == 0
    _ = (shop.give_up(id, 1), shop.give_up(id, 3))
    expect tallies(shop, id) == (:ready, 0, 4)
    expect shop.plan(id) == ["1x(FILTER)"] and shop.plan(later) == ["2x(FILTER)"]

    expect shop.sales.post("/orders/{id}/lines/1/cancel", `{"units":1}`).status() == 200
    expect tallies(shop, id) == (:canceled, 0, 5) and shop.plan(id) == [""]
    refusal = shop.give_up(id, 1)
    expect refusal.status() == 409 and refusal.text_at("code") == "closed"
  })
}

test "a cancel that's refused changes nothing, and one that's repeated counts once" {
  with_server(() => {
    shop = open_shop()
    id = ship_three_filters(shop)
    (path, before) = ("/orders/{id}/lines/1/cancel", shop.view(id))
    for units in [3, 10_001, Int.max_value()] {
      refusal = shop.give_up(id, units)
      expect refusal.status() == 409 and refusal.text_at("code") == "too_many_units"
    }

    for units in ["0", "-1", "1.5", "null", `"1"`, "true"] {
      expect shop.ann.post(path, "\{\"units\":{units}}").status() == 400
    }

    for bad in [`{"unit":1}`, `{"units":1`, "1"] { expect shop.ann.post(path, bad).status() == 400 }
    expect add_customer(shop.sales, "bo", [300]).post(path, `{"units":1}`).status() == 404
    expect shop.warehouse.post(path, `{"units":1}`).status() == 403
    expect shop.give_up(id, 1, line: 2).status() == 404 and shop.view(id).lines == before.lines

    keyed = Shop { ..shop, ann: shop.ann.with_header("idempotency-key", "one fewer") }
    first = keyed.give_up(id, 1)
    expect keyed.give_up(id, 1).body == first.body and tallies(shop, id) == (:waiting, 3, 1)
    expect shop.give_up(id, 2).text_at("code") == "too_many_units"
    expect shop.ann.post(path, each("", "\{}")).status() == 200
    expect tallies(shop, id) == (:canceled, 3, 2)
  })
}

test "a line is filled once its other units are given up, and a return opens it again" {
  with_server(() => {
    shop = open_shop()
    id = ship_three_filters(shop)
    _ = shop.give_up(id, 2)
    expect tallies(shop, id) == (:filled, 3, 2) and shop.give_up(id, 1).text_at("code") == "closed"
    expect shop.ann.get("/orders?having=open_lines").int_at("items.size") == 0

    _ = shop.take_back(id, [(1, "FILTER", 1)], restock: false)
    expect tallies(shop, id) == (:waiting, 2, 2) and shop.plan(id) == ["2x(FILTER!) 1x(FILTER?)"]
  })
}

// Two of the three are in stock, and the third would cost 130.
fn order_three_valves(shop: Shop) -> Int {
  for (part, price, stock) in [("VALVE", 100, 2), ("VALVE-2", 130, 9)] {
    shop.add_part(part, price, stock)
  }

  _ = shop.replace("VALVE > VALVE-2")
  shop.order([("VALVE", 3)])
}

test "the price that's asked goes by the units that a cancel leaves" {
  with_server(() => {
    shop = open_shop()
    id = order_three_valves(shop)
    expect shop.view(id).lines[0].asked_price == 130
    _ = shop.give_up(id, 1)
    expect shop.plan(id) == ["2x(VALVE)"] and shop.view(id).lines[0].asked_price is none
    expect shop.sales.get("/approvals").int_at("items.size") == 0
  })
}

test "a line that gives up a unit keeps its approved and declined prices" {
  with_server(() => {
    shop = open_shop()
    id = order_three_valves(shop)
    _ = (decide(shop.sales, id, "approve", 130), shop.set_price("VALVE-2", 150))
    _ = decide(shop.sales, id, "decline", 150)
    reply = shop.give_up(id, 1)
    expect reply.json_at("lines.0.approved_price") == "130.00"
    expect reply.json_at("lines.0.declined_price") == "150.00"
  })
}

test "a set goes by the units that a cancel leaves" {
  with_server(() => {
    shop = open_shop()
    stock_one_old_pair(shop)
    id = shop.order([("A", 2), ("B", 2)])
    expect shop.plan(id) == ["2x(A2)", "2x(B2)"]
    _ = shop.give_up(id, 1)
    expect shop.plan(id) == ["1x(A2)", "2x(B2)"]
    _ = shop.give_up(id, 1, line: 2)
    expect shop.plan(id) == ["1x(A)", "1x(B)"]
  })
}

test "a partly shipped kit that's given up keeps no stock, and its pieces show until they come back" {
  with_server(() => {
    shop = open_shop()
    (_, id) = (ship_two_pumps(shop), shop.order([("PUMP", 2)]))
    later = shop.order([("SEAL", 3)])
    _ = shop.ship(id, [(1, "PUMP-2", 2)])
    _ = shop.give_up(id, 1)
    expect shop.plan(id) == ["1x(PUMP-2!, 2 SEAL) 1x(PUMP-2!)"] and shop.plan(later) == ["3x(SEAL)"]
    expect shop.ship(id, [(1, "SEAL", 3)]).text_at("code") == "not_ready"
    _ = shop.ship(id, [(1, "SEAL", 2)])
    expect tallies(shop, id) == (:filled, 1, 1)

    expect shop.take_back(id, [(1, "PUMP-2", 1)]).json_at("credit") == "90.00"
    expect tallies(shop, id) == (:filled, 1, 1) and shop.plan(id) == ["1x(PUMP-2!, 2 SEAL!)"]
  })
}

test "a kit that's given up isn't held, and a stand-in doesn't bring it back" {
  with_server(() => {
    shop = open_shop()
    (_, id) = (ship_two_pumps(shop), shop.order([("PUMP", 2)]))
    _ = shop.ship(id, [(1, "PUMP-2", 2)])
    _ = (shop.engineer.post("/replacements/1/withdraw", ""), shop.give_up(id, 1))
    expect shop.plan(id) == ["1x(PUMP-2!, 2 SEAL?)[withdrawn] 1x(PUMP-2!)"]
    _ = shop.replace(pump_kit)
    expect shop.plan(id) == ["1x(PUMP-2!, 2 SEAL) 1x(PUMP-2!)"]

    expect shop.ann.post("/orders/{id}/lines/1/cancel", "").status() == 200
    expect shop.take_back(id, [(1, "PUMP-2", 2)]).status() == 201
    expect tallies(shop, id) == (:canceled, 0, 2) and shop.plan(id) == [""]
  })
}

test "an order isn't partway for a unit that it gave up, but what that has shipped still counts" {
  with_server(() => {
    shop = open_shop()
    stock_one_old_pair(shop)
    for part in ["K", "C"] { shop.add_part(part, 150) }
    _ = shop.replace("K > A, B")
    id = shop.order([("K", 1), ("C", 1)])
    _ = shop.ship(id, [(1, "A", 1)])
    other = shop.order([("B2", 1)])
    expect shop.plan(other) == ["1x(B2?)[would_mix]"]

    _ = (shop.give_up(id, 1), shop.add_lines(id, [("B2", 1)]))
    expect shop.plan(id) == ["1x(A!)", "1x(C?)", "1x(B2?)[would_mix]"]
    expect shop.ship(other, [(1, "B2", 1)]).status() == 201
  })
}

test "when several give up units while those ship, each unit goes just one way" {
  with_server(() => {
    shop = open_shop()
    shop.add_part("FILTER", 10, stock: 9)
    id = shop.order([("FILTER", 3)])
    statuses = tasks.map_index(4, at => {
      if at % 2 == 0 {
        shop.give_up(id, 1).status()
      } else {
        shop.ship(id, [(1, "FILTER", 1)]).status()
      }
    })

    (canceled, shipped) = (statuses.count(code => code == 200), statuses.count(code => code == 201))
    expect canceled + shipped == 3 and statuses.has(409)
    expect tallies(shop, id) == (:filled, shipped, canceled) and shop.stock("FILTER") == 9 - shipped
  })
}

test "a cancel's body is checked before its line" {
  with_server(() => {
    shop = open_shop()
    id = order_five_filters(shop)
    expect shop.give_up(id, 0, line: 9).status() == 400
    expect shop.give_up(id, 1, line: 9).status() == 404
  })
}
