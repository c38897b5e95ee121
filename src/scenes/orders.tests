// Placing an order, reading it, and rewriting its waiting lines.
import keys { KeyChecks }
import tasks
import server/scenarios
import /src/catalog { SerialRange }
import /src/main { with_server }
import /src/scene { add_customer, open_shop, order }

with scenarios
with Keys, KeyChecks = scene.fake_keys()

test "an order keeps the price of the day that it was placed" {
  with_server(() => {
    shop = open_shop()
    shop.add_part("A", 10)
    placed = order(shop.ann, [("A", 3)])
    expect placed.status() == 201 and placed.text_at("reference") == "PO 7"
    expect shop.set_price("A", 99).status() == 200

    shown = shop.ann.get("/orders/{placed.int_at("id")}")
    expect shown.json_at("lines.0.ordered") == `{"part":"A","quantity":3,"unit_price":10.00}`
    expect shown.json_at("lines.0.supply.0.unit_price") == "10.00"
    expect shown.text_at("lines.0.status") == "waiting" and shown.int_at("lines.0.filled") == 0
    expect shop.ann.get("/orders?having=open_lines").int_at("items.size") == 1
    expect shop.ann.get("/orders?having=ready_pieces").int_at("items.size") == 0
  })
}

// This runs many times, and loses a different reply each time.
test "a retry doesn't order twice, even if a reply is lost" {
  with_server(() => {
    shop = open_shop()
    shop.add_part("A", 10)
    ann = shop.ann.with_header("idempotency-key", "k")
    _ = simulate(only: [:lost_reply], () => order(ann, [("A", 1)]))
    expect order(ann, [("A", 1)]).status() == 201
    expect ann.get("/orders").int_at("items.size") == 1
  })
}

// ## Rewriting

test "a waiting line is rewritten when its part is replaced, on the machines that it fits" {
  with_server(() => {
    shop = open_shop()
    shop.add_part("A", 100, stock: 1)
    for part in ["X", "Y", "Z"] { shop.add_part(part, 20, stock: 10) }
    (first, second) = (shop.order([("A", 3)], serial: 100), shop.order([("A", 1)], serial: 200))
    expect shop.plan(first) == ["1x(A) 2x(A?)"]

    expect shop.replace("A > X, 2 Y, Z", [SerialRange { to: 199 }]).status() == 201
    expect shop.plan(first) == ["1x(A) 2x(X, 2 Y, Z)"] and shop.plan(second) == ["1x(A?)"]

    shown = shop.ann.get("/orders/{first}")
    expect shown.json_at("lines.0.ordered") == `{"part":"A","quantity":3,"unit_price":100.00}`
    expect shown.json_at("lines.0.supply.1.unit_price") == "80.00"
    expect shown.json_at("lines.0.supply.1.ready.1.via")
      == `[{"replacement":1,"replaces":"A","quantity":2}]`
  })
}

test "plans follow the stock and the prices, all along a chain" {
  with_server(() => {
    shop = open_shop()
    for part in ["A", "B", "C"] { shop.add_part(part, 10) }
    for swaps in ["B > C", "A > B"] { expect shop.replace(swaps).status() == 201 }
    (first, second) = (shop.order([("A", 2)]), shop.order([("C", 1)]))

    _ = shop.change_stock("C", 2)
    expect shop.plan(first) == ["2x(C)"] and shop.plan(second) == ["1x(C?)"]
    _ = shop.change_stock("A", 1)
    expect shop.plan(first) == ["1x(A) 1x(C)"] and shop.plan(second) == ["1x(C)"]
    _ = shop.change_stock("C", -2)
    expect shop.plan(first) == ["1x(A) 1x(C?)"] and shop.plan(second) == ["1x(C?)"]
    _ = shop.set_price("C", 7)
    expect shop.view(first).lines[0].supply[1].unit_price == 7
  })
}

test "when several order the last piece at once, only one is promised it" {
  with_server(() => {
    shop = open_shop()
    shop.add_part("A", 10, stock: 1)
    ids = tasks.map_index(3, _ => shop.order([("A", 1)]))
    expect ids.flat_map(id => shop.plan(id)).sorted() == ["1x(A)", "1x(A?)", "1x(A?)"]
  })
}

test "the stock that one page of orders is promised isn't promised to the next" {
  with_server(() => {
    shop = open_shop()
    shop.add_part("A", 10, stock: 201)
    (full, later) = (shop.order(List.filled(200, ("A", 1))), shop.order([("A", 2)]))
    expect shop.view(full).ready.size == 200 and shop.plan(later) == ["1x(A) 1x(A?)"]
  })
}

// ## Reading an order in parts

test "an ordinary order is one reply, and can also be read from any line on" {
  with_server(() => {
    shop = open_shop()
    shop.add_part("F", 10, stock: 9)
    path = "/orders/{shop.order([("F", 1), ("F", 2), ("F", 3)])}"
    expect not shop.ann.get(path).body.contains("next")
    expect shop.ann.get("{path}?after=0").body == shop.ann.get(path).body

    rest = shop.ann.get("{path}?after=2")
    expect rest.int_at("lines.size") == 1 and rest.int_at("lines.0.number") == 3
    expect rest.json_at("ready") == `[{"line":3,"part":"F","quantity":3}]`
    expect shop.ann.get("{path}?after=3").int_at("lines.size") == 0
    expect add_customer(shop.sales, "bo", [300]).get("{path}?after=1").status() == 404
  })
}

test "an order can't be read after anything but a line's number" {
  with_server(() => {
    shop = open_shop()
    shop.add_part("F", 10)
    id = shop.order([("F", 1)])
    for after in ["-1", "x"] {
      expect shop.ann.get("/orders/{id}?after={after}").status() == 400
    }
  })
}
