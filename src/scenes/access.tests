// Tokens and roles, and keeping customers apart.
import json
import keys { KeyChecks }
import server/access_test { Customer }
import server/scenarios { anonymous }
import server/two_worlds
import /src/main { with_server }
import /src/samples
import /src/scene { Shop, add_account, add_customer, admin, decide, open_shop, order }

with scenarios
with Keys, KeyChecks = scene.fake_keys()

const new_part = `{"number":"P-1","name":"Pump","price":120.50}`

test "only an admin hands out tokens, and a new token ends the last one" {
  with_server(() => {
    (id, eve) = add_account("eve", :engineer)
    expect anonymous().post("/parts", new_part).status() == 401
    expect eve.post("/accounts/{id}/token", "").status() == 403
    expect admin().post("/accounts/{id}/token", "").status() == 201
    expect eve.post("/parts", new_part).status() == 401
  })
}

test "a token that was handed out for the built-in admin is ended by asking for another" {
  with_server(() => {
    token = admin().post("/accounts/1/token", "").text_at("token")
    holder = anonymous().with_header("authorization", "Bearer {token}")
    expect holder.get("/parts").status() == 200
    expect admin().post("/accounts/1/token", "").status() == 201
    expect holder.get("/parts").status() == 401 and admin().get("/parts").status() == 200
  })
}

// ## Keeping customers apart

test "a machine has one customer, who sees only their own" {
  with_server(() => {
    shop = open_shop()
    bo = add_customer(shop.sales, "bo", [300])
    expect bo.get("/machines").int_at("items.size") == 1
    expect shop.engineer.get("/machines").int_at("items.size") == 3

    bo_id = bo.get("/machines").int_at("items.0.customer_id")
    taken = json.object().int("serial", 100).int("customer_id", bo_id).finish()
    expect shop.sales.post("/machines", taken).text_at("code") == "serial_taken"
    expect bo.post("/machines", taken).status() == 403
    expect shop.sales.post("/machines", `{"serial":7,"customer_id":1}`).status() == 400
  })
}

test "a customer orders only for their own machines, and sales for anyone's" {
  with_server(() => {
    shop = open_shop()
    shop.add_part("A", 10)
    bo = add_customer(shop.sales, "bo", [300])
    expect order(bo, [("A", 1)], serial: 100).status() == 404
    expect order(shop.warehouse, [("A", 1)]).status() == 403
    expect order(bo, [("A", 1), ("NONE", 1)], serial: 300).text_at("code") == "unknown_part"
    expect order(bo, [("A", 0)], serial: 300).status() == 400

    id = order(shop.sales, [("A", 1)], serial: 100).int_at("id")
    expect shop.ann.get("/orders/{id}").status() == 200 and bo.get("/orders/{id}").status() == 404
    expect bo.get("/orders").int_at("items.size") == 0
  })
}

// A customer with a machine, an open order, a packing list and a return note, and staff who can
// serve them.
fn set_up_customer(name: Str) -> Customer {
  serial = 1000 + (access_test.names.find(name) else panic("the test passes one of its names"))
  sales = add_account("sales", :sales).1
  shop = Shop {
    engineer: add_account("engineer", :engineer).1,
    warehouse: add_account("warehouse", :warehouse).1,
    ann: add_customer(sales, name, [serial]),
    sales,
  }

  (part, successor) = ("A{serial}", "B{serial}")
  shop.add_part(part, 10, stock: 3)
  shop.add_part(successor, 20)
  _ = shop.set_price(part, 11)
  mistaken = shop.replace("{part} > 2 {successor}").int_at("id")
  correction =
    json.object().put("swaps", samples.swaps("{part} > {successor}")).int("corrects", mistaken)
  _ = shop.engineer.post("/replacements", correction.finish())

  wanted =
    `"lines":[{"part":"PART","quantity":5},{"part":"PART","quantity":5}]`.replace("PART", part)
  id = shop.ann.post("/orders", "\{\"serial\":{serial},\"reference\":\"{name}\",{wanted}}")
    .int_at("id")
  _ = shop.ann.post("/orders/{id}/lines", "\{{wanted}}")
  _ = shop.give_up(id, 1, line: 4)
  _ = shop.ann.post("/orders/{id}/lines/4/cancel", "")
  _ = sales.get("/approvals")
  _ = decide(sales, id, "approve", 20)
  _ = shop.ann.get("/shipments/{shop.ship(id, [(1, part, 2)]).int_at("id")}")
  _ = shop.ann.get("/returns/{shop.take_back(id, [(1, part, 1)]).int_at("id")}")

  Customer {
    people: [shop.ann],
    staff: [shop.sales, shop.engineer, shop.warehouse, admin()],
    staff_only: [
      "/accounts/*",
      "POST /machines",
      "POST PUT /parts/*",
      "POST /replacements/*",
      "/approvals",
      "/orders/:id/lines/:number/decision",
      "POST /orders/:id/shipments",
      "POST /orders/:id/returns",
    ],
  }
}

// This finds each route by itself, including any that's added later.
test "each route keeps customers apart" {
  set_time_limit(5m)

  // The catalog is the same for every customer.
  access_test.run(with_server, set_up_customer, [
    :shared("GET /parts/*"),
    :shared("GET /replacements"),
    :shared_input("POST /orders/*", "part"),
  ])
}

// The parts are out of stock, since it's no secret that stock has gone to an earlier order.
test "another customer can't tell what an order is for, even from a refusal" {
  set_time_limit(5m)
  two_worlds.run(with_server, worlds => {
    shop = open_shop()
    bo = add_customer(shop.sales, "bo", [300])
    for part in ["A", "B"] { shop.add_part(part, 10) }
    _ = order(bo, [("A", 1)], serial: 300)
    id = worlds
      .secretly_either(
        owner: shop.ann,
        outsiders: [bo, anonymous()],
        () => order(shop.ann, [("A", 1)], serial: 100),
        () => order(shop.ann, [("B", 7), ("A", 2)], serial: 200),
      )
      .int_at("id")

    _ = bo.post("/orders/{id}/lines", `{"lines":[{"part":"A","quantity":1}]}`)
    _ = bo.post("/orders/{id}/lines/2/cancel", "")
    _ = bo.post("/orders/{id}/lines/1/cancel", `{"units":2}`)
    worlds.also_get(["/orders?having=open_lines", "/orders?having=ready_pieces"])
  })
}
