// These tests run the real server beside an empty database, on a simulated network and clock.
import json
import server/db { Schema }
import server/scenarios { anonymous }
import server/test_db
import ./scene { add_account, add_customer, admin, open_shop }

with scenarios
with Keys, KeyChecks = scene.fake_keys()

fn with_server(steps: fn()) { test_db.run(main, database.Migrations.steps, steps) }

const pump = `{"number":"P-1","name":"Pump","price":120.50}`

test "only an admin hands out tokens, and a new token ends the last one" {
  with_server(() => {
    (id, eve) = add_account("eve", :engineer)
    expect anonymous().post("/parts", pump).status() == 401
    expect eve.post("/accounts/{id}/token", "").status() == 403
    expect admin().post("/accounts/{id}/token", "").status() == 201
    expect eve.post("/parts", pump).status() == 401
  })
}

test "an engineer adds a part, once" {
  with_server(() => {
    (_, eve) = add_account("eve", :engineer)
    expect admin().post("/parts", pump).status() == 403
    expect eve.post("/parts", pump).body
      == `{"number":"P-1","name":"Pump","price":120.50,"stock":0}`
    expect eve.post("/parts", pump).text_at("code") == "number_taken"
    expect eve.post("/parts", pump.replace("P-1", "..")).status() == 400
    expect eve.post("/parts", pump.replace("120.50", "-1")).status() == 400
    expect eve.post("/parts", pump.replace("120.50", "1.005")).status() == 400
  })
}

test "the warehouse keeps the stock, and sales the prices" {
  with_server(() => {
    shop = open_shop()
    shop.add_part("A", 10, stock: 3)
    expect shop.change_stock("A", -4).text_at("code") == "not_in_stock"
    expect shop.change_stock("A", -1).int_at("stock") == 2
    expect shop.change_stock("B", 1).status() == 404
    expect shop.set_price("A", 12).json_at("price") == "12.00"
    expect shop.engineer.put("/parts/A/price", `{"price":1}`).status() == 403
    expect shop.ann.post("/parts/A/stock", `{"change":1}`).status() == 403
    expect shop.ann.get("/parts/A").int_at("stock") == 2
    expect shop.ann.get("/parts").json_at("items.0.price") == "12.00"
  })
}

test "a machine has one customer, who sees only their own" {
  with_server(() => {
    shop = open_shop()
    bo = add_customer(shop.sales, "bo", [300])
    expect bo.get("/machines").int_at("items.size") == 1
    expect shop.engineer.get("/machines").int_at("items.size") == 3

    bo_id = bo.get("/machines").int_at("items.0.customer_id")
    taken = json.object().int("serial", 100).int("customer_id", bo_id).finish()
    expect shop.sales.post("/machines", taken).text_at("code") == "serial_taken"
    expect bo.post("/machines", taken).status() == 403
    expect shop.sales.post("/machines", `{"serial":7,"customer_id":1}`).status() == 400
  })
}
