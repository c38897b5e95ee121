// Parts, their prices and stock, and recording replacements.
import keys { KeyChecks }
import tasks
import server/scenarios
import /src/catalog { SerialRange }
import /src/main { with_server }
import /src/scene { add_account, admin, open_shop }

with scenarios
with Keys, KeyChecks = scene.fake_keys()

const pump = `{"number":"P-1","name":"Pump","price":120.50}`

test "an engineer adds a part, once" {
  with_server(() => {
    (_, eve) = add_account("eve", :engineer)
    expect admin().post("/parts", pump).status() == 403
    expect eve.post("/parts", pump).body
      == `{"number":"P-1","name":"Pump","price":120.50,"stock":0}`
    expect eve.post("/parts", pump).text_at("code") == "number_taken"
    expect eve.post("/parts", pump.replace("P-1", "..")).status() == 400
    expect eve.post("/parts", pump.replace("120.50", "-1")).status() == 400
    expect eve.post("/parts", pump.replace("120.50", "1.005")).status() == 400
  })
}

test "the warehouse keeps the stock, and sales the prices" {
  with_server(() => {
    shop = open_shop()
    shop.add_part("A", 10, stock: 3)
    expect shop.change_stock("A", -4).text_at("code") == "not_in_stock"
    expect shop.change_stock("A", -1).int_at("stock") == 2
    expect shop.change_stock("B", 1).status() == 404
    expect shop.set_price("A", 12).json_at("price") == "12.00"
    expect shop.engineer.put("/parts/A/price", `{"price":1}`).status() == 403
    expect shop.ann.post("/parts/A/stock", `{"change":1}`).status() == 403
    expect shop.ann.get("/parts/A").int_at("stock") == 2
    expect shop.ann.get("/parts").json_at("items.0.price") == "12.00"
  })
}

// ## Replacements

test "an engineer records a replacement, and anyone can look it up" {
  with_server(() => {
    shop = open_shop()
    for part in ["A", "B", "X", "Y", "Z"] { shop.add_part(part, 10) }
    recorded = shop.replace("B > Z; A > X, 2 ~Y", [SerialRange { from: 100, to: 150 }])
    expect recorded.status() == 201
    expect recorded.json_at("swaps.1.becomes.1") == `{"part":"Y","quantity":2,"is_common":true}`
    expect shop.replace("X > Y").status() == 201

    expect shop.ann.get("/replacements").int_at("items.size") == 2
    expect shop.ann.get("/replacements?part=Z").json_at("items") == "[{recorded.body}]"
    expect shop.sales.post("/replacements", "\{}").status() == 403
  })
}

test "a replacement that makes no sense is refused" {
  with_server(() => {
    shop = open_shop()
    for part in ["A", "B", "C", "D"] { shop.add_part(part, 10) }
    for swaps in ["A > 1000 B", "B > C"] { expect shop.replace(swaps).status() == 201 }

    expect shop.replace("A > D", [SerialRange { to: 5 }]).text_at("code") == "overlaps"
    expect shop.replace("C > A").text_at("code") == "circular"
    expect shop.replace("C > 101 D").text_at("code") == "too_large"
    expect shop.replace("C > NONE").text_at("code") == "unknown_part"
    for swaps in ["C > D; C > D", "C > D, D", "C > ~D"] {
      expect shop.replace(swaps).status() == 400
    }

    swaps = `"swaps":[{"part":"C","becomes":[{"part":"D"}]}]`
    for serials in ["[]", `[{"from":2,"to":1}]`] {
      expect shop.engineer.post("/replacements", "\{{swaps},\"serials\":{serials}}").status() == 400
    }

    expect shop.ann.get("/replacements").int_at("items.size") == 2
  })
}

test "two engineers can't close a circle by acting at once" {
  with_server(() => {
    shop = open_shop()
    for part in ["A", "B"] { shop.add_part(part, 10) }
    statuses = tasks.map(["A > B", "B > A"], swaps => shop.replace(swaps).status())
    expect statuses.sorted() == [201, 409]
  })
}
