// A higher price waits for a sales engineer.
import keys { KeyChecks }
import server/scenarios
import server/test_db
import /src/main { with_server }
import /src/scene { Shop, admin, decide, open_shop }
import ./setups { order_with_dearer_successor, record_pump_kit }

with scenarios
with Keys, KeyChecks = scene.fake_keys()

test "a higher price waits for a sales engineer, and so does each further rise" {
  with_server(() => {
    shop = open_shop()
    id = order_with_dearer_successor(shop)
    expect shop.plan(id) == ["2x(B?)[approval]"]
    expect shop.sales.get("/approvals").json_at("items.0.line.asked_price") == "150.00"
    for other in [shop.ann, shop.engineer, shop.warehouse, admin()] {
      expect decide(other, id, "approve", 150).status() == 403
    }

    expect decide(shop.sales, id, "approve", 150).text_at("lines.0.status") == "ready"
    expect shop.sales.get("/approvals").int_at("items.size") == 0

    _ = shop.set_price("B", 160)
    expect shop.plan(id) == ["2x(B?)[approval]"]
    expect decide(shop.sales, id, "approve", 150).text_at("code") == "price_not_asked"
    expect decide(shop.sales, id, "approve", 999).text_at("code") == "price_not_asked"
    expect decide(shop.sales, id, "approve", 160).text_at("lines.0.status") == "ready"
    expect test_db.rows("select count(*) from price_decision") == [["2"]]
  })
}

test "a declined line waits for old stock or a lower price, unless it's approved after all" {
  with_server(() => {
    shop = open_shop()
    id = order_with_dearer_successor(shop)
    expect decide(shop.sales, id, "decline", 150).text_at("lines.0.status") == "waiting"
    _ = shop.change_stock("A", 1)
    expect shop.plan(id) == ["1x(A) 1x(A?)"]

    _ = shop.set_price("B", 140)
    expect shop.plan(id) == ["1x(A) 1x(B?)[approval]"]
    expect decide(shop.sales, id, "decline", 140).status() == 200
    expect decide(shop.sales, id, "approve", 140).status() == 200
    expect shop.plan(id) == ["1x(A) 1x(B)"]
  })
}

// ## Stock and held units

// The pump's dearer kit would take both of the seals, which the second line wants too.
fn order_pump_and_seals(shop: Shop) -> Int {
  record_pump_kit(shop, successor_price: 110, seal_stock: 2)
  shop.order([("PUMP", 1), ("SEAL", 2)])
}

test "a held unit leaves its stock to the next line, and takes it back once it's approved" {
  with_server(() => {
    shop = open_shop()
    (id, later) = (order_pump_and_seals(shop), shop.order([("SEAL", 2)]))
    expect shop.plan(id) == ["1x(PUMP-2?, 2 SEAL?)[approval]", "2x(SEAL)"]
    expect shop.view(id).lines[0].asked_price == 120 and shop.plan(later) == ["2x(SEAL?)"]

    expect decide(shop.sales, id, "approve", 120).status() == 200
    expect shop.plan(id) == ["1x(PUMP-2, 2 SEAL)", "2x(SEAL?)"]
    expect shop.plan(later) == ["2x(SEAL?)"]
  })
}

test "a held unit doesn't push the next line on to a dearer successor" {
  with_server(() => {
    shop = open_shop()
    id = order_pump_and_seals(shop)
    shop.add_part("SEAL-2", 8, stock: 9)
    expect shop.replace("SEAL > SEAL-2").status() == 201
    expect shop.plan(id)[1] == "2x(SEAL)" and shop.view(id).lines[1].supply[0].unit_price == 5

    asked = shop.sales.get("/approvals")
    expect asked.int_at("items.size") == 1 and asked.int_at("items.0.line.number") == 1
  })
}

test "the price that's asked covers every held unit of the line" {
  with_server(() => {
    shop = open_shop()
    for (part, price, stock) in [("V", 100, 0), ("V2", 120, 1), ("V3", 150, 9)] {
      shop.add_part(part, price, stock)
    }

    for swaps in ["V > V2", "V2 > V3"] { _ = shop.replace(swaps) }
    id = shop.order([("V", 3)])
    expect shop.view(id).lines[0].asked_price == 150
    expect decide(shop.sales, id, "approve", 150).status() == 200
    expect shop.plan(id) == ["1x(V2) 2x(V3)"]
  })
}
