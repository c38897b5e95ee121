// What a partly shipped kit is committed to, and what the rest of it costs.
import keys { KeyChecks }
import server/scenarios
import /src/line
import /src/main { with_server }
import /src/scene { Shop, decide, open_shop }

with scenarios
with Keys, KeyChecks = scene.fake_keys()

// K becomes M and A, and only M and A3 are in stock. `second` is replacement 2.
fn stock_nested_kit(shop: Shop, second: Str, first: Str = "K > M, A") {
  for (part, price) in [("K", 100), ("A", 30), ("A2", 30), ("X", 5), ("B", 50), ("B2", 50)] {
    shop.add_part(part, price)
  }

  for (part, price) in [("M", 40), ("A3", 30)] { shop.add_part(part, price, stock: 9) }
  for swaps in [first, second] { expect shop.replace(swaps).status() == 201 }
}

test "a kit isn't tied to a replacement that none of it has shipped by" {
  with_server(() => {
    shop = open_shop()
    stock_nested_kit(shop, "A > A2")
    id = shop.order([("K", 2)])
    _ = (shop.ship(id, [(1, "M", 1)]), shop.change_stock("A", 1))
    expect shop.ship(id, [(1, "A", 1)]).int_at("lines.0.filled") == 1
    _ = shop.ship(id, [(1, "M", 1)])
    expect shop.plan(id) == ["1x(M!, A!) 1x(M!, A2?)"]

    _ = (shop.set_price("A3", 70), shop.replace("A > A3", corrects: 2))
    expect shop.plan(id) == ["1x(M!, A!) 1x(M!, A3?)[approval]"]
    expect shop.view(id).lines[0].asked_price == 110

    _ = shop.change_stock("A", 1)
    line = shop.view(id).lines[0]
    expect shop.plan(id) == ["1x(M!, A!) 1x(M!, A)"] and line.asked_price is none
    expect line.supply[1].ready[0].via.map(step => step.replacement) == [1]
  })
}

test "a kit is tied to a replacement for as long as it keeps a piece by it" {
  with_server(() => {
    shop = open_shop()
    stock_nested_kit(shop, "A > A2, X")
    _ = shop.change_stock("A2", 1)
    id = shop.order([("K", 1)])
    _ = (shop.ship(id, [(1, "M", 1), (1, "A2", 1)]), shop.change_stock("A", 1))
    expect shop.plan(id) == ["1x(M!, A2!, X?)"]
    _ = shop.replace("A > A3", corrects: 2)
    expect shop.plan(id) == ["1x(M!, A2!, X?)[withdrawn]"]

    _ = shop.take_back(id, [(1, "A2", 1)])
    expect shop.plan(id) == ["1x(M!, A)"]
    _ = shop.change_stock("A", -1)
    expect shop.plan(id) == ["1x(M!, A3)"]
  })
}

test "the rest of a kit goes back to an old set, once old stock covers the order" {
  with_server(() => {
    shop = open_shop()
    stock_nested_kit(shop, "A > A2; B > B2")
    for part in ["A2", "B2"] { _ = shop.change_stock(part, 9) }
    id = shop.order([("K", 1), ("B", 1)])
    _ = (shop.ship(id, [(1, "M", 1)]), shop.change_stock("A", 1))
    expect shop.plan(id) == ["1x(M!, A2)", "1x(B2)"]
    _ = shop.change_stock("B", 1)
    expect shop.plan(id) == ["1x(M!, A)", "1x(B)"]
  })
}

// The price of each piece that the first unit still has to come.
fn prices_to_come(shop: Shop, id: Int) -> List<Text> {
  unit = shop.view(id).lines[0].supply[0]
  (unit.ready + unit.waiting).map(piece => "{piece.quantity} {piece.part} at {piece.price}")
}

// The order is for one K, and has shipped its M.
fn begin_nested_kit(shop: Shop, second: Str) -> Int {
  stock_nested_kit(shop, second)
  id = shop.order([("K", 1)])
  expect shop.ship(id, [(1, "M", 1)]).status() == 201
  id
}

test "an owed piece keeps its price while it's the same part, and another costs its list price" {
  with_server(() => {
    shop = open_shop()
    id = begin_nested_kit(shop, "A > A2")
    _ = (shop.set_price("A2", 70), shop.set_price("A", 35))
    expect prices_to_come(shop, id) == ["1 A2 at 30.00"]
    _ = shop.replace("A > A2, X", corrects: 2)
    expect prices_to_come(shop, id) == ["1 A2 at 30.00", "1 X at 5.00"]
    _ = shop.change_stock("A", 1)
    expect prices_to_come(shop, id) == ["1 A at 35.00"]
    _ = shop.set_price("A", 36)
    expect prices_to_come(shop, id) == ["1 A at 36.00"]
    _ = (shop.change_stock("A", -1), shop.replace("A > 2 A2", corrects: 3))
    expect prices_to_come(shop, id) == ["1 A2 at 30.00", "1 A2 at 70.00"]
    expect shop.view(id).lines[0].asked_price == 140
  })
}

test "of two like pieces, only the one that changes is priced again" {
  with_server(() => {
    shop = open_shop()
    stock_nested_kit(shop, "A > A2", first: "K > M, 2 A")
    id = shop.order([("K", 1)])
    _ = (shop.change_stock("A", 1), shop.ship(id, [(1, "M", 1)]))
    _ = (shop.set_price("A", 20), shop.set_price("A2", 10))
    expect prices_to_come(shop, id) == ["1 A at 30.00", "1 A2 at 30.00"]
    _ = shop.change_stock("A", 1)
    expect prices_to_come(shop, id) == ["1 A at 30.00", "1 A at 20.00"]
    _ = shop.change_stock("A", -2)
    expect prices_to_come(shop, id) == ["1 A2 at 30.00", "1 A2 at 10.00"]
  })
}

test "if dearer old stock is declined, the kit goes back to the piece that it was owed" {
  with_server(() => {
    shop = open_shop()
    id = begin_nested_kit(shop, "A > A2")
    _ = (shop.set_price("A", 70), shop.change_stock("A", 1), shop.change_stock("A2", 1))
    expect shop.plan(id) == ["1x(M!, A?)[approval]"]
    expect decide(shop.sales, id, "decline", 110).status() == 200
    expect shop.plan(id) == ["1x(M!, A2)"]
  })
}

test "if a kit's dearer old stock is declined, the rest of its set goes back to new parts too" {
  with_server(() => {
    shop = open_shop()
    stock_nested_kit(shop, "A > A2; B > B2")
    for part in ["A2", "B2", "B"] { _ = shop.change_stock(part, 1) }
    id = shop.order([("K", 1), ("B", 1)])
    _ = (shop.ship(id, [(1, "M", 1)]), shop.set_price("A", 70), shop.change_stock("A", 1))
    expect shop.plan(id) == ["1x(M!, A?)[approval]", "1x(B)"]
    expect decide(shop.sales, id, "decline", 110).status() == 200
    expect shop.plan(id) == ["1x(M!, A2)", "1x(B2)"]
  })
}

test "a kit that can only be finished at a declined price stays held, and isn't asked about again" {
  with_server(() => {
    shop = open_shop()
    id = begin_nested_kit(shop, "A > A2")
    _ = (shop.set_price("A", 70), shop.change_stock("A", 1))
    _ = (shop.engineer.post("/replacements/2/withdraw", ""), decide(shop.sales, id, "decline", 110))
    expect shop.plan(id) == ["1x(M!, A?)[approval]"] and shop.view(id).lines[0].status == :waiting
    expect shop.sales.get("/approvals").int_at("items.size") == 0

    expect decide(shop.sales, id, "approve", 110).status() == 200
    expect shop.plan(id) == ["1x(M!, A)"]
  })
}

test "a kit that keeps one member's new part is tied to the whole set" {
  with_server(() => {
    shop = open_shop()
    stock_nested_kit(shop, "A > A2; B > B2", first: "K > A, B")
    id = shop.order([("K", 1)])
    _ = (shop.change_stock("A2", 1), shop.ship(id, [(1, "A2", 1)]), shop.change_stock("B", 1))
    _ = shop.replace("A > A3; B > B2", corrects: 2)
    expect shop.plan(id) == ["1x(A2!, B2?)"]
    _ = shop.engineer.post("/replacements/3/withdraw", "")
    expect shop.plan(id) == ["1x(A2!, B2?)[withdrawn]"]
  })
}

test "an order isn't partway for an old part that its kit no longer needs" {
  with_server(() => {
    shop = open_shop()
    stock_nested_kit(shop, "A > A3, ~B", first: "K > X, A")
    for part in ["C", "C2"] { shop.add_part(part, 10, stock: 1) }
    _ = (shop.replace("B > B2; C > C2"), shop.change_stock("X", 1))
    (id, other) = (shop.order([("C", 1)]), shop.order([("C2", 1)]))
    _ = (shop.change_stock("B", 1), shop.add_lines(id, [("K", 1)]))
    expect shop.ship(id, [(1, "C", 1), (2, "X", 1)]).status() == 201
    expect shop.plan(id)[1] == "1x(X!, A3, B)" and shop.plan(other) == ["1x(C2?)[would_mix]"]

    _ = shop.change_stock("A", 1)
    expect shop.plan(id)[1] == "1x(X!, A)" and shop.ship(other, [(1, "C2", 1)]).status() == 201
  })
}

test "one A2 that has shipped commits a kit to its other A2, until that one comes back" {
  with_server(() => {
    shop = open_shop()
    stock_nested_kit(shop, "A > A2", first: "K > M, 2 A")
    _ = shop.change_stock("A2", 1)
    id = shop.order([("K", 1)])
    expect shop.ship(id, [(1, "A2", 1)]).status() == 201
    _ = shop.change_stock("A", 5)
    expect shop.plan(id) == ["1x(A2!, M, A2?)"]

    expect shop.take_back(id, [(1, "A2", 1)], restock: false).status() == 201
    expect shop.plan(id) == ["1x(M, 2 A)"]
  })
}
