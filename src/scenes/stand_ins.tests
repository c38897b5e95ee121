// A partly shipped kit goes on if its withdrawn replacement has a stand-in.
import keys { KeyChecks }
import server/scenarios
import /src/catalog { SerialRange }
import /src/main { with_server }
import /src/scene { Shop, open_shop }
import ./setups { pump_kit, ready_via, record_pump_kit, seals_held, stock_pair }

with scenarios
with Keys, KeyChecks = scene.fake_keys()

const seals_ready: List<Text> = ["1x(PUMP-2!, 2 SEAL)"]

// Each order is for one pump, on a machine of its own, and has shipped its PUMP-2.
fn start_two_pumps(shop: Shop) -> (Int, Int) {
  record_pump_kit(shop, serials: [SerialRange { from: 100, to: 200 }])
  (first, second) = (shop.order([("PUMP", 1)], serial: 100), shop.order([("PUMP", 1)], serial: 200))
  for id in [first, second] { expect shop.ship(id, [(1, "PUMP-2", 1)]).status() == 201 }
  (first, second)
}

test "a partly shipped kit goes on after a correction, if its machine still has that kit" {
  with_server(() => {
    shop = open_shop()
    (first, second) = start_two_pumps(shop)
    packed = shop.ann.get("/shipments/1")
    _ = shop.replace(pump_kit, [SerialRange { from: 100, to: 100 }], corrects: 1)
    expect shop.plan(first) == seals_ready and ready_via(shop, first) == [2]
    expect shop.plan(second) == seals_held

    expect shop.ship(first, [(1, "SEAL", 2)]).int_at("lines.0.pieces.0.via.0.replacement") == 2
    expect shop.view(first).lines[0].status == :filled
    expect shop.view(first).lines[0].supply[0].shipped[0].via[0].replacement == 1
    expect shop.ann.get("/shipments/1").body == packed.body
    expect packed.int_at("lines.0.pieces.0.via.0.replacement") == 1
  })
}

test "a held kit goes on at its own prices when the same kit is recorded later, in any order" {
  with_server(() => {
    shop = open_shop()
    (first, second) = start_two_pumps(shop)
    _ = shop.engineer.post("/replacements/1/withdraw", "")
    for id in [first, second] { expect shop.plan(id) == seals_held }

    _ = (shop.set_price("SEAL", 9), shop.replace("PUMP > 2 ~SEAL, PUMP-2"))
    for id in [first, second] {
      expect shop.plan(id) == seals_ready and shop.view(id).lines[0].supply[0].ready[0].price == 5
    }

    expect shop.sales.get("/approvals").int_at("items.size") == 0
  })
}

test "another kit is no stand-in, and nor is a replacement of other parts" {
  with_server(() => {
    shop = open_shop()
    (first, second) = start_two_pumps(shop)
    for part in ["HOSE", "HOSE-2"] { shop.add_part(part, 10) }
    unlike = ["PUMP > PUMP-2, 3 ~SEAL", "{pump_kit}; HOSE > HOSE-2", "PUMP > PUMP-2, 2 SEAL"]
    for at, swaps in unlike {
      expect shop.replace(swaps, corrects: at + 1).status() == 201
      for id in [first, second] { expect shop.plan(id) == seals_held }
    }

    _ = shop.replace(pump_kit, corrects: 4)
    for id in [first, second] { expect shop.plan(id) == seals_ready }
  })
}

test "a stand-in may give another member of the set a different kit" {
  with_server(() => {
    shop = open_shop()
    for (part, price) in [("A", 100), ("B", 50)] { shop.add_part(part, price) }
    for (part, price) in [("A2", 90), ("BOLT", 1), ("B2", 50), ("B3", 50)] {
      shop.add_part(part, price, stock: 9)
    }

    _ = shop.replace("A > A2, 2 ~BOLT; B > B2")
    id = shop.order([("A", 1), ("B", 1)])
    _ = shop.ship(id, [(1, "A2", 1)])
    _ = shop.replace("A > A2, 2 ~BOLT; B > B3", corrects: 1)
    expect shop.plan(id) == ["1x(A2!, 2 BOLT)", "1x(B3)"]
  })
}

test "each withdrawn step in a piece's via needs a stand-in" {
  with_server(() => {
    shop = open_shop()
    for (part, price, stock) in [("A", 100, 0), ("X", 10, 9), ("Y", 10, 0), ("Z", 10, 9)] {
      shop.add_part(part, price, stock)
    }

    for swaps in ["A > X, Y", "Y > Z"] { _ = shop.replace(swaps) }
    id = shop.order([("A", 1)])
    _ = shop.ship(id, [(1, "X", 1)])
    _ = shop.replace("Y > Z", corrects: 2)
    expect shop.plan(id) == ["1x(X!, Z)"] and ready_via(shop, id) == [1, 3]

    _ = (shop.engineer.post("/replacements/1/withdraw", ""), shop.replace("Y > Z", corrects: 3))
    expect shop.plan(id) == ["1x(X!, Z?)[withdrawn]"]
    _ = shop.replace("A > X, Y")
    expect shop.plan(id) == ["1x(X!, Z)"] and ready_via(shop, id) == [5, 4]
  })
}

test "a kit that goes on counts in its order's sets again, and the other holds apply to it" {
  with_server(() => {
    shop = open_shop()
    stock_pair(shop)
    for (part, price, stock) in [("K", 100, 0), ("X", 10, 9)] { shop.add_part(part, price, stock) }
    for swaps in ["K > X, ~B2", "A > A2; B > B2"] { _ = shop.replace(swaps) }
    id = shop.order([("K", 1), ("A", 1)])
    _ = (shop.ship(id, [(1, "X", 1)]), shop.engineer.post("/replacements/1/withdraw", ""))
    expect shop.plan(id) == ["1x(X!, B2?)[withdrawn]", "1x(A)"]

    _ = shop.replace("K > X, ~B2")
    expect shop.plan(id) == ["1x(X!, B2)", "1x(A2)"]
    _ = shop.set_price("A2", 11)
    expect shop.plan(id) == ["1x(X!, B2?)[partner_approval]", "1x(A2?)[approval]"]
  })
}
