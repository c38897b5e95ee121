// An order that's partway through an old set has first call on the rest of it.
import keys { KeyChecks }
import tasks
import server/scenarios
import /src/main { with_server }
import /src/scene { Shop, add_customer, open_shop, order }
import ./setups { partway_pair, stock_one_old_pair }

with scenarios
with Keys, KeyChecks = scene.fake_keys()

const new_pair: List<Text> = ["2x(A2)", "1x(B2)"]

const old_pair: List<Text> = ["2x(A)", "1x(B)"]

// The first order has new parts ready. The second is for these, and has shipped the last A.
fn start_behind_an_order(shop: Shop, wanted: [(Str, Int)]) -> (Int, Int) {
  (first, second) = (shop.order([("A", 2), ("B", 1)]), shop.order(wanted, serial: 200))
  expect shop.plan(first) == new_pair and shop.ship(second, [(1, "A", 1)]).status() == 201
  (first, second)
}

test "an earlier order can't take the rest of an old set, until it's no longer needed" {
  with_server(() => {
    shop = open_shop()
    stock_one_old_pair(shop)
    (first, second) = start_behind_an_order(shop, [("A", 1), ("B", 1)])
    _ = shop.change_stock("A", 2)
    expect shop.plan(second) == partway_pair and shop.plan(first) == new_pair

    _ = shop.ann.post("/orders/{second}/lines/2/cancel", "")
    expect shop.plan(first) == old_pair
  })
}

test "first call covers an old part that was ordered by an older number" {
  with_server(() => {
    shop = open_shop()
    stock_one_old_pair(shop)
    for (part, price) in [("A0", 100), ("B0", 50)] { shop.add_part(part, price) }
    for swaps in ["A0 > A", "B0 > B"] { _ = shop.replace(swaps) }
    (first, second) = start_behind_an_order(shop, [("A0", 1), ("B0", 1)])
    _ = shop.change_stock("A", 2)
    expect shop.plan(second) == partway_pair and shop.plan(first) == new_pair

    _ = shop.change_stock("B", 1)
    expect shop.plan(second) == partway_pair and shop.plan(first) == old_pair
  })
}

test "first call doesn't cover an order's other parts" {
  with_server(() => {
    shop = open_shop()
    stock_one_old_pair(shop)
    for (part, stock) in [("BOLT", 1), ("X", 0)] { shop.add_part(part, 1, stock) }
    first = shop.order([("X", 1)])
    second = shop.order([("A", 1), ("B", 1), ("BOLT", 1)], serial: 200)
    _ = (shop.ship(second, [(1, "A", 1)]), shop.add_lines(first, [("B", 1), ("BOLT", 1)]))
    expect shop.plan(second) == ["1x(A!)", "1x(B)", "1x(BOLT?)"]
    expect shop.plan(first) == ["1x(X?)", "1x(B?)", "1x(BOLT)"]
    expect shop.view(first).lines[1].order_with == ["A"]
  })
}

test "among partway orders the oldest goes first, whichever shipped first" {
  with_server(() => {
    shop = open_shop()
    stock_one_old_pair(shop)
    shop.add_part("X", 1)
    for part in ["A", "B"] { _ = shop.change_stock(part, 1) }
    bo = add_customer(shop.sales, "bo", [300])
    (first, second) = (shop.order([("X", 1)]), shop.order([("A", 1), ("B", 1)], serial: 200))
    third = order(bo, [("A", 1), ("B", 1)], serial: 300).int_at("id")
    for id in [third, second] { expect shop.ship(id, [(1, "A", 1)]).status() == 201 }
    _ = shop.add_lines(first, [("B", 1)])

    for (change, served) in [(-1, 1), (1, 2), (1, 3)] {
      _ = shop.change_stock("B", change)
      for place, id in [second, third, first] {
        expect shop.plan(id)[1] == if place < served { "1x(B)" } else { "1x(B?)" }
      }
    }
  })
}

test "the rest of an old set ships, even if a delivery is booked at the same time" {
  packer = each(0, 1)
  with_server(() => {
    shop = open_shop()
    stock_one_old_pair(shop)
    (first, second) = start_behind_an_order(shop, [("A", 1), ("B", 1)])
    statuses = tasks.map_index(2, i => if i == packer {
      shop.ship(second, [(2, "B", 1)]).status()
    } else {
      shop.change_stock("A", 2).status()
    })

    expect statuses.sorted() == [200, 201] and shop.plan(first) == new_pair
  })
}
