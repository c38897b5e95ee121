// Parts that must be changed together never ship as a mix of old and new.
import keys { KeyChecks }
import tasks
import server/scenarios
import /src/main { with_server }
import /src/scene { open_shop }
import ./setups { held_pair, stock_pair, two_orders_of_a_pair }

with scenarios
with Keys, KeyChecks = scene.fake_keys()

test "a shipment that races with a new set can't start a mix" {
  with_server(() => {
    shop = open_shop()
    stock_pair(shop)
    id = shop.order([("A", 1), ("B", 1)])
    replies = tasks.map_index(2, i => if i == 0 {
      shop.ship(id, [(1, "A", 1)])
    } else {
      shop.replace("A > A2; B > B2")
    })

    expect replies[1].status() == 201
    expect shop.plan(id)
      == if replies[0].status() == 201 { ["1x(A!)", "1x(B?)"] } else { ["1x(A2)", "1x(B2)"] }
  })
}

test "an order that has shipped an old part waits for the other, and then a later order may change over" {
  with_server(() => {
    shop = open_shop()
    stock_pair(shop)
    id = shop.order([("A", 1), ("B", 1)])
    _ = shop.ship(id, [(1, "A", 1)])
    _ = shop.replace("A > A2; B > B2")
    expect shop.plan(id) == ["1x(A!)", "1x(B?)"] and shop.ship(id, [(2, "B2", 1)]).status() == 409
    later = shop.order([("A", 1), ("B", 1)])
    expect shop.plan(later) == held_pair

    _ = (shop.change_stock("B", 1), shop.ship(id, [(2, "B", 1)]))
    expect shop.plan(later) == ["1x(A2)", "1x(B2)"]
  })
}

test "shipping a new part takes old ones off that machine's other orders" {
  with_server(() => {
    shop = open_shop()
    stock_pair(shop)
    _ = shop.replace("A > A2; B > B2")
    (same, other) = (shop.order([("A", 1)]), shop.order([("A", 1)], serial: 200))
    expect shop.plan(same) == ["1x(A)"] and shop.view(other).lines[0].order_with == ["B"]

    expect shop.ship(shop.order([("B2", 1)]), [(1, "B2", 1)]).status() == 201
    expect shop.plan(same) == ["1x(A2)"] and shop.plan(other) == ["1x(A)"]
  })
}

test "adding the rest of a set changes it over, and canceling that changes it back" {
  with_server(() => {
    shop = open_shop()
    stock_pair(shop)
    _ = shop.replace("A > A2; B > B2")
    id = shop.order([("B", 1)])
    expect shop.view(id).lines[0].order_with == ["A"]

    more = `{"lines":[{"part":"A","quantity":1}]}`
    expect shop.ann.post("/orders/{id}/lines", more).int_at("lines.1.number") == 2
    expect shop.plan(id) == ["1x(B2)", "1x(A2)"] and shop.view(id).lines[0].order_with.is_empty()

    expect shop.ann.post("/orders/{id}/lines/2/cancel", "").text_at("lines.1.status") == "canceled"
    expect shop.plan(id) == ["1x(B?)", ""]
    expect shop.ann.post("/orders/{id}/lines/2/cancel", "").text_at("code") == "closed"
    expect shop.sales.post("/orders/{id}/lines/1/cancel", "").status() == 200
    expect shop.ann.post("/orders/{id}/lines", more).text_at("code") == "closed"
  })
}

// ## Two orders for one machine

test "a machine gets no new part until the order that's partway through the old set has shipped it" {
  with_server(() => {
    shop = open_shop()
    (first, second) = two_orders_of_a_pair(shop)
    expect shop.ship(first, [(1, "A", 1)]).status() == 201
    refused = shop.ship(second, [(2, "B2", 1)])
    expect refused.status() == 409 and refused.text_at("code") == "not_ready"
    expect shop.plan(second) == held_pair
    expect shop.plan(shop.order([("A", 1), ("B", 1)], serial: 200)) == ["1x(A2)", "1x(B2)"]

    expect shop.ship(first, [(2, "B", 1)]).status() == 201
    expect shop.plan(second) == ["1x(A2)", "1x(B2)"]
  })
}

test "a partway order holds a new part that's ordered by its own number, until it's canceled" {
  with_server(() => {
    shop = open_shop()
    (first, second) = two_orders_of_a_pair(shop)
    _ = shop.ship(first, [(1, "A", 1)])
    third = shop.order([("B2", 1)])
    expect shop.plan(third) == ["1x(B2?)[would_mix]"]

    expect shop.ann.post("/orders/{first}/lines/2/cancel", "").status() == 200
    expect shop.plan(second) == ["1x(A2)", "1x(B2)"] and shop.plan(third) == ["1x(B2)"]
  })
}

test "if a new part ships first, both of a machine's orders change over" {
  with_server(() => {
    shop = open_shop()
    (first, second) = two_orders_of_a_pair(shop)
    expect shop.ship(second, [(2, "B2", 1)]).status() == 201
    expect shop.plan(first) == ["1x(A2)", "1x(B2)"] and shop.plan(second) == ["1x(A2)", "1x(B2!)"]
  })
}

test "a partway order holds the new parts of an earlier order for its machine" {
  with_server(() => {
    shop = open_shop()
    (first, second) = two_orders_of_a_pair(shop)
    for part in ["A", "B"] { _ = shop.change_stock(part, 1) }
    expect shop.ship(second, [(1, "A", 1)]).status() == 201
    expect shop.plan(first) == ["1x(A)", "1x(B)"]

    _ = shop.change_stock("A", -1)
    expect shop.plan(first) == held_pair and shop.plan(second) == ["1x(A!)", "1x(B)"]
    expect shop.ship(second, [(2, "B", 1)]).status() == 201
    expect shop.plan(first) == ["1x(A2)", "1x(B2)"]
  })
}

test "a higher price isn't asked while a partway order holds the unit" {
  with_server(() => {
    shop = open_shop()
    (first, second) = two_orders_of_a_pair(shop)
    _ = (shop.ship(first, [(1, "A", 1)]), shop.set_price("B2", 60))
    expect shop.plan(second) == held_pair and shop.sales.get("/approvals").int_at("items.size") == 0

    _ = shop.ship(first, [(2, "B", 1)])
    expect shop.plan(second) == ["1x(A2?)[partner_approval]", "1x(B2?)[approval]"]
  })
}

test "an order is partway while a kit would bring it an old part, even as a common one" {
  with_server(() => {
    shop = open_shop()
    for (part, stock) in [("A", 1), ("B", 1), ("A2", 9), ("B2", 9), ("K2", 9)] {
      shop.add_part(part, 10, stock)
    }

    shop.add_part("K", 20, stock: 1)
    for swaps in ["A > A2; B > B2", "K > K2, ~B"] { _ = shop.replace(swaps) }
    (first, second) = (shop.order([("B2", 1)]), shop.order([("A", 1), ("K", 1)]))
    _ = shop.ship(second, [(1, "A", 1)])
    expect shop.plan(second) == ["1x(A!)", "1x(K)"] and shop.plan(first) == ["1x(B2)"]

    _ = shop.change_stock("K", -1)
    expect shop.plan(second) == ["1x(A!)", "1x(K2, B)"]
    expect shop.plan(first) == ["1x(B2?)[would_mix]"]
    _ = shop.change_stock("K", 1)
    expect shop.plan(first) == ["1x(B2)"]
  })
}

test "a partway order holds nothing once the machine has been sent a new part" {
  with_server(() => {
    shop = open_shop()
    stock_pair(shop)
    (first, second) = (shop.order([("A", 1), ("B", 1)]), shop.order([("A2", 1), ("B2", 1)]))
    _ = (shop.ship(first, [(1, "A", 1)]), shop.ship(second, [(2, "B2", 1)]))
    _ = shop.replace("A > A2; B > B2")
    expect shop.plan(first) == ["1x(A!)", "1x(B?)[would_mix]"]
    expect shop.plan(second) == ["1x(A2)", "1x(B2!)"]
  })
}

test "two packers at once can't leave one order partway and start another on the new set" {
  with_server(() => {
    shop = open_shop()
    (first, second) = two_orders_of_a_pair(shop)
    statuses = tasks.map_index(2, i => if i == 0 {
      shop.ship(first, [(1, "A", 1)]).status()
    } else {
      shop.ship(second, [(2, "B2", 1)]).status()
    })

    expect statuses.sorted() == [201, 409]
  })
}
