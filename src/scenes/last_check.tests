// The last check before shipping refuses a plan that wasn't renewed.
import keys { KeyChecks }
import server/db { Db }
import server/scenarios
import server/test_db
import /src/main { with_server }
import /src/scene { Shop, open_shop }
import ./setups { held_pair, stock_for_correction, stock_pair, two_orders_of_a_pair }

with scenarios
with Keys, KeyChecks = scene.fake_keys()

// Makes a change, and puts the order's plans back as they were, as if it had forgotten to renew
// them. Then the pick is on the order's ready list, but has to be refused.
fn expect_stale_pick_refused(shop: Shop, id: Int, pick: (Int, Str, Int), change: fn()) {
  stock = shop.ann.get("/parts/{pick.1}").int_at("stock")
  with db.Pool = db.new_pool(), Db = test_db.of_scene() {
    plans =
      db.all<Text>("select supply::text from order_line where order_id = {id} order by number")
    change()
    for at, plan in plans {
      _ = db.execute(
        "update order_line set supply = {plan}::text::jsonb where order_id = {id} and number = {at + 1}"
      )
    }
  }

  expect shop.view(id).ready.any(ready => ready.line == pick.0 and ready.part == pick.1)
  expect shop.ship(id, [pick]).status() == 500
  expect shop.ann.get("/parts/{pick.1}").int_at("stock") == stock
}

test "a stale plan can't ship a withdrawn replacement" {
  with_server(() => {
    shop = open_shop()
    stock_pair(shop)
    _ = shop.replace("B > B2")
    expect_stale_pick_refused(shop, shop.order([("B", 1)]), (1, "B2", 1), () => {
      _ = shop.engineer.post("/replacements/1/withdraw", "")
    })
  })
}

test "a stale plan can't start a machine on a set that another order is partway through" {
  with_server(() => {
    shop = open_shop()
    (first, second) = two_orders_of_a_pair(shop)
    expect_stale_pick_refused(shop, second, (2, "B2", 1), () => {
      _ = shop.ship(first, [(1, "A", 1)])
    })

    // Any change to one of the parts renews the plans.
    _ = shop.change_stock("B2", 0)
    expect shop.plan(second) == held_pair
  })
}

test "a stale plan can't send a new part while another order plans an old one as a common piece" {
  old_stock = each(0, 1)
  with_server(() => {
    shop = open_shop()
    for (part, stock) in [("A", 1), ("B", old_stock), ("A2", 9), ("B2", 9), ("K2", 9)] {
      shop.add_part(part, 10, stock)
    }

    shop.add_part("K", 20)
    _ = shop.replace("A > A2; B > B2")
    (first, second) = (shop.order([("B2", 1)]), shop.order([("A", 1), ("K", 1)]))
    _ = shop.ship(second, [(1, "A", 1)])
    expect_stale_pick_refused(shop, first, (1, "B2", 1), () => { _ = shop.replace("K > K2, ~B") })
  })
}

test "a stale plan can't send an old part after a new one" {
  with_server(() => {
    shop = open_shop()
    (first, second) = two_orders_of_a_pair(shop)
    expect_stale_pick_refused(shop, first, (1, "A", 1), () => {
      _ = shop.ship(second, [(2, "B2", 1)])
    })
  })
}

test "a stale plan can't send an old part after a new one whose replacement has been withdrawn" {
  with_server(() => {
    shop = open_shop()
    stock_pair(shop)
    shop.add_part("B3", 10, stock: 1)
    _ = (shop.change_stock("B2", -5), shop.replace("A > A2; B > B2"), shop.replace("B2 > B3"))
    (first, second) = (shop.order([("A", 1)]), shop.order([("B2", 1)]))
    expect_stale_pick_refused(shop, first, (1, "A", 1), () => {
      _ = (shop.ship(second, [(1, "B3", 1)]), shop.engineer.post("/replacements/2/withdraw", ""))
    })
  })
}

test "a stale plan can't send a new part after its order's old one" {
  with_server(() => {
    shop = open_shop()
    stock_pair(shop)
    id = shop.order([("A", 1), ("B2", 1)])
    _ = shop.ship(id, [(1, "A", 1)])
    expect_stale_pick_refused(shop, id, (2, "B2", 1), () => { _ = shop.replace("A > A2; B > B2") })
  })
}

test "a stale plan can't send an old part after a corrected set's new one" {
  with_server(() => {
    shop = open_shop()
    stock_for_correction(shop)
    (first, second) = (shop.order([("B", 1)]), shop.order([("A2", 1)]))
    expect_stale_pick_refused(shop, first, (1, "B", 1), () => {
      _ = (shop.ship(second, [(1, "A2", 1)]), shop.replace("A > A3; B > B2", corrects: 1))
    })
  })
}
