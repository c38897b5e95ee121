// What every write goes through before its handler: its query is refused, and it waits its turn.
import json
import keys { KeyChecks }
import sql
import tasks
import server/db { Db }
import server/scenarios { TestClient, anonymous, wait }
import server/test_db
import /src/main { with_server }
import /src/samples
import /src/scene { Shop, add_customer, admin, open_shop, order }
import /src/turns

with scenarios
with Keys, KeyChecks = scene.fake_keys()

// ## A query in a write's address

test "a cancel or a replacement that has its terms in the query is refused" {
  with_server(() => {
    shop = open_shop()
    for part in ["F", "G"] { shop.add_part(part, 10, stock: 5) }
    id = shop.order([("F", 5)])
    cancel = "/orders/{id}/lines/1/cancel"
    for (query, body) in [("units=1", ""), ("units=1", `{"units":2}`), ("unit=1", "")] {
      expect shop.ann.post("{cancel}?{query}", body).status() == 400
    }

    swaps = json.object().put("swaps", samples.swaps("F > G")).finish()
    expect shop.engineer.post("/replacements?serials=7", swaps).status() == 400
    expect shop.plan(id) == ["5x(F)"] and shop.ann.get("/replacements").int_at("items.size") == 0

    expect shop.give_up(id, 1).status() == 200 and shop.plan(id) == ["4x(F)"]
    expect shop.ann.get("/orders?having=open_lines").int_at("items.size") == 1
  })
}

// One good request for each route that writes, in an order in which they all succeed.
fn every_write(shop: Shop) -> List<(TestClient, Str, Str, Str)> {
  picks = `{"pieces":[{"line":1,"part":"A","quantity":1}]}`
  [
    (admin(), "POST", "/accounts", `{"name":"bo","role":"customer"}`),
    (admin(), "POST", "/accounts/6/token", ""),
    (shop.sales, "POST", "/machines", `{"serial":300,"customer_id":6}`),
    (shop.engineer, "POST", "/parts", `{"number":"A","name":"A","price":10}`),
    (shop.engineer, "POST", "/parts", `{"number":"B","name":"B","price":10}`),
    (shop.sales, "PUT", "/parts/B/price", `{"price":20}`),
    (shop.warehouse, "POST", "/parts/A/stock", `{"change":1}`),
    (shop.engineer, "POST", "/replacements", `{"swaps":[{"part":"A","becomes":[{"part":"B"}]}]}`),
    (shop.ann, "POST", "/orders", `{"serial":100,"lines":[{"part":"A","quantity":2}]}`),
    (shop.ann, "POST", "/orders/1/lines", `{"lines":[{"part":"A","quantity":2}]}`),
    (shop.sales, "POST", "/orders/1/lines/1/decision", `{"verdict":"approve","unit_price":20}`),
    (shop.warehouse, "POST", "/orders/1/shipments", picks),
    (
      shop.warehouse,
      "POST",
      "/orders/1/returns",
      `{"pieces":[{"line":1,"part":"A","quantity":1}],"restock":true}`,
    ),
    (shop.ann, "POST", "/orders/1/lines/2/cancel", ""),
    (shop.engineer, "POST", "/replacements/1/withdraw", ""),
  ]
}

// All that's in the database.
fn every_row() -> List<List<Text?>> {
  test_db.rows("""
    select query_to_xml('select * from ' || tablename, true, false, '')::text
    from pg_tables where schemaname = 'public' order by tablename
    """)
}

test "no write takes a query, whatever is in it, and one that has a query changes nothing" {
  with_server(() => {
    for (caller, method, path, body) in every_write(open_shop()) {
      before = every_row()
      for query in ["?x=1", "?units=1&limit=1", "?dry_run", "?%", "?"] {
        expect caller.call(method, "{path}{query}", body).status() == 400
      }

      expect every_row() == before
      expect caller.call(method, path, body).status() is 200 | 201 and every_row() != before
    }
  })
}

test "a write's query is refused before its caller is checked" {
  with_server(() => {
    stranger = anonymous().with_header("authorization", "Bearer nobody's token")
    expect stranger.post("/parts?x=1", "").status() == 400
    expect stranger.post("/parts", "").status() == 401
  })
}

// ## Taking turns

// Keeps the turn for this long, or else the lock that the statement takes.
fn keep_lock(time: Duration, lock: sql.Statement? = none) {
  with db.Pool = db.new_pool(), Db = test_db.of_scene() {
    db.transaction_no_retry(tx => {
      if lock is some(statement) { tx.execute(statement) } else { turns.wait(edit tx) }
      for _ in 0..time.seconds() {
        _ = tx.one<Int>("select 1")
        wait(1s)
      }
    })
  }
}

test "more orders than there are connections wait out a long turn, and reads go on meanwhile" {
  with_server(() => {
    shop = open_shop()
    shop.add_part("F", 10, stock: 20)
    first = shop.order([("F", 1)])
    buyers = List.filled_by(20, at => add_customer(shop.sales, "buyer {at}", [300 + at]))
    (_, statuses, _) = tasks.all(
      () => keep_lock(50s),
      () => {
        wait(1s)
        tasks.map_index(20, at => order(buyers[at], [("F", 1)], serial: 300 + at).status())
      },
      () => {
        wait(5s)
        expect shop.ann.with_timeout(1s).get("/orders/{first}").status() == 200
        expect shop.sales.get("/orders").int_at("items.size") == 1
      },
    )

    expect statuses == List.filled(20, 201)
    expect shop.sales.get("/orders?having=ready_pieces").int_at("items.size") == 20
  })
}

test "a change that plans for too long saves nothing, and lets the next one go on" {
  with_server(() => {
    shop = open_shop()
    shop.add_part("F", 10)
    id = shop.order([("F", 1)])
    (_, status) = tasks.all(
      () => keep_lock(40s, "lock table spare_order"),
      () => {
        wait(1s)
        shop.change_stock("F", 1).status()
      },
    )

    expect status == 503 and shop.stock("F") == 0
    expect shop.change_stock("F", 1).status() == 200 and shop.plan(id) == ["1x(F)"]
  })
}

test "a customer whose writes arrive slowly holds up nobody else's" {
  (path, size) = each(("/orders", 1000), ("/orders/1/shipments", 300_000))
  with_server(() => {
    shop = open_shop()
    shop.add_part("F", 10)
    slow = add_customer(shop.sales, "bo", [300]).with_slow_body(40s)
    _ = tasks.all(
      () => tasks.map_index(10, _ => slow.post(path, " ".repeat(size)).status()),
      () => {
        wait(5s)
        expect order(shop.ann.with_timeout(1s), [("F", 1)]).status() == 201
      },
    )
  })
}

test "a shipment's body may be larger than other writes' bodies" {
  with_server(() => {
    shop = open_shop()
    shop.add_part("F", 10, stock: 1)
    path = "/orders/{shop.order([("F", 1)])}/shipments"
    body = " ".repeat(300_000) + `{"pieces":[{"line":1,"part":"F","quantity":1}]}`
    expect shop.warehouse.post(path, body).status() == 201
    expect shop.ann.post("/orders", body).status() == 413
  })
}
