// Helpers for tests that run the real server beside an empty database.
import json
import keys { FakeKeys }
import server/scenarios { Reply, TestClient, as_user }
import ./access { Role }
import ./catalog { SerialRange }
import ./order_view { OrderView, Pick }
import ./samples

const admin_token: Str = "the admin's token for tests"

// The test database accepts any client, so its password is empty.
pub fn fake_keys() -> FakeKeys {
  FakeKeys.with_keys([("DATABASE_URL", "".bytes), ("ADMIN_TOKEN", admin_token.bytes)])
}

fn with_token(name: Str, token: Str) -> TestClient {
  as_user(name).with_header("authorization", "Bearer {token}")
}

pub fn admin() -> TestClient { with_token("admin", admin_token) }

pub fn add_account(name: Str, role: Role) -> (Int, TestClient) {
  body = json.object().text("name", name).text("role", role.name).finish()
  id = admin().post("/accounts", body).int_at("id")
  (id, with_token(name, admin().post("/accounts/{id}/token", "").text_at("token")))
}

// Someone in each role. The customer, ann, has the machines 100 and 200.
pub data Shop { engineer: TestClient, sales: TestClient, warehouse: TestClient, ann: TestClient }

pub fn open_shop() -> Shop {
  sales = add_account("sam", :sales).1
  Shop {
    engineer: add_account("eve", :engineer).1,
    warehouse: add_account("wes", :warehouse).1,
    ann: add_customer(sales, "ann", [100, 200]),
    sales,
  }
}

pub fn add_customer(sales: TestClient, name: Str, serials: [Int]) -> TestClient {
  (id, customer) = add_account(name, :customer)
  for serial in serials {
    body = json.object().int("serial", serial).int("customer_id", id).finish()
    expect sales.post("/machines", body).status() == 201
  }

  customer
}

pub fn Shop.add_part(self, number: Str, price: Int, stock: Int = 0) {
  body = json.object().text("number", number).text("name", "Part {number}").int("price", price)
  expect @engineer.post("/parts", body.finish()).status() == 201
  if stock > 0 { expect @change_stock(number, stock).status() == 200 }
}

pub fn Shop.change_stock(self, number: Str, change: Int) -> Reply {
  @warehouse.post("/parts/{number}/stock", json.object().int("change", change).finish())
}

pub fn Shop.set_price(self, number: Str, price: Int) -> Reply {
  @sales.put("/parts/{number}/price", json.object().int("price", price).finish())
}

// `swaps` is in the form that samples.swaps reads.
pub fn Shop.replace(self, swaps: Str, serials: [SerialRange] = [], corrects: Int? = none) -> Reply {
  var body = json.object().put("swaps", samples.swaps(swaps))
  if corrects is some(id) { body = body.int("corrects", id) }
  if not serials.is_empty() { body = body.put("serials", serials) }
  @engineer.post("/replacements", body.finish())
}

fn lines_field(lines: [(Str, Int)]) -> Text {
  wanted = lines.map(
    ((part, quantity)) => json.object().text("part", part).int("quantity", quantity).finish()
  )
  "\"lines\":[{wanted.join(",")}]"
}

pub fn order(buyer: TestClient, lines: [(Str, Int)], serial: Int = 100) -> Reply {
  buyer.post("/orders", "\{\"serial\":{serial},\"reference\":\"PO 7\",{lines_field(lines)}}")
}

pub fn Shop.add_lines(self, order_id: Int, lines: [(Str, Int)]) -> Reply {
  @ann.post("/orders/{order_id}/lines", "\{{lines_field(lines)}}")
}

pub fn Shop.give_up(self, order_id: Int, units: Int, line: Int = 1) -> Reply {
  @ann.post("/orders/{order_id}/lines/{line}/cancel", json.object().int("units", units).finish())
}

// Places an order for ann, and returns its id.
pub fn Shop.order(self, lines: [(Str, Int)], serial: Int = 100) -> Int {
  order(@ann, lines, serial).int_at("id")
}

pub fn Shop.view(self, order_id: Int) -> OrderView {
  json.try_decode<OrderView>(@sales.get("/orders/{order_id}").body) else panic("it was placed")
}

// Each line, as samples.describe writes it.
pub fn Shop.plan(self, order_id: Int) -> List<Text> {
  @view(order_id).lines.map(samples.describe_view)
}

pub fn decide(client: TestClient, order_id: Int, verdict: Str, price: Int, line: Int = 1) -> Reply {
  body = json.object().text("verdict", verdict).int("unit_price", price).finish()
  client.post("/orders/{order_id}/lines/{line}/decision", body)
}

// Each pick is a line's number, a part and a quantity.
pub fn Shop.ship(self, order_id: Int, picks: [(Int, Str, Int)]) -> Reply {
  pieces = picks.map(((line, part, quantity)) => Pick { line, part, quantity })
  @warehouse.post("/orders/{order_id}/shipments", json.object().put("pieces", pieces).finish())
}

pub fn Shop.take_back(
  self,
  order_id: Int,
  picks: [(Int, Str, Int)],
  restock: Bool = true,
) -> Reply {
  pieces = picks.map(((line, part, quantity)) => Pick { line, part, quantity })
  body = json.object().put("pieces", pieces).put("restock", restock).finish()
  @warehouse.post("/orders/{order_id}/returns", body)
}

pub fn Shop.stock(self, part: Str) -> Int { @ann.get("/parts/{part}").int_at("stock") }
