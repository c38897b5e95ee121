// The shops and orders that scenes on several subjects start from, and the plans that they expect.
import /src/catalog { SerialRange }
import /src/line { Status }
import /src/scene { Shop }

// Two of A were ordered at 100, and its successor B costs 150.
pub fn order_with_dearer_successor(shop: Shop) -> Int {
  shop.add_part("A", 100)
  shop.add_part("B", 150, stock: 5)
  id = shop.order([("A", 2)])
  expect shop.replace("A > B").status() == 201
  id
}

// The status of the order's first line, and its counts of filled and canceled units.
pub fn tallies(shop: Shop, id: Int) -> (Status, Int, Int) {
  first = shop.view(id).lines[0]
  (first.status, first.filled, first.canceled)
}

// The replacements that lead to the first piece that's ready.
pub fn ready_via(shop: Shop, id: Int) -> List<Int> {
  shop.view(id).lines[0].supply[0].ready[0].via.map(step => step.replacement)
}

// ## A set of two parts

// One A is in stock, and no B.
pub fn stock_pair(shop: Shop) {
  for (part, stock) in [("A", 1), ("B", 0), ("A2", 5), ("B2", 5)] { shop.add_part(part, 10, stock) }
}

// There's one of each old part, and nine of each new one.
pub fn stock_one_old_pair(shop: Shop) {
  for (part, price, stock) in [("A", 100, 1), ("B", 50, 1), ("A2", 100, 9), ("B2", 50, 9)] {
    shop.add_part(part, price, stock)
  }

  expect shop.replace("A > A2; B > B2").status() == 201
}

// Each order is for one A and one B, and there's old stock for just the first.
pub fn two_orders_of_a_pair(shop: Shop) -> (Int, Int) {
  stock_one_old_pair(shop)
  (first, second) = (shop.order([("A", 1), ("B", 1)]), shop.order([("A", 1), ("B", 1)]))
  expect shop.plan(first) == ["1x(A)", "1x(B)"] and shop.plan(second) == ["1x(A2)", "1x(B2)"]
  (first, second)
}

// Orders A and B, and ships this part in A's place. There's old stock of B, but none of A or A2.
pub fn start_pair_with(shop: Shop, part: Str, replacements: [Str]) -> Int {
  for (each_part, stock) in [("A", 0), ("A2", 0), ("A3", 5), ("B", 5), ("B2", 5), ("BOLT", 5)] {
    shop.add_part(each_part, if each_part == "A" { 100 } else { 10 }, stock)
  }

  for swaps in replacements { expect shop.replace(swaps).status() == 201 }
  id = shop.order([("A", 1), ("B", 1)])
  expect shop.ship(id, [(1, part, 1)]).status() == 201
  id
}

// There's one B, and no A or B2.
pub fn add_parts_for_correction(shop: Shop) {
  for (part, stock) in [("A", 0), ("A2", 9), ("A3", 9)] { shop.add_part(part, 100, stock) }
  for (part, stock) in [("B", 1), ("B2", 0)] { shop.add_part(part, 50, stock) }
}

pub fn stock_for_correction(shop: Shop) {
  add_parts_for_correction(shop)
  expect shop.replace("A > A2; B > B2").status() == 201
}

pub const held_pair: List<Text> = ["1x(A2?)[would_mix]", "1x(B2?)[would_mix]"]
pub const partway_pair: List<Text> = ["1x(A!)", "1x(B)"]

// ## A pump that becomes a kit

pub const pump_kit = "PUMP > PUMP-2, 2 ~SEAL"
pub const seals_held: List<Text> = ["1x(PUMP-2!, 2 SEAL?)[withdrawn]"]

// PUMP costs 100 and is out of stock. There are nine PUMP-2, and a SEAL costs 5.
pub fn record_pump_kit(
  shop: Shop,
  successor_price: Int = 90,
  seal_stock: Int = 9,
  serials: [SerialRange] = [],
) {
  shop.add_part("PUMP", 100)
  shop.add_part("PUMP-2", successor_price, stock: 9)
  shop.add_part("SEAL", 5, seal_stock)
  expect shop.replace(pump_kit, serials).status() == 201
}

// Two pumps have shipped as kits, which leaves seven PUMP-2 and five SEALs.
pub fn ship_two_pumps(shop: Shop) -> Int {
  record_pump_kit(shop)
  id = shop.order([("PUMP", 2)])
  expect shop.ship(id, [(1, "PUMP-2", 2), (1, "SEAL", 4)]).int_at("lines.0.filled") == 2
  id
}
