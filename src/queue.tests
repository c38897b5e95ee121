// First call where it turns on other stock. The simpler cases are in scenes/first_call.tests.
import ./bench { Bench }
import ./catalog { SerialRange }
import ./order_view { Pick }
import ./samples

// A part costs 10 and is out of stock, unless it's listed with its price and its stock.
fn bench_with(replacements: [Str], listed: [(Str, Int, Int)]) -> Bench {
  var bench = Bench()
  for part in "A B C D K X A2 B2 C2 D2 K2 BOLT BOLT2".words() { bench.add_part(part, 10) }
  for (part, price, stock) in listed {
    bench.set_price(part, price)
    expect bench.change_stock(part, stock)
  }

  for swaps in replacements { expect bench.record(swaps, SerialRange {}, none) is not none }
  bench
}

fn plan(bench: Bench, id: Int) -> List<Text> { bench.view(id).lines.map(samples.describe_view) }

// Places an order for one of each part on a machine of its own, and ships its first line.
fn order_and_ship_first(edit bench: Bench, parts: [Str], serial: Int = 200) -> Int {
  id = bench.place(parts.map(part => (part, 1)), serial)
  _ = bench.ship(id, [Pick { line: 1, part: parts[0], quantity: 1 }])
  id
}

const pair = "A > A2; B > B2"

test "a held unit has no first call, and takes its part back once it's approved" {
  var bench = bench_with([pair, "K > B"], [("A", 10, 1), ("B", 20, 1)])
  first = bench.place([("B", 1)], serial: 100)
  expect bench.change_stock("K", 1)
  second = order_and_ship_first(edit bench, ["A", "K"])
  expect bench.change_stock("K", -1)
  expect plan(bench, second) == ["1x(A!)", "1x(B?)[approval]"] and plan(bench, first) == ["1x(B)"]

  bench.decide(second, 2, :approve, 20)
  expect plan(bench, second) == ["1x(A!)", "1x(B)"] and plan(bench, first) == ["1x(B?)"]
}

test "a unit that's held because an earlier order has its cheaper piece has no first call" {
  listed = [("A", 10, 1), ("B", 10, 1), ("K", 20, 1), ("BOLT", 10, 1), ("BOLT2", 11, 9)]
  var bench = bench_with([pair, "K > B, ~BOLT", "BOLT > BOLT2"], listed)
  first = bench.place([("B", 1), ("BOLT", 1)], serial: 100)
  second = order_and_ship_first(edit bench, ["A", "K"])
  expect bench.change_stock("K", -1)
  expect plan(bench, second)[1] == "1x(B?, BOLT2?)[approval]"
  expect plan(bench, first) == ["1x(B)", "1x(BOLT)"]

  expect bench.change_stock("BOLT", 1)
  expect plan(bench, second)[1] == "1x(B, BOLT)" and plan(bench, first) == ["1x(B?)", "1x(BOLT)"]
}

test "first call covers a kit's common piece, if an earlier order has the part that it replaces" {
  var bench =
    bench_with([pair, "K > K2, ~B"], [("A", 10, 1), ("B", 10, 1), ("K", 20, 2), ("K2", 10, 9)])
  first = bench.place([("K", 1), ("B", 1)], serial: 100)
  second = order_and_ship_first(edit bench, ["A", "K"])
  expect plan(bench, second)[1] == "1x(K)" and plan(bench, first) == ["1x(K)", "1x(B)"]

  expect bench.change_stock("K", -1)
  expect plan(bench, second)[1] == "1x(K2, B)" and plan(bench, first) == ["1x(K)", "1x(B?)"]
}

test "an order that's partway through one set has no first call in another" {
  var bench =
    bench_with([pair, "C > C2; D > D2"], [("A", 10, 1), ("B", 10, 1), ("C", 10, 1), ("D", 10, 1)])
  first = order_and_ship_first(edit bench, ["A", "B"], serial: 100)
  second = order_and_ship_first(edit bench, ["C", "D", "B"])
  expect bench.add_lines(first, [("D", 1)])
  expect plan(bench, first) == ["1x(A!)", "1x(B)", "1x(D?)"]
  expect plan(bench, second) == ["1x(C!)", "1x(D)", "1x(B?)"]
}

// The first order takes the BOLT only if it's denied the B. The last order needs the B only if it
// has the BOLT, since it's held otherwise. So no round leaves what it supposed.
test "if first call goes in a circle, the old part goes only to a unit that would wait for it" {
  with_waiting_order = each(false, true)
  listed = [
    ("A", 10, 3),
    ("B", 10, 1),
    ("K", 20, 1),
    ("A2", 5, 9),
    ("B2", 0, 9),
    ("BOLT", 10, 1),
    ("BOLT2", 11, 9),
  ]
  var bench = bench_with(["A > A2; B > B2, ~BOLT", "K > B, ~BOLT", "BOLT > BOLT2"], listed)
  first = bench.place([("A", 1), ("B", 1)], serial: 100)
  waiting = bench.place([(if with_waiting_order { "B" } else { "X" }, 2)], serial: 300)
  last = order_and_ship_first(edit bench, ["A", "K"])
  expect bench.change_stock("K", -1)
  expect plan(bench, last)[1] == "1x(B?, BOLT2?)[approval]"
  expect plan(bench, first) == ["1x(A2)", "1x(B2, BOLT)"]
  expect plan(bench, waiting) == [if with_waiting_order { "1x(B) 1x(B?)" } else { "2x(X?)" }]

  bench.decide(last, 2, :approve, 21)
  expect plan(bench, last)[1] == "1x(B, BOLT2)" and bench.view(waiting).ready.is_empty()
}
