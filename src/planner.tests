import ./catalog { Catalog, Replacement }
import ./line { Ordered, Quantity }
import ./samples { replacement }
import ./supply { Listing }

// Every part costs 10.
fn depot_with(replacements: [Replacement], stock: [(Str, Size)]) -> Depot {
  var listings = Map<Text, Listing>()
  for part in "A B C D K X Y Z A2 B2 C2 A3 B3 BOLT".words() {
    listings[part] = Listing { price: 10, free: 0 }
  }

  for (part, free) in stock { listings[part] = Listing { price: 10, free } }
  Depot { catalog: Catalog(replacements), listings }
}

// Each line is ordered at a price that no replacement here exceeds.
fn order_of(wanted: [(Str, Quantity)], serial: Int = 100) -> Order {
  var lines = List<Line>()
  for at, (part, quantity) in wanted {
    lines.push(Line(at + 1, Ordered { part, quantity, unit_price: 1000 }))
  }

  Order { serial, lines }
}

fn planned(edit depot: Depot, take order: Order) -> List<Text> {
  allocate(edit depot, edit order)
  order.lines.map(samples.describe)
}

test "old stock goes first, to the first order, and a kit covers the rest" {
  var depot =
    depot_with([replacement(1, "A > X, 2 Y, Z")], [("A", 3), ("X", 9), ("Y", 5), ("Z", 9)])
  expect planned(edit depot, order_of([("A", 2)])) == ["2x(A)"]
  expect planned(edit depot, order_of([("A", 5)]))
    == ["1x(A) 2x(X, 2 Y, Z) 1x(X, Y, Z, Y?) 1x(X, Z, 2 Y?)"]
  expect depot.listing("X").free == 5
}

test "a line waits for its own part if no replacement fits the machine" {
  var depot = depot_with([replacement(1, "A > B", 101, 200)], [("B", 9)])
  expect planned(edit depot, order_of([("A", 2)], serial: 100)) == ["2x(A?)"]
  expect planned(edit depot, order_of([("A", 2)], serial: 101)) == ["2x(B)"]
}

test "a chain is followed only as far as it fits, and uses up each generation" {
  chain = [replacement(1, "A > 2 B"), replacement(2, "B > 3 C"), replacement(3, "C > D", 500, 600)]
  var depot = depot_with(chain, [("B", 3), ("D", 99)])
  expect planned(edit depot, order_of([("A", 3)])) == ["1x(2 B) 1x(B, 3 C?) 1x(6 C?)"]
  expect planned(edit depot, order_of([("A", 1)], serial: 500)) == ["1x(6 D)"]
}

test "two lines, or two pieces of a kit, can't both have the last one" {
  kit = [replacement(1, "A > X, Y"), replacement(2, "X > Z"), replacement(3, "Y > Z")]
  var depot = depot_with(kit, [("Z", 3)])
  expect planned(edit depot, order_of([("A", 2), ("Z", 1)])) == ["1x(Z, Z) 1x(Z, Z?)", "1x(Z?)"]
}

test "a rewritten line goes back to old stock if some turns up" {
  var depot = depot_with([replacement(1, "A > B")], []), order = order_of([("A", 2)])
  allocate(edit depot, edit order)
  depot.listings["A"] = Listing { price: 10, free: 2 }
  expect planned(edit depot, order) == ["2x(A)"]
}

// ## Prices

test "only a price above the ordered one is asked about, and its units hold no stock" {
  var depot = depot_with([replacement(1, "A > B")], [("A", 1), ("B", 5)])
  depot.listings["B"] = Listing { price: 1000.01, free: 5 }
  expect planned(edit depot, order_of([("A", 3)])) == ["1x(A) 2x(B?)[approval]"]

  depot.listings["B"] = Listing { price: 1000, free: depot.listing("B").free }
  expect planned(edit depot, order_of([("A", 5)])) == ["5x(B)"]
}

test "if a dear successor is declined, a newer and cheaper one is used" {
  var depot = depot_with([replacement(1, "A > B"), replacement(2, "B > C")], [("A", 1), ("C", 5)])
  depot.listings["B"] = Listing { price: 2000, free: 5 }
  var order = order_of([("A", 3)])
  order.lines[0].declined_price = 2000
  expect planned(edit depot, order) == ["1x(A) 2x(C)"]
}

// ## Parts that must be changed together

fn pair() -> List<Replacement> { [replacement(1, "A > A2, ~BOLT; B > B2")] }

const new_stock: [(Str, Size)] = [("A2", 9), ("B2", 9), ("BOLT", 9)]

test "a set stays old only if old stock covers all of it" {
  var depot = depot_with(pair(), new_stock + [("A", 3), ("B", 9)])
  expect planned(edit depot, order_of([("A", 2), ("B", 2), ("BOLT", 1)]))
    == ["2x(A)", "2x(B)", "1x(BOLT)"]
  expect planned(edit depot, order_of([("A", 2), ("B", 2)])) == ["2x(A2, BOLT)", "2x(B2)"]
  expect depot.listing("A").free == 1
}

test "half a set isn't changed over, and the line names what's missing" {
  var depot = depot_with(pair(), new_stock), order = order_of([("A", 1), ("BOLT", 1)])
  allocate(edit depot, edit order)
  expect order.lines.map(samples.describe) == ["1x(A?)", "1x(BOLT)"]
  expect order.lines.map(line => line.order_with.join(" ")) == ["B", ""]
}

test "half a set isn't changed over when both members' kits have the same new part" {
  var depot = depot_with([replacement(1, "A > A2, X; B > B2, X")], new_stock + [("X", 9)])
  var order = order_of([("A", 1)])
  allocate(edit depot, edit order)
  expect order.lines.map(samples.describe) == ["1x(A?)"] and order.lines[0].order_with == ["B"]
  expect planned(edit depot, order_of([("A", 1), ("B", 1)])) == ["1x(A2, X)", "1x(B2, X)"]
}

test "ordering one new part by its own number changes the rest of its set over" {
  var depot = depot_with(pair(), new_stock + [("A", 9)])
  expect planned(edit depot, order_of([("A", 1), ("B2", 1)])) == ["1x(A2, BOLT)", "1x(B2)"]
}

test "a new part that's reached by another replacement changes the rest of its set over" {
  var depot = depot_with(pair() + [replacement(2, "X > B2")], new_stock + [("A", 9)])
  expect planned(edit depot, order_of([("X", 1)])) == ["1x(B2)"]
  expect planned(edit depot, order_of([("A", 1), ("X", 1)])) == ["1x(A2, BOLT)", "1x(B2)"]
}

test "a predecessor of an old part, or a kit that has one, counts as old" {
  var depot = depot_with(pair() + [replacement(2, "X > A, Y")], new_stock + [("X", 9), ("Y", 9)])
  expect planned(edit depot, order_of([("X", 1), ("B", 1)])) == ["1x(A2, BOLT, Y)", "1x(B2)"]
}

test "a set that's replaced by another set moves one whole generation at a time" {
  sets = [replacement(1, "A2 > A3; B2 > B3"), replacement(2, "A > A2; B > B2")]
  var depot = depot_with(sets, [("A", 9), ("A2", 9), ("B2", 1), ("A3", 9)])
  expect planned(edit depot, order_of([("A", 1), ("B", 1)])) == ["1x(A2)", "1x(B2)"]
  expect planned(edit depot, order_of([("A", 1), ("B", 1)])) == ["1x(A3)", "1x(B3?)"]
}

test "two sets that share a new part change over together" {
  sets = [replacement(1, "A > A2, X; B > B2"), replacement(2, "C > C2, X; D > Y")]
  var depot = depot_with(sets, new_stock + [("C2", 9), ("X", 9), ("Y", 9)])
  expect planned(edit depot, order_of([("A", 1), ("B", 1), ("C", 1), ("D", 1)]))
    == ["1x(A2, X)", "1x(B2)", "1x(C2, X)", "1x(Y)"]
}

test "a set takes an earlier generation's set with it, if it can't change over alone" {
  sets = [replacement(1, "A > A2; B > B2"), replacement(2, "A2 > A3; C > C2")]
  var depot = depot_with(sets, new_stock + [("A", 1), ("B", 1), ("A3", 9), ("C2", 9)])
  expect planned(edit depot, order_of([("A", 1), ("B", 1), ("C", 1)]))
    == ["1x(A3)", "1x(B2)", "1x(C2)"]
}

test "a set inside another's kits keeps its old stock, whichever was recorded first" {
  (inner, outer) = each((1, 2), (2, 1))
  sets = [replacement(inner, "A > A2; B > B2"), replacement(outer, "C > X, ~A; D > Y, ~B")]
  var depot = depot_with(sets, new_stock + [("A", 1), ("B", 1), ("X", 9), ("Y", 9)])
  expect planned(edit depot, order_of([("C", 1), ("D", 1)])) == ["1x(X, A)", "1x(Y, B)"]
}

test "a set waits whole for one member's approval, and stays old if that's declined" {
  var depot = depot_with(pair(), new_stock + [("A", 1)]), order = order_of([("A", 1), ("B", 1)])
  depot.listings["B2"] = Listing { price: 2000, free: 9 }
  expect planned(edit depot, order) == ["1x(A2?, BOLT?)[partner_approval]", "1x(B2?)[approval]"]

  order.lines[1].declined_price = 2000
  expect planned(edit depot, order) == ["1x(A)", "1x(B?)"]
}

test "a set goes back to its old stock if the kit that changed it over is declined" {
  var depot = depot_with(pair() + [replacement(2, "K > X, ~A2")], new_stock + [("A", 1), ("B", 1)])
  var order = order_of([("K", 1), ("A", 1), ("B", 1)])
  set_price(edit depot, "X", 2000)
  expect planned(edit depot, order)
    == ["1x(A2?, X?)[approval]", "1x(A2?, BOLT?)[partner_approval]", "1x(B2?)[partner_approval]"]

  order.lines[0].declined_price = 2010
  expect planned(edit depot, order) == ["1x(K?)", "1x(A)", "1x(B)"]
}

test "a kit that needs two sets changes both over, or neither" {
  kits = pair() + [replacement(2, "C > C2; D > Y"), replacement(3, "K > X, ~A2, ~C2")]
  old_stock: [(Str, Size)] = [("A", 9), ("B", 9), ("C", 9), ("D", 9)]
  var depot = depot_with(kits, new_stock + old_stock + [("C2", 9), ("X", 9), ("Y", 9)])
  expect planned(edit depot, order_of([("K", 1), ("A", 1), ("B", 1), ("C", 1), ("D", 1)]))
    == ["1x(X, A2, C2)", "1x(A2, BOLT)", "1x(B2)", "1x(C2)", "1x(Y)"]

  var partway = order_of([("K", 1), ("A", 1), ("B", 1)])
  _ = partway.sent_on_order.add("C")
  expect planned(edit depot, partway) == ["1x(K?)", "1x(A)", "1x(B)"]
}

test "once an order has shipped an old part, it gets no new one" {
  var depot = depot_with(pair(), new_stock), order = order_of([("A", 1), ("B", 1), ("B2", 1)])
  _ = order.sent_on_order.add("A")
  _ = order.sent_to_machine.add("A")
  expect planned(edit depot, order) == ["1x(A?)", "1x(B?)", "1x(B2?)[would_mix]"]
}

test "a price that's put off by a partway order still holds its partners in another set" {
  sets = pair() + [replacement(2, "A2 > A3; C > C2")]
  var depot = depot_with(sets, [("B2", 9), ("C2", 9), ("BOLT", 9)])
  depot.listings["A3"] = Listing { price: 2000, free: 9 }
  var order = order_of([("A2", 1), ("C", 1)])
  _ = order.partway_sets.add(1)
  expect planned(edit depot, order) == ["1x(A3?)[would_mix]", "1x(C2?)[partner_approval]"]
}

test "once a machine has been sent a new part, it gets no old one" {
  var depot = depot_with(pair(), new_stock + [("B", 9)]), order = order_of([("B", 1)])
  _ = order.sent_to_machine.add("A2")
  expect planned(edit depot, order) == ["1x(B2)"]
}

// ## Units that have started to ship

test "the unshipped piece of a kit is rewritten, and the unit doesn't go back to old stock" {
  kit = replacement(1, "A > X, 2 Y")
  var depot = depot_with([kit], [("X", 1), ("Y", 1)]), order = order_of([("A", 2)])
  allocate(edit depot, edit order)
  for part in ["X", "Y"] { _ = order.lines[0].ship(part, 1) }

  var later = depot_with([kit, replacement(2, "Y > 3 Z")], [("A", 9), ("Z", 9)])
  expect planned(edit later, order) == ["1x(X!, Y!, 3 Z) 1x(A)"]
}

// The first line ships X of its kit, which is then withdrawn. It still owes this part.
fn beside_withdrawn_kit(owed: Str, wanted: [(Str, Quantity)]) -> Order {
  var depot = depot_with([replacement(9, "K > X, {owed}")], [("X", 1)])
  var order = order_of([("K", Quantity(1))] + wanted)
  allocate(edit depot, edit order)
  _ = order.lines[0].ship("X", 1)
  order
}

test "a unit that's held as withdrawn doesn't change half a set over" {
  var depot = depot_with(pair(), new_stock + [("A", 1)])
  expect planned(edit depot, beside_withdrawn_kit("B2", [("A", 1)]))
    == ["1x(X!, B2?)[withdrawn]", "1x(A)"]
}

test "a unit that's held as withdrawn doesn't keep a set old" {
  var depot = depot_with(pair(), new_stock)
  expect planned(edit depot, beside_withdrawn_kit("B", [("A", 1), ("B", 1)]))
    == ["1x(X!, B?)[withdrawn]", "1x(A2, BOLT)", "1x(B2)"]
}

test "a unit that's held as withdrawn changes no set over for another unit that has old stock" {
  var depot = depot_with([replacement(9, "K > X, A")], [("X", 1)]), order = order_of([("K", 2)])
  allocate(edit depot, edit order)
  _ = order.lines[0].ship("X", 1)

  var later = depot_with(pair() + [replacement(2, "K > A, B")], new_stock + [("A", 1), ("B", 1)])
  expect planned(edit later, order) == ["1x(X!, A?)[withdrawn] 1x(A, B)"]
}

// ## Stock and held units

fn set_price(edit depot: Depot, part: Str, price: catalog.ListPrice) {
  depot.listings[part] = Listing { price, free: depot.listing(part).free }
}

test "a held unit that would mix leaves its stock to the next line" {
  var depot = depot_with(pair(), [("A2", 9), ("B2", 9), ("BOLT", 1)])
  var order = order_of([("A", 1), ("B", 1), ("BOLT", 1)])
  _ = order.partway_sets.add(1)
  expect planned(edit depot, order)
    == ["1x(A2?, BOLT?)[would_mix]", "1x(B2?)[would_mix]", "1x(BOLT)"]
}

test "a held unit that waits for its partner leaves its stock to a line between the two" {
  var depot = depot_with(pair(), [("A2", 9), ("B2", 9), ("BOLT", 1)])
  set_price(edit depot, "B2", 2000)
  expect planned(edit depot, order_of([("A", 1), ("BOLT", 1), ("B", 1)]))
    == ["1x(A2?, BOLT?)[partner_approval]", "1x(BOLT)", "1x(B2?)[approval]"]
}

test "a held unit is priced with the stock that its partner will leave it" {
  kits = [replacement(1, "A > A2, ~BOLT; B > B2, ~BOLT"), replacement(2, "BOLT > Z")]
  var depot = depot_with(kits, [("A2", 9), ("B2", 9), ("BOLT", 1), ("Z", 9)])
  set_price(edit depot, "Z", 2000)
  expect planned(edit depot, order_of([("A", 1), ("B", 1)]))
    == ["1x(A2?, BOLT?)[partner_approval]", "1x(B2?, Z?)[approval]"]
}

test "a held unit of one set doesn't make another set ask for approval" {
  (ours, theirs) = each((1, 2), (2, 1))
  kits = [
    replacement(ours, "A > A2; B > B2, ~BOLT"),
    replacement(theirs, "C > C2, ~BOLT; D > X"),
    replacement(3, "BOLT > Z"),
  ]

  var depot = depot_with(kits, [("A2", 9), ("B2", 9), ("C2", 9), ("BOLT", 1)])
  for part in ["X", "Z"] { set_price(edit depot, part, 2000) }
  expect planned(edit depot, order_of([("C", 1), ("A", 1), ("B", 1), ("D", 1)]))
    == ["1x(C2?, BOLT?)[partner_approval]", "1x(A2)", "1x(B2, BOLT)", "1x(X?)[approval]"]
}

test "a held unit leaves its stock to the other units of its line" {
  kit = [replacement(1, "A > X, ~BOLT"), replacement(2, "X > Y")]
  var depot = depot_with(kit, [("X", 1), ("Y", 9), ("BOLT", 2)])
  set_price(edit depot, "X", 2000)
  expect planned(edit depot, order_of([("A", 3)])) == ["1x(X?, BOLT?)[approval] 2x(Y, BOLT)"]
}

test "the price that's asked covers a unit that a held unit will take its stock back from" {
  kit = [replacement(1, "A > X, Y, ~BOLT"), replacement(2, "Y > B"), replacement(3, "BOLT > Z")]
  var depot = depot_with(kit[..1], [("X", 1)]), order = order_of([("A", 2)])
  set_price(edit depot, "X", 900)
  allocate(edit depot, edit order)
  _ = order.lines[0].ship("X", 1)

  var later = depot_with(kit, [("X", 9), ("B", 9), ("BOLT", 1), ("Z", 9)])
  set_price(edit later, "B", 200)
  set_price(edit later, "Z", 2000)
  allocate(edit later, edit order)
  expect samples.describe(order.lines[0]) == "1x(X!, B?, BOLT?)[approval] 1x(X, B, BOLT)"
  expect order.lines[0].asked_price() == 2210
}

test "a line that gets a held unit's old part isn't told to order the rest of the set" {
  var depot = depot_with(pair() + [replacement(2, "K > A, X")], new_stock + [("A", 1)])
  var order = order_of([("K", 1), ("A", 1)])
  set_price(edit depot, "X", 2000)
  allocate(edit depot, edit order)
  expect order.lines.map(samples.describe) == ["1x(A?, X?)[approval]", "1x(A)"]
  expect order.lines[1].order_with.is_empty()
}

test "the stock that a held unit leaves doesn't change half a set over" {
  kits = pair() + [replacement(2, "K > X, Y"), replacement(3, "X > B2")]
  var depot = depot_with(kits, new_stock + [("A", 1), ("X", 1)])
  set_price(edit depot, "Y", 2000)
  expect planned(edit depot, order_of([("K", 1), ("X", 1), ("A", 1)]))
    == ["1x(X?, Y?)[approval]", "1x(X)", "1x(A)"]
}

test "a held unit's need counts when a set is kept old or changed over" {
  var depot = depot_with(pair() + [replacement(2, "K > A, X")], new_stock + [("A", 1), ("B", 1)])
  set_price(edit depot, "X", 2000)
  expect planned(edit depot, order_of([("K", 1), ("A", 1), ("B", 1)])) == [
    "1x(A2?, BOLT?, X?)[approval]",
    "1x(A2?, BOLT?)[partner_approval]",
    "1x(B2?)[partner_approval]",
  ]
}
