import ./samples { replacement }

fn offered(catalog: Catalog, part: Str, serial: Int) -> Int? {
  catalog.offer(part, serial)?.replacement
}

test "a replacement is offered from its first serial number to its last" {
  catalog = Catalog([replacement(1, "A > B", 100, 199), replacement(2, "A > C", 200, 200)])
  expect [99, 100, 199, 200, 201].map(serial => offered(catalog, "A", serial))
    == [none, 1, 1, 2, none]
  expect offered(catalog, "B", 100) is none
}

test "a replacement may have gaps between its ranges" {
  serials = [SerialRange { from: 50 }, SerialRange { to: 10 }]
  catalog = Catalog([Replacement { ..replacement(1, "A > B"), serials }])
  expect [0, 10, 11, 49, 50, last_serial].map(serial => offered(catalog, "A", serial))
    == [1, 1, none, none, 1, 1]
}

test "a part has one replacement for each machine" {
  var catalog = Catalog([replacement(1, "A > B", 100, 199)])
  expect catalog.record(replacement(2, "A > C", 199, 300)) fails :overlaps(1)
  expect catalog.record(replacement(2, "D > E; A > C", 0, 100)) fails :overlaps(1)
  catalog.record(replacement(2, "A > C", 200, 300))
  expect offered(catalog, "A", 200) == 2
}

test "replacements can't go in a circle" {
  var catalog = Catalog([replacement(1, "A > B; P > Q"), replacement(2, "B > C, D")])
  circle = each("X > X", "X > Y, X", "X > Y; Y > Z", "D > A", "Q > A")
  expect catalog.record(replacement(3, circle)) fails :circular
}

test "kits of kits can't multiply past the limit, whichever is recorded first" {
  var catalog = Catalog([replacement(1, "B > 1000 C")])
  expect catalog.record(replacement(2, each("A > 101 B", "C > 101 D"))) fails :too_large
  catalog.record(replacement(2, "A > 100 B"))
}

test "a chain can't grow past the limit" {
  var catalog = Catalog(List.filled_by(max_entries - 2, n => replacement(n, "P{n} > P{n + 1}")))
  catalog.record(replacement(-1, "A > P0"))
  expect catalog.record(replacement(-2, "B > A")) fails :too_large
}
