import ./samples { replacement }

fn history() -> Catalog {
  Catalog([
    replacement(1, "A0 > A"),
    replacement(2, "A > A2, ~BOLT; B > B2", 100, 199),
    replacement(3, "B2 > B3"),
    replacement(4, "KIT > K2, ~B2"),
    replacement(5, "BOLT > BOLT2"),
  ])
}

test "a set takes in earlier and later generations, but not common parts" {
  [set] = find(history(), 100, [each("A0", "A", "A2", "B", "B3", "KIT")]) else panic("one set")
  expect set.old_parts == Set.of<Text>(["A0", "A", "B"])
  expect set.new_parts == Set.of<Text>(["A2", "B2", "B3"])
  expect set.sources == Set.of<Text>(["A0", "A", "B", "A2", "B2", "B3", "KIT"])
}

test "there's no set for a common part, or on a machine that it doesn't fit" {
  expect find(history(), 100, ["BOLT", "BOLT2", "K2"]).is_empty()
  expect find(history(), 200, ["A", "B", "B3"]).is_empty()
}
