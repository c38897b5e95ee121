// Withdrawing and correcting a replacement, and what then still counts as a set's new part.
import keys { KeyChecks }
import server/scenarios
import /src/main { with_server }
import /src/scene { open_shop }
import ./setups { add_parts_for_correction, start_pair_with, stock_for_correction }

with scenarios
with Keys, KeyChecks = scene.fake_keys()

test "a withdrawn replacement is no longer offered, and a kit that it started goes no further" {
  with_server(() => {
    shop = open_shop()
    shop.add_part("A", 100)
    for part in ["X", "Y"] { shop.add_part(part, 10, stock: 5) }
    replacement = shop.replace("A > X, Y").int_at("id")
    id = shop.order([("A", 2)])
    _ = shop.ship(id, [(1, "X", 1)])

    expect shop.engineer.post("/replacements/{replacement}/withdraw", "").contains("withdrawn_at")
    expect shop.plan(id) == ["1x(X!, Y?)[withdrawn] 1x(A?)"]
    expect shop.ship(id, [(1, "Y", 1)]).text_at("code") == "not_ready"
    expect shop.engineer.post("/replacements/{replacement}/withdraw", "").status() == 409
    expect shop.engineer.post("/replacements/99/withdraw", "").status() == 404
    expect shop.replace("X > A").status() == 201
  })
}

test "a correction takes a replacement's place in one step, or not at all" {
  with_server(() => {
    shop = open_shop()
    for (part, stock) in [("A", 0), ("B", 5)] { shop.add_part(part, 10, stock) }
    _ = shop.replace("A > B")
    (first, second) = (shop.order([("A", 1)], serial: 100), shop.order([("A", 1)], serial: 200))

    correction =
      `{"corrects":1,"serials":[{"from":200}],"swaps":[{"part":"A","becomes":[{"part":"B"}]}]}`
    expect shop.engineer.post("/replacements", correction.replace("B", "A")).status() == 409
    expect shop.plan(first) == ["1x(B)"]
    expect shop.engineer.post("/replacements", correction).status() == 201
    expect shop.plan(first) == ["1x(A?)"] and shop.plan(second) == ["1x(B)"]
  })
}

// ## What still counts as new

test "a set stays new if the later replacement by which its first part shipped is withdrawn" {
  with_server(() => {
    shop = open_shop()
    id = start_pair_with(shop, "A3", ["A > A2; B > B2", "A2 > A3"])
    _ = shop.engineer.post("/replacements/2/withdraw", "")
    expect shop.plan(id) == ["1x(A3!)", "1x(B2)"]
    expect shop.ship(id, [(2, "B", 1)]).text_at("code") == "not_ready"
    expect shop.ship(id, [(2, "B2", 1)]).status() == 201
  })
}

test "a set stays new if it's corrected to have another successor than the one that shipped" {
  with_server(() => {
    shop = open_shop()
    id = start_pair_with(shop, "A3", ["A > A3; B > B2"])
    _ = shop.replace("A > A2; B > B2", corrects: 1)
    expect shop.plan(id) == ["1x(A3!)", "1x(B2)"]
  })
}

test "a corrected set stays new, whether its new part was ordered by its own number or the old one" {
  (ordered, is_one_step) = (each("A2", "A"), each(true, false))
  with_server(() => {
    shop = open_shop()
    stock_for_correction(shop)
    id = shop.order([(ordered, 1), ("B", 1)])
    expect shop.ship(id, [(1, "A2", 1)]).status() == 201
    if not is_one_step { _ = shop.engineer.post("/replacements/1/withdraw", "") }
    expect shop.replace("A > A3; B > B2", corrects: if is_one_step { 1 } else { none }).status()
      == 201
    expect shop.plan(id) == ["1x(A2!)", "1x(B2?)"] and shop.ship(id, [(2, "B", 1)]).status() == 409

    expect shop.plan(shop.order([("B", 1)])) == ["1x(B2?)"]
    expect shop.plan(shop.order([("B", 1)], serial: 200)) == ["1x(B)"]
    _ = shop.change_stock("B2", 1)
    expect shop.plan(id) == ["1x(A2!)", "1x(B2)"]
  })
}

test "a later successor that's ordered by its own number stays new if its replacement is withdrawn" {
  with_server(() => {
    shop = open_shop()
    stock_for_correction(shop)
    _ = shop.replace("A2 > A3")
    id = shop.order([("A3", 1), ("B", 1)])
    _ = (shop.ship(id, [(1, "A3", 1)]), shop.engineer.post("/replacements/2/withdraw", ""))
    expect shop.plan(id) == ["1x(A3!)", "1x(B2?)"]
  })
}

test "a part that ships once it's no longer new starts no set, and nor does one that has come back" {
  with_server(() => {
    shop = open_shop()
    stock_for_correction(shop)
    id = shop.order([("A2", 2), ("B", 1)])
    _ = (shop.ship(id, [(1, "A2", 1)]), shop.replace("A > A3; B > B2", corrects: 1))
    _ = (shop.ship(id, [(1, "A2", 1)]), shop.take_back(id, [(1, "A2", 1)]))
    expect shop.plan(id) == ["1x(A2!) 1x(A2)", "1x(B2?)"]

    _ = (shop.take_back(id, [(1, "A2", 1)]), shop.ship(id, [(1, "A2", 2)]))
    expect shop.plan(id) == ["2x(A2!)", "1x(B)"] and shop.ship(id, [(2, "B", 1)]).status() == 201
  })
}

test "a common part of a withdrawn kit doesn't count as a set's new part" {
  with_server(() => {
    shop = open_shop()
    id = start_pair_with(shop, "BOLT", ["A > A2; B > B2", "A2 > A3, ~BOLT"])
    _ = shop.engineer.post("/replacements/2/withdraw", "")
    expect shop.plan(id) == ["1x(BOLT!, A3?)[withdrawn]", "1x(B)"]
  })
}

test "a part that shipped before its set was recorded isn't new once a correction leaves it out" {
  with_server(() => {
    shop = open_shop()
    add_parts_for_correction(shop)
    expect shop.ship(shop.order([("A2", 1)]), [(1, "A2", 1)]).status() == 201
    expect shop.replace("A > A2; B > B2").status() == 201
    id = shop.order([("B", 1)])
    expect shop.plan(id) == ["1x(B2?)"]

    expect shop.replace("A > A3; B > B2", corrects: 1).status() == 201
    expect shop.plan(id) == ["1x(B)"]
  })
}

test "withdrawing a set frees its old parts after a new one has shipped, until it's recorded again" {
  with_server(() => {
    shop = open_shop()
    stock_for_correction(shop)
    id = shop.order([("A", 1), ("B", 1)])
    expect shop.ship(id, [(1, "A2", 1)]).status() == 201 and shop.plan(id)[1] == "1x(B2?)"

    expect shop.engineer.post("/replacements/1/withdraw", "").status() == 200
    expect shop.plan(id)[1] == "1x(B)"
    expect shop.replace("A > A2; B > B2").status() == 201
    expect shop.plan(id)[1] == "1x(B2?)" and shop.view(id).ready.is_empty()
  })
}
