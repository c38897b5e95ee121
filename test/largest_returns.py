#!/usr/bin/env -S python3 -B
"""Runs the largest returns through the built program, and races two copies of it."""
from helpers.kits import add_wide_kit
from helpers.shop import ok, order, race, run, send, swap, timed


def ship_all(shop, id):
    ready = ok(shop.warehouse, "GET", f"/orders/{id}")["ready"]
    ok(shop.warehouse, "POST", f"/orders/{id}/shipments", {"pieces": ready})
    return ready


def widest_kit(shop):
    customer = shop.add_customer(1)
    add_wide_kit(shop, "W")
    id = ok(customer, "POST", "/orders", order(1, ["W"] * 200, 10_000))["id"]
    shipped, path = ship_all(shop, id), f"/orders/{id}/returns"
    small = ok(shop.warehouse, "POST", path, {"pieces": shipped[:3], "restock": True})
    wide = timed("returning 200 lines of a kit of 99 parts", shop.warehouse, "POST", path,
                 {"pieces": [dict(pick, quantity=9_999_500) for pick in shipped[3:]], "restock": True})
    assert [line["filled"] for line in wide["lines"]] == [0] * 200
    assert ok(customer, "GET", "/parts/W98")["stock"] == 200 * 9_999_500

    # These take the first page up to 20,000 entries, so the last note is on the next.
    rest = [ok(shop.warehouse, "POST", path,
               {"pieces": [dict(pick, quantity=1) for pick in picks], "restock": False})
            for picks in (shipped[3:203], shipped[3:4])]
    first = timed("listing the notes", customer, "GET", path)
    assert first["items"] == [small, wide, rest[0]]
    last = ok(customer, "GET", f"{path}?after={first['next']}")
    assert last["items"] == [rest[1]] and last.get("next") is None


def dearest_credit(shop):
    """It's more cents than 64 bits hold."""
    customer = shop.add_customer(2)
    add_wide_kit(shop, "D", kit_price=1, piece_price=10_000_000)
    id = ok(customer, "POST", "/orders", order(2, ["D"] * 10, 10_000))["id"]
    for line in range(1, 11):
        ok(shop.sales, "POST", f"/orders/{id}/lines/{line}/decision",
           {"verdict": "approve", "unit_price": 990_000_000_000})
    note = ok(shop.warehouse, "POST", f"/orders/{id}/returns",
              {"pieces": ship_all(shop, id), "restock": False})
    assert note["credit"] == 99_000_000_000_000_000


def full_backlog(shop):
    """The customer has as many open lines as they may, and a return holds them all."""
    customer = shop.add_customer(3)
    shop.add_parts(["P", "Q"], 100, stock=1_000_000)
    shop.add_parts(["P2", "Q2"], 100, stock=1_000_000_000)
    ok(shop.engineer, "POST", "/replacements", {"swaps": [swap("P", ["P2"]), swap("Q", ["Q2"])]})
    id = ok(customer, "POST", "/orders", order(3, ["P", "Q"] * 100, 10_000))["id"]
    shipped, path = ship_all(shop, id), f"/orders/{id}/returns"
    *_, last = [ok(customer, "POST", "/orders", order(3, ["P2", "Q2"] * 100, 10_000))["id"]
                for _ in range(25)]
    assert send(customer, "POST", "/orders", order(3, ["P"], 1))[1]["code"] == "too_many_lines"

    timed("a return that holds 5,000 lines", shop.warehouse, "POST", path,
          {"pieces": shipped[1:], "restock": True})
    assert ok(customer, "GET", f"/orders/{last}")["ready"] == []
    timed("one that releases them", shop.warehouse, "POST", path,
          {"pieces": shipped[:1], "restock": True})
    assert len(ok(customer, "GET", f"/orders/{last}")["ready"]) == 200


def scanned_pieces(shop):
    customer = shop.add_customer(4)
    shop.add_parts(["M"], 1, stock=40_000)
    id = ok(customer, "POST", "/orders", order(4, ["M"] * 4, 10_000))["id"]
    pieces = [dict(pick, quantity=1) for pick in ship_all(shop, id)] * 10_000
    note = timed("40,000 pieces, listed one by one", shop.warehouse, "POST",
                 f"/orders/{id}/returns", {"pieces": pieces, "restock": True})
    assert note["credit"] == 40_000


def races(shop):
    customer = shop.add_customer(5)
    shop.add_parts(["R"], 10, stock=25)
    id = ok(customer, "POST", "/orders", order(5, ["R"], 25))["id"]
    body = {"pieces": [dict(ship_all(shop, id)[0], quantity=1)], "restock": True}
    statuses = sorted(status for status, _ in race([(shop.warehouse, f"/orders/{id}/returns", body)] * 40))
    assert statuses == [201] * 25 + [409] * 15, statuses
    assert ok(customer, "GET", "/parts/R")["stock"] == 25
    assert len(ok(customer, "GET", f"/orders/{id}/returns")["items"]) == 25


run(widest_kit, dearest_credit, full_backlog, scanned_pieces, races)
