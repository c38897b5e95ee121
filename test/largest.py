#!/usr/bin/env -S python3 -B
"""Runs the largest backlogs through the built program, and races two copies of it."""
import time
from helpers.kits import add_wide_parts
from helpers.shop import ok, order, race, run, send, swap, timed


def full_backlog(shop):
    customer = shop.add_customer(1)
    shop.add_parts(["A", "B"], 100)
    shop.add_parts(["X", "Y", "Z", "B2"], 20, stock=1_000_000)
    full = order(1, ["A", "B"] * 100, 10_000)
    ids = [ok(customer, "POST", "/orders", full)["id"] for _ in range(24)]
    ids.append(timed("the last order of 5,000 lines", customer, "POST", "/orders", full)["id"])
    assert send(customer, "POST", "/orders", order(1, ["A"], 1))[1]["code"] == "too_many_lines"

    swaps = [swap("A", ["X", "Y", "Z"]), swap("B", ["B2"])]
    timed("rewriting them all", shop.engineer, "POST", "/replacements", {"swaps": swaps})
    ready = ok(customer, "GET", f"/orders/{ids[0]}")["ready"]
    shipped = timed("shipping 200 lines", shop.warehouse, "POST", f"/orders/{ids[0]}/shipments",
                    {"pieces": ready})
    assert [line["filled"] for line in shipped["lines"]] == [10_000] * 200

    timed("a price that they all need approved", shop.sales, "PUT", "/parts/X/price", {"price": 99})
    assert len(timed("listing those", shop.sales, "GET", "/approvals")["items"]) == 100
    timed("canceling a line", customer, "POST", f"/orders/{ids[1]}/lines/1/cancel")
    more = {"lines": [{"part": "A", "quantity": 1}]}
    assert send(customer, "POST", f"/orders/{ids[1]}/lines", more)[1]["code"] == "too_many_lines"
    timed("withdrawing", shop.engineer, "POST", "/replacements/1/withdraw")


def widest_kit(shop):
    customer = shop.add_customer(2)
    _, replacement = add_wide_parts(shop, "W")
    full = order(2, ["W"] * 200, 10_000)
    id, *_ = [ok(customer, "POST", "/orders", full)["id"] for _ in range(25)]
    timed("a kit of 99 parts on 5,000 lines", shop.engineer, "POST", "/replacements", replacement)
    ready = timed("showing it", customer, "GET", f"/orders/{id}")["ready"]
    shipped = timed("shipping 200 of those lines", shop.warehouse, "POST", f"/orders/{id}/shipments",
                    {"pieces": ready})
    assert [line["filled"] for line in shipped["lines"]] == [10_000] * 200
    timed("holding the rest for approval", shop.sales, "PUT", "/parts/W0/price", {"price": 1000})
    assert ok(customer, "GET", f"/orders/{id + 1}")["ready"] == []


def partway_backlog(shop):
    customer = shop.add_customer(5)
    shop.add_parts(["P", "Q"], 100, stock=1_000_000)
    shop.add_parts(["P2", "Q2"], 100, stock=1_000_000_000)
    ok(shop.engineer, "POST", "/replacements", {"swaps": [swap("P", ["P2"]), swap("Q", ["Q2"])]})
    new = order(5, ["P2", "Q2"] * 100, 10_000)
    first, *_ = [ok(customer, "POST", "/orders", new)["id"] for _ in range(24)]
    last = ok(customer, "POST", "/orders", order(5, ["P", "Q"] * 100, 10_000))
    path = f"/orders/{last['id']}/shipments"
    timed("holding 4,800 lines", shop.warehouse, "POST", path, {"pieces": last["ready"][:1]})
    assert ok(customer, "GET", f"/orders/{first}")["ready"] == []
    timed("releasing them", shop.warehouse, "POST", path, {"pieces": last["ready"][1:]})
    assert len(ok(customer, "GET", f"/orders/{first}")["ready"]) == 200


def first_calls(shop):
    """Every order but the first is partway, and then the first would like their old parts."""
    customer = shop.add_customer(6)
    shop.add_parts(["F", "G"], 100, stock=24_000_000)
    shop.add_parts(["F2", "G2", "NONE"], 100)
    ok(shop.engineer, "POST", "/replacements", {"swaps": [swap("F", ["F2"]), swap("G", ["G2"])]})
    first = ok(customer, "POST", "/orders", order(6, ["NONE"], 1))["id"]
    ids = [ok(customer, "POST", "/orders", order(6, ["F", "G"] * 100, 10_000))["id"] for _ in range(24)]
    for id in ids:
        ok(shop.warehouse, "POST", f"/orders/{id}/shipments",
           {"pieces": [{"line": 1, "part": "F", "quantity": 1}]})
    added = timed("4,800 lines with first call", customer, "POST", f"/orders/{first}/lines",
                  {"lines": order(6, ["G"] * 199, 10_000)["lines"]})
    assert added["ready"] == [] and len(ok(customer, "GET", f"/orders/{ids[-1]}")["ready"]) == 200


def corrected_kits(shop):
    customer = shop.add_customer(7)
    pieces = [f"V{n}" for n in range(99)]
    shop.add_parts(["VAST"], 10_000)
    shop.add_parts(pieces, 1, stock=1_000_000)
    ids = [ok(customer, "POST", "/orders", order(7, ["VAST"] * 200, 1))["id"] for _ in range(2)]
    kit = ok(shop.engineer, "POST", "/replacements", {"swaps": [swap("VAST", pieces)]})
    for id in ids:
        ok(shop.warehouse, "POST", f"/orders/{id}/shipments",
           {"pieces": [{"line": n + 1, "part": "V0", "quantity": 1} for n in range(200)]})
    timed("correcting 400 partly shipped kits of 99 parts", shop.engineer, "POST", "/replacements",
          {"swaps": [swap("VAST", pieces[::-1])], "corrects": kit["id"]})
    assert len(ok(customer, "GET", f"/orders/{ids[-1]}")["ready"]) == 200 * 98


def loose_kits(shop):
    """Each unit has shipped just one piece, and the rest of it is a kit that it isn't committed to."""
    customer = shop.add_customer(8)
    pieces = [f"N{n}" for n in range(97)]
    shop.add_parts(["NEST", "INNER"], 10_000)
    shop.add_parts(["MAIN"] + pieces, 1, stock=1_000_000)
    ids = [ok(customer, "POST", "/orders", order(8, ["NEST"] * 200, 1))["id"] for _ in range(5)]
    ok(shop.engineer, "POST", "/replacements", {"swaps": [swap("NEST", ["MAIN", "INNER"])]})
    inner = ok(shop.engineer, "POST", "/replacements", {"swaps": [swap("INNER", pieces)]})
    for id in ids:
        ok(shop.warehouse, "POST", f"/orders/{id}/shipments",
           {"pieces": [{"line": n + 1, "part": "MAIN", "quantity": 1} for n in range(200)]})
    timed("a delivery for 1,000 partly shipped kits", shop.warehouse, "POST", "/parts/N0/stock", {"change": 1})
    timed("correcting their inner kit of 97 parts", shop.engineer, "POST", "/replacements",
          {"swaps": [swap("INNER", pieces[1:])], "corrects": inner["id"]})
    assert len(ok(customer, "GET", f"/orders/{ids[-1]}")["ready"]) == 200 * 96


def scanned_pieces(shop):
    customer = shop.add_customer(3)
    shop.add_parts(["M"], 1, stock=40_000)
    id = ok(customer, "POST", "/orders", order(3, ["M"] * 4, 10_000))["id"]
    pieces = [{"line": line, "part": "M", "quantity": 1} for line in range(1, 5)] * 10_000
    shipped = timed("40,000 pieces, listed one by one", shop.warehouse, "POST",
                    f"/orders/{id}/shipments", {"pieces": pieces})
    assert [line["filled"] for line in shipped["lines"]] == [10_000] * 4


def races(shop):
    customer = shop.add_customer(4)
    shop.add_parts(["R"], 10, stock=25)

    start = time.monotonic()
    placed = race([(customer, "/orders", order(4, ["R"], 1))] * 40)
    assert [status for status, _ in placed] == [201] * 40, placed

    # Each order's shipment goes to both copies.
    pieces = {"pieces": [{"line": 1, "part": "R", "quantity": 1}]}
    shipments = [(shop.warehouse, f"/orders/{reply['id']}/shipments", pieces)
                 for _, reply in placed for _ in range(2)]
    statuses = [status for status, _ in race(shipments)]
    print(f"{time.monotonic() - start:6.2f} s  120 racing writes")
    assert sorted(statuses) == [201] * 25 + [409] * 55, statuses
    assert ok(customer, "GET", "/parts/R")["stock"] == 0


run(full_backlog, widest_kit, partway_backlog, first_calls, corrected_kits, loose_kits,
    scanned_pieces, races)
