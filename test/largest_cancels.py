#!/usr/bin/env -S python3 -B
"""Gives up units of the largest orders through the built program, and races two copies of it."""
from helpers.kits import add_wide_kit
from helpers.shop import ok, order, race, run, timed


def full_backlog(shop):
    """The first line has all of the stock, and each other line waits for it."""
    customer = shop.add_customer(1)
    shop.add_parts(["A"], 100, stock=10_000)
    id, *_ = [ok(customer, "POST", "/orders", order(1, ["A"] * 200, 10_000))["id"] for _ in range(25)]
    reply = timed("giving up units ahead of 5,000 lines", customer, "POST",
                  f"/orders/{id}/lines/1/cancel", {"units": 9_999})
    assert [(pick["line"], pick["quantity"]) for pick in reply["ready"]] == [(1, 1), (2, 9_999)]


def widest_kit(shop):
    """On the first line, each part has shipped for a different number of units."""
    customer = shop.add_customer(2)
    parts = add_wide_kit(shop, "W", deliveries=1)
    id = ok(customer, "POST", "/orders", order(2, ["W"] * 200, 10_000))["id"]
    pieces = [{"line": 1, "part": part, "quantity": (n + 1) * 100_000} for n, part in enumerate(parts)]
    ok(shop.warehouse, "POST", f"/orders/{id}/shipments", {"pieces": pieces})

    line = timed("giving up 9,800 partly shipped kits of 99 parts", customer, "POST",
                 f"/orders/{id}/lines/1/cancel", {"units": 9_900})["lines"][0]
    assert (line["status"], line["filled"], line["canceled"]) == ("filled", 100, 9_900)
    timed("returning all that they shipped", shop.warehouse, "POST", f"/orders/{id}/returns",
          {"pieces": pieces, "restock": True})
    line = ok(customer, "GET", f"/orders/{id}")["lines"][0]
    assert (line["filled"], line["canceled"]) == (0, 9_900)
    assert [group["units"] for group in line["supply"]] == [100]


def races(shop):
    customer = shop.add_customer(3)
    shop.add_parts(["R"], 10, stock=40)
    id = ok(customer, "POST", "/orders", order(3, ["R"], 25))["id"]
    cancel = (customer, f"/orders/{id}/lines/1/cancel", {"units": 1})
    ship = (shop.warehouse, f"/orders/{id}/shipments", {"pieces": [{"line": 1, "part": "R", "quantity": 1}]})

    # Each copy gets both kinds.
    statuses = [status for status, _ in race([cancel, cancel, ship, ship] * 10)]
    line = ok(customer, "GET", f"/orders/{id}")["lines"][0]
    assert (line["canceled"], line["filled"]) == (statuses.count(200), statuses.count(201)), statuses
    assert line["canceled"] + line["filled"] == 25 and statuses.count(409) == 15, statuses
    assert ok(customer, "GET", "/parts/R")["stock"] == 40 - line["filled"]


run(full_backlog, widest_kit, races)
