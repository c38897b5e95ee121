#!/usr/bin/env -S python3 -B
"""Grows one order to over 100 MB by small steps, and then reads it and cancels from it."""
from shop import ok, order, read_order, run, swap, timed


def ninety_scarce_kits(shop):
    customer, other = shop.add_customer(1), shop.add_customer(2)
    kits = [f"K{n}" for n in range(90)]
    shop.add_parts(["F"], 10, stock=5)
    shop.add_parts(kits, 10_000)
    lines = order(1, ["F"], 5)["lines"] + order(1, kits, 100)["lines"]
    id = ok(customer, "POST", "/orders", {"serial": 1, "lines": lines})["id"]
    for kit in kits:
        pieces = [f"{kit}-{n}" for n in range(1, 100)]
        for stock, piece in enumerate(pieces, 1):
            shop.add_parts([piece], 100, stock)
        ok(shop.engineer, "POST", "/replacements", {"swaps": [swap(kit, pieces)]})
    later = ok(other, "POST", "/orders", order(2, ["F"], 1))
    assert later["ready"] == []

    lines, ready = read_order(customer, id)
    assert [line["ordered"]["part"] for line in lines] == ["F"] + kits
    assert all(len(line["supply"]) == 100 for line in lines[1:]) and len(ready) == 1 + 90 * 99

    timed("giving up a unit", customer, "POST", f"/orders/{id}/lines/1/cancel", {"units": 1})
    assert ok(other, "GET", f"/orders/{later['id']}")["lines"][0]["status"] == "ready"
    reply = timed("canceling a kit's line", customer, "POST", f"/orders/{id}/lines/2/cancel")
    assert reply["lines"][1]["status"] == "canceled"


run(ninety_scarce_kits)
