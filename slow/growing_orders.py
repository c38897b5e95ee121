#!/usr/bin/env -S python3 -B
"""Grows orders in each way that they can grow, and then reads them and cancels from them."""
from helpers.kits import add_deep_kit
from helpers.shop import check_reachable, ok, order, read_order, run, send, swap, timed


def ninety_scarce_kits(shop):
    customer, other = shop.add_customer(1), shop.add_customer(2)
    kits = [f"K{n}" for n in range(90)]
    shop.add_parts(["F"], 10, stock=5)
    shop.add_parts(kits, 10_000)
    lines = order(1, ["F"], 5)["lines"] + order(1, kits, 100)["lines"]
    id = ok(customer, "POST", "/orders", {"serial": 1, "lines": lines})["id"]
    for kit in kits:
        pieces = [f"{kit}-{n}" for n in range(1, 100)]
        for stock, piece in enumerate(pieces, 1):
            shop.add_parts([piece], 100, stock)
        ok(shop.engineer, "POST", "/replacements", {"swaps": [swap(kit, pieces)]})
    later = ok(other, "POST", "/orders", order(2, ["F"], 1))
    assert later["ready"] == []

    lines, ready = read_order(customer, id)
    assert [line["ordered"]["part"] for line in lines] == ["F"] + kits
    assert all(len(line["supply"]) == 100 for line in lines[1:]) and len(ready) == 1 + 90 * 99

    timed("giving up a unit", customer, "POST", f"/orders/{id}/lines/1/cancel", {"units": 1})
    assert ok(other, "GET", f"/orders/{later['id']}")["lines"][0]["status"] == "ready"
    reply = timed("canceling a kit's line", customer, "POST", f"/orders/{id}/lines/2/cancel")
    assert reply["lines"][1]["status"] == "canceled"


def grown_until_refused(shop):
    """Each shipment sends a different number of each part, until one is too much to plan."""
    customer = shop.add_customer(3)
    part, pieces = add_deep_kit(shop, "S")
    for piece in pieces:
        ok(shop.warehouse, "POST", f"/parts/{piece}/stock", {"change": 10_000})
    id = ok(customer, "POST", "/orders", order(3, [part] * 20, 60))["id"]
    for line in range(1, 21):
        picks = [{"line": line, "part": piece, "quantity": n} for n, piece in enumerate(pieces, 1)]
        if send(shop.warehouse, "POST", f"/orders/{id}/shipments", {"pieces": picks})[0] != 201:
            break
    assert 1 < line < 20, "the order should have grown until it was refused"
    check_reachable(customer, id, 20, to_cancel=[20, 1])


def grown_by_cancels(shop):
    """Each cancel leaves scarce stock to a later order, whose lines are all of one family."""
    first, second = shop.add_customer(4), shop.add_customer(5)
    holders, kits = [f"H{n}" for n in range(10)], []
    shop.add_parts(holders + ["ALL"], 10_000)
    for holder in holders:
        part, pieces = add_deep_kit(shop, holder)
        kits.append(part)
        becomes = [{"part": piece, "quantity": n} for n, piece in enumerate(pieces, 1)]
        ok(shop.engineer, "POST", "/replacements",
           {"swaps": [{"part": holder, "becomes": becomes + [{"part": "ALL", "is_common": True}]}]})
    ok(shop.sales, "PUT", "/parts/ALL/price", {"price": 1})
    id = ok(first, "POST", "/orders", order(4, holders, 1))["id"]
    later = ok(second, "POST", "/orders", order(5, kits, 60))["id"]
    for number in range(1, 11):
        timed("a cancel that makes another order grow", first, "POST", f"/orders/{id}/lines/{number}/cancel")
    check_reachable(second, later, 10, to_cancel=[10])


run(grown_by_cancels, grown_until_refused, ninety_scarce_kits)
