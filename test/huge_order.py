#!/usr/bin/env -S python3 -B
"""Grows an order far past what one reply can hold, and then works on it through the built program."""
from huge import add_deep_kit, check_reachable
from shop import ok, order, run, swap, timed


def many_families(shop):
    """No one change plans more than a line of it, and each line comes to 12 MB."""
    customer = shop.add_customer(1)
    shop.add_parts(["F"], 10, stock=5)
    kits = [f"M{n}" for n in range(12)]
    shop.add_parts(kits, 1000)
    id = ok(customer, "POST", "/orders", order(1, ["F"] + kits, 60))["id"]
    for kit in kits:
        part, pieces = add_deep_kit(shop, kit)
        for stock, piece in enumerate(pieces, 1):
            ok(shop.warehouse, "POST", f"/parts/{piece}/stock", {"change": stock})
        ok(shop.engineer, "POST", "/replacements", {"swaps": [swap(kit, [part])]})

    picks = {"pieces": [{"line": 1, "part": "F", "quantity": 1}]}
    timed("shipping from its plain line", shop.warehouse, "POST", f"/orders/{id}/shipments", picks)
    timed("returning that", shop.warehouse, "POST", f"/orders/{id}/returns", {**picks, "restock": True})
    check_reachable(customer, id, 13, to_cancel=[1, 13])


run(many_families)
