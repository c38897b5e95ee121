#!/usr/bin/env -S python3 -B
"""Grows an order far past what one reply can hold, and then works on it through the built program."""
from helpers.kits import add_deep_kit
from helpers.shop import check_reachable, ok, order, run, swap, timed


def many_families(shop):
    """No one change plans more than a line of it, and each line comes to 12 MB."""
    customer = shop.add_customer(1)
    shop.add_parts(["F"], 10, stock=5)
    kits = [f"M{n}" for n in range(12)]
    shop.add_parts(kits, 1000)
    id = ok(customer, "POST", "/orders", order(1, ["F"] + kits, 60))["id"]
    for kit in kits:
        part, _ = add_deep_kit(shop, kit)
        ok(shop.engineer, "POST", "/replacements", {"swaps": [swap(kit, [part])]})

    picks = {"pieces": [{"line": 1, "part": "F", "quantity": 1}]}
    timed("shipping from its plain line", shop.warehouse, "POST", f"/orders/{id}/shipments", picks)
    timed("returning that", shop.warehouse, "POST", f"/orders/{id}/returns", {**picks, "restock": True})
    check_reachable(customer, id, 13, to_cancel=[1, 13])


def many_approvals(shop):
    """Most units of each line are under way, and a dearer price holds the others."""
    customer = shop.add_customer(2)
    kits = [add_deep_kit(shop, f"A{n}") for n in range(2)]
    id = ok(customer, "POST", "/orders", order(2, [part for part, _ in kits], 60))["id"]
    for line, (_, pieces) in enumerate(kits, 1):
        picks = [{"line": line, "part": piece, "quantity": n} for n, piece in enumerate(pieces, 1)]
        ok(shop.warehouse, "POST", f"/orders/{id}/shipments", {"pieces": picks})
        ok(shop.sales, "PUT", f"/parts/{pieces[0]}/price", {"price": 2000})

    first = timed("listing approvals", shop.sales, "GET", "/approvals")
    second = ok(shop.sales, "GET", f"/approvals?after={first['next']}")
    assert [[item["line"]["number"] for item in page["items"]] for page in (first, second)] == [[1], [2]]


run(many_families, many_approvals)
