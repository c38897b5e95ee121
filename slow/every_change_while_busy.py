#!/usr/bin/env -S python3 -B
"""Makes each kind of change to a large backlog, while another customer keeps ordering."""
from concurrent.futures import ThreadPoolExecutor
from helpers.backlogs import add_backlog, change_backlog, ordering_every_second
from helpers.shop import ok, order, run, swap, timed


def every_change(shop):
    pieces, last = add_backlog(shop, "E", serials=[1, 2], width=99)
    ok(shop.engineer, "POST", "/replacements", {"swaps": [swap("E", pieces)]})
    customer, path = shop.add_customer(3), f"/orders/{last}"
    picks = {"pieces": [{"line": 1, "part": "E0", "quantity": 1}]}

    with ordering_every_second(shop, 4, "FE"):
        timed("a delivery", shop.warehouse, "POST", "/parts/E0/stock", {"change": 1})
        id = timed("an order", customer, "POST", "/orders", order(3, ["E"], 2))["id"]
        timed("another line", customer, "POST", f"/orders/{id}/lines",
              {"lines": [{"part": "E", "quantity": 1}]})
        timed("a cancel", customer, "POST", f"/orders/{id}/lines/1/cancel", {"units": 1})
        timed("a shipment", shop.warehouse, "POST", f"{path}/shipments", picks)
        timed("a return", shop.warehouse, "POST", f"{path}/returns", {**picks, "restock": True})
        timed("a price to approve", shop.sales, "PUT", "/parts/E0/price", {"price": 1000})

        # Either of these is a large change that has to wait for another.
        with ThreadPoolExecutor(2) as pool:
            list(pool.map(
                lambda line: timed("an approval", shop.sales, "POST", f"{path}/lines/{line}/decision",
                                   {"verdict": "approve", "unit_price": 1490}),
                [1, 2]))
    assert {pick["line"] for pick in ok(shop.sales, "GET", path)["ready"]} == {1, 2}


run(every_change, lambda shop: change_backlog(shop, "L", serials=range(11, 17), width=3))
