#!/usr/bin/env -S python3 -B
"""Runs the orders with the most sets, and the longest chain, through the built program."""
from helpers.shop import ok, order, run, swap, timed


def record_pairs(shop, old):
    for pair in zip(old[::2], old[1::2]):
        ok(shop.engineer, "POST", "/replacements",
           {"swaps": [swap(part, [f"{part}-2"]) for part in pair]})


def most_sets(shop):
    customer = shop.add_customer(6)
    old = [f"S{n}" for n in range(200)]
    shop.add_parts(old, 10)
    shop.add_parts([f"{part}-2" for part in old], 20, stock=5)
    record_pairs(shop, old)
    placed = timed("100 sets that all need approval", customer, "POST", "/orders",
                   order(6, old, 10_000))
    assert [line["asked_price"] for line in placed["lines"]] == [20] * 200


def backlog_of_sets(shop):
    customer = shop.add_customer(8)
    old = [f"T{n}" for n in range(200)]
    shop.add_parts(old, 10)
    shop.add_parts([f"{part}-2" for part in old], 20, stock=5)
    for _ in range(24):
        ok(customer, "POST", "/orders", order(8, old, 10_000))
    record_pairs(shop, old)
    placed = timed("25 such orders", customer, "POST", "/orders", order(8, old, 10_000), limit=10)
    assert [line["asked_price"] for line in placed["lines"]] == [20] * 200


def half_sets_first(shop):
    customer = shop.add_customer(9)
    old = [f"H{n}" for n in range(300)]
    shop.add_parts(old, 10)
    shop.add_parts([f"{part}-2" for part in old], 10, stock=5)
    record_pairs(shop, old)
    placed = timed("100 half sets and 50 whole ones", customer, "POST", "/orders",
                   order(9, old[:200:2] + old[200:], 1))
    assert [line["order_with"] for line in placed["lines"][:100]] == [[part] for part in old[1:200:2]]
    assert [pick["part"] for pick in placed["ready"]] == [f"{part}-2" for part in old[200:]]


def most_needless_sets(shop):
    """Each kit needs its own set, and another that can't change over, since half of it is ordered."""
    def add_set(old):
        shop.add_parts(old + [f"{part}-2" for part in old], 10, stock=5)
        ok(shop.engineer, "POST", "/replacements",
           {"swaps": [swap(part, [f"{part}-2"]) for part in old]})

    customer = shop.add_customer(7)
    add_set(["HALF", "REST"])
    kits, old = [f"K{n}" for n in range(66)], [[f"KA{n}", f"KB{n}"] for n in range(66)]
    shop.add_parts(kits, 100)
    for kit, pair in zip(kits, old):
        add_set(pair)
        becomes = [{"part": part, "is_common": True} for part in ("HALF-2", f"{pair[0]}-2")]
        shop.add_parts([f"{kit}-2"], 10)
        ok(shop.engineer, "POST", "/replacements",
           {"swaps": [{"part": kit, "becomes": [{"part": f"{kit}-2"}] + becomes}]})
    in_stock = ["HALF"] + [part for pair in old for part in pair]
    placed = timed("66 sets that go back to old stock", customer, "POST", "/orders",
                   order(7, kits + in_stock, 1))
    assert [pick["part"] for pick in placed["ready"]] == in_stock


def longest_chain(shop):
    customer = shop.add_customer(3)
    chain = [f"C{n}" for n in range(100)]
    shop.add_parts(chain, 10, stock=1)
    for old, new in zip(chain, chain[1:]):
        ok(shop.engineer, "POST", "/replacements", {"swaps": [swap(old, [new])]})
    placed = timed("200 lines on a chain of 100", customer, "POST", "/orders",
                   order(3, ["C0"] * 200, 10_000))
    assert [pick["part"] for pick in placed["ready"]] == chain


run(most_sets, half_sets_first, backlog_of_sets, most_needless_sets, longest_chain)
