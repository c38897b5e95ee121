"""What the scripts on huge orders share."""
from shop import ok, read_order, send, swap, timed


def add_deep_kit(shop, name):
    """Returns a part that becomes a kit of 49 in 49 steps, and that kit. Each piece's way takes 5 KB.
    There's one of its first piece in stock, two of its second, and so on."""
    chain, pieces = ([f"{name}-{mark}{n}".ljust(40, "x") for n in range(49)] for mark in "cp")
    shop.add_parts(chain, 1000)
    for stock, piece in enumerate(pieces, 1):
        shop.add_parts([piece], 1, stock)
    for part, successors in zip(chain, [[each] for each in chain[1:]] + [pieces]):
        ok(shop.engineer, "POST", "/replacements", {"swaps": [swap(part, successors)]})
    return chain[0], pieces


def check_reachable(customer, id, count, to_cancel):
    lines, _ = read_order(customer, id)
    assert [line["number"] for line in lines] == list(range(1, count + 1))
    for number in to_cancel:
        path = f"/orders/{id}/lines/{number}/cancel"
        timed("giving up a unit", customer, "POST", path, {"units": 1})
        timed("canceling the line", customer, "POST", path)
        assert send(customer, "POST", path)[1]["code"] == "closed"
