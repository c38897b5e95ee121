"""Builds and changes large backlogs, while another customer keeps ordering."""
import time
from concurrent.futures import ThreadPoolExecutor
from contextlib import contextmanager
from .shop import PORTS, ok, order, send, swap, timed


@contextmanager
def ordering_every_second(shop, serial, part):
    """The orders go to either copy, and none waits for the one before it or is sent again."""
    customer = shop.add_customer(serial)
    shop.add_parts([part], 10, stock=100_000)
    replies, is_done = [], False

    def keep_ordering():
        while not is_done:
            port = PORTS[len(replies) % 2]
            replies.append(pool.submit(send, customer, "POST", "/orders", order(serial, [part], 1), port))
            time.sleep(1)

    with ThreadPoolExecutor(64) as pool:
        pool.submit(keep_ordering)
        try:
            yield
        finally:
            is_done = True
    statuses = [reply.result()[0] for reply in replies]
    assert statuses and set(statuses) == {201}, statuses


def add_backlog(shop, name, serials, width):
    """Each machine's customer has 5,000 open lines. Returns a kit's parts, and the last order's id."""
    pieces = [f"{name}{n}" for n in range(width)]
    shop.add_parts([name], 1000)
    shop.add_parts(pieces, 5, stock=100_000)
    for serial in serials:
        customer = shop.add_customer(serial)
        for _ in range(25):
            last = ok(customer, "POST", "/orders", order(serial, [name] * 200, 1))["id"]
    return pieces, last


def change_backlog(shop, name, serials, width):
    """Records a kit for the backlog, changes its price and withdraws it."""
    pieces, last = add_backlog(shop, name, serials, width)

    def last_line():
        return ok(shop.sales, "GET", f"/orders/{last}")["lines"][-1]["supply"][0]

    size = f"{5000 * len(serials):,} lines"
    with ordering_every_second(shop, serials[0] + 100, f"F{name}"):
        kit = timed(f"a kit of {width} on {size}", shop.engineer, "POST", "/replacements",
                    {"swaps": [swap(name, pieces)]})
        assert [piece["part"] for piece in last_line()["ready"]] == pieces
        timed("changing a price", shop.sales, "PUT", f"/parts/{pieces[0]}/price", {"price": 6})
        assert last_line()["unit_price"] == 5 * width + 1
        timed("withdrawing it", shop.engineer, "POST", f"/replacements/{kit['id']}/withdraw")
        assert [piece["part"] for piece in last_line()["waiting"]] == [name]
