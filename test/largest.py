#!/usr/bin/env python3
"""Runs two copies of the built program on one database, with the largest inputs and with races."""
import json, os, subprocess, time, urllib.error, urllib.request
from concurrent.futures import ThreadPoolExecutor

ADMIN = "a token for this script only"
PORTS = [int(os.environ["PORT"]), int(os.environ["PORT"]) + 1]


def send(token, method, path, body=None, port=PORTS[0], key=None):
    headers = {"authorization": f"Bearer {token}", "content-type": "application/json"}
    if key:
        headers["idempotency-key"] = key
    data = None if body is None else json.dumps(body).encode()
    request = urllib.request.Request(f"http://127.0.0.1:{port}{path}", data, headers, method=method)
    try:
        with urllib.request.urlopen(request, timeout=60) as reply:
            return reply.status, json.load(reply)
    except urllib.error.HTTPError as refusal:
        return refusal.code, json.load(refusal)


def ok(token, method, path, body=None):
    status, reply = send(token, method, path, body)
    assert status in (200, 201), (method, path, status, reply)
    return reply


def timed(what, *request):
    start = time.monotonic()
    reply = ok(*request)
    print(f"{time.monotonic() - start:6.2f} s  {what}", flush=True)
    return reply


def wait_until_up(port):
    for _ in range(300):
        try:
            return urllib.request.urlopen(f"http://127.0.0.1:{port}/healthz").close()
        except OSError:
            time.sleep(0.1)
    raise SystemExit("the server didn't start")


class Shop:
    def __init__(self):
        self.engineer, self.sales, self.warehouse = (
            self.add_account(role)[1] for role in ("engineer", "sales", "warehouse"))

    def add_account(self, role):
        id = ok(ADMIN, "POST", "/accounts", {"name": role, "role": role})["id"]
        return id, ok(ADMIN, "POST", f"/accounts/{id}/token")["token"]

    def add_customer(self, serial):
        id, token = self.add_account("customer")
        ok(self.sales, "POST", "/machines", {"serial": serial, "customer_id": id})
        return token

    def add_parts(self, numbers, price, stock=0):
        for number in numbers:
            ok(self.engineer, "POST", "/parts", {"number": number, "name": number, "price": price})
            if stock:
                ok(self.warehouse, "POST", f"/parts/{number}/stock", {"change": stock})


def swap(part, successors, quantity=1):
    return {"part": part, "becomes": [{"part": each, "quantity": quantity} for each in successors]}


def order(serial, parts, quantity):
    return {"serial": serial, "lines": [{"part": part, "quantity": quantity} for part in parts]}


def full_backlog(shop):
    customer = shop.add_customer(1)
    shop.add_parts(["A", "B"], 100)
    shop.add_parts(["X", "Y", "Z", "B2"], 20, stock=1_000_000)
    full = order(1, ["A", "B"] * 100, 10_000)
    ids = [ok(customer, "POST", "/orders", full)["id"] for _ in range(24)]
    ids.append(timed("the last order of 5,000 lines", customer, "POST", "/orders", full)["id"])
    assert send(customer, "POST", "/orders", order(1, ["A"], 1))[1]["code"] == "too_many_lines"

    swaps = [swap("A", ["X", "Y", "Z"]), swap("B", ["B2"])]
    timed("rewriting them all", shop.engineer, "POST", "/replacements", {"swaps": swaps})
    ready = ok(customer, "GET", f"/orders/{ids[0]}")["ready"]
    shipped = timed("shipping 200 lines", shop.warehouse, "POST", f"/orders/{ids[0]}/shipments",
                    {"pieces": ready})
    assert [line["filled"] for line in shipped["lines"]] == [10_000] * 200

    timed("a price that they all need approved", shop.sales, "PUT", "/parts/X/price", {"price": 99})
    assert len(timed("listing those", shop.sales, "GET", "/approvals")["items"]) == 100
    timed("canceling a line", customer, "POST", f"/orders/{ids[1]}/lines/1/cancel")
    more = {"lines": [{"part": "A", "quantity": 1}]}
    assert send(customer, "POST", f"/orders/{ids[1]}/lines", more)[1]["code"] == "too_many_lines"
    timed("withdrawing", shop.engineer, "POST", "/replacements/1/withdraw")


def widest_kit(shop):
    customer = shop.add_customer(2)
    pieces = [f"W{n}" for n in range(99)]
    shop.add_parts(["WIDE"], 10_000_000)
    shop.add_parts(pieces, 100, stock=1_000_000_000)
    for piece in pieces:
        ok(shop.warehouse, "POST", f"/parts/{piece}/stock", {"change": 1_000_000_000})
    full = order(2, ["WIDE"] * 200, 10_000)
    id, *_ = [ok(customer, "POST", "/orders", full)["id"] for _ in range(25)]
    timed("a kit of 99 parts on 5,000 lines", shop.engineer, "POST", "/replacements",
          {"swaps": [swap("WIDE", pieces, 1000)]})
    ready = timed("showing it", customer, "GET", f"/orders/{id}")["ready"]
    shipped = timed("shipping 200 of those lines", shop.warehouse, "POST", f"/orders/{id}/shipments",
                    {"pieces": ready})
    assert [line["filled"] for line in shipped["lines"]] == [10_000] * 200
    timed("holding the rest for approval", shop.sales, "PUT", "/parts/W0/price", {"price": 1000})
    assert ok(customer, "GET", f"/orders/{id + 1}")["ready"] == []


def partway_backlog(shop):
    customer = shop.add_customer(5)
    shop.add_parts(["P", "Q"], 100, stock=1_000_000)
    shop.add_parts(["P2", "Q2"], 100, stock=1_000_000_000)
    ok(shop.engineer, "POST", "/replacements", {"swaps": [swap("P", ["P2"]), swap("Q", ["Q2"])]})
    new = order(5, ["P2", "Q2"] * 100, 10_000)
    first, *_ = [ok(customer, "POST", "/orders", new)["id"] for _ in range(24)]
    last = ok(customer, "POST", "/orders", order(5, ["P", "Q"] * 100, 10_000))
    path = f"/orders/{last['id']}/shipments"
    timed("holding 4,800 lines", shop.warehouse, "POST", path, {"pieces": last["ready"][:1]})
    assert ok(customer, "GET", f"/orders/{first}")["ready"] == []
    timed("releasing them", shop.warehouse, "POST", path, {"pieces": last["ready"][1:]})
    assert len(ok(customer, "GET", f"/orders/{first}")["ready"]) == 200


def most_sets(shop):
    customer = shop.add_customer(6)
    old = [f"S{n}" for n in range(200)]
    shop.add_parts(old, 10)
    shop.add_parts([f"{part}-2" for part in old], 20, stock=5)
    for pair in zip(old[::2], old[1::2]):
        ok(shop.engineer, "POST", "/replacements",
           {"swaps": [swap(part, [f"{part}-2"]) for part in pair]})
    placed = timed("100 sets that all need approval", customer, "POST", "/orders",
                   order(6, old, 10_000))
    assert [line["asked_price"] for line in placed["lines"]] == [20] * 200


def most_needless_sets(shop):
    """Each kit needs its own set, and another that can't change over, since half of it is ordered."""
    def add_set(old):
        shop.add_parts(old + [f"{part}-2" for part in old], 10, stock=5)
        ok(shop.engineer, "POST", "/replacements",
           {"swaps": [swap(part, [f"{part}-2"]) for part in old]})

    customer = shop.add_customer(7)
    add_set(["HALF", "REST"])
    kits, old = [f"K{n}" for n in range(66)], [[f"KA{n}", f"KB{n}"] for n in range(66)]
    shop.add_parts(kits, 100)
    for kit, pair in zip(kits, old):
        add_set(pair)
        becomes = [{"part": part, "is_common": True} for part in ("HALF-2", f"{pair[0]}-2")]
        shop.add_parts([f"{kit}-2"], 10)
        ok(shop.engineer, "POST", "/replacements",
           {"swaps": [{"part": kit, "becomes": [{"part": f"{kit}-2"}] + becomes}]})
    in_stock = ["HALF"] + [part for pair in old for part in pair]
    placed = timed("66 sets that go back to old stock", customer, "POST", "/orders",
                   order(7, kits + in_stock, 1))
    assert [pick["part"] for pick in placed["ready"]] == in_stock


def longest_chain(shop):
    customer = shop.add_customer(3)
    chain = [f"C{n}" for n in range(100)]
    shop.add_parts(chain, 10, stock=1)
    for old, new in zip(chain, chain[1:]):
        ok(shop.engineer, "POST", "/replacements", {"swaps": [swap(old, [new])]})
    placed = timed("200 lines on a chain of 100", customer, "POST", "/orders",
                   order(3, ["C0"] * 200, 10_000))
    assert [pick["part"] for pick in placed["ready"]] == chain


def races(shop):
    customer = shop.add_customer(4)
    shop.add_parts(["R"], 10, stock=25)

    # Sends a write to either copy, and again for as long as that says it's too busy.
    def insist(n, token, path, body):
        while True:
            status, reply = send(token, "POST", path, body, PORTS[n % 2], f"{path} {n}")
            if status != 503:
                return status, reply
            time.sleep(0.05)

    start = time.monotonic()
    with ThreadPoolExecutor(8) as pool:
        ids = list(pool.map(
            lambda n: insist(n, customer, "/orders", order(4, ["R"], 1))[1]["id"], range(40)))
        pieces = {"pieces": [{"line": 1, "part": "R", "quantity": 1}]}
        statuses = list(pool.map(
            lambda n: insist(n, shop.warehouse, f"/orders/{ids[n // 2]}/shipments", pieces)[0],
            range(80)))
    print(f"{time.monotonic() - start:6.2f} s  120 racing writes")
    assert sorted(statuses) == [201] * 25 + [409] * 55, statuses
    assert ok(customer, "GET", "/parts/R")["stock"] == 0


servers = []
try:
    for port in PORTS:
        settings = dict(os.environ, PORT=str(port), ADMIN_TOKEN=ADMIN)
        with open(f"server-{port}.log", "w") as log:
            servers.append(subprocess.Popen([os.environ["PROGRAM"]], env=settings, stderr=log))
        wait_until_up(port)
    shop = Shop()
    for check in (full_backlog, widest_kit, partway_backlog, most_sets, most_needless_sets,
                  longest_chain, races):
        check(shop)
finally:
    for server in servers:
        server.terminate()
        server.wait()
