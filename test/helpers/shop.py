"""What the scripts share: two copies of the built program on one database, and a client for them."""
import json, os, subprocess, time, urllib.error, urllib.request
from concurrent.futures import ThreadPoolExecutor

ADMIN = "a token for this script only"
PORTS = [int(os.environ["PORT"]), int(os.environ["PORT"]) + 1]


def send(token, method, path, body=None, port=PORTS[0], key=None):
    headers = {"authorization": f"Bearer {token}", "content-type": "application/json"}
    if key:
        headers["idempotency-key"] = key
    data = None if body is None else json.dumps(body).encode()
    request = urllib.request.Request(f"http://127.0.0.1:{port}{path}", data, headers, method=method)
    try:
        with urllib.request.urlopen(request, timeout=60) as reply:
            return reply.status, json.load(reply)
    except urllib.error.HTTPError as refusal:
        return refusal.code, json.load(refusal)


def ok(token, method, path, body=None):
    status, reply = send(token, method, path, body)
    assert status in (200, 201), (method, path, status, reply)
    return reply


def timed(what, *request, limit=60):
    start = time.monotonic()
    reply = ok(*request)
    seconds = time.monotonic() - start
    print(f"{seconds:6.2f} s  {what}", flush=True)
    assert seconds <= limit, f"{what} took over {limit} s"
    return reply


def read_order(token, id):
    """Returns all of the order's lines, and all that it has ready."""
    page = timed("reading an order", token, "GET", f"/orders/{id}")
    lines, ready = page["lines"], page["ready"]
    while "next" in page:
        page = ok(token, "GET", f"/orders/{id}?after={page['next']}")
        lines += page["lines"]
        ready += page["ready"]
    return lines, ready


def check_reachable(customer, id, count, to_cancel):
    """The order's lines can all be read, and these can be canceled."""
    lines, _ = read_order(customer, id)
    assert [line["number"] for line in lines] == list(range(1, count + 1))
    for number in to_cancel:
        path = f"/orders/{id}/lines/{number}/cancel"
        timed("giving up a unit", customer, "POST", path, {"units": 1})
        timed("canceling the line", customer, "POST", path)
        assert send(customer, "POST", path)[1]["code"] == "closed"


def race(writes):
    """Posts each (token, path, body) to either copy, eight at a time, and returns each status and
    reply. None is sent again, since a write should wait for its turn rather than fail."""
    def post(n):
        token, path, body = writes[n]
        return send(token, "POST", path, body, PORTS[n % 2], key=f"{path} {n}")

    with ThreadPoolExecutor(8) as pool:
        return list(pool.map(post, range(len(writes))))


def wait_until_up(port):
    for _ in range(300):
        try:
            return urllib.request.urlopen(f"http://127.0.0.1:{port}/healthz").close()
        except OSError:
            time.sleep(0.1)
    raise SystemExit("the server didn't start")


class Shop:
    def __init__(self):
        self.engineer, self.sales, self.warehouse = (
            self.add_account(role)[1] for role in ("engineer", "sales", "warehouse"))

    def add_account(self, role):
        id = ok(ADMIN, "POST", "/accounts", {"name": role, "role": role})["id"]
        return id, ok(ADMIN, "POST", f"/accounts/{id}/token")["token"]

    def add_customer(self, serial):
        id, token = self.add_account("customer")
        ok(self.sales, "POST", "/machines", {"serial": serial, "customer_id": id})
        return token

    def add_parts(self, numbers, price, stock=0):
        for number in numbers:
            ok(self.engineer, "POST", "/parts", {"number": number, "name": number, "price": price})
            if stock:
                ok(self.warehouse, "POST", f"/parts/{number}/stock", {"change": stock})


def swap(part, successors, quantity=1):
    return {"part": part, "becomes": [{"part": each, "quantity": quantity} for each in successors]}


def order(serial, parts, quantity):
    return {"serial": serial, "lines": [{"part": part, "quantity": quantity} for part in parts]}


def run(*checks):
    servers = []
    try:
        for port in PORTS:
            settings = dict(os.environ, PORT=str(port), ADMIN_TOKEN=ADMIN)
            with open(f"server-{port}.log", "w") as log:
                servers.append(subprocess.Popen([os.environ["PROGRAM"]], env=settings, stderr=log))
            wait_until_up(port)
        shop = Shop()
        for check in checks:
            check(shop)
    finally:
        for server in servers:
            server.terminate()
            server.wait()
