"""Starts and calls two copies of the built server, for the scripts beside this file."""
import contextlib
import datetime
import itertools
import json
import os
import secrets
import subprocess
import threading
import time
import urllib.error
import urllib.request
from concurrent.futures import ThreadPoolExecutor
from decimal import Decimal

PORTS = [int(os.environ["PORT"]), int(os.environ["PORT"]) + 1]
ADMIN = secrets.token_hex(16)
TODAY = datetime.datetime.now(datetime.timezone.utc).date()
CALLERS = 8
numbers = itertools.count(1)


def call(token, method, path, body=None):
    request = urllib.request.Request(
        f"http://127.0.0.1:{secrets.choice(PORTS)}{path}",
        method=method,
        data=None if body is None else json.dumps(body).encode(),
        headers={"authorization": f"Bearer {token}", "content-type": "application/json"},
    )
    try:
        with urllib.request.urlopen(request, timeout=120) as reply:
            return json.load(reply, parse_float=Decimal)
    except urllib.error.HTTPError as refusal:
        raise SystemExit(f"{method} {path}: {refusal.code} {refusal.read().decode()}")


def sql(statements):
    command = ["psql", "-XAtq", "-v", "ON_ERROR_STOP=1", os.environ["DATABASE_URL"], "-c", statements]
    return subprocess.run(command, check=True, stdout=subprocess.PIPE, text=True).stdout


def day(days):
    return str(TODAY + datetime.timedelta(days))


def timed(label, work):
    began = time.monotonic()
    result = work()
    print(f"{label}: {time.monotonic() - began:.2f} s", flush=True)
    return result


def timed_get(path):
    return timed(f"GET {path}", lambda: call(ADMIN, "GET", path))


def at_once(label, work, inputs):
    with ThreadPoolExecutor(CALLERS) as callers:
        return timed(label, lambda: list(callers.map(work, inputs)))


@contextlib.contextmanager
def meanwhile(works, pause):
    """Has a caller for each of `works` do it again and again, and fails if any of them does."""
    is_over = threading.Event()

    def repeat(work):
        work()
        while not is_over.wait(pause):
            work()

    with ThreadPoolExecutor(len(works)) as callers:
        running = [callers.submit(repeat, work) for work in works]
        try:
            yield
        finally:
            is_over.set()
        for caller in running:
            caller.result()


def wait_for_orders(supplier):
    """Makes a supplier's review due, as a new day does, and gives it a minute to place an order."""
    sql(f"update review set due_at = now() where supplier_id = {supplier}")
    deadline = time.monotonic() + 60
    while not (orders := call(ADMIN, "GET", f"/orders?supplier_id={supplier}")["items"]):
        assert time.monotonic() < deadline, "no order came in a minute"
        time.sleep(0.2)
    return orders


def wait_until_up(port):
    for _ in range(300):
        try:
            return urllib.request.urlopen(f"http://127.0.0.1:{port}/healthz").close()
        except OSError:
            time.sleep(0.1)
    raise SystemExit("the server didn't start")


@contextlib.contextmanager
def serving():
    servers = [
        subprocess.Popen([os.environ["PROGRAM"]], env={**os.environ, "PORT": str(port), "ADMIN_TOKEN": ADMIN})
        for port in PORTS
    ]
    try:
        for port in PORTS:
            wait_until_up(port)
        yield
    finally:
        for server in servers:
            server.terminate()
            server.wait()


# ## The steps of a purchase. `person`, `manager` and `buyer` are tokens.

def add_department(name):
    return call(ADMIN, "POST", "/departments", {"name": name})["id"]


def add_person(name, role, department_id):
    details = {"name": name, "role": role, "department_id": department_id}
    account = call(ADMIN, "POST", "/accounts", details)
    return call(ADMIN, "POST", f"/accounts/{account['id']}/token")["token"]


def add_supplier(buyer, minimum=0):
    terms = {"name": f"Supplier {next(numbers)}", "lead_days": 5, "minimum_order": minimum}
    return call(buyer, "POST", "/suppliers", terms)["id"]


def add_item(buyer, supplier, case_size=12, case_price=30):
    item = {"name": f"Item {next(numbers)}", "case_size": case_size, "case_price": case_price}
    return call(buyer, "POST", f"/suppliers/{supplier}/items", item)["id"]


def ask(person, items, days, quantity=1, note=""):
    """Asks for `quantity` of each item, needed in so many days, and returns the request's id."""
    lines = [{"item_id": item, "quantity": quantity} for item in items]
    return call(person, "POST", "/requests", {"need_by": day(days), "note": note, "lines": lines})["id"]


def approve(manager, request):
    return call(manager, "POST", f"/requests/{request}/approve")


def cancel(person, request):
    return call(person, "POST", f"/requests/{request}/cancel")


def reschedule(person, request, days):
    return call(person, "PATCH", f"/requests/{request}", {"need_by": day(days)})


def order_now(buyer, supplier):
    return call(buyer, "POST", f"/suppliers/{supplier}/orders")


def units_of(order):
    """Returns all that an order is for, as `deliver` takes it."""
    return {line["item_id"]: line["cases"] * line["case_size"] for line in order["lines"]}


def deliver(buyer, order_id, reference, units_by_item):
    lines = [{"item_id": item, "units": units} for item, units in units_by_item.items()]
    return call(buyer, "POST", f"/orders/{order_id}/deliveries", {"reference": reference, "lines": lines})


def close_order(buyer, order_id, reorder):
    return call(buyer, "POST", f"/orders/{order_id}/close", {"reorder": reorder})


def write_off(buyer, item, units, reason="Lost"):
    return call(buyer, "POST", "/write-offs", {"item_id": item, "units": units, "reason": reason})
