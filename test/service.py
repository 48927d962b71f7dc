"""Starts and calls two copies of the built server, for the scripts beside this file."""
import contextlib
import datetime
import json
import os
import secrets
import subprocess
import threading
import time
import urllib.error
import urllib.request
from concurrent.futures import ThreadPoolExecutor
from decimal import Decimal

PORTS = [int(os.environ["PORT"]), int(os.environ["PORT"]) + 1]
ADMIN = secrets.token_hex(16)
TODAY = datetime.datetime.now(datetime.timezone.utc).date()
CALLERS = 8


def call(token, method, path, body=None):
    request = urllib.request.Request(
        f"http://127.0.0.1:{secrets.choice(PORTS)}{path}",
        method=method,
        data=None if body is None else json.dumps(body).encode(),
        headers={"authorization": f"Bearer {token}", "content-type": "application/json"},
    )
    try:
        with urllib.request.urlopen(request, timeout=120) as reply:
            return json.load(reply, parse_float=Decimal)
    except urllib.error.HTTPError as refusal:
        raise SystemExit(f"{method} {path}: {refusal.code} {refusal.read().decode()}")


def sql(statements):
    command = ["psql", "-XAtq", "-v", "ON_ERROR_STOP=1", os.environ["DATABASE_URL"], "-c", statements]
    return subprocess.run(command, check=True, stdout=subprocess.PIPE, text=True).stdout


def day(days):
    return str(TODAY + datetime.timedelta(days))


def timed(label, work):
    began = time.monotonic()
    result = work()
    print(f"{label}: {time.monotonic() - began:.2f} s", flush=True)
    return result


def at_once(label, work, inputs):
    with ThreadPoolExecutor(CALLERS) as callers:
        return timed(label, lambda: list(callers.map(work, inputs)))


@contextlib.contextmanager
def meanwhile(works, pause):
    """Has a caller for each of `works` do it again and again, and fails if any of them does."""
    is_over = threading.Event()

    def repeat(work):
        work()
        while not is_over.wait(pause):
            work()

    with ThreadPoolExecutor(len(works)) as callers:
        running = [callers.submit(repeat, work) for work in works]
        try:
            yield
        finally:
            is_over.set()
        for caller in running:
            caller.result()


def wait_for_orders(supplier):
    """Makes a supplier's review due, as a new day does, and gives it a minute to place an order."""
    sql(f"update review set due_at = now() where supplier_id = {supplier}")
    deadline = time.monotonic() + 60
    while not (orders := call(ADMIN, "GET", f"/orders?supplier_id={supplier}")["items"]):
        assert time.monotonic() < deadline, "no order came in a minute"
        time.sleep(0.2)
    return orders


def wait_until_up(port):
    for _ in range(300):
        try:
            return urllib.request.urlopen(f"http://127.0.0.1:{port}/healthz").close()
        except OSError:
            time.sleep(0.1)
    raise SystemExit("the server didn't start")


def add_person(name, role, department_id):
    details = {"name": name, "role": role, "department_id": department_id}
    account = call(ADMIN, "POST", "/accounts", details)
    return call(ADMIN, "POST", f"/accounts/{account['id']}/token")["token"]


@contextlib.contextmanager
def serving():
    servers = [
        subprocess.Popen([os.environ["PROGRAM"]], env={**os.environ, "PORT": str(port), "ADMIN_TOKEN": ADMIN})
        for port in PORTS
    ]
    try:
        for port in PORTS:
            wait_until_up(port)
        yield
    finally:
        for server in servers:
            server.terminate()
            server.wait()
