"""Starts and calls two copies of the built server, for the scripts beside this file."""
import contextlib
import datetime
import json
import os
import secrets
import subprocess
import time
import urllib.error
import urllib.request
from concurrent.futures import ThreadPoolExecutor
from decimal import Decimal

PORTS = [int(os.environ["PORT"]), int(os.environ["PORT"]) + 1]
ADMIN = secrets.token_hex(16)
TODAY = datetime.datetime.now(datetime.timezone.utc).date()
CALLERS = 8


def call(token, method, path, body=None):
    request = urllib.request.Request(
        f"http://127.0.0.1:{secrets.choice(PORTS)}{path}",
        method=method,
        data=None if body is None else json.dumps(body).encode(),
        headers={"authorization": f"Bearer {token}", "content-type": "application/json"},
    )
    try:
        with urllib.request.urlopen(request, timeout=120) as reply:
            return json.load(reply, parse_float=Decimal)
    except urllib.error.HTTPError as refusal:
        raise SystemExit(f"{method} {path}: {refusal.code} {refusal.read().decode()}")


def timed(label, work):
    began = time.monotonic()
    result = work()
    print(f"{label}: {time.monotonic() - began:.2f} s", flush=True)
    return result


def at_once(label, work, inputs):
    with ThreadPoolExecutor(CALLERS) as callers:
        return timed(label, lambda: list(callers.map(work, inputs)))


def wait_until_up(port):
    for _ in range(300):
        try:
            return urllib.request.urlopen(f"http://127.0.0.1:{port}/healthz").close()
        except OSError:
            time.sleep(0.1)
    raise SystemExit("the server didn't start")


def add_person(name, role, department_id):
    details = {"name": name, "role": role, "department_id": department_id}
    account = call(ADMIN, "POST", "/accounts", details)
    return call(ADMIN, "POST", f"/accounts/{account['id']}/token")["token"]


@contextlib.contextmanager
def serving():
    servers = [
        subprocess.Popen([os.environ["PROGRAM"]], env={**os.environ, "PORT": str(port), "ADMIN_TOKEN": ADMIN})
        for port in PORTS
    ]
    try:
        for port in PORTS:
            wait_until_up(port)
        yield
    finally:
        for server in servers:
            server.terminate()
            server.wait()
