#!/usr/bin/env python3
"""Two copies of the built server share a database, and many callers change the dates of the largest
requests at once, in the pool and then in one order.

Each delivery has to go to those whom the cases named just before it. Set REQUESTS to try a larger
order.
"""
import collections
import os

from service import ADMIN, add_person, at_once, call, day, serving, timed

REQUESTS, LINES, UNITS = int(os.environ.get("REQUESTS", 200)), 100, 100_000


def run():
    staff = add_person("ann", "staff", call(ADMIN, "POST", "/departments", {"name": "Art"})["id"])
    supplier = call(ADMIN, "POST", "/suppliers", {"name": "Acme", "lead_days": 5, "minimum_order": 0})["id"]

    def add_item(n):
        item = {"name": f"Item {n}", "case_size": UNITS, "case_price": 1_000_000}
        return call(ADMIN, "POST", f"/suppliers/{supplier}/items", item)["id"]

    def submit(_):
        lines = [{"item_id": item, "quantity": UNITS} for item in items]
        return call(staff, "POST", "/requests", {"need_by": day(30), "note": "é" * 1000, "lines": lines})["id"]

    def move(request, days):
        return call(staff, "PATCH", f"/requests/{request}", {"need_by": day(days)})

    def deliver(reference, units):
        lines = [{"item_id": item, "units": units} for item in items]
        path = f"/orders/{order['id']}/deliveries"
        return timed("deliver", lambda: call(ADMIN, "POST", path, {"reference": reference, "lines": lines}))

    def count_units(parts):
        counts = collections.Counter()
        for part in parts:
            counts[part["request_id"]] += part["units"]
        return counts

    items = at_once("add items", add_item, range(LINES))
    requests = sorted(at_once("submit", submit, range(REQUESTS)))
    at_once("approve", lambda request: call(ADMIN, "POST", f"/requests/{request}/approve"), requests)
    at_once("move in the pool", lambda request: move(request, 30 + request % 50), requests)
    assert not call(ADMIN, "GET", "/orders")["items"]

    # One date orders the whole pool.
    urgent = timed("move to today", lambda: move(requests[0], 0))
    assert all(line["on_order"] == UNITS for line in urgent["lines"])
    [order] = call(ADMIN, "GET", "/orders")["items"]
    deliver("A", UNITS // 2)

    # The last to ask are now the first in turn, and some of them are urgent.
    at_once("move on order", lambda at: move(requests[at], REQUESTS - at), range(REQUESTS))
    assert call(ADMIN, "GET", "/orders")["items"] == [order]
    path = f"/orders/{order['id']}/items/{items[0]}/cases?limit=10"
    cases = timed("list cases", lambda: call(ADMIN, "GET", path))["items"]
    packed = count_units(part for case in cases for part in case["contents"])
    assert list(packed) == [requests[0]] + requests[::-1][:10]

    deliver("B", 10 * UNITS - UNITS // 2)
    pages = [call(ADMIN, "GET", f"/hand-outs?request_id={request}")["items"] for request in packed]
    assert count_units(each for page in pages for each in page if each["item_id"] == items[0]) == packed
    assert call(ADMIN, "GET", path)["items"] == cases
    assert call(ADMIN, "GET", "/charges")["departments"][0]["total"] == 10 * LINES * 1_000_000


with serving():
    run()
