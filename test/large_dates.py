#!/usr/bin/env python3
"""Two copies of the built server share a database, and many callers change the dates of the largest
requests at once, in the pool and then in one order.

Each delivery has to go to those whom the cases named just before it. Set REQUESTS to try a larger
order.
"""
import collections
import os

from service import (
    ADMIN, add_department, add_item, add_person, add_supplier, approve, ask, at_once, call, deliver,
    reschedule, serving, timed,
)

REQUESTS, LINES, UNITS = int(os.environ.get("REQUESTS", 200)), 100, 100_000


def run():
    staff = add_person("ann", "staff", add_department("Art"))
    supplier = add_supplier(ADMIN)

    def deliver_each(reference, units):
        timed("deliver", lambda: deliver(ADMIN, order["id"], reference, dict.fromkeys(items, units)))

    def count_units(parts):
        counts = collections.Counter()
        for part in parts:
            counts[part["request_id"]] += part["units"]
        return counts

    items = at_once("add items", lambda _: add_item(ADMIN, supplier, UNITS, 1_000_000), range(LINES))
    requests = sorted(at_once("submit", lambda _: ask(staff, items, 30, UNITS, note="é" * 1000), range(REQUESTS)))
    at_once("approve", lambda request: approve(ADMIN, request), requests)
    at_once("move in the pool", lambda request: reschedule(staff, request, 30 + request % 50), requests)
    assert not call(ADMIN, "GET", "/orders")["items"]

    # One date orders the whole pool.
    urgent = timed("move to today", lambda: reschedule(staff, requests[0], 0))
    assert all(line["on_order"] == UNITS for line in urgent["lines"])
    [order] = call(ADMIN, "GET", "/orders")["items"]
    deliver_each("A", UNITS // 2)

    # The last to ask are now the first in turn, and some of them are urgent.
    at_once("move on order", lambda at: reschedule(staff, requests[at], REQUESTS - at), range(REQUESTS))
    assert call(ADMIN, "GET", "/orders")["items"] == [order]
    path = f"/orders/{order['id']}/items/{items[0]}/cases?limit=10"
    cases = timed("list cases", lambda: call(ADMIN, "GET", path))["items"]
    packed = count_units(part for case in cases for part in case["contents"])
    assert list(packed) == [requests[0]] + requests[::-1][:10]

    deliver_each("B", 10 * UNITS - UNITS // 2)
    pages = [call(ADMIN, "GET", f"/hand-outs?request_id={request}")["items"] for request in packed]
    assert count_units(each for page in pages for each in page if each["item_id"] == items[0]) == packed
    assert call(ADMIN, "GET", path)["items"] == cases
    assert call(ADMIN, "GET", "/charges")["departments"][0]["total"] == 10 * LINES * 1_000_000


with serving():
    run()
