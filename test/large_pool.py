#!/usr/bin/env python3
"""Two copies of the built server share a database, and many callers fill one large pool at once.

The requests and the deliveries are as large as the limits allow. Every unit and every cent has to
be accounted for at the end. Set REQUESTS to try a larger pool.
"""
import os

from service import (
    ADMIN, add_department, add_item, add_person, add_supplier, approve, ask, at_once, call, cancel,
    close_order, deliver, order_now, serving, timed, timed_get, units_of,
)

ITEMS, REQUESTS, LINES = 1000, int(os.environ.get("REQUESTS", 200)), 100


def run():
    art = add_department("Art")
    staff, manager = add_person("ann", "staff", art), add_person("meg", "manager", art)
    supplier = add_supplier(ADMIN, minimum=1_000_000)

    def submit(n, days=30):
        # Every request has the first item, and the others are spread over the catalog.
        wanted = [items[0]] + [items[1 + (n * LINES + i) % (ITEMS - 1)] for i in range(LINES - 1)]
        return ask(staff, wanted, days + n % 50, 100_000, note="é" * 1000)

    items = at_once("add items", lambda n: add_item(ADMIN, supplier, 7 + n * 100, 1_000_000 - n), range(ITEMS))
    at_once("approve", lambda request: approve(manager, request), at_once("submit", submit, range(REQUESTS)))
    assert len(timed_get("/requests")["items"]) == 100
    assert len(timed_get("/waiting")["items"]) == 100
    assert not timed_get("/orders")["items"]

    # Closing the first order puts all of it back in the pool.
    first = timed("order", lambda: order_now(ADMIN, supplier))
    timed("close", lambda: close_order(ADMIN, first["id"], reorder=True))
    order = timed("order", lambda: order_now(ADMIN, supplier))
    assert order["total"] == first["total"] and len(order["lines"]) == ITEMS
    assert sum(line["assigned"] for line in order["lines"]) == REQUESTS * LINES * 100_000
    assert len(timed_get(f"/orders/{order['id']}/items/{items[0]}/cases")["items"]) == 100

    for reference, part in [("A", lambda n: n // 3), ("B", lambda n: n - n // 3)]:
        units = {item: part(n) for item, n in units_of(order).items()}
        timed("deliver", lambda: deliver(ADMIN, order["id"], reference, units))

    assert timed_get(f"/orders/{order['id']}")["status"] == "delivered"
    assert len(timed_get(f"/orders/{order['id']}/deliveries")["items"]) == 2
    assert len(timed_get("/hand-outs")["items"]) == 100
    after = call(manager, "GET", "/hand-outs")["next"]
    assert len(call(manager, "GET", f"/hand-outs?after={after}")["items"]) == 100
    charges = timed_get("/charges")
    assert charges["departments"][0]["total"] + charges["surplus"] == order["total"]
    assert not timed_get("/waiting")["items"]

    # Each of these approvals places an order, from the same pool, for what stock lacks.
    urgent = at_once("submit urgent", lambda _: submit(0, days=2), range(24))
    at_once("approve urgent", lambda request: approve(manager, request), urgent)
    for request in urgent:
        lines = call(staff, "GET", f"/requests/{request}")["lines"]
        assert all(line["on_order"] > 0 and line["on_order"] + line["received"] == 100_000 for line in lines)

    # Once they're canceled, closing their orders puts nothing back in the pool.
    at_once("cancel", lambda request: cancel(staff, request), urgent)
    for placed in timed_get("/orders?status=open")["items"]:
        close_order(ADMIN, placed["id"], reorder=True)
    assert not timed_get("/waiting")["items"] and not timed_get("/orders?status=open")["items"]

    # The whole catalog is searched for an item to make up the largest minimum, a cent at a time.
    approve(manager, ask(staff, items[:1], 30))
    call(ADMIN, "PATCH", f"/items/{items[0]}", {"case_price": 0.01, "is_available": False})
    call(ADMIN, "PATCH", f"/items/{items[-1]}", {"case_price": 0.01, "case_size": 100_000})
    order = timed("order", lambda: order_now(ADMIN, supplier))
    assert {line["item_id"]: line["cases"] for line in order["lines"]} == {items[0]: 1, items[-1]: 99_999_999}
    assert len(timed_get(f"/orders/{order['id']}/items/{items[-1]}/cases")["items"]) == 100
    timed("deliver", lambda: deliver(ADMIN, order["id"], "é" * 100, units_of(order)))
    assert timed_get(f"/orders/{order['id']}")["status"] == "delivered"


with serving():
    run()
