#!/usr/bin/env python3
"""Two copies of the built server share a database, and many callers fill one large pool at once.

The requests and the deliveries are as large as the limits allow. Every unit and every cent has to
be accounted for at the end. Set REQUESTS to try a larger pool.
"""
import datetime
import os

from service import ADMIN, TODAY, add_person, at_once, call, serving, timed

ITEMS, REQUESTS, LINES = 1000, int(os.environ.get("REQUESTS", 200)), 100


def run():
    department = call(ADMIN, "POST", "/departments", {"name": "Art"})["id"]
    staff, manager = add_person("ann", "staff", department), add_person("meg", "manager", department)
    terms = {"name": "Acme", "lead_days": 5, "minimum_order": 1_000_000}
    supplier = call(ADMIN, "POST", "/suppliers", terms)["id"]

    def add_item(n):
        item = {"name": f"Item {n}", "case_size": 7 + n * 100, "case_price": 1_000_000 - n}
        return call(ADMIN, "POST", f"/suppliers/{supplier}/items", item)["id"]

    def submit(n, days=30):
        # Every request has the first item, and the others are spread over the catalog.
        wanted = [items[0]] + [items[1 + (n * LINES + i) % (ITEMS - 1)] for i in range(LINES - 1)]
        return call(staff, "POST", "/requests", {
            "need_by": str(TODAY + datetime.timedelta(days + n % 50)),
            "note": "é" * 1000,
            "lines": [{"item_id": item, "quantity": 100_000} for item in wanted],
        })["id"]

    def approve(request):
        call(manager, "POST", f"/requests/{request}/approve")

    def get(path):
        return timed(f"GET {path}", lambda: call(ADMIN, "GET", path))

    def post(path, body=None):
        return timed(f"POST {path}", lambda: call(ADMIN, "POST", path, body))

    items = at_once("add items", add_item, range(ITEMS))
    at_once("approve", approve, at_once("submit", submit, range(REQUESTS)))
    assert len(get("/requests")["items"]) == 100
    assert len(get("/waiting")["items"]) == 100
    assert not get("/orders")["items"]

    # Closing the first order puts all of it back in the pool.
    first = post(f"/suppliers/{supplier}/orders")
    post(f"/orders/{first['id']}/close", {"reorder": True})
    order = post(f"/suppliers/{supplier}/orders")
    assert order["total"] == first["total"] and len(order["lines"]) == ITEMS
    assert sum(line["assigned"] for line in order["lines"]) == REQUESTS * LINES * 100_000
    assert len(get(f"/orders/{order['id']}/items/{items[0]}/cases")["items"]) == 100

    units = {line["item_id"]: line["cases"] * line["case_size"] for line in order["lines"]}
    for reference, part in [("A", lambda n: n // 3), ("B", lambda n: n - n // 3)]:
        lines = [{"item_id": item, "units": part(n)} for item, n in units.items()]
        post(f"/orders/{order['id']}/deliveries", {"reference": reference, "lines": lines})

    assert get(f"/orders/{order['id']}")["status"] == "delivered"
    assert len(get(f"/orders/{order['id']}/deliveries")["items"]) == 2
    assert len(get("/hand-outs")["items"]) == 100
    after = call(manager, "GET", "/hand-outs")["next"]
    assert len(call(manager, "GET", f"/hand-outs?after={after}")["items"]) == 100
    charges = get("/charges")
    assert charges["departments"][0]["total"] + charges["surplus"] == order["total"]
    assert not get("/waiting")["items"]

    # Each of these approvals places an order, from the same pool, for what stock lacks.
    urgent = at_once("submit urgent", lambda _: submit(0, days=2), range(24))
    at_once("approve urgent", approve, urgent)
    for request in urgent:
        lines = call(staff, "GET", f"/requests/{request}")["lines"]
        assert all(line["on_order"] > 0 and line["on_order"] + line["received"] == 100_000 for line in lines)

    # Once they're canceled, closing their orders puts nothing back in the pool.
    at_once("cancel", lambda request: call(staff, "POST", f"/requests/{request}/cancel"), urgent)
    for placed in get("/orders?status=open")["items"]:
        call(ADMIN, "POST", f"/orders/{placed['id']}/close", {"reorder": True})
    assert not get("/waiting")["items"] and not get("/orders?status=open")["items"]

    # The whole catalog is searched for an item to make up the largest minimum, a cent at a time.
    approve(call(staff, "POST", "/requests", {
        "need_by": str(TODAY + datetime.timedelta(30)),
        "lines": [{"item_id": items[0], "quantity": 1}],
    })["id"])
    call(ADMIN, "PATCH", f"/items/{items[0]}", {"case_price": 0.01, "is_available": False})
    call(ADMIN, "PATCH", f"/items/{items[-1]}", {"case_price": 0.01, "case_size": 100_000})
    order = post(f"/suppliers/{supplier}/orders")
    assert {line["item_id"]: line["cases"] for line in order["lines"]} == {items[0]: 1, items[-1]: 99_999_999}
    assert len(get(f"/orders/{order['id']}/items/{items[-1]}/cases")["items"]) == 100
    lines = [{"item_id": line["item_id"], "units": line["cases"] * line["case_size"]} for line in order["lines"]]
    post(f"/orders/{order['id']}/deliveries", {"reference": "é" * 100, "lines": lines})
    assert get(f"/orders/{order['id']}")["status"] == "delivered"


with serving():
    run()
