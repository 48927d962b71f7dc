#!/usr/bin/env python3
"""Two copies of the built server share a database, and fill the largest requests from stock.

They're filled by a delivery, by closing an order, and by approvals that race each other and
write-offs. Every unit and every cent that entered stock has to be accounted for at the end. Set
REQUESTS to try a larger pool.
"""
import datetime
import os

from service import ADMIN, TODAY, add_person, at_once, call, serving, timed

ITEMS, REQUESTS, LINES, CASE_SIZE = 1000, int(os.environ.get("REQUESTS", 100)), 100, 100_000


def get(path):
    return timed(f"GET {path}", lambda: call(ADMIN, "GET", path))


def post(path, body=None):
    return timed(f"POST {path}", lambda: call(ADMIN, "POST", path, body))


def read_all(path):
    page = get(path)
    items = page["items"]
    while page.get("next"):
        page = call(ADMIN, "GET", f"{path}&after={page['next']}")
        items += page["items"]
    return items


def run():
    department = call(ADMIN, "POST", "/departments", {"name": "Art"})["id"]
    staff, manager = add_person("ann", "staff", department), add_person("meg", "manager", department)
    supplier = call(ADMIN, "POST", "/suppliers", {"name": "Acme", "lead_days": 5, "minimum_order": 0})["id"]

    def add_item(n):
        item = {"name": f"Item {n}", "case_size": CASE_SIZE, "case_price": 999_999.99}
        return call(ADMIN, "POST", f"/suppliers/{supplier}/items", item)["id"]

    def submit(n, quantity=7):
        return call(staff, "POST", "/requests", {
            "need_by": str(TODAY + datetime.timedelta(30 + n % 50)),
            "lines": [{"item_id": items[(n * LINES + i) % ITEMS], "quantity": quantity} for i in range(LINES)],
        })["id"]

    def approve(request):
        return call(manager, "POST", f"/requests/{request}/approve")

    def pool(count):
        at_once("approve", approve, at_once("submit", submit, range(count)))

    def deliver(order, reference, wanted, units):
        lines = [{"item_id": item, "units": units} for item in wanted]
        return call(ADMIN, "POST", f"/orders/{order['id']}/deliveries", {"reference": reference, "lines": lines})

    def write_off(item, units):
        return call(ADMIN, "POST", "/write-offs", {"item_id": item, "units": units, "reason": "é" * 100})

    # The first order has a case of every item. A second is closed once the first has come.
    items = sorted(at_once("add items", add_item, range(ITEMS)))
    pool(ITEMS // LINES)
    first = post(f"/suppliers/{supplier}/orders")
    pool(REQUESTS)
    second = post(f"/suppliers/{supplier}/orders")
    pool(REQUESTS)
    timed("deliver to a pool", lambda: deliver(first, "A", items, CASE_SIZE // 2))
    assert get("/waiting")["items"][0]["order_id"] == second["id"]
    post(f"/orders/{second['id']}/close", {"reorder": True})
    assert not get("/waiting")["items"]

    # One item's stock comes from many deliveries, and a write-off takes from them all.
    at_once("deliver singly", lambda n: deliver(first, f"B{n}", items[:1], 1), range(200))
    timed("write off", lambda: write_off(items[0], get("/stock")["items"][0]["units"] - 1))

    # All of these want the same items, and there's enough for only some of them.
    rivals = at_once("submit rivals", lambda _: submit(1, quantity=3000), range(24))

    def compete(request):
        write_off(items[-1], 1)
        return approve(request)

    replies = at_once("approve rivals", compete, rivals)
    stock = read_all("/stock?limit=100")
    assert {line["item_id"] for reply in replies for line in reply["lines"] if line["unordered"]} == set(items[100:200])
    assert {each["item_id"] for each in stock} == set(items) - set(items[100:200])

    handed_out, written_off = read_all("/hand-outs?from_stock=true"), read_all("/write-offs?limit=100")
    entered = ITEMS * (CASE_SIZE // 2 - 7) + 200
    assert sum(each["units"] for each in stock + handed_out + written_off) == entered

    charges = get("/charges")
    assert charges["from_stock"] == sum(each["charge"] for each in handed_out)
    assert charges["written_off"] == sum(each["value"] for each in written_off)
    assert charges["surplus"] == sum(each["value"] for each in stock) + charges["from_stock"] + charges["written_off"]


with serving():
    run()
