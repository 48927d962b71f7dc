#!/usr/bin/env python3
"""Two copies of the built server share a database, and fill the largest requests from stock.

They're filled by a delivery, by closing an order, and by approvals that race each other and
write-offs. Every unit and every cent that entered stock has to be accounted for at the end. Set
REQUESTS to try a larger pool.
"""
import os

from service import (
    ADMIN, add_department, add_item, add_person, add_supplier, approve, ask, at_once, call, close_order,
    deliver, order_now, serving, timed, timed_get, write_off,
)

ITEMS, REQUESTS, LINES, CASE_SIZE = 1000, int(os.environ.get("REQUESTS", 100)), 100, 100_000
LONGEST_REASON = "é" * 100


def read_all(path):
    page = timed_get(path)
    items = page["items"]
    while page.get("next"):
        page = call(ADMIN, "GET", f"{path}&after={page['next']}")
        items += page["items"]
    return items


def run():
    art = add_department("Art")
    staff, manager = add_person("ann", "staff", art), add_person("meg", "manager", art)
    supplier = add_supplier(ADMIN)

    def submit(n, quantity=7):
        return ask(staff, [items[(n * LINES + i) % ITEMS] for i in range(LINES)], 30 + n % 50, quantity)

    def pool(count):
        at_once("approve", lambda request: approve(manager, request), at_once("submit", submit, range(count)))

    # The first order has a case of every item. A second is closed once the first has come.
    items = sorted(at_once("add items", lambda _: add_item(ADMIN, supplier, CASE_SIZE, 999_999.99), range(ITEMS)))
    pool(ITEMS // LINES)
    first = timed("order", lambda: order_now(ADMIN, supplier))
    pool(REQUESTS)
    second = timed("order", lambda: order_now(ADMIN, supplier))
    pool(REQUESTS)
    timed("deliver to a pool", lambda: deliver(ADMIN, first["id"], "A", dict.fromkeys(items, CASE_SIZE // 2)))
    assert timed_get("/waiting")["items"][0]["order_id"] == second["id"]
    timed("close", lambda: close_order(ADMIN, second["id"], reorder=True))
    assert not timed_get("/waiting")["items"]

    # One item's stock comes from many deliveries, and a write-off takes from them all.
    at_once("deliver singly", lambda n: deliver(ADMIN, first["id"], f"B{n}", {items[0]: 1}), range(200))
    in_stock = timed_get("/stock")["items"][0]["units"]
    timed("write off", lambda: write_off(ADMIN, items[0], in_stock - 1, LONGEST_REASON))

    # All of these want the same items, and there's enough for only some of them.
    rivals = at_once("submit rivals", lambda _: submit(1, quantity=3000), range(24))

    def compete(request):
        write_off(ADMIN, items[-1], 1, LONGEST_REASON)
        return approve(manager, request)

    replies = at_once("approve rivals", compete, rivals)
    stock = read_all("/stock?limit=100")
    assert {line["item_id"] for reply in replies for line in reply["lines"] if line["unordered"]} == set(items[100:200])
    assert {each["item_id"] for each in stock} == set(items) - set(items[100:200])

    handed_out, written_off = read_all("/hand-outs?from_stock=true"), read_all("/write-offs?limit=100")
    entered = ITEMS * (CASE_SIZE // 2 - 7) + 200
    assert sum(each["units"] for each in stock + handed_out + written_off) == entered

    charges = timed_get("/charges")
    assert charges["from_stock"] == sum(each["charge"] for each in handed_out)
    assert charges["written_off"] == sum(each["value"] for each in written_off)
    assert charges["surplus"] == sum(each["value"] for each in stock) + charges["from_stock"] + charges["written_off"]


with serving():
    run()
