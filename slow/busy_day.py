#!/usr/bin/env python3
"""A pool of 20,000 lines is ordered, closed and delivered while someone else writes once a second.

This takes over a minute, so the gate doesn't run it. After `stet build`, run it on a new database:

    DATA=$(mktemp -d) PORT=8080 PROGRAM=tmp/main kit/bin/with-database slow/busy_day.py
"""
import itertools
import pathlib
import sys

sys.path.append(str(pathlib.Path(__file__).parent.parent / "test"))
from service import ADMIN, add_person, call, day, meanwhile, serving, sql, timed, wait_for_orders

ITEMS, REQUESTS, LINES, UNITS = 200, 4000, 5, 3
numbers = itertools.count(1)


def add_supplier(minimum=0):
    terms = {"name": f"Supplier {next(numbers)}", "lead_days": 5, "minimum_order": minimum}
    supplier = call(ADMIN, "POST", "/suppliers", terms)["id"]
    items = [{"name": f"Item {n}", "case_size": 12, "case_price": 30} for n in range(ITEMS)]
    return supplier, [call(ADMIN, "POST", f"/suppliers/{supplier}/items", item)["id"] for item in items][0]


def ask_for_one(item, days):
    request = call(bob, "POST", "/requests", {"need_by": day(days), "lines": [{"item_id": item, "quantity": 1}]})
    return call(meg, "POST", f"/requests/{request['id']}/approve")


class Acme:
    """A new supplier. Ann wants 300 of each item in 6 days, and Bob one of the first in 40."""

    def __init__(self, minimum=0):
        self.id, self.first_item = add_supplier(minimum)
        self.anns = f"note = '{self.id}'"
        sql(f"""
            with asked as (
              insert into request (requester_id, department_id, need_by, note)
              select 2, 1, '{day(6)}', '{self.id}' from generate_series(1, {REQUESTS}) returning id)
            insert into request_line (request_id, item_id, quantity, unordered)
            select id, {self.first_item} + (id * {LINES} + n) % {ITEMS}, {UNITS}, {UNITS}
            from asked, generate_series(1, {LINES}) n
            """)
        sql(f"update request set status = 'approved', decided_by = 1 where {self.anns}")
        self.bobs = ask_for_one(self.first_item, 40)["id"]

    def while_bob_is_busy(self):
        dates = itertools.cycle([day(41), day(42)])
        return meanwhile([lambda: call(bob, "PATCH", f"/requests/{self.bobs}", {"need_by": next(dates)})], pause=1)

    def begin_next_day(self):
        sql(f"update request set need_by = need_by - 1 where {self.anns}")
        timed("daily order", lambda: wait_for_orders(self.id))
        assert self.count_anns("awaited") == REQUESTS * LINES * UNITS

    def count_anns(self, column):
        return int(sql(f"select sum({column}) from share join request on id = request_id where {self.anns}"))

    def check_only_order(self, surplus):
        [order] = call(ADMIN, "GET", f"/orders?supplier_id={self.id}")["items"]
        lines = call(ADMIN, "GET", f"/orders/{order['id']}")["lines"]
        assert order["total"] == 150_030 and sum(line["cases"] for line in lines) == 5001
        assert sum(line["surplus"] for line in lines) == surplus


def while_approving(item):
    return meanwhile([lambda: ask_for_one(item, 40)], pause=1)


def post(path, body=None):
    return timed(f"POST {path}", lambda: call(buyer, "POST", path, body))


def order_on_the_day():
    acme = Acme()
    with acme.while_bob_is_busy():
        acme.begin_next_day()
    acme.check_only_order(surplus=11)

    for is_for_acme in [True, False]:
        acme = Acme()
        with while_approving(acme.first_item if is_for_acme else add_supplier()[1]):
            acme.begin_next_day()


def order_close_and_deliver():
    acme = Acme()
    with acme.while_bob_is_busy():
        order = post(f"/suppliers/{acme.id}/orders")
    assert order["total"] == 150_030

    with while_approving(acme.first_item):
        post(f"/orders/{order['id']}/close", {"reorder": True})
        order = post(f"/suppliers/{acme.id}/orders")
        lines = [{"item_id": line["item_id"], "units": line["cases"] * 12} for line in order["lines"]]
        post(f"/orders/{order['id']}/deliveries", {"reference": "A", "lines": lines})
    assert acme.count_anns("received") == REQUESTS * LINES * UNITS


def approve_urgently():
    acme = Acme(minimum=150_000)
    with acme.while_bob_is_busy():
        timed("urgent approval", lambda: ask_for_one(acme.first_item, 2))
    acme.check_only_order(surplus=10)


with serving():
    art = call(ADMIN, "POST", "/departments", {"name": "Art"})["id"]
    add_person("Ann", "staff", art)
    bob, meg = add_person("Bob", "staff", art), add_person("Meg", "manager", art)
    buyer = add_person("Bea", "buyer", None)

    order_on_the_day()
    order_close_and_deliver()
    approve_urgently()
