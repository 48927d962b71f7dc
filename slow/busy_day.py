#!/usr/bin/env python3
"""A pool of 20,000 lines is ordered, closed and delivered while someone else writes once a second.

This takes over a minute, so the gate doesn't run it. After `stet build`, run it on a new database:

    DATA=$(mktemp -d) PORT=8080 PROGRAM=tmp/main kit/bin/with-database slow/busy_day.py
"""
import itertools
import pathlib
import sys

sys.path.append(str(pathlib.Path(__file__).parent.parent / "test"))
from service import (
    ADMIN, add_department, add_item, add_person, add_supplier, approve, ask, call, close_order, day, deliver,
    meanwhile, order_now, reschedule, serving, sql, timed, units_of, wait_for_orders,
)

ITEMS, REQUESTS, LINES, UNITS = 200, 4000, 5, 3


def supplier_with_items(minimum=0):
    """Returns a new supplier, and the first of its items."""
    supplier = add_supplier(ADMIN, minimum)
    return supplier, [add_item(ADMIN, supplier) for _ in range(ITEMS)][0]


def ask_for_one(item, days):
    return approve(meg, ask(bob, [item], days))


class Acme:
    """A new supplier. Ann wants 300 of each item in 6 days, and Bob one of the first in 40."""

    def __init__(self, minimum=0):
        self.id, self.first_item = supplier_with_items(minimum)
        self.anns = f"note = '{self.id}'"
        sql(f"""
            with asked as (
              insert into request (requester_id, department_id, need_by, note)
              select 2, 1, '{day(6)}', '{self.id}' from generate_series(1, {REQUESTS}) returning id)
            insert into request_line (request_id, item_id, quantity, unordered)
            select id, {self.first_item} + (id * {LINES} + n) % {ITEMS}, {UNITS}, {UNITS}
            from asked, generate_series(1, {LINES}) n
            """)
        sql(f"update request set status = 'approved', decided_by = 1 where {self.anns}")
        self.bobs = ask_for_one(self.first_item, 40)["id"]

    def while_bob_is_busy(self):
        days = itertools.cycle([41, 42])
        return meanwhile([lambda: reschedule(bob, self.bobs, next(days))], pause=1)

    def begin_next_day(self):
        sql(f"update request set need_by = need_by - 1 where {self.anns}")
        timed("daily order", lambda: wait_for_orders(self.id))
        assert self.count_anns("awaited") == REQUESTS * LINES * UNITS

    def count_anns(self, column):
        return int(sql(f"select sum({column}) from share join request on id = request_id where {self.anns}"))

    def check_only_order(self, surplus):
        [order] = call(ADMIN, "GET", f"/orders?supplier_id={self.id}")["items"]
        lines = call(ADMIN, "GET", f"/orders/{order['id']}")["lines"]
        assert order["total"] == 150_030 and sum(line["cases"] for line in lines) == 5001
        assert sum(line["surplus"] for line in lines) == surplus


def while_approving(item):
    return meanwhile([lambda: ask_for_one(item, 40)], pause=1)


def order_on_the_day():
    acme = Acme()
    with acme.while_bob_is_busy():
        acme.begin_next_day()
    acme.check_only_order(surplus=11)

    for is_for_acme in [True, False]:
        acme = Acme()
        with while_approving(acme.first_item if is_for_acme else supplier_with_items()[1]):
            acme.begin_next_day()


def order_close_and_deliver():
    acme = Acme()
    with acme.while_bob_is_busy():
        order = timed("order", lambda: order_now(buyer, acme.id))
    assert order["total"] == 150_030

    with while_approving(acme.first_item):
        timed("close", lambda: close_order(buyer, order["id"], reorder=True))
        order = timed("order", lambda: order_now(buyer, acme.id))
        timed("deliver", lambda: deliver(buyer, order["id"], "A", units_of(order)))
    assert acme.count_anns("received") == REQUESTS * LINES * UNITS


def approve_urgently():
    acme = Acme(minimum=150_000)
    with acme.while_bob_is_busy():
        timed("urgent approval", lambda: ask_for_one(acme.first_item, 2))
    acme.check_only_order(surplus=10)


with serving():
    art = add_department("Art")
    add_person("Ann", "staff", art)
    bob, meg = add_person("Bob", "staff", art), add_person("Meg", "manager", art)
    buyer = add_person("Bea", "buyer", None)

    order_on_the_day()
    order_close_and_deliver()
    approve_urgently()
