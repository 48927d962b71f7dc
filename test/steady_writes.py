#!/usr/bin/env python3
"""However long an order, a closing or a delivery takes, other people's work doesn't undo it.

Each call that can be large is made while more callers than the servers have connections send every
kind of write without a pause. It has to be done once, their writes have to succeed, and reading
mustn't wait for it. A trigger makes it slow, so that this doesn't depend on the machine.
slow/busy_day.py has pools that really are large.
"""
import itertools
import time

from service import ADMIN, add_person, call, day, meanwhile, serving, sql, timed, wait_for_orders

SLOW_SECONDS = 4
WRITERS_OF_EACH_KIND = 6
numbers = itertools.count(1)


def add_supplier():
    terms = {"name": f"Supplier {next(numbers)}", "lead_days": 5, "minimum_order": 0}
    supplier = call(buyer, "POST", "/suppliers", terms)["id"]
    return supplier, add_item(supplier)


def add_item(supplier):
    item = {"name": f"Item {next(numbers)}", "case_size": 12, "case_price": 30}
    return call(buyer, "POST", f"/suppliers/{supplier}/items", item)["id"]


def ask(items, days):
    lines = [{"item_id": item, "quantity": 1} for item in items]
    return call(bob, "POST", "/requests", {"need_by": day(days), "lines": lines})["id"]


def approve(request):
    call(meg, "POST", f"/requests/{request}/approve")
    return request


def order_now(supplier):
    return call(buyer, "POST", f"/suppliers/{supplier}/orders")


def deliver(order):
    lines = [{"item_id": line["item_id"], "units": line["cases"] * line["case_size"]} for line in order["lines"]]
    call(buyer, "POST", f"/orders/{order['id']}/deliveries", {"reference": "A", "lines": lines})


def close(order):
    call(buyer, "POST", f"/orders/{order['id']}/close", {"reorder": True})


# ## The others' work

def other_writes(supplier, item):
    other_supplier, other_item = add_supplier()
    undecided = ask([item, other_item], 40)

    def change_date():
        call(bob, "PATCH", f"/requests/{undecided}", {"need_by": day(40 + next(numbers) % 2)})

    def approve_and_cancel():
        call(bob, "POST", f"/requests/{approve(ask([other_item, add_item(supplier)], 40))}/cancel")

    def approve_and_reject():
        approve(ask([item], 40))
        call(meg, "POST", f"/requests/{ask([item], 40)}/reject")

    # A change to the slow supplier's terms would place its daily order before the review did.
    def change_catalog():
        call(buyer, "PATCH", f"/items/{item}", {"case_price": 30 + next(numbers) % 2})
        call(buyer, "PATCH", f"/suppliers/{other_supplier}", {"minimum_order": next(numbers) % 2})

    def buy_elsewhere():
        elsewhere, spare = add_supplier()
        approve(ask([spare], 40))
        close(order_now(elsewhere))
        deliver(order_now(elsewhere))
        call(buyer, "POST", "/write-offs", {"item_id": spare, "units": 1, "reason": "Lost"})

    def change_accounts():
        department = call(ADMIN, "POST", "/departments", {"name": f"Department {next(numbers)}"})["id"]
        person = call(add_person("al", "staff", department), "GET", "/me")["id"]
        call(ADMIN, "PATCH", f"/accounts/{person}", {"role": "manager"})

    kinds = [change_date, approve_and_cancel, approve_and_reject, change_catalog, buy_elsewhere, change_accounts]
    return kinds * WRITERS_OF_EACH_KIND


def is_slow_call_under_way():
    """It has to have run for a second, so that the others' writes have piled up behind it."""
    return sql("""
        select pid from pg_stat_activity
        where datname = current_database() and wait_event = 'PgSleep' and query_start < now() - interval '1 s'
        """) != ""


def read():
    global reads_meanwhile
    if is_slow_call_under_way():
        call(bob, "GET", "/waiting?limit=1")
        reads_meanwhile += is_slow_call_under_way()


# ## The calls that can be large. Each of these prepares one, and returns it.

def daily_order(supplier, item):
    sql(f"update request set need_by = '{day(5)}' where id = {approve(ask([item], 30))}")
    return lambda: wait_for_orders(supplier)


def early_order(supplier, item):
    approve(ask([item], 30))
    return lambda: order_now(supplier)


def urgent_approval(_, item):
    request = ask([item], 2)
    return lambda: approve(request)


def urgent_date(_, item):
    request = approve(ask([item], 30))
    return lambda: call(bob, "PATCH", f"/requests/{request}", {"need_by": day(2)})


def longer_lead_time(supplier, item):
    approve(ask([item], 10))
    return lambda: call(buyer, "PATCH", f"/suppliers/{supplier}", {"lead_days": 10})


def closing(supplier, item):
    order = early_order(supplier, item)()
    return lambda: close(order)


def delivery(supplier, item):
    order = early_order(supplier, item)()
    return lambda: deliver(order)


def check(prepare):
    global reads_meanwhile
    supplier, item = add_supplier()
    large_call = prepare(supplier, item)
    tries = f"tries_{supplier}"  # A sequence isn't rolled back.
    sql(f"""
        create sequence {tries};
        create trigger slow_{supplier} after insert or update on purchase_order
          for each row when (new.supplier_id = {supplier}) execute function take_long('{tries}')
        """)

    reads_meanwhile = 0
    with meanwhile(other_writes(supplier, item), pause=0), meanwhile([read], pause=0.2):
        time.sleep(0.3)
        timed(prepare.__name__, large_call)

    assert int(sql(f"select last_value from {tries} where is_called")) == 1, "it was done again"
    assert reads_meanwhile > 0, "reading waited for it"


with serving():
    sql(f"""
        create function take_long() returns trigger language plpgsql as $$
        begin
          perform nextval(tg_argv[0]), pg_sleep({SLOW_SECONDS});
          return null;
        end $$
        """)
    art = call(ADMIN, "POST", "/departments", {"name": "Art"})["id"]
    bob, meg = add_person("bob", "staff", art), add_person("meg", "manager", art)
    buyer = add_person("bea", "buyer", None)

    for prepare in [daily_order, early_order, urgent_approval, urgent_date, longer_lead_time, closing, delivery]:
        check(prepare)
