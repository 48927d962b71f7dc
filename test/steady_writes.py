#!/usr/bin/env python3
"""However long an order, a closing or a delivery takes, other people's work doesn't undo it.

Each call that can be large is made while more callers than the servers have connections send every
kind of write without a pause. It has to be done once, their writes have to succeed, and reading
mustn't wait for it. A trigger makes it slow, so that this doesn't depend on the machine.
slow/busy_day.py has pools that really are large.
"""
import time

from service import (
    ADMIN, add_department, add_item, add_person, add_supplier, approve, ask, call, cancel, close_order, day,
    deliver, meanwhile, numbers, order_now, reschedule, serving, sql, timed, units_of, wait_for_orders,
    write_off,
)

SLOW_SECONDS = 4
WRITERS_OF_EACH_KIND = 6


def supplier_with_item():
    supplier = add_supplier(buyer)
    return supplier, add_item(buyer, supplier)


def approved(items, days):
    return approve(meg, ask(bob, items, days))["id"]


# ## The others' work

def other_writes(supplier, item):
    other_supplier, other_item = supplier_with_item()
    undecided = ask(bob, [item, other_item], 40)

    def change_date():
        reschedule(bob, undecided, 40 + next(numbers) % 2)

    def approve_and_cancel():
        cancel(bob, approved([other_item, add_item(buyer, supplier)], 40))

    def approve_and_reject():
        approved([item], 40)
        call(meg, "POST", f"/requests/{ask(bob, [item], 40)}/reject")

    # A change to the slow supplier's terms would place its daily order before the review did.
    def change_catalog():
        call(buyer, "PATCH", f"/items/{item}", {"case_price": 30 + next(numbers) % 2})
        call(buyer, "PATCH", f"/suppliers/{other_supplier}", {"minimum_order": next(numbers) % 2})

    def buy_elsewhere():
        elsewhere, spare = supplier_with_item()
        approved([spare], 40)
        close_order(buyer, order_now(buyer, elsewhere)["id"], reorder=True)
        order = order_now(buyer, elsewhere)
        deliver(buyer, order["id"], "A", units_of(order))
        write_off(buyer, spare, 1)

    def change_accounts():
        department = add_department(f"Department {next(numbers)}")
        person = call(add_person("al", "staff", department), "GET", "/me")["id"]
        call(ADMIN, "PATCH", f"/accounts/{person}", {"role": "manager"})

    kinds = [change_date, approve_and_cancel, approve_and_reject, change_catalog, buy_elsewhere, change_accounts]
    return kinds * WRITERS_OF_EACH_KIND


def is_slow_call_under_way():
    """It has to have run for a second, so that the others' writes have piled up behind it."""
    return sql("""
        select pid from pg_stat_activity
        where datname = current_database() and wait_event = 'PgSleep' and query_start < now() - interval '1 s'
        """) != ""


def read():
    global reads_meanwhile
    if is_slow_call_under_way():
        call(bob, "GET", "/waiting?limit=1")
        reads_meanwhile += is_slow_call_under_way()


# ## The calls that can be large. Each of these prepares one, and returns it.

def daily_order(supplier, item):
    sql(f"update request set need_by = '{day(5)}' where id = {approved([item], 30)}")
    return lambda: wait_for_orders(supplier)


def early_order(supplier, item):
    approved([item], 30)
    return lambda: order_now(buyer, supplier)


def urgent_approval(_, item):
    request = ask(bob, [item], 2)
    return lambda: approve(meg, request)


def urgent_date(_, item):
    request = approved([item], 30)
    return lambda: reschedule(bob, request, 2)


def longer_lead_time(supplier, item):
    approved([item], 10)
    return lambda: call(buyer, "PATCH", f"/suppliers/{supplier}", {"lead_days": 10})


def closing(supplier, item):
    order = early_order(supplier, item)()
    return lambda: close_order(buyer, order["id"], reorder=True)


def delivery(supplier, item):
    order = early_order(supplier, item)()
    return lambda: deliver(buyer, order["id"], "A", units_of(order))


def check(prepare):
    global reads_meanwhile
    supplier, item = supplier_with_item()
    large_call = prepare(supplier, item)
    tries = f"tries_{supplier}"  # A sequence isn't rolled back.
    sql(f"""
        create sequence {tries};
        create trigger slow_{supplier} after insert or update on purchase_order
          for each row when (new.supplier_id = {supplier}) execute function take_long('{tries}')
        """)

    reads_meanwhile = 0
    with meanwhile(other_writes(supplier, item), pause=0), meanwhile([read], pause=0.2):
        time.sleep(0.3)
        timed(prepare.__name__, large_call)

    assert int(sql(f"select last_value from {tries} where is_called")) == 1, "it was done again"
    assert reads_meanwhile > 0, "reading waited for it"


with serving():
    sql(f"""
        create function take_long() returns trigger language plpgsql as $$
        begin
          perform nextval(tg_argv[0]), pg_sleep({SLOW_SECONDS});
          return null;
        end $$
        """)
    art = add_department("Art")
    bob, meg = add_person("bob", "staff", art), add_person("meg", "manager", art)
    buyer = add_person("bea", "buyer", None)

    for prepare in [daily_order, early_order, urgent_approval, urgent_date, longer_lead_time, closing, delivery]:
        check(prepare)
