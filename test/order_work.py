#!/usr/bin/env python3
"""From its pool to its closing, an order takes work in proportion to its lines. So does filling a
pool from stock.

Postgres plans a statement by statistics that it gathered earlier, if it has any, so they never know
of the order that's being worked on. This counts the rows that it reads, which unlike a time doesn't
depend on the machine.
"""
import time

from service import (
    ADMIN, add_department, add_person, call, close_order, deliver, order_now, reschedule, serving, sql,
)

TABLES = """item request request_line purchase_order order_line share delivery delivery_line hand_out
    lot withdrawal""".split()

# Requests, items, and lines in each request.
SHAPES = [(3000, 1, 1), (3000, 500, 1), (60, 500, 50)]

# A step that reads all of the lines for each line, request or item takes 500 or more.
MAX_READS_PER_LINE = 400


def fill_pool(requests, items, lines):
    """Adds a supplier with approved requests, which have `lines` each. Routes would be slower."""
    supplier = int(sql("""
        with added as (
          insert into supplier (name, lead_days, minimum_order) select count(*), 5, 0 from supplier returning id)
        insert into review select id, now() + interval '1 day' from added returning supplier_id
        """))
    sql(f"""
        with stocked as (
          insert into item (supplier_id, name, case_size, case_price, is_available)
          select {supplier}, n, 12, 30, true from generate_series(1, {items}) n returning id),
        asked as (
          insert into request (requester_id, department_id, need_by, note)
          select 2, 1, current_date + 30 + n % 9, '' from generate_series(1, {requests}) n returning id)
        insert into request_line (request_id, item_id, quantity, unordered)
        select asked.id, (select min(id) from stocked) + (asked.id * {lines} + n) % {items}, 3, 3
        from asked, generate_series(1, {lines}) n
        """)
    sql("update request set status = 'approved', decided_by = 1 where status = 'submitted'")
    return supplier


def place_order(supplier):
    return order_now(ADMIN, supplier)


def follow_order(supplier):
    order = place_order(supplier)
    path = f"/orders/{order['id']}"
    call(ADMIN, "GET", f"{path}/items/{order['lines'][0]['item_id']}/cases")

    units = {line["item_id"]: line["assigned"] * 2 // 3 for line in order["lines"]}
    delivery = deliver(ADMIN, order["id"], "A", units)
    for person in [ADMIN, staff]:
        call(person, "GET", f"/hand-outs?delivery_id={delivery['id']}")
        call(person, "GET", "/waiting")

    # A new date has the cases worked out again.
    waiting = sql(f"select request_id, item_id from share where order_id = {order['id']} and awaited > 0 limit 1")
    request, item = waiting.strip().split("|")
    reschedule(staff, request, 1)
    call(ADMIN, "GET", f"{path}/items/{item}/cases")

    call(ADMIN, "GET", "/charges")
    close_order(ADMIN, order["id"], reorder=False)


def deliver_surplus(supplier):
    """Delivers 12,000 units of each of a supplier's items, which nobody has on order."""
    rows = sql(f"""
        with placed as (
          insert into purchase_order (supplier_id, placed_on, expected_on)
          values ({supplier}, current_date, current_date) returning id)
        insert into order_line (order_id, item_id, cases, case_size, case_price, surplus)
        select placed.id, item.id, 1000, 12, 30, 12000 from placed, item where supplier_id = {supplier}
        returning order_id, item_id
        """)
    ordered = [row.split("|") for row in rows.split()]
    return deliver(ADMIN, ordered[0][0], "A", {int(item): 12_000 for _, item in ordered})


def fill_by_delivery(supplier):
    delivery = deliver_surplus(supplier)
    for person in [ADMIN, staff]:
        assert call(person, "GET", f"/hand-outs?delivery_id={delivery['id']}&from_stock=true")["items"]
    call(ADMIN, "GET", "/charges")


def fill_by_closing(supplier):
    order = place_order(supplier)
    deliver_surplus(supplier)
    close_order(ADMIN, order["id"], reorder=True)
    assert len(call(ADMIN, "GET", f"/stock?supplier_id={supplier}")["items"]) > 0


def rows_read():
    """Call this with the servers stopped, since a connection reports its counts as it ends."""
    others = """
        select pid from pg_stat_activity
        where datname = current_database() and backend_type = 'client backend' and pid <> pg_backend_pid()
        """
    while sql(others):
        time.sleep(0.1)

    # Postgres rightly scans the smaller tables, even to find one row.
    return int(sql("""
        select (select sum(idx_tup_read) from pg_stat_user_indexes)
          + (select coalesce(sum(seq_tup_read), 0) from pg_stat_user_tables
              where relname in ('request_line', 'share', 'hand_out', 'withdrawal'))
        """))


def check(work, requests, items, lines, has_statistics):
    supplier = fill_pool(requests, items, lines)
    if has_statistics:
        sql(f"analyze {', '.join(TABLES)}")

    before = rows_read()
    with serving():
        work(supplier)

    reads = (rows_read() - before) // (requests * lines)
    case = f"{work.__name__}, {requests} requests of {lines} from {items} items, {has_statistics=}"
    print(f"{case}: {reads} reads per line", flush=True)
    if not 0 < reads <= MAX_READS_PER_LINE:
        failures.append(case)


with serving():
    staff = add_person("ann", "staff", add_department("Art"))

# The statistics change only when this script says so.
sql("".join(f"alter table {table} set (autovacuum_enabled = false);" for table in TABLES))

failures = []

# A small order doesn't pay for the large one before it.
check(place_order, requests=200, items=1000, lines=100, has_statistics=False)
check(place_order, requests=2, items=1000, lines=100, has_statistics=False)

for has_statistics in [False, True]:
    for shape in SHAPES:
        check(follow_order, *shape, has_statistics)

# The first of these has statistics that say that nothing has ever left stock.
for shape in SHAPES:
    for work in [fill_by_delivery, fill_by_closing]:
        check(work, *shape, has_statistics=True)

assert not failures, failures
