#!/usr/bin/env python3
"""A large order can be delivered on a database that has been in use.

Postgres plans a statement by statistics that it gathered earlier, so they never know of the order
that's being worked on.
"""
import os
import subprocess

from service import ADMIN, add_person, call, serving

TABLES = "item request request_line purchase_order order_line share delivery delivery_line hand_out".split()


def sql(statements):
    command = ["psql", "-XAtq", "-v", "ON_ERROR_STOP=1", os.environ["DATABASE_URL"], "-c", statements]
    return subprocess.run(command, check=True, stdout=subprocess.PIPE, text=True).stdout


def fill_pool(requests, items, lines):
    """Adds a supplier with approved requests, which have `lines` each. Routes would be slower."""
    terms = {"name": f"Supplier {sql('select count(*) from supplier')}", "lead_days": 5, "minimum_order": 0}
    supplier = call(ADMIN, "POST", "/suppliers", terms)["id"]
    sql(f"""
        with stocked as (
          insert into item (supplier_id, name, case_size, case_price, is_available)
          select {supplier}, n, 12, 30, true from generate_series(1, {items}) n returning id),
        asked as (
          insert into request (requester_id, department_id, need_by, note)
          select 2, 1, current_date + 30 + n % 9, '' from generate_series(1, {requests}) n returning id)
        insert into request_line (request_id, item_id, quantity, unordered)
        select asked.id, (select min(id) from stocked) + (asked.id * {lines} + n) % {items}, 3, 3
        from asked, generate_series(1, {lines}) n
        """)
    sql("update request set status = 'approved', decided_by = 1 where status = 'submitted'")
    return supplier


def order_and_deliver(supplier):
    order = call(ADMIN, "POST", f"/suppliers/{supplier}/orders")
    lines = [{"item_id": line["item_id"], "units": line["assigned"]} for line in order["lines"]]
    call(ADMIN, "POST", f"/orders/{order['id']}/deliveries", {"reference": "A", "lines": lines})


with serving():
    # The statistics change only when this script says so.
    sql("".join(f"alter table {table} set (autovacuum_enabled = false);" for table in TABLES))
    add_person("ann", "staff", call(ADMIN, "POST", "/departments", {"name": "Art"})["id"])

    order_and_deliver(fill_pool(requests=20, items=5, lines=2))
    supplier = fill_pool(requests=200, items=100, lines=100)
    sql(f"analyze {', '.join(TABLES)}")
    order_and_deliver(supplier)
