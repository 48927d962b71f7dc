// The tables, and the rules that the database keeps whichever route or job writes to them.
import server/db
import server/db_rules
import server/idempotency_sql
import server/jobs_sql

pub type Migrations {}

// At startup the server runs any of these that it hasn't run before. To change a table, add a step
// at the end, and never edit one that has run.
pub Migrations is db.Schema {
  steps = [
    db.app_id("432b15fa9aeab12c"),
    idempotency_sql.create_table,
    db.step(
      "create_department",
      "create table department (id bigserial primary key, name text not null unique)",
    ),
    db.step(
      "create_account",
      """
        create table account (
          id bigserial primary key,
          name text not null,
          role text not null check (role in ('staff', 'manager', 'buyer', 'admin')),
          department_id bigint references department,
          token_hash bytea unique,
          check (department_id is not null or role in ('buyer', 'admin')));
        insert into account (name, role) values ('admin', 'admin')
        """,
    ),
    db.step(
      "create_catalog",
      """
        create table supplier (
          id bigserial primary key,
          name text not null unique,
          lead_days integer not null check (lead_days >= 0),
          minimum_order numeric(20, 2) not null check (minimum_order >= 0));
        create table item (
          id bigserial primary key,
          supplier_id bigint not null references supplier,
          name text not null,
          case_size bigint not null check (case_size > 0),
          case_price numeric(20, 2) not null check (case_price > 0),
          is_available boolean not null,
          unique (supplier_id, name))
        """,
    ),
    db.step(
      "create_request",
      """
        create table request (
          id bigserial primary key,
          requester_id bigint not null references account,
          department_id bigint not null references department,
          need_by date not null,
          note text not null,
          status text not null default 'submitted'
            check (status in ('submitted', 'approved', 'rejected', 'canceled')),
          submitted_at timestamptz not null default now());
        create index request_by_requester on request (requester_id, id);
        create index request_by_department on request (department_id, id);
        create index request_by_status on request (status, id);
        create table request_line (
          request_id bigint not null references request,
          item_id bigint not null references item,
          quantity bigint not null check (quantity > 0),
          unordered bigint not null check (unordered >= 0),
          primary key (request_id, item_id))
        """,
    ),
    db.step(
      "add_decisions",
      """
        alter table request
          add decided_by bigint references account,
          add decided_at timestamptz,
          add constraint decided_by_another check (decided_by <> requester_id),
          add constraint decided_by_someone
            check (status not in ('approved', 'rejected') or decided_by is not null);
        alter table request_line add dropped bigint not null default 0 check (dropped >= 0)
        """,
    ),
    db_rules.on_update(
      "decision_is_final",
      "request",
      "old.status = 'submitted' or (old.status = 'approved' and new.status = 'canceled')",
    ),
    // A share is one request's units in an order's line. `awaited` counts those still to come.
    db.step(
      "create_order",
      """
        create table purchase_order (
          id bigserial primary key,
          supplier_id bigint not null references supplier,
          status text not null default 'open' check (status in ('open', 'delivered', 'closed')),
          placed_by bigint references account,
          placed_on date not null,
          expected_on date not null);
        create index order_by_status on purchase_order (status, id);
        create index order_by_supplier on purchase_order (supplier_id, id);
        create table order_line (
          order_id bigint not null references purchase_order,
          item_id bigint not null references item,
          cases bigint not null check (cases > 0),
          case_size bigint not null check (case_size > 0),
          case_price numeric(20, 2) not null check (case_price > 0),
          surplus bigint not null check (surplus >= 0),
          primary key (order_id, item_id));
        create table share (
          order_id bigint not null,
          item_id bigint not null,
          request_id bigint not null,
          first_unit bigint not null check (first_unit >= 0),
          units bigint not null check (units > 0),
          awaited bigint not null check (awaited >= 0),
          received bigint not null default 0 check (received >= 0),
          check (awaited + received <= units),
          primary key (order_id, item_id, request_id),
          unique (order_id, item_id, first_unit),
          foreign key (order_id, item_id) references order_line,
          foreign key (request_id, item_id) references request_line);
        create index share_by_request on share (request_id, item_id);
        create index line_in_pool on request_line (item_id) where unordered > 0
        """,
    ),
    db_rules.always(
      "cases_are_accounted_for",
      "order_line",
      """
        cases * case_size = surplus + (select coalesce(sum(units), 0) from share
          where order_id = order_line.order_id and item_id = order_line.item_id)
        """,
    ),
    db_rules.always(
      "requests_are_accounted_for",
      "request_line",
      """
        quantity = unordered + dropped + (select coalesce(sum(awaited + received), 0) from share
          where request_id = request_line.request_id and item_id = request_line.item_id)
        """,
    ),
    db_rules.on_insert(
      "only_approved_is_ordered",
      "share",
      "exists (select 1 from request where id = new.request_id and status = 'approved')",
    ),
    db_rules.on_insert(
      "order_meets_minimum",
      "purchase_order",
      """
        (select sum(cases * case_price) from order_line where order_id = new.id)
          >= (select minimum_order from supplier where id = new.supplier_id)
        """,
    ),
    jobs_sql.create_calls_table,
    db.step(
      "create_review",
      """
        create table review (
          supplier_id bigint primary key references supplier,
          due_at timestamptz not null);
        create index review_by_time on review (due_at, supplier_id);
        insert into review select id, now() from supplier
        """,
    ),
    // A hand-out is also the charge to its request's department.
    db.step(
      "create_delivery",
      """
        alter table order_line
          add received bigint not null default 0 check (received between 0 and cases * case_size);
        create table delivery (
          id bigserial primary key,
          order_id bigint not null references purchase_order,
          reference text not null,
          received_by bigint not null references account,
          received_on date not null,
          unique (order_id, reference));
        create index delivery_by_day on delivery (received_on);
        create table delivery_line (
          delivery_id bigint not null references delivery,
          order_id bigint not null,
          item_id bigint not null,
          units bigint not null check (units > 0),
          surplus bigint not null check (surplus >= 0),
          surplus_charge numeric(20, 2) not null check (surplus_charge >= 0),
          primary key (delivery_id, item_id),
          foreign key (order_id, item_id) references order_line);
        create index delivery_line_by_order on delivery_line (order_id, item_id);
        create table hand_out (
          id bigserial primary key,
          delivery_id bigint not null,
          order_id bigint not null,
          item_id bigint not null,
          request_id bigint not null,
          units bigint not null check (units > 0),
          charge numeric(20, 2) not null check (charge >= 0),
          unique (delivery_id, item_id, request_id),
          foreign key (delivery_id, item_id) references delivery_line,
          foreign key (order_id, item_id, request_id) references share);
        create index hand_out_by_share on hand_out (order_id, item_id, request_id);
        create index hand_out_by_request on hand_out (request_id)
        """,
    ),
    db_rules.always(
      "deliveries_are_accounted_for",
      "delivery_line",
      """
        units = surplus + (select coalesce(sum(units), 0) from hand_out
          where delivery_id = delivery_line.delivery_id and item_id = delivery_line.item_id)
        """,
    ),
    db_rules.always(
      "received_was_handed_out",
      "share",
      """
        received = (select coalesce(sum(units), 0) from hand_out
          where order_id = share.order_id and item_id = share.item_id
            and request_id = share.request_id)
        """,
    ),
    db_rules.always(
      "charges_add_up",
      "order_line",
      """
        div(received * case_price * 100, case_size) * 0.01
          = (select coalesce(sum(charge), 0) from hand_out
              where order_id = order_line.order_id and item_id = order_line.item_id)
          + (select coalesce(sum(surplus_charge), 0) from delivery_line
              where order_id = order_line.order_id and item_id = order_line.item_id)
        """,
    ),
    db.step("index_awaited", "create index share_awaited on share (request_id) where awaited > 0"),
    db_rules.on_insert("request_starts_undecided", "request", "new.status = 'submitted'"),
    db_rules.on_update(
      "decided_by_its_manager",
      "request",
      """
        new.status not in ('approved', 'rejected') or exists (
          select 1 from account where id = new.decided_by
            and (role = 'admin' or (role = 'manager' and department_id = new.department_id)))
        """,
    ),
    db_rules.on_delete("request_lines_are_kept", "request_line", "false"),
    db_rules.always(
      "supplier_is_reviewed",
      "supplier",
      "exists (select 1 from review where supplier_id = supplier.id)",
    ),
    db_rules.on_update(
      "order_keeps_its_terms",
      "order_line",
      "new.cases = old.cases and new.case_size = old.case_size and new.case_price = old.case_price",
    ),
    db_rules.on_update(
      "ended_order_leaves_nobody_waiting",
      "purchase_order",
      "new.status = 'open' or not exists (select 1 from share where order_id = new.id and awaited > 0)",
    ),
    db_rules.on_update("hand_out_is_final", "hand_out", "false"),
    // `is_old_repeat` marks a note that was recorded again before this step. The index still has
    // its first recording. What `lower` changes depends on the locale, so the letters are listed.
    db.step(
      "note_is_recorded_once",
      """
        alter table delivery add is_old_repeat boolean not null default false;
        update delivery set is_old_repeat = true where id in (
          select id from delivery except
          select min(id) from delivery group by order_id,
            translate(btrim(reference, E' \\t\\n\\r'),
              'ABCDEFGHIJKLMNOPQRSTUVWXYZ', 'abcdefghijklmnopqrstuvwxyz'));
        create unique index note_is_recorded_once on delivery (order_id,
            translate(btrim(reference, E' \\t\\n\\r'),
              'ABCDEFGHIJKLMNOPQRSTUVWXYZ', 'abcdefghijklmnopqrstuvwxyz'))
          where not is_old_repeat
        """,
    ),
    db_rules.on_insert(
      "extra_cases_are_available",
      "order_line",
      """
        new.surplus < new.case_size
          or exists (select 1 from item where id = new.item_id and is_available)
          or not exists (select 1 from item where is_available
            and supplier_id = (select supplier_id from purchase_order where id = new.order_id))
        """,
    ),
    // A lot is what's left in stock of a delivery line's surplus. `earlier_units` counts the units
    // of its order's line that come before those. Surplus from before this step has no lot.
    db.step(
      "create_lot",
      """
        create table lot (
          delivery_id bigint not null,
          item_id bigint not null,
          units bigint not null check (units >= 0),
          value numeric(20, 2) not null,
          earlier_units bigint not null check (earlier_units >= 0),
          case_size bigint not null check (case_size > 0),
          case_price numeric(20, 2) not null check (case_price > 0),
          constraint lot_is_worth_its_units check (value * 100
            = div((earlier_units + units) * case_price * 100, case_size)
            - div(earlier_units * case_price * 100, case_size)),
          primary key (delivery_id, item_id),
          foreign key (delivery_id, item_id) references delivery_line);
        create index lot_in_stock on lot (item_id, delivery_id) where units > 0
        """,
    ),
    db_rules.on_insert(
      "surplus_becomes_stock",
      "delivery_line",
      """
        new.surplus = 0
          or exists (select 1 from lot where delivery_id = new.delivery_id and item_id = new.item_id)
        """,
    ),
    // A withdrawal is what one request or write-off took from a lot. A request's is listed with the
    // hand-outs, so the two tables share their ids.
    db.step(
      "create_withdrawal",
      """
        create table write_off (
          id bigserial primary key,
          item_id bigint not null references item,
          reason text not null,
          written_off_by bigint not null references account,
          written_off_on date not null,
          unique (item_id, id));
        create table withdrawal (
          id bigint primary key default nextval('hand_out_id_seq'),
          delivery_id bigint not null,
          item_id bigint not null,
          request_id bigint,
          write_off_id bigint,
          units bigint not null check (units > 0),
          value numeric(20, 2) not null check (value >= 0),
          taken_on date not null,
          constraint withdrawal_has_one_taker check ((request_id is null) <> (write_off_id is null)),
          unique (delivery_id, item_id, request_id),
          foreign key (delivery_id, item_id) references lot,
          foreign key (request_id, item_id) references request_line,
          foreign key (item_id, write_off_id) references write_off (item_id, id));
        create index withdrawal_by_request on withdrawal (request_id, item_id);
        create index withdrawal_by_write_off on withdrawal (write_off_id);
        create index withdrawal_by_day on withdrawal (taken_on)
        """,
    ),
    db_rules.always(
      "stock_is_accounted_for",
      "lot",
      """
        units + (select coalesce(sum(units), 0) from withdrawal
            where delivery_id = lot.delivery_id and item_id = lot.item_id)
          = (select surplus from delivery_line
            where delivery_id = lot.delivery_id and item_id = lot.item_id)
        """,
    ),
    db_rules.always(
      "stock_value_adds_up",
      "lot",
      """
        value + (select coalesce(sum(value), 0) from withdrawal
            where delivery_id = lot.delivery_id and item_id = lot.item_id)
          = (select surplus_charge from delivery_line
            where delivery_id = lot.delivery_id and item_id = lot.item_id)
        """,
    ),
    db_rules.on_delete("lots_are_kept", "lot", "false"),
    db_rules.on_update("withdrawal_is_final", "withdrawal", "false"),
    db_rules.on_delete("withdrawals_are_kept", "withdrawal", "false"),
    db_rules.drop("requests_are_accounted_for"),
    db_rules.always(
      "requested_units_are_accounted_for",
      "request_line",
      """
        quantity = unordered + dropped
          + (select coalesce(sum(awaited + received), 0) from share
            where request_id = request_line.request_id and item_id = request_line.item_id)
          + (select coalesce(sum(units), 0) from withdrawal
            where request_id = request_line.request_id and item_id = request_line.item_id)
        """,
    ),
    db_rules.on_insert(
      "only_approved_is_filled",
      "withdrawal",
      """
        new.request_id is null
          or exists (select 1 from request where id = new.request_id and status = 'approved')
        """,
    ),
    // An older build would leave requests in the pool beside stock, and this would then refuse
    // their supplier's order. A rule about the pool itself would make an item's requests wait for
    // each other.
    db_rules.on_insert(
      "stock_is_used_before_buying",
      "order_line",
      """
        new.surplus = new.cases * new.case_size
          or not exists (select 1 from lot where item_id = new.item_id and units > 0)
        """,
    ).block_rollback(),
    // An approved request's date can change, whatever has become of its approver.
    db_rules.on_update(
      "decision_is_final_but_for_its_date",
      "request",
      """
        old.status = 'submitted' or (old.status = 'approved' and new.status in ('approved', 'canceled')
          and (new.requester_id, new.department_id, new.note, new.submitted_at, new.decided_by, new.decided_at)
            is not distinct from
            (old.requester_id, old.department_id, old.note, old.submitted_at, old.decided_by, old.decided_at))
        """,
    ),
    db_rules.on_update(
      "decided_by_its_manager_of_the_time",
      "request",
      """
        old.status <> 'submitted' or new.status not in ('approved', 'rejected') or exists (
          select 1 from account where id = new.decided_by
            and (role = 'admin' or (role = 'manager' and department_id = new.department_id)))
        """,
    ),
    db_rules.drop("decision_is_final"),
    db_rules.drop("decided_by_its_manager"),
    // Only the list of cases goes by `turn_date`, as places.stet explains.
    db.step(
      "add_turn_date",
      """
        alter table share add turn_date date;
        create index share_rescheduled on share (order_id, item_id) where turn_date is not null
        """,
    ),
    // An older build doesn't take the locks in locks.stet, so it can't run beside this one.
    db.step("changes_take_turns", "select 1 as changes_take_turns").block_rollback(),
    // Names are compared as delivery references are, since `lower` changes only A to Z in the
    // collation "C". `is_old_repeat` marks a department whose name an earlier one already had.
    db.step(
      "department_name_is_its_own",
      """
        alter table department add is_old_repeat boolean not null default false;
        update department set is_old_repeat = true where id not in (
          select min(id) from department group by lower(btrim(name, E' \\t\\n\\r') collate "C"));
        create unique index department_name_is_its_own
          on department (lower(btrim(name, E' \\t\\n\\r') collate "C")) where not is_old_repeat
        """,
    ),
    // Suppliers and items can be renamed, so such an index could be left without an old name that's
    // still in use. These rules answer as the tables' unique keys do for an exact copy.
    db.step(
      "index_names",
      """
        create index supplier_by_name on supplier (lower(btrim(name, E' \\t\\n\\r') collate "C"));
        create index item_by_name on item (supplier_id, lower(btrim(name, E' \\t\\n\\r') collate "C"))
        """,
    ),
    db_rules.on_insert(
      "new_supplier_name_is_its_own",
      "supplier",
      """
        not exists (
          select 1 from supplier other where other.id <> new.id
            and lower(btrim(other.name, E' \\t\\n\\r') collate "C")
              = lower(btrim(new.name, E' \\t\\n\\r') collate "C"))
        """,
      message: "it already exists",
    ),
    db_rules.on_update(
      "changed_supplier_name_is_its_own",
      "supplier",
      """
        new.name = old.name or not exists (
          select 1 from supplier other where other.id <> new.id
            and lower(btrim(other.name, E' \\t\\n\\r') collate "C")
              = lower(btrim(new.name, E' \\t\\n\\r') collate "C"))
        """,
      message: "it already exists",
    ),
    db_rules.on_insert(
      "new_item_name_is_its_own",
      "item",
      """
        not exists (
          select 1 from item other where other.id <> new.id and other.supplier_id = new.supplier_id
            and lower(btrim(other.name, E' \\t\\n\\r') collate "C")
              = lower(btrim(new.name, E' \\t\\n\\r') collate "C"))
        """,
      message: "it already exists",
    ),
    db_rules.on_update(
      "changed_item_name_is_its_own",
      "item",
      """
        new.name = old.name or not exists (
          select 1 from item other where other.id <> new.id and other.supplier_id = new.supplier_id
            and lower(btrim(other.name, E' \\t\\n\\r') collate "C")
              = lower(btrim(new.name, E' \\t\\n\\r') collate "C"))
        """,
      message: "it already exists",
    ),
  ]
}
