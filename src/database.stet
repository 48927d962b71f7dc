// The tables, and the rules that the database keeps whichever route or job writes to them.
import server/db
import server/db_rules
import server/idempotency_sql

pub type Migrations {}

// At startup the server runs any of these that it hasn't run before. To change a table, add a step
// at the end, and never edit one that has run.
pub Migrations is db.Schema {
  steps = [
    db.app_id("432b15fa9aeab12c"),
    idempotency_sql.create_table,
    db.step(
      "create_department",
      "create table department (id bigserial primary key, name text not null unique)",
    ),
    db.step(
      "create_account",
      """
        create table account (
          id bigserial primary key,
          name text not null,
          role text not null check (role in ('staff', 'manager', 'buyer', 'admin')),
          department_id bigint references department,
          token_hash bytea unique,
          check (department_id is not null or role in ('buyer', 'admin')));
        insert into account (name, role) values ('admin', 'admin')
        """,
    ),
    db.step(
      "create_catalog",
      """
        create table supplier (
          id bigserial primary key,
          name text not null unique,
          lead_days integer not null check (lead_days >= 0),
          minimum_order numeric(20, 2) not null check (minimum_order >= 0));
        create table item (
          id bigserial primary key,
          supplier_id bigint not null references supplier,
          name text not null,
          case_size bigint not null check (case_size > 0),
          case_price numeric(20, 2) not null check (case_price > 0),
          is_available boolean not null,
          unique (supplier_id, name))
        """,
    ),
    db.step(
      "create_request",
      """
        create table request (
          id bigserial primary key,
          requester_id bigint not null references account,
          department_id bigint not null references department,
          need_by date not null,
          note text not null,
          status text not null default 'submitted'
            check (status in ('submitted', 'approved', 'rejected', 'canceled')),
          submitted_at timestamptz not null default now());
        create index request_by_requester on request (requester_id, id);
        create index request_by_department on request (department_id, id);
        create index request_by_status on request (status, id);
        create table request_line (
          request_id bigint not null references request,
          item_id bigint not null references item,
          quantity bigint not null check (quantity > 0),
          unordered bigint not null check (unordered >= 0),
          primary key (request_id, item_id))
        """,
    ),
    db.step(
      "add_decisions",
      """
        alter table request
          add decided_by bigint references account,
          add decided_at timestamptz,
          add constraint decided_by_another check (decided_by <> requester_id),
          add constraint decided_by_someone
            check (status not in ('approved', 'rejected') or decided_by is not null);
        alter table request_line add dropped bigint not null default 0 check (dropped >= 0)
        """,
    ),
    db_rules.on_update(
      "decision_is_final",
      "request",
      "old.status = 'submitted' or (old.status = 'approved' and new.status = 'canceled')",
    ),
  ]
}
