import keys { KeyChecks }
import sql
import server/scenarios
import server/test_db
import ./helpers {
  Office, act, admin, approved, ask, deliver, in_stock, listed, migrations_before, open_office,
  open_with_five_in_stock, open_with_seven_ordered, order_now, test_keys, with_server, write_off,
}
import ./main

with scenarios
with Keys, KeyChecks = test_keys()

// Runs a change that no route would make, and returns the name of the constraint or the rule that
// it breaks, or else what the database says against it.
fn objection(change: sql.Statement) -> Text {
  with db.Pool = db.new_pool(), db.Db = test_db.of_scene() {
    _ = db.execute(change) catch e {
      if e.cause is :constraint(name) { return name }
      return "{e}".trim_prefix("it broke the rule ")
    }
  }

  "none"
}

test "the database refuses a write that breaks a rule" {
  with_server(() => {
    Office { ann, bea, acme, pens, .. } = open_office()
    _ = approved(ann, "2027-03-25", [(pens, 8)])
    expect ask(ann, "2027-03-25", [(pens, 1)]).int_at("id") == 2
    expect deliver(bea, order_now(acme).int_at("id"), "A", [(pens, 3)]).status() == 201

    expect objection("update order_line set surplus = surplus + 1") == "cases_are_accounted_for"
    expect objection("update request_line set unordered = 1") == "requested_units_are_accounted_for"
    expect objection("update delivery_line set units = 4") == "deliveries_are_accounted_for"
    expect objection("update share set awaited = 4, received = 4") == "received_was_handed_out"
    expect objection("update hand_out set charge = charge + 0.01") == "charges_add_up"
    expect objection("update request set status = 'submitted'")
      == "decision_is_final_but_for_its_date"
    expect objection("update request set decided_by = requester_id") == "decided_by_another"
    expect objection("update request set status = 'approved' where id = 2") == "decided_by_someone"

    expect objection("""
      with placed as (
        insert into purchase_order (supplier_id, placed_on, expected_on)
        values (1, '2027-03-01', '2027-03-06') returning id)
      insert into order_line (order_id, item_id, cases, case_size, case_price, surplus)
      select id, 1, 1, 12, 49.99, 12 from placed
      """)
      == "order_meets_minimum"

    expect objection("""
      with retired as (update item set is_available = false where id = 2)
      insert into order_line (order_id, item_id, cases, case_size, case_price, surplus)
      values (1, 2, 1, 10, 50, 10)
      """)
      == "extra_cases_are_available"

    expect objection("""
      with line as (update order_line set surplus = surplus - 1),
        asked as (update request_line set unordered = 0 where request_id = 2)
      insert into share (order_id, item_id, request_id, first_unit, units, awaited)
      values (1, 1, 2, 8, 1, 1)
      """)
      == "only_approved_is_ordered"
  })
}

test "the database refuses to skip an approval, forget a request or rewrite a charge" {
  with_server(() => {
    Office { ann, bob, bea, acme, pens, paper, .. } = open_office()
    _ = approved(ann, "2027-03-25", [(pens, 8), (paper, 1)])
    _ = approved(bob, "2027-03-20", [(pens, 2)])
    expect ask(ann, "2027-03-25", [(pens, 1)]).int_at("id") == 3
    expect deliver(bea, order_now(acme).int_at("id"), "A", [(pens, 3)]).status() == 201

    for name in ["bob", "max", "bea"] {
      expect objection("""
        update request set status = 'approved', decided_by = (select id from account where name = {name})
        where id = 3
        """)
        == "decided_by_its_manager_of_the_time"
    }

    // Ann has account 2, in department 1, and her manager has account 3.
    expect objection("""
      insert into request (requester_id, department_id, need_by, note, status, decided_by)
      values (2, 1, '2027-03-25', '', 'approved', 3)
      """)
      == "request_starts_undecided"

    expect objection("delete from request_line where request_id = 3") == "request_lines_are_kept"
    expect objection("delete from review") == "supplier_is_reviewed"
    expect objection("update order_line set case_price = 60 where item_id = {paper}")
      == "order_keeps_its_terms"
    expect objection("update purchase_order set status = 'closed'")
      == "ended_order_leaves_nobody_waiting"
    expect objection("update hand_out set charge = 7.50 - charge") == "hand_out_is_final"
    expect objection("""
      insert into delivery (order_id, reference, received_by, received_on)
      values (1, ' a', 1, '2027-03-01')
      """)
      == "it already exists"
  })
}

test "the database lets an approved request's date change, and nothing else about it" {
  with_server(() => {
    Office { ann, meg, pens, .. } = open_office()
    for action in ["approve", "reject", "cancel"] {
      expect act(meg, action, ask(ann, "2027-03-25", [(pens, 1)]).int_at("id")).status() == 200
    }

    expect admin().patch("/accounts/3", `{"role":"staff"}`).status() == 200  // That's Meg.
    expect objection("update request set need_by = '2027-03-20' where id = 1") == "none"

    refused: List<sql.Statement> = [
      "update request set need_by = '2027-03-20' where id = 2",
      "update request set need_by = '2027-03-20' where id = 3",
      "update request set status = 'rejected' where id = 1",
      "update request set decided_by = 1 where id = 1",
      "update request set decided_at = null where id = 1",
      "update request set requester_id = 4 where id = 1",
      "update request set department_id = 2 where id = 1",
      "update request set note = 'Red' where id = 1",
      "update request set submitted_at = '2027-02-01' where id = 1",
    ]

    for change in refused {
      expect objection(change) == "decision_is_final_but_for_its_date"
    }
  })
}

// Two orders of pens. The first has one note three times, and the second has it once.
const repeated_notes: Sql = """
  with supplied as (insert into supplier (name, lead_days, minimum_order) values ('Acme', 5, 0)),
    reviewed as (insert into review values (1, now())),
    stocked as (
      insert into item (supplier_id, name, case_size, case_price, is_available)
      values (1, 'Pens', 12, 30, true)),
    placed as (
      insert into purchase_order (supplier_id, placed_on, expected_on)
      select 1, '2027-02-20', '2027-02-25' from generate_series(1, 2)),
    ordered as (
      insert into order_line (order_id, item_id, cases, case_size, case_price, surplus, received)
      values (1, 1, 1, 12, 30, 12, 3), (2, 1, 1, 12, 30, 12, 1)),
    noted as (
      insert into delivery (order_id, reference, received_by, received_on)
      select order_id, reference, 1, '2027-02-25'
      from (values (1, 'DN-1'), (1, 'dn-1'), (1, ' DN-1 '), (2, 'dn-1 ')) note (order_id, reference)
      returning id, order_id)
  insert into delivery_line select id, order_id, 1, 1, 1, 2.50 from noted
  """

test "notes that an older build recorded twice all stay, and can't be recorded again" {
  older = migrations_before("create unique index note_is_recorded_once")
  test_db.run(main.main, older, inserts: [repeated_notes], () => {
    for order in 1..=2 {
      for reference in ["DN-1", "dn-1", " DN-1 ", "Dn-1\t"] {
        expect deliver(admin(), order, reference, [(1, 1)]).text_at("code") == "already_recorded"
      }
    }

    expect admin().get("/charges").json_at("surplus") == "10.00"
    expect deliver(admin(), 1, "DN-2", [(1, 1)]).status() == 201
    listed = admin().get("/orders/1/deliveries")
    expect [0, 1, 2, 3].map(i => listed.text_at("items.{i}.reference"))
      == ["DN-1", "dn-1", " DN-1 ", "DN-2"]
  })
}

test "the database refuses to lose stock or change its price" {
  with_server(() => {
    Office { bea, pens, .. } = open_with_seven_ordered()
    expect deliver(bea, 1, "A", [(pens, 11)]).status() == 201

    expect objection("update lot set case_price = 36") == "lot_is_worth_its_units"
    expect objection("""
      with counted as (update order_line set received = 12),
        noted as (
          insert into delivery (order_id, reference, received_by, received_on)
          values (1, 'B', 1, '2027-03-01') returning id)
      insert into delivery_line select id, 1, 1, 1, 1, 2.50 from noted
      """)
      == "surplus_becomes_stock"

    expect objection("delete from lot") == "lots_are_kept"
    expect write_off(bea, pens, 1).status() == 201
    expect objection("update lot set units = 2, case_price = 45") == "stock_is_accounted_for"
    expect objection("update lot set value = 9, case_price = 36") == "stock_value_adds_up"
    expect objection("update withdrawal set taken_on = '2027-02-01'") == "withdrawal_is_final"
    expect objection("update withdrawal set request_id = 1") == "withdrawal_has_one_taker"
    expect objection("""
      with undone as (delete from withdrawal) update lot set units = 4, value = 10, earlier_units = 7
      """)
      == "withdrawals_are_kept"
  })
}

test "the database refuses to buy what's in stock, or to hand it out without approval" {
  with_server(() => {
    Office { bob, pens, .. } = open_with_five_in_stock()
    expect ask(bob, "2027-03-31", [(pens, 1)]).int_at("id") == 2

    expect objection("""
      with decided as (update request set status = 'approved', decided_by = 1 where id = 2),
        asked as (update request_line set unordered = 0 where request_id = 2),
        placed as (
          insert into purchase_order (supplier_id, placed_on, expected_on)
          values (1, '2027-03-01', '2027-03-06') returning id),
        ordered as (insert into order_line select id, 1, 1, 12, 30, 11 from placed)
      insert into share select id, 1, 2, 0, 1, 1 from placed
      """)
      == "stock_is_used_before_buying"

    expect objection("""
      with asked as (update request_line set unordered = 0 where request_id = 2),
        cut as (update lot set units = 4, value = 10, earlier_units = 8 returning delivery_id)
      insert into withdrawal (delivery_id, item_id, request_id, units, value, taken_on)
      select delivery_id, 1, 2, 1, 2.50, '2027-03-01' from cut
      """)
      == "only_approved_is_filled"
  })
}

// Ann's 7 pens were ordered and 9 came, and Bob's request for 1 was approved.
const before_stock: List<Sql> = [
  """
    with named as (insert into department (name) values ('Art'), ('Biology')),
      hired as (
        insert into account (name, role, department_id)
        values ('ann', 'staff', 1), ('bob', 'staff', 2)),
      supplied as (insert into supplier (name, lead_days, minimum_order) values ('Acme', 5, 0)),
      reviewed as (insert into review values (1, now())),
      stocked as (
        insert into item (supplier_id, name, case_size, case_price, is_available)
        values (1, 'Pens', 12, 30, true)),
      asked as (
        insert into request (requester_id, department_id, need_by, note)
        values (2, 1, '2027-03-31', ''), (3, 2, '2027-03-31', ''))
    insert into request_line values (1, 1, 7, 7), (2, 1, 1, 1)
    """,
  "update request set status = 'approved', decided_by = 1",
  """
    with placed as (
        insert into purchase_order (supplier_id, placed_on, expected_on)
        values (1, '2027-02-20', '2027-02-25')),
      ordered as (insert into order_line values (1, 1, 1, 12, 30, 5, 9)),
      pooled as (update request_line set unordered = 0 where request_id = 1),
      shared as (insert into share values (1, 1, 1, 0, 7, 0, 7)),
      noted as (
        insert into delivery (order_id, reference, received_by, received_on)
        values (1, 'A', 1, '2027-02-25')),
      lined as (insert into delivery_line values (1, 1, 1, 9, 2, 5))
    insert into hand_out (delivery_id, order_id, item_id, request_id, units, charge)
    values (1, 1, 1, 1, 7, 17.50)
    """,
]

test "surplus that an older build recorded isn't stock, but the rest of its order is" {
  older = migrations_before("create table lot")
  test_db.run(main.main, older, inserts: before_stock, () => {
    fields = ["id", "requester", "units", "charge", "from_stock"]
    expect in_stock().is_empty() and listed(admin(), "/waiting", ["requester"]) == ["bob"]
    expect admin().get("/charges").json_at("surplus") == "5.00"
    expect listed(admin(), "/hand-outs", fields) == ["1 ann 7 17.50 false"]

    expect deliver(admin(), 1, "B", [(1, 3)]).status() == 201
    expect listed(admin(), "/hand-outs", fields) == ["1 ann 7 17.50 false", "2 bob 1 2.50 true"]
    expect in_stock() == ["2 Pens 5.00"] and admin().get("/charges").json_at("surplus") == "12.50"
  })
}
