// Runs generated histories on the whole server, and checks the rules of NOTES.md after every step.
// The checks read the tables themselves, and share nothing with the code.
import keys { KeyChecks }
import time
import server/scenarios { day, move_clock, wait }
import server/test_db
import ./helpers {
  Office, act, approved, ask, close_order, deliver, open_office, order_now, test_keys, with_server,
}

with scenarios
with Keys, KeyChecks = test_keys()

type Few = Int where 1 <= it <= 15
type Pick = Int where 1 <= it <= 3

type Step =
  | request(is_paper: Bool, units: Few, days_ahead: Few, is_approved: Bool)
  | approve(Pick)
  | cancel(Pick)
  | order_early
  | receive(is_paper: Bool, units: Few)
  | close(reorder: Bool)
  | set_lead_days(Few)
  | pass_days(Pick)

type Steps = List<Step> where it.size <= 16

fn oldest_open_order() -> Int? {
  rows = test_db.rows("select min(id) from purchase_order where status = 'open'")
  (try rows[0][0]).to_int()
}

fn take_step(office: Office, number: Int, step: Step) {
  Office { ann, meg, bea, acme, pens, paper, .. } = office
  reply = match step {
    :request(is_paper, units, days_ahead, is_approved) => {
      need_by = time.date(Clock.now() + day * days_ahead)
      asked = ask(ann, "{need_by}", [(if is_paper { paper } else { pens }, units)])
      if is_approved { act(meg, "approve", asked.int_at("id")) } else { asked }
    }
    :approve(id) => act(meg, "approve", id + 2)
    :cancel(id) => act(ann, "cancel", id)
    :order_early => order_now(acme)
    :receive(is_paper, units) => {
      order = oldest_open_order() else return
      deliver(bea, order, "note {number}", [(if is_paper { paper } else { pens }, units)])
    }
    :close(reorder) => close_order(bea, oldest_open_order() else return, reorder)
    :set_lead_days(days) => bea.patch("/suppliers/{acme}", "\{\"lead_days\":{days}}")
    :pass_days(days) => {
      move_clock(day * days)
      wait(4s)
      return
    }
  }

  // A step may be refused, but never by one of the database's rules.
  expect reply.status() < 500
}

fn check_rules() {
  // Nothing is held once its last safe day has come.
  expect test_db.rows("""
    select request.id from request join request_line line on line.request_id = request.id, supplier
    where status = 'approved' and unordered > 0 and (now() at time zone 'utc')::date + lead_days >= need_by
    """)
    .is_empty()

  // The service places no order that could have waited. Lead times are as they were that day.
  expect test_db.rows("""
    select placed.id from purchase_order placed
    where placed_by is null and not exists (
      select 1 from share join request on request.id = share.request_id
      where share.order_id = placed.id and request.need_by <= placed.expected_on)
    """)
    .is_empty()

  // Nobody has been given a unit while someone ahead of them in the order lacks one.
  expect test_db.rows("""
    select early.request_id
    from share early join share late using (order_id, item_id)
      join request sooner on sooner.id = early.request_id
      join request later on later.id = late.request_id
    where (sooner.need_by, sooner.id) < (later.need_by, later.id)
      and late.received > 0 and early.received < early.units
    """)
    .is_empty()

  // Everyone has been handed just the units that were theirs in the cases that have come.
  expect test_db.rows("""
    select request_id from share join order_line line using (order_id, item_id)
    where share.received <> greatest(0, least(share.units, line.received - share.first_unit))
    """)
    .is_empty()
}

test "the rules hold through any history" (steps: Steps) {
  set_time_limit(5m)
  with_server(() => {
    // It starts with an order that's shared, so that a short history has something to deliver.
    office = open_office()
    _ = approved(office.bob, "2027-03-12", [(office.pens, 7), (office.paper, 4)])
    _ = approved(office.ann, "2027-03-05", [(office.pens, 6)])
    for number, step in steps {
      take_step(office, number, step)
      check_rules()
    }
  })
}
