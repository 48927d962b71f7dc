// Each test plays one scene twice, with a difference in what Biology did, and fails if Art's staff
// or manager is sent anything different by any route: a reply, a refusal, a total or a page.
import keys { KeyChecks }
import server/scenarios { Reply }
import server/two_worlds { Worlds }
import ./helpers {
  Office, act, admin, approved, ask, close_order, deliver, open_office, order_now, reschedule,
  test_keys, with_server,
}

with scenarios
with Keys, KeyChecks = test_keys()

// Leaves Art with two pages of each list, a charge and a request to decide, in an order of its own.
fn open_busy_office() -> Office {
  office = open_office()
  for units in [2, 3, 4] {
    _ = approved(office.ann, "2027-03-25", [(office.pens, units)])
  }

  order = order_now(office.acme).int_at("id")
  expect deliver(office.bea, order, "A", [(office.pens, 3)]).status() == 201
  expect ask(office.ann, "2027-03-25", [(office.pens, 1)]).status() == 201
  office
}

fn hide_from_art(edit worlds: Worlds, office: Office, first: fn() -> Reply, second: fn() -> Reply) {
  _ = worlds.secretly_either(office.max, [office.ann, office.meg], first, second)
  try_pages_and_filters(edit worlds)
}

fn try_pages_and_filters(edit worlds: Worlds) {
  worlds.also_get([
    "/requests?limit=1",
    "/requests?limit=4",
    "/requests?status=submitted&limit=1",
    "/requests?status=rejected",
    "/waiting?limit=1",
    "/waiting?limit=2",
    "/hand-outs?limit=1",
    "/hand-outs?limit=2",
    "/hand-outs?department_id=2",
    "/charges?from=2027-03-01&to=2027-03-01",
  ])
}

// The requests that two_worlds makes up might not name the hidden one.
fn try_to_change(office: Office, request_id: Int) {
  for person in [office.ann, office.meg] {
    for action in ["approve", "reject", "cancel"] {
      (hidden, missing) = (act(person, action, request_id), act(person, action, 999))
      expect hidden.status() == 404 and hidden.body == missing.body
    }

    for date in ["2027-02-28", "2027-03-20"] {
      (hidden, missing) = (reschedule(person, request_id, date), reschedule(person, 999, date))
      expect hidden.status() == 404 and hidden.body == missing.body
    }
  }
}

test "another department's request can't be told from one that doesn't exist" {
  set_time_limit(10m)

  // Requests are numbered across departments, so a new one's id counts them (NOTES.md).
  two_worlds.run(
    with_server,
    worlds => {
      office = open_busy_office()
      asked = worlds.secretly(office.max, [office.ann, office.meg], () => {
        id = approved(office.bob, "2027-03-04", [(office.pens, 7)])
        expect deliver(office.bea, 2, "A", [(office.pens, 5)]).status() == 201
        office.bob.get("/requests/{id}")
      })

      try_to_change(office, asked.int_at("id"))
      try_pages_and_filters(edit worlds)
    },
    except: ["POST /requests"],
  )
}

test "nothing shows what another department asked for, or what was decided" {
  set_time_limit(10m)
  two_worlds.run(with_server, worlds => {
    office = open_busy_office()
    Office { bob, max, pens, paper, .. } = office
    hide_from_art(
      edit worlds,
      office,
      () => act(max, "approve", ask(bob, "2027-03-20", [(pens, 7)]).int_at("id")),
      () => act(max, "reject", ask(bob, "2027-03-30", [(paper, 30)]).int_at("id")),
    )
    try_to_change(office, 5)
  })
}

test "a shared order that arrives whole shows nothing of who else was in it" {
  set_time_limit(10m)
  two_worlds.run(with_server, worlds => {
    office = open_office()
    Office { ann, bob, bea, acme, pens, paper, .. } = office
    hide_from_art(
      edit worlds,
      office,
      () => ask(bob, "2027-03-20", [(pens, 7), (paper, 1)]),
      () => ask(bob, "2027-03-30", [(pens, 30)]),
    )
    try_to_change(office, 1)
    expect act(office.max, "approve", 1).status() == 200
    _ = approved(ann, "2027-03-25", [(pens, 8), (paper, 2)])

    order = order_now(acme)
    _ = ann.get("/waiting?limit=1")
    whole = [(pens, order.int_at("lines.0.cases") * 12), (paper, 10)]
    expect deliver(bea, 1, "A", whole).status() == 201
  })
}

test "a repeated write shows nothing to another caller, or to a manager who has moved" {
  with_server(() => {
    Office { ann, meg, bob, max, pens, .. } = open_office()
    submitted = [ann, bob].map(
      person => ask(person.with_header("idempotency-key", "k"), "2027-03-25", [(pens, 3)])
    )
    expect submitted.map(reply => reply.text_at("requester")) == ["ann", "bob"]

    retrying = meg.with_header("idempotency-key", "k")
    expect act(retrying, "approve", 1).text_at("requester") == "ann"
    expect act(retrying, "approve", 1).text_at("requester") == "ann"
    expect act(max.with_header("idempotency-key", "k"), "approve", 1).status() == 404

    meg_id = meg.get("/me").int_at("id")
    expect admin().patch("/accounts/{meg_id}", `{"department_id":2}`).status() == 200
    repeated = act(retrying, "approve", 1)
    expect repeated.text_at("code") == "already_done" and not repeated.contains("Pens")
  })
}
