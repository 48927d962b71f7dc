import keys { KeyChecks }
import server/scenarios { TestClient, day, move_clock }
import ./helpers {
  Listed, Office, admin, approved, ask, deliver, open_office, open_with_five_in_stock, order_now,
  test_keys, with_server, write_off,
}

with scenarios
with Keys, KeyChecks = test_keys()

fn hand_outs(person: TestClient, query: Str) -> List<Text> {
  json.decode<Listed<HandOut>>(person.get("/hand-outs{query}").body).items
    .map(each => "{each.requester}: {each.units} {each.item} for {each.charge}")
}

fn charges(person: TestClient, query: Str) -> (List<(Text, Money)>, Money?) {
  shown = json.decode<Charges>(person.get("/charges{query}").body)
  (shown.departments.map(each => (each.department, each.total)), shown.surplus)
}

// Bob's 7 pens and 3 of Ann's come on the 1st, and her other 5 and the surplus on the 2nd.
fn deliver_in_two_days(office: Office) {
  _ = approved(office.ann, "2027-03-25", [(office.pens, 8)])
  _ = approved(office.bob, "2027-03-20", [(office.pens, 7)])
  order = order_now(office.acme).int_at("id")
  expect deliver(office.bea, order, "A", [(office.pens, 10)]).status() == 201
  move_clock(day)
  expect deliver(office.bea, order, "B", [(office.pens, 14)]).status() == 201
}

test "a hand-out list traces a delivery to the people who asked" {
  with_server(() => {
    office = open_office()
    deliver_in_two_days(office)
    expect hand_outs(office.bea, "?delivery_id=1")
      == ["bob: 7 Pens for 17.50", "ann: 3 Pens for 7.50"]
    expect hand_outs(office.bea, "?department_id=2") == ["bob: 7 Pens for 17.50"]
    expect hand_outs(office.bea, "?request_id=1&from=2027-03-02") == ["ann: 5 Pens for 12.50"]
    expect hand_outs(office.meg, "") == ["ann: 3 Pens for 7.50", "ann: 5 Pens for 12.50"]
    expect hand_outs(office.bob, "?department_id=1").is_empty()
  })
}

test "departments are charged as units arrive, and not for surplus" {
  with_server(() => {
    office = open_office()
    deliver_in_two_days(office)
    expect charges(office.bea, "") == ([("Art", 20), ("Biology", 17.50)], 22.50)
    expect charges(office.bea, "?to=2027-03-01") == ([("Art", 7.50), ("Biology", 17.50)], 0)
    expect charges(office.bea, "?from=2027-03-02&to=2027-03-02") == ([("Art", 12.50)], 22.50)
    expect charges(office.meg, "") == ([("Art", 20)], none)
    expect office.ann.get("/charges").status() == 403

    // A charge stays with the department that approved it.
    ann_id = office.ann.get("/me").int_at("id")
    expect admin().patch("/accounts/{ann_id}", `{"department_id":2}`).status() == 200
    expect charges(office.max, "") == ([("Biology", 17.50)], none)
  })
}

fn left_stock(person: TestClient, query: Str) -> (Money?, Money?) {
  shown = json.decode<Charges>(person.get("/charges{query}").body)
  (shown.from_stock, shown.written_off)
}

test "a department is charged for what it takes from stock, and only buyers see stock's totals" {
  with_server(() => {
    Office { bob, max, bea, pens, .. } = open_with_five_in_stock()
    _ = approved(bob, "2027-03-03", [(pens, 3)])
    expect charges(bea, "") == ([("Art", 17.50), ("Biology", 7.50)], 12.50)
    expect left_stock(bea, "") == (7.50, 0) and left_stock(admin(), "") == (7.50, 0)
    expect charges(max, "") == ([("Biology", 7.50)], none) and left_stock(max, "") == (none, none)
  })
}

test "what's written off is charged to no department, and fills no request" {
  with_server(() => {
    Office { bob, bea, pens, .. } = open_with_five_in_stock()
    expect write_off(bea, pens, 2, "Dried out").json_at("value") == "5.00"
    _ = approved(bob, "2027-03-31", [(pens, 4)])
    expect hand_outs(bob, "") == ["bob: 3 Pens for 7.50"]
    expect bob.get("/waiting").int_at("items.0.units") == 1
    expect charges(bea, "") == ([("Art", 17.50), ("Biology", 7.50)], 12.50)
    expect left_stock(bea, "") == (7.50, 5)
  })
}

test "stock counts on the day that it leaves, so a past day's figures don't change" {
  with_server(() => {
    Office { bob, bea, pens, .. } = open_with_five_in_stock()
    move_clock(day)
    _ = approved(bob, "2027-03-31", [(pens, 3)])
    move_clock(day)
    expect write_off(bea, pens, 1).status() == 201

    [first, second, third] =
      [1, 2, 3].map(n => "?from=2027-03-0{n}&to=2027-03-0{n}") else panic("there are three")
    expect charges(bea, first) == ([("Art", 17.50)], 12.50) and left_stock(bea, first) == (0, 0)
    expect charges(bea, second) == ([("Biology", 7.50)], 0) and left_stock(bea, second) == (7.50, 0)
    expect charges(bea, third) == ([], 0) and left_stock(bea, third) == (0, 2.50)
    expect hand_outs(bob, first).is_empty() and hand_outs(bob, second) == ["bob: 3 Pens for 7.50"]
  })
}

test "the waiting list has what's approved and hasn't come, soonest first" {
  with_server(() => {
    Office { ann, bob, bea, pens, paper, .. } = open_office()
    pooled = approved(ann, "2027-03-25", [(pens, 8)])
    rushed = approved(bob, "2027-03-03", [(paper, 7)])
    _ = ask(ann, "2027-03-02", [(pens, 1)])
    expect deliver(bea, 1, "A", [(paper, 4)]).status() == 201

    first = bea.get("/waiting?limit=1")
    expect first.int_at("items.0.request_id") == rushed and first.int_at("items.0.units") == 3
    expect first.text_at("items.0.expected_on") == "2027-03-06"
    expect first.json_at("items.0.is_late") == "true"

    rest = bea.get("/waiting?after={first.text_at("next")}")
    expect rest.int_at("items.size") == 1 and rest.int_at("items.0.request_id") == pooled
    expect rest.text_at("items.0.order_by") == "2027-03-20"
    expect rest.json_at("items.0.is_late") == "false"

    expect deliver(bea, 1, "B", [(paper, 3)]).status() == 201
    expect bob.get("/waiting").int_at("items.size") == 0
    expect ann.get("/waiting").int_at("items.size") == 1
  })
}
