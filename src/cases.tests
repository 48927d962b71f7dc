import keys { KeyChecks }
import server/scenarios { Reply }
import ./helpers {
  Listed, Office, admin, approved, close_order, deliver, listed, open_office, order_now, reschedule,
  set_minimum, test_keys, with_server,
}

with scenarios
with Keys, KeyChecks = test_keys()

fn labels(reply: Reply) -> List<Text> {
  json.decode<Listed<Case>>(reply.body).items.map(case => {
    parts = case.contents.map(part => "{part.requester} ({part.department}) {part.units}, ")
    "{case.number}: {parts.join("")}surplus {case.surplus}"
  })
}

test "each case lists its owners and its surplus" {
  with_server(() => {
    Office { ann, bob, bea, acme, pens, paper, .. } = open_office()
    expect bea.patch("/suppliers/{acme}", `{"minimum_order":100}`).status() == 200
    _ = approved(ann, "2027-03-25", [(pens, 20)])
    _ = approved(bob, "2027-03-20", [(pens, 7)])
    order = order_now(acme).int_at("id")

    path = "/orders/{order}/items/{pens}/cases"
    expected: List<Text> = [
      "1: bob (Biology) 7, ann (Art) 5, surplus 0",
      "2: ann (Art) 12, surplus 0",
      "3: ann (Art) 3, surplus 9",
      "4: surplus 12",
    ]

    expect labels(bea.get(path)) == expected
    second = bea.get("{path}?limit=2&after={bea.get("{path}?limit=2").text_at("next")}")
    expect labels(second) == expected[2..] and not second.contains("next")
    expect labels(bea.get("{path}?after=72057594037927936")).is_empty()
    expect bea.get("/orders/{order}/items/{paper}/cases").status() == 404
    expect ann.get(path).status() == 403
  })
}

// Order 1 has Ann's 14 pens, which are request 1, and then Bob's 7.
fn open_with_shared_order() -> Office {
  office = open_office()
  _ = approved(office.ann, "2027-03-20", [(office.pens, 14)])
  _ = approved(office.bob, "2027-03-25", [(office.pens, 7)])
  expect order_now(office.acme).int_at("id") == 1
  office
}

fn cases(query: Str = "") -> List<Text> { labels(admin().get("/orders/1/items/1/cases?{query}")) }

const ann_first: List<Text> = [
  "1: ann (Art) 12, surplus 0",
  "2: ann (Art) 2, bob (Biology) 7, surplus 3",
]

const bob_first: List<Text> = [
  "1: bob (Biology) 7, ann (Art) 5, surplus 0",
  "2: ann (Art) 9, surplus 3",
]

test "a new date changes who is in the first case, and who is handed it" {
  with_server(() => {
    Office { ann, bob, bea, pens, .. } = open_with_shared_order()
    expect cases() == ann_first
    expect reschedule(bob, 2, "2027-03-20").status() == 200 and cases() == ann_first
    expect reschedule(ann, 1, "2027-03-21").status() == 200 and cases() == bob_first

    expect deliver(bea, 1, "A", [(pens, 12)]).status() == 201 and cases() == bob_first
    expect listed(bea, "/hand-outs", ["requester", "units"]) == ["bob 7", "ann 5"]
  })
}

test "units that have come keep their cases, and a case lists a request once" {
  with_server(() => {
    Office { ann, bob, bea, pens, .. } = open_with_shared_order()
    expect deliver(bea, 1, "A", [(pens, 3)]).status() == 201
    expect reschedule(bob, 2, "2027-03-10").status() == 200
    expect cases() == ["1: ann (Art) 5, bob (Biology) 7, surplus 0", "2: ann (Art) 9, surplus 3"]

    expect deliver(bea, 1, "B", [(pens, 4)]).status() == 201
    expect reschedule(ann, 1, "2027-03-09").status() == 200
    expected: List<Text> = [
      "1: ann (Art) 8, bob (Biology) 4, surplus 0",
      "2: ann (Art) 6, bob (Biology) 3, surplus 3",
    ]

    expect cases() == expected and cases("after=1") == expected[1..]
    expect deliver(bea, 1, "C", [(pens, 17)]).status() == 201 and cases() == expected
    expect listed(bea, "/hand-outs", ["requester", "units"])
      == ["ann 3", "bob 4", "ann 11", "bob 3"]
  })
}

test "a closed order's cases stay as they were when it was closed" {
  with_server(() => {
    Office { ann, bob, bea, .. } = open_with_shared_order()
    is_moved = each(false, true)
    if is_moved { expect reschedule(bob, 2, "2027-03-15").status() == 200 }
    expect close_order(bea, 1, reorder: true).status() == 200

    for (person, id, date) in [
      (bob, 2, "2027-03-10"),
      (ann, 1, "2027-03-09"),
      (bob, 2, "2027-03-08"),
    ] {
      expect reschedule(person, id, date).status() == 200
      expect cases() == if is_moved { bob_first } else { ann_first }
    }
  })
}

test "a new date rearranges what was ordered again, and not the order that was closed" {
  with_server(() => {
    Office { bob, bea, acme, pens, .. } = open_with_shared_order()
    set_minimum(acme, 0)
    expect deliver(bea, 1, "A", [(pens, 3)]).status() == 201
    expect close_order(bea, 1, reorder: true).status() == 200
    expect order_now(acme).int_at("id") == 2
    path = "/orders/2/items/{pens}/cases"
    expect labels(bea.get(path))
      == ["1: ann (Art) 11, bob (Biology) 1, surplus 0", "2: bob (Biology) 6, surplus 6"]

    expect reschedule(bob, 2, "2027-03-11").status() == 200
    expected: List<Text> = [
      "1: bob (Biology) 7, ann (Art) 5, surplus 0",
      "2: ann (Art) 6, surplus 6",
    ]

    expect labels(bea.get(path)) == expected and cases() == ann_first
    expect deliver(bea, 2, "B", [(pens, 8)]).int_at("id") == 2
    expect listed(bea, "/hand-outs?delivery_id=2", ["requester", "units", "charge"])
      == ["bob 7 17.50", "ann 1 2.50"]

    (first, second) = (bea.get("{path}?limit=1"), bea.get("{path}?limit=1&after=1"))
    expect labels(first) == expected[..1] and first.json_at("next") == `"1"`
    expect labels(second) == expected[1..] and not second.contains("next")
    expect labels(bea.get("{path}?after=2")).is_empty()
    for query in ["limit=0", "limit=101", "after=-1"] {
      expect bea.get("{path}?{query}").status() == 400
    }
  })
}
