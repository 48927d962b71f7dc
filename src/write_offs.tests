import keys { KeyChecks }
import server/scenarios
import ./helpers {
  Office, admin, approved, deliver, in_stock, listed, open_with_five_in_stock,
  open_with_seven_ordered, order_now, test_keys, with_server,
}

with scenarios
with Keys, KeyChecks = test_keys()

fn written_off(query: Str) -> List<Text> {
  listed(admin(), "/write-offs{query}", ["units", "item", "value", "reason"])
}

test "a write-off says what left stock, and who wrote it off" {
  with_server(() => {
    Office { bea, pens, paper, .. } = open_with_five_in_stock()
    reply = helpers.write_off(bea, pens, 2, "Dried out")
    expect reply.status() == 201
    expect json.decode<WriteOff>(reply.body) == WriteOff {
      id: 1,
      item_id: pens,
      item: "Pens",
      units: 2,
      value: 5,
      reason: "Dried out",
      written_off_by: bea.get("/me").int_at("id"),
      written_off_on: time.date(Clock.now()),
    }

    expect in_stock() == ["3 Pens 7.50"]
    expect helpers.write_off(admin(), pens, 3).status() == 201 and in_stock().is_empty()
    expect written_off("?item_id={pens}") == ["2 Pens 5.00 Dried out", "3 Pens 7.50 Lost"]
    expect written_off("?item_id={paper}").is_empty()
  })
}

test "a write-off that's refused changes nothing" {
  with_server(() => {
    Office { ann, meg, bea, pens, paper, .. } = open_with_five_in_stock()
    for (item, units) in [(pens, 6), (pens, Int.max_value()), (paper, 1)] {
      refused = helpers.write_off(bea, item, units)
      expect refused.status() == 409 and refused.text_at("code") == "more_than_in_stock"
    }

    for (item, units) in [(pens, 0), (pens, -1), (99, 1)] {
      expect helpers.write_off(bea, item, units).status() == 400
    }

    for reason in ["", " \t", "é".repeat(101), "a\u{0}"] {
      expect helpers.write_off(bea, pens, 1, reason).status() == 400
    }

    for person in [ann, meg] {
      expect helpers.write_off(person, pens, 1).status() == 403
      expect person.get("/write-offs").status() == 403
    }

    expect in_stock() == ["5 Pens 12.50"] and written_off("").is_empty()
    expect helpers.write_off(bea, pens, 1, "é".repeat(100)).status() == 201
  })
}

test "a write-off takes the oldest delivery's units first, at their own order's price" {
  with_server(() => {
    Office { ann, bea, acme, pens, .. } = open_with_seven_ordered()
    expect bea.patch("/items/{pens}", `{"case_price":10}`).status() == 200
    _ = approved(ann, "2027-03-31", [(pens, 10)])
    expect deliver(bea, order_now(acme).int_at("id"), "A", [(pens, 12)]).status() == 201
    expect deliver(bea, 1, "A", [(pens, 12)]).status() == 201

    expect [1, 2, 4].map(units => helpers.write_off(bea, pens, units).json_at("value"))
      == ["0.83", "3.34", "10.00"]
  })
}

test "a write-off that's sent again after any fault is counted once" {
  set_time_limit(5m)
  with_server(() => {
    Office { bea, pens, .. } = open_with_five_in_stock()
    retrying = bea.with_header("idempotency-key", "k")
    _ = simulate(() => helpers.write_off(retrying, pens, 2))
    expect helpers.write_off(retrying, pens, 2).status() == 201
    expect written_off("") == ["2 Pens 5.00 Lost"] and in_stock() == ["3 Pens 7.50"]
  })
}
