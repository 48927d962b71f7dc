import keys { KeyChecks }
import tasks
import server/scenarios
import ./helpers {
  Office, act, add_person, admin, approved, ask, close_order, deliver, open_office, order_now,
  progress, received, reschedule, set_minimum, test_keys, with_server,
}

with scenarios
with Keys, KeyChecks = test_keys()

test "a request is decided once, by its own department's manager" {
  with_server(() => {
    Office { ann, meg, max, bea, pens, .. } = open_office()
    id = ask(ann, "2027-03-20", [(pens, 3)]).int_at("id")
    for action in ["approve", "reject"] {
      expect [ann, bea, max].map(person => act(person, action, id).status()) == [403, 403, 404]
    }

    decided = act(meg, "approve", id)
    expect decided.text_at("status") == "approved" and decided.int_at("lines.0.unordered") == 3
    expect decided.int_at("decided_by") == meg.get("/me").int_at("id")
    expect act(meg, "approve", id).status() == 409 and act(meg, "reject", id).status() == 409
  })
}

test "a manager's own request needs someone else" {
  with_server(() => {
    Office { meg, pens, .. } = open_office()
    id = ask(meg, "2027-03-20", [(pens, 3)]).int_at("id")
    expect act(meg, "approve", id).status() == 403
    expect act(admin(), "approve", id).status() == 200
  })
}

test "an admin's own request needs someone else too" {
  with_server(() => {
    Office { meg, pens, .. } = open_office()
    ada = add_person("ada", "admin", 1)
    id = ask(ada, "2027-03-20", [(pens, 3)]).int_at("id")
    expect act(ada, "approve", id).status() == 403
    expect act(meg, "approve", id).status() == 200
  })
}

test "rejecting or canceling drops the units for good" {
  with_server(() => {
    Office { ann, meg, bob, pens, .. } = open_office()
    ids = [3, 4, 5].map(units => ask(ann, "2027-03-20", [(pens, units)]).int_at("id"))
    expect act(bob, "cancel", ids[0]).status() == 404
    expect act(ann, "cancel", ids[0]).int_at("lines.0.dropped") == 3
    expect act(meg, "reject", ids[1]).int_at("lines.0.dropped") == 4
    expect act(meg, "approve", ids[2]).status() == 200
    expect act(meg, "cancel", ids[2]).int_at("lines.0.dropped") == 5

    for id in ids {
      expect act(meg, "approve", id).status() == 409 and act(ann, "cancel", id).status() == 409
    }

    expect ann.get("/requests/{ids[1]}").text_at("status") == "rejected"
  })
}

test "a request that's all on order can be canceled, and then isn't bought again" {
  with_server(() => {
    Office { ann, bea, acme, pens, .. } = open_office()
    set_minimum(acme, 0)
    id = approved(ann, "2027-03-31", [(pens, 7)])
    order = order_now(acme).int_at("id")

    canceled = act(ann, "cancel", id)
    expect canceled.status() == 200 and canceled.text_at("status") == "canceled"
    expect progress(id) == [0, 7, 0] and ann.get("/waiting").int_at("items.0.units") == 7
    again = act(ann, "cancel", id)
    expect again.status() == 409 and again.text_at("code") == "nothing_to_cancel"
    expect again.text_at("error") == "It has already been canceled."

    expect deliver(bea, order, "A", [(pens, 4)]).status() == 201
    expect ann.get("/hand-outs").json_at("items.0.charge") == "10.00"
    expect close_order(bea, order, reorder: true).status() == 200
    expect received(id) == 4 and progress(id) == [0, 0, 3]
    expect bea.get("/waiting").int_at("items.size") == 0 and order_now(acme).status() == 409
  })
}

test "a request that has all come can't be canceled" {
  with_server(() => {
    Office { ann, bea, acme, pens, .. } = open_office()
    set_minimum(acme, 0)
    id = approved(ann, "2027-03-31", [(pens, 7)])
    expect deliver(bea, order_now(acme).int_at("id"), "A", [(pens, 7)]).status() == 201

    refused = act(ann, "cancel", id)
    expect refused.status() == 409 and refused.text_at("code") == "nothing_to_cancel"
    expect refused.text_at("error") == "None of it is waiting to be ordered or is on order."
    expect ann.get("/requests/{id}").text_at("status") == "approved"
  })
}

test "of an approval and a rejection at once, only one counts" {
  with_server(() => {
    Office { ann, meg, pens, .. } = open_office()
    id = ask(ann, "2027-03-20", [(pens, 3)]).int_at("id")
    statuses = tasks.map(["approve", "reject"], action => act(meg, action, id).status())
    expect statuses.sorted() == [200, 409]
    expect ann.get("/requests/{id}").int_at("lines.0.unordered")
      == if statuses[0] == 200 { 3 } else { 0 }
  })
}

test "a rejected request can't be canceled or given a new date" {
  with_server(() => {
    Office { ann, meg, pens, .. } = open_office()
    id = ask(ann, "2027-03-31", [(pens, 7)]).int_at("id")
    expect act(meg, "reject", id).status() == 200

    canceled = act(ann, "cancel", id)
    expect canceled.status() == 409 and canceled.text_at("code") == "nothing_to_cancel"
    expect canceled.text_at("error") == "None of it is waiting to be ordered or is on order."

    moved = reschedule(ann, id, "2027-03-30")
    expect moved.status() == 409 and moved.text_at("code") == "nothing_to_change"
    expect moved.text_at("error") == "It has been rejected or canceled."
  })
}
