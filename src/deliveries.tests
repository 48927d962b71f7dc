import keys { KeyChecks }
import random
import tasks
import server/scenarios
import ./helpers {
  Office, approved, deliver, in_stock, listed, open_office, open_with_seven_ordered, order_now,
  progress, received, set_minimum, test_keys, with_server,
}
import ./model

with scenarios
with Keys, KeyChecks = test_keys()

test "partial deliveries go to the earliest need-by date, and to surplus last" {
  with_server(() => {
    Office { ann, bob, bea, acme, pens, paper, .. } = open_office()
    later = approved(ann, "2027-03-25", [(pens, 8), (paper, 1)])
    sooner = approved(bob, "2027-03-20", [(pens, 7)])
    order = order_now(acme).int_at("id")

    expect deliver(bea, order, "A", [(pens, 10)]).int_at("lines.0.surplus") == 0
    expect received(sooner) == 7 and received(later) == 3 and progress(later) == [0, 5, 0]

    rest = deliver(bea, order, "B", [(pens, 14)])
    expect rest.int_at("lines.0.surplus") == 9 and rest.json_at("lines.0.surplus_charge") == "22.50"
    expect received(later) == 8 and bea.get("/orders/{order}").text_at("status") == "open"

    expect deliver(bea, order, "C", [(paper, 10)]).status() == 201
    expect bea.get("/orders/{order}").text_at("status") == "delivered"
    expect deliver(bea, order, "D", [(paper, 1)]).text_at("code") == "not_open"
    expect bea.get("/orders/{order}/deliveries").text_at("items.2.lines.0.item") == "Paper"
  })
}

test "a delivery that doesn't fit its order is refused whole" {
  with_server(() => {
    Office { ann, meg, bea, acme, pens, paper, .. } = open_office()
    id = approved(ann, "2027-03-25", [(pens, 8)])
    order = order_now(acme).int_at("id")

    expect deliver(meg, order, "A", [(pens, 1)]).status() == 403
    expect deliver(bea, 9, "A", [(pens, 1)]).status() == 404
    expect deliver(bea, order, "A", [(pens, 25)]).text_at("code") == "more_than_ordered"
    expect deliver(bea, order, "A", [(pens, 0)]).status() == 400
    expect deliver(bea, order, "A", [(pens, 1), (pens, 1)]).status() == 400
    expect deliver(bea, order, "A", [(pens, 1), (paper, 1)]).status() == 400
    expect received(id) == 0

    expect deliver(bea, order, "A", [(pens, 1)]).status() == 201
    expect deliver(bea, order, "A", [(pens, 1)]).text_at("code") == "already_recorded"
    expect received(id) == 1
  })
}

test "a delivery with two faults is refused for the one that's checked first" {
  with_server(() => {
    Office { bea, pens, .. } = open_with_seven_ordered()
    twice = [(pens, 1), (pens, 1)]
    expect deliver(bea, 1, "DN-1", [(pens, 5)]).status() == 201

    repeated = deliver(bea, 1, "dn-1", [(pens, 99)])
    expect repeated.status() == 409 and repeated.text_at("code") == "already_recorded"
    expect deliver(bea, 1, "dn-1", twice).status() == 400

    too_many = deliver(bea, 1, "DN-2", [(pens, 8)])
    expect too_many.status() == 409 and too_many.text_at("code") == "more_than_ordered"
    expect deliver(bea, 1, "DN-2", [(pens, 7)]).status() == 201

    late = deliver(bea, 1, "DN-2", twice)
    expect late.status() == 409 and late.text_at("code") == "not_open"
    expect listed(bea, "/hand-outs", ["requester", "units", "charge"])
      == ["ann 5 12.50", "ann 2 5.00"]
    expect in_stock() == ["5 Pens 12.50"]
  })
}

test "a note that's typed again in other capitals, or with spaces around it, is charged once" {
  with_server(() => {
    Office { ann, meg, bea, acme, pens, .. } = open_office()
    set_minimum(acme, 0)
    id = approved(ann, "2027-03-31", [(pens, 24)])
    order = order_now(acme).int_at("id")

    expect deliver(bea, order, "DN-1", [(pens, 5)]).status() == 201
    for reference in ["dn-1", " DN-1 "] {
      again = deliver(bea, order, reference, [(pens, 5)])
      expect again.status() == 409 and again.text_at("code") == "already_recorded"
    }

    expect meg.get("/charges").json_at("departments.0.total") == "12.50"
    expect received(id) == 5 and progress(id) == [0, 19, 0]
  })
}

test "any other difference, or another order, makes another delivery, shown as it was typed" {
  with_server(() => {
    Office { ann, bea, acme, pens, .. } = open_office()
    set_minimum(acme, 0)
    _ = approved(ann, "2027-03-31", [(pens, 24)])
    first = order_now(acme).int_at("id")
    for reference in ["DN-1", "DN 1", "DN-01", " Dn-2 "] {
      reply = deliver(bea, first, reference, [(pens, 1)])
      expect reply.status() == 201 and reply.text_at("reference") == reference
    }

    expect deliver(bea, first, "dn-2", [(pens, 1)]).status() == 409
    expect bea.get("/orders/{first}/deliveries").text_at("items.3.reference") == " Dn-2 "

    _ = approved(ann, "2027-03-31", [(pens, 24)])
    expect deliver(bea, order_now(acme).int_at("id"), "dn-1", [(pens, 1)]).status() == 201
  })
}

// Some of these only look like a margin, or are only capitals outside A to Z, as the Kelvin sign
// is.
const margins: List<Text> = ["", " ", "\t", "\n", "\r", " \r\n\t", "\u{a0}", "\u{c}", "t"]

const notes: List<Text> = [
  "abcdefghijklmnopqrstuvwxyz",
  "ABCDEFGHIJKLMNOPQRSTUVWXYZ",
  "k 1",
  "K 1",
  "K  1",
  "K\t1",
  "K1",
  "\u{212a} 1",
  "é",
  "É",
  "[",
  "\{",
]

test "however a note is spelled, it's charged the first time and never again" {
  set_time_limit(5m)
  var spellings = List<Text>(), rng = random.new(each(0..2))
  for note in notes {
    for margin in margins {
      spellings.append(["{margin}{note}", "{note}{margin}", "{margin}{note}{margin}"])
    }
  }

  rng.shuffle(edit spellings)
  with_server(() => {
    Office { ann, meg, bea, acme, pens, .. } = open_office()
    id = approved(ann, "2027-03-31", [(pens, spellings.size)])
    order = order_now(acme).int_at("id")

    var recorded = List<Text>()
    for reference in spellings {
      reply = deliver(bea, order, reference, [(pens, 1)])
      if recorded.any(earlier => model.is_same_note(reference, earlier)) {
        expect reply.status() == 409 and reply.text_at("code") == "already_recorded"
      } else {
        expect reply.status() == 201 and reply.text_at("reference") == reference
        recorded.push(reference)
      }
    }

    expect received(id) == recorded.size
    expect meg.get("/charges").json_at("departments.0.total")
      == "{Money.units(250 * recorded.size)}"
  })
}

test "of several spellings of a note that are sent at once, one is recorded" {
  with_server(() => {
    Office { ann, bea, acme, pens, .. } = open_office()
    id = approved(ann, "2027-03-31", [(pens, 24)])
    order = order_now(acme).int_at("id")
    replies = tasks.map(["DN-1", "dn-1", " Dn-1\n"], note => deliver(bea, order, note, [(pens, 5)]))
    expect replies.map(reply => reply.status()).sorted() == [201, 409, 409]
    expect replies.all(
      reply => reply.status() == 201 or reply.text_at("code") == "already_recorded"
    )
    expect received(id) == 5
  })
}

test "deliveries that are recorded at once are each shared out once" {
  with_server(() => {
    Office { ann, bob, bea, acme, pens, .. } = open_office()
    later = approved(ann, "2027-03-25", [(pens, 8)])
    sooner = approved(bob, "2027-03-20", [(pens, 7)])
    order = order_now(acme).int_at("id")
    statuses = tasks.map(["A", "A", "B"], note => deliver(bea, order, note, [(pens, 5)]).status())
    expect statuses.sorted() == [201, 201, 409]
    expect received(sooner) == 7 and received(later) == 3
  })
}

test "a delivery that's sent again after any fault is counted once" {
  set_time_limit(5m)
  with_server(() => {
    Office { ann, bea, acme, pens, .. } = open_office()
    id = approved(ann, "2027-03-25", [(pens, 12)])
    order = order_now(acme).int_at("id")
    retrying = bea.with_header("idempotency-key", "k")
    _ = simulate(() => deliver(retrying, order, "A", [(pens, 5)]))
    expect deliver(retrying, order, "A", [(pens, 5)]).status() == 201
    expect received(id) == 5
  })
}
