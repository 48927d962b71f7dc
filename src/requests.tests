import keys { KeyChecks }
import server/scenarios
import ./helpers { Office, add_person, admin, ask, open_office, test_keys, with_server }

with scenarios
with Keys, KeyChecks = test_keys()

test "a request is seen by its requester, their manager and the buyers" {
  with_server(() => {
    office = open_office()
    asked = ask(office.ann, "2027-03-20", [(office.pens, 3), (office.paper, 1)])
    expect asked.status() == 201 and asked.text_at("status") == "submitted"
    expect asked.text_at("requester") == "ann" and asked.text_at("lines.1.item") == "Paper"

    path = "/requests/{asked.int_at("id")}"
    for person in [office.ann, office.meg, office.bea] {
      expect person.get(path).int_at("lines.0.quantity") == 3
      expect person.get("/requests?status=submitted").int_at("items.0.lines.size") == 2
      expect person.get("/requests?status=approved").int_at("items.size") == 0
    }

    for person in [add_person("amy", "staff", 1), office.bob, office.max] {
      expect person.get(path).status() == 404
      expect person.get("/requests").int_at("items.size") == 0
    }
  })
}

test "a request needs a department, a date that hasn't passed and items that can be had" {
  with_server(() => {
    Office { ann, bea, pens, paper, .. } = open_office()
    expect ask(bea, "2027-03-20", [(pens, 1)]).status() == 403
    expect ask(ann, "2027-02-28", [(pens, 1)]).status() == 400

    expect admin().patch("/items/{paper}", `{"is_available":false}`).status() == 200
    refused: List<List<(Int, Int)>> = [
      [],
      [(pens, 0)],
      [(pens, 100_001)],
      [(pens, 1), (pens, 2)],
      [(99, 1)],
      [(paper, 1)],
    ]
    for lines in refused { expect ask(ann, "2027-03-20", lines).status() == 400 }

    expect ask(ann, "2027-03-01", [(pens, 100_000)]).status() == 201
    expect ann.get("/requests").int_at("items.size") == 1
  })
}

test "a retry doesn't submit twice, even if a reply is lost" {
  with_server(() => {
    office = open_office()
    ann = office.ann.with_header("idempotency-key", "k")
    _ = simulate(only: [:lost_reply], () => ask(ann, "2027-03-20", [(office.pens, 3)]))
    expect ask(ann, "2027-03-20", [(office.pens, 3)]).status() == 201
    expect ann.get("/requests").int_at("items.size") == 1
  })
}
