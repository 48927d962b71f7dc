import keys { KeyChecks }
import server/scenarios { Reply }
import ./helpers { Office, approved, open_office, order_now, test_keys, with_server }

with scenarios
with Keys, KeyChecks = test_keys()

data Listed is Json { items: List<Case> }

fn labels(reply: Reply) -> List<Text> {
  json.decode<Listed>(reply.body).items.map(case => {
    parts = case.contents.map(part => "{part.requester} ({part.department}) {part.units}, ")
    "{case.number}: {parts.join("")}surplus {case.surplus}"
  })
}

test "each case lists its owners and its surplus" {
  with_server(() => {
    Office { ann, bob, bea, acme, pens, paper, .. } = open_office()
    expect bea.patch("/suppliers/{acme}", `{"minimum_order":100}`).status() == 200
    _ = approved(ann, "2027-03-25", [(pens, 20)])
    _ = approved(bob, "2027-03-20", [(pens, 7)])
    order = order_now(acme).int_at("id")

    path = "/orders/{order}/items/{pens}/cases"
    expected: List<Text> = [
      "1: bob (Biology) 7, ann (Art) 5, surplus 0",
      "2: ann (Art) 12, surplus 0",
      "3: ann (Art) 3, surplus 9",
      "4: surplus 12",
    ]

    expect labels(bea.get(path)) == expected
    second = bea.get("{path}?limit=2&after={bea.get("{path}?limit=2").text_at("next")}")
    expect labels(second) == expected[2..] and not second.contains("next")
    expect labels(bea.get("{path}?after=72057594037927936")).is_empty()
    expect bea.get("/orders/{order}/items/{paper}/cases").status() == 404
    expect ann.get(path).status() == 403
  })
}
