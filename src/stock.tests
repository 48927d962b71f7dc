import keys { KeyChecks }
import server/scenarios
import ./helpers {
  Office, add_item, add_supplier, approved, deliver, in_stock, listed, open_with_five_in_stock,
  open_with_seven_ordered, order_now, test_keys, with_server,
}

with scenarios
with Keys, KeyChecks = test_keys()

test "surplus becomes stock as it arrives" {
  with_server(() => {
    Office { bea, pens, .. } = open_with_seven_ordered()
    expect deliver(bea, 1, "A", [(pens, 6)]).status() == 201 and in_stock().is_empty()
    expect deliver(bea, 1, "B", [(pens, 3)]).status() == 201 and in_stock() == ["2 Pens 5.00"]
    expect deliver(bea, 1, "C", [(pens, 3)]).status() == 201 and in_stock() == ["5 Pens 12.50"]
  })
}

test "buyers see the stock in the catalog's order, or one supplier's" {
  with_server(() => {
    Office { ann, meg, bea, acme, paper, .. } = open_with_five_in_stock()
    bolt = add_supplier("Bolt", 1, 0)
    nails = add_item(bolt, "Nails", 100, 5)
    _ = approved(ann, "2027-03-31", [(nails, 1), (paper, 1)])
    expect deliver(bea, order_now(bolt).int_at("id"), "A", [(nails, 100)]).status() == 201
    expect deliver(bea, order_now(acme).int_at("id"), "A", [(paper, 10)]).status() == 201

    expect in_stock() == ["5 Pens 12.50", "9 Paper 45.00", "99 Nails 4.95"]
    expect listed(bea, "/stock?supplier_id={bolt}", ["item_id", "supplier_id"])
      == ["{nails} {bolt}"]
    expect ann.get("/stock").status() == 403 and meg.get("/stock").status() == 403
  })
}
