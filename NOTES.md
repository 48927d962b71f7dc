# Notes

## What must always hold
1. Every order is for whole cases and meets the supplier's minimum, and each of its units is either
   somebody's or marked as surplus.
2. My approved request is never held past its last safe ordering day, whether for pooling or by other
   people's steady work.
3. When a delivery is short, nobody gets a unit while someone who needs it sooner goes without.
4. Nothing is ordered for me without approval, or once I've canceled. Nothing is ordered twice, and
   nothing that I asked for is forgotten.
5. My department pays once for what it was handed, whatever capitals the delivery note is typed in or
   spaces are around it, and the charges add up to what was delivered.
6. Other departments can't see or decide my requests, or see my department's charges, and nobody
   approves their own.
7. No order is placed with an extra case of a discontinued item while its supplier has an available
   one.
8. No approved request waits in the pool, or is ordered for, while its item is in stock.
9. Every unit that enters stock is still there, or was handed out once, or was written off once, even
   when calls come at once. Stock's value, its charges to departments and its write-offs add up, to
   the cent, to the cost of all that entered it.
10. Changing my date never changes what I asked for, who approved it, or what my department has
    already been charged, and a change that's refused changes nothing.
11. A call with a field or a filter that its route doesn't take is refused, and changes nothing.
12. No department, supplier or supplier's item is given a name that differs from another's only in
    the case of A to Z, or in the spaces around it.

## Other rules

### Requests
- Days are calendar days in UTC. A need-by date may be too soon to meet, but one before today gets
  400, even if it's the date that an overdue request already has.
- A request can be canceled once, while any of it is unordered or on order. That drops what's
  unordered. What's on order stays on the waiting list, is handed out in its turn and is charged, and
  is dropped if its order is closed.
- A date that can no longer be changed gets 409 `nothing_to_change`, whatever the new one is. A change
  is accepted even if the approver has since moved or lost their role.
- An item that's no longer available can't be asked for, but earlier requests for it are still
  ordered or filled from stock.
- The waiting list has approved requests' missing units, and not requests that await a decision.

### Orders
- An order is placed as its last safe day begins, or when the service next starts if it was down.
- Nobody is asked before a minimum is made up. So each small request that has to be ordered at once
  can cause an order of all of it.
- Items that are needed equally soon join an order in the catalog's order. Of an order's items that
  cost the same to add extra cases of, the one that joined first gets them.
- Of other items that cost the same to add, the first in the catalog gets them, on a line of its own
  that's all surplus. What's available is judged when the order is placed.
- The service sends nothing to suppliers. A buyer reads the open orders each day and passes them on,
  so a supplier's lead time should allow for that.

### Deliveries and charges
- A delivery counts units, so a case may come broken. More than was ordered is refused. A delivery
  can't be corrected once it's recorded.
- Each delivery goes by the dates as they are when it's recorded, and earlier hand-outs show a
  request's new date. In the list of cases, a change of date rearranges the units that are still to
  come, but not those that came or a closed order's.
- Units are charged when they're handed out, to the department that the requester was in when they
  asked. Money is in one currency.
- `surplus` in `/charges` is the cost of what was delivered in the period, whatever became of it.
  `from_stock` and `written_off` are the value that left stock in the period, and departments' totals
  include the first.
- A buyer's list of hand-outs is in the order that they were made, and everyone else's is by delivery,
  item and request.

### Stock
- What a request takes from stock counts as received, and the rest stays in the pool. Units on order
  take no stock, however soon they're needed.
- Filling makes a hand-out for each request, item and delivery drawn on. It has that delivery's and
  order's ids, and its `received_on` is the day that it left stock.
- A write-off takes units in the same order and at the same price as a request would. It's charged to
  no department, and can't be undone.

### Names and references
- A name or a reference is shown as it was typed. People's names may repeat.
- A supplier or an item can be renamed to another spelling of its own, unless an old near copy has
  that name too. So `pens` to `PENS` beside an old `Pens` gets 409. A change that leaves such a name
  alone is accepted.
- A new delivery note is also compared with those that an older build recorded twice, which keep
  their charges.

### Access
- Someone who moves to another department still sees their own requests, and their old department's
  managers still see and decide them.
- Rule 6 allows what a department can infer from pooling: gaps in the numbers of requests, orders
  and deliveries, an item that's ordered early for someone else, a short delivery that passes it
  over, a cent of rounding that depends on how many units came before its own, and that there was
  stock. A hand-out from stock also shows its delivery, its order and that order's price.
- Admins are trusted to keep rule 6. One can make a token for a manager, and act in their name.
- A change of role, or the end of a token, also applies to calls that are still being sent. It waits
  for writes that have already begun, even those that are waiting behind a large order.
- A query parameter or a body that a route doesn't take gets 400 once the caller is signed in, even if
  the call would otherwise get 404, or 403 for not being a buyer. An admin's route gives others 403
  first.
- The first admin signs in with ADMIN_TOKEN, and no route can change that account.

### Sizes
- A request has up to 100 items and 100,000 units of each, and a delivery up to 1,000 items. A case
  has up to 100,000 units and costs 0.01 to 1,000,000. A minimum is up to 1,000,000, and a lead time
  up to 730 days.
