# Notes

## Open questions about the spec
- May one of two old near copies be given another spelling, as `pens` to `PENS` beside `Pens`? It's
  "another spelling of its own name", but also the other's name. For now rule 17 wins, and it gets 409.

## What must always hold
1. Every order is for whole cases and meets the supplier's minimum, and each of its units is either
   somebody's or marked as surplus.
2. My approved request is never held for pooling past its last safe ordering day.
3. When a delivery is short, nobody gets a unit while someone who needs it sooner goes without.
4. Nothing is ordered for me without approval, nothing is ordered twice, and nothing that I asked
   for is forgotten.
5. My department pays once, for what it was handed, and the charges add up to what was delivered.
6. Other departments can't see or decide my requests, or see my department's charges, and nobody
   approves their own.
7. My department pays once for a delivery note, whatever capitals it's typed in or spaces are around
   it.
8. Once I've canceled a request, nothing more is ever ordered for it.
9. No order is placed with an extra case of a discontinued item while its supplier has an available
   one.
10. No approved request waits in the pool, or is ordered for, while its item is in stock.
11. Every unit that enters stock is still there, or was handed out once, or was written off once,
    even when calls come at once.
12. Stock's value, its charges to departments and its write-offs add up, to the cent, to the cost of
    all that entered stock.
13. Changing my date never changes what I asked for, who approved it, or what my department has
    already been charged.
14. A change of date that's refused changes nothing.
15. Other people's steady work never keeps my approved request from being ordered on its last safe
    day.
16. A call with a field or a filter that its route doesn't take is refused, and changes nothing.
17. No department, supplier or supplier's item is given a name that differs from another's only in
    the case of A to Z, or in the spaces around it.

## Other rules
- Days are calendar days in UTC. A need-by date can't be in the past, but may be too soon to meet.
- An order is placed as its last safe day begins, or when the service next starts if it was down.
- What's approved on or after its last safe day is ordered at once, so each such approval can cause
  an order of the supplier's minimum. So can a longer lead time, closing an order to reorder, or
  giving an approved request an earlier date.
- A supplier's other items keep waiting, unless the order is under the minimum. They then join it,
  soonest needed first. Of two items that are needed as soon, the one that was in the catalog first
  joins.
- If it's still under, it gets extra cases of whichever of its available items costs least to add. A
  tie goes to the one that joined first, and items that join together do so in the catalog's order.
- If none of its items is available, the extra cases are of whichever of the supplier's available
  items costs least to add, or the first in the catalog of those that tie. That item gets a line of
  its own, all surplus. What's available is judged when the order is placed.
- Nobody is asked before a minimum is made up, so a small request can cause an order of all of it.
- Surplus becomes stock when its delivery is recorded. `surplus` in `/charges` is the cost of what was
  delivered in the period, whatever became of it. `from_stock` and `written_off` are the value that
  left stock in the period, and departments' totals include the first.
- Stock fills approved requests' unordered units at once: on approval, when a delivery leaves surplus,
  and when closing an order returns units to the pool. The earliest need-by date goes first. A request
  takes what there is, which counts as received, and the rest stays in the pool.
- Units on order take no stock, however soon they're needed. A discontinued item's stock is used too.
- Stock leaves in the order that its deliveries were recorded, at the price of the order that it came
  on. Each unit keeps its place in that order line's running total, which is rounded down to the cent.
- Filling makes a hand-out for each request, item and delivery drawn on. It has that delivery's and
  order's ids, and its `received_on` is the day that it left stock.
- A write-off takes units in the same order and at the same price as a request would. It's charged to
  no department, and can't be undone.
- Stock has no part in choosing the item that makes up a minimum, so extra cases may add to it.
- The service sends nothing to suppliers. A buyer reads the open orders each day and passes them on,
  so a supplier's lead time should allow for that.
- A short delivery serves only the requests whose units are in its own order.
- Of two requests with the same need-by date, the one that was submitted first is served first.
- Cases are numbered in the order that they're handed out, so the first to arrive is case 1. A change
  of date rearranges the units that are still to come, but not those that came or a closed order's.
  A case still lists each request once.
- An order keeps the case sizes and prices of the day it was placed. Money is in one currency.
- Units are charged when they're handed out, to the department that the requester was in when they
  asked.
- Someone who moves to another department still sees their own requests, and their old department's
  managers still see and decide them.
- A delivery counts units, so a case may come broken. More than was ordered is refused. A delivery
  can't be corrected once it's recorded.
- A reference is shown as it was typed. Notes that were recorded twice before rule 7 stay as they
  are, with their charges, and new ones are compared with them.
- A name is shown as it was typed, and a supplier or an item can be renamed to another spelling of its
  own. People's names may repeat.
- Names that were saved as near copies before rule 17 stay, and can be used. A change that leaves such
  a name alone is accepted, but it can't be given another spelling while its near copy has the name.
- A request can be canceled once, while any of it is unordered or on order. That drops what's
  unordered. What's on order stays on the waiting list, is handed out in its turn and is charged, and
  is dropped if its order is closed.
- A request's need-by date can be changed while it's undecided or approved, and any of it is
  unordered or on order. It needs no new approval, even if the approver has since moved or lost their
  role. Otherwise the answer is 409 `nothing_to_change`, even for a date that has passed.
- A date before today is always refused, even if it's the one that an overdue request already has.
- Each delivery goes by the dates as they are when it's recorded, so a request can gain or lose its
  turn in an order that's already placed. Earlier hand-outs stand, and show the new date.
- An item that's no longer available can't be asked for, but earlier requests for it are still
  ordered unless they're canceled.
- The waiting list has approved requests' missing units, and not requests that await a decision.
- Only buyers see a hand-out's `id`, since it counts who was served earlier. Their list is in that
  order, and everyone else's is by delivery, item and request.
- Rule 6 allows what a department can infer from pooling: gaps in the numbers of requests, orders
  and deliveries, an item that's ordered early for someone else, a short delivery that passes it
  over, a cent of rounding that depends on how many units came before its own, and that there was
  stock. A hand-out from stock also shows its delivery, its order and that order's price.
- Admins are trusted to keep rule 6. One can make a token for a manager, and act in their name.
- A change of role, or the end of a token, also applies to calls that are still being sent. It waits
  for writes that have already begun, even those that are waiting for a supplier's turn.
- A query parameter or a body that a route doesn't take gets 400 once the caller is signed in, even if
  the call would otherwise get 404, or 403 for not being a buyer.
- The first admin signs in with ADMIN_TOKEN, and no route can change that account.
- A request has up to 100 items and 100,000 units of each, and a delivery up to 1,000 items. A case
  has up to 100,000 units and costs 0.01 to 1,000,000. A minimum is up to 1,000,000, and a lead time
  up to 730 days.
