# Reviews

## 2027-01-07, after dates could be changed

**No bug found.** All of this was on two copies of the built server, sharing one database. Days were
passed by moving the saved dates back, so a real midnight wasn't tried. Nor was an older build.

- Odd dates, text, prices, counts, ids and page cursors, strangers and other departments, and
  repeated writes, including one by a manager who had moved.
- 2,500 random steps over 25 changes of day, and then 3,000 from 16 callers at once, with both copies
  killed five times. Checks written from the spec compared requests, the waiting list, cases,
  hand-outs, stock, charges and what each person sees. They all agreed, to the cent.
- A server and a database outside UTC, and connections dropped just before a daily review.
- 20,000 requests for one item, stock from 1,000 deliveries, and a delivery of 1,000 items at the
  largest price. No call took 5 s.

### For the owner to decide

Each was seen, and none breaks a stated rule. The lead time is 5 days, and 12 pens cost 30.00.

1. **Should a requester be able to spend a supplier's minimum alone?** The minimum is 3,000.00, and
   Ann's one pen is approved for 60 days ahead. She changes it to 5 days, and an order of 3,000.00 is
   placed at once. She changes it back, and the order stays. A slip of the finger would do the same.
2. **Should a change of date leave a record?** Ann's 8 pens, needed in 30 days, are on one order with
   Bob's 7, needed in 10. She changes hers to today, gets all 7 that come, and changes it back. The
   lists now show 7 handed to someone who needs them in 30 days while Bob waits, and nothing says why.
   The order in 1 likewise looks like the service's own mistake.
3. **May an overdue request be sent the date that it already has?** It gets 400, though the ticket
   accepts that date. This is the open question in NOTES.md.
4. **Should a misspelled filter be refused?** `/charges?form=2030-01-01` answers 200 with the totals
   for all time, which someone could bill again. A misspelled field in a body gets 400.
5. **Is a pool of 250,000 lines for one supplier possible?** "Order now", and a change of date that
   leaves no time to wait, each got 503 after 31 s and changed nothing. The daily review ordered it in
   about a minute, and didn't hold up another supplier's order.

Earlier tickets settled these, but they can still cost someone:

- Two urgent requests for one pen each, approved one after the other, make two orders of the whole
  minimum. The first one's surplus hasn't arrived, so it isn't stock.
- Bob's pens are on a second order and needed today. The first order comes: Ann gets hers 30 days
  early, 5 go into stock, and Bob gets none.
- A canceled request keeps its turn and its date. It took all of a short delivery while Bob waited.
- `DN-1`, and `DN-1` followed by a no-break space, are both charged.
- Two pens become 100 cases to meet a minimum, if their supplier has no available item.
