# Reviews

## 2027-01-07, a second look

**One bug found.** This tried what the review below didn't, on the built server. Except for the
midnight, a day was passed by moving the saved dates and review times back.

### Bug: one write a second keeps a large pool from being ordered on its last safe day

**Input.** A supplier has a lead time of 5 days, no minimum, and 200 items at 30.00 for a case of 12.
Ann has 4,000 approved requests, each for 1 to 9 units of 5 random items, all needed in 6 days. That's
20,000 lines, which README.md says are ordered in 4 s. Bob, who is staff, has an approved request for
one unit of one of those items. The next day begins. Once a second, Bob sends `PATCH /requests/:id`
with a date 41 or 42 days ahead, in turn. Each gets 200.

**Right answer.** The order is placed within seconds. NOTES.md says that an order is placed as its last
safe day begins, that what's approved on or after that day is ordered at once, and in rule 2 that
nothing is held past it. One person's changes to their own request shouldn't hold up everyone's order.

**What it did.** There was no order for as long as Bob went on, which was 5 minutes. It came 4 s after
he stopped. So it would seem to miss the day if he kept on, though a whole day wasn't run. Meanwhile:

- "Order now" got 503 after 12 s.
- Approving one unit that's needed in 2 days got 503 after 18 s, and the request stayed undecided.
- Approving one that's needed in 5 days got 200, but it stayed in the pool.
- Another supplier's small order was placed as it should be.

Ordinary work does the same. In these runs, one request was submitted and approved about once a second:

| Lines | The new requests are for | What happened |
|-|-|-|
| 20,000 | The same supplier | No daily order in 100 s. "Order now", closing the order to reorder, and recording its delivery each got 503, after 12 to 16 s |
| 20,000 | Other suppliers | No daily order in 5 minutes on a new database, or in 2 minutes on one with 31,500 earlier requests and two copies of the server. In a third run it took 8 s |
| 10,000 | Another supplier | No daily order in 60 s |
| 5,000 | Either | The daily order took about 6 s |

For the 503s in the first row, the requests were submitted beforehand, and no saved date was moved.
At 20,000 lines, the daily order took 12 s and 29 s with an approval every 3 s and 5 s, and 8 s with
submitting alone. Each daily order that was held up came within 15 s once the writes stopped.

### What else was tried, and was right

- The build from before stock, then this one on its data, with a write repeated across the change. The
  old build then refused to start. The build from before dates could be changed ran and restarted
  beside this one, and only its `/cases` differed, as README.md says.
- Midnight on a server whose clock was shifted. It goes by the database's clock too, so an order waits
  for the later of the two. With the database's ahead, it came 2 to 25 s after the server's midnight.
- 31,500 requests from 30 departments, over 20 suppliers and 4,000 items. Orders and deliveries didn't
  slow down, and no page or report took 0.5 s. All 182,129 hand-outs were paged once each, and they,
  the charges and stock agreed to the cent. A dump and restore of it changed no report.
- One `Idempotency-Key` on two requests and from two people, and null or repeated fields in a change.

### For the owner to decide

Each was seen, and none breaks a stated rule.

1. **Should approve, cancel and "order now" refuse a body?** They ignore it, though other routes refuse
   an unknown field. A cancel with `{"item_id": 77}` cancels the whole request, and "order now" with
   `{"item_ids": [77]}` orders the whole pool. Neither can be undone.
2. **Should `/charges` refuse a period that's empty or backward?** `?from=&to=` gives the totals for all
   time, and a `from` after `to` gives zero, each with 200. `?department_id=2`, which `/hand-outs`
   takes, is ignored.
3. **Are `Art`, `art` and `Art ` three departments?** All are accepted, and no route renames or merges
   one, so a department's charges could be split between them.

## 2027-01-07, after dates could be changed

**No bug found.** All of this was on two copies of the built server, sharing one database. Days were
passed by moving the saved dates back, so a real midnight wasn't tried. Nor was an older build.

- Odd dates, text, prices, counts, ids and page cursors, strangers and other departments, and
  repeated writes, including one by a manager who had moved.
- 2,500 random steps over 25 changes of day, and then 3,000 from 16 callers at once, with both copies
  killed five times. Checks written from the spec compared requests, the waiting list, cases,
  hand-outs, stock, charges and what each person sees. They all agreed, to the cent.
- A server and a database outside UTC, and connections dropped just before a daily review.
- 20,000 requests for one item, stock from 1,000 deliveries, and a delivery of 1,000 items at the
  largest price. No call took 5 s.

### For the owner to decide

Each was seen, and none breaks a stated rule. The lead time is 5 days, and 12 pens cost 30.00.

1. **Should a requester be able to spend a supplier's minimum alone?** The minimum is 3,000.00, and
   Ann's one pen is approved for 60 days ahead. She changes it to 5 days, and an order of 3,000.00 is
   placed at once. She changes it back, and the order stays. A slip of the finger would do the same.
2. **Should a change of date leave a record?** Ann's 8 pens, needed in 30 days, are on one order with
   Bob's 7, needed in 10. She changes hers to today, gets all 7 that come, and changes it back. The
   lists now show 7 handed to someone who needs them in 30 days while Bob waits, and nothing says why.
   The order in 1 likewise looks like the service's own mistake.
3. **May an overdue request be sent the date that it already has?** It gets 400, though the ticket
   accepts that date. This is the open question in NOTES.md.
4. **Should a misspelled filter be refused?** `/charges?form=2030-01-01` answers 200 with the totals
   for all time, which someone could bill again. A misspelled field in a body gets 400.
5. **Is a pool of 250,000 lines for one supplier possible?** "Order now", and a change of date that
   leaves no time to wait, each got 503 after 31 s and changed nothing. The daily review ordered it in
   about a minute, and didn't hold up another supplier's order.

Earlier tickets settled these, but they can still cost someone:

- Two urgent requests for one pen each, approved one after the other, make two orders of the whole
  minimum. The first one's surplus hasn't arrived, so it isn't stock.
- Bob's pens are on a second order and needed today. The first order comes: Ann gets hers 30 days
  early, 5 go into stock, and Bob gets none.
- A canceled request keeps its turn and its date. It took all of a short delivery while Bob waited.
- `DN-1`, and `DN-1` followed by a no-break space, are both charged.
- Two pens become 100 cases to meet a minimum, if their supplier has no available item.
