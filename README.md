# Pooled purchase requests

An HTTP service on Postgres that combines departments' small requests into supplier orders by the
case, and traces deliveries back to the people who asked.

Staff submit requests, and their managers approve them. Approved lines wait in their supplier's pool
for more demand. On an item's first *last safe day* (a need-by date, less the supplier's lead time)
the service orders that item for everyone who wants it. Each delivery is then shared out by need-by
date, and charged to the departments that got it. What's left over is kept as stock, which fills
approved requests before anything more is bought. NOTES.md has the finer rules.

## Running it

It needs Postgres 14 or later. With no `DATABASE_URL`, this starts a development database:

    stet build
    export ADMIN_TOKEN=$(openssl rand -hex 16)
    kit/bin/with-database tmp/main &

For real use, build it with `stet release`, and run that with `DATABASE_URL` and `ADMIN_TOKEN`. It
listens on `HOST` and `PORT` (127.0.0.1:8080), and `HOSTS` lists the names that it answers to. Any
number of copies can share a database.

Before you start this in place of a build whose writes don't lock their supplier, stop every copy of that
one. The two wouldn't notice each other's changes, and could leave a request unordered. It won't
start again once this build has run.

Once it's ready, this takes a request from start to end:

    get() { curl -s "127.0.0.1:8080$2" -H "Authorization: Bearer $1"; echo; }
    post() { curl -s "127.0.0.1:8080$2" -H "Authorization: Bearer $1" --json "$3"; echo; }

    post $ADMIN_TOKEN /departments '{"name": "Art"}'
    post $ADMIN_TOKEN /accounts '{"name": "Ann", "role": "staff", "department_id": 1}'
    post $ADMIN_TOKEN /accounts '{"name": "Meg", "role": "manager", "department_id": 1}'
    ANN=$(post $ADMIN_TOKEN /accounts/2/token | cut -d'"' -f4)
    MEG=$(post $ADMIN_TOKEN /accounts/3/token | cut -d'"' -f4)
    post $ADMIN_TOKEN /suppliers '{"name": "Acme", "lead_days": 5, "minimum_order": 25}'
    post $ADMIN_TOKEN /suppliers/1/items '{"name": "Pens", "case_size": 12, "case_price": 30}'

    post $ANN /requests '{"need_by": "2099-06-30", "lines": [{"item_id": 1, "quantity": 7}]}'
    post $MEG /requests/1/approve
    post $ADMIN_TOKEN /suppliers/1/orders    # Order now, and don't wait for 2099-06-25.
    get $ADMIN_TOKEN /orders/1/items/1/cases
    post $ADMIN_TOKEN /orders/1/deliveries '{"reference": "DN-1", "lines": [{"item_id": 1, "units": 5}]}'
    get $ADMIN_TOKEN '/hand-outs?delivery_id=1'
    get $MEG /charges
    get $ANN /waiting

## Routes

The roles are `staff`, `manager`, `buyer` and `admin`. Staff see their own requests, managers their
department's too, and buyers all of them. An admin can do whatever a buyer can.

| Route | Who | Body or filters |
|-|-|-|
| `GET /me`, `/departments`, `/suppliers`, `/items` | Everyone | For items, `supplier_id` |
| `POST /departments` | Admin | `name` |
| `GET`, `POST /accounts`, `PATCH /accounts/:id` | Admin | `name`, `role`, `department_id` |
| `POST`, `DELETE /accounts/:id/token` | Admin | |
| `POST /suppliers`, `PATCH /suppliers/:id` | Buyer | `name`, `lead_days`, `minimum_order` |
| `POST /suppliers/:id/items`, `PATCH /items/:id` | Buyer | `name`, `case_size`, `case_price`, `is_available` |
| `POST /requests` | Anyone in a department | `need_by`, `note`, `lines` of `item_id` and `quantity` |
| `GET /requests`, `/requests/:id` | Everyone | `status`: `submitted`, `approved`, `rejected` or `canceled` |
| `POST /requests/:id/approve`, `/reject` | Its department's manager, or an admin | |
| `POST /requests/:id/cancel` | Whoever can see it | |
| `PATCH /requests/:id` | Whoever can see it | `need_by` |
| `POST /suppliers/:id/orders` | Buyer | Orders the whole pool now |
| `GET /orders`, `/orders/:id` | Buyer | `supplier_id`, `status`: `open`, `delivered` or `closed` |
| `GET /orders/:id/items/:item_id/cases` | Buyer | |
| `GET`, `POST /orders/:id/deliveries` | Buyer | `reference`, `lines` of `item_id` and `units` |
| `POST /orders/:id/close` | Buyer | `reorder`: whether what's missing goes back to the pool |
| `GET /hand-outs` | Everyone | `delivery_id`, `department_id`, `request_id`, `from_stock`, `from`, `to` |
| `GET /charges` | Manager, buyer | `from`, `to` |
| `GET /waiting` | Everyone | |
| `GET /stock` | Buyer | `supplier_id` |
| `POST /write-offs` | Buyer | `item_id`, `units`, `reason` |
| `GET /write-offs` | Buyer | `item_id` |
| `GET /healthz` | No sign-in | |

A list has up to 100 `items`, or `limit`. For more, pass its `next` as `after`. An error has an
`error`, and often a `code`. A write that's repeated with the same `Idempotency-Key` header is done
once, except that asking for a token always makes a new one.

A route with no fields, which includes every `GET` but `/healthz`, takes no body or `{}`. Any other
body gets 400, as an unknown field does on the other routes. So does a query parameter that the route
doesn't take, a filter that's empty, and a `from` that's after `to`. An empty `after` asks for the
first page.

## Limits

- A call has 30 s, including its wait for a lock. On four cores, that's enough to order, close or
  deliver about **80,000 request lines**. A larger call may get 503 and change nothing, though its
  message can only say that it may have been done. The daily order isn't held to 30 s, so it can
  still place a pool that's too large for "order now".
- On one order, two delivery references are the same if they differ only in the case of A to Z, or in
  spaces, tabs and line breaks (LF and CR) at either end. The second gets 409 `already_recorded`. Any
  other difference makes another delivery, which is charged: `DN 1` and `DN-01` aren't `DN-1`, `é`
  isn't `É`, and a no-break space isn't a space.
- The names of departments, of suppliers and of one supplier's items are compared in the same way, and
  one that's taken gets 409. Near copies that were saved before that aren't merged.
- If a supplier has no available item at all, an order's minimum is made up with whichever of the
  order's discontinued items costs least to add. So two pens can still become 100 cases.
- A change of date needs no approval, and who made it isn't saved. So a requester can have an approved
  request ordered at once, or move it ahead of others for a short delivery.
- Surplus that hasn't arrived isn't stock, so an item can be bought again while spare units of it are
  on their way.
- Surplus that was delivered before the service kept stock isn't stock either, since it may be long
  gone. It still counts as `surplus` in `/charges`.

## While a large order is placed

Writes that concern one supplier wait for its lock, in the order that they came, on any number of copies. So
an order, a closing or a delivery is never undone by other people's work. Until it's saved:

- Reads are answered at once, and show things as they were before it. Only if many large orders are
  placed together can a read have to wait for a connection.
- Decisions, cancels and changes of date for requests that have that supplier's items wait, and then
  succeed. So do changes to its terms, items, stock and orders. At 20,000 lines that's about 5 s. One
  that's still waiting after 30 s gets 503, changes nothing, and can be sent again.
- New requests and other suppliers' writes usually go ahead. But they wait too if they're behind a
  write that's waiting: one for a request that has both suppliers' items, or an admin's change to
  accounts or departments, which runs alone. They also wait once a copy has 7 writes under way. That's
  half of its connections for transactions, so a larger `SQL_POOL` than the default of 16 allows more.

## What's checked

**Proved,** of the functions that decide, for every call that returns:
- The order that's planned for a day has every item that someone can't wait for, lists no item twice,
  and is empty if everyone can wait. An item that could wait joins it only while it's under the
  minimum, soonest needed first.
- A planned order has enough whole cases for its requests, and meets the minimum. It has a case that
  nobody needs only if no item was left waiting, and it would be under the minimum without that
  case.
- Those extra cases are all of one item, whichever costs least to add. It's one of the order's
  available items if there are any, or else another of the supplier's. Only if none is available is
  it a discontinued item of the order's own. Ties, and finding the other items, are only tested.
- As an order is placed, each request's units get a place in the cases, by need-by date and then by
  request number, with no gaps or overlaps, and the rest is surplus. A case's contents and surplus
  fill it exactly, and a request's units add up over the cases. A case lists a request once.
- A delivery is shared among the requests on its own order. None of them gets a unit while one with
  an earlier date, or an earlier request for the same date, goes without. None gets more than it's
  waiting for. Every unit is handed out or is surplus, and none is surplus while one goes without.
- However an order is split into deliveries, each person is handed just the units that were packed
  for them, counting from case 1, so long as no date changes. If one does, the next delivery matches
  a fresh packing of what's still to come. That `/cases` then shows that packing is only tested.
- Each charge is within a cent of its units' exact price, and a delivery's charges add up to the
  price of all that has come, less that of what came before, each rounded down to the cent.
- Taking units from stock takes all that's wanted, or all that there is. They're priced and rounded as
  in the delivery that brought them, so what's taken of each is within a cent of its exact price.
- When stock fills a pool, nobody is left waiting while there's any, and nobody gets more than
  they're waiting for. Nobody gets a unit while someone with an earlier date, or an earlier request
  for the same date, goes without.
- No unit leaves stock while an older one stays, and the units and cents that are taken are just
  those that stock loses. Each request's own charge for stock is only tested.
- An approval, and closing an order to reorder, try stock before they check what must be ordered. A
  delivery tries it once all of its surplus is in. Which requests and items it's tried for is only
  tested.
- An approval or a rejection is saved only for a request that was read as undecided, by its
  department's manager or an admin, and never by its requester.
- A date is changed only for a request that was read as undecided or approved, with units unordered
  or on order. Who may change it, which dates are accepted, and saving the new one are only tested.
- Only buyers and admins pass the check on a buyer's route, and only admins pass that on an admin's.
  Staff are refused `/charges`, and managers don't get its `surplus`, `from_stock` or `written_off`.
  Neither is shown a hand-out's `id`.
- Asking for the requests that staff or a manager may see always gives the filter for their role.

**The proofs stop at the SQL.** They take it that those functions are given the right rows, with each
item and request once and stock oldest first, and that their answers are saved. They don't say that a
filter picks the right rows, or that a route uses it. So it isn't proved that departments are kept
apart.

**It isn't proved that an order is placed in time,** only that the day's plan is right. Making that
plan each day, and at once when an approval, a new date, a longer lead time or a closed order leaves
no time to wait, is only tested.

**Checked by the database at every commit:**
- An order's cases equal its assigned units plus its surplus, and a new order meets the minimum. Its
  lines keep their cases and prices, and it can't be ended with somebody still waiting on it.
- A new order has no extra case of a discontinued item while its supplier has an available one.
- A request's units are all unordered, on order, received or dropped, and its lines aren't deleted.
- A request starts undecided, and is decided once, by its department's manager or an admin who isn't
  its requester. This goes by account, and an admin can make a token for anyone's.
- An approved request keeps its requester, department, note and approval when its date changes, and a
  rejected or canceled one keeps its date.
- Only approved requests are ordered for or given stock, and a canceled one stays canceled.
- A new order has nobody's units of an item that's in stock.
- A new delivery's surplus becomes stock. What's left of it, what was handed out and what was written
  off add up to it, in units and to the cent, and what has left stock is never edited or deleted.
- A delivery's units and charges add up, a new one's reference isn't the same as another on its
  order, and a hand-out is never edited.
- A new or changed name of a department, a supplier or a supplier's item isn't the same as another's.
- Every supplier has a time for its next review.

**Only tested:**
- Reading and saving the right rows, accepting the calls that are allowed, and what each person is
  shown. history.tests runs generated histories on the server and on a plain model, and compares
  their refusals, requests, orders, cases, hand-outs, charges, waiting lists, stock and write-offs.
  The histories have two suppliers, changes of price, case size, availability, minimum and lead time,
  retyped delivery notes, changes of date, and people who move.
- That no approved request is left in the pool while its item is in stock, and that a write-off of
  more than there is gets refused.
- That no reply, refusal, total or page gives staff or a manager another department's requests or
  charges. privacy.tests compares what they're sent in worlds that differ in what the other
  department did. NOTES.md says what they can still infer. How long a reply takes isn't tested.
- When a cancel is accepted. Each history checks that nothing is ordered after one was tried.
- That a change of date leaves what was asked for, the orders and the charges alone, and that one
  that's refused changes nothing. Each history compares the tables before and after.
- Who may call each route, even if they lose their role or token during the call.
- That a field or a filter which a route doesn't take gets 400, and changes nothing. screening.tests
  tries every route.
- Races, retries and crashes. The database doesn't make transactions serializable, so each write has
  to take its lock before it reads. locks.tests checks which routes wait, and that writes which wait
  together end as they would one after another.
- That other people's writes never undo or refuse a long call, and that reading doesn't wait for it.
  test/steady_writes.py tries each such call beside every kind of write. slow/busy_day.py, which the
  gate doesn't run, does so with real pools of 20,000 lines.
- That an order or a fill takes work in proportion to its lines. test/order_work.py counts the rows
  that Postgres reads, and needs `psql`.

**Size.** On four cores, an order of 20,000 request lines took 5 s, closing it 4 s, and delivering it
5 s. With 80,000 those took 21 s, 16 s and 26 s. "Order now" was refused at 125,000, and a daily order
of 200,000 took a minute. Filling 50,000 lines from stock took 11 s in a delivery, and 16 s in closing
an order. A date that leaves no time to wait takes as long as the order that it places. Once a date
has changed in an order, a page of an item's cases reads all of that item's requests, which took 40 ms
for 20,000.

## The code

In src/, pooling, packing, sharing and drawing are the pure rules, and tracing proves that the first
three fit together. ordering, reviews, filling and stock save what they decide, places keeps where
each share is in the cases, access says who may see what, locks says which writes wait for each other, screening has what comes before any route, and
database has the tables. The other modules are routes. When a rule changes, change model.tests or
views.tests with it.
