# Pooled purchase requests

Departments keep asking for a few of the same things, while suppliers sell whole cases and set minimum
orders. This HTTP service combines those small requests into orders by the case, and traces each
delivery back to the people who asked. It keeps its data in Postgres.

Staff submit requests, and their managers approve them. Approved lines wait in their supplier's *pool*
for more demand. On an item's first *last safe day* (a need-by date, less the supplier's lead time)
the service orders that item for everyone who wants it. A buyer passes the order on to the supplier,
and records what comes. Each delivery is shared out by need-by date, and charged to the departments
that got it. What nobody asked for is *surplus*. It's kept as stock, which fills approved requests
before anything more is bought. NOTES.md has the finer rules.

## Trying it

You need Stet, Postgres 14 or later, and curl 7.82 or later. With no `DATABASE_URL`, this starts the
service on a development database, and waits until it's ready:

    stet build
    export ADMIN_TOKEN=$(openssl rand -hex 16)
    kit/bin/with-database tmp/main &
    until curl -sf 127.0.0.1:8080/healthz; do sleep 1; done

In this example, two departments share one case of pens, and only half of it comes. Run it in the same
shell. It needs an empty database, since it counts on things being numbered from 1.

First the admin adds the departments, their people, and a supplier whose pens cost 30.00 for a case of
12. The admin has account 1, and also acts as the buyer here.

```sh
get() { curl -s "127.0.0.1:8080$2" -H "Authorization: Bearer $1"; echo; }
post() { curl -s "127.0.0.1:8080$2" -H "Authorization: Bearer $1" --json "$3"; echo; }
token() { post $ADMIN_TOKEN /accounts/$1/token | cut -d'"' -f4; }

post $ADMIN_TOKEN /departments '{"name": "Art"}'
post $ADMIN_TOKEN /departments '{"name": "Biology"}'
post $ADMIN_TOKEN /accounts '{"name": "Ann", "role": "staff", "department_id": 1}'
post $ADMIN_TOKEN /accounts '{"name": "Meg", "role": "manager", "department_id": 1}'
post $ADMIN_TOKEN /accounts '{"name": "Bob", "role": "staff", "department_id": 2}'
post $ADMIN_TOKEN /accounts '{"name": "Max", "role": "manager", "department_id": 2}'
ANN=$(token 2) MEG=$(token 3) BOB=$(token 4) MAX=$(token 5)
post $ADMIN_TOKEN /suppliers '{"name": "Acme", "lead_days": 5, "minimum_order": 25}'
post $ADMIN_TOKEN /suppliers/1/items '{"name": "Pens", "case_size": 12, "case_price": 30}'
```

Ann asks for 7 pens. Bob then asks for 4, and needs his sooner. Their managers approve. The service
would order the pens by itself on 2099-06-15, which is Bob's last safe day, but the buyer orders now.

```sh
post $ANN /requests '{"need_by": "2099-06-30", "lines": [{"item_id": 1, "quantity": 7}]}'
post $BOB /requests '{"need_by": "2099-06-20", "lines": [{"item_id": 1, "quantity": 4}]}'
post $MEG /requests/1/approve
post $MAX /requests/2/approve
post $ADMIN_TOKEN /suppliers/1/orders
```

Each call prints what it made or changed. The last one prints the order, which is for one case. The
answers here have line breaks added, and are from 2027-01-07, so yours will have other dates.

```json
{"id": 1, "supplier_id": 1, "supplier": "Acme", "status": "open", "placed_by": 1,
 "placed_on": "2027-01-07", "expected_on": "2027-01-12", "total": 30.00,
 "lines": [{"item_id": 1, "item": "Pens", "cases": 1, "case_size": 12, "case_price": 30.00,
            "assigned": 11, "surplus": 1, "received": 0}]}
```

That case has Bob's 4 pens, Ann's 7 and one that's surplus.

```sh
get $ADMIN_TOKEN /orders/1/items/1/cases
```
```json
{"items": [{"number": 1, "contents": [
  {"request_id": 2, "requester": "Bob", "department": "Biology", "units": 4},
  {"request_id": 1, "requester": "Ann", "department": "Art", "units": 7}], "surplus": 1}]}
```

Only 6 pens come. Bob needs his first, so he's handed all 4, and Ann is handed the other 2.

```sh
post $ADMIN_TOKEN /orders/1/deliveries '{"reference": "DN-1", "lines": [{"item_id": 1, "units": 6}]}'
get $ADMIN_TOKEN '/hand-outs?delivery_id=1'
```
```json
{"items": [
  {"id": 1, "delivery_id": 1, "order_id": 1, "received_on": "2027-01-07", "request_id": 2,
   "requester": "Bob", "department_id": 2, "department": "Biology", "need_by": "2099-06-20",
   "item_id": 1, "item": "Pens", "units": 4, "charge": 10.00, "from_stock": false},
  {"id": 2, "delivery_id": 1, "order_id": 1, "received_on": "2027-01-07", "request_id": 1,
   "requester": "Ann", "department_id": 1, "department": "Art", "need_by": "2099-06-30",
   "item_id": 1, "item": "Pens", "units": 2, "charge": 5.00, "from_stock": false}]}
```

Each department is charged 2.50 for every pen that it was handed. Meg or Max would see only their own
department's total.

```sh
get $ADMIN_TOKEN /charges
```
```json
{"departments": [{"department_id": 1, "department": "Art", "total": 5.00},
                 {"department_id": 2, "department": "Biology", "total": 10.00}],
 "surplus": 0.00, "from_stock": 0.00, "written_off": 0.00}
```

Ann is still waiting for 5 pens, which are on order 1.

```sh
get $ADMIN_TOKEN /waiting
```
```json
{"items": [{"request_id": 1, "requester": "Ann", "department_id": 1, "need_by": "2099-06-30",
            "item_id": 1, "item": "Pens", "units": 5, "order_id": 1, "expected_on": "2027-01-12",
            "is_late": false}]}
```

To stop the service, run `kill %1`. The development database keeps what you entered. To begin again
with an empty one, first run `export DATA=$(mktemp -d)`.

## Routes

The roles are `staff`, `manager`, `buyer` and `admin`. Staff see their own requests, managers their
department's too, and buyers all of them. An admin can do whatever a buyer can.

| Route | Who | Body or filters |
|-|-|-|
| `GET /me`, `/departments`, `/suppliers`, `/items` | Everyone | For items, `supplier_id` |
| `POST /departments` | Admin | `name` |
| `GET`, `POST /accounts`, `PATCH /accounts/:id` | Admin | `name`, `role`, `department_id` |
| `POST`, `DELETE /accounts/:id/token` | Admin | |
| `POST /suppliers`, `PATCH /suppliers/:id` | Buyer | `name`, `lead_days`, `minimum_order` |
| `POST /suppliers/:id/items`, `PATCH /items/:id` | Buyer | `name`, `case_size`, `case_price`, `is_available` |
| `POST /requests` | Anyone in a department | `need_by`, `note`, `lines` of `item_id` and `quantity` |
| `GET /requests`, `/requests/:id` | Everyone | `status`: `submitted`, `approved`, `rejected` or `canceled` |
| `POST /requests/:id/approve`, `/reject` | Its department's manager, or an admin | |
| `POST /requests/:id/cancel` | Whoever can see it | |
| `PATCH /requests/:id` | Whoever can see it | `need_by` |
| `POST /suppliers/:id/orders` | Buyer | Orders the whole pool now |
| `GET /orders`, `/orders/:id` | Buyer | `supplier_id`, `status`: `open`, `delivered` or `closed` |
| `GET /orders/:id/items/:item_id/cases` | Buyer | |
| `GET`, `POST /orders/:id/deliveries` | Buyer | `reference`, `lines` of `item_id` and `units` |
| `POST /orders/:id/close` | Buyer | `reorder`: whether what's missing goes back to the pool |
| `GET /hand-outs` | Everyone | `delivery_id`, `department_id`, `request_id`, `from_stock`, `from`, `to` |
| `GET /charges` | Manager, buyer | `from`, `to` |
| `GET /waiting` | Everyone | |
| `GET /stock` | Buyer | `supplier_id` |
| `POST /write-offs` | Buyer | `item_id`, `units`, `reason` |
| `GET /write-offs` | Buyer | `item_id` |
| `GET /healthz` | No sign-in | |

A list has up to 100 `items`, or `limit`. For more, pass its `next` as `after`. An error has an
`error`, and often a `code`. A write that's repeated with the same `Idempotency-Key` header is done
once, except that asking for a token always makes a new one.

A route with no fields, which includes every `GET` but `/healthz`, takes no body or `{}`. Any other
body gets 400, as an unknown field does on the other routes. So does a query parameter that the route
doesn't take, a filter that's empty, and a `from` that's after `to`. An empty `after` asks for the
first page.

## Limits

- A call has 30 s, including its wait for a lock. On four cores, that's enough to order, close or
  deliver about **80,000 request lines**. A larger call may get 503 and change nothing, though its
  message can only say that it may have been done. The daily order isn't held to 30 s, so it can
  still place a pool that's too large for "order now".
- On one order, two delivery references are the same if they differ only in the case of A to Z, or in
  spaces, tabs and line breaks (LF and CR) at either end. The second gets 409 `already_recorded`. Any
  other difference makes another delivery, which is charged: `DN 1` and `DN-01` aren't `DN-1`, `é`
  isn't `É`, and a no-break space isn't a space.
- The names of departments, of suppliers and of one supplier's items are compared in the same way, and
  one that's taken gets 409. Near copies that were saved before that aren't merged.
- If a supplier has no available item at all, an order's minimum is made up with whichever of the
  order's discontinued items costs least to add. So two pens can still become 100 cases.
- A change of date needs no approval, and who made it isn't saved. So a requester can have an approved
  request ordered at once, or move it ahead of others for a short delivery.
- Surplus that hasn't arrived isn't stock, so an item can be bought again while spare units of it are
  on their way.
- Surplus that was delivered before the service kept stock isn't stock either, since it may be long
  gone. It still counts as `surplus` in `/charges`.

## Running it for real

Build it with `stet release`, and run that with `DATABASE_URL` and `ADMIN_TOKEN`. It listens on `HOST`
and `PORT` (127.0.0.1:8080), and `HOSTS` lists the names that it answers to. Any number of copies can
share a database.

Before you start this in place of an older build whose writes don't lock their supplier, stop every
copy of that one. The two wouldn't notice each other's changes, and could leave a request unordered.
It won't start again once this build has run.

## While a large order is placed

Writes that concern one supplier wait for its lock, in the order that they came, on any number of
copies. So an order, a closing or a delivery is never undone by other people's work. Until it's saved:

- Reads are answered at once, and show things as they were before it. Only if many large orders are
  placed together can a read have to wait for a connection.
- Decisions, cancels and changes of date for requests that have that supplier's items wait, and then
  succeed. So do changes to its terms, items, stock and orders. At 20,000 lines that's about 5 s. One
  that's still waiting after 30 s gets 503, changes nothing, and can be sent again.
- New requests and other suppliers' writes usually go ahead. But they wait too if they're behind a
  write that's waiting: one for a request that has both suppliers' items, or an admin's change to
  accounts or departments, which runs alone. They also wait once a copy has 7 writes under way. That's
  half of its connections for transactions, so a larger `SQL_POOL` than the default of 16 allows more.

## What's checked

**The calculations are proved,** which means that they hold for any requests, dates and prices, and not
just for some examples. A planned order is for whole cases, meets the minimum, and has everything that
can't wait another day. Each of its units is somebody's or is surplus. A short delivery goes to the
earliest need-by date first. Each charge for a delivery is within a cent of its exact price, and those
charges add up to the price of what came.

**The database checks the books** whenever something is saved. It refuses a change if its units or
charges don't add up, if it orders for a request that isn't approved, or if it records a delivery note
twice.

**The rest is only tested.** That includes reading the right requests for those calculations, placing
each order on time, keeping one department from seeing another's requests and charges, and coping with
many callers at once.

### Proved

These hold of the functions that decide, for every call that returns:
- The order that's planned for a day has every item that someone can't wait for, lists no item twice,
  and is empty if everyone can wait. An item that could wait joins it only while it's under the
  minimum, soonest needed first.
- A planned order has enough whole cases for its requests, and meets the minimum. It has a case that
  nobody needs only if no item was left waiting, and it would be under the minimum without that
  case.
- Those extra cases are all of one item, whichever costs least to add. It's one of the order's
  available items if there are any, or else another of the supplier's. Only if none is available is
  it a discontinued item of the order's own. Ties, and finding the other items, are only tested.
- As an order is placed, each request's units get a place in the cases, by need-by date and then by
  request number, with no gaps or overlaps, and the rest is surplus. A case's contents and surplus
  fill it exactly, and a request's units add up over the cases. A case lists a request once.
- A delivery is shared among the requests on its own order. None of them gets a unit while one with
  an earlier date, or an earlier request for the same date, goes without. None gets more than it's
  waiting for. Every unit is handed out or is surplus, and none is surplus while one goes without.
- However an order is split into deliveries, each person is handed just the units that were packed
  for them, counting from case 1, so long as no date changes. If one does, the next delivery matches
  a fresh packing of what's still to come. That `/cases` then shows that packing is only tested.
- Each charge is within a cent of its units' exact price, and a delivery's charges add up to the
  price of all that has come, less that of what came before, each rounded down to the cent.
- Taking units from stock takes all that's wanted, or all that there is. They're priced and rounded as
  in the delivery that brought them, so what's taken of each is within a cent of its exact price.
- When stock fills a pool, nobody is left waiting while there's any, and nobody gets more than
  they're waiting for. Nobody gets a unit while someone with an earlier date, or an earlier request
  for the same date, goes without.
- No unit leaves stock while an older one stays, and the units and cents that are taken are just
  those that stock loses. Each request's own charge for stock is only tested.
- An approval, and closing an order to reorder, try stock before they check what must be ordered. A
  delivery tries it once all of its surplus is in. Which requests and items it's tried for is only
  tested.
- An approval or a rejection is saved only for a request that was read as undecided, by its
  department's manager or an admin, and never by its requester.
- A date is changed only for a request that was read as undecided or approved, with units unordered
  or on order. Who may change it, which dates are accepted, and saving the new one are only tested.
- Only buyers and admins pass the check on a buyer's route, and only admins pass that on an admin's.
  Staff are refused `/charges`, and managers don't get its `surplus`, `from_stock` or `written_off`.
  Neither is shown a hand-out's `id`.
- Asking for the requests that staff or a manager may see always gives the filter for their role.

**The proofs stop at the SQL.** They take it that those functions are given the right rows, with each
item and request once and stock oldest first, and that their answers are saved. They don't say that a
filter picks the right rows, or that a route uses it. So it isn't proved that departments are kept
apart.

**It isn't proved that an order is placed in time,** only that the day's plan is right. Making that
plan each day, and at once when an approval, a new date, a longer lead time or a closed order leaves
no time to wait, is only tested.

### Checked by the database at every commit

- An order's cases equal its assigned units plus its surplus, and a new order meets the minimum. Its
  lines keep their cases and prices, and it can't be ended with somebody still waiting on it.
- A new order has no extra case of a discontinued item while its supplier has an available one.
- A request's units are all unordered, on order, received or dropped, and its lines aren't deleted.
- A request starts undecided, and is decided once, by its department's manager or an admin who isn't
  its requester. This goes by account, and an admin can make a token for anyone's.
- An approved request keeps its requester, department, note and approval when its date changes, and a
  rejected or canceled one keeps its date.
- Only approved requests are ordered for or given stock, and a canceled one stays canceled.
- A new order has nobody's units of an item that's in stock.
- A new delivery's surplus becomes stock. What's left of it, what was handed out and what was written
  off add up to it, in units and to the cent, and what has left stock is never edited or deleted.
- A delivery's units and charges add up, a new one's reference isn't the same as another on its
  order, and a hand-out is never edited.
- A new or changed name of a department, a supplier or a supplier's item isn't the same as another's.
- Every supplier has a time for its next review.

### Only tested

- That the right rows are read and saved, allowed calls are accepted, and each person is shown the
  right things. history.tests runs generated histories on the server and on a plain model, and
  compares their refusals, requests, orders, cases, hand-outs, charges, waiting lists, stock and
  write-offs. The histories have two suppliers, changes of price, case size, availability, minimum and
  lead time, retyped delivery notes, changes of date, and people who move.
- That no approved request is left in the pool while its item is in stock, and that a write-off of
  more than there is gets refused.
- That no reply, refusal, total or page gives staff or a manager another department's requests or
  charges. privacy.tests compares what they're sent in worlds that differ in what the other
  department did. NOTES.md says what they can still infer. How long a reply takes isn't tested.
- When a cancel is accepted. Each history checks that nothing is ordered after one was tried.
- That a change of date leaves what was asked for, the orders and the charges alone, and that one
  that's refused changes nothing. Each history compares the tables before and after.
- Who may call each route, even if they lose their role or token during the call.
- That a field or a filter which a route doesn't take gets 400, and changes nothing. screening.tests
  tries every route.
- Races, retries and crashes. The database doesn't make transactions serializable, so each write has
  to take its lock before it reads. locks.tests checks which routes wait, and that writes which wait
  together end as they would one after another.
- That other people's writes never undo or refuse a long call, and that reading doesn't wait for it.
  test/steady_writes.py tries each such call beside every kind of write. slow/busy_day.py, which the
  gate doesn't run, does so with real pools of 20,000 lines.
- That an order or a fill takes work in proportion to its lines. test/order_work.py counts the rows
  that Postgres reads, and needs `psql`.
- That the example above gives the answers shown. test/readme.py runs it, and needs `curl`.

### Measured

On four cores, an order of 20,000 request lines took 5 s, closing it 4 s, and delivering it 5 s. With
80,000 those took 21 s, 16 s and 26 s. "Order now" was refused at 125,000, and a daily order of
200,000 took a minute. Filling 50,000 lines from stock took 11 s in a delivery, and 16 s in closing
an order. A date that leaves no time to wait takes as long as the order that it places. Once a date
has changed in an order, a page of an item's cases reads all of that item's requests, which took 40
ms for 20,000.

## The code

The modules are in src/, with their tests beside them.

| Modules | What they do |
|-|-|
| pooling, packing, sharing, drawing | These are the pure rules for an order, its cases, a delivery and stock. |
| tracing | It proves that the first three of those fit together. |
| demands | It reads the pool, and groups what's wanted by item. |
| ordering, reviews, filling, stock | These save what the rules decide. A *review* orders what can't wait. |
| places | It keeps where each request's units are in an order's cases. |
| access, locks | These say who may see what, and which writes wait for each other. |
| routes, screening | One notes what each handler takes, and the other refuses anything else. |
| database | It has the tables, and the rules that Postgres checks. |
| amounts, fields, replies | These have the types that the routes share. |

main starts the server, and the other modules are routes. When a rule changes, change model.tests or
views.tests with it.
