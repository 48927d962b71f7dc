// Keeps each share's place in the cases of its order's line. Only the list of cases reads a place.
// A delivery goes by its requests' `need_by`, and tracing.stet proves that the two agree.
//
// A line is packed as it's ordered, and a share's `first_unit` says where its units begin. That's
// never rewritten, since each change of date would then have to move other people's shares. The
// change gives its own request's shares a `turn_date` instead, which is the date to pack them by.
// Once any of a line's shares has one, the line's `first_unit`s are out of date, and its places are
// worked out whenever they're read.
import sql { Row }
import time { Date }
import server/db { Tx }
import ./access { Buyer }
import ./packing
import ./pooling { Demand, Line, Pool }

// ## Saving

data NewShare is Row {
  order_id: Int,
  item_id: Int,
  request_id: Int,
  first_unit: Int,
  units: Int,
  awaited: Int,
}

// Packs the lines of a new order, and saves a share of each for every request that's in it.
pub fn add_shares(edit tx: Tx, order_id: Int, lines: [Line]) {
  _ = tx.insert_all_into("share", lines.flat_map(line => shares_of(order_id, line.pool)))
}

fn shares_of(order_id: Int, pool: Pool) -> List<NewShare> {
  packing.pack(pool.demands).map(share => NewShare {
    order_id,
    item_id: pool.item_id,
    request_id: share.demand.request_id,
    first_unit: share.first_unit,
    units: share.demand.units,
    awaited: share.demand.units,
  })
}

pub fn note_new_date(edit tx: Tx, request_id: Int, old_date: Date, new_date: Date) {
  // What's on order moves to where the new date puts it.
  tx.execute(
    "update share set turn_date = {new_date} where request_id = {request_id} and awaited > 0"
  )

  // What a closed order never brought stays where it was, so it keeps the date that it had then.
  tx.execute("""
    update share set turn_date = {old_date}
    where request_id = {request_id} and awaited = 0 and received < units and turn_date is null
    """)
}

// ## Reading

// An unbroken run of one request's units. A request has several if its line was packed again after
// some of them came.
pub data Place { request_id: Int, first_unit: Int, units: Int }
pub Place is Row

// `received` is how many of the line's units have come.
pub fn find(
  buyer: Buyer,
  edit tx: Tx,
  order_id: Int,
  item_id: Int,
  received: Int,
) -> sql.Rows<Place> {
  rescheduled = tx.one<Int>("""
    select request_id from share
    where order_id = {order_id} and item_id = {item_id} and turn_date is not null limit 1
    """)
  if rescheduled is none { return as_ordered(order_id, item_id) }
  packed_again(buyer, edit tx, order_id, item_id, received)
}

fn as_ordered(order_id: Int, item_id: Int) -> sql.Rows<Place> {
  """
    select request_id, first_unit, units from share
    where order_id = {order_id} and item_id = {item_id}
    """
}

// What came is where it was handed out, and the rest is packed behind it. A share that has no
// `turn_date` goes by its request's date, which hasn't changed since it was ordered.
fn packed_again(
  buyer: Buyer,
  edit tx: Tx,
  order_id: Int,
  item_id: Int,
  received: Int,
) -> sql.Rows<Place> {
  rest = packing.pack(tx.all<Demand>("""
    select share.request_id, coalesce(share.turn_date, request.need_by) as need_by,
      share.units - share.received as units
    from share join {access.visible_requests(buyer.person)} on request.id = share.request_id
    where share.order_id = {order_id} and share.item_id = {item_id} and share.received < share.units
    """))

  """
    select request_id, (sum(units) over (order by id))::bigint - units as first_unit, units
    from hand_out where order_id = {order_id} and item_id = {item_id}
    union all
    select * from unnest(
      {rest.map(share => share.demand.request_id)}::bigint[],
      {rest.map(share => received + share.first_unit)}::bigint[],
      {rest.map(share => share.demand.units)}::bigint[])
    """
}
