// A request is approved or rejected once, and can be canceled while some of it is still to come.
import error
import sql { Row }
import time { Date }
import server/db { Tx }
import ./access { Credential, Person }
import ./filling
import ./locks
import ./replies { Saved, saved }
import ./requests { Status }
import ./reviews
import ./routes { Routes }

pub fn add_routes(edit router: any Routes of Credential) {
  router.add_change_then("POST /requests/:id/approve", approve, requests.find)
  router.add_change_then("POST /requests/:id/reject", reject, requests.find)
  router.add_change_then("POST /requests/:id/cancel", cancel, requests.find)
}

data Request is Row {
  id: Int,
  requester_id: Int,
  department_id: Int,
  need_by: Date,
  status: Status,
}

fn approve(person: Person, edit tx: Tx, id: Int) -> Saved {
  // The request is offered stock before anything can be ordered for it.
  claim if succeeds { filling.fill_request(request_id: id) returned _ }
  claim before reviews.review_for_request(_, _, _) {
    filling.fill_request(request_id: id) returned _
  }

  request = decide(person, edit tx, id, :approved)
  filling.fill_request(edit tx, id, request.need_by)
  reviews.review_for_request(edit tx, id, request.need_by)
  saved(id)
}

fn reject(person: Person, edit tx: Tx, id: Int) -> Saved {
  _ = decide(person, edit tx, id, :rejected)
  drop_unordered(edit tx, id)
  saved(id)
}

fn decide(person: Person, edit tx: Tx, id: Int, status: Status) -> Request {
  locks.request_or_404(edit tx, id)
  request = error.found(tx.find<Request>(access.visible_requests(person), id))
  if not person.may_decide(request.requester_id, request.department_id) {
    fail error.forbidden(
      "A request is decided by a manager of its department who didn't submit it."
    )
  }

  if request.status != :submitted {
    fail error.conflict("It has already been decided or canceled.", code: "already_decided")
  }

  save_decision(person, edit tx, request, status)
  request
}

fn save_decision(person: Person, edit tx: Tx, request: Request, status: Status) {
  proved require request.status == :submitted and request.requester_id != person.id
  proved require person.role == :admin
    or (person.role == :manager and person.department_id == request.department_id)

  tx.must_change("""
    update {access.visible_requests(person)}
    set status = {status}, decided_by = {person.id}, decided_at = now() where id = {request.id}
    """)
}

// Whoever can see a request can cancel it, so that one whose requester has left isn't bought.
// What's on order still comes, but is dropped if its order is closed.
fn cancel(person: Person, edit tx: Tx, id: Int) -> Saved {
  locks.request_or_404(edit tx, id)
  request = error.found(requests.find(person, edit tx, id))
  if request.heading.value.status == :canceled {
    fail error.conflict("It has already been canceled.", code: "nothing_to_cancel")
  }

  request.check_outstanding(code: "nothing_to_cancel")
  tx.must_change("update {access.visible_requests(person)} set status = 'canceled' where id = {id}")
  drop_unordered(edit tx, id)
  saved(id)
}

fn drop_unordered(edit tx: Tx, request_id: Int) {
  tx.execute("""
    update request_line set dropped = dropped + unordered, unordered = 0
    where request_id = {request_id} and unordered > 0
    """)
}
