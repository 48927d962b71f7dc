// A request's need-by date can be changed while some of it is still to come.
import error
import json { Json }
import time { Date }
import server/db { Tx }
import ./access { Credential, Person }
import ./locks
import ./places
import ./replies { Saved, saved }
import ./requests { Heading }
import ./reviews
import ./routes { Routes }

pub fn add_routes(edit router: any Routes of Credential) {
  router.add_change_then("PATCH /requests/:id", change_date, requests.find)
}

data NewDate is Json { need_by: Date }

fn change_date(person: Person, edit tx: Tx, id: Int, new: NewDate) -> Saved {
  // Only a request that's live and lacks something is changed, and an approved one is then
  // reviewed.
  claim if succeeds {
    any requests.find(_, _, found_id) returned some(found) {
      found_id == id
        and found.heading.value.status is :submitted | :approved
        and found.lines.any(line => line.unordered > 0 or line.on_order > 0)
        and (found.heading.value.status == :submitted
          or reviews.review_for_request(request_id: id, need_by: new.need_by) returned _)
    }
  }

  locks.request_or_404(edit tx, id)
  request = error.found(requests.find(person, edit tx, id))
  Heading { status, need_by, .. } = request.heading.value
  if status is :rejected | :canceled {
    fail error.conflict("It has been rejected or canceled.", code: "nothing_to_change")
  }

  request.check_outstanding(code: "nothing_to_change")
  requests.check_need_by(new.need_by)

  tx.must_change(
    "update {access.visible_requests(person)} set need_by = {new.need_by} where id = {id}"
  )
  places.note_new_date(edit tx, id, old_date: need_by, new_date: new.need_by)

  // An earlier date may leave no time to wait.
  if status == :approved { reviews.review_for_request(edit tx, id, new.need_by) }
  saved(id)
}
