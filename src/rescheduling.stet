// A request's need-by date can be changed while some of it is still to come.
import error
import json { Json }
import time { Date }
import server/db { Tx }
import server/http
import server/verbs { Verbs }
import ./access { Credential, Person }
import ./replies { Saved, saved }
import ./requests
import ./reviews

pub fn add_routes(edit router: http.Router<Credential>) {
  router.change_then("PATCH /requests/:id", change_date, requests.find)
}

data NewDate is Json { need_by: Date }

fn change_date(person: Person, edit tx: Tx, id: Int, new: NewDate) -> Saved {
  request = error.found(requests.find(person, edit tx, id))
  status = request.heading.value.status
  if status is :rejected | :canceled {
    fail error.conflict("It has been rejected or canceled.", code: "nothing_to_change")
  }

  if not request.is_outstanding() {
    fail error.conflict(
      "None of it is waiting to be ordered or is on order.",
      code: "nothing_to_change",
    )
  }

  requests.check_need_by(new.need_by)

  tx.must_change(
    "update {access.visible_requests(person)} set need_by = {new.need_by} where id = {id}"
  )

  // An earlier date may leave no time to wait.
  if status == :approved { reviews.review_for_request(edit tx, id, new.need_by) }
  saved(id)
}
