import keys { KeyChecks }
import tasks
import server/scenarios { wait }
import ./helpers { add_department, add_person, admin, test_keys, with_server }

with scenarios
with Keys, KeyChecks = test_keys()

test "only an admin hands out tokens, and a token can be replaced or ended" {
  with_server(() => {
    (ann, bea) =
      (add_person("ann", "manager", add_department("Art")), add_person("bea", "buyer", none))
    expect ann.get("/me").text_at("name") == "ann" and bea.get("/me").text_at("role") == "buyer"
    expect bea.post("/accounts/2/token", "").status() == 403
    expect admin().post("/accounts/2/token", "").status() == 201
    expect admin().delete("/accounts/3/token").status() == 204
    expect ann.get("/me").status() == 401 and bea.get("/me").status() == 401
  })
}

test "staff and managers always have a department" {
  with_server(() => {
    ann = add_person("ann", "staff", add_department("Art"))
    expect admin().post("/accounts", `{"name":"bo","role":"staff"}`).status() == 400
    expect admin().patch("/accounts/2", `{"department_id":null}`).status() == 400
    expect admin().patch("/accounts/2", `{"department_id":9}`).text_at("field") == "department_id"
    expect admin().patch("/accounts/2", `{"role":"buyer","department_id":null}`).status() == 200
    expect ann.get("/me").text_at("role") == "buyer"
  })
}

test "the first admin can't be changed" {
  with_server(() => {
    expect admin().patch("/accounts/1", `{"role":"buyer"}`).status() == 409
    expect admin().post("/accounts/1/token", "").status() == 409
    expect admin().delete("/accounts/1/token").status() == 409
    expect admin().get("/accounts").text_at("items.0.role") == "admin"
  })
}

test "an admin who is demoted can't undo that with a call that they'd already begun" {
  with_server(() => {
    ada = add_person("ada", "admin", add_department("Art"))
    (undone, demoted) = tasks.all(
      () => ada.with_slow_body(1s).patch("/accounts/2", `{"role":"admin"}`),
      () => {
        wait(500ms)
        admin().patch("/accounts/2", `{"role":"staff"}`)
      },
    )

    expect demoted.status() == 200 and undone.status() == 403
    expect ada.get("/me").text_at("role") == "staff"
  })
}

test "an admin whose token is ended can't get another with a call that they'd already begun" {
  with_server(() => {
    ada = add_person("ada", "admin", none)
    (renewed, ended) = tasks.all(
      () => ada.with_slow_body(1s).post("/accounts/2/token", "\{}"),
      () => {
        wait(500ms)
        admin().delete("/accounts/2/token")
      },
    )

    expect ended.status() == 204 and renewed.status() == 401
  })
}
