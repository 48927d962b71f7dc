import keys { KeyChecks }
import server/scenarios { anonymous }
import ./helpers { admin, test_keys, with_server }

with scenarios
with Keys, KeyChecks = test_keys()

test "the admin adds departments, each with a name of its own" {
  with_server(() => {
    expect anonymous().post("/departments", `{"name":"Art"}`).status() == 401
    added = admin().post("/departments", `{"name":"Art"}`)
    expect added.status() == 201 and added.text_at("name") == "Art"
    expect admin().post("/departments", `{"name":"Art"}`).text_at("code") == "name_taken"
    expect admin().post("/departments", `{"name":" "}`).status() == 400
    expect admin().get("/departments").int_at("items.size") == 1
  })
}
