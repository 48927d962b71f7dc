// The departments that people belong to, and that are charged.
import error
import json { Json }
import sql { Row }
import server/db { Page, Tx }
import server/http { Created }
import ./access { Admin, Credential, Person }
import ./fields { Name, Paging }
import ./replies { Saved, saved }
import ./routes { Routes }

pub fn add_routes(edit router: any Routes of Credential) {
  router.add_query("GET /departments", list_departments)
  router.add_change_then("POST /departments", add_department, show_added)
}

data Department is Json, Row { id: Int, name: Text }
data NewDepartment is Json { name: Name }

fn list_departments(_: Person, edit tx: Tx, paging: Paging) -> Page<Department> {
  departments: sql.Rows<Department> = "select * from department"
  tx.page<Department>(departments, "id", paging.page())
}

fn add_department(_: Admin, edit tx: Tx, new: NewDepartment) -> Saved {
  id = tx.execute_one<Int>(
    "insert into department (name) values ({new.name}) on conflict do nothing returning id"
  ) else fail error.conflict("Another department has that name.", code: "name_taken")
  saved(id)
}

fn show_added(_: Admin, edit tx: Tx, id: Int) -> Created<Department>? {
  Created(try tx.one<Department>("select * from department where id = {id}"))
}
