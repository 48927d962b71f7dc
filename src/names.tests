// Departments, suppliers and one supplier's items each need a name of their own.
import json
import keys { KeyChecks }
import random
import sql
import tasks
import server/scenarios { Reply, wait }
import server/test_db
import ./helpers {
  Office, add_person, add_supplier, admin, approved, listed, migrations_before, open_office,
  order_now, test_keys, with_server,
}
import ./main

with scenarios
with Keys, KeyChecks = test_keys()

type Kind = department | supplier | item

table path_of(kind: Kind) -> Str {
  :department => "/departments"
  :supplier   => "/suppliers"
  :item       => "/items"
}

fn add(kind: Kind, name: Str, supplier_id: Int = 1) -> Reply {
  named = json.object().put("name", name)
  match kind {
    :department => admin().post("/departments", named.finish())
    :supplier =>
      admin().post("/suppliers", named.put("lead_days", 5).put("minimum_order", 0).finish())
    :item => admin().post(
      "/suppliers/{supplier_id}/items",
      named.put("case_size", 12).put("case_price", 30).finish(),
    )
  }
}

fn rename(kind: Kind, id: Int, name: Str) -> Reply {
  admin().patch("{path_of(kind)}/{id}", json.object().put("name", name).finish())
}

test "a name that differs only in its capitals or the spaces around it is taken" {
  with_server(() => {
    Office { pens, paper, .. } = open_office()
    for name in ["art", " ART "] {
      expect add(:department, name).text_at("code") == "name_taken"
    }

    expect add(:department, "Art 2").status() == 201
    expect add(:supplier, "acme").status() == 409
    expect add(:item, "pens ").status() == 409
    expect rename(:item, paper, "PENS").status() == 409
    expect rename(:item, pens, "PENS").status() == 200
    expect listed(admin(), "/items", ["name"]) == ["PENS", "Paper"]
    expect add(:item, "pens", add_supplier("Bolt", 1, 0)).status() == 201
  })
}

const near_copies: Sql = """
  with named as (insert into department (name) values ('Art'), ('art')),
    supplied as (
      insert into supplier (name, lead_days, minimum_order) values ('Acme', 5, 0), ('acme', 5, 0)),
    reviewed as (insert into review values (1, now()), (2, now()))
  insert into item (supplier_id, name, case_size, case_price, is_available)
  values (1, 'Pens', 12, 30, true), (1, 'pens', 12, 30, true)
  """

fn with_near_copies(scene: fn()) {
  older = migrations_before("create unique index department_name_is_its_own")
  test_db.run(main.main, older, inserts: [near_copies], scene)
}

test "near copies that an older build saved stay as they are, and can be used" {
  with_near_copies(() => {
    expect listed(admin(), "/departments", ["name"]) == ["Art", "art"]
    expect listed(admin(), "/items", ["name"]) == ["Pens", "pens"]
    expect admin().patch("/items/2", `{"case_price":31}`).status() == 200
    expect admin().patch("/suppliers/2", `{"lead_days":4}`).status() == 200
    _ = approved(add_person("ann", "staff", 2), "2027-03-31", [(2, 7)])
    expect order_now(1).json_at("total") == "31.00"

    expect add(:department, "ART").text_at("code") == "name_taken"
    expect add(:item, "PENS").status() == 409
  })
}

// ## Any spelling

// Spellings in one row are the same name, and no others are.
const spellings: List<List<Str>> = [
  ["Art", "art", "ART", " Art", "aRt\t", "\r\nart \n"],
  ["Acme", "acme", "ACME "],
  ["Pens", "pens", " PENS"],
  ["A rt", "a RT"],
  ["A  rt"],
  ["Art\u{a0}", "ART\u{a0} "],
  ["Été", "ÉTé"],
  ["été"],
  ["The quick brown fox jumps over a lazy dog", "THE QUICK BROWN FOX JUMPS OVER A LAZY DOG"],
]

fn is_same_name(a: Str, b: Str) -> Bool { spellings.any(row => row.has(a) and row.has(b)) }

fn names_of(kind: Kind) -> List<Text> {
  reply = admin().get(path_of(kind))
  List.filled_by(reply.int_at("items.size"), at => reply.text_at("items.{at}.name"))
}

// This begins with two near copies, so it also renames each of those, in either order.
test "a name is refused just if it's new to its owner and another has it, in any spelling" {
  set_time_limit(5m)
  kind = each(Kind.all)
  var rng = random.new(each(0..4))
  all_spellings = spellings.flat_map(row => row)
  with_near_copies(() => {
    var names = names_of(kind), ids: List<Int> = [1, 2]
    as_for_exact_copy = add(kind, names[0]).body
    for _ in 0..60 {
      name = all_spellings[rng.below(all_spellings.size)]
      renamed: Int? = if kind != :department and rng.chance(0.6) {
        rng.below(ids.size)
      } else {
        none
      }

      reply = if renamed is some(at) { rename(kind, ids[at], name) } else { add(kind, name) }

      var others = copy names
      is_unchanged = renamed is some(at) and others.remove(at) == name
      if not is_unchanged and others.any(other => is_same_name(other, name)) {
        expect reply.status() == 409 and reply.body == as_for_exact_copy
      } else if renamed is some(at) {
        expect reply.status() == 200
        names[at] = name
      } else {
        expect reply.status() == 201
        ids.push(reply.int_at("id"))
        names.push(name)
      }

      expect names_of(kind) == names
    }
  })
}

test "either of two old near copies keeps their name taken, even from the other" {
  (kind, name) = each((Kind.supplier, "ACME"), (Kind.item, "PENS"))
  (first, second) = each((1, 2), (2, 1))
  with_near_copies(() => {
    expect rename(kind, first, names_of(kind)[first - 1]).status() == 200
    expect rename(kind, first, name).status() == 409
    expect rename(kind, first, "Other").status() == 200
    expect add(kind, name).status() == 409
    expect rename(kind, second, name).status() == 200
  })
}

test "of several spellings that come at once, just one is saved" {
  kind = each(Kind.all)
  delay = 500us * each(0..4)
  with_near_copies(() => {
    as_for_exact_copy = add(kind, names_of(kind)[0]).body
    replies = tasks.map_index(4, i => {
      wait(delay * i)
      name = ["Law", "law", " LAW", "lAw "][i]
      if kind != :department and i % 2 == 0 {
        rename(kind, 1 + i / 2, name)
      } else {
        add(kind, name)
      }
    })

    expect replies.count(reply => reply.status() is 200 | 201) == 1
    expect replies.count(reply => reply.status() == 409 and reply.body == as_for_exact_copy) == 3
    expect names_of(kind).count(name => name.trim().lower_ascii() == "law") == 1
  })
}
