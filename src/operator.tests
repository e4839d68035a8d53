import server/scenarios { TestClient, anonymous, as_user, start, wait }
import ./scenes {
  add_guardian, delete_login, family, logged_in, opened_account, signed_up, with_server,
}

with scenarios

// Restarts the server with this OPERATOR_NAME, which "" unsets.
fn start_naming(name: Str) {
  start(["OPERATOR_NAME={name}", "OPERATOR_PASSWORD={name} password"])
}

// The statuses of saving the bands, a title and a topic.
fn edits_by(client: TestClient) -> List<Int> {
  [
    client.put("/bands", client.get("/bands").body).status(),
    client.put("/titles/a", `{"name":"A","level":1,"topics":[]}`).status(),
    client.put("/topics/war", `{"name":"War"}`).status(),
  ]
}

const saved: List<Int> = [204, 204, 204]
const refused: List<Int> = [403, 403, 403]

test "an operator can't delete their login" {
  with_server(() => {
    operator = logged_in("operator")
    expect operator.call("DELETE", "/me", `{"password":"just a guess"}`).status() == 403
    reply = operator.call("DELETE", "/me", `{"password":"operator password"}`)
    expect reply.status() == 409 and reply.text_at("error") == "is_operator"
    expect edits_by(operator) == saved
  })
}

test "an operator who is replaced is an ordinary member, for good" {
  with_server(() => {
    (former, kit) = (logged_in("operator"), family("2015-06-15").kit)
    start_naming("olive")
    olive = logged_in("olive")
    expect edits_by(olive) == saved
    expect edits_by(former) == refused and edits_by(logged_in("operator")) == refused
    expect former.get("/bands").status() == 200

    for name in ["operator", "kit", ""] {
      start_naming(name)
      expect edits_by(olive) == saved
      expect edits_by(former) == refused and edits_by(kit) == refused
    }

    expect delete_login(former) == 204
  })
}

// Kit is a child, and the first operator is Kit's guardian.
table Person | login: Str {
  operator   | "operator"
  olive      | "olive"
  oscar      | "oscar@example.com"
  kit        | "kit"
}

type Step = name(Person, in_capitals: Bool, has_password: Bool) | name_nobody | leave(Person)
type Steps = List<Step> where it.size <= 10

test "whatever the starts name, only the newest operator edits, and the rest lose nothing" (
  steps: Steps,
) {
  set_time_limit(5m)
  with_server(() => {
    (first, kit) = (logged_in("operator"), signed_up("kit"))
    account = opened_account(kit, "2015-06-15")
    add_guardian(account, kit, first)
    var clients = Map.of_pairs([(Person.operator, first), (Person.kit, kit)])
    var ever_joined = Set.of(clients.keys()), newest = Person.operator
    for step in steps {
      match step {
        :name(person, in_capitals, has_password) => {
          name: Text = if in_capitals { person.login.upper_ascii() } else { person.login }
          password: Text = if has_password { "{person.login} password" } else { "" }
          start(["OPERATOR_NAME={name}", "OPERATOR_PASSWORD={password}"])
          if has_password and ever_joined.add(person) {
            clients[person] = logged_in(person.login)
            newest = person
          }
        }
        :name_nobody => start_naming("")
        :leave(person) => {
          client = clients.get(person) else continue
          has_to_stay = person == newest or person is :kit and clients.has(:operator)
          expect delete_login(client) == if has_to_stay { 409 } else { 204 }
          if not has_to_stay { _ = clients.swap_remove(person) }
        }
      }

      for person, client in clients {
        expect edits_by(client) == if person == newest { saved } else { refused }
        is_family = person is :operator | :kit and clients.has(:kit)
        expect client.get(account).status() == if is_family { 200 } else { 404 }
      }
    }
  })
}

test "a new OPERATOR_PASSWORD does nothing" {
  with_server(() => {
    start(["OPERATOR_PASSWORD=another password"])
    expect anonymous().post("/login", "name=operator&password=another+password", :form).status()
      == 401
    expect edits_by(logged_in("operator")) == saved
  })
}

test "whatever fails as an operator is replaced, exactly one is left" {
  set_time_limit(5m)
  with_server(() => {
    former = logged_in("operator")
    simulate(() => {
      start_naming("olive")
      start_naming("")
    })

    reply = anonymous().post("/login", "name=olive&password=olive+password", :form)
    is_replaced = reply.status() == 200
    expect edits_by(former) == if is_replaced { refused } else { saved }
    if is_replaced { expect edits_by(as_user("olive").with_login(reply)) == saved }
  })
}

test "an operator is found on a later page of members, and then leaves under an email address" {
  set_time_limit(5m)
  with_server(() => {
    for n in 0..page_size {
      _ = signed_up("member{n}")
      wait(10s)  // One address may join 600 times an hour.
    }

    start_naming("oscar@example.com")
    oscar = logged_in("oscar@example.com")
    expect edits_by(oscar) == saved
    start_naming("olive")
    expect edits_by(oscar) == refused and delete_login(oscar) == 204
  })
}
