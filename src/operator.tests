import server/scenarios { TestClient, start }
import ./scenes { delete_login, family, logged_in, with_server }

with scenarios

// Restarts the server with this OPERATOR_NAME, which "" unsets.
fn start_naming(name: Str) {
  start(["OPERATOR_NAME={name}", "OPERATOR_PASSWORD={name} password"])
}

// The statuses of saving the bands, a title and a topic.
fn edits_by(client: TestClient) -> List<Int> {
  [
    client.put("/bands", client.get("/bands").body).status(),
    client.put("/titles/a", `{"name":"A","level":1,"topics":[]}`).status(),
    client.put("/topics/war", `{"name":"War"}`).status(),
  ]
}

const saved: List<Int> = [204, 204, 204]
const refused: List<Int> = [403, 403, 403]

test "an operator can't delete their login" {
  with_server(() => {
    operator = logged_in("operator")
    expect operator.call("DELETE", "/me", `{"password":"just a guess"}`).status() == 403
    reply = operator.call("DELETE", "/me", `{"password":"operator password"}`)
    expect reply.status() == 409 and reply.text_at("error") == "is_operator"
    expect edits_by(operator) == saved
  })
}

test "an operator who is replaced is an ordinary member, for good" {
  with_server(() => {
    (former, kit) = (logged_in("operator"), family("2015-06-15").kit)
    start_naming("olive")
    olive = logged_in("olive")
    expect edits_by(olive) == saved
    expect edits_by(former) == refused and edits_by(logged_in("operator")) == refused
    expect former.get("/bands").status() == 200

    for name in ["operator", "kit", ""] {
      start_naming(name)
      expect edits_by(olive) == saved
      expect edits_by(former) == refused and edits_by(kit) == refused
    }

    expect delete_login(former) == 204
  })
}
