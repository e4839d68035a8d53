import server/scenarios { anonymous }
import /src/scenes { logged_in, signed_up, with_server }

with scenarios

test "only the operator adds a topic" {
  with_server(() => {
    expect anonymous().put("/topics/war", `{"name":"War"}`).status() == 401
    expect signed_up("ann").put("/topics/war", `{"name":"War"}`).status() == 403
    operator = logged_in("operator")
    expect operator.put("/topics/war", `{"name":"War"}`).status() == 204
    expect operator.put("/topics/War", `{"name":"War"}`).status() == 404
    expect operator.put("/topics/war", `{"name":" "}`).status() == 400
  })
}
