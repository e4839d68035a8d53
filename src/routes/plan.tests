import server/scenarios
import /src/scenes { signed_up, stock_catalog, with_server }

with scenarios

test "only the operator sets the bands" {
  with_server(() => {
    (operator, ann) = (stock_catalog(), signed_up("ann"))
    expect ann.get("/bands").int_at("handover_age") == 18

    plan = `{"bands":[{"name":"All","from_age":0,"blocked_topics":["horror"],`
      + `"controls":[],"views":[]}],"handover_age":16}`
    expect ann.put("/bands", plan).status() == 403
    expect operator.put("/bands", plan.replace("horror", "gore")).contains("unknown_topic")
    expect operator.put("/bands", plan.replace(":0", ":1")).status() == 400
    expect operator.put("/bands", plan).status() == 204
    expect ann.get("/bands").body == plan
  })
}
