import server/scenarios { anonymous }
import /src/scenes { each_text, logged_in, signed_up, stock_catalog, with_server }

with scenarios

test "only the operator adds a topic" {
  with_server(() => {
    expect anonymous().put("/topics/war", `{"name":"War"}`).status() == 401
    expect signed_up("ann").put("/topics/war", `{"name":"War"}`).status() == 403
    operator = logged_in("operator")
    expect operator.put("/topics/war", `{"name":"War"}`).status() == 204
    expect operator.put("/topics/War", `{"name":"War"}`).status() == 404
    expect operator.put("/topics/war", `{"name":" "}`).status() == 400
  })
}

test "only the operator adds a title, and its topics have to be known" {
  with_server(() => {
    (operator, ann) = (stock_catalog(), signed_up("ann"))
    expect ann.put("/titles/cats", `{"name":"Cats","level":1,"topics":[]}`).status() == 403
    misspelled = operator.put("/titles/cats", `{"name":"Cats","level":1,"topics":["animal"]}`)
    expect misspelled.status() == 400 and misspelled.contains("unknown_topic")
    expect operator.put("/titles/cats", `{"name":"Cats","level":-1,"topics":[]}`).status() == 400
    expect ann.get("/titles").int_at("items.size") == 4
  })
}

test "members read the catalog in pages" {
  with_server(() => {
    _ = stock_catalog()
    ann = signed_up("ann")
    expect each_text(ann.get("/topics"), "items", "id") == ["animals", "ghosts", "horror", "war"]

    first = ann.get("/titles?limit=3")
    expect each_text(first, "items", "id") == ["bears", "castle", "horse"]
    last = ann.get("/titles?from={first.text_at("next")}")
    expect each_text(last, "items", "id") == ["vampire"] and last.json_at("next") == "null"
  })
}
