import server/scenarios { anonymous }
import /src/scenes {
  each_text, family, logged_in, signed_up, stock_catalog, stock_two_titles, with_server,
}

with scenarios

test "only the operator adds a topic" {
  with_server(() => {
    expect anonymous().put("/topics/war", `{"name":"War"}`).status() == 401
    expect signed_up("ann").put("/topics/war", `{"name":"War"}`).status() == 403
    operator = logged_in("operator")
    expect operator.put("/topics/war", `{"name":"War"}`).status() == 204
    expect operator.put("/topics/War", `{"name":"War"}`).status() == 404
    expect operator.put("/topics/war", `{"name":" "}`).status() == 400
  })
}

test "only the operator adds a title, and its topics have to be known" {
  with_server(() => {
    (operator, ann) = (stock_catalog(), signed_up("ann"))
    expect ann.put("/titles/cats", `{"name":"Cats","level":1,"topics":[]}`).status() == 403
    misspelled = operator.put("/titles/cats", `{"name":"Cats","level":1,"topics":["animal"]}`)
    expect misspelled.status() == 400 and misspelled.contains("unknown_topic")
    expect operator.put("/titles/cats", `{"name":"Cats","level":-1,"topics":[]}`).status() == 400
    expect ann.get("/titles").int_at("items.size") == 4
  })
}

test "members read the catalog in pages" {
  with_server(() => {
    _ = stock_catalog()
    ann = signed_up("ann")
    expect each_text(ann.get("/topics"), "items", "id") == ["animals", "ghosts", "horror", "war"]

    first = ann.get("/titles?limit=3")
    expect each_text(first, "items", "id") == ["bears", "castle", "horse"]
    last = ann.get("/titles?from={first.text_at("next")}")
    expect each_text(last, "items", "id") == ["vampire"] and last.json_at("next") == "null"
  })
}

test "a guardian blocks at most 500 topics, and a page has 50 unless it asks for 1 to 200" {
  with_server(() => {
    (operator, home) = (stock_two_titles(), family("2015-06-15"))
    topics = List<Text>.filled_by(501, n => "topic-{n}")
    for topic in topics {
      expect operator.put("/topics/{topic}", `{"name":"A topic"}`).status() == 204
    }

    for (count, status) in [(500, 204), (501, 400)] {
      limits = json.object().put("blocked_topics", copy topics[..count]).finish()
      expect home.ann.put("{home.account}/limits", limits).status() == status
    }

    shown = home.ann.get("{home.account}/choices")
    at = each_text(shown, "guardians", "member").find("ann") else panic("a guardian is listed")
    expect shown.int_at("guardians.{at}.limits.blocked_topics.size") == 500

    expect home.ann.get("/topics").int_at("items.size") == 50
    expect home.ann.get("/topics?limit=200").int_at("items.size") == 200
    for limit in [0, 201] { expect home.ann.get("/topics?limit={limit}").status() == 400 }
  })
}
