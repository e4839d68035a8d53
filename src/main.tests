// Tests of the whole server. They find each route by themselves.
import json
import server/access_test { Customer }
import server/request_search
import server/scenarios
import ./scenes {
  add_guardian, delete_login, each_text, family, invite_guardian, logged_in, opened_account,
  signed_up, stock_catalog, with_server,
}

with scenarios

fn set_up_family(name: Str) -> Customer {
  passwords =
    json.object().put("old_password", "{name} password").put("new_password", "{name} password")
  _ = signed_up(name).put("/me/password", passwords.finish())
  (kit, ann, bo) = (logged_in(name), signed_up("{name}-ann"), signed_up("{name}-bo"))
  baby = signed_up("{name}-baby")
  account = opened_account(kit, "2016-06-15")
  add_guardian(account, kit, ann)
  add_guardian(account, ann, bo)
  expect invite_guardian(opened_account(baby, "2026-01-01"), baby, ann.name).status() == 204

  operator = stock_catalog()
  expect operator.put("/bands", operator.get("/bands").body).status() == 204
  expect ann.put("{account}/limits", `{"max_level":3,"blocked_topics":["war"]}`).status() == 204
  expect ann.put("{account}/approvals/horse", "").status() == 204
  expect ann.put("{account}/exceptions", `{"titles":["horse"],"topics":["war"]}`).status() == 204
  expect kit.get("{account}/shelf/bears").status() == 200
  note = json.object().put("note", "Please, from {name}").finish()
  expect operator.put("/titles/siege", `{"name":"Siege","level":4,"topics":[]}`).status() == 204
  expect kit.put("{account}/requests/siege", note).status() == 204
  expect kit.delete("{account}/requests/siege").status() == 204
  for title in ["siege", "vampire"] {
    expect kit.put("{account}/requests/{title}", note).status() == 204
  }

  expect ann.put("{account}/requests/vampire/decline", "").status() == 204
  (gran, uncle) = (signed_up("{name}-gran"), signed_up("{name}-uncle"))
  for relative in [gran.name, uncle.name] {
    expect ann.put("{account}/relatives/{relative}", `{"days":7}`).status() == 204
  }

  expect kit.post("{account}/readings", `{"title":"bears"}`).status() == 201
  expect kit.put("{account}/private-time", `{"is_on":true}`).status() == 204
  expect kit.put("{account}/bookmarks/bears", `{"page":4}`).status() == 204
  expect delete_login(signed_up("{name}-gone")) == 204
  Customer {
    people: [ann, kit, baby, gran],
    staff: [operator],
    staff_only: ["PUT /bands", "PUT /topics/*", "PUT /titles/*"],
    leavers: [
      (bo, bo.new_request("DELETE", "{account}/guardians/me", "")),
      (uncle, ann.new_request("PUT", "{account}/relatives/{uncle.name}/refusal", "")),
    ],
  }
}

// This fails if one family can see or change another's data.
test "each route keeps families apart" {
  set_time_limit(5m)
  access_test.run(with_server, set_up_family, [
    :shared("GET /bands"),
    :shared("GET /topics"),
    :shared("GET /titles"),
    // Any member can be invited by name.
    :shared_input("PUT /readers/:reader/invitation", "member"),
    :shared_input("/readers/:reader/relatives/*", "member"),
  ])
}

// This sends thousands of generated requests, and fails if one breaks a rule on the data, causes
// a panic or gets a 500.
test "no sequence of requests breaks a rule" (seed: request_search.Seed) {
  set_time_limit(5m)
  request_search.run(with_server, seed, set_up_family)
}

// This runs many times, each with a different crash, power loss or disk fault inside `simulate`.
test "whatever fails, private reading stays private and what was acknowledged is kept" {
  set_time_limit(5m)
  with_server(() => {
    _ = stock_catalog()
    home = family("2016-06-15")
    (readings, bookmarks) = ("{home.account}/readings", "{home.account}/bookmarks")
    retrying = home.kit.with_header("idempotency-key", "bears")
    (went_private, marked) = simulate(() => {
      _ = retrying.post(readings, `{"title":"bears"}`)
      is_private = home.set_private_time(true).end is :status(204)
      if is_private { _ = home.open("castle") }
      (is_private, home.kit.put("{bookmarks}/castle", `{"page":4}`).end is :status(204))
    })

    if went_private { expect home.open("horse").json_at("is_private") == "true" }
    if marked { expect home.kit.get(bookmarks).int_at("items.0.page") == 4 }
    expect home.history(home.ann).all(title => title == "bears")

    // An app that got no reply tries again, and the reading is recorded once.
    expect retrying.post(readings, `{"title":"bears"}`).status() == 201
    expect each_text(home.kit.get(readings), "items", "title").count(title => title == "bears") == 1
  })
}
