// The numbered cases are the owner's.
import server/scenarios { Reply, TestClient, day, move_clock }
import /src/scenes {
  Family, add_guardian, each_text, family, logged_in, opened_account, plan_until, save_plan,
  signed_up, stock_catalog, with_server,
}

with scenarios

fn put_title(operator: TestClient, id: Str, name: Str, level: Int, topics: List<Text>) {
  sent = json.object().put("name", name).put("level", level).put("topics", topics).finish()
  expect operator.put("/titles/{id}", sent).status() == 204
}

const strict_limits = `{"max_level":5,"blocked_topics":["ghosts"]}`

// Kit is 11. Ann's highest level is 5, and she blocks ghosts. Bo blocks ghosts and war.
fn two_households() -> Family {
  (operator, home) = (stock_catalog(), family("2015-12-01"))
  put_title(operator, "bears", "Three Bears", 2, [])
  put_title(operator, "castle", "The Haunted Castle", 6, ["ghosts"])
  put_title(operator, "moor", "The Moor", 3, ["ghosts"])
  put_title(operator, "trench", "The Trench", 4, ["war"])
  put_title(operator, "tome", "A Tome", 10, [])
  expect home.ann.put("{home.account}/limits", strict_limits).status() == 204
  expect home.bo.put("{home.account}/limits", `{"blocked_topics":["ghosts","war"]}`).status() == 204
  home
}

fn Family.ask(self, title: Str, body: Str = "") -> Reply {
  @kit.put("{@account}/requests/{title}", body)
}

fn Family.requests(self, viewer: TestClient) -> Reply { viewer.get("{@account}/requests") }

// Kit's list, as in "castle waiting".
fn Family.statuses(self) -> List<Text> {
  list = @requests(@kit)
  statuses = each_text(list, "items", "status")
  var found = List<Text>()
  for at, title in each_text(list, "items", "title") { found.push("{title} {statuses[at]}") }
  found
}

// Who holds up the oldest request.
fn Family.holders(self) -> List<Text> { each_text(@requests(@ann), "items.0.held_by", "member") }

fn Family.approve(self, guardian: TestClient, title: Str) {
  expect guardian.put("{@account}/approvals/{title}", "").status() == 204
}

fn refusal(reply: Reply) -> Text { "{reply.status()} {reply.text_at("error")}" }

// One field of each item on each page of a list.
fn paged(viewer: TestClient, path: Str, limit: Int, field: Str) -> List<List<Text>> {
  var pages = List<List<Text>>(), from = Text("")
  loop {
    page = viewer.get("{path}?limit={limit}&from={from}")
    pages.push(each_text(page, "items", field))
    if page.json_at("next") == "null" { return pages }
    from = page.text_at("next")
  }
}

test "case 1: a request waits for each guardian who holds its title up" {
  with_server(() => {
    home = two_households()
    expect home.ask("castle", `{"note":"For book club"}`).status() == 204
    at = home.requests(home.kit).json_at("items.0.at")
    shared = `{"title":"castle","name":"The Haunted Castle","note":"For book club","at":`
      + at
      + `,"status":"waiting"`
    held_by = `,"held_by":[{"member":"ann","level":true,"topics":["ghosts"]},`
      + `{"member":"bo","level":false,"topics":["ghosts"]}]`
    expect home.requests(home.kit).body == `{"items":[` + shared + `}],"next":null}`
    expect home.requests(home.ann).json_at("items.0") == shared + held_by + `}`

    home.approve(home.ann, "castle")
    expect home.statuses() == ["castle waiting"] and home.holders() == ["bo"]

    home.approve(home.bo, "castle")
    expect home.statuses() == ["castle open"] and home.holders() == []
    expect home.open("castle").status() == 201
    expect home.ask("castle").status() == 204

    expect home.bo.delete("{home.account}/approvals/castle").status() == 204
    expect home.statuses() == ["castle waiting"] and home.holders() == ["bo"]
  })
}

test "case 2: only the reader asks, and only for a title that a guardian could open" {
  with_server(() => {
    (home, gran, eve) = (two_households(), signed_up("gran"), signed_up("eve"))
    expect refusal(home.ask("bears")) == "409 already_open"
    expect refusal(home.ask("tome")) == "409 beyond_band"
    for unknown in ["nope", "No.Slug"] { expect home.ask(unknown).status() == 404 }
    expect home.ask("castle", json.object().put("note", "é".repeat(200) + "a").finish()).status()
      == 400

    castle = "{home.account}/requests/castle"
    expect home.ann.put("{home.account}/relatives/gran", `{"days":7}`).status() == 204
    expect refusal(home.ann.put(castle, "")) == "403 not_reader"
    for reply in [home.requests(gran), gran.put(castle, "")] {
      expect refusal(reply) == "403 not_family"
    }

    for reply in [home.requests(eve), eve.put(castle, "")] { expect reply.status() == 404 }
    expect home.statuses() == []

    tome = "{home.account}/shelf/tome"
    expect home.ann.get(tome).text_at("refusal") == "band_level"
    expect home.ann.get(tome).json_at("held_by") == `[{"member":"ann","level":true,"topics":[]}]`
    expect home.kit.get(tome).body == `{"may_open":false,"refusal":"band_level"}`

    expect home.ask("castle", json.object().put("note", "é".repeat(200)).finish()).status() == 204
    expect home.ask("moor", `{}`).status() == 204
    expect home.requests(home.kit).json_at("items.1.note") == "null"
  })
}

test "case 5: a request in private time is shown, and follows exceptions and the catalog" {
  with_server(() => {
    (home, operator) = (two_households(), logged_in("operator"))
    expect home.set_private_time(true).status() == 204
    expect home.ask("castle").status() == 204
    (exceptions, ghosts) = ("{home.account}/exceptions", `{"topics":["ghosts"]}`)
    before = home.requests(home.ann).body
    expect home.ann.put(exceptions, ghosts).status() == 204
    expect home.requests(home.ann).body == before and home.holders() == ["ann", "bo"]

    expect home.bo.put(exceptions, ghosts).status() == 204
    expect home.requests(home.bo).json_at("items.0.held_by")
      == `[{"member":"ann","level":true,"topics":[]}]`

    put_title(operator, "castle", "The Haunted Castle", 10, ["ghosts"])
    expect home.statuses() == ["castle beyond_band"]
    put_title(operator, "castle", "The Haunted Castle", 6, ["ghosts"])
    expect home.statuses() == ["castle waiting"]
  })
}

// A reader whose only guardian is Ann, with these limits.
fn ward_of(ann: TestClient, name: Str, born: Str, limits: Str) -> Family {
  reader = signed_up(name)
  account = opened_account(reader, born)
  add_guardian(account, reader, ann)
  expect ann.put("{account}/limits", limits).status() == 204
  Family { kit: reader, account, ann, bo: ann }
}

test "case 6: requests follow a birthday, and stop with the approvals" {
  with_server(() => {
    ann = two_households().ann
    lee = ward_of(ann, "lee", "2014-03-02", `{"max_level":5}`)
    teen = ward_of(ann, "max", "2011-03-02", `{"blocked_topics":["war"]}`)
    expect lee.ask("castle").status() == 204 and teen.ask("trench").status() == 204

    move_clock(day)
    expect lee.statuses() == ["castle open"]
    expect teen.statuses() == [] and teen.requests(ann).int_at("items.size") == 0
    for title in ["nope", "No.Slug", "trench"] {
      expect refusal(teen.ask(title)) == "403 control_ended"
    }

    save_plan(logged_in("operator"), plan_until(16))
    expect teen.requests(ann).status() == 404
    expect teen.statuses() == [] and refusal(teen.ask("nope")) == "403 control_ended"
  })
}

test "a request ends after 30 days, and asking again before then changes nothing" {
  with_server(() => {
    home = two_households()
    expect home.ask("moor").status() == 204
    before = home.requests(home.kit).body
    move_clock(day * 30 - 1m)
    kit = logged_in("kit")
    expect kit.put("{home.account}/requests/moor", `{"note":"Please"}`).status() == 204
    expect home.requests(kit).body == before

    move_clock(1m)
    expect home.requests(kit).int_at("items.size") == 0
    expect kit.put("{home.account}/requests/moor", `{"note":"Please"}`).status() == 204
    expect home.requests(kit).text_at("items.0.note") == "Please"
  })
}

test "the list is paged oldest first, and another list's cursor gets the first page" {
  with_server(() => {
    home = two_households()
    jo = ward_of(home.ann, "jo", "2017-12-01", strict_limits)
    for title in ["trench", "castle", "moor"] {
      expect home.ask(title).status() == 204
      move_clock(1s)
    }

    list = "{home.account}/requests"
    expect paged(home.kit, list, 2, "title") == [["trench", "castle"], ["moor"]]
    expect paged(home.bo, list, 3, "title") == [["trench", "castle", "moor"]]

    for title in ["castle", "moor"] { expect jo.ask(title).status() == 204 }
    others = home.ann.get("{jo.account}/requests?limit=1").text_at("next")
    for from in [others, "junk", "a.b.c.d"] {
      expect home.ann.get("{list}?from={from}").body == home.requests(home.ann).body
    }
  })
}
