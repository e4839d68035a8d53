// The numbered cases are the owner's.
import tasks
import server/scenarios { Reply, TestClient, day, kill, move_clock, start, stored_rows }
import /src/core/bands { Plan, first_plan }
import /src/scenes {
  Family, add_guardian, each_text, family, logged_in, opened_account, plan_showing, plan_until,
  put_title, save_plan, signed_up, stock_catalog, with_server,
}

with scenarios

const strict_limits = `{"max_level":5,"blocked_topics":["ghosts"]}`

// Kit is 11. Ann's highest level is 5, and she blocks ghosts. Bo blocks ghosts and war.
fn two_households() -> Family {
  (operator, home) = (stock_catalog(), family("2015-12-01"))
  put_title(operator, "bears", "Three Bears", 2, [])
  put_title(operator, "castle", "The Haunted Castle", 6, ["ghosts"])
  put_title(operator, "moor", "The Moor", 3, ["ghosts"])
  put_title(operator, "trench", "The Trench", 4, ["war"])
  put_title(operator, "tome", "A Tome", 10, [])
  home.set_limits()
  home
}

fn Family.set_limits(self) {
  expect @ann.put("{@account}/limits", strict_limits).status() == 204
  expect @bo.put("{@account}/limits", `{"blocked_topics":["ghosts","war"]}`).status() == 204
}

fn Family.ask(self, title: Str, body: Str = "") -> Reply {
  @kit.put("{@account}/requests/{title}", body)
}

fn Family.withdraw(self, title: Str) -> Reply { @kit.delete("{@account}/requests/{title}") }

fn Family.decline(self, guardian: TestClient, title: Str) -> Reply {
  guardian.put("{@account}/requests/{title}/decline", "")
}

// Lets days pass, and signs everyone in again.
fn Family.after(self, days: Int) -> Family {
  move_clock(day * days)
  Family { ..self, kit: logged_in(@kit.name), ann: logged_in(@ann.name), bo: logged_in(@bo.name) }
}

fn Family.requests(self, viewer: TestClient) -> Reply { viewer.get("{@account}/requests") }

// Kit's list, as in "castle waiting".
fn Family.statuses(self) -> List<Text> {
  list = @requests(@kit)
  statuses = each_text(list, "items", "status")
  var found = List<Text>()
  for at, title in each_text(list, "items", "title") { found.push("{title} {statuses[at]}") }
  found
}

// Who holds up the oldest request.
fn Family.holders(self) -> List<Text> { each_text(@requests(@ann), "items.0.held_by", "member") }

fn inbox(member: TestClient) -> List<Text> { each_text(member.get("/inbox"), "items", "title") }

// The titles in Ann's inbox and in Bo's.
fn Family.inboxes(self) -> List<Text> { [@ann, @bo].map(guardian => inbox(guardian).join(" ")) }

fn Family.approve(self, guardian: TestClient, title: Str) {
  expect guardian.put("{@account}/approvals/{title}", "").status() == 204
}

fn refusal(reply: Reply) -> Text { "{reply.status()} {reply.text_at("error")}" }

// One field of each item on each page of a list.
fn paged(viewer: TestClient, path: Str, limit: Int, field: Str) -> List<List<Text>> {
  var pages = List<List<Text>>(), from = Text("")
  loop {
    page = viewer.get("{path}?limit={limit}&from={from}")
    pages.push(each_text(page, "items", field))
    if page.json_at("next") == "null" { return pages }
    from = page.text_at("next")
  }
}

test "case 1: a request waits for each guardian who holds its title up" {
  with_server(() => {
    home = two_households()
    expect home.ask("castle", `{"note":"For book club"}`).status() == 204
    at = home.requests(home.kit).json_at("items.0.at")
    shared = `{"title":"castle","name":"The Haunted Castle","note":"For book club","at":`
      + at
      + `,"status":"waiting"`
    held_by = `,"held_by":[{"member":"ann","level":true,"topics":["ghosts"],"has_declined":false},`
      + `{"member":"bo","level":false,"topics":["ghosts"],"has_declined":false}]`
    for_guardians = held_by + `,"was_opened":false`
    expect home.requests(home.kit).body == `{"items":[` + shared + `}],"next":null}`
    expect home.requests(home.ann).json_at("items.0") == shared + for_guardians + `}`
    reader =
      `{"reader":"` + home.account.trim_prefix("/readers/") + `","reader_name":"kit the reader",`
    for guardian in [home.ann, home.bo] {
      expect guardian.get("/inbox").body
        == `{"items":[` + reader + shared[1..] + for_guardians + `}],"next":null}`
    }

    home.approve(home.ann, "castle")
    expect home.statuses() == ["castle waiting"] and home.holders() == ["bo"]
    expect home.inboxes() == ["", "castle"]

    home.approve(home.bo, "castle")
    expect home.statuses() == ["castle open"] and home.holders() == []
    expect home.inboxes() == ["", ""]
    expect home.open("castle").status() == 201
    expect home.ask("castle").status() == 204

    expect home.bo.delete("{home.account}/approvals/castle").status() == 204
    expect home.statuses() == ["castle waiting"] and home.holders() == ["bo"]
    expect home.inboxes() == ["", "castle"]
  })
}

test "case 2: only the reader asks, and only for a title that a guardian could open" {
  with_server(() => {
    (home, gran, eve) = (two_households(), signed_up("gran"), signed_up("eve"))
    expect refusal(home.ask("bears")) == "409 already_open"
    expect refusal(home.ask("tome")) == "409 beyond_band"
    for unknown in ["nope", "No.Slug"] { expect home.ask(unknown).status() == 404 }
    expect home.ask("castle", json.object().put("note", "é".repeat(200) + "a").finish()).status()
      == 400

    castle = "{home.account}/requests/castle"
    expect home.ann.put("{home.account}/relatives/gran", `{"days":7}`).status() == 204
    expect refusal(home.ann.put(castle, "")) == "403 not_reader"
    expect refusal(home.ann.delete(castle)) == "403 not_reader"
    expect refusal(home.decline(home.kit, "castle")) == "403 not_guardian"
    for title in [Text("castle"), "nope", "No.Slug", "a".repeat(4_000)] {
      expect home.decline(home.ann, title).status() == 404 and home.withdraw(title).status() == 204
    }

    for (outsider, refused) in [(gran, "403 not_family"), (eve, "404 not_found")] {
      for reply in [
        home.requests(outsider),
        outsider.put(castle, ""),
        outsider.delete(castle),
        home.decline(outsider, "castle"),
      ] {
        expect refusal(reply) == refused
      }
    }

    expect home.statuses() == []

    tome = "{home.account}/shelf/tome"
    expect home.ann.get(tome).text_at("refusal") == "band_level"
    expect home.ann.get(tome).json_at("held_by")
      == `[{"member":"ann","level":true,"topics":[],"has_declined":false}]`
    expect home.kit.get(tome).body == `{"may_open":false,"refusal":"band_level"}`

    expect home.ask("castle", json.object().put("note", "é".repeat(200)).finish()).status() == 204
    expect home.ask("moor", `{}`).status() == 204
    expect home.requests(home.kit).json_at("items.1.note") == "null"
    for member in [home.kit, gran, eve, logged_in("operator")] { expect inbox(member) == [] }
  })
}

test "case 3: a decline stays for 30 days, and Kit's replies are the same whoever made it" {
  is_swapped = each(false, true)
  with_server(() => {
    var home = two_households()
    if is_swapped {
      home = Family { ..home, ann: home.bo, bo: home.ann }
      home.set_limits()
    }

    expect home.ask("trench").status() == 204
    move_clock(1s)
    expect home.ask("moor").status() == 204
    waiting = home.requests(home.kit).body

    home = home.after(10)
    expect refusal(home.decline(home.ann, "trench")) == "409 not_holding"
    expect home.decline(home.bo, "trench").status() == 204
    expect refusal(home.withdraw("trench")) == "409 declined"
    expect home.ask("trench", `{"note":"Please"}`).status() == 204
    expect home.statuses() == ["trench declined", "moor waiting"]
    expect home.inboxes() == ["moor", "moor"]
    expect home.requests(home.kit).body.replace("declined", "waiting") == waiting
    verdict = "{home.account}/shelf/trench"
    expect home.ann.get(verdict).json_at("held_by.0.has_declined") == "true"

    home = home.after(10)
    expect home.decline(home.bo, "trench").status() == 204
    kill()
    start([])

    home = home.after(11)
    expect home.statuses() == ["trench declined"] and home.inboxes() == ["", ""]
    expect home.decline(home.bo, "moor").status() == 404

    home = home.after(10)
    expect home.statuses() == []
    expect home.ann.get(verdict).json_at("held_by.0.has_declined") == "false"
    expect home.ask("trench").status() == 204
    expect home.statuses() == ["trench waiting"]
  })
}

test "case 4: a decline counts while its guardian holds the title up, and goes when they leave" {
  with_server(() => {
    home = two_households()
    expect home.ask("castle").status() == 204 and home.decline(home.ann, "castle").status() == 204
    expect home.statuses() == ["castle declined"] and home.inboxes() == ["", ""]
    expect each_text(home.requests(home.bo), "items.0.held_by", "has_declined") == ["true", "false"]

    home.approve(home.ann, "castle")
    expect home.statuses() == ["castle waiting"] and home.inboxes() == ["", "castle"]
    expect refusal(home.decline(home.ann, "castle")) == "409 not_holding"
    expect home.decline(home.bo, "castle").status() == 204
    expect home.statuses() == ["castle declined"]

    expect home.bo.delete("{home.account}/guardians/me").status() == 204
    expect home.statuses() == ["castle open"]
    add_guardian(home.account, home.ann, home.bo)
    expect home.bo.put("{home.account}/limits", `{"blocked_topics":["ghosts"]}`).status() == 204
    expect home.statuses() == ["castle waiting"]
    expect home.requests(home.bo).json_at("items.0.held_by.0.has_declined") == "false"

    for _ in 0..2 { expect home.withdraw("castle").status() == 204 }
    expect home.statuses() == [] and home.requests(home.ann).int_at("items.size") == 0
    expect home.inboxes() == ["", ""]
  })
}

test "each new decline restarts the 30 days, even if it stops counting or its guardian leaves" {
  with_server(() => {
    var home = two_households()
    expect home.ask("castle").status() == 204 and home.decline(home.ann, "castle").status() == 204
    home = home.after(20)
    expect home.decline(home.bo, "castle").status() == 204
    expect home.bo.delete("{home.account}/guardians/me").status() == 204
    home.approve(home.ann, "castle")

    home = home.after(29)
    expect home.statuses() == ["castle open"]
    expect home.ann.delete("{home.account}/approvals/castle").status() == 204
    expect home.statuses() == ["castle declined"]
    expect home.decline(home.ann, "castle").status() == 204
    expect home.after(1).statuses() == []
  })
}

test "case 5: a request in private time is shown, and follows exceptions and the catalog" {
  with_server(() => {
    (home, operator) = (two_households(), logged_in("operator"))
    expect home.set_private_time(true).status() == 204
    expect home.ask("castle").status() == 204
    expect home.inboxes() == ["castle", "castle"]
    (exceptions, ghosts) = ("{home.account}/exceptions", `{"topics":["ghosts"]}`)
    before = home.requests(home.ann).body
    expect home.ann.put(exceptions, ghosts).status() == 204
    expect home.requests(home.ann).body == before and home.holders() == ["ann", "bo"]

    expect home.bo.put(exceptions, ghosts).status() == 204
    expect home.requests(home.bo).json_at("items.0.held_by")
      == `[{"member":"ann","level":true,"topics":[],"has_declined":false}]`

    put_title(operator, "castle", "The Haunted Castle", 10, ["ghosts"])
    expect home.statuses() == ["castle beyond_band"] and home.inboxes() == ["", ""]
    put_title(operator, "castle", "The Haunted Castle", 6, ["ghosts"])
    expect home.statuses() == ["castle waiting"] and home.inboxes() == ["castle", ""]
  })
}

// A reader whose only guardian is Ann, with these limits.
fn ward_of(ann: TestClient, name: Str, born: Str, limits: Str) -> Family {
  reader = signed_up(name)
  account = opened_account(reader, born)
  add_guardian(account, reader, ann)
  expect ann.put("{account}/limits", limits).status() == 204
  Family { kit: reader, account, ann, bo: ann }
}

test "case 6: requests follow a birthday, and stop with the approvals" {
  with_server(() => {
    ann = two_households().ann
    lee = ward_of(ann, "lee", "2014-03-02", `{"max_level":5}`)
    teen = ward_of(ann, "max", "2011-03-02", `{"blocked_topics":["war"]}`)
    expect lee.ask("castle").status() == 204 and teen.ask("trench").status() == 204
    expect inbox(ann) == ["castle", "trench"]

    move_clock(day)
    expect inbox(ann) == []
    expect lee.statuses() == ["castle open"]
    expect teen.statuses() == [] and teen.requests(ann).int_at("items.size") == 0
    for title in ["nope", "No.Slug", "trench"] {
      for reply in [teen.ask(title), teen.withdraw(title), teen.decline(ann, title)] {
        expect refusal(reply) == "403 control_ended"
      }
    }

    // The request was kept, in case the control comes back.
    operator = logged_in("operator")
    save_plan(operator, Plan { bands: copy first_plan.bands[..4], handover_age: 18 })
    expect teen.statuses() == ["trench waiting"] and inbox(ann) == ["trench"]

    save_plan(operator, plan_until(16))
    expect teen.requests(ann).status() == 404 and teen.decline(ann, "trench").status() == 404
    expect teen.statuses() == [] and inbox(ann) == []
    for reply in [teen.ask("nope"), teen.withdraw("trench"), teen.decline(teen.kit, "trench")] {
      expect refusal(reply) == "403 control_ended"
    }
  })
}

test "case 7: an inbox has all of a guardian's readers, and a reader has 50 requests" {
  set_time_limit(2m)
  with_server(() => {
    var home = two_households()
    jo = ward_of(home.ann, "jo", "2017-12-01", strict_limits)

    // Reading along with Kit puts nothing in Jo's inbox.
    expect home.bo.put("{home.account}/relatives/jo", `{"days":7}`).status() == 204
    for (reader, title) in [(home, "moor"), (jo, "castle"), (home, "castle")] {
      expect reader.ask(title).status() == 204
      move_clock(1s)
    }

    expect paged(home.ann, "/inbox", 1, "title") == [["moor"], ["castle"], ["castle"]]
    expect paged(home.ann, "/inbox", 1, "reader_name")
      == [["kit the reader"], ["jo the reader"], ["kit the reader"]]
    expect inbox(home.bo) == ["moor", "castle"] and inbox(jo.kit) == []

    operator = logged_in("operator")
    for n in 0..48 {
      put_title(operator, "t{n}", "A Title", 6, [])
      expect home.ask("t{n}").status() == 204
    }

    // A request that's open counts too.
    home.approve(home.ann, "t0")
    expect home.ask("trench").status() == 409 and home.ask("moor").status() == 204
    expect refusal(home.ask("bears")) == "409 already_open"
    expect home.withdraw("moor").status() == 204 and home.ask("trench").status() == 204
    expect home.ask("moor").status() == 409

    // Those that have ended don't.
    home = home.after(30)
    expect home.ask("moor").status() == 204 and stored_rows("requests").size == 2
  })
}

test "a request ends after 30 days, and asking again before then changes nothing" {
  with_server(() => {
    home = two_households()
    expect home.ask("moor").status() == 204
    before = home.requests(home.kit).body
    move_clock(day * 30 - 1m)
    kit = logged_in("kit")
    expect kit.put("{home.account}/requests/moor", `{"note":"Please"}`).status() == 204
    expect home.requests(kit).body == before

    move_clock(1m)
    expect home.requests(kit).int_at("items.size") == 0
    expect kit.put("{home.account}/requests/moor", `{"note":"Please"}`).status() == 204
    expect home.requests(kit).text_at("items.0.note") == "Please"
  })
}

test "the list is paged oldest first, and another list's cursor gets the first page" {
  with_server(() => {
    home = two_households()
    jo = ward_of(home.ann, "jo", "2017-12-01", strict_limits)
    for title in ["trench", "castle", "moor"] {
      expect home.ask(title).status() == 204
      move_clock(1s)
    }

    list = "{home.account}/requests"
    expect paged(home.kit, list, 2, "title") == [["trench", "castle"], ["moor"]]
    expect paged(home.bo, list, 3, "title") == [["trench", "castle", "moor"]]

    for title in ["castle", "moor"] { expect jo.ask(title).status() == 204 }
    others = home.ann.get("{jo.account}/requests?limit=1").text_at("next")
    for from in [others, "junk", "a.b.c.d"] {
      expect home.ann.get("{list}?from={from}").body == home.requests(home.ann).body
    }
  })
}

test "a withdrawal that races two declines wipes out neither" {
  with_server(() => {
    home = two_households()
    expect home.ask("castle").status() == 204
    statuses = simulate(
      only: [],
      () => tasks.all(
        () => home.withdraw("castle").status(),
        () => home.decline(home.ann, "castle").status(),
        () => home.decline(home.bo, "castle").status(),
      ),
    )

    if statuses.0 == 204 {
      expect statuses == (204, 404, 404) and home.statuses() == []
    } else {
      expect statuses == (409, 204, 204)
      expect each_text(home.requests(home.bo), "items.0.held_by", "has_declined")
        == ["true", "true"]
    }
  })
}

test "whatever fails, a request and a decline that were acknowledged are kept" {
  set_time_limit(5m)
  with_server(() => {
    home = two_households()
    (asked, declined) = simulate(() => {
      (home.ask("castle").end is :status(204), home.decline(home.bo, "castle").end is :status(204))
    })

    if asked { expect home.statuses().size == 1 }
    if declined { expect home.statuses() == ["castle declined"] }
    expect not home.shelf().has("castle")
  })
}

// Kit is 11. Ann's highest level is 5, and Bo blocks war.
fn one_limit_each() -> Family {
  home = two_households()
  put_title(logged_in("operator"), "castle", "The Castle", 6, [])
  expect home.ann.put("{home.account}/limits", `{"max_level":5}`).status() == 204
  expect home.bo.put("{home.account}/limits", `{"blocked_topics":["war"]}`).status() == 204
  home
}

fn Family.take_back(self, guardian: TestClient, title: Str) {
  expect guardian.delete("{@account}/approvals/{title}").status() == 204
}

fn was_opened(list: Reply) -> List<Text> { each_text(list, "items", "was_opened") }

// The status and `was_opened` of Kit's only request, as in "open true". It checks that both
// guardians are told the same, and that Kit gets just the reader's fields.
fn Family.told(self) -> Text {
  (list, own) = (@requests(@ann), @requests(@kit).json_at("items.0"))
  expect list.int_at("items.size") == 1 and @requests(@bo).body == list.body
  expect json.parse(own).root().entries().map(it => Text(it.name))
    == ["title", "name", "note", "at", "status"]
  "{list.text_at("items.0.status")} {list.json_at("items.0.was_opened")}"
}

test "was_opened, case 1: only an opening of that title counts" {
  with_server(() => {
    home = one_limit_each()
    expect home.ask("castle").status() == 204
    expect home.told() == "waiting false" and was_opened(home.ann.get("/inbox")) == ["false"]
    expect home.open("castle").status() == 403 and home.told() == "waiting false"

    home.approve(home.ann, "castle")
    expect home.kit.put("{home.account}/bookmarks/castle", `{"page":4}`).status() == 204
    expect home.open("bears").status() == 201 and home.told() == "open false"
    expect home.open("castle").status() == 201 and home.told() == "open true"
  })
}

test "was_opened, case 2: it stays true when the title closes, and after a restart" {
  with_server(() => {
    home = one_limit_each()
    expect home.ask("castle").status() == 204
    home.approve(home.ann, "castle")
    expect home.open("castle").status() == 201
    home.take_back(home.ann, "castle")
    expect home.told() == "waiting true" and was_opened(home.ann.get("/inbox")) == ["true"]
    expect home.decline(home.ann, "castle").status() == 204 and home.told() == "declined true"

    kill()
    start([])
    expect home.told() == "declined true"

    put_title(logged_in("operator"), "castle", "The Castle", 10, [])
    expect home.told() == "beyond_band true"
    expect home.ann.delete("{home.account}/guardians/me").status() == 204
    expect was_opened(home.requests(home.bo)) == ["true"]
  })
}

test "was_opened, case 3: an opening from before the request doesn't count" {
  with_server(() => {
    home = one_limit_each()
    home.approve(home.ann, "castle")
    expect home.open("castle").status() == 201
    home.take_back(home.ann, "castle")
    expect home.ask("castle").status() == 204 and home.told() == "waiting false"
    home.approve(home.ann, "castle")
    expect home.told() == "open false"
    expect home.open("castle").status() == 201 and home.told() == "open true"
  })
}

test "was_opened, case 4: asking again keeps it, and asking anew starts as false" {
  with_server(() => {
    home = one_limit_each()
    expect home.ask("trench").status() == 204
    home.approve(home.bo, "trench")
    expect home.open("trench").status() == 201
    expect home.ask("trench").status() == 204 and home.told() == "open true"

    home.take_back(home.bo, "trench")
    expect home.withdraw("trench").status() == 204 and home.ask("trench").status() == 204
    expect home.told() == "waiting false"
  })
}

test "was_opened, case 5: an opening doesn't put off the end, and the next request is false" {
  with_server(() => {
    var home = one_limit_each()
    expect home.ask("castle").status() == 204
    home.approve(home.ann, "castle")
    home = home.after(29)
    expect home.open("castle").status() == 201 and home.told() == "open true"

    home = home.after(2)
    expect was_opened(home.requests(home.ann)) == []
    home.take_back(home.ann, "castle")
    expect home.ask("castle").status() == 204 and home.told() == "waiting false"
  })
}

test "was_opened, case 6: another reader's opening doesn't count" {
  with_server(() => {
    home = one_limit_each()
    jo = ward_of(home.ann, "jo", "2018-12-01", `{"max_level":5}`)
    for reader in [home, jo] {
      expect reader.ask("castle").status() == 204
      reader.approve(home.ann, "castle")
    }

    expect jo.open("castle").status() == 201
    expect jo.told() == "open true" and home.told() == "open false"

    for reader in [home, jo] { reader.take_back(home.ann, "castle") }
    expect was_opened(home.ann.get("/inbox")) == ["false", "true"]
  })
}

test "an opening in private time doesn't count, then or later, and hides no earlier one" {
  with_server(() => {
    home = one_limit_each()
    expect home.ask("castle").status() == 204
    home.approve(home.ann, "castle")
    expect home.set_private_time(true).status() == 204
    expect home.open("castle").status() == 201 and home.told() == "open false"
    expect home.set_private_time(false).status() == 204 and home.told() == "open false"

    expect home.open("castle").status() == 201 and home.told() == "open true"
    expect home.set_private_time(true).status() == 204
    expect home.open("castle").status() == 201 and home.told() == "open true"
  })
}

test "was_opened needs the view of titles, both at the opening and now, but not that of times" {
  with_server(() => {
    (home, operator) = (one_limit_each(), logged_in("operator"))
    expect home.ask("castle").status() == 204
    home.approve(home.ann, "castle")
    save_plan(operator, plan_showing([]))
    expect home.open("castle").status() == 201 and home.told() == "open false"
    save_plan(operator, plan_showing([:titles]))
    expect home.told() == "open false"

    // That change of bands turned on private time.
    expect home.open("castle").status() == 201 and home.told() == "open false"
    expect home.set_private_time(false).status() == 204
    expect home.open("castle").status() == 201 and home.told() == "open true"

    home.take_back(home.ann, "castle")
    save_plan(operator, plan_showing([]))
    expect home.told() == "waiting false" and was_opened(home.ann.get("/inbox")) == ["false"]
    save_plan(operator, first_plan)
    expect home.told() == "waiting true"
  })
}

test "an opening leaves each request's status, place and end as they were" {
  with_server(() => {
    var home = one_limit_each()
    for title in ["castle", "trench"] {
      expect home.ask(title).status() == 204
      move_clock(1s)
    }

    expect home.decline(home.ann, "castle").status() == 204
    home.approve(home.ann, "castle")
    home = home.after(29)
    before = home.requests(home.kit).body
    expect home.open("castle").status() == 201 and home.requests(home.kit).body == before
    home.take_back(home.ann, "castle")
    expect home.statuses() == ["castle declined", "trench waiting"]
    expect home.after(1).statuses() == []
  })
}

test "an opening that races a decline or a new request counts just for the request that it follows" {
  asks_anew = each(false, true)
  with_server(() => {
    home = one_limit_each()
    expect home.ask("castle").status() == 204
    home.approve(home.ann, "castle")
    (opened, _) = simulate(
      only: [],
      () => tasks.all(
        () => home.open("castle").status(),
        () => {
          home.take_back(home.ann, "castle")
          if asks_anew {
            expect home.withdraw("castle").status() == 204 and home.ask("castle").status() == 204
          } else {
            expect home.decline(home.ann, "castle").status() == 204
          }
        },
      ),
    )

    expect home.told() == if asks_anew { "waiting false" } else { "declined {opened == 201}" }
  })
}
