// Requests from end to end, with their lists in request_list.stet and inbox.stet.
import tasks
import server/scenarios { Reply, TestClient, day, kill, move_clock, start, stored_rows }
import /src/core/bands { Plan, first_plan }
import /src/scenes {
  Family, Reader, add_guardian, each_text, family, logged_in, new_reader, plan_showing, plan_until,
  put_title, save_plan, signed_up, stock_catalog, with_server,
}

with scenarios

const strict_limits = `{"max_level":5,"blocked_topics":["ghosts"]}`

// Kit is 11. Ann's highest level is 5, and she blocks ghosts. Bo blocks ghosts and war.
fn two_households() -> Family {
  (operator, home) = (stock_catalog(), family("2015-12-01"))
  put_title(operator, "bears", "Three Bears", 2, [])
  put_title(operator, "castle", "The Haunted Castle", 6, ["ghosts"])
  put_title(operator, "moor", "The Moor", 3, ["ghosts"])
  put_title(operator, "trench", "The Trench", 4, ["war"])
  put_title(operator, "tome", "A Tome", 10, [])
  home.set_limits()
  home
}

fn Family.set_limits(self) {
  expect @ann.put("{@account}/limits", strict_limits).status() == 204
  expect @bo.put("{@account}/limits", `{"blocked_topics":["ghosts","war"]}`).status() == 204
}

fn Reader.ask(self, title: Str, body: Str = "") -> Reply {
  @client.put("{@account}/requests/{title}", body)
}

fn Reader.withdraw(self, title: Str) -> Reply { @client.delete("{@account}/requests/{title}") }

fn send_decline(guardian: TestClient, reader: Reader, title: Str) -> Reply {
  guardian.put("{reader.account}/requests/{title}/decline", "")
}

fn Reader.requests(self, viewer: TestClient) -> Reply { viewer.get("{@account}/requests") }

// The reader's own list, as in "castle waiting".
fn Reader.statuses(self) -> List<Text> {
  list = @requests(@client)
  statuses = each_text(list, "items", "status")
  var found = List<Text>()
  for at, title in each_text(list, "items", "title") { found.push("{title} {statuses[at]}") }
  found
}

// Who holds up the oldest request.
fn Family.holders(self) -> List<Text> {
  each_text(@reader().requests(@ann), "items.0.held_by", "member")
}

fn inbox(member: TestClient) -> List<Text> { each_text(member.get("/inbox"), "items", "title") }

// The titles in Ann's inbox and in Bo's.
fn Family.inboxes(self) -> List<Text> { [@ann, @bo].map(guardian => inbox(guardian).join(" ")) }

fn approve(guardian: TestClient, reader: Reader, title: Str) {
  expect guardian.put("{reader.account}/approvals/{title}", "").status() == 204
}

fn error_of(reply: Reply) -> Text { "{reply.status()} {reply.text_at("error")}" }

// One field of each item on each page of a list.
fn paged(viewer: TestClient, path: Str, limit: Int, field: Str) -> List<List<Text>> {
  var pages = List<List<Text>>(), from = Text("")
  loop {
    page = viewer.get("{path}?limit={limit}&from={from}")
    pages.push(each_text(page, "items", field))
    if page.json_at("next") == "null" { return pages }
    from = page.text_at("next")
  }
}

test "a request waits for each guardian who holds its title up" {
  with_server(() => {
    home = two_households()
    kit = home.reader()
    expect kit.ask("castle", `{"note":"For book club"}`).status() == 204
    at = kit.requests(home.kit).json_at("items.0.at")
    shared = `{"title":"castle","name":"The Haunted Castle","note":"For book club","at":`
      + at
      + `,"status":"waiting"`
    held_by = `,"held_by":[{"member":"ann","level":true,"topics":["ghosts"],"has_declined":false},`
      + `{"member":"bo","level":false,"topics":["ghosts"],"has_declined":false}]`
    for_guardians = held_by + `,"was_opened":false`
    expect kit.requests(home.kit).body == `{"items":[` + shared + `}],"next":null}`
    expect kit.requests(home.ann).json_at("items.0") == shared + for_guardians + `}`
    reader =
      `{"reader":"` + home.account.trim_prefix("/readers/") + `","reader_name":"kit the reader",`
    for guardian in [home.ann, home.bo] {
      expect guardian.get("/inbox").body
        == `{"items":[` + reader + shared[1..] + for_guardians + `}],"next":null}`
    }

    approve(home.ann, kit, "castle")
    expect kit.statuses() == ["castle waiting"] and home.holders() == ["bo"]
    expect home.inboxes() == ["", "castle"]

    approve(home.bo, kit, "castle")
    expect kit.statuses() == ["castle open"] and home.holders() == []
    expect home.inboxes() == ["", ""]
    expect kit.open("castle").status() == 201
    expect kit.ask("castle").status() == 204

    expect home.bo.delete("{home.account}/approvals/castle").status() == 204
    expect kit.statuses() == ["castle waiting"] and home.holders() == ["bo"]
    expect home.inboxes() == ["", "castle"]
  })
}

test "only the reader asks, and only for a title that a guardian could open" {
  with_server(() => {
    (home, gran, eve) = (two_households(), signed_up("gran"), signed_up("eve"))
    kit = home.reader()
    expect error_of(kit.ask("bears")) == "409 already_open"
    expect error_of(kit.ask("tome")) == "409 beyond_band"
    for unknown in ["nope", "No.Slug"] { expect kit.ask(unknown).status() == 404 }
    expect kit.ask("castle", json.object().put("note", "é".repeat(200) + "a").finish()).status()
      == 400

    castle = "{home.account}/requests/castle"
    expect home.ann.put("{home.account}/relatives/gran", `{"days":7}`).status() == 204
    expect error_of(home.ann.put(castle, "")) == "403 not_reader"
    expect error_of(home.ann.delete(castle)) == "403 not_reader"
    expect error_of(send_decline(home.kit, kit, "castle")) == "403 not_guardian"
    for title in [Text("castle"), "nope", "No.Slug", "a".repeat(4_000)] {
      expect send_decline(home.ann, kit, title).status() == 404
        and kit.withdraw(title).status() == 204
    }

    for (outsider, refused) in [(gran, "403 not_family"), (eve, "404 not_found")] {
      for reply in [
        kit.requests(outsider),
        outsider.put(castle, ""),
        outsider.delete(castle),
        send_decline(outsider, kit, "castle"),
      ] {
        expect error_of(reply) == refused
      }
    }

    expect kit.statuses() == []

    tome = "{home.account}/shelf/tome"
    expect home.ann.get(tome).text_at("refusal") == "band_level"
    expect home.ann.get(tome).json_at("held_by")
      == `[{"member":"ann","level":true,"topics":[],"has_declined":false}]`
    expect home.kit.get(tome).body == `{"may_open":false,"refusal":"band_level"}`

    expect kit.ask("castle", json.object().put("note", "é".repeat(200)).finish()).status() == 204
    expect kit.ask("moor", `{}`).status() == 204
    expect kit.requests(home.kit).json_at("items.1.note") == "null"
    for member in [home.kit, gran, eve, logged_in("operator")] { expect inbox(member) == [] }
  })
}

test "a decline stays for 30 days, and Kit's replies are the same whoever made it" {
  is_swapped = each(false, true)
  with_server(() => {
    var home = two_households()
    kit = home.reader()
    if is_swapped {
      home = Family { ..home, ann: home.bo, bo: home.ann }
      home.set_limits()
    }

    expect kit.ask("trench").status() == 204
    move_clock(1s)
    expect kit.ask("moor").status() == 204
    waiting = kit.requests(home.kit).body

    move_clock(day * 10)
    expect error_of(send_decline(home.ann, kit, "trench")) == "409 not_holding"
    expect send_decline(home.bo, kit, "trench").status() == 204
    expect error_of(kit.withdraw("trench")) == "409 declined"
    expect kit.ask("trench", `{"note":"Please"}`).status() == 204
    expect kit.statuses() == ["trench declined", "moor waiting"]
    expect home.inboxes() == ["moor", "moor"]
    expect kit.requests(home.kit).body.replace("declined", "waiting") == waiting
    verdict = "{home.account}/shelf/trench"
    expect home.ann.get(verdict).json_at("held_by.0.has_declined") == "true"

    move_clock(day * 10)
    expect send_decline(home.bo, kit, "trench").status() == 204
    kill()
    start([])

    move_clock(day * 11)
    expect kit.statuses() == ["trench declined"] and home.inboxes() == ["", ""]
    expect send_decline(home.bo, kit, "moor").status() == 404

    move_clock(day * 10)
    expect kit.statuses() == []
    expect home.ann.get(verdict).json_at("held_by.0.has_declined") == "false"
    expect kit.ask("trench").status() == 204
    expect kit.statuses() == ["trench waiting"]
  })
}

test "a decline counts while its guardian holds the title up, and goes when they leave" {
  with_server(() => {
    home = two_households()
    kit = home.reader()
    expect kit.ask("castle").status() == 204
      and send_decline(home.ann, kit, "castle").status() == 204
    expect kit.statuses() == ["castle declined"] and home.inboxes() == ["", ""]
    expect each_text(kit.requests(home.bo), "items.0.held_by", "has_declined") == ["true", "false"]

    approve(home.ann, kit, "castle")
    expect kit.statuses() == ["castle waiting"] and home.inboxes() == ["", "castle"]
    expect error_of(send_decline(home.ann, kit, "castle")) == "409 not_holding"
    expect send_decline(home.bo, kit, "castle").status() == 204
    expect kit.statuses() == ["castle declined"]

    expect home.bo.delete("{home.account}/guardians/me").status() == 204
    expect kit.statuses() == ["castle open"]
    add_guardian(home.account, home.ann, home.bo)
    expect home.bo.put("{home.account}/limits", `{"blocked_topics":["ghosts"]}`).status() == 204
    expect kit.statuses() == ["castle waiting"]
    expect kit.requests(home.bo).json_at("items.0.held_by.0.has_declined") == "false"

    for _ in 0..2 { expect kit.withdraw("castle").status() == 204 }
    expect kit.statuses() == [] and kit.requests(home.ann).int_at("items.size") == 0
    expect home.inboxes() == ["", ""]
  })
}

test "each new decline restarts the 30 days, even if it stops counting or its guardian leaves" {
  with_server(() => {
    home = two_households()
    kit = home.reader()
    expect kit.ask("castle").status() == 204
      and send_decline(home.ann, kit, "castle").status() == 204
    move_clock(day * 20)
    expect send_decline(home.bo, kit, "castle").status() == 204
    expect home.bo.delete("{home.account}/guardians/me").status() == 204
    approve(home.ann, kit, "castle")

    move_clock(day * 29)
    expect kit.statuses() == ["castle open"]
    expect home.ann.delete("{home.account}/approvals/castle").status() == 204
    expect kit.statuses() == ["castle declined"]
    expect send_decline(home.ann, kit, "castle").status() == 204
    move_clock(day)
    expect kit.statuses() == []
  })
}

test "a request in private time is shown, and follows exceptions and the catalog" {
  with_server(() => {
    (home, operator) = (two_households(), logged_in("operator"))
    kit = home.reader()
    expect kit.set_private_time(true).status() == 204
    expect kit.ask("castle").status() == 204
    expect home.inboxes() == ["castle", "castle"]
    (exceptions, ghosts) = ("{home.account}/exceptions", `{"topics":["ghosts"]}`)
    before = kit.requests(home.ann).body
    expect home.ann.put(exceptions, ghosts).status() == 204
    expect kit.requests(home.ann).body == before and home.holders() == ["ann", "bo"]

    expect home.bo.put(exceptions, ghosts).status() == 204
    expect kit.requests(home.bo).json_at("items.0.held_by")
      == `[{"member":"ann","level":true,"topics":[],"has_declined":false}]`

    put_title(operator, "castle", "The Haunted Castle", 10, ["ghosts"])
    expect kit.statuses() == ["castle beyond_band"] and home.inboxes() == ["", ""]
    put_title(operator, "castle", "The Haunted Castle", 6, ["ghosts"])
    expect kit.statuses() == ["castle waiting"] and home.inboxes() == ["castle", ""]
  })
}

// A reader whose only guardian is Ann, with these limits.
fn ward_of(ann: TestClient, name: Str, born: Str, limits: Str) -> Reader {
  reader = new_reader(name, born)
  add_guardian(reader.account, reader.client, ann)
  expect ann.put("{reader.account}/limits", limits).status() == 204
  reader
}

test "requests follow a birthday, and stop with the approvals" {
  with_server(() => {
    ann = two_households().ann
    lee = ward_of(ann, "lee", "2014-03-02", `{"max_level":5}`)
    teen = ward_of(ann, "max", "2011-03-02", `{"blocked_topics":["war"]}`)
    expect lee.ask("castle").status() == 204 and teen.ask("trench").status() == 204
    expect inbox(ann) == ["castle", "trench"]

    move_clock(day)
    expect inbox(ann) == []
    expect lee.statuses() == ["castle open"]
    expect teen.statuses() == [] and teen.requests(ann).int_at("items.size") == 0
    for title in ["nope", "No.Slug", "trench"] {
      for reply in [teen.ask(title), teen.withdraw(title), send_decline(ann, teen, title)] {
        expect error_of(reply) == "403 control_ended"
      }
    }

    // The request was kept, in case the control comes back.
    operator = logged_in("operator")
    save_plan(operator, Plan { bands: copy first_plan.bands[..4], handover_age: 18 })
    expect teen.statuses() == ["trench waiting"] and inbox(ann) == ["trench"]

    save_plan(operator, plan_until(16))
    expect teen.requests(ann).status() == 404 and send_decline(ann, teen, "trench").status() == 404
    expect teen.statuses() == [] and inbox(ann) == []
    for reply in [
      teen.ask("nope"),
      teen.withdraw("trench"),
      send_decline(teen.client, teen, "trench"),
    ] {
      expect error_of(reply) == "403 control_ended"
    }
  })
}

test "an inbox has all of a guardian's readers, and a reader has 50 requests" {
  set_time_limit(2m)
  with_server(() => {
    home = two_households()
    kit = home.reader()
    jo = ward_of(home.ann, "jo", "2017-12-01", strict_limits)

    // Reading along with Kit puts nothing in Jo's inbox.
    expect home.bo.put("{home.account}/relatives/jo", `{"days":7}`).status() == 204
    for (reader, title) in [(kit, "moor"), (jo, "castle"), (kit, "castle")] {
      expect reader.ask(title).status() == 204
      move_clock(1s)
    }

    expect paged(home.ann, "/inbox", 1, "title") == [["moor"], ["castle"], ["castle"]]
    expect paged(home.ann, "/inbox", 1, "reader_name")
      == [["kit the reader"], ["jo the reader"], ["kit the reader"]]
    expect inbox(home.bo) == ["moor", "castle"] and inbox(jo.client) == []

    operator = logged_in("operator")
    for n in 0..48 {
      put_title(operator, "t{n}", "A Title", 6, [])
      expect kit.ask("t{n}").status() == 204
    }

    // A request that's open counts too.
    approve(home.ann, kit, "t0")
    expect kit.ask("trench").status() == 409 and kit.ask("moor").status() == 204
    expect error_of(kit.ask("bears")) == "409 already_open"
    expect kit.withdraw("moor").status() == 204 and kit.ask("trench").status() == 204
    expect kit.ask("moor").status() == 409

    // Those that have ended don't.
    move_clock(day * 30)
    expect kit.ask("moor").status() == 204 and stored_rows("requests").size == 2
  })
}

test "a request ends after 30 days, and asking again before then changes nothing" {
  with_server(() => {
    home = two_households()
    kit = home.reader()
    expect kit.ask("moor").status() == 204
    before = kit.requests(home.kit).body
    move_clock(day * 30 - 1m)
    expect kit.ask("moor", `{"note":"Please"}`).status() == 204
    expect kit.requests(home.kit).body == before

    move_clock(1m)
    expect kit.requests(home.kit).int_at("items.size") == 0
    expect kit.ask("moor", `{"note":"Please"}`).status() == 204
    expect kit.requests(home.kit).text_at("items.0.note") == "Please"
  })
}

test "the list is paged oldest first, and another list's cursor gets the first page" {
  with_server(() => {
    home = two_households()
    kit = home.reader()
    jo = ward_of(home.ann, "jo", "2017-12-01", strict_limits)
    for title in ["trench", "castle", "moor"] {
      expect kit.ask(title).status() == 204
      move_clock(1s)
    }

    list = "{home.account}/requests"
    expect paged(home.kit, list, 2, "title") == [["trench", "castle"], ["moor"]]
    expect paged(home.bo, list, 3, "title") == [["trench", "castle", "moor"]]

    for title in ["castle", "moor"] { expect jo.ask(title).status() == 204 }
    others = home.ann.get("{jo.account}/requests?limit=1").text_at("next")
    for from in [others, "junk", "a.b.c.d"] {
      expect home.ann.get("{list}?from={from}").body == kit.requests(home.ann).body
    }
  })
}

test "a withdrawal that races two declines wipes out neither" {
  with_server(() => {
    home = two_households()
    kit = home.reader()
    expect kit.ask("castle").status() == 204
    statuses = simulate(
      only: [],
      () => tasks.all(
        () => kit.withdraw("castle").status(),
        () => send_decline(home.ann, kit, "castle").status(),
        () => send_decline(home.bo, kit, "castle").status(),
      ),
    )

    if statuses.0 == 204 {
      expect statuses == (204, 404, 404) and kit.statuses() == []
    } else {
      expect statuses == (409, 204, 204)
      expect each_text(kit.requests(home.bo), "items.0.held_by", "has_declined") == ["true", "true"]
    }
  })
}

test "whatever fails, a request and a decline that were acknowledged are kept" {
  set_time_limit(5m)
  with_server(() => {
    home = two_households()
    kit = home.reader()
    (asked, declined) = simulate(() => {
      (
        kit.ask("castle").end is :status(204),
        send_decline(home.bo, kit, "castle").end is :status(204),
      )
    })

    if asked { expect kit.statuses().size == 1 }
    if declined { expect kit.statuses() == ["castle declined"] }
    expect not home.shelf().has("castle")
  })
}

// Kit is 11. Ann's highest level is 5, and Bo blocks war.
fn one_limit_each() -> Family {
  home = two_households()
  put_title(logged_in("operator"), "castle", "The Castle", 6, [])
  expect home.ann.put("{home.account}/limits", `{"max_level":5}`).status() == 204
  expect home.bo.put("{home.account}/limits", `{"blocked_topics":["war"]}`).status() == 204
  home
}

fn take_back(guardian: TestClient, reader: Reader, title: Str) {
  expect guardian.delete("{reader.account}/approvals/{title}").status() == 204
}

fn was_opened(list: Reply) -> List<Text> { each_text(list, "items", "was_opened") }

// The status and `was_opened` of the reader's only request, as in "open true". It checks that their
// guardians are told the same, and that the reader gets just their own fields.
fn Reader.told(self, guardians: [TestClient]) -> Text {
  (list, own) = (@requests(guardians[0]), @requests(@client).json_at("items.0"))
  expect list.int_at("items.size") == 1
  for other in guardians[1..] { expect @requests(other).body == list.body }
  expect json.parse(own).root().entries().map(it => Text(it.name))
    == ["title", "name", "note", "at", "status"]
  "{list.text_at("items.0.status")} {list.json_at("items.0.was_opened")}"
}

fn Family.told(self) -> Text { @reader().told([@ann, @bo]) }

test "was_opened counts only an opening of that title" {
  with_server(() => {
    home = one_limit_each()
    kit = home.reader()
    expect kit.ask("castle").status() == 204
    expect home.told() == "waiting false" and was_opened(home.ann.get("/inbox")) == ["false"]
    expect kit.open("castle").status() == 403 and home.told() == "waiting false"

    approve(home.ann, kit, "castle")
    expect home.kit.put("{home.account}/bookmarks/castle", `{"page":4}`).status() == 204
    expect kit.open("bears").status() == 201 and home.told() == "open false"
    expect kit.open("castle").status() == 201 and home.told() == "open true"
  })
}

test "was_opened stays true when the title closes, and after a restart" {
  with_server(() => {
    home = one_limit_each()
    kit = home.reader()
    expect kit.ask("castle").status() == 204
    approve(home.ann, kit, "castle")
    expect kit.open("castle").status() == 201
    take_back(home.ann, kit, "castle")
    expect home.told() == "waiting true" and was_opened(home.ann.get("/inbox")) == ["true"]
    expect send_decline(home.ann, kit, "castle").status() == 204 and home.told() == "declined true"

    kill()
    start([])
    expect home.told() == "declined true"

    put_title(logged_in("operator"), "castle", "The Castle", 10, [])
    expect home.told() == "beyond_band true"
    expect home.ann.delete("{home.account}/guardians/me").status() == 204
    expect was_opened(kit.requests(home.bo)) == ["true"]
  })
}

test "was_opened doesn't count an opening from before the request" {
  with_server(() => {
    home = one_limit_each()
    kit = home.reader()
    approve(home.ann, kit, "castle")
    expect kit.open("castle").status() == 201
    take_back(home.ann, kit, "castle")
    expect kit.ask("castle").status() == 204 and home.told() == "waiting false"
    approve(home.ann, kit, "castle")
    expect home.told() == "open false"
    expect kit.open("castle").status() == 201 and home.told() == "open true"
  })
}

test "was_opened stays on asking again, and starts as false on asking anew" {
  with_server(() => {
    home = one_limit_each()
    kit = home.reader()
    expect kit.ask("trench").status() == 204
    approve(home.bo, kit, "trench")
    expect kit.open("trench").status() == 201
    expect kit.ask("trench").status() == 204 and home.told() == "open true"

    take_back(home.bo, kit, "trench")
    expect kit.withdraw("trench").status() == 204 and kit.ask("trench").status() == 204
    expect home.told() == "waiting false"
  })
}

test "an opening doesn't put off a request's end, and was_opened is false for the next one" {
  with_server(() => {
    home = one_limit_each()
    kit = home.reader()
    expect kit.ask("castle").status() == 204
    approve(home.ann, kit, "castle")
    move_clock(day * 29)
    expect kit.open("castle").status() == 201 and home.told() == "open true"

    move_clock(day * 2)
    expect was_opened(kit.requests(home.ann)) == []
    take_back(home.ann, kit, "castle")
    expect kit.ask("castle").status() == 204 and home.told() == "waiting false"
  })
}

test "was_opened doesn't count another reader's opening" {
  with_server(() => {
    home = one_limit_each()
    kit = home.reader()
    jo = ward_of(home.ann, "jo", "2018-12-01", `{"max_level":5}`)
    for reader in [kit, jo] {
      expect reader.ask("castle").status() == 204
      approve(home.ann, reader, "castle")
    }

    expect jo.open("castle").status() == 201
    expect jo.told([home.ann]) == "open true" and home.told() == "open false"

    for reader in [kit, jo] { take_back(home.ann, reader, "castle") }
    expect was_opened(home.ann.get("/inbox")) == ["false", "true"]
  })
}

test "an opening in private time doesn't count, then or later, and hides no earlier one" {
  with_server(() => {
    home = one_limit_each()
    kit = home.reader()
    expect kit.ask("castle").status() == 204
    approve(home.ann, kit, "castle")
    expect kit.set_private_time(true).status() == 204
    expect kit.open("castle").status() == 201 and home.told() == "open false"
    expect kit.set_private_time(false).status() == 204 and home.told() == "open false"

    expect kit.open("castle").status() == 201 and home.told() == "open true"
    expect kit.set_private_time(true).status() == 204
    expect kit.open("castle").status() == 201 and home.told() == "open true"
  })
}

test "was_opened needs the view of titles, both at the opening and now, but not that of times" {
  with_server(() => {
    (home, operator) = (one_limit_each(), logged_in("operator"))
    kit = home.reader()
    expect kit.ask("castle").status() == 204
    approve(home.ann, kit, "castle")
    save_plan(operator, plan_showing([]))
    expect kit.open("castle").status() == 201 and home.told() == "open false"
    save_plan(operator, plan_showing([:titles]))
    expect home.told() == "open false"

    // That change of bands turned on private time.
    expect kit.open("castle").status() == 201 and home.told() == "open false"
    expect kit.set_private_time(false).status() == 204
    expect kit.open("castle").status() == 201 and home.told() == "open true"

    take_back(home.ann, kit, "castle")
    save_plan(operator, plan_showing([]))
    expect home.told() == "waiting false" and was_opened(home.ann.get("/inbox")) == ["false"]
    save_plan(operator, first_plan)
    expect home.told() == "waiting true"
  })
}

test "an opening leaves each request's status, place and end as they were" {
  with_server(() => {
    home = one_limit_each()
    kit = home.reader()
    for title in ["castle", "trench"] {
      expect kit.ask(title).status() == 204
      move_clock(1s)
    }

    expect send_decline(home.ann, kit, "castle").status() == 204
    approve(home.ann, kit, "castle")
    move_clock(day * 29)
    before = kit.requests(home.kit).body
    expect kit.open("castle").status() == 201 and kit.requests(home.kit).body == before
    take_back(home.ann, kit, "castle")
    expect kit.statuses() == ["castle declined", "trench waiting"]
    move_clock(day)
    expect kit.statuses() == []
  })
}

test "an opening that races a decline or a new request counts just for the request that it follows" {
  asks_anew = each(false, true)
  with_server(() => {
    home = one_limit_each()
    kit = home.reader()
    expect kit.ask("castle").status() == 204
    approve(home.ann, kit, "castle")
    (opened, _) = simulate(
      only: [],
      () => tasks.all(
        () => kit.open("castle").status(),
        () => {
          take_back(home.ann, kit, "castle")
          if asks_anew {
            expect kit.withdraw("castle").status() == 204 and kit.ask("castle").status() == 204
          } else {
            expect send_decline(home.ann, kit, "castle").status() == 204
          }
        },
      ),
    )

    expect home.told() == if asks_anew { "waiting false" } else { "declined {opened == 201}" }
  })
}
