import tasks
import server/saved_state
import server/scenarios { TestClient, day, move_clock }
import /src/core/ages { date }
import /src/core/bands { born_on }
import /src/core/read_along { Window }
import /src/core/requests { TitleRequest }
import /src/core/titles { Title }
import /src/state { Guardian }
import /src/scenes {
  Family, each_text, family, invite_guardian, signed_up, stock_catalog, stock_two_titles,
  with_server,
}

with scenarios

test "only the reader opens a title, and only one that's on the shelf" {
  with_server(() => {
    _ = stock_catalog()
    home = family("2019-06-15")
    expect home.ann.put("{home.account}/limits", `{"blocked_topics":["war"]}`).status() == 204
    expect home.open("bears").status() == 201
    expect home.open(each("horse", "vampire")).contains("title_closed")
    expect home.open("unknown").status() == 404
    expect home.ann.post("{home.account}/readings", `{"title":"bears"}`).status() == 403
    expect home.history(home.bo) == ["bears"]
    expect home.bo.get("{home.account}/history").text_at("items.0.at").starts_with("2027-03-01")
    expect home.set_private_time(true).contains("too_young")
  })
}

test "a repeated opening gets its first reply and saves nothing, even once the title is closed" {
  with_server(() => {
    _ = stock_two_titles()
    home = family("2015-06-15")
    (readings, castle) = ("{home.account}/readings", `{"title":"castle"}`)
    retrying = home.kit.with_header("idempotency-key", "one")
    first = retrying.post(readings, castle)
    expect first.status() == 201
    expect home.ann.put("{home.account}/limits", `{"max_level":5}`).status() == 204

    repeated = retrying.post(readings, castle)
    expect repeated.status() == 201 and repeated.body == first.body
    refused = home.kit.with_header("idempotency-key", "two").post(readings, castle)
    expect refused.status() == 403 and refused.text_at("error") == "title_closed"
    expect home.history(home.ann) == ["castle"]
  })
}

test "views end on birthdays, and stricter bands later reveal nothing that was hidden" {
  with_server(() => {
    (operator, home) = (stock_catalog(), family("2014-03-02"))
    (bands, path) = (operator.get("/bands").body, "{home.account}/history")
    _ = home.open("bears")
    move_clock(day)
    _ = home.open("castle")
    expect home.ann.get(path).json_at("items")
      == `[{"title":"castle","at":null},{"title":"bears","at":null}]`

    expect operator.put("/bands", bands.replace(`["titles"]`, `[]`)).status() == 204
    expect home.open("horse").json_at("is_private") == "true"
    expect home.ann.get(path).contains("view_ended")

    expect home.set_private_time(true).status() == 204
    expect operator.put(
      "/bands",
      bands.replace(`"from_age":13`, `"from_age":14`).replace(`"times"]`, `"times","all_reading"]`),
    ).status() == 204
    expect home.open("vampire").json_at("is_private") == "true"
    expect home.history(home.ann) == ["castle", "bears"]
    expect home.ann.get(path).json_at("items.0.at") == "null"
    expect home.ann.get(path).text_at("items.1.at").starts_with("2027-03-01")
  })
}

test "the pages of a history have each visible reading once, even if more is read meanwhile" {
  (earlier, limit) = (each(0, 1, 3), each(1, 2, 3))
  with_server(() => {
    _ = stock_catalog()
    (home, gran) = (family("2016-06-15"), signed_up("gran"))
    for _ in 0..earlier { _ = home.open("bears") }
    move_clock(1m)
    _ = home.ann.put("{home.account}/relatives/gran", `{"days":7}`)
    for title in ["castle", "horse", "vampire"] { _ = home.open(title) }

    path = "{home.account}/history?limit={limit}"
    viewers = [gran, home.ann]
    first_pages = viewers.map(viewer => viewer.get(path))
    _ = home.open("castle")
    for at, viewer in viewers {
      var page = copy first_pages[at], titles = each_text(page, "items", "title")
      while page.json_at("next") != "null" {
        expect page.int_at("items.size") == limit
        page = viewer.get("{path}&from={page.text_at("next")}")
        expect page.int_at("items.size") > 0
        titles += each_text(page, "items", "title")
      }

      older = List<Text>.filled(if viewer.name == "gran" { 0 } else { earlier }, "bears")
      expect titles == ["vampire", "horse", "castle"] + older
    }

    // A cursor that the server didn't give gets the first page, as in every other list.
    start = gran.get(path).text_at("next").cut('-').0
    for count in ["0", "-1", "5", "9223372036854775807", "x"] {
      for cursor in ["{count}", "{start}-{count}"] {
        expect gran.get("{path}&from={cursor}").body == gran.get(path).body
      }
    }
  })
}

test "a relative is told to start again if their earlier invitation ends between two pages" {
  with_server(() => {
    _ = stock_catalog()
    (home, gran) = (family("2016-06-15"), signed_up("gran"))
    (invitation, path) = ("{home.account}/relatives/gran", "{home.account}/history?limit=2")
    _ = home.ann.put(invitation, `{"days":7}`)
    _ = home.open("bears")
    move_clock(1m)
    _ = home.bo.put(invitation, `{"days":7}`)
    for title in ["castle", "horse", "vampire"] { _ = home.open(title) }

    page = gran.get(path)
    expect each_text(page, "items", "title") == ["vampire", "horse"]
    _ = home.ann.delete(invitation)
    expect gran.get("{path}&from={page.text_at("next")}").contains("history_changed")
    expect home.history(gran) == ["vampire", "horse", "castle"]
  })
}

type Meanwhile =
  | reads
  | ann_invites
  | ann_withdraws
  | bo_invites
  | bo_withdraws
  | bo_refuses
  | day_passes
  | gran_replaces_bo

fn happen(home: Family, gran: TestClient, event: Meanwhile) {
  invitation = "{home.account}/relatives/gran"
  move_clock(1s)
  _ = match event {
    :reads => home.open("bears")
    :ann_invites => home.ann.put(invitation, `{"days":1}`)
    :ann_withdraws => home.ann.delete(invitation)
    :bo_invites => home.bo.put(invitation, `{"days":7}`)
    :bo_withdraws => home.bo.delete(invitation)
    :bo_refuses => home.bo.put("{invitation}/refusal", "")
    :day_passes => return move_clock(day)
    :gran_replaces_bo => {
      _ = home.bo.delete("{home.account}/guardians/me")
      _ = invite_guardian(home.account, home.ann, "gran")
      gran.post("{home.account}/guardians", "")
    }
  }
}

// Each reading here has a time of its own, which tells it from the others.
test "whatever happens between two pages, the second goes on from the first, or is refused" {
  (first_event, second_event) = (each(Meanwhile.all), each(Meanwhile.all))
  with_server(() => {
    _ = stock_catalog()
    (home, gran) = (family("2016-06-15"), signed_up("gran"))
    path = "{home.account}/history"
    for event in [Meanwhile.reads, :ann_invites, :reads, :bo_invites, :reads, :reads, :reads] {
      happen(home, gran, event)
    }

    (was_visible, page) = (each_text(gran.get(path), "items", "at"), gran.get("{path}?limit=2"))
    for event in [first_event, second_event] { happen(home, gran, event) }

    (whole, rest) = (gran.get(path), gran.get("{path}?from={page.text_at("next")}"))
    if whole.status() == 404 {
      expect rest.status() == 404
      return
    }

    visible = each_text(whole, "items", "at")
    if visible.last() == was_visible.last() {
      expect each_text(rest, "items", "at") == was_visible[2..]
    } else {
      expect rest.status() == 409
    }
  })
}

// Kit is 11, and each history keeps only `limit` readings. Each step takes a second, so a reading's
// time tells it from the others.
type Library { state: State, limit: Int, now: Moment }

fn Library.new(limit: Int) -> Library {
  var state = State {}
  now = date("2027-03-01").start_of_day()
  state.titles.insert("bears", Title { name: "Bears", level: 1, topics: [] })
  state.accounts.insert("kit", born_on("2015-06-15"))
  for guardian in ["ann", "bo"] {
    state.guardians.insert(("kit", guardian), Guardian { since: now })
  }

  Library { state, limit, now }
}

fn Library.open(edit self, is_private: Bool = false) -> Moment {
  @now += 1s
  if is_private { @state.private_time.put("kit", @now) } else { @state.private_time.remove("kit") }
  save_reading(edit @state, saved_state.fake_tx("kit", @now), "kit", "bears", @limit).at
}

fn Library.invite_gran(edit self) {
  @now += 1s
  window = Window { from: @now, until: @now + day }
  @state.edit_relatives("kit", "ann", @now, own => { own["gran"] = :invited(window) })
}

fn Library.refuse_gran_briefly(edit self) {
  @now += 1s
  @state.edit_relatives("kit", "bo", @now, own => { own["gran"] = :refused })
  @state.edit_relatives("kit", "bo", @now, own => own.clear())
}

fn Library.page(self, member: Str, from: Str) -> Page<Seen> {
  visit = access.visit_to_change(@state, saved_state.fake_tx(member, @now), "kit")
  shared_page(@state, visit, Wanted { from, limit: 2 })
}

test "each history keeps its own newest readings" (are_private: List<Bool>) {
  var library = Library(3), own = List<Moment>(), shared = List<Moment>()
  for is_private in are_private {
    at = library.open(is_private)
    own.push(at)
    if not is_private { shared.push(at) }

    key = private_rows.read_as("kit")
    expect library.state.readings.all().values().filter_map(it => it.read(key)?.at)
      == own.last_items(3)
    expect library.state.shared_readings.all().values().map(it => it.at) == shared.last_items(3)
  }
}

test "a request stays marked once its reading is dropped, and a tie in time goes by order" {
  key: (Text, Text) = ("kit", "bears")
  var library = Library(3)
  library.state.requests.insert(key, TitleRequest(none, library.open()))
  expect library.state.requests.get(key)?.opening is none

  _ = save_reading(edit library.state, saved_state.fake_tx("kit", library.now), "kit", "bears", 3)
  for _ in 0..4 { _ = library.open() }
  expect not library.state.shared_readings.has(("kit", 1))
  expect library.state.requests.get(key)?.opening == 1
}

test "as the oldest readings are dropped, pages repeat none and skip none that's kept" {
  (earlier, later, between_pages) = (each(0, 1, 7), each(0..=7), each(0..=4))
  (member, was_refused) = each(("ann", false), ("gran", false), ("gran", true))
  var library = Library(5), shared = List<Moment>()
  if was_refused { library.invite_gran() }
  for _ in 0..earlier { shared.push(library.open()) }
  if was_refused { library.refuse_gran_briefly() } else { library.invite_gran() }
  for _ in 0..later { shared.push(library.open()) }

  var unseen = shared[if member == "gran" { earlier } else { 0 }..].reversed(), from = ""
  loop {
    unseen.retain(at => shared.last_items(5).has(at))
    page = library.page(member, from)
    expect page.items.filter_map(item => item.at) == unseen.first_items(2)
    expect (page.next is none) == (unseen.size <= 2)
    from = page.next else break
    unseen.remove_range(0, 2)

    // A cursor tells Gran nothing of how much was read earlier.
    if member == "gran" {
      expect from.cut('-').1?.to_int() == shared[earlier..].count(at => at <= unseen[0])
    }

    for _ in 0..between_pages { shared.push(library.open()) }
  }
}
