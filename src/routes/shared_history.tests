import server/saved_state
import server/scenarios { TestClient, day, move_clock }
import /src/core/read_along { Window }
import /src/scenes {
  Family, each_text, family, invite_guardian, signed_up, stock_catalog, with_server,
}
import ./reading { Library }

with scenarios

test "the pages of a history have each visible reading once, even if more is read meanwhile" {
  (earlier, limit) = (each(0, 1, 3), each(1, 2, 3))
  with_server(() => {
    _ = stock_catalog()
    (home, gran) = (family("2016-06-15"), signed_up("gran"))
    for _ in 0..earlier { _ = home.open("bears") }
    move_clock(1m)
    _ = home.ann.put("{home.account}/relatives/gran", `{"days":7}`)
    for title in ["castle", "horse", "vampire"] { _ = home.open(title) }

    path = "{home.account}/history?limit={limit}"
    viewers = [gran, home.ann]
    first_pages = viewers.map(viewer => viewer.get(path))
    _ = home.open("castle")
    for at, viewer in viewers {
      var page = copy first_pages[at], titles = each_text(page, "items", "title")
      while page.json_at("next") != "null" {
        expect page.int_at("items.size") == limit
        page = viewer.get("{path}&from={page.text_at("next")}")
        expect page.int_at("items.size") > 0
        titles += each_text(page, "items", "title")
      }

      older = List<Text>.filled(if viewer.name == "gran" { 0 } else { earlier }, "bears")
      expect titles == ["vampire", "horse", "castle"] + older
    }

    // A cursor that the server didn't give gets the first page, as in every other list.
    start = gran.get(path).text_at("next").cut('-').0
    for count in ["0", "-1", "5", "9223372036854775807", "x"] {
      for cursor in ["{count}", "{start}-{count}"] {
        expect gran.get("{path}&from={cursor}").body == gran.get(path).body
      }
    }
  })
}

test "a relative is told to start again if their earlier invitation ends between two pages" {
  with_server(() => {
    _ = stock_catalog()
    (home, gran) = (family("2016-06-15"), signed_up("gran"))
    (invitation, path) = ("{home.account}/relatives/gran", "{home.account}/history?limit=2")
    _ = home.ann.put(invitation, `{"days":7}`)
    _ = home.open("bears")
    move_clock(1m)
    _ = home.bo.put(invitation, `{"days":7}`)
    for title in ["castle", "horse", "vampire"] { _ = home.open(title) }

    page = gran.get(path)
    expect each_text(page, "items", "title") == ["vampire", "horse"]
    _ = home.ann.delete(invitation)
    expect gran.get("{path}&from={page.text_at("next")}").contains("history_changed")
    expect home.history(gran) == ["vampire", "horse", "castle"]
  })
}

type Meanwhile =
  | reads
  | ann_invites
  | ann_withdraws
  | bo_invites
  | bo_withdraws
  | bo_refuses
  | day_passes
  | gran_replaces_bo

fn happen(home: Family, gran: TestClient, event: Meanwhile) {
  invitation = "{home.account}/relatives/gran"
  move_clock(1s)
  _ = match event {
    :reads => home.open("bears")
    :ann_invites => home.ann.put(invitation, `{"days":1}`)
    :ann_withdraws => home.ann.delete(invitation)
    :bo_invites => home.bo.put(invitation, `{"days":7}`)
    :bo_withdraws => home.bo.delete(invitation)
    :bo_refuses => home.bo.put("{invitation}/refusal", "")
    :day_passes => return move_clock(day)
    :gran_replaces_bo => {
      _ = home.bo.delete("{home.account}/guardians/me")
      _ = invite_guardian(home.account, home.ann, "gran")
      gran.post("{home.account}/guardians", "")
    }
  }
}

// Each reading here has a time of its own, which tells it from the others.
test "whatever happens between two pages, the second goes on from the first, or is refused" {
  (first_event, second_event) = (each(Meanwhile.all), each(Meanwhile.all))
  with_server(() => {
    _ = stock_catalog()
    (home, gran) = (family("2016-06-15"), signed_up("gran"))
    path = "{home.account}/history"
    for event in [Meanwhile.reads, :ann_invites, :reads, :bo_invites, :reads, :reads, :reads] {
      happen(home, gran, event)
    }

    (was_visible, page) = (each_text(gran.get(path), "items", "at"), gran.get("{path}?limit=2"))
    for event in [first_event, second_event] { happen(home, gran, event) }

    (whole, rest) = (gran.get(path), gran.get("{path}?from={page.text_at("next")}"))
    if whole.status() == 404 {
      expect rest.status() == 404
      return
    }

    visible = each_text(whole, "items", "at")
    if visible.last() == was_visible.last() {
      expect each_text(rest, "items", "at") == was_visible[2..]
    } else {
      expect rest.status() == 409
    }
  })
}

fn Library.invite_gran(edit self) {
  @now += 1s
  window = Window { from: @now, until: @now + day }
  @state.edit_relatives("kit", "ann", @now, own => { own["gran"] = :invited(window) })
}

fn Library.refuse_gran_briefly(edit self) {
  @now += 1s
  @state.edit_relatives("kit", "bo", @now, own => { own["gran"] = :refused })
  @state.edit_relatives("kit", "bo", @now, own => own.clear())
}

fn Library.page(self, member: Str, from: Str) -> Page<Seen> {
  visit = access.visit_to_change(@state, saved_state.fake_tx(member, @now), "kit")
  shared_page(@state, visit, Wanted { from, limit: 2 })
}

test "as the oldest readings are dropped, pages repeat none and skip none that's kept" {
  (earlier, later, between_pages) = (each(0, 1, 7), each(0..=7), each(0..=4))
  (member, was_refused) = each(("ann", false), ("gran", false), ("gran", true))
  var library = Library(5), shared = List<Moment>()
  if was_refused { library.invite_gran() }
  for _ in 0..earlier { shared.push(library.open()) }
  if was_refused { library.refuse_gran_briefly() } else { library.invite_gran() }
  for _ in 0..later { shared.push(library.open()) }

  var unseen = shared[if member == "gran" { earlier } else { 0 }..].reversed(), from = ""
  loop {
    unseen.retain(at => shared.last_items(5).has(at))
    page = library.page(member, from)
    expect page.items.filter_map(item => item.at) == unseen.first_items(2)
    expect (page.next is none) == (unseen.size <= 2)
    from = page.next else break
    unseen.remove_range(0, 2)

    // A cursor tells Gran nothing of how much was read earlier.
    if member == "gran" {
      expect from.cut('-').1?.to_int() == shared[earlier..].count(at => at <= unseen[0])
    }

    for _ in 0..between_pages { shared.push(library.open()) }
  }
}
