// Each scene here runs twice, and the two runs differ only in someone's secret. Then the others
// try every route, and the test fails if they're sent anything different, even a count or a cursor.
import server/scenarios { Reply, TestClient, anonymous, wait }
import server/two_worlds { Worlds }
import ./core/bands { View }
import ./scenes { Family, family, plan_showing, save_plan, signed_up, stock_catalog, with_server }

with scenarios

data Watched { home: Family, operator: TestClient, gran: TestClient }

// Kit asks for a title that Ann blocks, so that the others have a request to try their routes on.
fn ask_for_vampire(home: Family) {
  expect home.ann.put("{home.account}/limits", `{"blocked_topics":["horror"]}`).status() == 204
  expect home.kit.put("{home.account}/requests/vampire", `{"note":"Please"}`).status() == 204
}

// Kit is ten, and has read one title in the open while Gran reads along.
fn watched_family() -> Watched {
  (operator, home, gran) = (stock_catalog(), family("2016-06-15"), signed_up("gran"))
  expect home.bo.put("{home.account}/relatives/gran", `{"days":7}`).status() == 204
  expect home.open("bears").status() == 201
  ask_for_vampire(home)
  Watched { home, operator, gran }
}

// Kit reads another title in the open, so that there's a cursor that could count what came between.
fn read_on(edit worlds: Worlds, home: Family) {
  expect home.open("horse").json_at("is_private") == "false"
  worlds.also_get(["{home.account}/history?limit=1"])
}

test "nobody else can tell that anything was read in private time" {
  set_time_limit(5m)
  two_worlds.run(with_server, worlds => {
    Watched { home, gran, .. } = watched_family()
    outsiders = [home.ann, home.bo, gran, anonymous()]
    _ = worlds.secretly(owner: home.kit, outsiders: outsiders, () => {
      _ = home.set_private_time(true)
      opened = home.open("castle")
      _ = home.set_private_time(false)
      opened
    })

    read_on(edit worlds, home)
  })
}

test "nobody else can tell that a title that was asked for was opened in private time" {
  set_time_limit(5m)
  two_worlds.run(with_server, worlds => {
    Watched { home, .. } = watched_family()
    approval = "{home.account}/approvals/vampire"
    expect home.ann.put(approval, "").status() == 204
    _ = worlds.secretly(owner: home.kit, outsiders: [home.ann], () => {
      _ = home.set_private_time(true)
      opened = home.open("vampire")
      _ = home.set_private_time(false)
      opened
    })

    // This puts the request back in Ann's inbox.
    expect home.ann.delete(approval).status() == 204
  })
}

test "nobody else can tell that private time is on, even once the band stops allowing it" {
  set_time_limit(5m)
  two_worlds.run(with_server, worlds => {
    Watched { home, operator, gran } = watched_family()
    _ = worlds.secretly(
      owner: home.kit,
      outsiders: [home.ann, gran],
      () => home.set_private_time(true),
    )
    save_plan(operator, plan_showing(View.all))
  })
}

test "reading in a band with no views stays unknown, whether or not the views come back" {
  set_time_limit(5m)
  views_return = each(false, true)
  two_worlds.run(with_server, worlds => {
    Watched { home, operator, gran } = watched_family()
    save_plan(operator, plan_showing([]))
    _ = worlds.secretly(owner: home.kit, outsiders: [home.ann, gran], () => home.open("castle"))
    if views_return {
      save_plan(operator, plan_showing(View.all))
      read_on(edit worlds, home)
    }
  })
}

test "a time that a band hid stays unknown, whether it was hidden then or is now" {
  set_time_limit(5m)
  (views_then, views_now) =
    each<(List<View>, List<View>)>(([:titles], copy View.all), (copy View.all, [:titles]))
  two_worlds.run(with_server, worlds => {
    Watched { home, operator, gran } = watched_family()
    save_plan(operator, plan_showing(views_then))
    _ = worlds.secretly_either(
      owner: home.kit,
      outsiders: [home.ann, gran],
      () => {
        wait(1m)
        home.open("castle")
      },
      () => {
        opened = home.open("castle")
        wait(1m)
        opened
      },
    )

    save_plan(operator, plan_showing(views_now))
    read_on(edit worlds, home)
  })
}

test "nobody else can tell that a bookmark was added, moved or removed" {
  set_time_limit(5m)
  two_worlds.run(with_server, worlds => {
    Watched { home, gran, .. } = watched_family()
    bookmarks = "{home.account}/bookmarks"
    for title in ["bears", "horse"] {
      expect home.kit.put("{bookmarks}/{title}", `{"page":4}`).status() == 204
    }

    _ = worlds.secretly(owner: home.kit, outsiders: [home.ann, gran], () => {
      for title in ["bears", "castle", "vampire"] {
        expect home.kit.put("{bookmarks}/{title}", `{"page":9}`).status() == 204
      }

      home.kit.delete("{bookmarks}/horse")
    })

    read_on(edit worlds, home)
  })
}

test "a relative can't tell what was read while they were refused, or how much" {
  set_time_limit(5m)
  two_worlds.run(with_server, worlds => {
    Watched { home, gran, .. } = watched_family()
    expect home.ann.put("{home.account}/relatives/gran/refusal", "").status() == 204
    _ = worlds.secretly(owner: home.kit, outsiders: [gran], () => home.open("castle"))
    expect home.ann.delete("{home.account}/relatives/gran").status() == 204
    expect home.open("bears").status() == 201
    read_on(edit worlds, home)
  })
}

test "a relative can't tell what was read before they were invited, or how much" {
  set_time_limit(5m)
  two_worlds.run(with_server, worlds => {
    _ = stock_catalog()
    (home, gran) = (family("2016-06-15"), signed_up("gran"))
    ask_for_vampire(home)
    _ = worlds.secretly(owner: home.kit, outsiders: [gran], () => home.open("castle"))
    wait(1m)
    expect home.bo.put("{home.account}/relatives/gran", `{"days":7}`).status() == 204
    expect home.open("bears").status() == 201
    read_on(edit worlds, home)
  })
}

// One household limits the level, and the other blocks two topics, approves one title and declines
// another.
fn choose_and_answer(home: Family, by_level: TestClient, by_topic: TestClient) -> Reply {
  (limits, requests) = ("{home.account}/limits", "{home.account}/requests")
  expect by_level.put(limits, `{"max_level":4}`).status() == 204
  expect by_topic.put(limits, `{"blocked_topics":["ghosts","war"]}`).status() == 204
  for title in ["castle", "horse", "vampire"] {
    expect home.kit.put("{requests}/{title}", "").status() == 204
  }

  expect by_topic.put("{home.account}/approvals/horse", "").status() == 204
  by_topic.put("{requests}/castle/decline", "")
}

test "the reader can't tell which household holds a title up, or declined it" {
  set_time_limit(5m)
  two_worlds.run(with_server, worlds => {
    Watched { home, gran, .. } = watched_family()
    _ = worlds.secretly_either(
      owner: home.ann,
      outsiders: [home.kit, gran],
      () => choose_and_answer(home, home.ann, home.bo),
      () => choose_and_answer(home, home.bo, home.ann),
    )

    expect home.kit.delete("{home.account}/requests/castle").status() == 409
    worlds.also_get(["{home.account}/requests?limit=1", "{home.account}/shelf/castle"])
  })
}
