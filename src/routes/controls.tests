import tasks
import server/scenarios { TestClient, day, move_clock }
import /src/core/bands { Control, Plan, first_plan }
import /src/core/titles { Level }
import /src/scenes {
  Family, add_guardian, each_text, family, logged_in, plan_showing, put_title, save_plan,
  stock_catalog, stock_two_titles, with_server,
}

with scenarios

test "the stricter limit holds until its guardian approves the title" {
  with_server(() => {
    _ = stock_catalog()
    home = family("2019-06-15")
    (limits, approvals) = ("{home.account}/limits", "{home.account}/approvals")
    expect home.ann.put(limits, `{"blocked_topics":["ghosts"]}`).status() == 204
    expect home.bo.put(limits, `{"max_level":3}`).status() == 204
    expect home.shelf() == ["bears"]

    expect home.bo.put("{approvals}/castle", "").status() == 204
    expect home.shelf() == ["bears"]
    expect home.ann.put("{approvals}/castle", "").status() == 204
    expect home.shelf() == ["bears", "castle"]
    expect home.ann.delete("{approvals}/castle").status() == 204
    expect home.shelf() == ["bears"]

    expect home.kit.put(limits, `{}`).status() == 403
    expect home.kit.put("{approvals}/castle", "").status() == 403
    expect home.ann.put("{approvals}/unknown", "").status() == 404
    expect home.ann.put(limits, `{"blocked_topics":["ghost"]}`).contains("unknown_topic")
  })
}

test "an approval outlasts a correction of the catalog, but doesn't lift the band's limit" {
  with_server(() => {
    (operator, home) = (stock_two_titles(), family("2015-06-15"))
    limits = `{"max_level":5,"blocked_topics":["war"]}`
    expect home.ann.put("{home.account}/limits", limits).status() == 204
    expect home.ann.put("{home.account}/approvals/castle", "").status() == 204
    put_title(operator, "castle", "The Castle", 9, ["war"])
    expect home.open("castle").status() == 201

    put_title(operator, "castle", "The Castle", 10, ["war"])
    expect home.ann.get("{home.account}/shelf/castle").body
      == `{"may_open":false,"refusal":"band_level","held_by":[]}`
  })
}

test "an exception holds only while both guardians accept it" {
  with_server(() => {
    _ = stock_catalog()
    home = family("2019-06-15")
    (exceptions, horse) = ("{home.account}/exceptions", `{"titles":["horse"]}`)
    expect home.ann.put("{home.account}/limits", `{"max_level":1}`).status() == 204
    expect home.bo.put(exceptions, `{"titles":["hoarse"]}`).contains("unknown_title")
    expect home.bo.put(exceptions, horse).status() == 204
    expect home.shelf() == ["bears"]
    expect home.ann.get("{home.account}/choices").contains(`"titles":["horse"]`)
    expect home.kit.get("{home.account}/choices").status() == 403

    expect home.ann.put(exceptions, horse).status() == 204
    expect home.shelf() == ["bears", "horse"]
    expect home.bo.put(exceptions, `{}`).status() == 204
    expect home.shelf() == ["bears"]

    // A guardian who joins later hasn't accepted anything.
    expect home.bo.delete("{home.account}/guardians/me").status() == 204
    expect home.shelf() == ["bears", "horse"]
    add_guardian(home.account, home.ann, home.bo)
    expect home.shelf() == ["bears"]
  })
}

test "when both households set limits at once, neither is lost" {
  with_server(() => {
    _ = stock_catalog()
    home = family("2019-06-15")
    statuses = simulate(
      only: [],
      () => tasks.all(
        () => home.ann.put("{home.account}/limits", `{"blocked_topics":["ghosts"]}`).status(),
        () => home.bo.put("{home.account}/limits", `{"blocked_topics":["war"]}`).status(),
        () => home.ann.put("{home.account}/approvals/horse", "").status(),
      ),
    )
    expect statuses == (204, 204, 204)
    expect home.shelf() == ["bears"]
  })
}

test "a control ends on the birthday" {
  with_server(() => {
    _ = stock_catalog()
    home = family("2014-03-02")
    limits = "{home.account}/limits"
    expect home.ann.put(limits, `{"max_level":1,"blocked_topics":["horror"]}`).status() == 204
    expect home.shelf() == ["bears"]

    move_clock(day)
    expect home.shelf() == ["bears", "castle", "horse"]
    expect home.ann.put(limits, `{"max_level":1}`).contains("control_ended")
    expect home.ann.put(limits, `{"blocked_topics":["war"]}`).status() == 204
    expect home.shelf() == ["bears", "castle", "vampire"]
  })
}

// The limits, approvals and exceptions of one guardian, as `viewer` is shown them.
fn shown(home: Family, viewer: TestClient, guardian: Str) -> (Text, Text, Text) {
  reply = viewer.get("{home.account}/choices")
  at = each_text(reply, "guardians", "member").find(guardian) else panic("a guardian is listed")
  (
    reply.json_at("guardians.{at}.limits"),
    reply.json_at("guardians.{at}.approved"),
    reply.json_at("guardians.{at}.exceptions"),
  )
}

test "a choice isn't shown once its control ends, and is kept in case that comes back" {
  with_server(() => {
    siege = `{"name":"The Siege","level":2,"topics":["war"]}`
    expect stock_catalog().put("/titles/siege", siege).status() == 204
    home = family("2014-03-02")
    limits = "{home.account}/limits"
    expect home.ann.put(limits, `{"max_level":4,"blocked_topics":["war"]}`).status() == 204
    expect home.ann.put("{home.account}/approvals/horse", "").status() == 204
    exceptions = `{"titles":["castle"],"topics":["ghosts"],"max_level":6}`
    expect home.ann.put("{home.account}/exceptions", exceptions).status() == 204

    move_clock(day)
    at_13 = shown(home, home.ann, "ann")
    expect at_13
      == (`{"blocked_topics":["war"]}`, `["horse"]`, `{"titles":["castle"],"topics":["ghosts"]}`)
    expect shown(home, home.bo, "ann") == at_13
    expect home.ann.put(limits, at_13.0).status() == 204

    move_clock(day * (3 * 365 + 1))
    ann = logged_in("ann")
    expect shown(home, ann, "ann") == (`{"blocked_topics":[]}`, `[]`, `{"titles":[],"topics":[]}`)

    var later = copy first_plan.bands
    later[4].from_age = 17
    save_plan(logged_in("operator"), Plan { ..first_plan, bands: later })
    expect shown(home, ann, "ann") == at_13
    expect ann.get("{home.account}/shelf/siege").text_at("refusal") == "guardian_topic"
  })
}

test "under any controls, guardians are shown just the choices that they control" {
  controls = Control.all.filter(_ => each(true, false))
  (has_level, has_topics) = (controls.has(:level), controls.has(:topics))
  if controls.has(:approvals) != (has_level or has_topics) { return }  // No band may be like this.

  with_server(() => {
    (operator, home) = (stock_catalog(), family("2019-06-15"))
    households: List<(TestClient, Level, Slug, Slug)> = [
      (home.ann, 4, "war", "horse"),
      (home.bo, 2, "ghosts", "castle"),
    ]
    for (guardian, max_level, topic, title) in households {
      limits = Limits { max_level, blocked_topics: Set.of([topic]) }
      accepted = Exceptions { titles: Set.of([title]), topics: Set.of([topic]), max_level }
      expect guardian.put("{home.account}/limits", json.encode(limits)).status() == 204
      expect guardian.put("{home.account}/approvals/{title}", "").status() == 204
      expect guardian.put("{home.account}/exceptions", json.encode(accepted)).status() == 204
    }

    everything = home.ann.get("{home.account}/choices").body
    save_plan(operator, plan_showing([], controls))
    for (guardian, level, topic, title) in households {
      max_level: Level? = if has_level { level } else { none }
      topics = Set.of([topic].filter(_ => has_topics))
      titles = [title].filter(_ => controls.has(:approvals))
      for viewer in [home.ann, home.bo] {
        expect shown(home, viewer, guardian.name)
          == (
            json.encode(Limits { max_level, blocked_topics: topics }),
            json.encode(titles),
            json.encode(Exceptions { titles: Set.of(titles), topics, max_level }),
          )
      }
    }

    // Nothing that was hidden is lost.
    save_plan(operator, first_plan)
    expect home.ann.get("{home.account}/choices").body == everything

    save_plan(operator, plan_showing([], controls))
    for guardian in [home.ann, home.bo] {
      (limits, _, _) = shown(home, guardian, guardian.name)
      expect guardian.put("{home.account}/limits", limits).status() == 204
    }
  })
}
