import tasks
import server/scenarios { day, move_clock }
import /src/scenes { add_guardian, each_text, family, stock_catalog, with_server }

with scenarios

test "the stricter limit holds until its guardian approves the title" {
  with_server(() => {
    _ = stock_catalog()
    home = family("2019-06-15")
    (limits, approvals) = ("{home.account}/limits", "{home.account}/approvals")
    expect home.ann.put(limits, `{"blocked_topics":["ghosts"]}`).status() == 204
    expect home.bo.put(limits, `{"max_level":3}`).status() == 204
    expect home.shelf() == ["bears"]

    expect home.bo.put("{approvals}/castle", "").status() == 204
    expect home.shelf() == ["bears"]
    expect home.ann.put("{approvals}/castle", "").status() == 204
    expect home.shelf() == ["bears", "castle"]
    expect home.ann.delete("{approvals}/castle").status() == 204
    expect home.shelf() == ["bears"]

    expect home.kit.put(limits, `{}`).status() == 403
    expect home.kit.put("{approvals}/castle", "").status() == 403
    expect home.ann.put("{approvals}/unknown", "").status() == 404
    expect home.ann.put(limits, `{"blocked_topics":["ghost"]}`).contains("unknown_topic")
  })
}

test "an exception holds only while both guardians accept it" {
  with_server(() => {
    _ = stock_catalog()
    home = family("2019-06-15")
    (exceptions, horse) = ("{home.account}/exceptions", `{"titles":["horse"]}`)
    expect home.ann.put("{home.account}/limits", `{"max_level":1}`).status() == 204
    expect home.bo.put(exceptions, `{"titles":["hoarse"]}`).contains("unknown_title")
    expect home.bo.put(exceptions, horse).status() == 204
    expect home.shelf() == ["bears"]
    expect home.ann.get("{home.account}/choices").contains(`"titles":["horse"]`)
    expect home.kit.get("{home.account}/choices").status() == 403

    expect home.ann.put(exceptions, horse).status() == 204
    expect home.shelf() == ["bears", "horse"]
    expect home.bo.put(exceptions, `{}`).status() == 204
    expect home.shelf() == ["bears"]

    // A guardian who joins later hasn't accepted anything.
    expect home.bo.delete("{home.account}/guardians/me").status() == 204
    expect home.shelf() == ["bears", "horse"]
    add_guardian(home.account, home.ann, home.bo)
    expect home.shelf() == ["bears"]
  })
}

test "when both households set limits at once, neither is lost" {
  with_server(() => {
    _ = stock_catalog()
    home = family("2019-06-15")
    statuses = simulate(
      only: [],
      () => tasks.all(
        () => home.ann.put("{home.account}/limits", `{"blocked_topics":["ghosts"]}`).status(),
        () => home.bo.put("{home.account}/limits", `{"blocked_topics":["war"]}`).status(),
        () => home.ann.put("{home.account}/approvals/horse", "").status(),
      ),
    )
    expect statuses == (204, 204, 204)
    expect home.shelf() == ["bears"]
  })
}

test "a control ends on the birthday" {
  with_server(() => {
    _ = stock_catalog()
    home = family("2014-03-02")
    limits = "{home.account}/limits"
    expect home.ann.put(limits, `{"max_level":1,"blocked_topics":["horror"]}`).status() == 204
    expect home.shelf() == ["bears"]

    move_clock(day)
    expect home.shelf() == ["bears", "castle", "horse"]
    expect home.ann.put(limits, `{"max_level":1}`).contains("control_ended")
    expect home.ann.put(limits, `{"blocked_topics":["war"]}`).status() == 204
    expect home.shelf() == ["bears", "castle", "vampire"]
  })
}
