import server/private_rows { Private }
import server/scenarios { becomes_true, day, kill, move_clock, start, stored_rows, wait }
import /src/core/history { Reading, SharedReading }
import /src/core/requests { TitleRequest }
import /src/state { Guardian }
import /src/scenes { delete_login, family, invite_guardian, signed_up, stock_catalog, with_server }

test "a guardian who leaves takes their limits and invitations along" with scenarios {
  with_server(() => {
    _ = stock_catalog()
    (home, gran) = (family("2019-06-15"), signed_up("gran"))
    expect home.bo.call("DELETE", "/me", `{"password":"just a guess"}`).status() == 403
    _ = home.bo.put("{home.account}/limits", `{"max_level":1}`)
    expect delete_login(home.bo) == 204
    expect home.shelf() == ["bears", "castle", "horse"]

    expect invite_guardian(home.account, home.ann, "gran").status() == 204
    expect home.ann.put("{home.account}/relatives/gran", `{"days":7}`).status() == 204
    expect delete_login(home.ann) == 204
    expect gran.post("{home.account}/guardians", "").status() == 404
    expect gran.get("{home.account}/history").status() == 404
  })
}

test "a reader can delete everything, but not while they have guardians" with scenarios {
  with_server(() => {
    _ = stock_catalog()
    home = family("2009-03-02")
    _ = home.open("bears")
    _ = home.set_private_time(true)
    _ = home.kit.put("{home.account}/bookmarks/bears", `{"page":4}`)
    tables = ["accounts", "guardians", "private_time", "readings", "bookmarks"]
    expect delete_login(home.kit) == 409
    expect tables.all(name => not stored_rows(name).is_empty())

    move_clock(day)
    expect delete_login(home.kit) == 204
    expect tables.all(name => stored_rows(name).is_empty())
  })
}

test "a reader's requests go with their account" with scenarios {
  with_server(() => {
    _ = stock_catalog()
    home = family("2019-06-15")
    expect home.bo.put("{home.account}/limits", `{"max_level":1}`).status() == 204
    expect home.kit.put("{home.account}/requests/horse", "").status() == 204
    for guardian in [home.ann, home.bo] { expect delete_login(guardian) == 204 }
    expect stored_rows("requests").size == 1
    expect delete_login(home.kit) == 204
    expect stored_rows("requests").is_empty()
  })
}

test "a long history is deleted in batches, and nobody else's is" {
  var state = State {}
  for reader in ["kit", "lou"] {
    for number in 0..5 {
      reading = Reading { title: "bears", at: Moment.epoch(), is_private: false }
      state.readings.insert((reader, number), Private(reader, reading))
      state.dropped_starts.insert((reader, Moment.from_ms(number)), number)
      state.shared_readings.insert((reader, number), SharedReading {
        title: "bears",
        at: Moment.epoch(),
        shows_time: true,
      })
    }
  }

  tx = saved_state.fake_tx("kit", Moment.epoch())
  expect List.filled_by(3, _ => delete_rows(edit state, tx, 2)) == [true, true, false]
  expect state.readings.size() == 5 and state.readings.count_under("lou") == 5
  expect state.dropped_starts.size() == 5 and state.dropped_starts.count_under("lou") == 5
  expect state.shared_readings.size() == 5 and state.shared_readings.count_under("lou") == 5
}

test "a guardian with long lists leaves in batches, and the end of each refusal is recorded" {
  var state = State {}, guardian = Guardian { since: Moment.epoch() }
  for n in 0..25 { guardian.relatives["member{n}"] = :refused }
  for reader in ["kit", "lou", "max"] { state.guardians.insert((reader, "bo"), guardian) }

  tx = saved_state.fake_tx("bo", Moment.epoch())
  expect delete_rows(edit state, tx, 5) and state.ended_refusals.size() == 50
  expect not delete_rows(edit state, tx, 5) and state.ended_refusals.size() == 75
  expect state.guardians.size() == 0
}

test "a guardian of many requests leaves in batches, and takes along only their own declines" {
  var state = State {}, asked = TitleRequest(none, Moment.epoch())
  asked.declined_by = Set.of(["bo", "ann"])
  for reader in ["kit", "lou", "max"] {
    state.guardians.insert((reader, "bo"), Guardian { since: Moment.epoch() })
    for n in 0..25 { state.requests.insert((reader, "t{n}"), asked) }
  }

  tx = saved_state.fake_tx("bo", Moment.epoch())
  expect delete_rows(edit state, tx, 5) and state.guardians.size() == 1
  expect not delete_rows(edit state, tx, 5) and state.requests.size() == 75
  expect state.requests.all().values().all(it => it.declined_by.keys() == ["ann"])
}

test "the rest of a long history is deleted in the background, even after a crash" with scenarios {
  set_time_limit(5m)
  with_server(() => {
    _ = stock_catalog()
    home = family("2016-06-15")
    for _ in 0..=2 * batch_size { expect home.open("bears").status() == 201 }
    expect home.bo.put("{home.account}/relatives/{signed_up("gran").name}/refusal", "").status()
      == 204
    for guardian in [home.ann, home.bo] { expect delete_login(guardian) == 204 }
    expect stored_rows("ended_refusals").size == 1
    expect delete_login(home.kit) == 204

    kill()
    start([])
    wait(1m)
    for name in ["readings", "shared_readings", "ended_refusals"] {
      expect stored_rows(name).is_empty()
    }
  })
}
