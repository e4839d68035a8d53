import server/saved_state
import server/scenarios { day, move_clock }
import /src/core/ages { date }
import /src/core/bands { born_on }
import /src/core/requests { TitleRequest }
import /src/core/titles { Title }
import /src/state { Guardian }
import /src/scenes { each_text, family, signed_up, stock_catalog, stock_two_titles, with_server }

with scenarios

test "only the reader opens a title, and only one that's on the shelf" {
  with_server(() => {
    _ = stock_catalog()
    home = family("2019-06-15")
    expect home.ann.put("{home.account}/limits", `{"blocked_topics":["war"]}`).status() == 204
    expect home.open("bears").status() == 201
    expect home.open(each("horse", "vampire")).contains("title_closed")
    expect home.open("unknown").status() == 404
    expect home.ann.post("{home.account}/readings", `{"title":"bears"}`).status() == 403
    expect home.history(home.bo) == ["bears"]
    expect home.bo.get("{home.account}/history").text_at("items.0.at").starts_with("2027-03-01")
    expect home.set_private_time(true).contains("too_young")
  })
}

test "a repeated opening gets its first reply and saves nothing, even once the title is closed" {
  with_server(() => {
    _ = stock_two_titles()
    home = family("2015-06-15")
    (readings, castle) = ("{home.account}/readings", `{"title":"castle"}`)
    retrying = home.kit.with_header("idempotency-key", "one")
    first = retrying.post(readings, castle)
    expect first.status() == 201
    expect home.ann.put("{home.account}/limits", `{"max_level":5}`).status() == 204

    repeated = retrying.post(readings, castle)
    expect repeated.status() == 201 and repeated.body == first.body
    refused = home.kit.with_header("idempotency-key", "two").post(readings, castle)
    expect refused.status() == 403 and refused.text_at("error") == "title_closed"
    expect home.history(home.ann) == ["castle"]
  })
}

test "views end on birthdays, and stricter bands later reveal nothing that was hidden" {
  with_server(() => {
    (operator, home) = (stock_catalog(), family("2014-03-02"))
    (bands, path) = (operator.get("/bands").body, "{home.account}/history")
    _ = home.open("bears")
    move_clock(day)
    _ = home.open("castle")
    expect home.ann.get(path).json_at("items")
      == `[{"title":"castle","at":null},{"title":"bears","at":null}]`

    expect operator.put("/bands", bands.replace(`["titles"]`, `[]`)).status() == 204
    expect home.open("horse").json_at("is_private") == "true"
    expect home.ann.get(path).contains("view_ended")

    expect home.set_private_time(true).status() == 204
    expect operator.put(
      "/bands",
      bands.replace(`"from_age":13`, `"from_age":14`).replace(`"times"]`, `"times","all_reading"]`),
    ).status() == 204
    expect home.open("vampire").json_at("is_private") == "true"
    expect home.history(home.ann) == ["castle", "bears"]
    expect home.ann.get(path).json_at("items.0.at") == "null"
    expect home.ann.get(path).text_at("items.1.at").starts_with("2027-03-01")
  })
}

// Kit is 11, and each history keeps only `limit` readings. Each step takes a second, so a reading's
// time tells it from the others.
pub data Library { state: State, limit: Int, now: Moment }

pub fn Library.new(limit: Int) -> Library {
  var state = State {}
  now = date("2027-03-01").start_of_day()
  state.titles.insert("bears", Title { name: "Bears", level: 1, topics: [] })
  state.accounts.insert("kit", born_on("2015-06-15"))
  for guardian in ["ann", "bo"] {
    state.guardians.insert(("kit", guardian), Guardian { since: now })
  }

  Library { state, limit, now }
}

pub fn Library.open(edit self, is_private: Bool = false) -> Moment {
  @now += 1s
  if is_private { @state.private_time.put("kit", @now) } else { @state.private_time.remove("kit") }
  save_reading(edit @state, saved_state.fake_tx("kit", @now), "kit", "bears", @limit).at
}

test "each history keeps its own newest readings" (are_private: List<Bool>) {
  var library = Library(3), own = List<Moment>(), shared = List<Moment>()
  for is_private in are_private {
    at = library.open(is_private)
    own.push(at)
    if not is_private { shared.push(at) }

    key = private_rows.read_as("kit")
    expect library.state.readings.all().values().filter_map(it => it.read(key)?.at)
      == own.last_items(3)
    expect library.state.shared_readings.all().values().map(it => it.at) == shared.last_items(3)
  }
}

test "a request stays marked once its reading is dropped, and a tie in time goes by order" {
  key: (Text, Text) = ("kit", "bears")
  var library = Library(3)
  library.state.requests.insert(key, TitleRequest(none, library.open()))
  expect library.state.requests.get(key)?.opening is none

  _ = save_reading(edit library.state, saved_state.fake_tx("kit", library.now), "kit", "bears", 3)
  for _ in 0..4 { _ = library.open() }
  expect not library.state.shared_readings.has(("kit", 1))
  expect library.state.requests.get(key)?.opening == 1
}
