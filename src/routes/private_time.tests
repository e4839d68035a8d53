import json
import tasks
import time { Date }
import server/scenarios { TestClient, day, kill, move_clock, start, stored_rows }
import /src/core/ages { Age }
import /src/core/bands { Band, Plan, View, first_plan }
import /src/scenes {
  Reader, add_guardian, delete_login, each_text, family, logged_in, new_reader, plan_showing,
  save_plan, stock_catalog, with_server,
}

with scenarios

fn Reader.is_on(self) -> Bool {
  @client.get("{@account}/private-time").json_at("is_on") == "true"
}

test "reading in private time stays private afterward" {
  with_server(() => {
    _ = stock_catalog()
    home = family("2016-06-15")
    _ = home.open("bears")
    expect home.set_private_time(true).status() == 204
    expect home.kit.get("{home.account}/private-time").json_at("is_on") == "true"
    expect home.ann.put("{home.account}/private-time", `{"is_on":false}`).status() == 403
    expect home.open("castle").json_at("is_private") == "true"
    expect home.set_private_time(false).status() == 204
    _ = home.open("horse")

    expect home.history(home.ann) == ["horse", "bears"]
    own = "{home.account}/readings"
    expect each_text(home.kit.get(own), "items", "title") == ["horse", "castle", "bears"]
    expect home.ann.get(own).status() == 403
  })
}

test "a title that's opened as private time ends is shared only if its reply says so" {
  with_server(() => {
    _ = stock_catalog()
    home = family("2016-06-15")
    _ = home.set_private_time(true)
    (opened, _) = simulate(only: [], () => {
      tasks.all(() => home.open("castle"), () => home.set_private_time(false))
    })

    expect home.history(home.ann).is_empty() == (opened.json_at("is_private") == "true")
  })
}

// The default bands, with the view `titles` added from age 16.
fn titles_at_16() -> Plan {
  var bands = copy first_plan.bands
  bands[4].views = [:titles]
  Plan { ..first_plan, bands }
}

test "a reader whose band gains the view of titles is in private time until they end it" {
  with_server(() => {
    (operator, home) = (stock_catalog(), family("2010-06-15"))
    (kit, lee) = (home.reader(), new_reader("lee", "2012-06-15"))
    expect home.open("bears").status() == 201
    save_plan(operator, titles_at_16())
    expect kit.is_on() and not lee.is_on() and not new_reader("max", "2010-06-15").is_on()

    kill()
    start([])
    expect home.open("castle").json_at("is_private") == "true"
    expect home.history(home.ann).is_empty()

    expect home.set_private_time(false).status() == 204
    save_plan(operator, titles_at_16())
    expect not kit.is_on()
    expect home.open("horse").status() == 201
    expect home.history(home.ann) == ["horse"]
  })
}

test "a reader whose band gains `all_reading` has no private time to turn on" {
  with_server(() => {
    (operator, home) = (stock_catalog(), family("2015-06-15"))
    (kit, pip) = (home.reader(), new_reader("pip", "2018-06-15"))
    add_guardian(pip.account, pip.client, home.ann)
    save_plan(operator, plan_showing([]))
    save_plan(operator, first_plan)
    expect kit.is_on() and not pip.is_on()

    expect home.open("bears").status() == 201
    expect pip.open("bears").status() == 201
    expect pip.history(home.ann) == ["bears"]
    expect home.history(home.ann).is_empty()
  })
}

test "the record that a reader ended private time goes with their account" {
  with_server(() => {
    kit = new_reader("kit", "2010-06-15")
    save_plan(logged_in("operator"), titles_at_16())
    expect kit.set_private_time(false).status() == 204
    expect stored_rows("private_time_ends").size == 1
    expect delete_login(kit.client) == 204
    expect stored_rows("private_time_ends").is_empty()
  })
}

// These are close together, and the readers are born in early March, so that steps often cross a
// birthday that matters.
type LowAge = Int where 9 <= it <= 12
type MiddleAge = Int where 9 <= it <= 14
type HighAge = Int where 11 <= it <= 16
type BirthYear = Int where 2015 <= it <= 2017
type BirthDay = Int where 1 <= it <= 2

// Once they're sorted, a save's ages are when `all_reading` ends, when `titles` does, and the
// handover.
type Step =
  | save(LowAge, MiddleAge, HighAge)
  | join(BirthYear, BirthDay)
  | turn(who: u8, is_on: Bool)
  | next_day
  | next_year
  | crash

type Steps = List<Step> where it.size <= 14

data Ages { all_reading_ends: Age, titles_ends: Age, handover: Age }
type Stage = watched | may_hide | hidden | handed_over

fn Ages.plan(self) -> Plan {
  bands = List.filled_by(@handover, age => {
    views: List<View> = if age < @all_reading_ends {
      [:titles, :all_reading]
    } else if age < @titles_ends {
      [:titles]
    } else {
      []
    }

    Band { name: "Age {age}", from_age: age, controls: [], views }
  })

  Plan { bands, handover_age: @handover }
}

fn Ages.stage(self, born: Date) -> Stage {
  today = time.date(Moment.from_ms(scenarios.checkpoint().at))
  had_birthday = (today.month, today.day) >= (born.month, born.day)
  age = today.year - born.year - if had_birthday { 0 } else { 1 }
  if age >= @handover { return :handed_over }
  if age >= @titles_ends { return :hidden }
  if age >= @all_reading_ends { :may_hide } else { :watched }
}

data Modeled { reader: Reader, born: Date, stage: Stage, is_on: Bool = false }

// The model visits every reader at each change of bands, as the server can't.
fn compare(steps: [Step]) {
  with_server(() => {
    var operator = stock_catalog(), readers = List<Modeled>()
    var ages = Ages { all_reading_ends: 10, titles_ends: 16, handover: 18 }
    for step in steps {
      match step {
        :save(a, b, c) => {
          sorted = [a, b, c].sorted()
          ages = Ages { all_reading_ends: sorted[0], titles_ends: sorted[1], handover: sorted[2] }
          save_plan(operator, ages.plan())
          for edit it in readers {
            if it.stage is :hidden and ages.stage(it.born) is :may_hide { it.is_on = true }
          }
        }
        :join(year, day_in_march) => {
          born = Date { year, month: 3, day: day_in_march }
          reader = new_reader("reader{readers.size}", "{born}")
          readers.push(Modeled { reader, born, stage: ages.stage(born) })
        }
        :turn(who, is_on) => {
          at = Int(who) % readers.size
          edit it = readers[at]
          is_refused = is_on and not it.is_on and it.stage is :watched
          expect it.reader.set_private_time(is_on).status() == if is_refused { 403 } else { 204 }
          if not is_refused { it.is_on = is_on }
        }
        :next_day => move_clock(day)
        :next_year => {
          move_clock(day * 365)  // A token that isn't used doesn't last that long.
          operator = logged_in("operator")
          for edit it in readers { it.reader.client = logged_in(it.reader.client.name) }
        }
        :crash => {
          kill()
          start([])
        }
      }

      for edit it in readers {
        if it.stage is not :handed_over { it.stage = ages.stage(it.born) }
        expect it.reader.is_on() == it.is_on
        opened = it.reader.open("bears")
        expect opened.json_at("is_private") == "{it.is_on or it.stage is :hidden | :handed_over}"
      }
    }
  })
}

// Readers who are 10 today, 11 tomorrow and 12 today, in a band without `titles`.
const hidden_readers: List<Step> = [:join(2017, 1), :join(2016, 2), :join(2015, 1), :save(9, 9, 14)]
const show_titles = Step.save(9, 14, 14)

test "private time agrees with a plain model, whatever bands are saved" (steps: Steps) {
  set_time_limit(5m)
  compare(hidden_readers + steps + [show_titles])
}

// Drawn steps seldom line up like this.
test "whatever comes before a change that shows titles, private time agrees with the model" {
  set_time_limit(5m)
  options: List<Step> = [
    :save(9, 9, 14),
    show_titles,
    :save(12, 12, 14),
    :save(9, 9, 11),
    :turn(1, false),
    :next_day,
  ]
  compare(hidden_readers + [each(options), each(options), each(options), show_titles])
}

test "a title that's opened as the bands change is private, whatever fails" {
  set_time_limit(5m)
  with_server(() => {
    (operator, home) = (stock_catalog(), family("2010-06-15"))
    _ = simulate(
      () => tasks.all(
        () => operator.put("/bands", json.encode(titles_at_16())),
        () => [home.open("bears"), home.open("castle")],
      )
    )

    expect home.open("horse").json_at("is_private") == "true"
    save_plan(operator, titles_at_16())
    expect home.history(home.ann).is_empty()
  })
}
