import json
import tasks
import time { Date }
import server/scenarios { TestClient, day, kill, move_clock, set_disk_fault, start, wait }
import /src/core/ages { Age }
import /src/core/bands { first_plan }
import /src/privacy { Get }
import /src/scenes {
  add_guardian, each_text, family, invite_guardian, logged_in, opened_account, plan_until,
  save_plan, signed_up, stock_catalog, with_server,
}

with scenarios

test "only the operator sets the bands" {
  with_server(() => {
    (operator, ann) = (stock_catalog(), signed_up("ann"))
    expect ann.get("/bands").int_at("handover_age") == 18

    plan = `{"bands":[{"name":"All","from_age":0,"blocked_topics":["horror"],`
      + `"controls":[],"views":[]}],"handover_age":16}`
    expect ann.put("/bands", plan).status() == 403
    expect operator.put("/bands", plan.replace("horror", "gore")).contains("unknown_topic")
    expect operator.put("/bands", plan.replace(":0", ":1")).status() == 400
    expect operator.put("/bands", plan).status() == 204
    expect ann.get("/bands").body == plan
  })
}

fn lower_and_restore(operator: TestClient, handover_age: Age) {
  save_plan(operator, plan_until(handover_age))
  save_plan(operator, first_plan)
}

test "bands that were replaced before an account was opened don't hand it over" {
  with_server(() => {
    (operator, kit) = (logged_in("operator"), signed_up("kit"))
    expect operator.put("/titles/epic", `{"name":"Epic","level":10,"topics":[]}`).status() == 204
    lower_and_restore(operator, 12)

    account = opened_account(kit, "2014-06-15")
    expect kit.get(account).json_at("is_handed_over") == "false"
    expect kit.get(account).text_at("band.name") == "Middle years"
    expect kit.get("{account}/shelf/epic").body == `{"may_open":false,"refusal":"band_level"}`
    add_guardian(account, kit, signed_up("ann"))
    expect each_text(kit.get("{account}/transitions"), "transitions", "on")
      == ["2027-06-15", "2030-06-15", "2032-06-15"]
  })
}

test "two readers with one birth date differ if only one was there for a lower handover age" {
  with_server(() => {
    (operator, ann, bo) = (stock_catalog(), signed_up("ann"), signed_up("bo"))
    (lee, max) = (signed_up("lee"), signed_up("max"))
    lees = opened_account(lee, "2010-06-15")
    add_guardian(lees, lee, ann)
    expect lee.put("{lees}/bookmarks/bears", `{"page":4}`).status() == 204
    lower_and_restore(operator, 16)
    maxs = opened_account(max, "2010-06-15")
    add_guardian(maxs, max, bo)

    for restarts in [false, true] {
      if restarts {
        kill()
        start([])
      }

      expect lee.get(lees).json_at("is_handed_over") == "true"
      expect lee.get("{lees}/bookmarks").int_at("items.0.page") == 4
      expect ann.get(lees).status() == 404
      expect max.get(maxs).text_at("band.name") == "Young adults"
      expect bo.get(maxs).status() == 200
    }

    lower_and_restore(operator, 16)
    expect max.get(maxs).json_at("is_handed_over") == "true"
    expect bo.get(maxs).status() == 404
  })
}

test "an account that's opened past the handover age stays handed over" {
  with_server(() => {
    (operator, noa, ann) = (logged_in("operator"), signed_up("noa"), signed_up("ann"))
    save_plan(operator, plan_until(16))
    account = opened_account(noa, "2009-06-15")
    expect noa.get(account).json_at("is_handed_over") == "true"

    save_plan(operator, first_plan)
    expect noa.get(account).json_at("is_handed_over") == "true"
    refused = invite_guardian(account, noa, ann.name)
    expect refused.status() == 409 and refused.text_at("error") == "handed_over"
  })
}

test "the default handover age has no bearing on an account that's opened after it's raised" {
  with_server(() => {
    save_plan(logged_in("operator"), plan_until(21))
    pat = signed_up("pat")
    account = opened_account(pat, "2007-06-15")
    expect pat.get(account).json_at("is_handed_over") == "false"
    expect pat.get(account).text_at("band.name") == "Young adults"
    listed = pat.get("{account}/transitions")
    expect each_text(listed, "transitions", "on") == ["2028-06-15"]
    expect listed.json_at("transitions.0.is_handover") == "true"
  })
}

// Lee turns 18 at midnight, and has the guardian Ann.
data Eve { operator: TestClient, lee: TestClient, ann: TestClient, account: Text }

fn two_seconds_to_midnight() -> Eve {
  (operator, lee, ann) = (stock_catalog(), signed_up("lee"), signed_up("ann"))
  account = opened_account(lee, "2009-03-02")
  add_guardian(account, lee, ann)
  now = Moment.from_ms(scenarios.checkpoint().at)
  move_clock(now.round_up(day) - now - 2s)
  Eve { operator, lee, ann, account }
}

test "an account isn't shown as handed over while a higher age is being saved past midnight" {
  with_server(() => {
    Eve { operator, lee, ann, account } = two_seconds_to_midnight()
    set_disk_fault(:slow(10s))
    (_, during) = tasks.all(
      () => save_plan(operator, plan_until(21)),
      () => {
        wait(4s)
        tasks.map([ann, lee], client => client.get(account))
      },
    )

    for reply in during + [ann.get(account), lee.get(account)] {
      expect reply.status() == 200 and reply.json_at("is_handed_over") == "false"
    }
  })
}

// Every GET, as Ann and as Lee, and a write of Ann's, all at once. A reply is none if the server
// gave no answer.
fn Eve.ask_everything(self) -> List<(Int, Text)?> {
  paths =
    Get.all.map(it => it.path.replace("/readers/:reader", @account).replace(":title", "bears"))
  calls = [@ann, @lee].flat_map(client => paths.map(path => client.new_request("GET", path, "")))
  tasks.map(calls + [@ann.new_request("DELETE", "{@account}/invitation", "")], call => {
    reply = call.send()
    if reply.end is :status(status) and status < 500 { some((status, reply.body)) } else { none }
  })
}

// What was said after midnight has to be what's said in the end.
fn Eve.expect_to_stand(self, earlier: [(Int, Text)?]) {
  for at, reply in @ask_everything() {
    expect reply is not none
    expect earlier[at] is none or earlier[at] == reply
  }
}

test "whatever is asked while bands are saved past midnight, the answer stands" {
  set_time_limit(2m)
  (age, hangs_up) = (each<Age>(17, 18, 21), each(false, true))

  // A request may take 30 s, so the longer save outlasts the one that began it.
  (delay, asked_after) = each((10s, 4s), (100s, 4s), (100s, 40s), (100s, 90s))
  with_server(() => {
    eve = two_seconds_to_midnight()
    operator = eve.operator.with_timeout(if hangs_up { 1s } else { 5m })
    set_disk_fault(:slow(delay))
    (_, during) = tasks.all(
      () => operator.put("/bands", json.encode(plan_until(age))),
      () => {
        wait(asked_after)
        set_disk_fault(:ok)
        eve.ask_everything()
      },
    )

    wait(delay)
    expect eve.lee.get("/bands").int_at("handover_age") == age
    if delay == 10s { expect during.all(reply => reply is not none) }
    eve.expect_to_stand(during)
  })
}

// A save that fails may still have reached the disk, and count after a restart.
test "whatever fails while bands are saved past midnight, no answer is taken back" {
  set_time_limit(5m)
  restarts = each(false, true)
  with_server(() => {
    eve = two_seconds_to_midnight()
    during = simulate(() => {
      _ = eve.operator.put("/bands", json.encode(plan_until(21)))
      wait(4s)
      eve.ask_everything()
    })

    if restarts {
      kill()
      start([])
    }

    eve.expect_to_stand(during)
  })
}

test "reads wait for a save that may have reached a broken disk, and go on once it's mended" {
  with_server(() => {
    Eve { operator, ann, account, .. } = two_seconds_to_midnight()
    set_disk_fault(:error)
    expect operator.put("/bands", json.encode(plan_until(21))).text_at("error") == "unsure"
    expect ann.get(account).status() == 200
    wait(4s)
    expect ann.with_timeout(1m).get(account).status() == 504

    set_disk_fault(:ok)
    expect ann.get(account).status() == 404
    expect ann.get("/bands").int_at("handover_age") == 18
  })
}

test "a save that was turned away holds up no read" {
  with_server(() => {
    Eve { operator, ann, account, .. } = two_seconds_to_midnight()
    set_disk_fault(:full)
    expect operator.put("/bands", json.encode(plan_until(21))).status() == 507
    wait(4s)
    expect ann.with_timeout(100ms).get(account).status() == 404
  })
}

// A write sees a change of bands before it's on disk.
test "a lower age that fails to be saved isn't shown as a handover" {
  set_time_limit(5m)
  with_server(() => {
    (operator, home) = (stock_catalog(), family("2010-01-01"))
    (_, written, read) = simulate(
      () => tasks.all(
        () => operator.put("/bands", json.encode(plan_until(17))),
        () => home.ann.put("{home.account}/limits", `{}`),
        () => home.bo.get(home.account),
      )
    )

    if written.end is :status(404) or read.end is :status(404) {
      expect home.ann.get(home.account).status() == 404
    }
  })
}

// These are close together, and the readers are born in early March, so that steps often cross a
// birthday that matters.
type TeenAge = Int where 15 <= it <= 19
type BirthYear = Int where 2009 <= it <= 2012
type BirthDay = Int where 1 <= it <= 3
type Step = save(TeenAge) | open(BirthYear, BirthDay) | next_day | next_year | crash
type Steps = List<Step> where it.size <= 12

data ModelAccount { reader: TestClient, path: Text, born: Date, is_handed_over: Bool = false }

fn age_on(today: Date, born: Date) -> Int {
  had_birthday = (today.month, today.day) >= (born.month, born.day)
  today.year - born.year - if had_birthday { 0 } else { 1 }
}

test "an account is handed over exactly if its reader has reached an age in force since it opened" (
  steps: Steps,
) {
  set_time_limit(5m)
  with_server(() => {
    var operator = logged_in("operator"), handover_age = 18, accounts = List<ModelAccount>()
    for step in steps {
      match step {
        :save(age) => {
          save_plan(operator, plan_until(age))
          handover_age = age
        }
        :open(year, day_in_march) => {
          reader = signed_up("reader{accounts.size}")
          born = Date { year, month: 3, day: day_in_march }
          accounts.push(ModelAccount { reader, path: opened_account(reader, "{born}"), born })
        }
        :next_day => move_clock(day)
        :next_year => {
          move_clock(day * 365)  // A token that isn't used doesn't last that long.
          operator = logged_in("operator")
          for edit account in accounts { account.reader = logged_in(account.reader.name) }
        }
        :crash => {
          kill()
          start([])
        }
      }

      today = time.date(Moment.from_ms(scenarios.checkpoint().at))
      for edit account in accounts {
        if age_on(today, account.born) >= handover_age { account.is_handed_over = true }
        expect account.reader.get(account.path).json_at("is_handed_over")
          == "{account.is_handed_over}"
      }
    }
  })
}
