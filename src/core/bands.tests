import ./ages { date }

// An account that was opened under the first plan.
pub fn born_on(born: Str) -> Account { Account { name: "Kit", born: date(born), opened_under: 1 } }

fn band_name(policy: Policy, born: Str, today: Str) -> Text {
  policy.band(born_on(born), date(today))?.name else "handed over"
}

test "a reader changes band on a birthday" {
  expect band_name(Policy {}, "2020-06-15", "2019-01-01") == "Picture books"
  expect band_name(Policy {}, "2020-06-15", "2026-06-14") == "Picture books"
  expect band_name(Policy {}, "2020-06-15", "2026-06-15") == "Young readers"
  expect band_name(Policy {}, "2020-06-15", "2038-06-14") == "Young adults"
  expect band_name(Policy {}, "2020-06-15", "2038-06-15") == "handed over"
  expect band_name(Policy {}, "2020-06-15", "9999-12-31") == "handed over"
}

test "raising the handover age takes back no account" {
  raised = Policy {}.with_plan(Plan { ..first_plan, handover_age: 21 }, date("2027-03-01"))
  expect band_name(raised, "2009-03-01", "2027-03-02") == "handed over"
  expect band_name(raised, "2009-03-02", "2027-03-02") == "Young adults"
}

test "saving plans again and again keeps one for each handover age, and every handover" {
  var policy = Policy {}
  for today in date("2027-01-01").through(date("2027-12-31")) {
    for handover_age in [17, 19, 21] {
      policy = policy.with_plan(Plan { ..first_plan, handover_age }, today)
      expect policy.past.size <= 4
    }
  }

  expect band_name(policy, "2010-12-31", "2028-01-01") == "handed over"
  expect band_name(policy, "2011-01-01", "2028-01-01") == "Young adults"
}

test "a policy from before plans had numbers keeps its handovers, and makes no new ones" {
  upgraded = Policy.upgrade(PolicyV1 { handed_over_through: 2015_01_07 })
  today = date("2027-01-07")
  saved = Account { name: "Kit", born: date("2014-06-15") }
  opened_since = Account { ..saved, opened_under: upgraded.plan_number }
  for policy in [upgraded, upgraded.with_plan(first_plan, today)] {
    expect policy.is_handed_over(saved, today)
    expect not policy.is_handed_over(Account { ..saved, born: date("2015-01-08") }, today)
    expect not policy.is_handed_over(opened_since, today)
  }
}

// Whether a plan is taken whose first band is always the same, and whose second has these fields.
fn takes_second_band(fields: Str) -> Bool {
  first = `{"name":"a","from_age":0,"max_level":5,"blocked_topics":["war"],`
    + `"controls":["level","approvals"],"views":["titles","times"]}`
  plan = `{"handover_age":18,"bands":[` + first + `,{"name":"b",` + fields + `}]}`
  json.try_decode<Plan>(plan) is not none
}

test "a plan can only loosen with age" {
  expect takes_second_band(`"from_age":9,"controls":[],"views":[]`)
  expect takes_second_band(`"from_age":9,"max_level":5,"controls":[],"views":["titles"]`)
  expect not takes_second_band(
    each(
      `"from_age":0,"controls":[],"views":[]`,
      `"from_age":18,"controls":[],"views":[]`,
      `"from_age":9,"max_level":4,"controls":[],"views":[]`,
      `"from_age":9,"blocked_topics":["horror"],"controls":[],"views":[]`,
      `"from_age":9,"controls":["read_along"],"views":[]`,
      `"from_age":9,"controls":["level"],"views":[]`,
      `"from_age":9,"controls":[],"views":["titles","all_reading"]`,
      `"from_age":9,"controls":[],"views":["times"]`,
    )
  )
}

expect json.try_decode<Plan>(`{"handover_age":18,"bands":[]}`) is none
