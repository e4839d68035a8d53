import ./ages { date }

fn band_name(policy: Policy, born: Str, today: Str) -> Text {
  policy.band(date(born), date(today))?.name else "handed over"
}

test "a reader changes band on a birthday" {
  expect band_name(Policy {}, "2020-06-15", "2019-01-01") == "Picture books"
  expect band_name(Policy {}, "2020-06-15", "2026-06-14") == "Picture books"
  expect band_name(Policy {}, "2020-06-15", "2026-06-15") == "Young readers"
  expect band_name(Policy {}, "2020-06-15", "2038-06-14") == "Young adults"
  expect band_name(Policy {}, "2020-06-15", "2038-06-15") == "handed over"
  expect band_name(Policy {}, "2020-06-15", "9999-12-31") == "handed over"
}

test "raising the handover age takes back no account" {
  raised = Policy {}.with_plan(Plan { ..first_plan, handover_age: 21 }, date("2027-03-01"))
  expect band_name(raised, "2009-03-01", "2027-03-02") == "handed over"
  expect band_name(raised, "2009-03-02", "2027-03-02") == "Young adults"
}

// Whether a plan is taken whose first band is always the same, and whose second has these fields.
fn takes_second_band(fields: Str) -> Bool {
  first = `{"name":"a","from_age":0,"max_level":5,"blocked_topics":["war"],`
    + `"controls":["level","approvals"],"views":["titles","times"]}`
  plan = `{"handover_age":18,"bands":[` + first + `,{"name":"b",` + fields + `}]}`
  json.try_decode<Plan>(plan) is not none
}

test "a plan can only loosen with age" {
  expect takes_second_band(`"from_age":9,"controls":[],"views":[]`)
  expect takes_second_band(`"from_age":9,"max_level":5,"controls":[],"views":["titles"]`)
  expect not takes_second_band(
    each(
      `"from_age":0,"controls":[],"views":[]`,
      `"from_age":18,"controls":[],"views":[]`,
      `"from_age":9,"max_level":4,"controls":[],"views":[]`,
      `"from_age":9,"blocked_topics":["horror"],"controls":[],"views":[]`,
      `"from_age":9,"controls":["read_along"],"views":[]`,
      `"from_age":9,"controls":["level"],"views":[]`,
      `"from_age":9,"controls":[],"views":["titles","all_reading"]`,
      `"from_age":9,"controls":[],"views":["times"]`,
    )
  )
}

expect json.try_decode<Plan>(`{"handover_age":18,"bands":[]}`) is none
