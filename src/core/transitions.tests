import ./ages { date }
import ./bands { Plan, born_on, first_plan }

fn listed(policy: Policy, born: Str, today: Str) -> List<Text> {
  upcoming(policy, born_on(born), date(today)).map(
    it => "{it.on} {it.controls_ending.map(c => c.name).join(",")}/{it.views_ending.map(v => v.name).join(",")}"
  )
}

test "each birthday lists what it ends" {
  expect listed(Policy {}, "2020-02-29", "2026-02-28") == [
    "2026-03-01 /",
    "2030-03-01 /all_reading",
    "2033-03-01 level,read_along/times",
    "2036-02-29 topics,approvals/titles",
    "2038-03-01 /",
  ]
  expect listed(Policy {}, "2020-02-29", "2036-02-29") == ["2038-03-01 /"]
  expect listed(Policy {}, "2020-02-29", "2038-03-01").is_empty()
}

test "the handover ends whatever is left" {
  policy = Policy { plan: Plan { bands: [first_plan.bands[0]], handover_age: 12 } }
  expect listed(policy, "2020-06-15", "2027-01-01")
    == ["2032-06-15 level,topics,approvals,read_along/titles,times,all_reading"]
  expect upcoming(policy, born_on("2020-06-15"), date("2027-01-01"))[0].is_handover
}
