import ./bands { first_plan }

const horse = Title { name: "A Horse at War", level: 5, topics: ["animals", "war"] }
const no_war = Choices { limits: Limits { blocked_topics: Set.of(["war"]) } }
const easy_only = Choices { limits: Limits { max_level: 4 } }

fn at_age(age: Int, guardians: [Choices]) -> ClosedReason? {
  why_closed(first_plan.bands.last_where(band => band.from_age <= age), guardians, "horse", horse)
}

fn approving(own: Choices) -> Choices { Choices { ..own, approved: Set.of(["horse"]) } }

fn accepting(own: Choices, accepted: Str) -> Choices {
  Choices { ..own, accepted: json.decode<Exceptions>(accepted) }
}

test "the stricter choice holds" {
  expect at_age(8, []) is none
  expect at_age(8, [Choices { limits: Limits { max_level: 5 } }]) is none
  expect at_age(8, [Choices {}, easy_only]) == :guardian_level
  expect at_age(8, [no_war, Choices {}]) == :guardian_topic
}

test "an approval lifts only the approver's own limits" {
  expect at_age(8, [approving(no_war), Choices {}]) is none
  expect at_age(8, [approving(no_war), easy_only]) == :guardian_level
  expect at_age(8, [no_war, approving(easy_only)]) == :guardian_topic
  expect at_age(8, [approving(no_war), approving(easy_only)]) is none
}

test "an exception takes both guardians" {
  exception = each(`{"titles":["horse"]}`, `{"topics":["war"],"max_level":5}`)
  expect at_age(8, [accepting(no_war, exception), easy_only]) is not none
  expect at_age(8, [no_war, accepting(easy_only, exception)]) is not none
  expect at_age(8, [accepting(no_war, exception), accepting(easy_only, exception)]) is none
}

test "an exception lifts only what both named" {
  (war, five, four) = (`{"topics":["war"]}`, `{"max_level":5}`, `{"max_level":4}`)
  expect at_age(8, [accepting(no_war, war), accepting(easy_only, war)]) == :guardian_level
  expect at_age(8, [accepting(no_war, five), accepting(easy_only, five)]) == :guardian_topic
  expect at_age(8, [accepting(Choices {}, four), accepting(easy_only, five)]) == :guardian_level
}

test "guardians can't lift a band's limits" {
  keen = accepting(approving(Choices {}), `{"titles":["horse"],"topics":["war"],"max_level":9}`)
  expect at_age(4, [keen, keen]) == :band_level
  peaceful = Band { ..first_plan.bands[1], blocked_topics: ["war"] }
  expect why_closed(peaceful, [keen, keen], "horse", horse) == :band_topic
}

test "a limit ends with its control" {
  expect at_age(13, [easy_only]) is none
  expect at_age(13, [no_war]) == :guardian_topic
  expect at_age(16, [no_war]) is none
  expect why_closed(none, [no_war, easy_only], "horse", horse) is none
}
