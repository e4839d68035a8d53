// These tests break each rule on purpose. The routes never do, so nothing else would notice if a
// rule were weakened or removed.
import ./core/ages { date }
import ./core/bands { Plan, born_on, first_plan }
import ./core/choices { Limits }
import ./core/read_along { Window }

fn at_age(age: Int) -> Moment { date("{2020 + age}-06-15").start_of_day() }

// Kit has a bookmark and a guardian, Ann, who has invited Bo.
fn kits_family() -> State {
  var state = State {}
  state.titles.insert("bears", Title { name: "Bears", level: 1, topics: [] })
  state.accounts.insert("kit", born_on("2020-06-15"))
  state.guardians.insert(("kit", "ann"), Guardian { since: at_age(0) })
  state.invitations.insert("kit", Invitation { invitee: "bo" })
  state.bookmarks.insert(("kit", "bears"), Private("kit", Bookmark { page: 4, at: at_age(3) }))
  state
}

// Whether the rules let `member` make this edit when Kit is `age`.
fn is_allowed(
  member: Str,
  age: Int,
  make_edit: fn(edit State),
  before: State = kits_family(),
) -> Bool {
  role = if member == "operator" { operator_role } else { 0 }
  var after = copy before, tx = saved_state.fake_tx(member, at_age(age), role)
  make_edit(edit after)
  saved_state.run_rules(before, after, edit tx)
  tx.broken_rule is none
}

test "only the operator edits the bands or the catalog, and undoes no handover" {
  expect is_allowed("operator", 7, state => state.topics.put("war", Topic { name: "War" }))
  expect not is_allowed("ann", 7, state => state.topics.put("war", Topic { name: "War" }))
  expect not is_allowed("operator", 7, state => state.titles.remove("bears"))

  plan = Plan { ..first_plan, handover_age: 21 }
  raised = Policy {}.with_plan(plan, time.date(at_age(18)))
  expect is_allowed("operator", 18, state => { state.policy = raised })
  expect not is_allowed("ann", 18, state => { state.policy = raised })
  expect not is_allowed("operator", 18, state => { state.policy.plan = plan })
}

test "nobody changes a birth date, or closes another's account" {
  older = born_on("1990-01-01")
  expect not is_allowed(each("kit", "ann"), 7, state => state.accounts.put("kit", older))
  expect not is_allowed("ann", 7, state => state.accounts.remove("kit"))
}

fn close_account(edit state: State) {
  state.accounts.remove("kit")
  state.guardians.remove(("kit", "ann"))
}

test "a child can't shed a guardian by closing their account" {
  expect not is_allowed("kit", 17, close_account)
  expect is_allowed("kit", 18, close_account)

  var alone = kits_family()
  alone.remove_guardian("kit", "ann", at_age(7))
  expect is_allowed("kit", 17, close_account, alone)
}

test "an account is opened under the plan that's in force" {
  var before = kits_family()
  before.policy = before.policy.with_plan(first_plan, time.date(at_age(7)))
  opened_under = each(0..=3)
  account = Account { ..born_on(each("1990-01-01", "2020-06-15")), opened_under }
  expect is_allowed("lou", 7, state => state.accounts.insert("lou", account), before)
    == (opened_under == 2)
}

fn limit_level(edit state: State) {
  state.edit_guardian("kit", "ann", guardian => { guardian.choices.limits.max_level = 1 })
}

test "only a guardian changes their own choices, and not after the handover" {
  expect is_allowed("ann", 17, limit_level)
  expect not is_allowed("ann", 18, limit_level)
  expect not is_allowed(each("kit", "bo"), 7, limit_level)
  expect not is_allowed(
    each("kit", "bo"),
    7,
    state => state.remove_guardian("kit", "ann", at_age(7)),
  )
}

fn join(edit state: State, member: Str) {
  state.guardians.insert(("kit", member), Guardian { since: at_age(7) })
}

test "a guardian has to be invited by the other one, and there's no third" {
  expect is_allowed("bo", 7, state => join(edit state, "bo"))
  expect not is_allowed("eve", 7, state => join(edit state, "eve"))

  to_eve = Invitation { invitee: "eve" }
  expect is_allowed("ann", 7, state => state.invitations.put("kit", to_eve))
  expect not is_allowed(each("kit", "eve"), 7, state => state.invitations.put("kit", to_eve))

  var full = kits_family()
  join(edit full, "eve")
  expect not is_allowed("bo", 7, state => join(edit state, "bo"), full)
}

fn invite_gran(edit state: State, from: Moment, until: Moment) {
  state.edit_guardian("kit", "ann", guardian => {
    guardian.relatives["gran"] = :invited(Window { from, until })
  })
}

test "an invitation to read along isn't dated back, and lasts at most 366 days" {
  (earlier, now) = (at_age(7) - 24h, at_age(7))
  expect is_allowed("ann", 7, state => invite_gran(edit state, now, now + 24h * 366))
  expect not is_allowed("ann", 7, state => invite_gran(edit state, now, now + 24h * 366 + 1ms))
  expect not is_allowed("ann", 7, state => invite_gran(edit state, earlier, now + 24h))

  // Only one that's still running is renewed with its start.
  until = each(now, now + 1ms)
  var before = kits_family()
  invite_gran(edit before, earlier, until)
  expect is_allowed("ann", 7, state => invite_gran(edit state, earlier, now + 24h), before)
    == (now < until)
  expect is_allowed("ann", 7, limit_level, before)
}

fn refuse_gran(edit state: State) {
  state.edit_guardian("kit", "ann", guardian => { guardian.relatives["gran"] = :refused })
}

test "a refusal's end is recorded, and the record isn't moved or removed" {
  var before = kits_family()
  share(edit before, 6, true)
  refuse_gran(edit before)
  now = at_age(7)
  key: (Text, Text) = ("kit", "gran")
  expect not is_allowed("ann", 7, state => invite_gran(edit state, now, now + 24h), before)
  expect not is_allowed("ann", 7, state => state.guardians.remove(("kit", "ann")), before)

  ended = EndedRefusal { at: each(now - 1ms, now), next_reading: each(0..=2) }
  expect is_allowed("ann", 7, state => {
    invite_gran(edit state, now, now + 24h)
    state.ended_refusals.put(key, ended)
  }, before) == (ended.at == now and ended.next_reading == 1)

  before.edit_relatives("kit", "ann", at_age(6), relatives => relatives.clear())
  member = each("ann", "kit", "gran")
  expect not is_allowed(member, 7, state => state.ended_refusals.put(key, ended), before)
  expect not is_allowed(member, 7, state => state.ended_refusals.remove(key), before)
}

fn share(edit state: State, age: Int, shows_time: Bool) {
  add_reading(edit state, 0, age: age, is_private: false)
  reading = SharedReading { title: "bears", at: at_age(age), shows_time }
  state.shared_readings.insert(("kit", 0), reading)
}

test "private reading is never shared" {
  expect is_allowed("kit", 12, state => share(edit state, 12, true))
  expect is_allowed("kit", 13, state => share(edit state, 13, false))
  expect not is_allowed("kit", 13, state => share(edit state, 13, true))
  expect not is_allowed("kit", 16, state => share(edit state, 16, false))
  expect not is_allowed("kit", 12, state => share(edit state, 11, true))
  expect not is_allowed("ann", 12, state => share(edit state, 12, true))

  var private = kits_family()
  private.private_time.insert("kit", at_age(11))
  expect not is_allowed("kit", 12, state => share(edit state, 12, true), private)
  expect not is_allowed("ann", 12, state => state.private_time.remove("kit"), private)
}

test "private time that new bands started hides reading too, and only the reader ends it" {
  moved = MovedReaders { on: time.date(at_age(11)), from_age: 11, until_age: 12, past: [] }
  expect not is_allowed("operator", 11, state => state.moved_readers.insert(1, moved))

  var private = kits_family()
  private.moved_readers.insert(1, moved)
  private.policy = private.policy.with_plan(first_plan, moved.on)
  expect not is_allowed("kit", 12, state => share(edit state, 12, true), private)

  member = each("kit", "ann", "operator")
  expect not is_allowed(member, 12, state => state.moved_readers.remove(1), private)
  expect is_allowed(member, 12, state => state.private_time_ends.put("kit", 2), private)
    == (member == "kit")
}

fn add_copy(edit state: State, number: Int, title: Slug) {
  reading = SharedReading { title, at: at_age(12), shows_time: true }
  state.shared_readings.insert(("kit", number), reading)
}

test "the shared history gets only a copy of what's being read in the open, with the next number" {
  var before = kits_family()
  add_reading(edit before, 0, "castle", 11)
  expect not is_allowed("kit", 12, state => add_copy(edit state, 0, "castle"), before)

  (number, title, is_private) = (each(0, 1), each<Slug>("bears", "castle"), each(false, true))
  expect is_allowed("kit", 12, state => {
    add_reading(edit state, 1, "bears", 12, is_private)
    add_copy(edit state, number, title)
  }, before) == (number == 0 and title == "bears" and not is_private)
}

type PrivateAct = reading | private_time | end_private_time | bookmark

fn act_in_private(edit state: State, act: PrivateAct) {
  match act {
    :reading => add_reading(edit state, 0, age: 12)
    :private_time => state.private_time.insert("kit", at_age(12))
    :end_private_time => state.private_time_ends.insert("kit", 1)
    :bookmark => state.bookmarks.remove(("kit", "bears"))
  }
}

test "a change that's private can't also change what others see" {
  act = each(PrivateAct.all)
  expect is_allowed("kit", 12, state => act_in_private(edit state, act))
  expect is_allowed("kit", 12, state => state.invitations.remove("kit"))
  expect not is_allowed("kit", 12, state => {
    act_in_private(edit state, act)
    state.invitations.remove("kit")
  })
}

test "only the reader removes a bookmark" {
  expect is_allowed("kit", 7, state => state.bookmarks.remove(("kit", "bears")))
  expect not is_allowed(
    each("ann", "operator"),
    18,
    state => state.bookmarks.remove(("kit", "bears")),
  )
}

fn add_reading(
  edit state: State,
  number: Int,
  title: Slug = "bears",
  age: Int = 7,
  is_private: Bool = true,
) {
  reading = Reading { title, at: at_age(age), is_private }
  state.readings.insert(("kit", number), Private("kit", reading))
}

fn may_read(before: State, title: Slug, age: Int) -> Bool {
  is_allowed("kit", age, state => add_reading(edit state, 0, title, age), before)
}

test "a reading is saved only if the band and both guardians allow its title" {
  var before = kits_family()
  before.titles.insert("horse", Title { name: "Horse", level: 5, topics: ["war"] })
  join(edit before, "bo")
  expect may_read(before, "horse", 6)
  expect not may_read(before, "horse", 5)
  expect not may_read(before, "unknown", 6)

  // It can't be dated to a time when it would be allowed.
  expect not is_allowed("kit", 7, state => add_reading(edit state, 0, "horse", 6), before)

  (strict, other) = each(("ann", "bo"), ("bo", "ann"))
  limits = each(Limits { max_level: 4 }, Limits { blocked_topics: Set.of(["war"]) })
  before.edit_guardian("kit", strict, guardian => { guardian.choices.limits = limits })
  before.edit_guardian("kit", other, guardian => {
    guardian.choices.approved.add("horse")
    guardian.choices.accepted.titles.add("horse")
  })

  expect not may_read(before, "horse", 7)
  expect may_read(before, "bears", 7) and may_read(before, "horse", 18)

  before.edit_guardian("kit", strict, guardian => { guardian.choices.accepted.titles.add("horse") })
  expect may_read(before, "horse", 7)
}

test "only the reader adds to their history, up to its limit" {
  expect not is_allowed("ann", 7, state => add_reading(edit state, 0))

  var nearly_full = kits_family()
  for number in 2..=200_000 { add_reading(edit nearly_full, number) }
  expect is_allowed("kit", 7, state => add_reading(edit state, 1), nearly_full)
  expect not is_allowed(
    "kit",
    7,
    state => for n in 0..2 { add_reading(edit state, n) },
    nearly_full,
  )
  expect not is_allowed("kit", 7, state => state.readings.remove(("kit", 2)), nearly_full)
}

test "a history drops only its oldest reading, and only for a new one of its own" {
  set_time_limit(2m)
  var full = kits_family()
  for number in 0..200_000 {
    add_reading(edit full, number)
    add_copy(edit full, number, "bears")
  }

  // Kit opens a title, and the rows with these numbers go.
  cases: List<(Bool, Int, Int?, Bool)> = [
    (false, 0, some(0), true),
    (true, 0, none, true),
    (false, 0, none, false),
    (true, 0, some(0), false),
    (false, 1, some(0), false),
    (false, 0, some(1), false),
  ]
  for (is_private, own, shared, allowed) in cases {
    expect is_allowed("kit", 12, state => {
      add_reading(edit state, 200_000, age: 12, is_private: is_private)
      if not is_private { add_copy(edit state, 200_000, "bears") }
      state.readings.remove(("kit", own))
      if shared is some(number) { state.shared_readings.remove(("kit", number)) }
    }, full) == allowed
  }

  expect not is_allowed("kit", 12, state => state.readings.remove(("kit", 0)), full)
  expect not is_allowed("kit", 12, state => state.shared_readings.remove(("kit", 0)), full)
}

test "where an invitation's readings start is recorded once, by the reader" {
  key: (Text, Moment) = ("kit", at_age(7))
  var before = kits_family()
  expect is_allowed("kit", 12, state => state.dropped_starts.put(key, 1), before)
  expect not is_allowed("ann", 12, state => state.dropped_starts.put(key, 1), before)

  before.dropped_starts.put(key, 1)
  expect not is_allowed("kit", 12, state => state.dropped_starts.put(key, 2), before)
  expect not is_allowed("kit", 12, state => state.dropped_starts.remove(key), before)
}

const horse_key: (Text, Text) = ("kit", "horse")

// Kit asked for the horse a day before turning 7, and both guardians hold it up.
fn with_request(declined_by: [Text]) -> State {
  var state = kits_family(), asked = TitleRequest(none, at_age(7) - 24h)
  state.titles.insert("horse", Title { name: "Horse", level: 5, topics: [] })
  join(edit state, "bo")
  for id in ["ann", "bo"] {
    state.edit_guardian("kit", id, guardian => { guardian.choices.limits.max_level = 1 })
  }

  asked.declined_by = Set.of(declined_by)
  state.requests.insert(horse_key, asked)
  state
}

fn may_edit_request(member: Str, before: State, change: fn(edit TitleRequest)) -> Bool {
  is_allowed(member, 7, state => { _ = state.requests.update(horse_key, change) }, before)
}

test "only the reader makes or ends a request, and not one that's declined" {
  (member, fresh) = (each("kit", "ann"), TitleRequest(none, at_age(7)))
  expect is_allowed(member, 7, state => state.requests.put(horse_key, fresh)) == (member == "kit")
  expect not is_allowed(member, 7, state => state.requests.put(horse_key, fresh), with_request([]))
  expect not is_allowed("kit", 8, state => state.requests.put(horse_key, fresh))

  expect is_allowed(member, 7, state => state.requests.remove(horse_key), with_request([]))
    == (member == "kit")
  expect not is_allowed(member, 7, state => state.requests.remove(horse_key), with_request(["bo"]))
  expect is_allowed("kit", 8, state => state.requests.remove(horse_key), with_request(["bo"]))
}

test "a guardian adds only their own decline, and only a new one restarts the 30 days" {
  (before, now) = (with_request(["bo"]), at_age(7))
  member = each("ann", "bo", "kit", "eve")
  expect may_edit_request(member, before, asked => asked.decline("ann", now)) == (member == "ann")
  expect not may_edit_request(member, before, asked => { asked.declined_by.add("ann") })
  expect not may_edit_request(member, before, asked => { asked.declined_by = Set() })
  expect not may_edit_request(member, before, asked => { asked.ends = now + 24h * 30 })
  expect not may_edit_request(member, before, asked => {
    asked.decline(member, now)
    asked.note = "Never mind"
  })
}

test "a guardian who leaves takes their own declines along, and no other" {
  before = with_request(["ann", "bo"])
  expect is_allowed("bo", 7, state => state.remove_guardian("kit", "bo", at_age(7)), before)
  expect not is_allowed("bo", 7, state => state.guardians.remove(("kit", "bo")), before)
  expect not is_allowed("bo", 7, state => {
    state.remove_guardian("kit", "bo", at_age(7))
    drop_declines(edit state.requests, "kit", "ann")
  }, before)
}

test "a decline can't also change what may be opened" {
  expect not is_allowed("ann", 7, state => {
    _ = state.requests.update(horse_key, asked => asked.decline("ann", at_age(7)))
    state.edit_guardian("kit", "ann", guardian => { guardian.choices.limits.max_level = 0 })
  }, with_request([]))
}

// Ann and Bo have approved the horse that Kit asked for.
fn with_approved_request() -> State {
  var state = with_request([])
  for id in ["ann", "bo"] {
    state.edit_guardian("kit", id, guardian => { guardian.choices.approved.add("horse") })
  }

  state
}

// Kit opens a title at 7, in the open. This doesn't mark the request.
fn add_shared(edit state: State, title: Slug) {
  add_reading(edit state, 0, title, is_private: false)
  state.shared_readings.insert(("kit", 0), SharedReading { title, at: at_age(7), shows_time: true })
}

fn set_opening(edit state: State, opening: Int?) {
  _ = state.requests.update(horse_key, asked => { asked.opening = opening })
}

test "a request is marked just if a reading of its title is being shared, and stays so" {
  var before = with_approved_request()
  (title, opening) = (each<Slug>("horse", "bears"), each<Int?>(none, 0, 1))
  expect is_allowed("kit", 7, state => {
    add_shared(edit state, title)
    set_opening(edit state, opening)
  }, before) == if title == "horse" { opening == 0 } else { opening is none }

  expect not is_allowed("kit", 7, state => {
    add_reading(edit state, 0, "horse", is_private: true)
    set_opening(edit state, 0)
  }, before)

  member = each("kit", "ann", "")
  add_shared(edit before, "horse")
  before.has_marked_old_openings = true
  expect not is_allowed(member, 7, state => set_opening(edit state, 0), before)

  set_opening(edit before, 0)
  expect not is_allowed(member, 7, state => set_opening(edit state, none), before)
  expect not may_edit_request("ann", before, asked => {
    asked.decline("ann", at_age(7))
    asked.opening = none
  })
}

test "an earlier release's reading marks a request only if its time is later" {
  var before = with_approved_request()
  (title, asked_at) = (each<Slug>("horse", "bears"), at_age(7) + each(-1ms, 0ms, 1ms))
  add_shared(edit before, title)
  before.requests.put(horse_key, TitleRequest(none, asked_at))
  expect is_allowed("", 7, state => set_opening(edit state, 0), before)
    == (title == "horse" and asked_at < at_age(7))
}

test "opening a title doesn't move, prolong, make or end a request" {
  change = each(0..4)
  expect not is_allowed("kit", 7, state => {
    add_shared(edit state, "horse")
    set_opening(edit state, 0)
    match change {
      0 => _ = state.requests.update(horse_key, asked => { asked.at = at_age(7) })
      1 => _ = state.requests.update(horse_key, asked => { asked.ends += 24h })
      2 => state.requests.put(("kit", "bears"), TitleRequest(none, at_age(7)))
      else => state.requests.remove(horse_key)
    }
  }, with_approved_request())
}

fn takes_choices(approvals: Int, relatives: Int) -> Bool {
  is_allowed("ann", 7, state => state.edit_guardian("kit", "ann", guardian => {
    for n in 0..approvals { guardian.choices.approved.add("t{n}") }
    for n in 0..relatives { guardian.relatives["r{n}"] = :refused }
  }))
}

expect takes_choices(2_000, 100) and not takes_choices(2_001, 0) and not takes_choices(0, 101)
