// Readers' accounts, and the operator's bands and catalog, which apply to them all.
part of state

// Whether there's such an account, and it hasn't been handed over.
pub fn State.is_child(self, reader: Str, now: Moment) -> Bool {
  @accounts.get(reader) is some(account) and not @policy.is_handed_over(account, time.date(now))
}

// The reader's band, or none if they aren't a child.
pub fn State.band(self, reader: Str, now: Moment) -> Band? {
  account = try @accounts.get(reader)
  @policy.band(account, time.date(now))
}

inline fn keep_plan_and_catalog(before: State, after: State, edit tx: Tx) {
  // Limits and bookmarks refer to the catalog, so nothing is ever removed from it.
  is_operator = tx.role >= operator_role
  by_operator = (is_operator or after.policy == before.policy)
    and after.topics.all_changes(before.topics, (id, _, _) => is_operator and after.topics.has(id))
    and after.titles.all_changes(before.titles, (id, _, _) => is_operator and after.titles.has(id))
  tx.guard_rule("only the operator edits the bands or the catalog", by_operator)

  handovers_stay = tx.keeps_rule(
    "no handover is undone",
    after.policy == before.policy
      or after.policy == before.policy.with_plan(after.policy.plan, time.date(tx.now)),
  )
  proved require handovers_stay
}

inline fn keep_accounts(before: State, after: State, edit tx: Tx) {
  // A new birth date could skip the limits, or undo a handover.
  own_account = tx.keeps_rule(
    "only its reader opens or closes an account, and nobody edits one",
    after.accounts.all_changes(before.accounts, (reader, was, is_now) => {
      reader == tx.user_id and (was is none or is_now is none)
    }),
  )
  proved require own_account

  // Closing an account ends its guardians' limits, so it has to wait for them or for the
  // handover.
  closed_unguarded = tx.keeps_rule(
    "a child's account isn't closed while it has a guardian",
    after.accounts.all_changes(before.accounts, (reader, _, is_now) => {
      is_now is not none
        or not before.is_child(reader, tx.now)
        or before.guardians.count_under(reader) == 0
    }),
  )
  proved require closed_unguarded

  starts_afresh = tx.keeps_rule(
    "only the handover age in force hands over a new account",
    after.accounts.all_changes(before.accounts, (reader, _, is_now) => {
      account = is_now else return true
      is_of_age = ages.has_reached(account.born, after.policy.plan.handover_age, time.date(tx.now))
      account.opened_under == after.policy.plan_number
        and after.is_child(reader, tx.now) == not is_of_age
    }),
  )
  proved require starts_afresh
}

// Whether each account that was handed over by `now` is so after the change, on that day and every
// later one.
spec fn takes_none_back(before: State, after: State, now: Moment) -> Bool {
  every reader: Text {
    every day: Date {
      if before.accounts.row(reader) is some(was)
          and after.accounts.row(reader) is some(account)
          and before.policy.is_handed_over(was, time.date(now))
          and ages.day_key(day) >= ages.day_key(time.date(now)) {
        after.policy.is_handed_over(account, day)
      }
    }
  }
}
