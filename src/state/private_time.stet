// Private time. A reader turns it on by a row of their own. A change of bands turns it on by one
// row for all the readers that it moves, so that saving bands needn't visit every account.
part of state

// Whether the reader or a change of bands has turned private time on since they last turned it off.
spec fn State.has_private_time(self, reader: Str) -> Bool {
  @private_time.has(reader)
    or @accounts.row(reader) is some(account) and any number: Int {
      account.opened_under <= number
        and (@private_time_ends.row(reader) else number) <= number
        and @moved_readers.row(number) is some(moved)
        and moved.has(account)
    }
}

pub fn State.is_in_private_time(self, reader: Str) -> Bool {
  claim result == @has_private_time(reader)

  if @private_time.has(reader) { return true }
  account = @accounts.get(reader) else return false
  first = max(account.opened_under, @private_time_ends.get(reader) else account.opened_under)
  @moved_readers.all().from(first).values().any(moved => moved.has(account))
}

// Call this only while it's off.
pub fn State.start_private_time(edit self, reader: Str, now: Moment) {
  @private_time.insert(reader, now)
}

pub fn State.end_private_time(edit self, reader: Str) {
  @private_time.remove(reader)

  // If it's still on, a change of bands started it. That row covers other readers too and has to
  // stay, so record that it no longer counts for this one.
  if @is_in_private_time(reader) { @private_time_ends.put(reader, @policy.plan_number) }
}

// For an account that's being closed.
pub fn State.forget_private_time(edit self, reader: Str) {
  @private_time.remove(reader)
  @private_time_ends.remove(reader)
}

// Saves new bands, and starts private time for the readers whose reading they would begin to show.
pub fn State.replace_plan(edit self, plan: Plan, now: Moment) {
  claim @policy == (old @policy).with_plan(plan, time.date(now))
  claim every number: Int {
    (old @moved_readers).row(number) is none
      or identical(@moved_readers.row(number), (old @moved_readers).row(number))
  }

  claim if (old self).is_valid() { starts_just_for_moved(old self, self, now) }

  today = time.date(now)
  if @policy.moved_by(plan, today) is some(moved) {
    @moved_readers.insert(@policy.plan_number, moved)
  }

  @policy = @policy.with_plan(plan, today)
}

inline fn keep_private_time(before: State, after: State, edit tx: Tx) {
  own_private_time = tx.keeps_rule(
    "only the reader ends private time, and they or new bands start it",
    after.private_time.all_changes(before.private_time, (reader, _, _) => reader == tx.user_id)
      and after.private_time_ends.all_changes(
        before.private_time_ends,
        (reader, _, _) => reader == tx.user_id,
      )
      and after.moved_readers.all_changes(
        before.moved_readers,
        (_, was, _) => was is none and after.policy != before.policy,
      ),
  )
  proved require own_private_time
}

// Whether each reader whose reading was private still has it so, if their band allows private time.
spec fn keeps_reading_private(before: State, after: State, now: Moment) -> Bool {
  every reader: Text {
    if before.accounts.has(reader)
        and before.reads_in_private(reader, now)
        and not has_view(after.band(reader, now), :all_reading) {
      after.reads_in_private(reader, now)
    }
  }
}

spec fn State.reads_in_private(self, reader: Str, now: Moment) -> Bool {
  @has_private_time(reader) or not has_view(@band(reader, now), :titles)
}

// Whether private time is on for the readers whose move starts it, and as it was for all the rest.
spec fn starts_just_for_moved(before: State, after: State, now: Moment) -> Bool {
  every reader: Text {
    after.has_private_time(reader)
      == (before.has_private_time(reader)
        or bands.starts_private_time(before.band(reader, now), after.band(reader, now)))
  }
}
