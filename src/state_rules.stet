// These run after every change, whichever route or job made it. If one is broken, nothing is saved.
// Each that has a `proved require` is also proved of every route.
part of state

const max_approvals = 2_000
const max_relatives = 100
const max_requests = 50

pub State is saved_state.Stored {
  keeps_members = true

  fn rules(before: State, after: State, edit tx: Tx) {
    // A new table won't compile until it's listed here. If others see it, add it to
    // `keep_privacy` too.
    State {
      policy: _,
      topics: _,
      titles: _,
      accounts: _,
      invitations: _,
      guardians: _,
      ended_refusals: _,
      private_time: _,
      moved_readers: _,
      private_time_ends: _,
      readings: _,
      shared_readings: _,
      dropped_starts: _,
      bookmarks: _,
      requests: _,
      has_marked_old_openings: _,
    } = after

    keep_plan_and_catalog(before, after, edit tx)
    keep_accounts(before, after, edit tx)
    keep_guardians(before, after, edit tx)
    keep_relatives(before, after, edit tx)
    keep_private_time(before, after, edit tx)
    keep_own_history(before, after, edit tx)
    keep_shared_history(before, after, edit tx)
    keep_history_limits(before, after, edit tx)
    keep_bookmarks(before, after, edit tx)
    keep_privacy(before, after, edit tx)
    keep_requests(before, after, edit tx)
    keep_openings(before, after, edit tx)
    guard_quotas(before, after, edit tx)

    // These say rules 4 and 19 without the help of `with_plan`. They're proved, and never run.
    if not tx.skips_proof {
      proved require if before.is_valid() {
        after.is_valid() and takes_none_back(before, after, tx.now)
      }

      proved require if before.is_valid() and after.policy != before.policy {
        keeps_reading_private(before, after, tx.now)
          and starts_just_for_moved(before, after, tx.now)
      }
    }
  }
}

inline fn keep_own_history(before: State, after: State, edit tx: Tx) {
  own_readings = tx.keeps_rule(
    "only the reader adds to their history, and nobody edits it",
    after.readings.all_changes(before.readings, ((reader, number), was, is_now) => {
      if is_now is none {
        return has_left(after, tx, reader)
          or is_pushed_out(after.readings, before.readings, tx, reader, number)
      }

      reader == tx.user_id and was is none and is_now?.owner == reader
    }),
  )
  proved require own_readings

  only_open_titles = tx.keeps_rule(
    "a reading is of a title that may be opened at that moment",
    after.readings.all_changes(before.readings, ((reader, _), _, is_now) => {
      stored = is_now else return true
      own_reading(before, tx, stored) is some(reading)
        and reading.at == tx.now
        and before.titles.get(reading.title) is some(title)
        and before.why_closed(reader, reading.title, title, tx.now) is none
    }),
  )
  proved require only_open_titles
}

inline fn keep_shared_history(before: State, after: State, edit tx: Tx) {
  never_private = tx.keeps_rule(
    "reading is shared only as it happens, and never in private",
    after.shared_readings.all_changes(before.shared_readings, ((reader, number), was, is_now) => {
      reading = is_now else return has_left(after, tx, reader)
        or is_pushed_out(after.shared_readings, before.shared_readings, tx, reader, number)

      reader == tx.user_id and was is none and may_share(before, tx, reader, reading)
    }),
  )
  proved require never_private

  // Otherwise a title that was read in private could be shared later, under that later time. Each
  // history numbers its own rows, since a gap would count the private ones.
  is_copy = tx.keeps_rule(
    "a shared reading is a copy of the one that's being saved",
    after.shared_readings.all_changes(before.shared_readings, ((reader, number), _, is_now) => {
      shared = is_now else return true
      newest = (reader, numbered.next(before.readings, reader))
      number == numbered.next(before.shared_readings, reader)
        and not before.readings.has(newest)
        and after.readings.get(newest) is some(stored)
        and own_reading(before, tx, stored) is some(reading)
        and reading.title == shared.title
        and not reading.is_private
    }),
  )
  proved require is_copy
}

inline fn keep_history_limits(before: State, after: State, edit tx: Tx) {
  // This isn't one of the quotas, which refuse a request. Whatever adds a reading has to make
  // room.
  makes_room = tx.keeps_rule(
    "no history grows past its limit",
    has_room(after.readings, before.readings, tx.user_id)
      and has_room(after.shared_readings, before.shared_readings, tx.user_id),
  )
  proved require makes_room

  starts_stay = tx.keeps_rule(
    "where an invitation's readings start stays put",
    after.dropped_starts.all_changes(before.dropped_starts, ((reader, _), was, _) => {
      reader == tx.user_id and was is none or has_left(after, tx, reader)
    }),
  )
  proved require starts_stay
}

inline fn keep_bookmarks(before: State, after: State, edit tx: Tx) {
  own_bookmarks = tx.keeps_rule(
    "only the reader moves or removes a bookmark",
    after.bookmarks.all_changes(before.bookmarks, ((reader, _), _, is_now) => {
      reader == tx.user_id and (is_now is none or is_now?.owner == reader)
    }),
  )
  proved require own_bookmarks
}

inline fn keep_privacy(before: State, after: State, edit tx: Tx) {
  // Private reading, private time and bookmarks leave no trace, such as a count or a time of last
  // use, in any table that others see.
  shows_nothing = has_left(after, tx, tx.user_id)
    or after.policy == before.policy
      and is_unchanged(after.topics, before.topics)
      and is_unchanged(after.titles, before.titles)
      and is_unchanged(after.accounts, before.accounts)
      and is_unchanged(after.invitations, before.invitations)
      and is_unchanged(after.guardians, before.guardians)
      and is_unchanged(after.ended_refusals, before.ended_refusals)
      and is_unchanged(after.shared_readings, before.shared_readings)
      and is_unchanged(after.dropped_starts, before.dropped_starts)
      and is_unchanged(after.requests, before.requests)
      and after.has_marked_old_openings == before.has_marked_old_openings
  leaves_no_trace = tx.keeps_rule(
    "what's done in private changes nothing that others see",
    after.bookmarks.all_changes(before.bookmarks, (_, _, _) => shows_nothing)
      and after.private_time.all_changes(before.private_time, (_, _, _) => shows_nothing)
      and after.private_time_ends.all_changes(before.private_time_ends, (_, _, _) => shows_nothing)
      and after.readings.all_changes(before.readings, (_, _, is_now) => {
        // A reading is dropped only to make room for another, so it's that one that counts.
        stored = is_now else return true
        shows_nothing or own_reading(before, tx, stored)?.is_private == false
      }),
  )
  proved require leaves_no_trace
}

inline fn keep_requests(before: State, after: State, edit tx: Tx) {
  // Otherwise a guardian could reword a request, or take back the other's no.
  own_part = tx.keeps_rule(
    "only the reader makes or ends a request, and a guardian declines it",
    after.requests.all_changes(before.requests, ((reader, id), was, is_now) => {
      asked = is_now else return reader == tx.user_id
      if adds_opening(was, is_now) { return true }  // `keep_openings` says when it may.
      if reader == tx.user_id {
        return before.request(reader, id, tx.now) is none and asked.is_made_at(tx.now)
      }

      earlier = was else return false
      if has_stepped_down(before, after, tx, reader) {
        return asked.drops_decline(earlier, tx.user_id)
      }

      before.guardians.has((reader, tx.user_id)) and asked.adds_decline(earlier, tx.user_id, tx.now)
    }),
  )
  proved require own_part

  declined_stays = tx.keeps_rule(
    "a request that's declined isn't withdrawn",
    after.requests.all_changes(before.requests, ((reader, id), _, is_now) => {
      is_now is not none
        or has_left(after, tx, reader)
        or not before.is_declined(reader, id, tx.now)
    }),
  )
  proved require declined_stays

  declines_go = tx.keeps_rule(
    "a guardian who leaves takes their declines along",
    after.guardians.all_changes(before.guardians, ((reader, guardian), _, is_now) => {
      is_now is not none or has_left(after, tx, reader) or has_no_declines(after, reader, guardian)
    }),
  )
  proved require declines_go

  opens_nothing = tx.keeps_rule(
    "asking, declining and withdrawing don't change what may be opened",
    opens_the_same(before, after)
      or after.requests.all_changes(before.requests, ((reader, _), _, _) => {
        has_left(after, tx, reader) or has_stepped_down(before, after, tx, reader)
      }),
  )
  proved require opens_nothing
}

inline fn keep_openings(before: State, after: State, edit tx: Tx) {
  // A reading is later if it's being saved now. Times are compared only for an earlier release's.
  truly_opened = tx.keeps_rule(
    "only a later, shared reading of its title marks a request",
    after.requests.all_changes(before.requests, ((reader, id), was, is_now) => {
      asked = is_now else return true
      number = asked.opening else return true
      was?.opening == number
        or after.shared_readings.get((reader, number)) is some(reading)
          and reading.title == id
          and (not before.shared_readings.has((reader, number))
            or not before.has_marked_old_openings and asked.at < reading.at)
    }),
  )
  proved require truly_opened

  none_missed = tx.keeps_rule(
    "a shared reading marks the request for its title",
    after.shared_readings.all_changes(before.shared_readings, ((reader, _), _, is_now) => {
      reading = is_now else return true
      asked = after.requests.get((reader, reading.title)) else return true
      asked.opening is not none
    }),
  )
  proved require none_missed

  // A request's status, its place and its end follow from the rest of its row and these tables.
  only_marks = opens_the_same(before, after)
    and after.requests.all_changes(before.requests, (_, was, is_now) => adds_opening(was, is_now))
  leaves_requests = tx.keeps_rule(
    "opening a title changes nothing else about a request",
    only_marks or after.readings.all_changes(before.readings, (_, _, is_now) => is_now is none),
  )
  proved require leaves_requests
}

fn adds_opening(was: TitleRequest?, is_now: TitleRequest?) -> Bool {
  was is some(earlier) and is_now is some(asked) and asked.adds_opening(earlier)
}

// These are all that `State.why_closed` reads.
inline fn opens_the_same(before: State, after: State) -> Bool {
  after.policy == before.policy
    and is_unchanged(after.titles, before.titles)
    and is_unchanged(after.accounts, before.accounts)
    and is_unchanged(after.guardians, before.guardians)
}

fn has_no_declines(state: State, reader: Str, guardian: Str) -> Bool {
  claim result == every id: Text {
    if state.requests.row((reader, id)) is some(asked) { not asked.declined_by.has(guardian) }
  }

  keys = state.requests.keys_in(:under(reader))
  not keys.any(key => state.requests.get(key) is some(asked) and asked.declined_by.has(guardian))
}

// Whether a change is for a guardian of this reader, who no longer is one.
fn has_stepped_down(before: State, after: State, tx: Tx, reader: Str) -> Bool {
  before.guardians.has((reader, tx.user_id)) and not after.guardians.has((reader, tx.user_id))
}

// No account was opened, and no private time ended, under a plan that's still to come.
spec fn State.is_valid(self) -> Bool {
  every reader: Text {
    (if @accounts.row(reader) is some(account) { account.opened_under <= @policy.plan_number })
      and (if @private_time_ends.row(reader) is some(number) { number <= @policy.plan_number })
  }
}

pub proof fn new_state_is_valid() { claim State {}.is_valid() }

// A request may break these, and then gets 409 with the message.
fn guard_quotas(before: State, after: State, edit tx: Tx) {
  few_approvals = after.guardians.all_changes(before.guardians, (_, _, is_now) => {
    (is_now?.choices.approved.size else 0) <= max_approvals
  })

  tx.guard_rule("approvals have a quota", few_approvals, message: "You have too many approvals.")

  // Past the quota, a list takes only a refusal of someone whom the other guardian is inviting.
  few_relatives = after.guardians.all_changes(before.guardians, ((reader, _), was, is_now) => {
    relatives = is_now?.relatives else return true
    relatives.size <= max_relatives or relatives.all((id, stance) => {
      not read_along.adds_to_list(was?.relatives.get(id), stance, tx.now)
        or stance is :refused and before.is_invited(reader, id, tx.now)
    })
  })

  tx.guard_rule("relatives have a quota", few_relatives, message: "You have too many relatives.")

  few_requests = after.requests.all_changes(before.requests, ((reader, _), _, _) => {
    after.requests.count_under(reader) <= max_requests
  })

  tx.guard_rule("requests have a quota", few_requests, message: "You have too many requests.")
}

inline fn is_unchanged<K: store.SavedKey, V: Equal + Copy + Owned, In: store.Place<V>, By: store.Indexes<K, V>>(
  table_now: store.Table<K, V, In, By>,
  before: store.Table<K, V, In, By>,
) -> Bool {
  table_now.all_changes(before, (_, _, _) => false)
}

inline fn has_room<V: Copy + Owned>(
  rows: numbered.Rows<V>,
  before: numbered.Rows<V>,
  reader: Str,
) -> Bool {
  rows.count_under(reader) <= max(before.count_under(reader), max_readings)
}

// Whether the reader is adding a row to this same history, and this is the one that no longer fits.
inline fn is_pushed_out<V: Copy + Owned>(
  rows: numbered.Rows<V>,
  before: numbered.Rows<V>,
  tx: Tx,
  reader: Str,
  number: Int,
) -> Bool {
  added = numbered.next(before, reader)
  reader == tx.user_id
    and number == added - max_readings
    and rows.has((reader, added))
    and not before.has((reader, added))
}

// Whether a change is for this reader, who no longer has an account.
fn has_left(state: State, tx: Tx, reader: Str) -> Bool {
  reader == tx.user_id and not state.accounts.has(reader)
}

// The rules look inside a private row as a handler does, so only if the change is for its owner.
pub fn own_reading(state: State, tx: Tx, stored: Private<Reading>) -> Reading? {
  key = access.visit_to_change(state, tx, stored.owner).private_key() catch _ { return none }
  stored.read(key)
}

fn may_share(state: State, tx: Tx, reader: Str, reading: SharedReading) -> Bool {
  band = state.band(reader, tx.now) else return false
  reading.at == tx.now
    and not state.is_in_private_time(reader)
    and band.views.has(:titles)
    and (band.views.has(:times) or not reading.shows_time)
}
