// The rules run after every change, whichever route or job made it. If one is broken, nothing is
// saved. Each that has a `proved require` is also proved of every route. The rules on one subject
// are in its own part, in functions that are `inline` so that each route's proof reaches them.
part of state

const max_approvals = 2_000
const max_relatives = 100
const max_requests = 50

pub State is saved_state.Stored {
  keeps_members = true

  fn rules(before: State, after: State, edit tx: Tx) {
    // A new table won't compile until it's listed here. If others see it, add it to
    // `keep_privacy` too.
    State {
      policy: _,
      topics: _,
      titles: _,
      accounts: _,
      invitations: _,
      guardians: _,
      ended_refusals: _,
      private_time: _,
      moved_readers: _,
      private_time_ends: _,
      readings: _,
      shared_readings: _,
      dropped_starts: _,
      bookmarks: _,
      requests: _,
      has_marked_old_openings: _,
    } = after

    keep_plan_and_catalog(before, after, edit tx)
    keep_accounts(before, after, edit tx)
    keep_guardians(before, after, edit tx)
    keep_relatives(before, after, edit tx)
    keep_private_time(before, after, edit tx)
    keep_own_history(before, after, edit tx)
    keep_shared_history(before, after, edit tx)
    keep_history_limits(before, after, edit tx)
    keep_bookmarks(before, after, edit tx)
    keep_privacy(before, after, edit tx)
    keep_requests(before, after, edit tx)
    keep_openings(before, after, edit tx)
    guard_quotas(before, after, edit tx)

    // These say what NOTES.md's rules 6 and 7 ask of a change of bands, without the help of
    // `with_plan`. They're proved, and never run.
    if not tx.skips_proof {
      proved require if before.is_valid() {
        after.is_valid() and takes_none_back(before, after, tx.now)
      }

      proved require if before.is_valid() and after.policy != before.policy {
        keeps_reading_private(before, after, tx.now)
          and starts_just_for_moved(before, after, tx.now)
      }
    }
  }
}

// Private reading, private time and bookmarks leave no trace, such as a count or a time of last
// use, in any table that others see.
inline fn keep_privacy(before: State, after: State, edit tx: Tx) {
  shows_nothing = has_left(after, tx, tx.user_id)
    or after.policy == before.policy
      and is_unchanged(after.topics, before.topics)
      and is_unchanged(after.titles, before.titles)
      and is_unchanged(after.accounts, before.accounts)
      and is_unchanged(after.invitations, before.invitations)
      and is_unchanged(after.guardians, before.guardians)
      and is_unchanged(after.ended_refusals, before.ended_refusals)
      and is_unchanged(after.shared_readings, before.shared_readings)
      and is_unchanged(after.dropped_starts, before.dropped_starts)
      and is_unchanged(after.requests, before.requests)
      and after.has_marked_old_openings == before.has_marked_old_openings
  leaves_no_trace = tx.keeps_rule(
    "what's done in private changes nothing that others see",
    after.bookmarks.all_changes(before.bookmarks, (_, _, _) => shows_nothing)
      and after.private_time.all_changes(before.private_time, (_, _, _) => shows_nothing)
      and after.private_time_ends.all_changes(before.private_time_ends, (_, _, _) => shows_nothing)
      and after.readings.all_changes(before.readings, (_, _, is_now) => {
        // A reading is dropped only to make room for another, so it's that one that counts.
        stored = is_now else return true
        shows_nothing or own_reading(before, tx, stored)?.is_private == false
      }),
  )
  proved require leaves_no_trace
}

// No account was opened, and no private time ended, under a plan that's still to come.
spec fn State.is_valid(self) -> Bool {
  every reader: Text {
    (if @accounts.row(reader) is some(account) { account.opened_under <= @policy.plan_number })
      and (if @private_time_ends.row(reader) is some(number) { number <= @policy.plan_number })
  }
}

pub proof fn new_state_is_valid() { claim State {}.is_valid() }

// A request may break these, and then gets 409 with the message.
fn guard_quotas(before: State, after: State, edit tx: Tx) {
  few_approvals = after.guardians.all_changes(before.guardians, (_, _, is_now) => {
    (is_now?.choices.approved.size else 0) <= max_approvals
  })

  tx.guard_rule("approvals have a quota", few_approvals, message: "You have too many approvals.")

  // Past the quota, a list takes only a refusal of someone whom the other guardian is inviting.
  few_relatives = after.guardians.all_changes(before.guardians, ((reader, _), was, is_now) => {
    relatives = is_now?.relatives else return true
    relatives.size <= max_relatives or relatives.all((id, stance) => {
      not read_along.adds_to_list(was?.relatives.get(id), stance, tx.now)
        or stance is :refused and before.is_invited(reader, id, tx.now)
    })
  })

  tx.guard_rule("relatives have a quota", few_relatives, message: "You have too many relatives.")

  few_requests = after.requests.all_changes(before.requests, ((reader, _), _, _) => {
    after.requests.count_under(reader) <= max_requests
  })

  tx.guard_rule("requests have a quota", few_requests, message: "You have too many requests.")
}

inline fn is_unchanged<K: store.SavedKey, V: Equal + Copy + Owned, In: store.Place<V>, By: store.Indexes<K, V>>(
  table_now: store.Table<K, V, In, By>,
  before: store.Table<K, V, In, By>,
) -> Bool {
  table_now.all_changes(before, (_, _, _) => false)
}

// Whether a change is for this reader, who no longer has an account.
fn has_left(state: State, tx: Tx, reader: Str) -> Bool {
  reader == tx.user_id and not state.accounts.has(reader)
}
