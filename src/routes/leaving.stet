// Deleting a login, with the reading account that it has and its part in any others.
import error
import json { Json }
import server/account
import server/http { Request, Response, SignedIn }
import server/members
import server/saved_state { Tx }
import server/verbs { Verbs }
import /src/state { State, database, lost_decline, operator_role }
import ./logins

const batch_size = 1_000

pub fn add_routes(edit router: http.Router<Text>) {
  router.with(members.slow, group => group.write("DELETE /me", leave))
  database.background(edit router, store_access => {
    members.clean_up_removed(
      store_access,
      database,
      (state, tx, _) => delete_rows(edit state, tx, batch_size),
    )
  })
}

data Confirmation is Json { password: account.Password }

fn leave(caller: SignedIn<Text>, request: Request, sent: Confirmation) -> Response {
  members.confirm_password(request, caller, sent.password, database)
  database.write(request, caller, (state, tx) => {
    if tx.role >= operator_role {
      fail error.conflict("another operator has to replace you first", code: "is_operator")
    }

    // This ends the account at once. Any rows that are left are deleted in the background.
    _ = delete_rows(edit state, tx, batch_size)
    logins.delete_own(edit tx)
    http.empty(204)
  })
}

// Deletes up to `limit` of the member's rows from each table. Returns whether more may be left.
fn delete_rows(edit state: State, tx: Tx, limit: Size) -> Bool {
  // A new table won't compile until it's listed here.
  State {
    policy: _,
    topics: _,
    titles: _,
    accounts: _,
    invitations: _,
    guardians: _,
    ended_refusals: _,
    private_time: _,
    moved_readers: _,
    private_time_ends: _,
    readings: _,
    shared_readings: _,
    dropped_starts: _,
    bookmarks: _,
    requests: _,
    has_marked_old_openings: _,
  } = state

  close_account(edit state, tx)
  has_more_invitations = drop_invitations_to(edit state, tx.user_id, limit)
  has_more_readers = step_down_everywhere(edit state, tx, limit)
  has_more_history = delete_history(edit state, tx.user_id, limit)
  has_more_invitations or has_more_readers or has_more_history
}

// This refuses a child who has a guardian. The background job never meets one, but the proof of the
// rules can't know that, so the test is here and not in the handler.
fn close_account(edit state: State, tx: Tx) {
  member = tx.user_id
  if state.is_child(member, tx.now) and state.guardians.count_under(member) > 0 {
    fail error.conflict("the guardians have to step down first", code: "has_guardians")
  }

  state.accounts.remove(member)
  state.invitations.remove(member)
  state.forget_private_time(member)
  _ = state.guardians.remove_range(:under(member))
  _ = state.requests.remove_range(:under(member))
}

// Deletes the rows of a closed account that may be too many for one change. Like the next two, it
// returns whether more may be left.
fn delete_history(edit state: State, member: Str, limit: Size) -> Bool {
  counts = [
    state.ended_refusals.remove_range(:under(member), limit).size,
    state.readings.remove_range(:under(member), limit).size,
    state.shared_readings.remove_range(:under(member), limit).size,
    state.dropped_starts.remove_range(:under(member), limit).size,
    state.bookmarks.remove_range(:under(member), limit).size,
  ]
  counts.has(limit)
}

fn drop_invitations_to(edit state: State, member: Str, limit: Size) -> Bool {
  invited_by = state.invitations.all_with_key(it => it.invitee, member).limit(limit).keys()
  for reader in invited_by { state.invitations.remove(reader) }
  invited_by.size == limit
}

fn step_down_everywhere(edit state: State, tx: Tx, limit: Size) -> Bool {
  member = tx.user_id
  naming = state.guardians.all_with_key(it => it.named, member).keys()
  guarded = naming
    .filter(((_, guardian)) => guardian == member)
    .first_items(limit)
    .map(((reader, _)) => reader)

  // Each refusal that ends adds a row, and each request may lose a decline. So a guardian with long
  // lists leaves fewer accounts at once.
  var room = 10 * limit
  spec before = state
  for reader in guarded {
    // Each account is as it was, or has lost this guardian and has the end of each of their
    // refusals.
    invariant every key: (Text, Text) {
      identical(state.guardians.row(key), before.guardians.row(key))
        or key.1 == member and state.guardians.row(key) is none
    }

    invariant every key: (Text, Text) {
      if before.stance(key.0, member, key.1) == :refused
          and state.guardians.row((key.0, member)) is none {
        state.ended_refusals.row(key) == before.refusal_ending(key.0, tx.now)
      } else {
        state.ended_refusals.row(key) == before.ended_refusals.row(key)
      }
    }

    // Just the accounts that have lost this guardian have lost their declines.
    invariant every key: (Text, Text) {
      if before.guardians.row((key.0, member)) is not none
          and state.guardians.row((key.0, member)) is none {
        lost_decline(state.requests.row(key), before.requests.row(key), member)
      } else {
        identical(state.requests.row(key), before.requests.row(key))
      }
    }

    if room <= 0 { break }
    room -= state.guardians.get((reader, member))?.relatives.size else 0
    room -= state.requests.count_under(reader)
    state.remove_guardian(reader, member, tx.now)
  }

  guarded.size == limit or room <= 0
}
