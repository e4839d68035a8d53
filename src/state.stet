// The stored data, and the rules that every change to it has to pass.
import time { Date }
import server/private_rows { Private }
import server/saved_state { Tx }
import server/store
import ./core/bands { Band, Policy }
import ./core/choices { Choices }
import ./core/history { Reading, SharedReading }
import ./core/read_along { Stance }
import ./core/titles { Name, PageNumber, Title, Topic }

pub const operator_role = 1
pub const max_guardians = 2
const max_approvals = 2_000
const max_relatives = 100
const max_readings = 200_000

// A reader's account, under the id of their own login.
pub data Account { name: Name, born: Date }

// An invitation to be a guardian, under the reader's id.
pub data Invitation { invitee: Text }
pub data InvitationIndexes { invitee: store.Index<Text> }

pub InvitationIndexes is store.Indexes<Text, Invitation> {
  fn add_keys(edit self, _reader: Text, invitation: Invitation) { @invitee.add(invitation.invitee) }
}

// A guardian, under the reader's id and their own. The row gives no access after the handover.
pub data Guardian {
  since: Moment,
  choices: Choices = Choices {},
  relatives: Map<Text, Stance> = Map(),
}

// Finds the rows that name a member, as the guardian or as a relative.
pub data GuardianIndexes { named: store.Index<Text> }

pub GuardianIndexes is store.Indexes<(Text, Text), Guardian> {
  fn add_keys(edit self, key: (Text, Text), guardian: Guardian) {
    @named.add(key.1)
    for relative, _ in guardian.relatives { @named.add(relative) }
  }
}

pub data Bookmark { page: PageNumber, at: Moment }

pub type State {
  pub policy: Policy = Policy {},
  pub topics: store.Table<Text, Topic> = store.Table(),
  pub titles: store.Table<Text, Title> = store.Table(),
  pub accounts: store.Table<Text, Account> = store.Table(),
  pub invitations: store.Table<Text, Invitation, store.InMemory, InvitationIndexes> = store.Table(),
  pub guardians: store.Table<(Text, Text), Guardian, store.InMemory, GuardianIndexes> =
    store.Table(),

  // When each reader who is in private time turned it on.
  pub private_time: store.Table<Text, Moment> = store.Table(),

  // Each history numbers a reader's rows by itself, so no gap in a cursor counts the private ones.
  pub readings: store.Table<(Text, Int), Private<Reading>> = store.Table(),
  pub shared_readings: store.Table<(Text, Int), SharedReading> = store.Table(),

  // Under the reader's id and the title's.
  pub bookmarks: store.Table<(Text, Text), Private<Bookmark>> = store.Table(),
}

pub State is store.Tables

pub const database = saved_state.Database<State>.new()

// Whether there's such an account, and it hasn't been handed over.
pub fn State.is_child(self, reader: Str, now: Moment) -> Bool {
  @accounts.get(reader) is some(account)
    and not @policy.is_handed_over(account.born, time.date(now))
}

// The reader's band, or none if they aren't a child.
pub fn State.band(self, reader: Str, now: Moment) -> Band? {
  account = try @accounts.get(reader)
  @policy.band(account.born, time.date(now))
}

// Each guardian's id and row. There are none after the handover.
pub fn State.guardians_of(self, reader: Str, now: Moment) -> List<(Text, Guardian)> {
  if not @is_child(reader, now) { return [] }
  @guardians.all().under(reader).to_list().map((((_, id), guardian)) => (id, guardian))
}

pub fn State.choices_for(self, reader: Str, now: Moment) -> List<Choices> {
  @guardians_of(reader, now).map(((_, guardian)) => guardian.choices)
}

// When this member began to read along, or none if they may not now.
pub fn State.reading_along_since(self, reader: Str, member: Str, now: Moment) -> Moment? {
  band = try @band(reader, now)
  if not band.controls.has(:read_along) { return none }
  stances = @guardians_of(reader, now).filter_map(((_, guardian)) => guardian.relatives.get(member))
  read_along.reading_since(stances, now)
}

pub fn State.edit_guardian(edit self, reader: Str, guardian: Str, change: fn(edit Guardian)) {
  if not @guardians.update((reader, guardian), change) { panic("a guardian has a row") }
}

pub fn State.remove_guardian(edit self, reader: Str, guardian: Str) {
  @guardians.remove((reader, guardian))
  @invitations.remove(reader)  // If there's one, this guardian was the only one, and sent it.
}

// Whether a change is for this reader, who no longer has an account.
fn has_left(state: State, tx: Tx, reader: Str) -> Bool {
  reader == tx.user_id and not state.accounts.has(reader)
}

pub State is saved_state.Stored {
  keeps_members = true

  fn rules(before: State, after: State, edit tx: Tx) {
    // A new table won't compile until it's listed here.
    State {
      policy,
      topics,
      titles,
      accounts,
      invitations,
      guardians,
      private_time,
      readings,
      shared_readings,
      bookmarks,
    } = after

    // Limits and bookmarks refer to the catalog, so nothing is ever removed from it.
    is_operator = tx.role >= operator_role
    by_operator = topics.all_changes(before.topics, (id, _, _) => is_operator and topics.has(id))
      and titles.all_changes(before.titles, (id, _, _) => is_operator and titles.has(id))
    tx.guard_rule("only the operator edits the catalog, and removes nothing", by_operator)

    today = time.date(tx.now)
    keeps_handovers = policy == before.policy
      or is_operator and policy == before.policy.with_plan(policy.plan, today)
    tx.guard_rule("only the operator changes the bands, and undoes no handover", keeps_handovers)

    // A new birth date could skip the limits, or undo a handover.
    own_account = accounts.all_changes(before.accounts, (reader, was, is_now) => {
      reader == tx.user_id and (was is none or is_now is none)
    })

    tx.guard_rule("only its reader opens or closes an account, and nobody edits one", own_account)

    own_row = guardians.all_changes(before.guardians, ((reader, guardian), was, is_now) => {
      is_invited = before.invitations.get(reader)?.invitee == guardian
      is_now is none and (guardian == tx.user_id or has_left(after, tx, reader))
        or guardian == tx.user_id
          and before.is_child(reader, tx.now)
          and (was is not none or is_invited)
    })

    tx.guard_rule("a guardian joins by invitation, and acts only for themselves", own_row)

    invited_rightly = invitations.all_changes(before.invitations, (reader, _, is_now) => {
      count = guardians.count_under(reader)
      may_invite = if count == 0 {
        tx.user_id == reader
      } else {
        guardians.has((reader, tx.user_id))
      }

      is_now is none or may_invite and count < max_guardians and after.is_child(reader, tx.now)
    })

    tx.guard_rule("a guardian invites the second, or a reader their first", invited_rightly)

    at_most_two = guardians.all_changes(before.guardians, ((reader, _), _, _) => {
      guardians.count_under(reader) <= max_guardians
    })

    tx.guard_rule("a reader has at most two guardians", at_most_two)

    few_approvals = guardians.all_changes(before.guardians, (_, _, is_now) => {
      (is_now?.choices.approved.size else 0) <= max_approvals
    })

    tx.guard_rule("approvals have a quota", few_approvals, message: "You have too many approvals.")

    few_relatives = guardians.all_changes(before.guardians, (_, _, is_now) => {
      (is_now?.relatives.size else 0) <= max_relatives
    })

    tx.guard_rule("relatives have a quota", few_relatives, message: "You have too many relatives.")

    own_private_time =
      private_time.all_changes(before.private_time, (reader, _, _) => reader == tx.user_id)
    tx.guard_rule("only the reader starts or ends private time", own_private_time)

    own_readings = readings.all_changes(before.readings, ((reader, _), was, is_now) => {
      if is_now is none { return has_left(after, tx, reader) }
      reader == tx.user_id and was is none and is_now?.owner == reader
    })

    tx.guard_rule("only the reader adds to their history, and nobody edits it", own_readings)

    never_private = shared_readings.all_changes(
      before.shared_readings,
      ((reader, _), was, is_now) => {
        row = is_now else return has_left(after, tx, reader)
        reader == tx.user_id
          and was is none
          and row.at == tx.now
          and not before.private_time.has(reader)
          and before.band(reader, tx.now) is some(band)
          and band.views.has(:titles)
          and (band.views.has(:times) or not row.shows_time)
      },
    )
    tx.guard_rule("reading is shared only as it happens, and never in private", never_private)

    few_readings = readings.count_under(tx.user_id) <= max_readings
    tx.guard_rule("readings have a quota", few_readings, message: "Your history is full.")

    own_bookmarks = bookmarks.all_changes(before.bookmarks, ((reader, _), _, is_now) => {
      reader == tx.user_id and (is_now is none or is_now?.owner == reader)
    })

    tx.guard_rule("only the reader moves or removes a bookmark", own_bookmarks)
  }
}
