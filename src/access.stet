// Who may do what with a reader's account. A handler that's given a reader's id goes through these
// functions. Opening an account and deleting a login don't, since they act only for the caller.
// Everything is worked out from the date on each request, so no job has to run for access to end.
import error
import time
import server/http { SignedIn }
import server/private_rows
import server/saved_state { Tx }
import ./core/ages
import ./core/bands { Account, Band, Control, has_control, has_view }
import ./core/history { Seen, SharedReading }
import ./core/read_along { EndedRefusal }
import ./state { State }

// A relative's invitation began at `since`.
pub type Role = reader | guardian | relative(since: Moment)

pub fn Role.label(self) -> Text {
  match self {
    :reader => "reader"
    :guardian => "guardian"
    :relative(_) => "relative"
  }
}

// A member's standing in one account, at one moment. `band` is none after the handover.
pub check Visit {
  pub readonly member: Text,
  pub readonly reader: Text,
  pub readonly account: Account,
  pub readonly band: Band?,
  pub readonly role: Role,
  pub readonly ended_refusal: EndedRefusal?,
}

// Returns none if the member has no part in this account.
fn role_in(state: State, member: Str, reader: Str, now: Moment) -> Role? {
  // After the handover, the account is the reader's alone.
  claim if member != reader and not state.is_child(reader, now) { result is none }
  claim (result == :reader) == (member == reader)
  claim (result == :guardian)
    == (member != reader and state.is_child(reader, now) and state.guardians.has((reader, member)))

  if member == reader { return :reader }
  if not state.is_child(reader, now) { return none }
  if state.guardians.has((reader, member)) { return :guardian }
  :relative(try state.reading_along_since(reader, member, now))
}

fn visit_by(state: State, member: Str, reader: Str, now: Moment) -> Visit? {
  // Nobody but the reader gets in from the handover birthday on.
  claim if result is not none and member != reader {
    state.accounts.row(reader) is some(account)
      and not ages.has_reached(account.born, state.policy.plan.handover_age, time.date(now))
      and not state.policy.is_handed_over(account, time.date(now))
  }

  // Before it, only a guardian does, or someone whom a guardian has invited and none has refused.
  claim if result is some(found) {
    found.band == state.band(reader, now) and match found.role {
      :reader => member == reader
      :guardian => state.guardians.has((reader, member))
      :relative(since) => state.reading_along_since(reader, member, now) == since
    }
  }

  claim if result is some(found) {
    found.reader == reader and found.ended_refusal == state.ended_refusals.row((reader, member))
  }

  // Each of those does get in, and so does the reader at any age.
  claim if member == reader and state.accounts.has(reader)
      or state.is_child(reader, now) and state.guardians.has((reader, member))
      or state.reading_along_since(reader, member, now) is not none {
    result is not none
  }

  account = try state.accounts.get(reader)
  role = try role_in(state, member, reader, now)
  ended_refusal = state.ended_refusals.get((reader, member))
  Visit { member, reader, account, band: state.band(reader, now), role, ended_refusal }
}

// For a list, which leaves out the accounts that the caller has no part in.
pub fn find_visit(state: State, caller: SignedIn<Text>, reader: Str, now: Moment) -> Visit? {
  claim if result is some(found) { found.member == caller.id }
  claim if result is some(found) {
    match found.role {
      :reader => caller.id == reader
      :guardian => state.is_child(reader, now) and state.guardians.has((reader, caller.id))
      :relative(since) => state.reading_along_since(reader, caller.id, now) == since
    }
  }

  visit_by(state, caller.id, reader, now)
}

// Anyone who has no part in the account gets 404, as if it didn't exist.
pub fn visit(state: State, caller: SignedIn<Text>, reader: Str, now: Moment) -> Visit {
  claim if succeeds { result.member == caller.id }

  error.found(visit_by(state, caller.id, reader, now))
}

// The same for whoever a change is for, which a handler can't set.
pub fn visit_to_change(state: State, tx: Tx, reader: Str) -> Visit {
  claim if succeeds { result.member == tx.user_id }

  error.found(visit_by(state, tx.user_id, reader, tx.now))
}

// The account, if it's still a child's and has invited this member to be a guardian.
pub fn inviting_account(state: State, member: Str, reader: Str, now: Moment) -> Account? {
  invitation = try state.invitations.get(reader)
  if invitation.invitee != member or not state.is_child(reader, now) { return none }
  state.accounts.get(reader)
}

pub fn Visit.permit_family(self) {
  if @role is :relative(_) {
    fail error.forbidden("a relative only reads along", code: "not_family")
  }
}

pub fn Visit.permit_guardian(self) {
  if @role is not :guardian {
    fail error.forbidden("that's for a guardian", code: "not_guardian")
  }
}

// A guardian invites the other household's. The reader may invite one only while they have none.
pub fn Visit.permit_inviting(self, state: State) {
  if @band is none {
    fail error.conflict("the account is handed over", code: "handed_over")
  }

  if @role is not :reader or state.guardians.count_under(@reader) > 0 { @permit_guardian() }
}

pub fn Visit.permit_control(self, control: Control) {
  @permit_guardian()
  if not has_control(@band, control) {
    fail error.forbidden("the reader has outgrown that control", code: "control_ended")
  }
}

// Requests last as long as the approvals that answer them.
pub fn Visit.permit_requests(self) {
  @permit_family()
  if not has_control(@band, :approvals) {
    fail error.forbidden("the reader has outgrown requests", code: "control_ended")
  }
}

pub fn Visit.permit_reader(self) {
  if @role is not :reader {
    fail error.forbidden("that's for the reader", code: "not_reader")
  }
}

// The only way to look inside a private row. It opens just those of the member who is asking.
pub fn Visit.private_key(self) -> private_rows.Reader {
  claim if succeeds { result.owner == @member }

  @permit_reader()
  private_rows.read_as(@member)
}

pub fn Visit.permit_history(self) {
  if not has_view(@band, :titles) {
    fail error.forbidden("the reader's history is private", code: "view_ended")
  }
}

// What this member is shown of the shared reading with this number, if anything.
pub fn Visit.sees(self, number: Int, reading: SharedReading) -> Seen? {
  claim if @role is :relative(since) and reading.at < since { result is none }
  claim if @role is :relative(_) and @ended_refusal is some(ended) and number < ended.next_reading {
    result is none
  }

  claim result is none or result == history.seen(reading, @band)

  if @role is :relative(since) {
    if reading.at < since { return none }
    if @ended_refusal is some(ended) and number < ended.next_reading { return none }
  }

  history.seen(reading, @band)
}
