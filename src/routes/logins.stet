// Signing up and logging in. Readers, guardians, relatives and the operator each have a login.
import error
import json { Json }
import server/account
import server/http { Anyone, NoLimit, Request, Response, SignedIn }
import server/members
import server/saved_state { Tx }
import server/verbs { Verbs }
import /src/state { State, database }

// A lost password can't be reset, so a token that's in use lasts as long as the library allows.
pub const options = members.Options { idle_timeout: 24h * 90, lifetime: 24h * 3_650 }

pub fn add_routes(edit router: http.Router<Text>) {
  router.write("POST /logout", log_out)

  // These hash a password, so they get a longer time limit.
  router.with(members.slow, group => {
    group.write("POST /join", join)
    group.write("POST /login", log_in)
    group.write("PUT /me/password", change_password)
  })
}

// server/members limits the rate of these two itself.
fn join(_: Anyone<NoLimit>, request: Request) -> Response {
  login = members.login_in(request, "name")
  members.sign_up_and_log_in(request, login, database, (_, joined) => {
    // The library takes a name with an @ for an address, and doesn't find it until that's
    // confirmed. We send no mail, so nobody could ever invite this member.
    member = joined.to_member()
    error.check(not member.unconfirmed, "a name can't be an email address", code: "bad_name")
    member.to_response()
  })
}

fn log_in(_: Anyone<NoLimit>, request: Request) -> Response {
  members.log_in_by_name(request, database)
}

fn log_out(caller: SignedIn<Text>, request: Request) -> Response {
  members.log_out(request, caller, database)
}

data NewPassword is Json { old_password: account.Password, new_password: account.Password }

// This ends all of the caller's sessions and replies with a new token, so it's how a reader shuts
// out someone who helped them to log in.
fn change_password(caller: SignedIn<Text>, request: Request, sent: NewPassword) -> Response {
  members.new_password(request, caller, sent.old_password, sent.new_password, database, (_, _) => {
    http.json(200, "\{}")
  })
}

// Deletes the caller's login. A placeholder with no password takes its name, so the library refuses
// that name just as it does one in use, to the operator too.
pub fn delete_own(edit tx: Tx) {
  member = tx.members.get(tx.user_id) else panic("the caller is a member")
  members.remove_account(edit tx, member.id, members.as_self(), database)
  _ = members.add_account(edit tx, member.name, members.no_password(), database)
}

// To the library, a member with no password is `invited`. Here, only placeholders have none.
fn is_placeholder(member: members.Member) -> Bool { member.invited }

pub fn id_of(tx: Tx, name: Str) -> Text {
  if tx.members.by_name(name) is some(member) and not is_placeholder(member) { return member.id }
  fail error.new(404, "nobody has that name", code: "no_member")
}

// The id of a member who could be invited, since they aren't this reader or one of their guardians.
pub fn outsider_named(state: State, tx: Tx, reader: Str, name: Str) -> Text {
  id = id_of(tx, name)
  if id == reader or state.guardians.has((reader, id)) {
    fail error.conflict("that's the reader or a guardian", code: "in_family")
  }

  id
}

// Returns none for a member who has left, and whose rows are about to be deleted.
pub fn name_of(everyone: members.Members, id: Str) -> Text? { everyone.get(id)?.name }
