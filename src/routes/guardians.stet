// Becoming a guardian, and stepping down.
import error
import json { Json }
import time { Date }
import server/http { Request, Response, SignedIn }
import server/verbs { Verbs }
import /src/access
import /src/settled
import /src/state { Guardian, Invitation, State, database, max_guardians }
import ./logins
import ./paging { Page, Wanted, page_of }

pub fn add_routes(edit router: http.Router<Text>) {
  router.write("PUT /readers/:reader/invitation", invite)
  router.write("DELETE /readers/:reader/invitation", drop_invitation)
  router.read("GET /invitations", list_invitations)
  router.write("POST /readers/:reader/guardians", accept)
  router.write("DELETE /readers/:reader/guardians/me", step_down)
}

data Invitee is Json { member: Text }

// An account has one invitation at a time, so this replaces any other.
fn invite(caller: SignedIn<Text>, request: Request, reader: Str, sent: Invitee) -> Response {
  database.write(request, caller, (state, tx) => {
    access.visit_to_change(state, tx, reader).permit_inviting(state)
    invitee = logins.outsider_named(state, tx, reader, sent.member)
    if state.guardians.count_under(reader) >= max_guardians {
      fail error.conflict("both households have a guardian", code: "has_two_guardians")
    }

    state.invitations.put(reader, Invitation { invitee })
    http.empty(204)
  })
}

// The invitee declines, or whoever may invite withdraws it.
fn drop_invitation(caller: SignedIn<Text>, request: Request, reader: Str) -> Response {
  database.write(request, caller, (state, tx) => {
    if access.inviting_account(state, tx.user_id, reader, tx.now) is none {
      access.visit_to_change(state, tx, reader).permit_inviting(state)
    }

    state.invitations.remove(reader)
    http.empty(204)
  })
}

// It has the birth date, so that a guardian can check that before they accept.
pub data InvitationView is Json { reader: Text, name: Text, born: Date }

fn list_invitations(
  caller: SignedIn<Text>,
  request: Request,
  wanted: Wanted,
) -> Page<InvitationView> {
  now = settled.now()
  database.read(request, state => invitations_reply(state, caller, wanted, now))
}

pub fn invitations_reply(
  state: State,
  caller: SignedIn<Text>,
  wanted: Wanted,
  now: Moment,
) -> Page<InvitationView> {
  claim every item in result.items {
    state.is_child(item.reader, now) and state.invitations.row(item.reader)?.invitee == caller.id
  }

  rows = state.invitations.all_with_key(it => it.invitee, caller.id)
  page_of(rows.page(wanted.from, wanted.limit, (reader, _) => {
    account = try access.inviting_account(state, caller.id, reader, now)
    InvitationView { reader, name: account.name, born: account.born }
  }))
}

fn accept(caller: SignedIn<Text>, request: Request, reader: Str) -> Response {
  database.write(request, caller, (state, tx) => {
    _ = error.found(access.inviting_account(state, tx.user_id, reader, tx.now))
    state.invitations.remove(reader)
    state.guardians.insert((reader, tx.user_id), Guardian { since: tx.now })
    http.empty(204)
  })
}

fn step_down(caller: SignedIn<Text>, request: Request, reader: Str) -> Response {
  database.write(request, caller, (state, tx) => {
    access.visit_to_change(state, tx, reader).permit_guardian()
    state.remove_guardian(reader, tx.user_id, tx.now)
    http.empty(204)
  })
}
