// Inviting a relative to read along for a while, or refusing one.
import json { Json }
import server/http { Request, Response, SignedIn }
import server/members { Members }
import server/saved_state { Tx }
import server/verbs { Verbs }
import /src/access
import /src/core/bands { has_control }
import /src/core/read_along { Stance, Window, max_days }
import /src/settled
import /src/state { State, database }
import /src/urgent
import ./logins

pub fn add_routes(edit router: http.Router<Text>) {
  router.write("PUT /readers/:reader/relatives/:member", invite)
  router.write("PUT /readers/:reader/relatives/:member/refusal", refuse)
  router.write("DELETE /readers/:reader/relatives/:member", withdraw)
  router.read("GET /readers/:reader/relatives", list_relatives)
}

// Replaces the caller's stance on the outsider with this name, by a function of the old one.
fn change_stance(
  edit state: State,
  tx: Tx,
  reader: Str,
  name: Str,
  change: fn(Stance?) -> Stance,
) -> Response {
  access.visit_to_change(state, tx, reader).permit_control(:read_along)
  relative = logins.outsider_named(state, tx, reader, name)
  state.edit_relatives(reader, tx.user_id, tx.now, own => {
    // This keeps old invitations and members who have left from filling the quota.
    own.retain((id, stance) => not stance.has_expired(tx.now) and tx.members.get(id) is not none)
    stance = change(own.swap_remove(relative))
    own[relative] = stance
  })

  http.empty(204)
}

type Days = Int where 1 <= it <= max_days
data Stay is Json { days: Days }

// Renewing an invitation before it ends keeps its start.
fn invite(
  caller: SignedIn<Text>,
  request: Request,
  reader: Str,
  member: Str,
  stay: Stay,
) -> Response {
  database.write(request, caller, (state, tx) => {
    change_stance(edit state, tx, reader, member, earlier => {
      from = earlier?.open_since(tx.now) else tx.now
      Stance.invited(Window { from, until: tx.now + 24h * stay.days })
    })
  })
}

fn refuse(caller: SignedIn<Text>, request: Request, reader: Str, member: Str) -> Response {
  urgent.write(request, caller, (state, tx) => {
    response = change_stance(edit state, tx, reader, member, _ => Stance.refused)
    if state.is_invited(reader, logins.id_of(tx, member), tx.now) { tx.allow_when_full() }
    response
  })
}

// Takes back the caller's own invitation or refusal, even of someone who's a guardian by now.
fn withdraw(caller: SignedIn<Text>, request: Request, reader: Str, member: Str) -> Response {
  database.write(request, caller, (state, tx) => {
    access.visit_to_change(state, tx, reader).permit_control(:read_along)
    relative = logins.id_of(tx, member)
    state.edit_relatives(reader, tx.user_id, tx.now, own => { _ = own.swap_remove(relative) })
    http.empty(204)
  })
}

// `until` is left out of a refusal.
data StanceView is Json {
  member: Text,
  guardian: Text,
  is_refused: Bool,
  until: Moment?,
  is_reading_along: Bool,
}

pub data RelativesView is Json { relatives: List<StanceView> }

fn list_relatives(caller: SignedIn<Text>, request: Request, reader: Str) -> RelativesView {
  (now, everyone) = (settled.now(), database.members())
  database.read(request, state => relatives_reply(state, everyone, caller, reader, now))
}

pub fn relatives_reply(
  state: State,
  everyone: Members,
  caller: SignedIn<Text>,
  reader: Str,
  now: Moment,
) -> RelativesView {
  visit = access.visit(state, caller, reader, now)
  visit.permit_family()
  if not has_control(visit.band, :read_along) { return RelativesView { relatives: [] } }

  relatives = state.guardians_of(reader, now).flat_map(((guardian_id, guardian)) => {
    guardian.relatives.filter_map((id, stance) => {
      if stance.has_expired(now) { return none }

      // Refusals can make a list of any length, so they skip the search of both guardians' lists.
      is_refused = stance is :refused
      StanceView {
        member: try logins.name_of(everyone, id),
        guardian: try logins.name_of(everyone, guardian_id),
        is_refused,
        until: if stance is :invited(window) { window.until } else { none },
        is_reading_along: not is_refused and state.reading_along_since(reader, id, now) is not none,
      }
    })
  })

  RelativesView { relatives }
}
