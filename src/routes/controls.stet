// A guardian's limits, approvals and exceptions. Each guardian edits only their own.
import error
import json { Json }
import server/http { Request, Response, SignedIn }
import server/members { Members }
import server/verbs { Verbs }
import /src/access { Visit }
import /src/core/bands { Band }
import /src/core/choices { Choices, Exceptions, Limits }
import /src/core/titles { Slug }
import /src/settled
import /src/state { State, database }
import ./catalog
import ./logins

pub fn add_routes(edit router: http.Router<Text>) {
  // allow(mass-assignment): a guardian sets every field
  router.write("PUT /readers/:reader/limits", set_limits)
  router.write("PUT /readers/:reader/approvals/:title", approve)
  router.write("DELETE /readers/:reader/approvals/:title", withdraw_approval)

  // allow(mass-assignment): a guardian sets every field
  router.write("PUT /readers/:reader/exceptions", set_exceptions)
  router.read("GET /readers/:reader/choices", show_choices)
}

spec fn are_controlled(limits: Limits, band: Band?) -> Bool {
  (limits.max_level is none or band is some(current) and current.controls.has(:level))
    and (limits.blocked_topics.is_empty()
      or band is some(current) and current.controls.has(:topics))
}

// A limit whose control has ended is refused, so that nobody relies on one that does nothing.
fn permit_limits(visit: Visit, limits: Limits) {
  claim succeeds == (visit.role is :guardian and are_controlled(limits, visit.band))

  visit.permit_guardian()
  if limits.max_level is not none { visit.permit_control(:level) }
  if not limits.blocked_topics.is_empty() { visit.permit_control(:topics) }
}

fn set_limits(caller: SignedIn<Text>, request: Request, reader: Str, limits: Limits) -> Response {
  database.write(request, caller, (state, tx) => {
    permit_limits(access.visit_to_change(state, tx, reader), limits)
    catalog.check_topics(state, limits.blocked_topics.keys())
    state.edit_guardian(reader, tx.user_id, own => { own.choices.limits = limits })
    http.empty(204)
  })
}

fn approve(caller: SignedIn<Text>, request: Request, reader: Str, title: Slug) -> Response {
  database.write(request, caller, (state, tx) => {
    access.visit_to_change(state, tx, reader).permit_control(:approvals)
    _ = error.found(state.titles.get(title))
    state.edit_guardian(reader, tx.user_id, own => { own.choices.approved.add(title) })
    http.empty(204)
  })
}

fn withdraw_approval(
  caller: SignedIn<Text>,
  request: Request,
  reader: Str,
  title: Slug,
) -> Response {
  database.write(request, caller, (state, tx) => {
    access.visit_to_change(state, tx, reader).permit_control(:approvals)
    state.edit_guardian(reader, tx.user_id, own => { _ = own.choices.approved.swap_remove(title) })
    http.empty(204)
  })
}

// Proposing, accepting and withdrawing are all the same: each guardian lists what they accept.
fn set_exceptions(
  caller: SignedIn<Text>,
  request: Request,
  reader: Str,
  accepted: Exceptions,
) -> Response {
  database.write(request, caller, (state, tx) => {
    access.visit_to_change(state, tx, reader).permit_control(:approvals)
    catalog.check_topics(state, accepted.topics.keys())
    error.check(
      accepted.titles.all(title => state.titles.has(title)),
      "every title has to be in the catalog",
      code: "unknown_title",
    )
    state.edit_guardian(reader, tx.user_id, own => { own.choices.accepted = accepted })
    http.empty(204)
  })
}

data HouseholdView is Json {
  member: Text,
  limits: Limits,
  approved: List<Slug>,
  exceptions: Exceptions,
}

pub data ChoicesView is Json { guardians: List<HouseholdView> }

// Each guardian sees the other's choices, so as to know what there is to agree on.
fn show_choices(caller: SignedIn<Text>, request: Request, reader: Str) -> ChoicesView {
  (now, everyone) = (settled.now(), database.members())
  database.read(request, state => choices_reply(state, everyone, caller, reader, now))
}

pub fn choices_reply(
  state: State,
  everyone: Members,
  caller: SignedIn<Text>,
  reader: Str,
  now: Moment,
) -> ChoicesView {
  // I'm shown no limit whose control I don't have today, so `permit_limits` takes them back.
  claim if succeeds {
    every shown in result.guardians { are_controlled(shown.limits, state.band(reader, now)) }
  }

  visit = access.visit(state, caller, reader, now)
  visit.permit_guardian()
  guardians = state.guardians_of(reader, now).filter_map(((id, guardian)) => {
    Choices { limits, approved, accepted } = guardian.choices.in_force(visit.band)
    member = try logins.name_of(everyone, id)
    HouseholdView { member, limits, approved: approved.keys().sorted(), exceptions: accepted }
  })

  ChoicesView { guardians }
}
