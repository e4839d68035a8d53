// Opening a reader's account, and seeing how it stands.
import error
import json { Json }
import time { Date }
import server/http { Created, Reply, Request, Response, SignedIn }
import server/members { Members }
import server/verbs { Verbs }
import /src/access
import /src/core/bands { Account, Band }
import /src/core/titles { Name }
import /src/core/transitions { Transition }
import /src/settled
import /src/state { State, database }
import ./logins
import ./paging { Page, Wanted, page_of }

pub fn add_routes(edit router: http.Router<Text>) {
  router.write("POST /readers", open_account)
  router.read("GET /readers", list_accounts)
  router.read("GET /readers/:reader", show_account)
  router.read("GET /readers/:reader/transitions", list_transitions)
}

data NewAccount is Json { name: Name, born: Date }
data Opened is Json { id: Text }

// The reader's own login opens the account, and has the same id. So there's nothing to transfer at
// the handover, and no guardian can ever issue a credential for it.
fn open_account(caller: SignedIn<Text>, request: Request, sent: NewAccount) -> Response {
  database.write(request, caller, (state, tx) => {
    error.check(sent.born <= time.date(tx.now), "the birth date is in the future", code: "not_born")
    if state.accounts.has(tx.user_id) {
      fail error.conflict("this login already has an account", code: "has_account")
    }

    account = Account { name: sent.name, born: sent.born, opened_under: state.policy.plan_number }
    state.accounts.insert(tx.user_id, account)
    Created(Opened { id: tx.user_id }).respond()
  })
}

// A relative isn't told of transitions, whose dates would give away the birth date.
pub data AccountSummary is Json { id: Text, name: Text, role: Text, next_transition: Transition? }

// The accounts of which the caller is a guardian or a relative.
fn list_accounts(caller: SignedIn<Text>, request: Request, wanted: Wanted) -> Page<AccountSummary> {
  now = settled.now()
  database.read(request, state => accounts_reply(state, caller, wanted, now))
}

pub fn accounts_reply(
  state: State,
  caller: SignedIn<Text>,
  wanted: Wanted,
  now: Moment,
) -> Page<AccountSummary> {
  // Nobody is told of a child whom they don't guard or read along with now.
  claim every item in result.items {
    item.id == caller.id
      or state.is_child(item.id, now) and state.guardians.has((item.id, caller.id))
      or state.reading_along_since(item.id, caller.id, now) is not none
        and item.next_transition is none
  }

  rows = state.guardians.all_with_key(it => it.named, caller.id)
  page_of(rows.page(wanted.from, wanted.limit, ((reader, guardian), _) => {
    visit = try access.find_visit(state, caller, reader, now)

    // Both guardians' rows may name the caller, so the account is listed only for the first.
    (first, _) = try state.guardians_of(reader, now)
      .first_where(((id, row)) => id == caller.id or row.relatives.has(caller.id))
    if first != guardian { return none }

    next = transitions.next(state.policy, visit.account, time.date(now))
    AccountSummary {
      id: reader,
      name: visit.account.name,
      role: visit.role.label(),
      next_transition: if visit.role is :guardian { next } else { none },
    }
  }))
}

data GuardianView is Json { member: Text, since: Moment }

pub data AccountView {
  id: Text,
  name: Text,
  born: Date,
  role: Text,
  is_handed_over: Bool,
  band: Band?,
  guardians: List<GuardianView>,
  invited: Text?,
  next_transition: Transition?,
}

pub AccountView is Json { writes_null = true }

fn show_account(caller: SignedIn<Text>, request: Request, reader: Str) -> AccountView {
  (now, everyone) = (settled.now(), database.members())
  database.read(request, state => account_reply(state, everyone, caller, reader, now))
}

pub fn account_reply(
  state: State,
  everyone: Members,
  caller: SignedIn<Text>,
  reader: Str,
  now: Moment,
) -> AccountView {
  visit = access.visit(state, caller, reader, now)
  visit.permit_family()
  guardians = state.guardians_of(reader, now).filter_map(((id, guardian)) => {
    GuardianView { member: try logins.name_of(everyone, id), since: guardian.since }
  })

  invitation = if visit.band is none { none } else { state.invitations.get(reader) }
  AccountView {
    id: reader,
    name: visit.account.name,
    born: visit.account.born,
    role: visit.role.label(),
    is_handed_over: visit.band is none,
    band: visit.band,
    guardians,
    invited: if invitation is some(sent) { logins.name_of(everyone, sent.invitee) } else { none },
    next_transition: transitions.next(state.policy, visit.account, time.date(now)),
  }
}

pub data TransitionsView is Json { transitions: List<Transition> }

fn list_transitions(caller: SignedIn<Text>, request: Request, reader: Str) -> TransitionsView {
  now = settled.now()
  database.read(request, state => transitions_reply(state, caller, reader, now))
}

pub fn transitions_reply(
  state: State,
  caller: SignedIn<Text>,
  reader: Str,
  now: Moment,
) -> TransitionsView {
  visit = access.visit(state, caller, reader, now)
  visit.permit_family()
  TransitionsView { transitions: transitions.upcoming(state.policy, visit.account, time.date(now)) }
}
