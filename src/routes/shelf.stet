// Tells the child's app what may be opened. Guardians can ask too, to see what their choices do.
import error
import json { Json }
import server/http { Request, SignedIn }
import server/members { Members }
import server/verbs { Verbs }
import /src/access
import /src/core/choices { ClosedReason }
import /src/core/holds { Hold }
import /src/core/requests { TitleRequest }
import /src/core/titles { Slug }
import /src/settled
import /src/state { State, database }
import ./catalog { TitleView, title_view }
import ./logins
import ./paging { Page, Wanted, page_of }

pub fn add_routes(edit router: http.Router<Text>) {
  router.read("GET /readers/:reader/shelf", list_shelf)
  router.read("GET /readers/:reader/shelf/:title", show_verdict)
}

fn list_shelf(
  caller: SignedIn<Text>,
  request: Request,
  reader: Str,
  wanted: Wanted,
) -> Page<TitleView> {
  now = settled.now()
  database.read(request, state => shelf_reply(state, caller, reader, wanted, now))
}

pub fn shelf_reply(
  state: State,
  caller: SignedIn<Text>,
  reader: Str,
  wanted: Wanted,
  now: Moment,
) -> Page<TitleView> {
  // The app is never offered a title that it may not open.
  claim if succeeds {
    every item in result.items {
      state.titles.row(item.id) is some(title)
        and state.why_closed(reader, item.id, title, now) is none
    }
  }

  access.visit(state, caller, reader, now).permit_family()

  // `State.why_closed` would copy the guardians' choices again for each title.
  homes = state.households(reader, now)
  page_of(state.titles.all().page(wanted.from, wanted.limit, (key, title) => {
    id = Slug.of(key) else panic("a title's id is a slug")
    if homes.why_closed(id, title) is none { some(title_view(id, title)) } else { none }
  }))
}

pub data HoldView is Json { member: Text, level: Bool, topics: List<Slug>, has_declined: Bool }

// In order of name. Only a guardian may be sent these.
pub fn hold_views(everyone: Members, holds: [Hold], asked: TitleRequest?) -> List<HoldView> {
  views = holds.filter_map(hold => {
    member = try logins.name_of(everyone, hold.guardian)
    has_declined = asked?.declined_by.has(hold.guardian) else false
    HoldView { member, level: hold.level, topics: hold.topics, has_declined }
  })

  views.sorted_by(view => view.member.lower_ascii())
}

// `held_by` is left out for the reader.
pub data Verdict { may_open: Bool, refusal: ClosedReason?, held_by: List<HoldView>?? }
pub Verdict is Json { writes_null = true }

fn show_verdict(caller: SignedIn<Text>, request: Request, reader: Str, title: Slug) -> Verdict {
  (now, everyone) = (settled.now(), database.members())
  database.read(request, state => verdict_reply(state, everyone, caller, reader, title, now))
}

pub fn verdict_reply(
  state: State,
  everyone: Members,
  caller: SignedIn<Text>,
  reader: Str,
  title: Slug,
  now: Moment,
) -> Verdict {
  claim if succeeds {
    state.titles.row(title) is some(stored)
      and result.may_open == (state.why_closed(reader, title, stored, now) is none)
  }

  visit = access.visit(state, caller, reader, now)
  visit.permit_family()
  found = error.found(state.titles.get(title))
  homes = state.households(reader, now)
  refusal = homes.why_closed(title, found)
  var verdict = Verdict { may_open: refusal is none, refusal, held_by: none }
  if visit.role is :guardian {
    holds = homes.holds(title, found)
    verdict.held_by = some(some(hold_views(everyone, holds, state.request(reader, title, now))))
  }

  verdict
}
