// One reader's requests, and how each is shown to them and to their guardians.
import json { Json }
import server/http { Request, SignedIn }
import server/members { Members }
import server/verbs { Verbs }
import /src/access
import /src/core/bands { Band, has_control }
import /src/core/holds { Households }
import /src/core/requests { Note, Status, TitleRequest }
import /src/core/titles { Slug, Title }
import /src/settled
import /src/state { State, database }
import ./paging { Page, Wanted }
import ./request_paging { Position, one_page }
import ./shelf { HoldView, hold_views }

pub fn add_routes(edit router: http.Router<Text>) {
  router.read("GET /readers/:reader/requests", list_requests)
}

// `held_by` and `was_opened` are left out for the reader.
pub data RequestView {
  title: Slug,
  name: Text,
  note: Note?,
  at: Moment,
  status: Status,
  held_by: List<HoldView>??,
  was_opened: Bool??,
}

pub RequestView is Json { writes_null = true }

// Whether `was_opened` is there, and is true just if the request is marked and the band shows
// titles.
pub spec fn RequestView.shows_mark(self, state: State, reader: Str, band: Band?) -> Bool {
  state.requests.row((reader, @title)) is some(asked)
    and @was_opened is some(some(shown))
    and shown == (asked.opening is not none and band is some(it) and it.views.has(:titles))
}

fn list_requests(
  caller: SignedIn<Text>,
  request: Request,
  reader: Str,
  wanted: Wanted,
) -> Page<RequestView> {
  (now, everyone) = (settled.now(), database.members())
  database.read(request, state => requests_reply(state, everyone, caller, reader, wanted, now))
}

pub fn requests_reply(
  state: State,
  everyone: Members,
  caller: SignedIn<Text>,
  reader: Str,
  wanted: Wanted,
  now: Moment,
) -> Page<RequestView> {
  visit = access.visit(state, caller, reader, now)
  visit.permit_family()
  homes = state.households(reader, now)
  (positions, next) = one_page(reader, listed_requests(state, reader, now), wanted)
  items = positions.map(position => {
    if visit.role is :guardian {
      guardians_view(state, everyone, homes, position)
    } else {
      readers_view(state, homes, position)
    }
  })

  Page { items, next }
}

fn readers_view(state: State, homes: Households, position: Position) -> RequestView {
  (asked, title) = rows_at(state, position)
  RequestView {
    title: position.title,
    name: title.name,
    note: asked.note,
    at: asked.at,
    status: asked.status(homes, position.title, title),
    held_by: none,
    was_opened: none,
  }
}

pub fn guardians_view(
  state: State,
  everyone: Members,
  homes: Households,
  position: Position,
) -> RequestView {
  claim result.title == position.title and result.shows_mark(state, position.reader, homes.band)

  (asked, title) = rows_at(state, position)
  held_by = hold_views(everyone, homes.holds(position.title, title), asked)
  RequestView {
    ..readers_view(state, homes, position),
    held_by: some(some(held_by)),
    was_opened: some(some(asked.is_seen_opened(homes.band))),
  }
}

pub spec fn is_listed(state: State, reader: Str, id: Str, now: Moment) -> Bool {
  state.band(reader, now) is some(band)
    and band.controls.has(:approvals)
    and state.requests.row((reader, id)) is some(asked)
    and now < asked.ends
}

// The reader's requests that are listed today.
pub fn listed_requests(state: State, reader: Str, now: Moment) -> List<Position> {
  claim every position in result {
    position.reader == reader and is_listed(state, reader, position.title, now)
  }

  claim every id: Slug {
    if is_listed(state, reader, id, now) {
      any position in result { position.title == id }
    }
  }

  if not has_control(state.band(reader, now), :approvals) { return [] }
  state.requests.all().under(reader).to_list().filter_map((((_, id), asked)) => {
    if asked.has_ended(now) { return none }
    Position { at: asked.at, reader, title: Slug.of(id) else panic("a title's id is a slug") }
  })
}

pub fn rows_at(state: State, position: Position) -> (TitleRequest, Title) {
  asked =
    state.requests.get((position.reader, position.title)) else panic("a listed request has a row")
  (asked, state.requested_title(position.title))
}
