// A reader asks for a closed title. A guardian says yes by approving it, in controls.stet.
import error
import format
import json { Json }
import server/http { Request, Response, SignedIn }
import server/members { Members }
import server/saved_state { Tx }
import server/verbs { Verbs }
import /src/access
import /src/core/bands { Band, has_control }
import /src/core/holds { Households }
import /src/core/requests { Note, Status, TitleRequest }
import /src/core/titles { Slug, Title }
import /src/settled
import /src/state { State, database }
import ./paging { Page, Wanted }
import ./shelf { HoldView, hold_views }

// A write takes any text for its title, since `control_ended` comes before any check on that.
pub fn add_routes(edit router: http.Router<Text>) {
  router.write("PUT /readers/:reader/requests/:title", ask)
  router.write("DELETE /readers/:reader/requests/:title", withdraw)
  router.write("PUT /readers/:reader/requests/:title/decline", decline)
  router.read("GET /readers/:reader/requests", list_requests)
  router.read("GET /inbox", list_inbox)
}

data Asking is Json { note: Note? = none }

// The body may be left out.
fn ask(
  caller: SignedIn<Text>,
  request: Request,
  reader: Str,
  title: Str,
  body: http.Body,
  sent: http.Later<Asking>,
) -> Response {
  note = if body.bytes.is_empty() { none } else { sent.read().note }
  database.write(request, caller, (state, tx) => {
    save_request(edit state, tx, reader, title, note)
    http.empty(204)
  })
}

fn save_request(edit state: State, tx: Tx, reader: Str, title: Str, note: Note?) {
  visit = access.visit_to_change(state, tx, reader)
  visit.permit_requests()
  visit.permit_reader()
  id = error.found(Slug.of(title))
  found = error.found(state.titles.get(id))
  if state.request(reader, id, tx.now) is not none { return }

  reason = state.why_closed(reader, id, found, tx.now)
    else fail error.conflict("that title is already open", code: "already_open")
  if reason is :band_level | :band_topic {
    fail error.conflict("the age band rules that title out", code: "beyond_band")
  }

  // This keeps the requests that have ended from filling the quota.
  for key in state.requests.keys_in(:under(reader)) {
    if state.request(key.0, key.1, tx.now) is none { state.requests.remove(key) }
  }

  state.requests.put((reader, id), TitleRequest(note, tx.now))
}

fn withdraw(caller: SignedIn<Text>, request: Request, reader: Str, title: Str) -> Response {
  database.write(request, caller, (state, tx) => {
    visit = access.visit_to_change(state, tx, reader)
    visit.permit_requests()
    visit.permit_reader()
    if state.is_declined(reader, title, tx.now) {
      fail error.conflict("a request that's declined can't be withdrawn", code: "declined")
    }

    state.requests.remove((reader, title))
    http.empty(204)
  })
}

fn decline(caller: SignedIn<Text>, request: Request, reader: Str, title: Str) -> Response {
  database.write(request, caller, (state, tx) => {
    visit = access.visit_to_change(state, tx, reader)
    visit.permit_requests()
    visit.permit_guardian()
    id = error.found(Slug.of(title))
    var asked = error.found(state.request(reader, id, tx.now))
    holders = state.households(reader, tx.now).holders(id, requested_title(state, id))
    if not holders.has(tx.user_id) {
      fail error.conflict("your limits don't close that title", code: "not_holding")
    }

    asked.decline(tx.user_id, tx.now)
    state.requests.put((reader, id), asked)
    http.empty(204)
  })
}

fn requested_title(state: State, id: Slug) -> Title {
  state.titles.get(id) else panic("nothing is removed from the catalog")
}

// `held_by` and `was_opened` are left out for the reader.
pub data RequestView {
  title: Slug,
  name: Text,
  note: Note?,
  at: Moment,
  status: Status,
  held_by: List<HoldView>??,
  was_opened: Bool??,
}

pub RequestView is Json { writes_null = true }

// Whether `was_opened` is there, and is true just if the request is marked and the band shows
// titles.
pub spec fn RequestView.shows_mark(self, state: State, reader: Str, band: Band?) -> Bool {
  state.requests.row((reader, @title)) is some(asked)
    and @was_opened is some(some(shown))
    and shown == (asked.opening is not none and band is some(it) and it.views.has(:titles))
}

fn list_requests(
  caller: SignedIn<Text>,
  request: Request,
  reader: Str,
  wanted: Wanted,
) -> Page<RequestView> {
  (now, everyone) = (settled.now(), database.members())
  database.read(request, state => requests_reply(state, everyone, caller, reader, wanted, now))
}

pub fn requests_reply(
  state: State,
  everyone: Members,
  caller: SignedIn<Text>,
  reader: Str,
  wanted: Wanted,
  now: Moment,
) -> Page<RequestView> {
  visit = access.visit(state, caller, reader, now)
  visit.permit_family()
  homes = state.households(reader, now)
  (places, next) = one_page(reader, places_of(state, reader, now), wanted)
  items = places.map(place => {
    if visit.role is :guardian {
      guardians_view(state, everyone, homes, place)
    } else {
      readers_view(state, homes, place)
    }
  })

  Page { items, next }
}

pub data InboxItem is Json { reader: Text, reader_name: Text, request: format.Flat<RequestView> }

fn list_inbox(caller: SignedIn<Text>, request: Request, wanted: Wanted) -> Page<InboxItem> {
  (now, everyone) = (settled.now(), database.members())
  database.read(request, state => inbox_reply(state, everyone, caller, wanted, now))
}

pub fn inbox_reply(
  state: State,
  everyone: Members,
  caller: SignedIn<Text>,
  wanted: Wanted,
  now: Moment,
) -> Page<InboxItem> {
  (places, next) = one_page("inbox", inbox_of(state, caller.id, now), wanted)
  Page { items: places.map(place => inbox_item(state, everyone, caller, place, now)), next }
}

fn inbox_item(
  state: State,
  everyone: Members,
  caller: SignedIn<Text>,
  place: Place,
  now: Moment,
) -> InboxItem {
  claim if succeeds {
    result.reader == place.reader
      and result.request.value.shows_mark(state, place.reader, state.band(place.reader, now))
  }

  visit = access.visit(state, caller, place.reader, now)
  view = guardians_view(state, everyone, state.households(place.reader, now), place)
  InboxItem { reader: place.reader, reader_name: visit.account.name, request: format.Flat(view) }
}

fn inbox_of(state: State, member: Str, now: Moment) -> List<Place> {
  claim every place in result {
    state.guardians.has((place.reader, member))
      and waits_for(state, member, place.reader, place.title, now)
  }

  claim every reader: Text {
    every id: Slug {
      if state.guardians.has((reader, member)) and waits_for(state, member, reader, id, now) {
        any place in result { place.reader == reader and place.title == id }
      }
    }
  }

  naming = state.guardians.all_with_key(it => it.named, member).keys()
  var found = List<Place>()
  for done, (reader, guardian) in naming {
    invariant every place in found {
      state.guardians.has((place.reader, member))
        and waits_for(state, member, place.reader, place.title, now)
    }

    invariant every child: Text {
      every id: Slug {
        if naming[..done].has((child, member)) and waits_for(state, member, child, id, now) {
          any place in found { place.reader == child and place.title == id }
        }
      }
    }

    if guardian == member { found += waiting_for(state, member, reader, now) }
  }

  found
}

// Whether there's a request that's listed today, is waiting, and is held up by this member.
spec fn waits_for(state: State, member: Str, reader: Str, id: Slug, now: Moment) -> Bool {
  homes = state.households(reader, now)
  is_listed(state, reader, id, now)
    and state.requests.row((reader, id)) is some(asked)
    and state.titles.row(id) is some(title)
    and asked.status(homes, id, title) is :waiting
    and homes.is_held_by(member, id, title)
}

spec fn is_listed(state: State, reader: Str, id: Str, now: Moment) -> Bool {
  state.band(reader, now) is some(band)
    and band.controls.has(:approvals)
    and state.requests.row((reader, id)) is some(asked)
    and now < asked.ends
}

// One reader's waiting requests that this member holds up.
fn waiting_for(state: State, member: Str, reader: Str, now: Moment) -> List<Place> {
  claim every place in result {
    place.reader == reader and waits_for(state, member, reader, place.title, now)
  }

  claim every id: Slug {
    if waits_for(state, member, reader, id, now) {
      any place in result { place.title == id }
    }
  }

  places = places_of(state, reader, now)
  if places.is_empty() { return [] }

  homes = state.households(reader, now)
  var found = List<Place>()
  for done, place in places {
    invariant every kept in found {
      kept.reader == reader and waits_for(state, member, reader, kept.title, now)
    }

    invariant every seen in places[..done] {
      if waits_for(state, member, reader, seen.title, now) { found.has(seen) }
    }

    (asked, title) = rows_at(state, place)
    is_held = homes.holders(place.title, title).has(member)
    if is_held and asked.status(homes, place.title, title) is :waiting { found.push(place) }
  }

  found
}

fn readers_view(state: State, homes: Households, place: Place) -> RequestView {
  (asked, title) = rows_at(state, place)
  RequestView {
    title: place.title,
    name: title.name,
    note: asked.note,
    at: asked.at,
    status: asked.status(homes, place.title, title),
    held_by: none,
    was_opened: none,
  }
}

fn guardians_view(state: State, everyone: Members, homes: Households, place: Place) -> RequestView {
  claim result.title == place.title and result.shows_mark(state, place.reader, homes.band)

  (asked, title) = rows_at(state, place)
  held_by = hold_views(everyone, homes.holds(place.title, title), asked)
  RequestView {
    ..readers_view(state, homes, place),
    held_by: some(some(held_by)),
    was_opened: some(some(asked.is_seen_opened(homes.band))),
  }
}

// Where a request stands in a list. The fields are in the order that lists go by.
data Place { at: Moment, reader: Text, title: Slug }
Place is Ordered

// The reader's requests that are listed today.
fn places_of(state: State, reader: Str, now: Moment) -> List<Place> {
  claim every place in result {
    place.reader == reader and is_listed(state, reader, place.title, now)
  }

  claim every id: Slug {
    if is_listed(state, reader, id, now) {
      any place in result { place.title == id }
    }
  }

  if not has_control(state.band(reader, now), :approvals) { return [] }
  state.requests.all().under(reader).to_list().filter_map((((_, id), asked)) => {
    if asked.has_ended(now) { return none }
    Place { at: asked.at, reader, title: Slug.of(id) else panic("a title's id is a slug") }
  })
}

fn rows_at(state: State, place: Place) -> (TitleRequest, Title) {
  asked = state.requests.get((place.reader, place.title)) else panic("a listed request has a row")
  (asked, requested_title(state, place.title))
}

// The places on the wanted page of a list, and the next page's cursor, which has the last of them.
fn one_page(list: Str, places: [Place], wanted: Wanted) -> (List<Place>, Text?) {
  claim every place in result.0 { places.has(place) }

  start = place_in(wanted.from, list)
  var page = places.filter(place => if start is some(last) { last < place } else { true })
  page.sort()
  if page.size <= wanted.limit { return (page, none) }

  page.truncate(wanted.limit)
  last = page[wanted.limit - 1]
  cursor = "{list}.{last.at.ms()}.{last.reader}.{last.title}"
  (page, cursor)
}

// Returns none if this isn't one of the list's cursors, which gets the first page, as elsewhere.
fn place_in(cursor: Str, list: Str) -> Place? {
  [name, ms, reader, title] = cursor.split('.').list() else return none
  if name != list { return none }
  Place { at: try Moment.checked_from_ms(try ms.to_int()), reader, title: try Slug.of(title) }
}
