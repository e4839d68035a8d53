// A guardian's inbox: the waiting requests that they hold up, from all of their readers.
import format
import json { Json }
import server/http { Request, SignedIn }
import server/members { Members }
import server/verbs { Verbs }
import /src/access
import /src/core/titles { Slug }
import /src/settled
import /src/state { State, database }
import ./paging { Page, Wanted }
import ./request_list { RequestView, guardians_view, is_listed, listed_requests, rows_at }
import ./request_paging { Position, one_page }

pub fn add_routes(edit router: http.Router<Text>) { router.read("GET /inbox", list_inbox) }

pub data InboxItem is Json { reader: Text, reader_name: Text, request: format.Flat<RequestView> }

fn list_inbox(caller: SignedIn<Text>, request: Request, wanted: Wanted) -> Page<InboxItem> {
  (now, everyone) = (settled.now(), database.members())
  database.read(request, state => inbox_reply(state, everyone, caller, wanted, now))
}

pub fn inbox_reply(
  state: State,
  everyone: Members,
  caller: SignedIn<Text>,
  wanted: Wanted,
  now: Moment,
) -> Page<InboxItem> {
  (positions, next) = one_page("inbox", inbox_of(state, caller.id, now), wanted)
  Page {
    items: positions.map(position => inbox_item(state, everyone, caller, position, now)),
    next,
  }
}

fn inbox_item(
  state: State,
  everyone: Members,
  caller: SignedIn<Text>,
  position: Position,
  now: Moment,
) -> InboxItem {
  claim if succeeds {
    result.reader == position.reader
      and result.request.value.shows_mark(state, position.reader, state.band(position.reader, now))
  }

  visit = access.visit(state, caller, position.reader, now)
  view = guardians_view(state, everyone, state.households(position.reader, now), position)
  InboxItem { reader: position.reader, reader_name: visit.account.name, request: format.Flat(view) }
}

fn inbox_of(state: State, member: Str, now: Moment) -> List<Position> {
  claim every position in result {
    state.guardians.has((position.reader, member))
      and waits_for(state, member, position.reader, position.title, now)
  }

  claim every reader: Text {
    every id: Slug {
      if state.guardians.has((reader, member)) and waits_for(state, member, reader, id, now) {
        any position in result { position.reader == reader and position.title == id }
      }
    }
  }

  naming = state.guardians.all_with_key(it => it.named, member).keys()
  var found = List<Position>()
  for done, (reader, guardian) in naming {
    invariant every position in found {
      state.guardians.has((position.reader, member))
        and waits_for(state, member, position.reader, position.title, now)
    }

    invariant every child: Text {
      every id: Slug {
        if naming[..done].has((child, member)) and waits_for(state, member, child, id, now) {
          any position in found { position.reader == child and position.title == id }
        }
      }
    }

    if guardian == member { found += waiting_for(state, member, reader, now) }
  }

  found
}

// Whether there's a request that's listed today, is waiting, and is held up by this member.
spec fn waits_for(state: State, member: Str, reader: Str, id: Slug, now: Moment) -> Bool {
  homes = state.households(reader, now)
  is_listed(state, reader, id, now)
    and state.requests.row((reader, id)) is some(asked)
    and state.titles.row(id) is some(title)
    and asked.status(homes, id, title) is :waiting
    and homes.is_held_by(member, id, title)
}

// One reader's waiting requests that this member holds up.
fn waiting_for(state: State, member: Str, reader: Str, now: Moment) -> List<Position> {
  claim every position in result {
    position.reader == reader and waits_for(state, member, reader, position.title, now)
  }

  claim every id: Slug {
    if waits_for(state, member, reader, id, now) {
      any position in result { position.title == id }
    }
  }

  positions = listed_requests(state, reader, now)
  if positions.is_empty() { return [] }

  homes = state.households(reader, now)
  var found = List<Position>()
  for done, position in positions {
    invariant every kept in found {
      kept.reader == reader and waits_for(state, member, reader, kept.title, now)
    }

    invariant every seen in positions[..done] {
      if waits_for(state, member, reader, seen.title, now) { found.has(seen) }
    }

    (asked, title) = rows_at(state, position)
    is_held = homes.holders(position.title, title).has(member)
    if is_held and asked.status(homes, position.title, title) is :waiting { found.push(position) }
  }

  found
}
