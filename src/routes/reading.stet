// Opening titles, and the two histories: the reader's own, and the one that's shared.
import error
import json { Json }
import server/http { Created, Reply, Request, Response, SignedIn }
import server/private_rows { Private }
import server/saved_state { Tx }
import server/verbs { Verbs }
import /src/access { Visit }
import /src/core/bands { has_view }
import /src/core/history { Reading, Seen }
import /src/core/titles { Slug }
import /src/numbered { max_readings }
import /src/settled
import /src/state { State, database, own_reading }
import ./paging { Page, Wanted, page_of }

pub fn add_routes(edit router: http.Router<Text>) {
  router.write("POST /readers/:reader/readings", open_title)
  router.read("GET /readers/:reader/readings", list_own)
  router.read("GET /readers/:reader/history", list_shared)
}

data Opening is Json { title: Slug }
pub data ReadingView is Json { title: Slug, at: Moment, is_private: Bool }

fn view_of(reading: Reading) -> ReadingView {
  ReadingView { title: reading.title, at: reading.at, is_private: reading.is_private }
}

fn open_title(caller: SignedIn<Text>, request: Request, reader: Str, sent: Opening) -> Response {
  database.write(request, caller, (state, tx) => {
    Created(view_of(save_reading(edit state, tx, reader, sent.title, max_readings))).respond()
  })
}

// A reading is one moment on the server's clock, so it can't straddle a private period. Each
// history keeps its own newest `limit`, so a private reading never drops a shared one.
fn save_reading(edit state: State, tx: Tx, reader: Str, id: Slug, limit: Int) -> Reading {
  // If my shelf says that I may open a title, I can, whatever is in my history.
  claim if tx.user_id == reader
      and (old state).accounts.has(reader)
      and (old state).titles.row(id) is some(title) {
    succeeds == ((old state).why_closed(reader, id, title, tx.now) is none)
  }

  // The rest are what the rules on the data need, and keep their proofs short.
  claim if succeeds { result.title == id and result.at == tx.now }
  claim identical(state.bookmarks, (old state).bookmarks)
    and identical(state.private_time, (old state).private_time)
    and identical(state.private_time_ends, (old state).private_time_ends)
  claim every key: (Text, Int) {
    if succeeds and state.readings.row(key) is some(row) {
      identical(some(row), (old state).readings.row(key))
        or own_reading(old state, tx, row) == result
    }
  }

  claim if succeeds and result.is_private {
    identical(state, State { ..old state, readings: state.readings })
  }

  claim every key: (Text, Int) {
    if succeeds and state.shared_readings.row(key) is some(row) {
      identical(some(row), (old state).shared_readings.row(key))
        or row.title == result.title and not result.is_private
    }
  }

  claim every key: (Text, Moment) {
    state.dropped_starts.row(key) == (old state).dropped_starts.row(key)
      or key.0 == tx.user_id and key.0 == reader and (old state).dropped_starts.row(key) is none
  }

  visit = access.visit_to_change(state, tx, reader)
  visit.permit_reader()
  title = error.found(state.titles.get(id))
  if state.why_closed(reader, id, title, tx.now) is not none {
    fail error.forbidden("that title may not be opened", code: "title_closed")
  }

  shared = history.to_share(visit.band, state.is_in_private_time(reader), id, tx.now)
  reading = Reading { title: id, at: tx.now, is_private: shared is none }
  stored = Private(reader, reading)
  prove own_reading(state, tx, stored) == reading  // This keeps the search short.
  _ = numbered.append(edit state.readings, reader, stored, limit)
  if shared is some(row) { state.share(reader, row, limit) }
  reading
}

fn list_own(
  caller: SignedIn<Text>,
  request: Request,
  reader: Str,
  wanted: Wanted,
) -> Page<ReadingView> {
  now = settled.now()
  database.read(request, state => readings_reply(state, caller, reader, wanted, now))
}

pub fn readings_reply(
  state: State,
  caller: SignedIn<Text>,
  reader: Str,
  wanted: Wanted,
  now: Moment,
) -> Page<ReadingView> {
  key = access.visit(state, caller, reader, now).private_key()
  rows = state.readings.all().under(reader).reversed()
  page_of(rows.page(wanted.from, wanted.limit, (_, stored) => {
    view_of(stored.read(key) else panic("a reading belongs to its reader"))
  }))
}

// The reader can ask for this too, to know what their guardians see.
fn list_shared(
  caller: SignedIn<Text>,
  request: Request,
  reader: Str,
  wanted: Wanted,
) -> Page<Seen> {
  now = settled.now()
  database.read(request, state => history_reply(state, caller, reader, wanted, now))
}

pub fn history_reply(
  state: State,
  caller: SignedIn<Text>,
  reader: Str,
  wanted: Wanted,
  now: Moment,
) -> Page<Seen> {
  // Each item is one of this reader's shared readings, and only their band today shows it. It has a
  // time only if the band then showed times too, and a relative gets none from before their
  // invitation, or from before their last refusal ended.
  claim if succeeds {
    every item in result.items {
      any number: Int {
        state.shared_readings.row((reader, number)) is some(reading)
          and item.title == reading.title
          and has_view(state.band(reader, now), :titles)
          and (item.at is none or reading.shows_time and has_view(state.band(reader, now), :times))
          and (caller.id == reader
            or state.guardians.has((reader, caller.id))
            or state.reading_along_since(reader, caller.id, now) is some(since)
              and since <= reading.at
              and if state.ended_refusals.row((reader, caller.id)) is some(ended) {
                ended.next_reading <= number
              })
      }
    }
  }

  visit = access.visit(state, caller, reader, now)
  visit.permit_history()
  shared_page(state, visit, wanted)
}

// The cursor has the time at which this member's view of the history starts, and how many readings
// are left from there, with any that have been dropped. The store's own has a row's number, which
// would tell a relative how much was read before they were invited.
fn shared_page(state: State, visit: Visit, wanted: Wanted) -> Page<Seen> {
  claim if succeeds {
    every item in result.items {
      any number: Int {
        state.shared_readings.row((visit.reader, number)) is some(reading)
          and visit.sees(number, reading) == item
      }
    }
  }

  (rows, reader) = (state.shared_readings, visit.reader)
  (start, first) = start_of_view(state, visit)
  total = numbered.next(rows, reader) - first
  dropped = max(numbered.oldest(rows, reader) - first, 0)
  left = if count_in(wanted.from, start) is some(n) and 0 < n <= total { n } else { total }
  after_page = max(left - wanted.limit, dropped)
  var items = List<Seen>()
  for number in reverse first + after_page..first + left {
    if visit.sees(number, numbered.at(rows, reader, number)) is some(seen) { items.push(seen) }
  }

  Page { items, next: if after_page > dropped { "{start}-{after_page}" } else { none } }
}

// When this member's view starts, in milliseconds, and the number of its first reading.
fn start_of_view(state: State, visit: Visit) -> (Int, Int) {
  :relative(since) = visit.role else return (0, 0)
  first = state.first_shared_since(visit.reader, since)
  ended = visit.ended_refusal else return (since.ms(), first)
  (max(since, ended.at).ms(), max(first, ended.next_reading))
}

// Returns none if this isn't a cursor. A count from another start would repeat or skip readings,
// and going by the cursor's own start would let a caller search for the times that a band hides.
fn count_in(cursor: Str, start: Int) -> Int? {
  (head, tail) = cursor.cut('-')
  (counted_from, count) = (try head.to_int(), try (try tail).to_int())
  if counted_from != start {
    fail error.conflict("start again from the first page", code: "history_changed")
  }

  count
}
