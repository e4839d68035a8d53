// Opening a title, and the reader's own list of what they've opened.
import error
import json { Json }
import server/http { Created, Reply, Request, Response, SignedIn }
import server/private_rows { Private }
import server/saved_state { Tx }
import server/verbs { Verbs }
import /src/access
import /src/core/history { Reading }
import /src/core/titles { Slug }
import /src/numbered { max_readings }
import /src/settled
import /src/state { State, database, own_reading }
import ./paging { Page, Wanted, page_of }

pub fn add_routes(edit router: http.Router<Text>) {
  router.write("POST /readers/:reader/readings", open_title)
  router.read("GET /readers/:reader/readings", list_own)
}

data Opening is Json { title: Slug }
pub data ReadingView is Json { title: Slug, at: Moment, is_private: Bool }

fn view_of(reading: Reading) -> ReadingView {
  ReadingView { title: reading.title, at: reading.at, is_private: reading.is_private }
}

fn open_title(caller: SignedIn<Text>, request: Request, reader: Str, sent: Opening) -> Response {
  database.write(request, caller, (state, tx) => {
    Created(view_of(save_reading(edit state, tx, reader, sent.title, max_readings))).respond()
  })
}

// A reading is one moment on the server's clock, so it can't straddle a private period. Each
// history keeps its own newest `limit`, so a private reading never drops a shared one.
fn save_reading(edit state: State, tx: Tx, reader: Str, id: Slug, limit: Int) -> Reading {
  // If my shelf says that I may open a title, I can, whatever is in my history.
  claim if tx.user_id == reader
      and (old state).accounts.has(reader)
      and (old state).titles.row(id) is some(title) {
    succeeds == ((old state).why_closed(reader, id, title, tx.now) is none)
  }

  // The rest are what the rules on the data need, and keep their proofs short.
  claim if succeeds { result.title == id and result.at == tx.now }
  claim identical(state.bookmarks, (old state).bookmarks)
    and identical(state.private_time, (old state).private_time)
    and identical(state.private_time_ends, (old state).private_time_ends)
  claim every key: (Text, Int) {
    if succeeds and state.readings.row(key) is some(row) {
      identical(some(row), (old state).readings.row(key))
        or own_reading(old state, tx, row) == result
    }
  }

  claim if succeeds and result.is_private {
    identical(state, State { ..old state, readings: state.readings })
  }

  claim every key: (Text, Int) {
    if succeeds and state.shared_readings.row(key) is some(row) {
      identical(some(row), (old state).shared_readings.row(key))
        or row.title == result.title and not result.is_private
    }
  }

  claim every key: (Text, Moment) {
    state.dropped_starts.row(key) == (old state).dropped_starts.row(key)
      or key.0 == tx.user_id and key.0 == reader and (old state).dropped_starts.row(key) is none
  }

  visit = access.visit_to_change(state, tx, reader)
  visit.permit_reader()
  title = error.found(state.titles.get(id))
  if state.why_closed(reader, id, title, tx.now) is not none {
    fail error.forbidden("that title may not be opened", code: "title_closed")
  }

  shared = history.to_share(visit.band, state.is_in_private_time(reader), id, tx.now)
  reading = Reading { title: id, at: tx.now, is_private: shared is none }
  stored = Private(reader, reading)
  prove own_reading(state, tx, stored) == reading  // This keeps the search short.
  _ = numbered.append(edit state.readings, reader, stored, limit)
  if shared is some(row) { state.share(reader, row, limit) }
  reading
}

fn list_own(
  caller: SignedIn<Text>,
  request: Request,
  reader: Str,
  wanted: Wanted,
) -> Page<ReadingView> {
  now = settled.now()
  database.read(request, state => readings_reply(state, caller, reader, wanted, now))
}

pub fn readings_reply(
  state: State,
  caller: SignedIn<Text>,
  reader: Str,
  wanted: Wanted,
  now: Moment,
) -> Page<ReadingView> {
  key = access.visit(state, caller, reader, now).private_key()
  rows = state.readings.all().under(reader).reversed()
  page_of(rows.page(wanted.from, wanted.limit, (_, stored) => {
    view_of(stored.read(key) else panic("a reading belongs to its reader"))
  }))
}
