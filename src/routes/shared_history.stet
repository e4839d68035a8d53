// The history that guardians and relatives see, and its cursors.
import error
import server/http { Request, SignedIn }
import server/verbs { Verbs }
import /src/access { Visit }
import /src/core/bands { has_view }
import /src/core/history { Seen }
import /src/numbered
import /src/settled
import /src/state { State, database }
import ./paging { Page, Wanted }

pub fn add_routes(edit router: http.Router<Text>) {
  router.read("GET /readers/:reader/history", list_shared)
}

// The reader can ask for this too, to know what their guardians see.
fn list_shared(
  caller: SignedIn<Text>,
  request: Request,
  reader: Str,
  wanted: Wanted,
) -> Page<Seen> {
  now = settled.now()
  database.read(request, state => history_reply(state, caller, reader, wanted, now))
}

pub fn history_reply(
  state: State,
  caller: SignedIn<Text>,
  reader: Str,
  wanted: Wanted,
  now: Moment,
) -> Page<Seen> {
  // Each item is one of this reader's shared readings, and only their band today shows it. It has a
  // time only if the band then showed times too, and a relative gets none from before their
  // invitation, or from before their last refusal ended.
  claim if succeeds {
    every item in result.items {
      any number: Int {
        state.shared_readings.row((reader, number)) is some(reading)
          and item.title == reading.title
          and has_view(state.band(reader, now), :titles)
          and (item.at is none or reading.shows_time and has_view(state.band(reader, now), :times))
          and (caller.id == reader
            or state.guardians.has((reader, caller.id))
            or state.reading_along_since(reader, caller.id, now) is some(since)
              and since <= reading.at
              and if state.ended_refusals.row((reader, caller.id)) is some(ended) {
                ended.next_reading <= number
              })
      }
    }
  }

  visit = access.visit(state, caller, reader, now)
  visit.permit_history()
  shared_page(state, visit, wanted)
}

// The cursor has the time at which this member's view of the history starts, and how many readings
// are left from there, with any that have been dropped. The store's own has a row's number, which
// would tell a relative how much was read before they were invited.
fn shared_page(state: State, visit: Visit, wanted: Wanted) -> Page<Seen> {
  claim if succeeds {
    every item in result.items {
      any number: Int {
        state.shared_readings.row((visit.reader, number)) is some(reading)
          and visit.sees(number, reading) == item
      }
    }
  }

  (rows, reader) = (state.shared_readings, visit.reader)
  (start, first) = start_of_view(state, visit)
  total = numbered.next(rows, reader) - first
  dropped = max(numbered.oldest(rows, reader) - first, 0)
  left = if count_in(wanted.from, start) is some(n) and 0 < n <= total { n } else { total }
  after_page = max(left - wanted.limit, dropped)
  var items = List<Seen>()
  for number in reverse first + after_page..first + left {
    if visit.sees(number, numbered.at(rows, reader, number)) is some(seen) { items.push(seen) }
  }

  Page { items, next: if after_page > dropped { "{start}-{after_page}" } else { none } }
}

// When this member's view starts, in milliseconds, and the number of its first reading.
fn start_of_view(state: State, visit: Visit) -> (Int, Int) {
  :relative(since) = visit.role else return (0, 0)
  first = state.first_shared_since(visit.reader, since)
  ended = visit.ended_refusal else return (since.ms(), first)
  (max(since, ended.at).ms(), max(first, ended.next_reading))
}

// Returns none if this isn't a cursor. A count from another start would repeat or skip readings,
// and going by the cursor's own start would let a caller search for the times that a band hides.
fn count_in(cursor: Str, start: Int) -> Int? {
  (head, tail) = cursor.cut('-')
  (counted_from, count) = (try head.to_int(), try (try tail).to_int())
  if counted_from != start {
    fail error.conflict("start again from the first page", code: "history_changed")
  }

  count
}
