// Earlier releases didn't mark a request as its title was opened. So the first start looks those
// openings up in the shared history, which has none that were private.
import server/rules
import ./core/history { SharedReading }
import ./state { State, database, mark_opened }

const batch_size = 1_000

// Call this before serving. If it's cut short, the next start does the rest.
pub fn mark_once() {
  if database.state().has_marked_old_openings { return }

  found = find(database.state())
  for batch in found.chunks(batch_size) {
    database.change(rules.no_caller(), (state, tx) => {
      tx.allow_when_full()
      for (reader, number) in batch { mark(edit state, reader, number) }
    })
  }

  database.change(rules.no_caller(), (state, tx) => {
    tx.allow_when_full()
    state.has_marked_old_openings = true
  })
}

// For each request, the key of the first shared reading of its title since it was made.
fn find(state: State) -> List<(Text, Int)> {
  var first = Map<(Text, Text), (Text, Int)>()
  for row in state.shared_readings.all() {
    (key, reading) = (row.key(), row.value())
    if follows_request(state, key.0, reading) {
      _ = first.get_or_insert((key.0, reading.title), key)
    }
  }

  first.values()
}

fn mark(edit state: State, reader: Str, number: Int) {
  reading = state.shared_readings.get((reader, number)) else panic("a listed key has a row")
  if state.has_marked_old_openings or not follows_request(state, reader, reading) {
    panic("nothing else runs before the server starts")
  }

  mark_opened(edit state.requests, reader, reading.title, number)
}

// A reading with the request's own time may have come first, so it doesn't count.
fn follows_request(state: State, reader: Str, reading: SharedReading) -> Bool {
  state.requests.get((reader, reading.title)) is some(asked) and asked.at < reading.at
}
