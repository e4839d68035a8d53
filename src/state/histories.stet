// What reading leaves behind: the reader's own history, the shared one, and bookmarks.
part of state

// The number of the first shared reading at or after the start of an invitation, kept or not.
pub fn State.first_shared_since(self, reader: Str, since: Moment) -> Int {
  if @dropped_starts.get((reader, since)) is some(number) { return number }

  var low = numbered.oldest(@shared_readings, reader)
  var high = numbered.next(@shared_readings, reader)
  while low < high {
    middle = low + (high - low) / 2
    if numbered.at(@shared_readings, reader, middle).at < since {
      low = middle + 1
    } else {
      high = middle
    }
  }

  low
}

// Adds to the shared history, which keeps its newest `limit` readings.
pub fn State.share(edit self, reader: Str, take reading: SharedReading, limit: Int) {
  claim every key: (Text, Int) {
    if @shared_readings.row(key) is some(row) {
      identical(some(row), (old @shared_readings).row(key)) or row == old reading
    }
  }

  claim every key: (Text, Moment) {
    @dropped_starts.row(key) == (old @dropped_starts).row(key)
      or key.0 == reader and (old @dropped_starts).row(key) is none
  }

  mark_opened(edit @requests, reader, reading.title, numbered.next(@shared_readings, reader))
  (number, dropped) = numbered.append(edit @shared_readings, reader, reading, limit) else return
  stances = @guardians.all().under(reader).values().flat_map(it => it.relatives.values())
  starts = stances
    .filter_map(stance => if stance is :invited(window) { some(window.from) } else { none })
    .filter(from => from <= dropped.at and not @dropped_starts.has((reader, from)))
  put_for_each(edit @dropped_starts, reader, starts, number)
}

inline fn keep_own_history(before: State, after: State, edit tx: Tx) {
  own_readings = tx.keeps_rule(
    "only the reader adds to their history, and nobody edits it",
    after.readings.all_changes(before.readings, ((reader, number), was, is_now) => {
      if is_now is none {
        return has_left(after, tx, reader)
          or is_pushed_out(after.readings, before.readings, tx, reader, number)
      }

      reader == tx.user_id and was is none and is_now?.owner == reader
    }),
  )
  proved require own_readings

  only_open_titles = tx.keeps_rule(
    "a reading is of a title that may be opened at that moment",
    after.readings.all_changes(before.readings, ((reader, _), _, is_now) => {
      stored = is_now else return true
      own_reading(before, tx, stored) is some(reading)
        and reading.at == tx.now
        and before.titles.get(reading.title) is some(title)
        and before.why_closed(reader, reading.title, title, tx.now) is none
    }),
  )
  proved require only_open_titles
}

// The rules look inside a private row as a handler does, so only if the change is for its owner.
pub fn own_reading(state: State, tx: Tx, stored: Private<Reading>) -> Reading? {
  key = access.visit_to_change(state, tx, stored.owner).private_key() catch _ { return none }
  stored.read(key)
}

inline fn keep_shared_history(before: State, after: State, edit tx: Tx) {
  never_private = tx.keeps_rule(
    "reading is shared only as it happens, and never in private",
    after.shared_readings.all_changes(before.shared_readings, ((reader, number), was, is_now) => {
      reading = is_now else return has_left(after, tx, reader)
        or is_pushed_out(after.shared_readings, before.shared_readings, tx, reader, number)

      reader == tx.user_id and was is none and may_share(before, tx, reader, reading)
    }),
  )
  proved require never_private

  // Otherwise a title that was read in private could be shared later, under that later time. Each
  // history numbers its own rows, since a gap would count the private ones.
  is_copy = tx.keeps_rule(
    "a shared reading is a copy of the one that's being saved",
    after.shared_readings.all_changes(before.shared_readings, ((reader, number), _, is_now) => {
      shared = is_now else return true
      newest = (reader, numbered.next(before.readings, reader))
      number == numbered.next(before.shared_readings, reader)
        and not before.readings.has(newest)
        and after.readings.get(newest) is some(stored)
        and own_reading(before, tx, stored) is some(reading)
        and reading.title == shared.title
        and not reading.is_private
    }),
  )
  proved require is_copy
}

fn may_share(state: State, tx: Tx, reader: Str, reading: SharedReading) -> Bool {
  band = state.band(reader, tx.now) else return false
  reading.at == tx.now
    and not state.is_in_private_time(reader)
    and band.views.has(:titles)
    and (band.views.has(:times) or not reading.shows_time)
}

// Whether the reader is adding a row to this same history, and this is the one that no longer fits.
inline fn is_pushed_out<V: Copy + Owned>(
  rows: numbered.Rows<V>,
  before: numbered.Rows<V>,
  tx: Tx,
  reader: Str,
  number: Int,
) -> Bool {
  added = numbered.next(before, reader)
  reader == tx.user_id
    and number == added - max_readings
    and rows.has((reader, added))
    and not before.has((reader, added))
}

inline fn keep_history_limits(before: State, after: State, edit tx: Tx) {
  // This isn't one of the quotas, which refuse a request. Whatever adds a reading has to make
  // room.
  makes_room = tx.keeps_rule(
    "no history grows past its limit",
    has_room(after.readings, before.readings, tx.user_id)
      and has_room(after.shared_readings, before.shared_readings, tx.user_id),
  )
  proved require makes_room

  starts_stay = tx.keeps_rule(
    "where an invitation's readings start stays put",
    after.dropped_starts.all_changes(before.dropped_starts, ((reader, _), was, _) => {
      reader == tx.user_id and was is none or has_left(after, tx, reader)
    }),
  )
  proved require starts_stay
}

inline fn has_room<V: Copy + Owned>(
  rows: numbered.Rows<V>,
  before: numbered.Rows<V>,
  reader: Str,
) -> Bool {
  rows.count_under(reader) <= max(before.count_under(reader), max_readings)
}

inline fn keep_bookmarks(before: State, after: State, edit tx: Tx) {
  own_bookmarks = tx.keeps_rule(
    "only the reader moves or removes a bookmark",
    after.bookmarks.all_changes(before.bookmarks, ((reader, _), _, is_now) => {
      reader == tx.user_id and (is_now is none or is_now?.owner == reader)
    }),
  )
  proved require own_bookmarks
}
