// Requests for titles, their declines, and the mark that says that a title has been opened since.
part of state

// The reader's request for a title, unless it has ended.
pub fn State.request(self, reader: Str, title: Str, now: Moment) -> TitleRequest? {
  claim (result is not none) == (@requests.row((reader, title)) is some(row) and now < row.ends)

  asked = try @requests.get((reader, title))
  if asked.has_ended(now) { none } else { asked }
}

pub fn State.requested_title(self, id: Slug) -> Title {
  @titles.get(id) else panic("nothing is removed from the catalog")
}

pub fn State.is_declined(self, reader: Str, id: Str, now: Moment) -> Bool {
  @request(reader, id, now) is some(asked)
    and Slug.of(id) is some(slug)
    and @titles.get(id) is some(title)
    and asked.status(@households(reader, now), slug, title) is :declined
}

// Records on the reader's request for a title, if there's one, that this shared reading opened it.
pub fn mark_opened(
  edit rows: store.Table<(Text, Text), TitleRequest>,
  reader: Str,
  title: Str,
  number: Int,
) {
  claim every key: (Text, Text) {
    if key.0 == reader
        and key.1 == title
        and (old rows).row(key) is some(was)
        and was.opening is none {
      identical(rows.row(key), some(TitleRequest { ..was, opening: number }))
    } else {
      identical(rows.row(key), (old rows).row(key))
    }
  }

  asked = rows.get((reader, title)) else return
  if asked.opening is none {
    rows.put((reader, title), TitleRequest { ..asked, opening: number })
  }
}

fn drop_declines(edit rows: store.Table<(Text, Text), TitleRequest>, reader: Str, guardian: Str) {
  claim every key: (Text, Text) {
    if key.0 == reader {
      lost_decline(rows.row(key), (old rows).row(key), guardian)
    } else {
      identical(rows.row(key), (old rows).row(key))
    }
  }

  keys = rows.keys_in(:under(reader))
  for done, key in keys {
    invariant every other: (Text, Text) {
      if keys[..done].has(other) {
        lost_decline(rows.row(other), (old rows).row(other), guardian)
      } else {
        identical(rows.row(other), (old rows).row(other))
      }
    }

    var asked = rows.get(key) else panic("a listed key has a row")
    if asked.declined_by.swap_remove(guardian) { rows.put(key, asked) }
  }
}

// Whether a request, if there was one, is as it was but without this guardian's decline.
pub spec fn lost_decline(is_now: TitleRequest?, was: TitleRequest?, guardian: Str) -> Bool {
  earlier = was else return is_now is none
  is_now is some(asked) and asked.drops_decline(earlier, guardian)
}

inline fn keep_requests(before: State, after: State, edit tx: Tx) {
  // Otherwise a guardian could reword a request, or take back the other's no.
  own_part = tx.keeps_rule(
    "only the reader makes or ends a request, and a guardian declines it",
    after.requests.all_changes(before.requests, ((reader, id), was, is_now) => {
      asked = is_now else return reader == tx.user_id
      if adds_opening(was, is_now) { return true }  // `keep_openings` says when it may.
      if reader == tx.user_id {
        return before.request(reader, id, tx.now) is none and asked.is_made_at(tx.now)
      }

      earlier = was else return false
      if has_stepped_down(before, after, tx, reader) {
        return asked.drops_decline(earlier, tx.user_id)
      }

      before.guardians.has((reader, tx.user_id)) and asked.adds_decline(earlier, tx.user_id, tx.now)
    }),
  )
  proved require own_part

  declined_stays = tx.keeps_rule(
    "a request that's declined isn't withdrawn",
    after.requests.all_changes(before.requests, ((reader, id), _, is_now) => {
      is_now is not none
        or has_left(after, tx, reader)
        or not before.is_declined(reader, id, tx.now)
    }),
  )
  proved require declined_stays

  declines_go = tx.keeps_rule(
    "a guardian who leaves takes their declines along",
    after.guardians.all_changes(before.guardians, ((reader, guardian), _, is_now) => {
      is_now is not none or has_left(after, tx, reader) or has_no_declines(after, reader, guardian)
    }),
  )
  proved require declines_go

  opens_nothing = tx.keeps_rule(
    "asking, declining and withdrawing don't change what may be opened",
    opens_the_same(before, after)
      or after.requests.all_changes(before.requests, ((reader, _), _, _) => {
        has_left(after, tx, reader) or has_stepped_down(before, after, tx, reader)
      }),
  )
  proved require opens_nothing
}

inline fn keep_openings(before: State, after: State, edit tx: Tx) {
  // A reading is later if it's being saved now. Times are compared only for an earlier release's.
  truly_opened = tx.keeps_rule(
    "only a later, shared reading of its title marks a request",
    after.requests.all_changes(before.requests, ((reader, id), was, is_now) => {
      asked = is_now else return true
      number = asked.opening else return true
      was?.opening == number
        or after.shared_readings.get((reader, number)) is some(reading)
          and reading.title == id
          and (not before.shared_readings.has((reader, number))
            or not before.has_marked_old_openings and asked.at < reading.at)
    }),
  )
  proved require truly_opened

  none_missed = tx.keeps_rule(
    "a shared reading marks the request for its title",
    after.shared_readings.all_changes(before.shared_readings, ((reader, _), _, is_now) => {
      reading = is_now else return true
      asked = after.requests.get((reader, reading.title)) else return true
      asked.opening is not none
    }),
  )
  proved require none_missed

  // A request's status, its place and its end follow from the rest of its row and these tables.
  only_marks = opens_the_same(before, after)
    and after.requests.all_changes(before.requests, (_, was, is_now) => adds_opening(was, is_now))
  leaves_requests = tx.keeps_rule(
    "opening a title changes nothing else about a request",
    only_marks or after.readings.all_changes(before.readings, (_, _, is_now) => is_now is none),
  )
  proved require leaves_requests
}

fn adds_opening(was: TitleRequest?, is_now: TitleRequest?) -> Bool {
  was is some(earlier) and is_now is some(asked) and asked.adds_opening(earlier)
}

// These are all that `State.why_closed` reads.
inline fn opens_the_same(before: State, after: State) -> Bool {
  after.policy == before.policy
    and is_unchanged(after.titles, before.titles)
    and is_unchanged(after.accounts, before.accounts)
    and is_unchanged(after.guardians, before.guardians)
}

fn has_no_declines(state: State, reader: Str, guardian: Str) -> Bool {
  claim result == every id: Text {
    if state.requests.row((reader, id)) is some(asked) { not asked.declined_by.has(guardian) }
  }

  keys = state.requests.keys_in(:under(reader))
  not keys.any(key => state.requests.get(key) is some(asked) and asked.declined_by.has(guardian))
}

// Whether a change is for a guardian of this reader, who no longer is one.
fn has_stepped_down(before: State, after: State, tx: Tx, reader: Str) -> Bool {
  before.guardians.has((reader, tx.user_id)) and not after.guardians.has((reader, tx.user_id))
}
