// The stored data. state_rules.stet has the rules that every change to it has to pass.
part state_rules, state/accounts, state/guardians, state/private_time, state/relatives

import time { Date }
import server/private_rows { Private }
import server/saved_state { Tx }
import server/store
import ./access
import ./core/ages
import ./core/bands { Account, Band, MovedReaders, Plan, Policy, has_view }
import ./core/choices { Choices, ClosedReason, Exceptions }
import ./core/history { Reading, SharedReading }
import ./core/holds { Households }
import ./core/read_along { EndedRefusal, Stance }
import ./core/requests { TitleRequest }
import ./core/titles { PageNumber, Slug, Title, Topic }
import ./numbered { max_readings }

pub const operator_role = 1
pub const max_guardians = 2

// An invitation to be a guardian, under the reader's id.
pub data Invitation { invitee: Text }
pub data InvitationIndexes { invitee: store.Index<Text> }

pub InvitationIndexes is store.Indexes<Text, Invitation> {
  fn add_keys(edit self, _reader: Text, invitation: Invitation) { @invitee.add(invitation.invitee) }
}

// A guardian, under the reader's id and their own. The row gives no access after the handover.
pub data Guardian {
  since: Moment,
  choices: Choices = Choices {},
  relatives: Map<Text, Stance> = Map(),
}

// Finds the rows that name a member, as the guardian or as a relative.
pub data GuardianIndexes { named: store.Index<Text> }

pub GuardianIndexes is store.Indexes<(Text, Text), Guardian> {
  fn add_keys(edit self, key: (Text, Text), guardian: Guardian) {
    claim @named.has(key.1)

    @named.add(key.1)
    for relative, _ in guardian.relatives { @named.add(relative) }
  }
}

pub data Bookmark { page: PageNumber, at: Moment }

pub type State {
  pub policy: Policy = Policy {},
  pub topics: store.Table<Text, Topic> = store.Table(),
  pub titles: store.Table<Text, Title> = store.Table(),

  // Under the id of the reader's own login.
  pub accounts: store.Table<Text, Account> = store.Table(),
  pub invitations: store.Table<Text, Invitation, store.InMemory, InvitationIndexes> = store.Table(),
  pub guardians: store.Table<(Text, Text), Guardian, store.InMemory, GuardianIndexes> =
    store.Table(),

  // Under the reader's id and the relative's, so that it outlasts the guardian who refused them.
  pub ended_refusals: store.Table<(Text, Text), EndedRefusal> = store.Table(),

  // These three are for state/private_time.stet. This has when each reader turned it on for
  // themselves.
  pub private_time: store.Table<Text, Moment> = store.Table(),

  // Those for whom a change of bands turned it on, under the number of the plan that it replaced.
  pub moved_readers: store.Table<Int, MovedReaders> = store.Table(),

  // The number of the plan that was in force when each of those last turned it off.
  pub private_time_ends: store.Table<Text, Int> = store.Table(),

  // Each history numbers a reader's rows by itself, so no gap in a cursor counts the private ones.
  pub readings: store.Table<(Text, Int), Private<Reading>> = store.Table(),
  pub shared_readings: store.Table<(Text, Int), SharedReading> = store.Table(),

  // The number of the first shared reading since an invitation began, once that reading has been
  // dropped, since a relative's cursor counts from it. Under the reader's id and when it began.
  pub dropped_starts: store.Table<(Text, Moment), Int> = store.Table(),

  // Under the reader's id and the title's.
  pub bookmarks: store.Table<(Text, Text), Private<Bookmark>> = store.Table(),

  // The same. A request that has ended stays here until its reader makes another.
  pub requests: store.Table<(Text, Text), TitleRequest> = store.Table(),

  // Whether old_openings.stet has done its work.
  pub has_marked_old_openings: Bool = false,
}

pub State is store.Tables

pub const database = saved_state.Database<State>.new()

// The reader's request for a title, unless it has ended.
pub fn State.request(self, reader: Str, title: Str, now: Moment) -> TitleRequest? {
  claim (result is not none) == (@requests.row((reader, title)) is some(row) and now < row.ends)

  asked = try @requests.get((reader, title))
  if asked.has_ended(now) { none } else { asked }
}

pub fn State.is_declined(self, reader: Str, id: Str, now: Moment) -> Bool {
  @request(reader, id, now) is some(asked)
    and Slug.of(id) is some(slug)
    and @titles.get(id) is some(title)
    and asked.status(@households(reader, now), slug, title) is :declined
}

// The number of the first shared reading at or after the start of an invitation, kept or not.
pub fn State.first_shared_since(self, reader: Str, since: Moment) -> Int {
  if @dropped_starts.get((reader, since)) is some(number) { return number }

  var low = numbered.oldest(@shared_readings, reader)
  var high = numbered.next(@shared_readings, reader)
  while low < high {
    middle = low + (high - low) / 2
    if numbered.at(@shared_readings, reader, middle).at < since {
      low = middle + 1
    } else {
      high = middle
    }
  }

  low
}

// Records on the reader's request for a title, if there's one, that this shared reading opened it.
pub fn mark_opened(
  edit rows: store.Table<(Text, Text), TitleRequest>,
  reader: Str,
  title: Str,
  number: Int,
) {
  claim every key: (Text, Text) {
    if key.0 == reader
        and key.1 == title
        and (old rows).row(key) is some(was)
        and was.opening is none {
      identical(rows.row(key), some(TitleRequest { ..was, opening: number }))
    } else {
      identical(rows.row(key), (old rows).row(key))
    }
  }

  asked = rows.get((reader, title)) else return
  if asked.opening is none {
    rows.put((reader, title), TitleRequest { ..asked, opening: number })
  }
}

// Adds to the shared history, which keeps its newest `limit` readings.
pub fn State.share(edit self, reader: Str, take reading: SharedReading, limit: Int) {
  claim every key: (Text, Int) {
    if @shared_readings.row(key) is some(row) {
      identical(some(row), (old @shared_readings).row(key)) or row == old reading
    }
  }

  claim every key: (Text, Moment) {
    @dropped_starts.row(key) == (old @dropped_starts).row(key)
      or key.0 == reader and (old @dropped_starts).row(key) is none
  }

  mark_opened(edit @requests, reader, reading.title, numbered.next(@shared_readings, reader))
  (number, dropped) = numbered.append(edit @shared_readings, reader, reading, limit) else return
  stances = @guardians.all().under(reader).values().flat_map(it => it.relatives.values())
  starts = stances
    .filter_map(stance => if stance is :invited(window) { some(window.from) } else { none })
    .filter(from => from <= dropped.at and not @dropped_starts.has((reader, from)))
  put_for_each(edit @dropped_starts, reader, starts, number)
}

fn drop_declines(edit rows: store.Table<(Text, Text), TitleRequest>, reader: Str, guardian: Str) {
  claim every key: (Text, Text) {
    if key.0 == reader {
      lost_decline(rows.row(key), (old rows).row(key), guardian)
    } else {
      identical(rows.row(key), (old rows).row(key))
    }
  }

  keys = rows.keys_in(:under(reader))
  for done, key in keys {
    invariant every other: (Text, Text) {
      if keys[..done].has(other) {
        lost_decline(rows.row(other), (old rows).row(other), guardian)
      } else {
        identical(rows.row(other), (old rows).row(other))
      }
    }

    var asked = rows.get(key) else panic("a listed key has a row")
    if asked.declined_by.swap_remove(guardian) { rows.put(key, asked) }
  }
}

// Whether a request, if there was one, is as it was but without this guardian's decline.
pub spec fn lost_decline(is_now: TitleRequest?, was: TitleRequest?, guardian: Str) -> Bool {
  earlier = was else return is_now is none
  is_now is some(asked) and asked.drops_decline(earlier, guardian)
}

fn put_for_each<K: store.SavedKey, V: Equal + Copy + Owned>(
  edit rows: store.Table<(Text, K), V>,
  reader: Str,
  keys: [K],
  row: V,
) {
  claim every key: (Text, K) {
    identical(
      rows.row(key),
      if key.0 == reader and keys.has(key.1) { some(row) } else { (old rows).row(key) },
    )
  }

  for key in keys { rows.put((reader, key), row) }
}
