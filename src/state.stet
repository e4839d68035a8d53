// The stored data. Each part has one subject's lookups, edits and rules, and state/rules.stet runs
// those rules on every change.
part state/accounts
part state/guardians
part state/histories
part state/private_time
part state/relatives
part state/requests
part state/rules

import time { Date }
import server/private_rows { Private }
import server/saved_state { Tx }
import server/store
import ./access
import ./core/ages
import ./core/bands { Account, Band, MovedReaders, Plan, Policy, has_view }
import ./core/choices { Choices, ClosedReason, Exceptions }
import ./core/history { Reading, SharedReading }
import ./core/holds { Households }
import ./core/read_along { EndedRefusal, Stance }
import ./core/requests { TitleRequest }
import ./core/titles { PageNumber, Slug, Title, Topic }
import ./numbered { max_readings }

pub const operator_role = 1
pub const max_guardians = 2

// An invitation to be a guardian, under the reader's id.
pub data Invitation { invitee: Text }
pub data InvitationIndexes { invitee: store.Index<Text> }

pub InvitationIndexes is store.Indexes<Text, Invitation> {
  fn add_keys(edit self, _reader: Text, invitation: Invitation) { @invitee.add(invitation.invitee) }
}

// A guardian, under the reader's id and their own. The row gives no access after the handover.
pub data Guardian {
  since: Moment,
  choices: Choices = Choices {},
  relatives: Map<Text, Stance> = Map(),
}

// Finds the rows that name a member, as the guardian or as a relative.
pub data GuardianIndexes { named: store.Index<Text> }

pub GuardianIndexes is store.Indexes<(Text, Text), Guardian> {
  fn add_keys(edit self, key: (Text, Text), guardian: Guardian) {
    claim @named.has(key.1)

    @named.add(key.1)
    for relative, _ in guardian.relatives { @named.add(relative) }
  }
}

pub data Bookmark { page: PageNumber, at: Moment }

pub type State {
  pub policy: Policy = Policy {},
  pub topics: store.Table<Text, Topic> = store.Table(),
  pub titles: store.Table<Text, Title> = store.Table(),

  // Under the id of the reader's own login.
  pub accounts: store.Table<Text, Account> = store.Table(),
  pub invitations: store.Table<Text, Invitation, store.InMemory, InvitationIndexes> = store.Table(),
  pub guardians: store.Table<(Text, Text), Guardian, store.InMemory, GuardianIndexes> =
    store.Table(),

  // Under the reader's id and the relative's, so that it outlasts the guardian who refused them.
  pub ended_refusals: store.Table<(Text, Text), EndedRefusal> = store.Table(),

  // These three are for state/private_time.stet. This has when each reader turned it on for
  // themselves.
  pub private_time: store.Table<Text, Moment> = store.Table(),

  // Those for whom a change of bands turned it on, under the number of the plan that it replaced.
  pub moved_readers: store.Table<Int, MovedReaders> = store.Table(),

  // The number of the plan that was in force when each of those last turned it off.
  pub private_time_ends: store.Table<Text, Int> = store.Table(),

  // Each history numbers a reader's rows by itself, so no gap in a cursor counts the private ones.
  pub readings: store.Table<(Text, Int), Private<Reading>> = store.Table(),
  pub shared_readings: store.Table<(Text, Int), SharedReading> = store.Table(),

  // The number of the first shared reading since an invitation began, once that reading has been
  // dropped, since a relative's cursor counts from it. Under the reader's id and when it began.
  pub dropped_starts: store.Table<(Text, Moment), Int> = store.Table(),

  // Under the reader's id and the title's.
  pub bookmarks: store.Table<(Text, Text), Private<Bookmark>> = store.Table(),

  // The same. A request that has ended stays here until its reader makes another.
  pub requests: store.Table<(Text, Text), TitleRequest> = store.Table(),

  // Whether old_openings.stet has done its work.
  pub has_marked_old_openings: Bool = false,
}

pub State is store.Tables

pub const database = saved_state.Database<State>.new()

fn put_for_each<K: store.SavedKey, V: Equal + Copy + Owned>(
  edit rows: store.Table<(Text, K), V>,
  reader: Str,
  keys: [K],
  row: V,
) {
  claim every key: (Text, K) {
    identical(
      rows.row(key),
      if key.0 == reader and keys.has(key.1) { some(row) } else { (old rows).row(key) },
    )
  }

  for key in keys { rows.put((reader, key), row) }
}
