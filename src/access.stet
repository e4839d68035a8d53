// Who may do what with a reader's account. Handlers reach an account only through these functions.
// Everything is worked out from the date on each request, so no job has to run for access to end.
import error
import json { Json }
import time
import server/http { SignedIn }
import ./core/bands { Band }
import ./state { Account, State }

pub type Role = reader
pub Role is Json

// A member's standing in one account, at one moment. `band` is none after the handover.
pub check Visit {
  pub readonly reader: Text,
  pub readonly account: Account,
  pub readonly band: Band?,
  pub readonly role: Role,
}

// Returns none if the member has no part in this account.
fn find_visit(state: State, member: Str, reader: Str, now: Moment) -> Visit? {
  account = try state.accounts.get(reader)
  band = state.policy.band(account.born, time.date(now))
  if member == reader { return Visit { reader, account, band, role: :reader } }
  none
}

// Anyone who has no part in the account gets 404, as if it didn't exist.
pub fn visit(state: State, caller: SignedIn<Text>, reader: Str, now: Moment) -> Visit {
  error.found(find_visit(state, caller.id, reader, now))
}
