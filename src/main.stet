// A children's reading service. core/ has the decisions, as functions on plain values, state.stet
// and state/ have the stored data and its rules, and routes/ has the HTTP API. privacy.stet has the
// proofs about what replies give away. NOTES.md lists what must always hold.

import cores
import settings
import system
import server/auth
import server/config
import server/http
import server/members
import server/private_rows
import server/saved_state
import ./access
import ./old_openings
import ./operator
import ./privacy
import ./routes/bookmarks
import ./routes/catalog
import ./routes/controls
import ./routes/guardians
import ./routes/inbox
import ./routes/leaving
import ./routes/logins
import ./routes/plan
import ./routes/private_time
import ./routes/readers
import ./routes/reading
import ./routes/relatives
import ./routes/request_list
import ./routes/requests
import ./routes/shared_history
import ./routes/shelf
import ./settled { BandSaves }
import ./state { database, operator_role }

// A private row can only be read for its owner, whichever route tries. That takes this claim and
// those in access.stet, and trusts sign-in.
claim never uses private_rows.read_as except [access.Visit.private_key]

fn add_routes(edit router: http.Router<Text>) {
  logins.add_routes(edit router)
  catalog.add_routes(edit router)
  plan.add_routes(edit router)
  readers.add_routes(edit router)
  guardians.add_routes(edit router)
  controls.add_routes(edit router)
  shelf.add_routes(edit router)
  requests.add_routes(edit router)
  request_list.add_routes(edit router)
  inbox.add_routes(edit router)
  reading.add_routes(edit router)
  shared_history.add_routes(edit router)
  private_time.add_routes(edit router)
  bookmarks.add_routes(edit router)
  relatives.add_routes(edit router)
  leaving.add_routes(edit router)
  router.health("/healthz", () => true)
}

fn sign_in(request: http.SignInRequest) -> auth.SignIn<Text> {
  members.identify_caller(request, database.members())
}

// HOSTS lists the names that the server answers to, and DATA is the folder for its data.
pub fn main() {
  system.private_file_modes()  // so that this machine's other users can't read what it saves
  host = settings.host("HOST") else "127.0.0.1"
  port = settings.port("PORT") else 8080
  http_config = http.Config { max_body: 65_536, staff_role: operator_role }
  store_options = saved_state.Options { members: logins.options }

  // Check the settings first, since opening the data may upgrade it, and that can't be undone.
  http_config.validate(host)
  with saved_state.Store = database.open(store_options), BandSaves = settled.Saves() {
    old_openings.mark_once()
    operator.appoint()
    cores.each(config.core_count(port), _ => {
      http.serve(
        host,
        port,
        http_config,
        sign_in,
        http.coded_errors,
        add_routes,
        store: database.upkeep(),
      )
    })
  }
}
