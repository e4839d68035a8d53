// A reader asks for a closed title. A guardian says yes by approving it, in controls.stet.
import error
import json { Json }
import server/http { Request, Response, SignedIn }
import server/saved_state { Tx }
import server/verbs { Verbs }
import /src/access
import /src/core/requests { Note, TitleRequest }
import /src/core/titles { Slug }
import /src/state { State, database }

// A write takes any text for its title, since `control_ended` comes before any check on that.
pub fn add_routes(edit router: http.Router<Text>) {
  router.write("PUT /readers/:reader/requests/:title", ask)
  router.write("DELETE /readers/:reader/requests/:title", withdraw)
  router.write("PUT /readers/:reader/requests/:title/decline", decline)
}

data Asking is Json { note: Note? = none }

// The body may be left out.
fn ask(
  caller: SignedIn<Text>,
  request: Request,
  reader: Str,
  title: Str,
  body: http.Body,
  sent: http.Later<Asking>,
) -> Response {
  note = if body.bytes.is_empty() { none } else { sent.read().note }
  database.write(request, caller, (state, tx) => {
    save_request(edit state, tx, reader, title, note)
    http.empty(204)
  })
}

fn save_request(edit state: State, tx: Tx, reader: Str, title: Str, note: Note?) {
  visit = access.visit_to_change(state, tx, reader)
  visit.permit_requests()
  visit.permit_reader()
  id = error.found(Slug.of(title))
  found = error.found(state.titles.get(id))
  if state.request(reader, id, tx.now) is not none { return }

  reason = state.why_closed(reader, id, found, tx.now)
    else fail error.conflict("that title is already open", code: "already_open")
  if reason is :band_level | :band_topic {
    fail error.conflict("the age band rules that title out", code: "beyond_band")
  }

  // This keeps the requests that have ended from filling the quota.
  for key in state.requests.keys_in(:under(reader)) {
    if state.request(key.0, key.1, tx.now) is none { state.requests.remove(key) }
  }

  state.requests.put((reader, id), TitleRequest(note, tx.now))
}

fn withdraw(caller: SignedIn<Text>, request: Request, reader: Str, title: Str) -> Response {
  database.write(request, caller, (state, tx) => {
    visit = access.visit_to_change(state, tx, reader)
    visit.permit_requests()
    visit.permit_reader()
    if state.is_declined(reader, title, tx.now) {
      fail error.conflict("a request that's declined can't be withdrawn", code: "declined")
    }

    state.requests.remove((reader, title))
    http.empty(204)
  })
}

fn decline(caller: SignedIn<Text>, request: Request, reader: Str, title: Str) -> Response {
  database.write(request, caller, (state, tx) => {
    visit = access.visit_to_change(state, tx, reader)
    visit.permit_requests()
    visit.permit_guardian()
    id = error.found(Slug.of(title))
    var asked = error.found(state.request(reader, id, tx.now))
    holders = state.households(reader, tx.now).holders(id, state.requested_title(id))
    if not holders.has(tx.user_id) {
      fail error.conflict("your limits don't close that title", code: "not_holding")
    }

    asked.decline(tx.user_id, tx.now)
    state.requests.put((reader, id), asked)
    http.empty(204)
  })
}
