// The reader turns private time on or off. Nobody else is told whether it's on.
import error
import json { Json }
import server/http { Request, Response, SignedIn }
import server/verbs { Verbs }
import /src/access
import /src/core/bands { has_view }
import /src/settled
import /src/state { State, database }
import /src/urgent

pub fn add_routes(edit router: http.Router<Text>) {
  router.write("PUT /readers/:reader/private-time", set_private_time)
  router.read("GET /readers/:reader/private-time", show_private_time)
}

pub data PrivateTime is Json { is_on: Bool }

// Only the reader ends private time. It stays on even if the operator stops allowing it, since the
// reader would otherwise go on reading in the belief that it's private.
fn set_private_time(
  caller: SignedIn<Text>,
  request: Request,
  reader: Str,
  sent: PrivateTime,
) -> Response {
  urgent.write(request, caller, (state, tx) => {
    visit = access.visit_to_change(state, tx, reader)
    visit.permit_reader()
    tx.allow_when_full()
    if not sent.is_on {
      state.end_private_time(reader)
    } else if not state.is_in_private_time(reader) {
      if has_view(visit.band, :all_reading) {
        fail error.forbidden("this age band has no private time", code: "too_young")
      }

      state.start_private_time(reader, tx.now)
    }

    http.empty(204)
  })
}

fn show_private_time(caller: SignedIn<Text>, request: Request, reader: Str) -> PrivateTime {
  now = settled.now()
  database.read(request, state => private_time_reply(state, caller, reader, now))
}

pub fn private_time_reply(
  state: State,
  caller: SignedIn<Text>,
  reader: Str,
  now: Moment,
) -> PrivateTime {
  access.visit(state, caller, reader, now).permit_reader()
  PrivateTime { is_on: state.is_in_private_time(reader) }
}
