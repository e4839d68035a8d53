// Writes that protect a child, and so call `allow_when_full` to use the library's small reserve.
import server/config
import server/http { Request, Response, SignedIn }
import server/saved_state
import ./state { State, database }

// Like `database.write`, but while memory is short it saves no new idempotency key. Otherwise
// strangers could use up the reserve by sending these writes under a few thousand keys.
pub fn write(
  request: Request,
  caller: SignedIn<Text>,
  change: saved_state.Edit<State, Response>,
) -> Response {
  if config.has_memory_for_growth() { return database.write(request, caller, change) }

  // This only looks the key up.
  first = database.write(request, caller, (_, tx) => {
    tx.rollback()
    http.empty(204)
  })

  if first.is_repeat { first } else { database.change(caller, change) }
}
