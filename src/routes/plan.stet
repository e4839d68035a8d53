// The operator's age bands and handover age, which every member may read.
import server/http { Request, Response, SignedIn, Staff }
import server/verbs { Verbs }
import /src/core/bands { Plan }
import /src/settled
import /src/state { database }
import ./catalog

pub fn add_routes(edit router: http.Router<Text>) {
  // allow(mass-assignment): the operator sets every field
  router.write("PUT /bands", put_plan)
  router.read("GET /bands", show_plan)
  router.background(settled.settle_abandoned)
}

fn put_plan(caller: Staff<Text>, request: Request, plan: Plan) -> Response {
  settled.save_bands(() => database.write(request, caller, (state, tx) => {
    for band in plan.bands { catalog.check_topics(state, band.blocked_topics) }
    state.replace_plan(plan, tx.now)
    http.empty(204)
  }))
}

fn show_plan(_: SignedIn<Text>) -> Plan { database.state().policy.plan }
