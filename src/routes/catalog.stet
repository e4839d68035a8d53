// The operator's catalog, which every member may read.
import server/http { Request, Response, Staff }
import server/verbs { Verbs }
import /src/core/titles { Slug, Topic }
import /src/state { database }

pub fn add_routes(edit router: http.Router<Text>) { router.write("PUT /topics/:topic", put_topic) }

// allow(mass-assignment): the operator sets every field
fn put_topic(caller: Staff<Text>, request: Request, topic: Slug, sent: Topic) -> Response {
  database.write(request, caller, (state, _) => {
    state.topics.put(topic, sent)
    http.empty(204)
  })
}
