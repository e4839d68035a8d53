// The operator's catalog, which every member may read.
import error
import json { Json }
import server/http { Request, Response, SignedIn, Staff }
import server/verbs { Verbs }
import /src/core/titles { Level, Slug, Title, Topic, Topics }
import /src/state { State, database }
import ./paging { Page, Wanted, page_of }

pub fn add_routes(edit router: http.Router<Text>) {
  // allow(mass-assignment): the operator sets every field
  router.write("PUT /topics/:topic", put_topic)
  router.read("GET /topics", list_topics)

  // allow(mass-assignment): the operator sets every field
  router.write("PUT /titles/:title", put_title)
  router.read("GET /titles", list_titles)
}

// A misspelled topic would match nothing, and so let through what it was meant to keep out.
pub fn check_topics(state: State, topics: [Slug]) {
  error.check(
    topics.all(topic => state.topics.has(topic)),
    "every topic has to be in the catalog",
    code: "unknown_topic",
  )
}

fn put_topic(caller: Staff<Text>, request: Request, topic: Slug, sent: Topic) -> Response {
  database.write(request, caller, (state, _) => {
    state.topics.put(topic, sent)
    http.empty(204)
  })
}

pub data TopicView is Json { id: Text, name: Text }

fn list_topics(_: SignedIn<Text>, request: Request, wanted: Wanted) -> Page<TopicView> {
  database.read(request, state => topics_reply(state, wanted))
}

pub fn topics_reply(state: State, wanted: Wanted) -> Page<TopicView> {
  rows = state.topics.all()
  page_of(rows.page(wanted.from, wanted.limit, (id, topic) => TopicView { id, name: topic.name }))
}

fn put_title(caller: Staff<Text>, request: Request, title: Slug, sent: Title) -> Response {
  database.write(request, caller, (state, _) => {
    check_topics(state, sent.topics)
    state.titles.put(title, sent)
    http.empty(204)
  })
}

pub data TitleView is Json { id: Slug, name: Text, level: Level, topics: Topics }

pub fn title_view(id: Slug, title: Title) -> TitleView {
  TitleView { id, name: title.name, level: title.level, topics: title.topics }
}

fn list_titles(_: SignedIn<Text>, request: Request, wanted: Wanted) -> Page<TitleView> {
  database.read(request, state => titles_reply(state, wanted))
}

pub fn titles_reply(state: State, wanted: Wanted) -> Page<TitleView> {
  page_of(state.titles.all().page(wanted.from, wanted.limit, (id, title) => title_view(id, title)))
}
