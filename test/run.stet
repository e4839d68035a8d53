// Checks the built server on real sockets and files, with long lists of the longest ids. It's
// run in an empty folder, with the program's path in PROGRAM, a free port in PORT, and its address
// in URL.
import exec
import json { Json }
import settings
import time
import unix
import web

const password = "a long password"
const most_topics = 200
const most_exceptions = 500

data Login is Json { name: Text, password: Text }
data Session is Json { id: Text, token: Text }
data Title is Json { name: Text, level: Int, topics: List<Text> }
data Exceptions is Json { titles: List<Text>, topics: List<Text> }

// Starts the server, and waits until it says that it's ready.
fn start() -> exec.Child {
  program = settings.program("PROGRAM") else panic("PROGRAM isn't set")
  options = exec.Start {
    output: :pipe,
    error: :inherit,
    overrides: exec.any_environment(),
    env: [
      exec.Variable { name: "OPERATOR_NAME", value: "operator" },
      exec.Variable { name: "OPERATOR_PASSWORD", value: password },
    ],
  }

  :started(server) = exec.start(program, options) else panic("the server didn't start")
  if Exec.stream(server, :output)?.next() is none { panic("the server didn't start") }
  server
}

// Returns the member's id, and a client that's signed in as them.
fn sign_in(route: Url, name: Str) -> (Text, web.Client) {
  url = settings.url("URL") else panic("URL isn't set")
  var api = web.Client { site: web.site(url) }
  session = api.post_json<Session>(route, json.encode(Login { name, password }))
  api.auth = web.bearer_from_secret(copy session.token, url)
  (session.id, api)
}

// Fails unless the reply is a 2xx.
fn send(api: web.Client, method: Str, path: Url, body: json.Whole) {
  _ = api.request(path, web.Request { method, body: :json(body) })
}

fn count_items(api: web.Client, path: Url) -> Int {
  json.parse(api.get(path).body).at("items").items().count()
}

fn longest_slugs(count: Size) -> List<Text> { List.filled_by(count, n => n.zero_pad(64)) }

fn main() {
  var server = start()
  (topics, titles) = (longest_slugs(most_topics), longest_slugs(most_exceptions))
  (_, operator) = sign_in("/login", "operator")
  for topic in topics {
    send(operator, "PUT", "/topics/{topic}", `{"name":"A topic"}`)
  }

  largest_title = json.encode(Title { name: "a".repeat(400), level: 1, topics })
  for title in titles { send(operator, "PUT", "/titles/{title}", largest_title) }

  (id, kit) = sign_in("/join", "kit")
  (_, ann) = sign_in("/join", "ann")
  born = time.date(Clock.now() - 24h * 365 * 7)
  send(kit, "POST", "/readers", json.object().put("name", "Kit").put("born", "{born}").finish())
  send(kit, "PUT", "/readers/{id}/invitation", `{"member":"ann"}`)
  send(ann, "POST", "/readers/{id}/guardians", `{}`)

  send(ann, "PUT", "/readers/{id}/limits", json.object().put("blocked_topics", topics).finish())
  if count_items(kit, "/readers/{id}/shelf") != 0 { panic("a blocked title is on the shelf") }
  send(ann, "PUT", "/readers/{id}/exceptions", json.encode(Exceptions { titles, topics }))
  if count_items(kit, "/readers/{id}/shelf") != 50 { panic("an exception doesn't hold") }
  send(kit, "POST", "/readers/{id}/readings", json.object().put("title", titles[0]).finish())
  send(kit, "PUT", "/readers/{id}/bookmarks/{titles[0]}", `{"page":4}`)

  // It's all really on the disk.
  _ = exec.stop(server, :kill, 0s)
  server = start()
  if count_items(kit, "/readers/{id}/bookmarks") != 1 { panic("the bookmark is lost") }
  if count_items(ann, "/readers/{id}/history") != 1 { panic("the reading is lost") }

  // On Windows, :term is a kill.
  stopped = exec.stop(server, :term, 10s)
  if stopped is not :exited(0) and Process.system() is not :windows {
    panic("the server didn't stop cleanly")
  }
}
