// Checks the built server on real sockets and files, with long lists of the longest ids.
import exec
import json { Json }
import time
import unix
import web
import ./built { send, sign_in, start }

const most_topics = 200
const most_exceptions = 500
const most_requests = 50

data Title is Json { name: Text, level: Int, topics: List<Text> }
data Exceptions is Json { titles: List<Text>, topics: List<Text> }

fn count_items(api: web.Client, path: Url) -> Int {
  json.parse(api.get(path).body).at("items").items().count()
}

fn longest_slugs(count: Size) -> List<Text> { List.filled_by(count, n => n.zero_pad(64)) }

fn main() {
  var server = start()
  (topics, titles) = (longest_slugs(most_topics), longest_slugs(most_exceptions))
  (_, operator) = sign_in("/login", "operator")
  for topic in topics {
    send(operator, "PUT", "/topics/{topic}", `{"name":"A topic"}`)
  }

  largest_title = json.encode(Title { name: "a".repeat(400), level: 1, topics })
  for title in titles { send(operator, "PUT", "/titles/{title}", largest_title) }

  (id, kit) = sign_in("/join", "kit")
  (_, ann) = sign_in("/join", "ann")
  born = time.date(Clock.now() - 24h * 365 * 7)
  send(kit, "POST", "/readers", json.object().put("name", "Kit").put("born", "{born}").finish())
  send(kit, "PUT", "/readers/{id}/invitation", `{"member":"ann"}`)
  send(ann, "POST", "/readers/{id}/guardians", `{}`)

  send(ann, "PUT", "/readers/{id}/limits", json.object().put("blocked_topics", topics).finish())
  if count_items(kit, "/readers/{id}/shelf") != 0 { panic("a blocked title is on the shelf") }
  for title in titles[..most_requests] {
    note = json.object().put("note", "a".repeat(400)).finish()
    send(kit, "PUT", "/readers/{id}/requests/{title}", note)
  }

  send(kit, "DELETE", "/readers/{id}/requests/{titles[0]}", `{}`)
  _ = kit.request("/readers/{id}/requests/{titles[0]}", web.Request { method: "PUT" })
  send(ann, "PUT", "/readers/{id}/requests/{titles[0]}/decline", `{}`)
  if count_items(ann, "/inbox") != most_requests - 1 { panic("the inbox is wrong") }
  send(ann, "PUT", "/readers/{id}/exceptions", json.encode(Exceptions { titles, topics }))
  if count_items(kit, "/readers/{id}/shelf") != 50 { panic("an exception doesn't hold") }
  send(kit, "POST", "/readers/{id}/readings", json.object().put("title", titles[0]).finish())
  send(kit, "PUT", "/readers/{id}/bookmarks/{titles[0]}", `{"page":4}`)

  // It's all really on the disk.
  _ = exec.stop(server, :kill, 0s)
  server = start()
  if count_items(kit, "/readers/{id}/bookmarks") != 1 { panic("the bookmark is lost") }
  if count_items(ann, "/readers/{id}/history") != 1 { panic("the reading is lost") }
  if count_items(ann, "/readers/{id}/requests") != most_requests { panic("a request is lost") }

  // On Windows, :term is a kill.
  stopped = exec.stop(server, :term, 10s)
  if stopped is not :exited(0) and Process.system() is not :windows {
    panic("the server didn't stop cleanly")
  }
}
