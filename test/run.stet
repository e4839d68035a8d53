// Checks the built server on real sockets and files, with long lists of the longest ids.
import exec
import json { Json }
import unix
import web
import ./built { new_reader, send, sign_in, start }

const most_topics = 200
const most_exceptions = 500
const most_requests = 50

data Title is Json { name: Text, level: Int, topics: List<Text> }
data Exceptions is Json { titles: List<Text>, topics: List<Text> }

fn count_items(api: web.Client, path: Url) -> Int {
  json.parse(api.get(path).body).at("items").items().count()
}

fn longest_slugs(count: Size) -> List<Text> { List.filled_by(count, n => n.zero_pad(64)) }

fn main() {
  var server = start()
  (topics, titles) = (longest_slugs(most_topics), longest_slugs(most_exceptions))
  (_, operator) = sign_in("/login", "operator")
  for topic in topics {
    send(operator, "PUT", "/topics/{topic}", `{"name":"A topic"}`)
  }

  largest_title = json.encode(Title { name: "a".repeat(400), level: 1, topics })
  for title in titles { send(operator, "PUT", "/titles/{title}", largest_title) }

  kit = new_reader("kit", 7)
  ann = kit.new_guardian(kit.api, "ann")

  send(ann, "PUT", "/readers/{kit.id}/limits", json.object().put("blocked_topics", topics).finish())
  if count_items(kit.api, "/readers/{kit.id}/shelf") != 0 {
    panic("a blocked title is on the shelf")
  }

  for title in titles[..most_requests] {
    note = json.object().put("note", "a".repeat(400)).finish()
    send(kit.api, "PUT", "/readers/{kit.id}/requests/{title}", note)
  }

  send(kit.api, "DELETE", "/readers/{kit.id}/requests/{titles[0]}", `{}`)
  _ = kit.api.request("/readers/{kit.id}/requests/{titles[0]}", web.Request { method: "PUT" })
  send(ann, "PUT", "/readers/{kit.id}/requests/{titles[0]}/decline", `{}`)
  if count_items(ann, "/inbox") != most_requests - 1 { panic("the inbox is wrong") }
  send(ann, "PUT", "/readers/{kit.id}/exceptions", json.encode(Exceptions { titles, topics }))
  if count_items(kit.api, "/readers/{kit.id}/shelf") != 50 { panic("an exception doesn't hold") }
  send(
    kit.api,
    "POST",
    "/readers/{kit.id}/readings",
    json.object().put("title", titles[0]).finish(),
  )
  send(kit.api, "PUT", "/readers/{kit.id}/bookmarks/{titles[0]}", `{"page":4}`)

  // It's all really on the disk.
  _ = exec.stop(server, :kill, 0s)
  server = start()
  if count_items(kit.api, "/readers/{kit.id}/bookmarks") != 1 { panic("the bookmark is lost") }
  if count_items(ann, "/readers/{kit.id}/history") != 1 { panic("the reading is lost") }
  if count_items(ann, "/readers/{kit.id}/requests") != most_requests { panic("a request is lost") }

  // On Windows, :term is a kill.
  stopped = exec.stop(server, :term, 10s)
  if stopped is not :exited(0) and Process.system() is not :windows {
    panic("the server didn't stop cleanly")
  }
}
