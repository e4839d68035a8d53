// Fills two readers' histories on the built server, and reads on. It's too slow for the gate, so
// after `stet build`, run:
//
//     export DATA=$(mktemp -d) PROGRAM=tmp/main PORT=8099 URL=http://127.0.0.1:8099
//     stet run slow/full_history.stet 2>&1 | tail
import client
import exec
import json { Json }
import tasks
import time
import web
import /test/built { send, sign_in, start }

const most_readings = 200_000

data Item is Json { title: Text }
data Page is Json { items: List<Item>, next: Text? }

data Reader { api: web.Client, id: Text }

// An eleven-year-old, whose guardian is Ann.
fn new_reader(name: Str, ann: web.Client) -> Reader {
  (id, api) = sign_in("/join", name)
  born = time.date(Clock.now() - 24h * (365 * 11 + 100))
  send(api, "POST", "/readers", json.object().put("name", name).put("born", "{born}").finish())
  send(api, "PUT", "/readers/{id}/invitation", `{"member":"ann"}`)
  send(ann, "POST", "/readers/{id}/guardians", `{}`)
  Reader { api, id }
}

// The reader asks for each title, and Ann approves it.
fn Reader.ask_for_all(self, ann: web.Client) {
  send(ann, "PUT", "/readers/{@id}/limits", `{"max_level":0}`)
  for title in ["a", "b", "c"] {
    send(@api, "PUT", "/readers/{@id}/requests/{title}", `{}`)
    send(ann, "PUT", "/readers/{@id}/approvals/{title}", `{}`)
  }
}

fn Reader.open(self, title: Str, times: Size = 1) {
  _ = tasks.map_index(times, max_tasks: 64, _ => {
    send(@api, "POST", "/readers/{@id}/readings", json.object().put("title", title).finish())
  })
}

fn Reader.page(self, viewer: web.Client, list: Str, from: Str) -> Page {
  json.decode<Page>(viewer.get("/readers/{@id}/{list}?limit=200&from={from}").body)
}

// Panics unless the pages of one of the reader's lists, from this cursor on, have just these
// titles.
fn Reader.check(self, viewer: web.Client, list: Str, expected: [Text], cursor: Str = "") {
  var titles = List<Text>(), from = Text(cursor)
  loop {
    page = @page(viewer, list, from)
    titles += page.items.map(item => item.title)
    from = page.next else break
  }

  if titles != expected {
    panic("{list} has {titles.size} titles, and not the right ones")
  }
}

// Panics unless Ann's list of the reader's requests has these values of `was_opened`.
fn Reader.check_opened(self, ann: web.Client, expected: [Bool]) {
  list = json.parse(ann.get("/readers/{@id}/requests").body)
  if list.at("items").items().map(item => item.at("was_opened").bool()) != expected {
    panic("was_opened is wrong")
  }
}

fn main() {
  var server = start()
  with Http = client.new_pool() {
    (_, operator) = sign_in("/login", "operator")
    for title in ["a", "b", "c"] {
      send(operator, "PUT", "/titles/{title}", `{"name":"A title","level":1,"topics":[]}`)
    }

    (_, ann) = sign_in("/join", "ann")
    (kit, lou) = (new_reader("kit", ann), new_reader("lou", ann))
    send(kit.api, "PUT", "/readers/{kit.id}/bookmarks/a", `{"page":4}`)
    (_, gran) = sign_in("/join", "gran")
    send(ann, "PUT", "/readers/{kit.id}/relatives/gran", `{"days":1}`)
    kit.ask_for_all(ann)
    lou.ask_for_all(ann)
    kit.open("a")
    kit.open("b", most_readings - 1)
    own_cursor = kit.page(kit.api, "readings", "").next else panic("there's a second page")
    grans_cursor = kit.page(gran, "history", "").next else panic("there's a second page")
    kit.open("c")

    lou.open("a")
    send(lou.api, "PUT", "/readers/{lou.id}/private-time", `{"is_on":true}`)
    lou.open("b", most_readings)

    kits = [Text("c")] + List<Text>.filled(most_readings - 1, "b")
    for restarts in [false, true] {
      if restarts {
        _ = exec.stop(server, :kill, 0s)
        server = start()
      }

      kit.check(kit.api, "readings", kits)
      kit.check(ann, "history", kits)
      kit.check(kit.api, "readings", kits[201..], own_cursor)
      kit.check(gran, "history", kits[201..], grans_cursor)
      kit.check(kit.api, "bookmarks", ["a"])
      lou.check(lou.api, "readings", List<Text>.filled(most_readings, "b"))
      lou.check(ann, "history", ["a"])
      kit.check_opened(ann, [true, true, true])
      lou.check_opened(ann, [true, false, false])
    }
  }

  Console.print("passed")
}
