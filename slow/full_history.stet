// Fills two readers' histories on the built server, and reads on. It's too slow for the gate, so
// after `stet build`, run:
//
//     export DATA=$(mktemp -d) PROGRAM=tmp/main PORT=8099 URL=http://127.0.0.1:8099
//     stet run slow/full_history.stet 2>&1 | tail
import client
import exec
import json { Json }
import tasks
import web
import /test/built { Reader, new_reader, send, sign_in, start }

const most_readings = 200_000

data Item is Json { title: Text }
data Page is Json { items: List<Item>, next: Text? }

// The reader asks for each title, and Ann approves it.
fn ask_for_all(reader: Reader, ann: web.Client) {
  send(ann, "PUT", "/readers/{reader.id}/limits", `{"max_level":0}`)
  for title in ["a", "b", "c"] {
    send(reader.api, "PUT", "/readers/{reader.id}/requests/{title}", `{}`)
    send(ann, "PUT", "/readers/{reader.id}/approvals/{title}", `{}`)
  }
}

fn open(reader: Reader, title: Str, times: Size = 1) {
  _ = tasks.map_index(times, max_tasks: 64, _ => {
    send(
      reader.api,
      "POST",
      "/readers/{reader.id}/readings",
      json.object().put("title", title).finish(),
    )
  })
}

fn get_page(reader: Reader, viewer: web.Client, list: Str, from: Str) -> Page {
  json.decode<Page>(viewer.get("/readers/{reader.id}/{list}?limit=200&from={from}").body)
}

// Panics unless the pages of one of the reader's lists, from this cursor on, have just these
// titles.
fn check_list(reader: Reader, viewer: web.Client, list: Str, expected: [Text], cursor: Str = "") {
  var titles = List<Text>(), from = Text(cursor)
  loop {
    page = get_page(reader, viewer, list, from)
    titles += page.items.map(item => item.title)
    from = page.next else break
  }

  if titles != expected {
    panic("{list} has {titles.size} titles, and not the right ones")
  }
}

// Panics unless Ann's list of the reader's requests has these values of `was_opened`.
fn check_opened(reader: Reader, ann: web.Client, expected: [Bool]) {
  list = json.parse(ann.get("/readers/{reader.id}/requests").body)
  if list.at("items").items().map(item => item.at("was_opened").bool()) != expected {
    panic("was_opened is wrong")
  }
}

fn main() {
  var server = start()
  with Http = client.new_pool() {
    (_, operator) = sign_in("/login", "operator")
    for title in ["a", "b", "c"] {
      send(operator, "PUT", "/titles/{title}", `{"name":"A title","level":1,"topics":[]}`)
    }

    (_, ann) = sign_in("/join", "ann")
    (kit, lou) = (new_reader("kit", 11), new_reader("lou", 11))
    kit.add_guardian(kit.api, "ann", ann)
    lou.add_guardian(lou.api, "ann", ann)
    send(kit.api, "PUT", "/readers/{kit.id}/bookmarks/a", `{"page":4}`)
    (_, gran) = sign_in("/join", "gran")
    send(ann, "PUT", "/readers/{kit.id}/relatives/gran", `{"days":1}`)
    ask_for_all(kit, ann)
    ask_for_all(lou, ann)
    open(kit, "a")
    open(kit, "b", most_readings - 1)
    own_cursor = get_page(kit, kit.api, "readings", "").next else panic("there's a second page")
    grans_cursor = get_page(kit, gran, "history", "").next else panic("there's a second page")
    open(kit, "c")

    open(lou, "a")
    send(lou.api, "PUT", "/readers/{lou.id}/private-time", `{"is_on":true}`)
    open(lou, "b", most_readings)

    kits = [Text("c")] + List<Text>.filled(most_readings - 1, "b")
    for restarts in [false, true] {
      if restarts {
        _ = exec.stop(server, :kill, 0s)
        server = start()
      }

      check_list(kit, kit.api, "readings", kits)
      check_list(kit, ann, "history", kits)
      check_list(kit, kit.api, "readings", kits[201..], own_cursor)
      check_list(kit, gran, "history", kits[201..], grans_cursor)
      check_list(kit, kit.api, "bookmarks", ["a"])
      check_list(lou, lou.api, "readings", List<Text>.filled(most_readings, "b"))
      check_list(lou, ann, "history", ["a"])
      check_opened(kit, ann, [true, true, true])
      check_opened(lou, ann, [true, false, false])
    }
  }

  Console.print("passed")
}
