// Fills the built server's memory, which a scene can't, and checks that a child can still be
// protected.
import client
import exec
import json
import time
import web
import ./built { send, sign_in, start }

data Reader { api: web.Client, id: Text }

fn start_small(operator: Str) -> exec.Child {
  start(operator, [exec.Variable { name: "STET_MEMORY", value: "128M" }])
}

fn new_reader(name: Str, age: Int) -> Reader {
  (id, api) = sign_in("/join", name)
  born = time.date(Clock.now() - 24h * (365 * age + 100))
  send(api, "POST", "/readers", json.object().put("name", name).put("born", "{born}").finish())
  Reader { api, id }
}

fn Reader.add_guardian(self, inviter: web.Client, name: Str) -> web.Client {
  (_, guardian) = sign_in("/join", name)
  send(inviter, "PUT", "/readers/{@id}/invitation", json.object().put("member", name).finish())
  send(guardian, "POST", "/readers/{@id}/guardians", `{}`)
  guardian
}

fn status_of(by: web.Client, method: Str, path: Url, body: json.Whole = `{}`) -> Int {
  sent = by.send(path, web.Request { method, body: :json(body) })
  sent.status() else panic("there was no reply")
}

fn Reader.is_private(self) -> Bool {
  json.parse(@api.get("/readers/{@id}/private-time").body).at("is_on").bool()
}

fn Reader.is_hidden_from(self, viewer: web.Client) -> Bool {
  viewer.send("/readers/{@id}/history", web.Request {}).status() == 404
}

// Makes a write again and again, until it keeps getting 507.
fn until_full(write: fn() -> Int) {
  var in_a_row = 0
  while in_a_row < 200 {
    status = write()
    if status is not 201 | 204 | 507 { panic("a write got {status}") }
    in_a_row = if status == 507 { in_a_row + 1 } else { 0 }
  }
}

// Openings alone would take minutes, so large titles do most of it.
fn fill(operator: web.Client, stranger: Reader) {
  topics = List<Text>.filled_by(200, n => n.zero_pad(64))
  for topic in topics {
    send(operator, "PUT", "/topics/{topic}", `{"name":"A topic"}`)
  }

  large = json.object().put("name", "A title").put("level", 1).put("topics", topics).finish()
  send(operator, "PUT", "/titles/a", large)

  var count = 0
  until_full(() => {
    status = status_of(stranger.api, "POST", "/readers/{stranger.id}/readings", `{"title":"a"}`)
    count += 1
    if status == 201 {
      _ = operator.send("/titles/t{count}", web.Request { method: "PUT", body: :json(large) })
    }

    status
  })
}

fn main() {
  var server = start_small("operator")
  with Http = client.new_pool() {
    (_, operator) = sign_in("/login", "operator")
    (kit, stranger) = (new_reader("kit", 11), new_reader("stranger", 11))
    ann = kit.add_guardian(kit.api, "ann")
    bo = kit.add_guardian(ann, "bo")
    (_, gran) = sign_in("/join", "gran")
    send(bo, "PUT", "/readers/{kit.id}/relatives/gran", `{"days":7}`)

    fill(operator, stranger)
    statuses = [
      status_of(ann, "PUT", "/readers/{kit.id}/relatives/gran/refusal"),
      status_of(kit.api, "PUT", "/readers/{kit.id}/private-time", `{"is_on":true}`),
    ]
    if statuses.any(status => status != 204) {
      panic("with memory full, the writes got {statuses}")
    }

    for restarts in [false, true] {
      if restarts {
        _ = exec.stop(server, :kill, 0s)
        server = start_small("operator")
      }

      if not kit.is_hidden_from(gran) { panic("the refusal doesn't hold") }
      if not kit.is_private() { panic("private time is off") }
    }
  }
}
