// Fills the built server's memory, which a scene can't, and checks that a child can still be
// protected.
import client
import exec
import json
import web
import ./built { Reader, new_reader, send, sign_in, start }

fn start_small(operator: Str) -> exec.Child {
  start(operator, [exec.Variable { name: "STET_MEMORY", value: "128M" }])
}

fn status_of(by: web.Client, method: Str, path: Url, body: json.Whole = `{}`) -> Int {
  sent = by.send(path, web.Request { method, body: :json(body) })
  sent.status() else panic("there was no reply")
}

fn is_private(reader: Reader) -> Bool {
  json.parse(reader.api.get("/readers/{reader.id}/private-time").body).at("is_on").bool()
}

fn is_hidden_from(reader: Reader, viewer: web.Client) -> Bool {
  viewer.send("/readers/{reader.id}/history", web.Request {}).status() == 404
}

// Makes a write again and again, until it keeps getting 507.
fn until_full(write: fn() -> Int) {
  var in_a_row = 0
  while in_a_row < 200 {
    status = write()
    if status is not 201 | 204 | 507 { panic("a write got {status}") }
    in_a_row = if status == 507 { in_a_row + 1 } else { 0 }
  }
}

// Openings alone would take minutes, so large titles do most of it.
fn fill(operator: web.Client, stranger: Reader) {
  topics = List<Text>.filled_by(200, n => n.zero_pad(64))
  for topic in topics {
    send(operator, "PUT", "/topics/{topic}", `{"name":"A topic"}`)
  }

  large = json.object().put("name", "A title").put("level", 1).put("topics", topics).finish()
  send(operator, "PUT", "/titles/a", large)

  var count = 0
  until_full(() => {
    status = status_of(stranger.api, "POST", "/readers/{stranger.id}/readings", `{"title":"a"}`)
    count += 1
    if status == 201 {
      _ = operator.send("/titles/t{count}", web.Request { method: "PUT", body: :json(large) })
    }

    status
  })
}

fn with_key(api: web.Client, key: Str) -> web.Client {
  web.Client { ..api, headers: [("idempotency-key", key)] }
}

fn set_private_time(reader: Reader, is_on: Bool, key: Str) -> Int {
  body = json.object().put("is_on", is_on).finish()
  status_of(with_key(reader.api, key), "PUT", "/readers/{reader.id}/private-time", body)
}

fn refuse(reader: Reader, guardian: web.Client, name: Str) -> Int {
  status_of(guardian, "PUT", "/readers/{reader.id}/relatives/{name}/refusal")
}

fn must_work(what: Literal, status: Int) {
  if status != 204 { panic("with memory full, {what} got {status}") }
}

fn main() {
  var server = start_small("operator")
  with Http = client.new_pool() {
    (_, operator) = sign_in("/login", "operator")
    (kit, lee, stranger) = (new_reader("kit", 11), new_reader("lee", 16), new_reader("sam", 11))
    (ann, eve) = (kit.new_guardian(kit.api, "ann"), stranger.new_guardian(stranger.api, "eve"))
    (bo, noa) = (kit.new_guardian(ann, "bo"), new_reader("noa", 16))
    relatives = ["gran", "uncle"].map(name => {
      (_, relative) = sign_in("/join", name)
      send(bo, "PUT", "/readers/{kit.id}/relatives/{name}", `{"days":7}`)
      relative
    })

    send(
      stranger.new_guardian(eve, "fay"),
      "PUT",
      "/readers/{stranger.id}/relatives/gran",
      `{"days":7}`,
    )
    (_, leaver) = sign_in("/join", "n".repeat(64))
    send(with_key(kit.api, "early"), "PUT", "/readers/{kit.id}/private-time", `{"is_on":false}`)

    // The strangers then try to use up the room that's kept for these writes. It takes several,
    // since the library stops a member with 1,000 keys sooner.
    crowd = List.filled_by(10, n => new_reader("stranger{n}", 11))
    fill(operator, stranger)
    for n in 0..8_000 {
      other = crowd[n % crowd.size]
      must_work("a stranger's refusal", refuse(stranger, with_key(eve, "{n}"), "gran"))
      must_work("a stranger's private time", set_private_time(other, true, "on{n}"))
      must_work("the end of it", set_private_time(other, false, "off{n}"))
    }

    if refuse(kit, with_key(eve, "kit"), "gran") != 404 { panic("a stranger found the account") }
    must_work("a refusal", refuse(kit, ann, "gran"))
    must_work("a refusal with a key", refuse(kit, with_key(ann, "uncle"), "uncle"))
    must_work("private time", set_private_time(kit, true, "late"))
    must_work("a repeat, which changes nothing,", set_private_time(kit, false, "early"))
    must_work("leaving", status_of(leaver, "DELETE", "/me", `{"password":"a long password"}`))
    plan: json.Whole = `{"handover_age":18,"bands":[{"name":"All","from_age":0,"controls":["read_along"],"views":["titles"]}]}`
    must_work("a change of bands", status_of(operator, "PUT", "/bands", plan))
    must_work("ending the private time that it began", set_private_time(noa, false, "off"))

    for restarts in [false, true] {
      if restarts {
        _ = exec.stop(server, :kill, 0s)
        server = start_small("olive")
      }

      if not relatives.all(it => is_hidden_from(kit, it)) { panic("a refusal doesn't hold") }
      if not is_private(kit) or not is_private(lee) { panic("private time is off") }
    }

    if status_of(operator, "PUT", "/bands", plan) != 403 { panic("the operator wasn't replaced") }
  }
}
