// Steps that the scripts share. Each script is run in an empty folder, with the built program's
// path in PROGRAM, a free port in PORT, and its address in URL.
import exec
import json { Json }
import settings
import time
import web

const password = "a long password"

data Login is Json { name: Text, password: Text }
data Session is Json { id: Text, token: Text }

// Starts the server, and waits until it says that it's ready.
pub fn start(operator: Str = "operator", more: List<exec.Variable> = []) -> exec.Child {
  program = settings.program("PROGRAM") else panic("PROGRAM isn't set")
  options = exec.Start {
    output: :pipe,
    error: :inherit,
    overrides: exec.any_environment(),
    env: more + [
      exec.Variable { name: "OPERATOR_NAME", value: operator },
      exec.Variable { name: "OPERATOR_PASSWORD", value: password },
    ],
  }

  :started(server) = exec.start(program, options) else panic("the server didn't start")
  if Exec.stream(server, :output)?.next() is none { panic("the server didn't start") }
  server
}

// Returns the member's id, and a client that's signed in as them.
pub fn sign_in(route: Url, name: Str) -> (Text, web.Client) {
  url = settings.url("URL") else panic("URL isn't set")
  var api = web.Client { site: web.site(url) }
  session = api.post_json<Session>(route, json.encode(Login { name, password }))
  api.auth = web.bearer_from_secret(copy session.token, url)
  (session.id, api)
}

// Fails unless the reply is a 2xx.
pub fn send(api: web.Client, method: Str, path: Url, body: json.Whole) {
  _ = api.request(path, web.Request { method, body: :json(body) })
}

pub data Reader { api: web.Client, id: Text }

pub fn new_reader(name: Str, age: Int) -> Reader {
  (id, api) = sign_in("/join", name)
  born = time.date(Clock.now() - 24h * (365 * age + 100))
  send(api, "POST", "/readers", json.object().put("name", name).put("born", "{born}").finish())
  Reader { api, id }
}

// `inviter` invites the member with this name, who accepts.
pub fn Reader.add_guardian(self, inviter: web.Client, name: Str, guardian: web.Client) {
  send(inviter, "PUT", "/readers/{@id}/invitation", json.object().put("member", name).finish())
  send(guardian, "POST", "/readers/{@id}/guardians", `{}`)
}

// The same for someone who has yet to join.
pub fn Reader.new_guardian(self, inviter: web.Client, name: Str) -> web.Client {
  (_, guardian) = sign_in("/join", name)
  @add_guardian(inviter, name, guardian)
  guardian
}
