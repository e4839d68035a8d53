// Steps that the scripts share. Each script is run in an empty folder, with the built program's
// path in PROGRAM, a free port in PORT, and its address in URL.
import exec
import json { Json }
import settings
import web

const password = "a long password"

data Login is Json { name: Text, password: Text }
data Session is Json { id: Text, token: Text }

// Starts the server, and waits until it says that it's ready.
pub fn start(operator: Str = "operator", more: List<exec.Variable> = []) -> exec.Child {
  program = settings.program("PROGRAM") else panic("PROGRAM isn't set")
  options = exec.Start {
    output: :pipe,
    error: :inherit,
    overrides: exec.any_environment(),
    env: more + [
      exec.Variable { name: "OPERATOR_NAME", value: operator },
      exec.Variable { name: "OPERATOR_PASSWORD", value: password },
    ],
  }

  :started(server) = exec.start(program, options) else panic("the server didn't start")
  if Exec.stream(server, :output)?.next() is none { panic("the server didn't start") }
  server
}

// Returns the member's id, and a client that's signed in as them.
pub fn sign_in(route: Url, name: Str) -> (Text, web.Client) {
  url = settings.url("URL") else panic("URL isn't set")
  var api = web.Client { site: web.site(url) }
  session = api.post_json<Session>(route, json.encode(Login { name, password }))
  api.auth = web.bearer_from_secret(copy session.token, url)
  (session.id, api)
}

// Fails unless the reply is a 2xx.
pub fn send(api: web.Client, method: Str, path: Url, body: json.Whole) {
  _ = api.request(path, web.Request { method, body: :json(body) })
}
