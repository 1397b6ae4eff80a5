// Starts and calls the built server, for the scripts in this folder.
import exec
import json { Json }
import settings
import web

data Joined is Json { token: Text }
data Road is Json { id: Text }

pub fn start() -> exec.Child {
  program = settings.program("PROGRAM") else panic("PROGRAM isn't set")
  options = exec.Start { output: :pipe, error: :inherit, overrides: exec.any_environment() }
  :started(server) = exec.start(program, options) else panic("the server didn't start")
  if Exec.stream(server, :output)?.next() is none { panic("the server didn't start") }
  server
}

pub fn stop(take server: exec.Child) {
  verify(exec.stop(server, :term, 20s) is :exited(0), "the server stops cleanly")
}

// Kills the server, and starts another on the same data.
pub fn kill_and_restart(take server: exec.Child) -> exec.Child {
  _ = exec.stop(server, :kill, 0s)
  start()
}

pub fn sign_up() -> web.Client { client_from("/join", "a long password") }
pub fn log_in(password: Str) -> web.Client { client_from("/login", password) }

fn client_from(path: Url, password: Str) -> web.Client {
  url = settings.url("URL") else panic("URL isn't set")
  var api = web.Client { site: web.site(url) }
  credentials = json.object().put("name", "mia").put("password", password).finish()
  token = api.post_json<Joined>(path, credentials).token
  api.auth = web.bearer_from_secret(copy token, url)
  api
}

pub fn new_road(api: web.Client) -> Text { api.post_json<Road>("/roads", `{"name":"A1"}`).id }

pub fn verify(holds: Bool, what: Str) {
  if not holds { panic("it isn't so that {what}") }
}

// Fails unless the server answers with `status`.
pub fn write(api: web.Client, method: Str, path: Url, body: Str, status: u16) {
  answer = api.send(path, web.Request { method, body: :json(body) })
  verify(answer.status() == status, "a write gets {status}: {answer}")
}

pub fn read<T: Json + Owned>(api: web.Client, path: Url) -> T {
  json.decode<T>(api.request(path, web.Request { max_body: 300 << 20 }).body)
}
