// Starting the built server and logging in to it. A script starts in an empty folder, with the
// program's path in PROGRAM, a free port in PORT, and its address in URL.
import exec
import json { Json }
import settings
import web

data Login is Json { name: Text, password: Text }
data Session is Json { token: Text }

const password: Literal = "a long password"

pub fn program() -> exec.Command { settings.program("PROGRAM") else panic("PROGRAM isn't set") }

// Starts the server, and waits until it says that it's ready.
pub fn start(take variables: List<exec.EnvVar>) -> exec.Child {
  options = exec.Start {
    output: :pipe,
    error: :inherit,
    overrides: exec.any_environment(),
    settings: variables,
  }

  :started(server) = exec.start(program(), options) else panic("the server didn't start")
  if Exec.stream(server, :output)?.next() is none { panic("the server didn't start") }
  server
}

pub fn stop(server: exec.Child) {
  if exec.stop(server, :term, 10s) is not :exited(0) { panic("the server didn't stop cleanly") }
}

pub fn officer_settings(name: Literal = "olga") -> List<exec.EnvVar> {
  [
    exec.EnvVar { name: "OFFICER_NAME", value: "{name}" },
    exec.EnvVar { name: "OFFICER_PASSWORD", value: "{password}" },
  ]
}

pub fn log_in(name: Literal = "olga") -> web.Client {
  url = settings.url("URL") else panic("URL isn't set")
  var api = web.Client { site: web.site(url) }
  token = api.post_json<Session>("/login", json.encode(Login { name, password })).token
  api.auth = web.bearer_from_secret(copy token, url)
  api
}
