// Checks the built server for what a simulation can't show: real sockets, files and sizes.
// It runs in an empty folder, with the program's path in PROGRAM and its address in URL.
import exec
import json { Json }
import settings
import web

data Login is Json { name: Text, password: Text }
data Session is Json { token: Text }
data Row is Json { id: Text }

const password = "a long password"

// Starts the server, and waits until it says that it's ready.
fn start() -> exec.Child {
  program = settings.program("PROGRAM") else panic("PROGRAM isn't set")
  options = exec.Start {
    output: :pipe,
    error: :inherit,
    overrides: exec.any_environment(),
    settings: [
      exec.EnvVar { name: "ADMIN_NAME", value: "head" },
      exec.EnvVar { name: "ADMIN_PASSWORD", value: password },
    ],
  }

  :started(server) = exec.start(program, options) else panic("the server didn't start")
  if Exec.stream(server, :output)?.next() is none { panic("the server didn't start") }
  server
}

// Returns a client with the token that `path` gives for this name.
fn client(path: Url, name: Str) -> web.Client {
  url = settings.url("URL") else panic("URL isn't set")
  var api = web.Client { site: web.site(url) }
  session = api.post_json<Session>(path, json.encode(Login { name, password }))
  api.auth = web.bearer_from_secret(copy session.token, url)
  api
}

fn main() {
  var server = start()
  head = client("/login", "head")
  _ = head.post_json<Row>("/periods", `{"name":"Day","minutes":1440}`)

  // The session is really on the disk.
  _ = exec.stop(server, :kill, 0s)
  server = start()
  _ = head.post_json<Row>("/periods", `{"name":"Single","minutes":50}`)

  if exec.stop(server, :term, 10s) is not :exited(0) { panic("the server didn't stop cleanly") }
}
