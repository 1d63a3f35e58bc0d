// Steps that the scripts share. A script runs in an empty folder, with the program's path in
// PROGRAM and its address in URL.
import codec
import exec
import json { Json }
import settings
import web

data Login is Json { name: Text, password: Text }
data Session is Json { token: Text }
pub data Row is Json { id: Text }
pub data Activity is Json { title: Text, minutes: Int, notes: Text }
pub data Draft is Json { title: Text, period: Text, activities: List<Activity> }

const password = "a long password"
pub const max_body = 65_536

// Starts the server, and waits until it says that it's ready.
pub fn start() -> exec.Child {
  program = settings.program("PROGRAM") else panic("PROGRAM isn't set")
  options = exec.Start {
    output: :pipe,
    error: :inherit,
    overrides: exec.any_environment(),
    settings: [
      exec.EnvVar { name: "ADMIN_NAME", value: "head" },
      exec.EnvVar { name: "ADMIN_PASSWORD", value: password },
    ],
  }

  :started(server) = exec.start(program, options) else panic("the server didn't start")
  if Exec.stream(server, :output)?.next() is none { panic("the server didn't start") }
  server
}

// Returns a client with the token that `path` gives for this name.
pub fn client(path: Url, name: Str) -> web.Client {
  url = settings.url("URL") else panic("URL isn't set")
  var api = web.Client { site: web.site(url) }
  session = api.post_json<Session>(path, json.encode(Login { name, password }))
  api.auth = web.bearer_from_secret(copy session.token, url)
  api
}

// Sends a request under a new idempotency key, and panics unless it gets that status.
pub fn call(api: web.Client, method: Str, path: Url, body: Str, status: u16) -> web.Response {
  key = codec.hex(Random.bytes(16))
  headers: [(Str, Str)] = [("idempotency-key", key)]
  request = web.Request { method, headers, body: :bytes("application/json", body) }
  :response(response) = api.send(path, request) else panic("{method} got no reply")
  if response.status != status { panic("{method} got {response.status}, and not {status}") }
  response
}

pub fn hire(head: web.Client, name: Str, department: Str) -> web.Client {
  teacher = client("/join", name)
  assignment = json.object().put("department", department).finish()
  _ = call(head, "PUT", "/teachers/{teacher.get_json<Row>("/me").id}/department", assignment, 200)
  teacher
}

// A whole day of one-minute activities, whose first has notes that pad the body to `size` bytes.
pub fn day_plan(period: Str, size: Int) -> Text {
  var activities = List.filled(1_440, Activity { title: "a", minutes: 1, notes: "" })
  unpadded = json.encode(Draft { title: "Day", period, activities })
  activities[0].notes = "n".repeat(size - unpadded.size)
  json.encode(Draft { title: "Day", period, activities })
}
