// Steps that the scripts share. A script runs in an empty folder, with the program's path in
// PROGRAM and its address in URL.
import codec
import exec
import io
import json { Json }
import settings
import web

data Login is Json { name: Text, password: Text }
data Session is Json { token: Text }
pub data Row is Json { id: Text }
pub data Activity is Json { title: Text, minutes: Int, notes: Text }
pub data Draft is Json { title: Text, period: Text, activities: List<Activity> }
pub data Revision is Json { revision: Int, title: Text, saved_at: Text? }
pub data Clash is Json { parts: List<Text> }

// `T` is as much of the plan as a script reads: a Row for its id, or a Draft for its words.
pub data Loan<T: Owned> { id: Text, plan: T, newer: Int? }
pub Loan<T: Json + Owned> is Json

data Page<T: Owned> { items: List<T>, next: Text? }
Page<T: Json + Owned> is Json

const password = "a long password"
pub const max_body = 65_536
pub const max_plans = 2_000

// Starts the server, and waits until it says that it's ready.
pub fn start() -> exec.Child {
  program = settings.program("PROGRAM") else panic("PROGRAM isn't set")
  options = exec.Start {
    output: :pipe,
    error: :inherit,
    overrides: exec.any_environment(),
    settings: [
      exec.EnvVar { name: "ADMIN_NAME", value: "head" },
      exec.EnvVar { name: "ADMIN_PASSWORD", value: password },
    ],
  }

  :started(server) = exec.start(program, options) else panic("the server didn't start")
  if Exec.stream(server, :output)?.next() is none { panic("the server didn't start") }
  server
}

// Starts the server on a copy of these files.
pub fn start_on(files: [(Str, [u8])]) -> exec.Child {
  io.make_folders("data")
  for (name, bytes) in files { io.save("data/{name}", bytes) }
  start()
}

pub fn kill_and_restart(take server: exec.Child) -> exec.Child {
  _ = exec.stop(server, :kill, 0s)
  start()
}

pub fn stop_cleanly(take server: exec.Child) {
  if exec.stop(server, :term, 10s) is not :exited(0) { panic("the server didn't stop cleanly") }
}

// Returns a client with the token that `path` gives for this name.
pub fn client(path: Url, name: Str) -> web.Client {
  url = settings.url("URL") else panic("URL isn't set")
  var api = web.Client { site: web.site(url) }
  session = api.post_json<Session>(path, json.encode(Login { name, password }))
  api.auth = web.bearer_from_secret(copy session.token, url)
  api
}

// Sends a request under a new idempotency key, and panics unless it gets that status.
pub fn call(api: web.Client, method: Str, path: Url, body: Str, status: u16) -> web.Response {
  key = codec.hex(Random.bytes(16))
  headers: [(Str, Str)] = [("idempotency-key", key)]
  request = web.Request { method, headers, body: :bytes("application/json", body) }
  :response(response) = api.send(path, request) else panic("{method} got no reply")
  if response.status != status { panic("{method} got {response.status}, and not {status}") }
  response
}

pub fn hire(head: web.Client, name: Str, department: Str) -> web.Client {
  teacher = client("/join", name)
  assignment = json.object().put("department", department).finish()
  _ = call(head, "PUT", "/teachers/{teacher.get_json<Row>("/me").id}/department", assignment, 200)
  teacher
}

// Ann and Bo are colleagues, in a school with one department and one period.
pub data School {
  head: web.Client,
  ann: web.Client,
  bo: web.Client,
  department: Text,
  period: Text,
}

pub fn open_school(period_minutes: Int) -> School {
  head = client("/login", "head")
  wanted = json.object().put("name", "Period").put("minutes", period_minutes).finish()
  period = head.post_json<Row>("/periods", wanted).id
  department = head.post_json<Row>("/departments", `{"name":"Science"}`).id
  (ann, bo) = (hire(head, "ann", department), hire(head, "bo", department))
  School { head, ann, bo, department, period }
}

// Saves a new plan, and returns its id.
pub fn write_plan(teacher: web.Client, plan: Str) -> Text {
  call(teacher, "POST", "/plans", plan, 201).parse_json<Row>().id
}

pub fn lend(owner: web.Client, borrower: web.Client, id: Str) {
  _ = call(owner, "PUT", "/plans/{id}/share", "", 204)
  _ = call(borrower, "PUT", "/borrowed/{id}", "", 204)
}

// Reads a list to its end, in the largest pages, and returns each page's items.
pub fn pages<T: Json + Owned>(api: web.Client, list: Url, q: Str? = none) -> List<List<T>> {
  first: Url = if q is some(phrase) { "{list}?limit=200&q={phrase}" } else { "{list}?limit=200" }
  var found = List<List<T>>(), from: Text = ""
  loop {
    page = api.get_json<Page<T>>("{first}&from={from}")
    found.push(page.items)
    from = page.next else return found
  }
}

pub fn items<T: Json + Owned + Copy>(api: web.Client, list: Url) -> List<T> {
  pages<T>(api, list).flat_map(page => page)
}

pub fn history(teacher: web.Client, id: Str) -> List<Revision> {
  items<Revision>(teacher, "/plans/{id}/revisions")
}

// A whole day of one-minute activities, whose first has notes that pad the body to `size` bytes.
pub fn day_plan(period: Str, size: Int) -> Text {
  var activities = List.filled(1_440, Activity { title: "a", minutes: 1, notes: "" })
  unpadded = json.encode(Draft { title: "Day", period, activities })
  activities[0].notes = "n".repeat(size - unpadded.size)
  json.encode(Draft { title: "Day", period, activities })
}
