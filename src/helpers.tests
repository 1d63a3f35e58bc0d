// Steps that the scenes share. A scene runs the real server on a simulated network, disk and clock.
import json
import server/scenarios { Reply, TestClient, anonymous, as_user }
import ./main

pub fn with_server(scene: fn()) {
  scenarios.run(main.main, settings: ["ADMIN_NAME=head", "ADMIN_PASSWORD=head password"], scene)
}

fn login(name: Str) -> Text {
  json.object().put("name", name).put("password", "{name} password").finish()
}

pub fn sign_up(name: Str) -> TestClient {
  as_user(name).with_login(anonymous().post("/join", login(name)))
}

pub fn log_in(name: Str) -> TestClient {
  as_user(name).with_login(anonymous().post("/login", login(name)))
}

pub fn created_id(reply: Reply) -> Text {
  expect reply.status() == 201
  reply.text_at("id")
}

pub fn period_json(name: Str, minutes: Int) -> Text {
  json.object().put("name", name).put("minutes", minutes).finish()
}

pub fn add_department(head: TestClient, name: Str) -> Text {
  created_id(head.post("/departments", json.object().put("name", name).finish()))
}

pub fn id_of(teacher: TestClient) -> Text { teacher.get("/me").text_at("id") }

pub fn set_department(by: TestClient, teacher_id: Str, department: Str) -> Reply {
  body = json.object().put("department", department).finish()
  by.put("/teachers/{teacher_id}/department", body)
}

// Returns a new teacher in that department.
pub fn hire(head: TestClient, name: Str, department: Str) -> TestClient {
  teacher = sign_up(name)
  expect set_department(head, id_of(teacher), department).status() == 200
  teacher
}

// A draft or an edit may have any numbers in it, so this isn't the server's own type.
pub data SentActivity is json.Json { title: Text, minutes: Int, notes: Text }

pub fn activity(title: Str, minutes: Int, notes: Str = "") -> SentActivity {
  SentActivity { title, minutes, notes }
}

// Activities that differ only in their minutes.
pub fn lasting(lengths: [Int]) -> List<SentActivity> {
  lengths.map(minutes => activity("Task", minutes, "In pairs"))
}

pub const two_tasks = lasting([10, 40])

// Quiz 10, Lab 30 and Recap 10, with these notes for the lab.
pub fn cells(lab_notes: Str = "") -> List<SentActivity> {
  [activity("Quiz", 10), activity("Lab", 30, lab_notes), activity("Recap", 10)]
}

data SentPlan is json.Json { title: Text?, period: Text?, activities: List<SentActivity>? }

// The body of a new plan, or of an edit that sends just these parts.
pub fn plan_json(
  title: Str? = none,
  period: Str? = none,
  activities: [SentActivity]? = none,
) -> Text {
  json.encode(SentPlan { title, period, activities })
}

pub fn retimed(lengths: [Int]) -> Text { plan_json(activities: lasting(lengths)) }

// Ann and Bo teach science, and Cy teaches history. A single is 50 minutes, and a double is 100.
pub data School {
  head: TestClient,
  ann: TestClient,
  bo: TestClient,
  cy: TestClient,
  science: Text,
  history: Text,
  single: Text,
  double: Text,
}

pub fn open_school() -> School {
  head = log_in("head")
  (science, history) = (add_department(head, "Science"), add_department(head, "History"))
  School {
    ann: hire(head, "ann", science),
    bo: hire(head, "bo", science),
    cy: hire(head, "cy", history),
    single: created_id(head.post("/periods", period_json("Single", 50))),
    double: created_id(head.post("/periods", period_json("Double", 100))),
    head,
    science,
    history,
  }
}

pub fn with_school(scene: fn(School)) { with_server(() => scene(open_school())) }

// Saves a private plan for a single period, and returns its id.
pub fn School.write_plan(
  self,
  teacher: TestClient,
  title: Str,
  activities: [SentActivity] = two_tasks,
) -> Text {
  created_id(teacher.post("/plans", plan_json(title, @single, activities)))
}

pub fn School.share_plan(
  self,
  teacher: TestClient,
  title: Str,
  activities: [SentActivity] = two_tasks,
) -> Text {
  id = @write_plan(teacher, title, activities)
  expect teacher.put("/plans/{id}/share", "").status() == 204
  id
}

// Returns the id of a plan that Ann has shared and Bo has borrowed.
pub fn School.lend_plan(self, title: Str, activities: [SentActivity] = two_tasks) -> Text {
  id = @share_plan(@ann, title, activities)
  expect @bo.put("/borrowed/{id}", "").status() == 204
  id
}

// Ann lends "Cells" with the activities `base`, and Bo forks it with those edits. Returns its id
// and the fork's.
pub fn School.fork_cells(
  self,
  edits: Str = `{"title":"Mine"}`,
  base: [SentActivity] = cells(),
) -> (Text, Text) {
  id = @lend_plan("Cells", base)
  forked = @bo.patch("/borrowed/{id}", edits)
  expect forked.status() == 201
  (id, forked.text_at("plan.id"))
}

// Ann edits her plan.
pub fn School.revise(self, id: Str, edits: Str) {
  expect @ann.patch("/plans/{id}", edits).status() == 200
}

// The ways in which Bo can lose sight of a plan that Ann has lent him.
pub type Loss = withdrawn | deleted | owner_moved | borrower_moved

pub fn School.put_out_of_reach(self, id: Str, loss: Loss) {
  reply = match loss {
    :withdrawn => @ann.delete("/plans/{id}/share")
    :deleted => @ann.delete("/plans/{id}")
    :owner_moved => set_department(@head, id_of(@ann), @history)
    :borrower_moved => set_department(@head, id_of(@bo), @history)
  }

  expect reply.status() is 200 | 204
}

// The revisions that a plan's history lists, read in pages of `limit`.
pub fn revisions_of(teacher: TestClient, id: Str, limit: Int = 50) -> List<Int> {
  var numbers = List<Int>(), from: Text = ""
  loop {
    page = teacher.get("/plans/{id}/revisions?limit={limit}&from={from}")
    expect 1 <= page.int_at("items.size") <= limit
    for i in 0..page.int_at("items.size") { numbers.push(page.int_at("items.{i}.revision")) }
    if page.json_at("next") == "null" { return numbers }
    from = page.text_at("next")
  }
}

pub fn down_from(high: Int, low: Int) -> List<Int> { List.filled_by(high - low + 1, i => high - i) }

pub fn send_restore(teacher: TestClient, id: Str, revision: Int) -> Reply {
  teacher.post("/plans/{id}/restore", json.object().put("revision", revision).finish())
}

pub fn send_update(teacher: TestClient, id: Str, prefer: Str? = none) -> Reply {
  body = if prefer is some(side) { json.object().put("prefer", side).finish() } else { "\{}" }
  teacher.post("/borrowed/{id}/update", body)
}
