// Steps that the scenes share. A scene runs the real server on a simulated network, disk and clock.
import json
import server/scenarios { Reply, TestClient, anonymous, as_user }
import ./main

pub fn with_server(scene: fn()) {
  scenarios.run(main.main, settings: ["ADMIN_NAME=head", "ADMIN_PASSWORD=head password"], scene)
}

fn login(name: Str) -> Text {
  json.object().put("name", name).put("password", "{name} password").finish()
}

pub fn sign_up(name: Str) -> TestClient {
  as_user(name).with_login(anonymous().post("/join", login(name)))
}

pub fn log_in(name: Str) -> TestClient {
  as_user(name).with_login(anonymous().post("/login", login(name)))
}

pub fn created_id(reply: Reply) -> Text {
  expect reply.status() == 201
  reply.text_at("id")
}

pub fn period_json(name: Str, minutes: Int) -> Text {
  json.object().put("name", name).put("minutes", minutes).finish()
}

pub fn add_department(head: TestClient, name: Str) -> Text {
  created_id(head.post("/departments", json.object().put("name", name).finish()))
}

pub fn id_of(teacher: TestClient) -> Text { teacher.get("/me").text_at("id") }

pub fn set_department(by: TestClient, teacher_id: Str, department: Str) -> Reply {
  body = json.object().put("department", department).finish()
  by.put("/teachers/{teacher_id}/department", body)
}

// Returns a new teacher in that department.
pub fn hire(head: TestClient, name: Str, department: Str) -> TestClient {
  teacher = sign_up(name)
  expect set_department(head, id_of(teacher), department).status() == 200
  teacher
}
