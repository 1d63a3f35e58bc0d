// Runs the largest histories, restores and updates through the built server.
import exec
import json { Json }
import web
import ./harness { Activity, Draft, Row, call, client, day_plan, hire, max_body, start }

data Revision is Json { revision: Int }
data History is Json { items: List<Revision> }
data Loan is Json { plan: Draft }
data Clash is Json { parts: List<Text> }

fn count_revisions(teacher: web.Client, id: Str) -> Int {
  teacher.get_json<History>("/plans/{id}/revisions?limit=200").items.size
}

// Ann edits 101 of the largest plans 20 times each, which is one plan too many for her history.
fn fill_history(ann: web.Client, period: Str) -> List<Text> {
  largest = day_plan(period, max_body)
  var ids = List<Text>()
  for _ in 0..101 {
    id = call(ann, "POST", "/plans", largest, 201).parse_json<Row>().id
    for _ in 0..20 {
      _ = call(ann, "PATCH", "/plans/{id}", `{"title":"Edited"}`, 200)
    }

    ids.push(id)
  }

  ids
}

// As many activities as a plan can have, which only their order tells apart.
fn with_notes(period: Str, notes: Str) -> Text {
  activities = List.filled(1_440, Activity { title: "a", minutes: 1, notes })
  json.encode(Draft { title: "Day", period, activities })
}

fn update_with_every_note_clashing(ann: web.Client, bo: web.Client, id: Str, period: Str) {
  _ = call(ann, "PUT", "/plans/{id}/share", "", 204)
  _ = call(bo, "PUT", "/borrowed/{id}", "", 204)
  _ = call(bo, "PATCH", "/borrowed/{id}", with_notes(period, "mine"), 201)
  theirs = with_notes(period, "theirs")
  _ = call(ann, "PATCH", "/plans/{id}", theirs, 200)

  clash = call(bo, "POST", "/borrowed/{id}/update", `{}`, 409).parse_json<Clash>()
  if clash.parts.size != 1_440 { panic("{clash.parts.size} parts clash") }
  updated = call(bo, "POST", "/borrowed/{id}/update", `{"prefer":"theirs"}`, 200).parse_json<Loan>()
  if json.encode(updated.plan) != theirs { panic("the update didn't take Ann's side") }
}

fn main() {
  var server = start()
  head = client("/login", "head")
  period = head.post_json<Row>("/periods", `{"name":"Day","minutes":1440}`).id
  department = head.post_json<Row>("/departments", `{"name":"Science"}`).id
  (ann, bo) = (hire(head, "ann", department), hire(head, "bo", department))
  ids = fill_history(ann, period)

  _ = exec.stop(server, :kill, 0s)
  server = start()
  if count_revisions(ann, ids[0]) != 1 or ids[1..].any(id => count_revisions(ann, id) != 21) {
    panic("after a kill, Ann's histories have the wrong revisions")
  }

  largest = day_plan(period, max_body)
  oldest = ann.get_json<Draft>("/plans/{ids[1]}/revisions/1")
  restored = call(ann, "POST", "/plans/{ids[1]}/restore", `{"revision":1}`, 200).parse_json<Draft>()
  if json.encode(oldest) != largest or restored != oldest { panic("a revision has changed") }

  update_with_every_note_clashing(ann, bo, ids[2], period)
  _ = call(ann, "DELETE", "/plans/{ids[3]}", "", 204)
  if exec.stop(server, :term, 10s) is not :exited(0) { panic("the server didn't stop cleanly") }
}
