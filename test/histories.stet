// Runs the largest histories, restores and updates through the built server.
import json
import web
import ./harness {
  Activity, Clash, Draft, Loan, School, call, day_plan, history, kill_and_restart, lend, max_body,
  open_school, start, stop_cleanly, write_plan,
}

// Ann edits 101 of the largest plans 20 times each, which is one plan too many for her history.
fn fill_history(ann: web.Client, period: Str) -> List<Text> {
  largest = day_plan(period, max_body)
  var ids = List<Text>()
  for _ in 0..101 {
    id = write_plan(ann, largest)
    for _ in 0..20 {
      _ = call(ann, "PATCH", "/plans/{id}", `{"title":"Edited"}`, 200)
    }

    ids.push(id)
  }

  ids
}

// As many activities as a plan can have, which only their order tells apart.
fn with_notes(period: Str, notes: Str) -> Text {
  activities = List.filled(1_440, Activity { title: "a", minutes: 1, notes })
  json.encode(Draft { title: "Day", period, activities })
}

fn update_with_every_note_clashing(ann: web.Client, bo: web.Client, id: Str, period: Str) {
  lend(ann, bo, id)
  _ = call(bo, "PATCH", "/borrowed/{id}", with_notes(period, "mine"), 201)
  theirs = with_notes(period, "theirs")
  _ = call(ann, "PATCH", "/plans/{id}", theirs, 200)

  clash = call(bo, "POST", "/borrowed/{id}/update", `{}`, 409).parse_json<Clash>()
  if clash.parts.size != 1_440 { panic("{clash.parts.size} parts clash") }
  updated =
    call(bo, "POST", "/borrowed/{id}/update", `{"prefer":"theirs"}`, 200).parse_json<Loan<Draft>>()
  if json.encode(updated.plan) != theirs { panic("the update didn't take Ann's side") }
}

fn main() {
  var server = start()
  School { ann, bo, period, .. } = open_school(period_minutes: 1_440)
  ids = fill_history(ann, period)

  server = kill_and_restart(server)
  if history(ann, ids[0]).size != 1 or ids[1..].any(id => history(ann, id).size != 21) {
    panic("after a kill, Ann's histories have the wrong revisions")
  }

  largest = day_plan(period, max_body)
  oldest = ann.get_json<Draft>("/plans/{ids[1]}/revisions/1")
  restored = call(ann, "POST", "/plans/{ids[1]}/restore", `{"revision":1}`, 200).parse_json<Draft>()
  if json.encode(oldest) != largest or restored != oldest { panic("a revision has changed") }

  update_with_every_note_clashing(ann, bo, ids[2], period)
  _ = call(ann, "DELETE", "/plans/{ids[3]}", "", 204)
  stop_cleanly(server)
}
