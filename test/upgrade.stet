// Checks that data from before histories and bases were kept still opens.
//
// The last build without them wrote old_data/. In it, Bo has forked Ann's "Cells" as "Mine", and
// she has then given Lab the notes "Goggles". Everyone has the password in harness.stet.
import exec
import io
import json { Json }
import web
import ./harness { Draft, Row, call, client, start }

const old_data = embed "old_data/"

data Revision is Json { revision: Int, title: Text, saved_at: Text? }
data History is Json { items: List<Revision> }
data Loan is Json { id: Text, plan: Row, newer: Int? }
data Loans is Json { items: List<Loan> }
data Clash is Json { parts: List<Text> }

fn history(teacher: web.Client, id: Str) -> List<Revision> {
  teacher.get_json<History>("/plans/{id}/revisions").items
}

fn main() {
  io.make_folders("data")
  for (name, bytes) in old_data { io.save("data/{name}", bytes) }
  var server = start()
  (ann, bo) = (client("/login", "ann"), client("/login", "bo"))
  [loan] = bo.get_json<Loans>("/borrowed").items else panic("Bo's loan is missing")
  (id, fork) = (loan.id, loan.plan.id)
  if history(ann, id) != [Revision { revision: 2, title: "Cells", saved_at: none }] {
    panic("Ann's history doesn't start at her current revision")
  }

  shown = call(ann, "GET", "/plans/{id}/revisions/2", "", 200)
  if not shown.body.contains(`"saved_at":null`) { panic("saved_at isn't sent as null") }
  if loan.newer != 2 { panic("newer doesn't go by the credit") }

  clash = call(bo, "POST", "/borrowed/{id}/update", `{}`, 409).parse_json<Clash>()
  if clash.parts != ["title", "activities[1].notes"] { panic("the clashes are {clash.parts}") }
  _ = call(bo, "POST", "/borrowed/{id}/update", `{"prefer":"theirs"}`, 200)

  _ = exec.stop(server, :kill, 0s)
  server = start()
  updated = bo.get_json<Draft>("/plans/{fork}")
  if updated.title != "Cells" or updated.activities[1].notes != "Goggles" {
    panic("the update didn't take Ann's side")
  }

  [second, first] = history(bo, fork) else panic("the fork doesn't have two revisions")
  if second.saved_at is none or first.saved_at is not none { panic("a time is wrong") }
  if bo.get_json<Draft>("/plans/{fork}/revisions/1").title != "Mine" { panic("Bo's was lost") }

  // The fork has a base now, so its next update doesn't clash.
  _ = call(ann, "PATCH", "/plans/{id}", `{"title":"Cell walls"}`, 200)
  _ = call(bo, "POST", "/borrowed/{id}/update", `{}`, 200)
  if exec.stop(server, :term, 10s) is not :exited(0) { panic("the server didn't stop cleanly") }
}
