// Checks that data from before histories and bases were kept still opens.
//
// The build of commit f2c61e4 wrote old_data/, and 4bc1a96 began to keep histories. In that data,
// Bo has forked Ann's "Cells" as "Mine", and she has then given Lab the notes "Goggles". Everyone
// has the password in harness.stet.
import ./harness {
  Clash, Draft, Loan, Revision, Row, call, client, history, items, kill_and_restart, start_on,
  stop_cleanly,
}

const old_data = embed "old_data/"

fn main() {
  var server = start_on(old_data)
  (ann, bo) = (client("/login", "ann"), client("/login", "bo"))
  [loan] = items<Loan<Row>>(bo, "/borrowed") else panic("Bo's loan is missing")
  (id, fork) = (loan.id, loan.plan.id)
  if history(ann, id) != [Revision { revision: 2, title: "Cells", saved_at: none }] {
    panic("Ann's history doesn't start at her current revision")
  }

  shown = call(ann, "GET", "/plans/{id}/revisions/2", "", 200)
  if not shown.body.contains(`"saved_at":null`) { panic("saved_at isn't sent as null") }
  if loan.newer != 2 { panic("newer doesn't go by the credit") }

  clash = call(bo, "POST", "/borrowed/{id}/update", `{}`, 409).parse_json<Clash>()
  if clash.parts != ["title", "activities[1].notes"] { panic("the clashes are {clash.parts}") }
  _ = call(bo, "POST", "/borrowed/{id}/update", `{"prefer":"theirs"}`, 200)

  server = kill_and_restart(server)
  updated = bo.get_json<Draft>("/plans/{fork}")
  if updated.title != "Cells" or updated.activities[1].notes != "Goggles" {
    panic("the update didn't take Ann's side")
  }

  [second, first] = history(bo, fork) else panic("the fork doesn't have two revisions")
  if second.saved_at is none or first.saved_at is not none { panic("a time is wrong") }
  if bo.get_json<Draft>("/plans/{fork}/revisions/1").title != "Mine" { panic("Bo's was lost") }

  // The fork has a base now, so its next update doesn't clash.
  _ = call(ann, "PATCH", "/plans/{id}", `{"title":"Cell walls"}`, 200)
  _ = call(bo, "POST", "/borrowed/{id}/update", `{}`, 200)
  stop_cleanly(server)
}
