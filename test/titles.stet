// Checks that data from before invisible titles were refused still works.
//
// The last build that took them wrote old_titles/. In it, Bo has borrowed two of Ann's plans. She
// has retitled "Cells" as a zero-width space, and the other's title and activities' titles would
// all be refused now, as would the period's and the department's names.
import exec
import io
import json { Json }
import web
import ./harness { Activity, Draft, Row, call, client, start }

const old_data = embed "old_titles/"

data Page is Json { items: List<Row> }
data Loan is Json { plan: Draft }

// Bo forks the plan, Ann retitles hers and restores that revision, and Bo catches up. Returns his
// fork.
fn fork_restore_and_update(
  ann: web.Client,
  bo: web.Client,
  id: Str,
  edits: Str,
  revision: Int,
) -> Draft {
  saved = ann.get_json<Draft>("/plans/{id}")
  fork = call(bo, "PATCH", "/borrowed/{id}", edits, 201).parse_json<Loan>().plan

  _ = call(ann, "PATCH", "/plans/{id}", `{"title":"Cells"}`, 200)
  wanted = json.object().put("revision", revision).finish()
  restored = call(ann, "POST", "/plans/{id}/restore", wanted, 200).parse_json<Draft>()
  if restored != saved { panic("the restored plan is different") }

  updated = call(bo, "POST", "/borrowed/{id}/update", `{}`, 200).parse_json<Loan>().plan
  if updated != fork { panic("the update changed the fork") }
  updated
}

fn main() {
  io.make_folders("data")
  for (name, bytes) in old_data { io.save("data/{name}", bytes) }
  server = start()
  for name in ["head", "Di  Two", "علی\u{200c}رضا", "Rene\u{301}"] { _ = client("/login", name) }
  (ann, bo) = (client("/login", "ann"), client("/login", "bo"))
  for list in ["periods", "departments"] {
    if ann.get_json<Page>("/{list}").items.size != 1 { panic("the {list} weren't kept") }
  }

  [cells, other] = ann.get_json<Page>("/plans").items else panic("Ann's plans are missing")
  retimed =
    fork_restore_and_update(ann, bo, cells.id, `{"activities":[{"title":"Lab","minutes":50}]}`, 2)
  if retimed.title != "\u{200b}"
      or retimed.activities != [Activity { title: "Lab", minutes: 50, notes: "" }] {
    panic("the fork doesn't have Ann's title and Bo's lab")
  }

  retitled = fork_restore_and_update(ann, bo, other.id, `{"title":"Mine"}`, 1)
  if retitled.activities.map(activity => activity.title) != ["\u{200b}", "a\u{0}b"] {
    panic("the fork doesn't have Ann's activities")
  }

  if exec.stop(server, :term, 10s) is not :exited(0) { panic("the server didn't stop cleanly") }
}
