// Checks that data from before invisible titles were refused still works.
//
// The build of commit 88c51dc wrote old_titles/, and 4bb26fd began to refuse them. In that data, Bo
// has borrowed two of Ann's plans. She has retitled "Cells" as a zero-width space, and the other's
// title and activities' titles would all be refused now, as would the period's and the department's
// names.
import json
import web
import ./harness { Activity, Draft, Loan, Row, call, client, items, start_on, stop_cleanly }

const old_data = embed "old_titles/"

// Bo forks the plan, Ann retitles hers and restores that revision, and Bo catches up. Returns his
// fork.
fn fork_restore_and_update(
  ann: web.Client,
  bo: web.Client,
  id: Str,
  edits: Str,
  revision: Int,
) -> Draft {
  saved = ann.get_json<Draft>("/plans/{id}")
  fork = call(bo, "PATCH", "/borrowed/{id}", edits, 201).parse_json<Loan<Draft>>().plan

  _ = call(ann, "PATCH", "/plans/{id}", `{"title":"Cells"}`, 200)
  wanted = json.object().put("revision", revision).finish()
  restored = call(ann, "POST", "/plans/{id}/restore", wanted, 200).parse_json<Draft>()
  if restored != saved { panic("the restored plan is different") }

  updated = call(bo, "POST", "/borrowed/{id}/update", `{}`, 200).parse_json<Loan<Draft>>().plan
  if updated != fork { panic("the update changed the fork") }
  updated
}

fn main() {
  server = start_on(old_data)
  for name in ["head", "Di  Two", "علی\u{200c}رضا", "Rene\u{301}"] { _ = client("/login", name) }
  (ann, bo) = (client("/login", "ann"), client("/login", "bo"))
  for list in ["periods", "departments"] {
    if items<Row>(ann, "/{list}").size != 1 { panic("the {list} weren't kept") }
  }

  [cells, other] = items<Row>(ann, "/plans") else panic("Ann's plans are missing")
  retimed =
    fork_restore_and_update(ann, bo, cells.id, `{"activities":[{"title":"Lab","minutes":50}]}`, 2)
  if retimed.title != "\u{200b}"
      or retimed.activities != [Activity { title: "Lab", minutes: 50, notes: "" }] {
    panic("the fork doesn't have Ann's title and Bo's lab")
  }

  retitled = fork_restore_and_update(ann, bo, other.id, `{"title":"Mine"}`, 1)
  if retitled.activities.map(activity => activity.title) != ["\u{200b}", "a\u{0}b"] {
    panic("the fork doesn't have Ann's activities")
  }

  stop_cleanly(server)
}
