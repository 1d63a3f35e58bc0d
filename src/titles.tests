// What a request may send as a title or a name, on every route that takes one.
import json
import server/scenarios { Reply, stored_rows }
import ./helpers { School, activity, cells, edit_json, period_json, with_school }

// Sends the text in each place that takes a title or a name, and returns the field and the reply.
// Ann has lent the plan `id` to Bo.
fn send_everywhere(school: School, id: Str, text: Str) -> List<(Text, Reply)> {
  var replies = List<(Text, Reply)>()
  for (field, body) in [
    ("title", edit_json(cells(), text, school.single)),
    ("activities[0].title", edit_json([activity(text, 50)], "Cells", school.single)),
  ] {
    replies.push((field, school.ann.post("/plans", body)))
    replies.push((field, school.ann.patch("/plans/{id}", body)))
    replies.push((field, school.bo.patch("/borrowed/{id}", body)))
  }

  added = school.head.post("/periods", period_json(text, 100))
  period = if added.status() == 201 { added.text_at("id") } else { school.double }
  replies.push(("name", added))
  replies.push(("name", school.head.put("/periods/{period}", period_json(text, 100))))
  replies.push(("name", school.head.post("/departments", json.object().put("name", text).finish())))
  replies
}

fn expect_refused(school: School, id: Str, text: Str) {
  tables = ["plans", "history", "loans", "periods", "departments"]
  before = tables.map(name => stored_rows(name))
  for (field, reply) in send_everywhere(school, id, text) {
    expect reply.status() == 400 and reply.text_at("field") == field
  }

  expect tables.map(name => stored_rows(name)) == before
}

fn expect_saved(school: School, id: Str, text: Str) {
  for (field, reply) in send_everywhere(school, id, text) {
    expect reply.status() is 200 | 201
    is_loan = reply.body.contains(`"status":"forked"`)
    path = field.replace("[0]", ".0")
    expect reply.text_at(if is_loan { "plan.{path}" } else { path }) == text
  }
}

test "text that's invisible or has a control character is refused, but not as notes"
    with scenarios {
  with_school(school => {
    id = school.lend_cells()
    for text in [" ", "\u{200b}", "\u{feff} \u{2060}", "a\u{0}b"] {
      expect_refused(school, id, text)
      noted = school.ann.patch("/plans/{id}", edit_json(cells(text)))
      expect noted.text_at("activities.1.notes") == text
    }

    expect school.bo.get("/borrowed/{id}").text_at("status") == "following"
  })
}

test "a title with a joiner or a tab is saved as it's sent" with scenarios {
  with_school(school => {
    id = school.lend_cells()
    for text in ["a\u{200c}b", "a\tb"] { expect_saved(school, id, text) }
  })
}
