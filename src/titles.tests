// What a request may send as a title or a name, on every route that takes one.
import json
import random
import server/scenarios { Reply, stored_rows }
import ./helpers { School, activity, cells, period_json, plan_json, with_school }

// Sends the text in each place that takes a title or a name, and returns the field and the reply.
// Ann has lent the plan `id` to Bo.
fn send_everywhere(school: School, id: Str, text: Str) -> List<(Text, Reply)> {
  var replies = List<(Text, Reply)>()
  for (field, body) in [
    ("title", plan_json(text, school.single, cells())),
    ("activities[0].title", plan_json("Cells", school.single, [activity(text, 50)])),
  ] {
    replies.push((field, school.ann.post("/plans", body)))
    replies.push((field, school.ann.patch("/plans/{id}", body)))
    replies.push((field, school.bo.patch("/borrowed/{id}", body)))
  }

  added = school.head.post("/periods", period_json(text, 100))
  period = if added.status() == 201 { added.text_at("id") } else { school.double }
  replies.push(("name", added))
  replies.push(("name", school.head.put("/periods/{period}", period_json(text, 100))))
  replies.push(("name", school.head.post("/departments", json.object().put("name", text).finish())))
  replies
}

fn expect_refused(school: School, id: Str, text: Str) {
  tables = ["plans", "history", "loans", "periods", "departments"]
  before = tables.map(name => stored_rows(name))
  for (field, reply) in send_everywhere(school, id, text) {
    expect reply.status() == 400 and reply.text_at("field") == field
  }

  expect tables.map(name => stored_rows(name)) == before
}

fn expect_saved(school: School, id: Str, text: Str) {
  for (field, reply) in send_everywhere(school, id, text) {
    expect reply.status() is 200 | 201
    is_loan = reply.body.contains(`"status":"forked"`)
    path = field.replace("[0]", ".0")
    expect reply.text_at(if is_loan { "plan.{path}" } else { path }) == text
  }
}

test "text that's invisible or has a control character is refused, but not as notes"
    with scenarios {
  with_school(school => {
    id = school.lend_plan("Cells", cells())
    for text in [" ", "\u{200b}", "\u{feff} \u{2060}", "a\u{0}b"] {
      expect_refused(school, id, text)
      noted = school.ann.patch("/plans/{id}", plan_json(activities: cells(text)))
      expect noted.text_at("activities.1.notes") == text
    }

    expect school.bo.get("/borrowed/{id}").text_at("status") == "following"
  })
}

test "a title with a joiner or a tab is saved as it's sent" with scenarios {
  with_school(school => {
    id = school.lend_plan("Cells", cells())
    for text in ["a\u{200c}b", "a\tb"] { expect_saved(school, id, text) }
  })
}

table Kind  | samples: Str {
  visible   | "aЯ王𐐀.❤"
  space     | " \t\n\r\u{b}\u{85}\u{a0}\u{2028}\u{3000}"
  invisible | "\u{ad}\u{34f}\u{115f}\u{200b}\u{200d}\u{202e}\u{2800}\u{3164}\u{fe0f}\u{feff}\u{fff9}\u{13430}\u{e0041}"
  control   | "\u{0}\u{8}\u{1b}\u{1f}\u{7f}\u{80}\u{9f}"
}

test "a text is saved exactly when it has a visible character and no control one" (seed: u8)
    with scenarios {
  var rng = random.new(seed)
  with_school(school => {
    id = school.lend_plan("Cells", cells())

    // Each bit of `mix` says whether the text has that kind of character.
    for mix in 0..16 {
      kinds = Kind.all.filter(kind => ((mix >> Int(kind)) & 1) == 1)
      var chars = kinds.map(kind => kind.samples.char_list()[rng.below(kind.samples.char_count())])
      rng.shuffle(edit chars)
      text = chars.map(char => "{char}").join("")
      if kinds.has(:visible) and not kinds.has(:control) {
        expect_saved(school, id, text.repeat(mix))  // This keeps a name from being taken.
      } else {
        expect_refused(school, id, text)
      }
    }
  })
}
