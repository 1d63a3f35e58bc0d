// What the server keeps so that it can answer a write that's sent again under its idempotency key.
import json
import server/scenarios { stored_rows }
import ./helpers { School, SentActivity, created_id, with_school }

fn plan_with_notes(school: School, size: Int) -> Text {
  activities: List<SentActivity> = [
    SentActivity { title: "Lab", minutes: 50, notes: "n".repeat(size) },
  ]
  json.object()
    .put("title", "Cells")
    .put("period", school.single)
    .put("activities", activities)
    .finish()
}

fn stored_size() -> Int { stored_rows().sum(row => row.key.size + row.value.size) }

test "renaming a large plan doesn't store another copy of it each time" with scenarios {
  with_school(school => {
    id = created_id(school.ann.post("/plans", plan_with_notes(school, 60_000)))
    before = stored_size()
    for key in 0..10 {
      ann = school.ann.with_header("idempotency-key", "{key}")
      expect ann.patch("/plans/{id}", `{"title":"Cell"}`).status() == 200
    }

    expect stored_size() - before < 60_000
  })
}
