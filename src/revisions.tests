import json
import time
import server/scenarios { TestClient, checkpoint, move_clock, power_loss, start, stored_rows }
import ./helpers {
  activity, cells, created_id, down_from, id_of, lasting, period_json, plan_json, retimed,
  revisions_of, send_restore, with_school,
}

fn edit_times(teacher: TestClient, id: Str, count: Int) {
  for i in 1..=count {
    expect teacher.patch("/plans/{id}", "\{\"title\":\"v{i}\"}").status() == 200
  }
}

test "each revision reads as it was saved, and says when that was" with scenarios {
  with_school(school => {
    (ann, began) = (school.ann, checkpoint().at)
    first = ann.post("/plans", plan_json("Cells", school.single, lasting([10, 40])))
    path = "/plans/{first.text_at("id")}"
    move_clock(1h)
    second = ann.patch(path, plan_json("Cells 2", school.double, lasting([100])))
    move_clock(1h)
    third = ann.patch(path, retimed([50, 50]))
    power_loss()
    start([])

    list = ann.get("{path}/revisions")
    expect list.int_at("items.size") == 3 and not list.contains("activities")
    for hours, saved in [first, second, third] {
      (kept, item) = (ann.get("{path}/revisions/{hours + 1}"), "items.{2 - hours}")
      expect kept.json_at("activities") == saved.json_at("activities")
      for field in ["revision", "title", "period", "minutes", "fits_period"] {
        expect kept.json_at(field) == saved.json_at(field)
        expect list.json_at("{item}.{field}") == saved.json_at(field)
      }

      saved_at = kept.text_at("saved_at")
      expect saved_at.ends_with("Z") and list.text_at("{item}.saved_at") == saved_at
      expect time.parse(saved_at) is some(at)
        and 0s <= at - (Moment.from_ms(began) + 1h * hours) < 1s
    }

    expect school.head.put("/periods/{school.single}", period_json("Single", 45)).status() == 200
    oldest = ann.get("{path}/revisions/1")
    expect oldest.json_at("fits_period") == "false" and oldest.int_at("minutes") == 50
    for n in ["0", "-1", "4", "one"] { expect ann.get("{path}/revisions/{n}").status() == 404 }
  })
}

test "only its owner reads a plan's history" with scenarios {
  with_school(school => {
    (lent, private) = (school.lend_plan("Cells"), school.write_plan(school.ann, "Exam"))
    for id in [lent, private] { edit_times(school.ann, id, 1) }
    for route in ["revisions", "revisions/1", "revisions/2", "revisions/9"] {
      refusal = school.bo.get("/plans/{lent}/{route}")
      expect refusal.status() == 403 and refusal.text_at("error") == "not_yours"
      missing = school.bo.get("/plans/nothing/{route}")
      expect missing.status() == 404
      for (other, id) in [(school.cy, lent), (school.head, lent), (school.bo, private)] {
        expect other.get("/plans/{id}/{route}").body == missing.body
      }
    }
  })
}

test "a history's pages have each revision once, even if the plan is edited meanwhile"
    with scenarios {
  with_school(school => {
    ann = school.ann
    (id, other) = (school.write_plan(ann, "Cells"), school.write_plan(ann, "Enzymes"))
    for plan in [id, other] { edit_times(ann, plan, 3) }
    for limit in 1..=5 { expect revisions_of(ann, id, limit) == [4, 3, 2, 1] }

    cursor = ann.get("/plans/{id}/revisions?limit=1").text_at("next")
    edit_times(ann, id, 1)
    rest = ann.get("/plans/{id}/revisions?limit=3&from={cursor}")
    expect rest.int_at("items.0.revision") == 3 and rest.json_at("next") == "null"
    for from in [cursor, "2", "nonsense"] {
      expect ann.get("/plans/{other}/revisions?from={from}").int_at("items.size") == 4
    }
  })
}

test "a plan keeps 20 earlier revisions" with scenarios {
  with_school(school => {
    (ann, id) = (school.ann, school.write_plan(school.ann, "Cells"))
    edit_times(ann, id, 20)
    expect revisions_of(ann, id) == down_from(21, 1)
    edit_times(ann, id, 1)
    expect revisions_of(ann, id) == down_from(22, 2)
    expect ann.get("/plans/{id}/revisions/1").status() == 404
  })
}

test "a fork has only its own history, and deleting a plan deletes its history" with scenarios {
  with_school(school => {
    (ann, bo, id) = (school.ann, school.bo, school.lend_plan("Cells"))
    edit_times(ann, id, 2)
    fork = bo.patch("/borrowed/{id}", `{"title":"Mine"}`).text_at("plan.id")
    expect revisions_of(bo, fork) == [1]
    expect bo.patch("/borrowed/{id}", retimed([50])).status() == 200

    expect stored_rows("history").size == 3
    expect ann.delete("/plans/{id}").status() == 204
    expect stored_rows("history").size == 1 and revisions_of(bo, fork) == [2, 1]
    expect bo.get("/plans/{fork}/revisions/1").text_at("title") == "Mine"
  })
}

test "a teacher keeps 2,000 earlier revisions, and loses the one replaced longest ago"
    with scenarios {
  set_time_limit(5m)
  with_school(school => {
    (ann, bo) = (school.ann, school.bo)
    bos = school.write_plan(bo, "Enzymes")
    edit_times(bo, bos, 1)

    // "Second" is replaced second, though it has the lower id, and by the clock it's earlier.
    (second, first) = (school.write_plan(ann, "Second"), school.write_plan(ann, "First"))
    edit_times(ann, first, 1)
    move_clock(-1h)
    edit_times(ann, second, 18)
    edit_times(ann, first, 1)
    full = List.filled_by(99, _ => school.write_plan(ann, "Full"))
    for id in full { edit_times(ann, id, 20) }
    power_loss()
    start([])

    // She's at the limit, but a plan that's at its own makes room for itself.
    edit_times(ann, full[0], 1)
    expect revisions_of(ann, full[0]) == down_from(22, 2) and revisions_of(ann, first) == [3, 2, 1]

    // Nor does an edit of Bo's, or one that's refused, cost her anything.
    edit_times(bo, bos, 1)
    expect ann.patch("/plans/{second}", retimed([1])).status() == 422
    expect revisions_of(ann, first) == [3, 2, 1]

    edit_times(ann, second, 1)
    expect revisions_of(ann, first) == [3, 2] and revisions_of(ann, second) == down_from(20, 1)
    edit_times(ann, second, 1)
    expect revisions_of(ann, first) == [3, 2] and revisions_of(ann, second) == down_from(21, 2)

    // Deleting a plan makes room.
    expect ann.delete("/plans/{full[1]}").status() == 204
    edit_times(ann, first, 1)
    expect revisions_of(ann, first) == [4, 3, 2] and revisions_of(ann, second) == down_from(21, 2)
    expect revisions_of(bo, bos) == [3, 2, 1]
  })
}

test "restoring is an edit that sends an earlier revision" with scenarios {
  with_school(school => {
    (ann, bo, id) = (school.ann, school.bo, school.lend_plan("Cells", cells()))
    expect ann.patch("/plans/{id}", `{"title":"Cells 2"}`).status() == 200
    expect ann.patch("/plans/{id}", plan_json(activities: [activity("Lab", 50)])).status() == 200
    expect revisions_of(ann, id) == [3, 2, 1]

    restored = send_restore(ann, id, 1)
    expect restored.status() == 200 and restored.int_at("revision") == 4
    expect restored.text_at("title") == "Cells" and restored.json_at("shared") == "true"
    expect restored.json_at("activities") == json.encode(cells())
    expect bo.get("/borrowed/{id}").json_at("plan") == restored.body

    expect send_restore(bo, id, 1).status() == 403
      and send_restore(bo, id, 9).text_at("error") == "not_yours"
    expect send_restore(school.cy, id, 1).status() == 404
      and send_restore(ann, id, 9).status() == 404
    for body in [`{}`, `{"revision":"1"}`, `{"revision":1,"title":"New"}`] {
      expect ann.post("/plans/{id}/restore", body).status() == 400
    }

    expect revisions_of(ann, id) == [4, 3, 2, 1]
    expect send_restore(ann, id, 4).int_at("revision") == 5
  })
}

test "the oldest revision can be restored, with its period, by the edit that drops it"
    with scenarios {
  with_school(school => {
    (ann, id) = (school.ann, school.lend_plan("Cells", cells()))
    expect ann.patch("/plans/{id}", plan_json("Long", school.double, lasting([100]))).status()
      == 200
    edit_times(ann, id, 19)
    expect send_restore(ann, id, 1).text_at("period") == school.single
    expect send_restore(ann, id, 1).status() == 404
  })
}

test "a restore is refused as an edit would be, and then changes nothing" with scenarios {
  with_school(school => {
    (ann, head, id) = (school.ann, school.head, school.lend_plan("Cells", cells()))
    expect head.put("/periods/{school.single}", period_json("Single", 45)).status() == 200
    expect ann.patch("/plans/{id}", retimed([10, 25, 10])).status() == 200
    before = (stored_rows("plans"), stored_rows("history"))

    over = send_restore(ann, id, 1)
    expect over.status() == 422 and over.int_at("minutes_over") == 5
    list = ann.get("/plans/{id}/revisions")
    expect list.json_at("items.0.fits_period") == "true"
    expect list.json_at("items.1.fits_period") == "false"

    expect head.delete("/periods/{school.single}").status() == 204
    expect send_restore(ann, id, 1).text_at("error") == "no_such_period"
    expect head.delete("/teachers/{id_of(ann)}/department").status() == 200
    expect send_restore(ann, id, 1).text_at("error") == "no_department"
    expect revisions_of(ann, id) == [2, 1]
    expect (stored_rows("plans"), stored_rows("history")) == before
  })
}

test "a revision whose period was removed can't be restored, even if one like it is added"
    with scenarios {
  with_school(school => {
    (ann, head, id) = (school.ann, school.head, school.lend_plan("Cells", cells()))
    expect head.delete("/periods/{school.single}").status() == 204
    period = created_id(head.post("/periods", period_json("Single", 50)))
    expect ann.get("/plans/{id}").json_at("fits_period") == "false"

    moved = ann.patch("/plans/{id}", plan_json(period: period))
    expect moved.status() == 200 and moved.int_at("revision") == 2
    expect moved.json_at("fits_period") == "true"
    refusal = send_restore(ann, id, 1)
    expect refusal.status() == 422 and refusal.text_at("error") == "no_such_period"
  })
}
