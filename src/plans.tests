import json
import server/scenarios { anonymous, power_loss, start }
import ./helpers { id_of, lasting, period_json, plan_json, retimed, sign_up, with_school }

test "a plan that fills its period is saved, and outlasts a power failure" with scenarios {
  with_school(school => {
    activities =
      `[{"title":"Quiz","minutes":10,"notes":"No books"},{"title":"Lab","minutes":40,"notes":""}]`
    body = json.object().put("title", "Cells").put("period", school.single)
    saved =
      school.ann.post("/plans", body.put("activities", json.decode<json.Tree>(activities)).finish())
    expect saved.status() == 201

    power_loss()
    start([])
    plan = school.ann.get("/plans/{saved.text_at("id")}")
    expect plan.body == saved.body and plan.json_at("activities") == activities
    expect plan.text_at("owner.name") == "ann" and plan.int_at("minutes") == 50
    expect school.ann.get("/plans").text_at("items.0.title") == "Cells"
  })
}

test "a refusal says how many minutes a plan runs over or short" with scenarios {
  with_school(school => {
    over = school.ann.post("/plans", plan_json("Cells", school.single, lasting([30, 21])))
    expect over.status() == 422
      and over.body
        == `{"error":"runs_over","message":"The activities run 1 minute over the period.","minutes_over":1}`

    short = school.ann.post("/plans", plan_json("Cells", school.single, lasting([30, 5])))
    expect short.status() == 422
      and short.body
        == `{"error":"runs_short","message":"The activities run 15 minutes short of the period.","minutes_short":15}`

    empty = school.ann.post("/plans", plan_json("Cells", school.double, lasting([])))
    expect empty.int_at("minutes_short") == 100
    expect school.ann.get("/plans").int_at("items.size") == 0
  })
}

test "a plan needs a title, a real period and activities that take time" with scenarios {
  with_school(school => {
    for lengths in [[50, 0], [60, -10], [Int.max_value(), Int.max_value()]] {
      expect school.ann.post("/plans", plan_json("Cells", school.single, lasting(lengths))).status()
        == 400
    }

    expect school.ann.post("/plans", plan_json(" ", school.single, lasting([50]))).status() == 400
    expect school.ann.post("/plans", plan_json("Cells", "lunch", lasting([50]))).text_at("error")
      == "no_such_period"
  })
}

test "a title has up to 200 characters, and an activity up to a million minutes" with scenarios {
  with_school(school => {
    (ann, single) = (school.ann, school.single)
    expect ann.post("/plans", plan_json("é".repeat(200), single, lasting([50]))).status() == 201
    expect ann.post("/plans", plan_json("e".repeat(201), single, lasting([50]))).status() == 400
    expect ann.post("/plans", plan_json("Cells", single, lasting([1_000_000])))
        .int_at("minutes_over")
      == 999_950
    expect ann.post("/plans", plan_json("Cells", single, lasting([1_000_001]))).status() == 400
  })
}

test "only a teacher in a department writes plans" with scenarios {
  with_school(school => {
    plan = plan_json("Cells", school.single, lasting([50]))
    expect anonymous().post("/plans", plan).status() == 401
    for outsider in [sign_up("stranger"), school.head] {
      expect outsider.post("/plans", plan).text_at("error") == "no_department"
    }
  })
}

test "nobody else sees a private plan" with scenarios {
  with_school(school => {
    id = school.write_plan(school.ann, "Cells")
    for other in [school.bo, school.cy, school.head] {
      expect other.get("/plans/{id}").status() == 404
      expect other.get("/plans").int_at("items.size") == 0
    }
  })
}

test "a plan stays as written when its period changes, and says so" with scenarios {
  with_school(school => {
    path = "/plans/{school.write_plan(school.ann, "Cells")}"
    expect school.ann.get(path).json_at("fits_period") == "true"

    expect school.head.put("/periods/{school.single}", period_json("Single", 45)).status() == 200
    plan = school.ann.get(path)
    expect plan.json_at("fits_period") == "false" and plan.int_at("minutes") == 50
    expect school.ann.post("/plans", plan_json("Cells", school.single, lasting([50])))
        .int_at("minutes_over")
      == 5

    expect school.head.delete("/periods/{school.single}").status() == 204
    expect school.ann.get(path).body == plan.body
  })
}

test "an edit changes only the parts that it sends" with scenarios {
  with_school(school => {
    (ann, path) = (school.ann, "/plans/{school.write_plan(school.ann, "Cells")}")
    renamed = ann.patch(path, `{"title":"Cell walls"}`)
    expect renamed.text_at("title") == "Cell walls" and renamed.int_at("activities.size") == 2

    expect ann.patch(path, retimed([5, 5, 40])).status() == 200
    plan = ann.get(path)
    expect plan.text_at("title") == "Cell walls" and plan.int_at("activities.size") == 3
    expect plan.int_at("revision") == 3

    expect ann.patch(path, plan_json("Cells", school.double, lasting([60, 40]))).int_at("minutes")
      == 100
  })
}

test "a refused edit leaves the plan as it was" with scenarios {
  with_school(school => {
    (ann, path) = (school.ann, "/plans/{school.write_plan(school.ann, "Cells")}")
    before = ann.get(path).body
    expect ann.patch(path, plan_json("New", school.single, lasting([53]))).int_at("minutes_over")
      == 3
    expect ann.patch(path, plan_json(period: school.double)).int_at("minutes_short") == 50
    for body in [`{}`, `{"title":null}`, `{"owner":"bo"}`] {
      expect ann.patch(path, body).status() == 400
    }

    expect ann.get(path).body == before
  })
}

test "after its period changes, a plan's next edit has to fill the new length" with scenarios {
  with_school(school => {
    path = "/plans/{school.write_plan(school.ann, "Cells")}"
    expect school.head.put("/periods/{school.single}", period_json("Single", 45)).status() == 200
    expect school.ann.patch(path, `{"title":"New"}`).int_at("minutes_over") == 5
    expect school.ann.patch(path, retimed([45])).json_at("fits_period") == "true"
  })
}

test "only its owner edits or deletes a plan" with scenarios {
  with_school(school => {
    path = "/plans/{school.write_plan(school.ann, "Cells")}"
    for other in [school.bo, school.cy, school.head] {
      expect other.patch(path, retimed([1])).status() == 404
      expect other.delete(path).status() == 404
    }

    expect school.ann.delete(path).status() == 204
    expect school.ann.get(path).status() == 404
  })
}

test "a teacher with no department can still read and delete their plans" with scenarios {
  with_school(school => {
    path = "/plans/{school.write_plan(school.ann, "Cells")}"
    expect school.head.delete("/teachers/{id_of(school.ann)}/department").status() == 200
    expect school.ann.get(path).status() == 200
    expect school.ann.patch(path, retimed([50])).text_at("error") == "no_department"
    expect school.ann.delete(path).status() == 204
  })
}
