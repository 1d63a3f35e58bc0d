// Tests of the whole server. Each finds a new route by itself.
import server/access_test { Customer }
import server/request_search
import server/scenarios { TestClient, anonymous }
import server/two_worlds
import ./helpers {
  School, add_department, created_id, hire, id_of, lasting, log_in, open_school, period_json,
  plan_json, retimed, send_restore, send_update, set_department, with_server,
}

// A customer, to these tests, is one department.
fn set_up_customer(name: Str) -> Customer {
  head = log_in("head")
  period = created_id(head.post("/periods", period_json("Period of {name}", 50)))
  department = add_department(head, "Department of {name}")
  (teacher, spare) = (hire(head, name, department), log_in(name))
  plan = created_id(teacher.post("/plans", plan_json("Plan of {name}", period, lasting([10, 40]))))
  expect teacher.patch("/plans/{plan}", plan_json("Plan of {name}", period, lasting([50]))).status()
    == 200
  expect send_restore(teacher, plan, 1).status() == 200
  expect teacher.put("/plans/{plan}/share", "").status() == 204
  colleague = hire(head, "{name}-colleague", department)
  expect colleague.put("/borrowed/{plan}", "").status() == 204
  other = created_id(colleague.post("/plans", plan_json("Other of {name}", period, lasting([50]))))
  expect colleague.put("/plans/{other}/share", "").status() == 204
  expect teacher.put("/borrowed/{other}", "").status() == 204
  expect teacher.patch("/borrowed/{other}", plan_json("Fork of {name}", period, lasting([50])))
      .status()
    == 201
  expect colleague.patch("/plans/{other}", plan_json("Other of {name}", period, lasting([25, 25])))
      .status()
    == 200
  expect send_update(teacher, other).status() == 200
  expect colleague.patch("/plans/{other}", plan_json("Other of {name}", period, lasting([50])))
      .status()
    == 200
  Customer {
    people: [teacher, colleague],
    staff: [head],
    staff_only: ["POST /periods", "/periods/:id", "POST /departments", "/teachers/*"],
    leavers: [(spare, spare.new_request("POST", "/logout", ""))],
  }
}

test "each route keeps customers apart" with scenarios {
  set_time_limit(5m)

  // Periods and the list of departments belong to the whole school.
  access_test.run(with_server, set_up_customer, [
    :shared("GET /periods"),
    :shared("GET /departments"),
    :shared_input("PATCH /borrowed/:id", "period"),
    :shared_input("POST /plans", "period"),
    :shared_input("PATCH /plans/:id", "period"),
  ])
}

test "no sequence of requests breaks a rule" (seed: request_search.Seed) with scenarios {
  request_search.run(with_server, seed, set_up_customer)
}

// two_worlds can't make up this route's body, so each scene below sends one.
fn guess_passwords(school: School) {
  for client in [school.bo, school.cy, school.head, anonymous()] {
    _ = client.post("/password", `{"password":"a wrong guess","new_password":"another password"}`)
  }
}

// Nor can it tell when this route would work.
fn try_updates(outsiders: [TestClient], id: Str) {
  for outsider in outsiders {
    _ = send_update(outsider, id)
    _ = send_update(outsider, id, "theirs")
  }
}

// Nor does it know what to search for.
fn searches_for(word: Str) -> List<Text> {
  ["/plans", "/shared", "/borrowed"].map(path => "{path}?q={word}&limit=1")
}

// This runs in two worlds, and Ann writes her plan in only one. The others then try every route,
// and the test fails if they're sent anything different.
test "nobody else can tell that Ann has a private plan" with scenarios {
  set_time_limit(5m)
  two_worlds.run(with_server, worlds => {
    school = open_school()
    _ = worlds.secretly(
      owner: school.ann,
      outsiders: [school.bo, school.cy, school.head, anonymous()],
      () => school.ann.post("/plans", plan_json("Cells", school.single, lasting([50]))),
    )
    worlds.also_get(searches_for("cells"))
    guess_passwords(school)
  })
}

test "no other department can tell that Ann has shared a plan" with scenarios {
  set_time_limit(5m)
  two_worlds.run(with_server, worlds => {
    school = open_school()
    plan = school.write_plan(school.ann, "Cells")
    _ = worlds.secretly(
      owner: school.ann,
      outsiders: [school.cy, school.head, anonymous()],
      () => school.ann.put("/plans/{plan}/share", ""),
    )
    worlds.also_get(searches_for("cells"))
    guess_passwords(school)
  })
}

test "a borrower can't tell that Ann has revised a plan that she withdrew" with scenarios {
  set_time_limit(5m)
  has_fork = each(false, true)
  two_worlds.run(with_server, worlds => {
    school = open_school()
    plan = school.lend_plan("Cells")
    if has_fork {
      expect school.bo.patch("/borrowed/{plan}", retimed([50])).status() == 201
    }

    expect school.ann.delete("/plans/{plan}/share").status() == 204
    _ = worlds.secretly(
      owner: school.ann,
      outsiders: [school.bo],
      () => school.ann.patch("/plans/{plan}", plan_json("Exam answers", school.double, lasting([
        100,
      ]))),
    )
    try_updates([school.bo], plan)
    _ = school.bo.patch("/borrowed/{plan}", retimed([50]))
    worlds.also_get(searches_for("exam"))
    guess_passwords(school)
  })
}

test "Ann can't tell that Bo has borrowed her plan and made a private fork" with scenarios {
  set_time_limit(5m)
  two_worlds.run(with_server, worlds => {
    school = open_school()
    plan = school.share_plan(school.ann, "Cells")
    forked = worlds.secretly(
      owner: school.bo,
      outsiders: [school.ann, school.cy, school.head],
      () => {
        expect school.bo.put("/borrowed/{plan}", "").status() == 204
        school.bo.patch("/borrowed/{plan}", plan_json("Bo's cells", school.single, lasting([50])))
      },
    )

    expect school.ann.patch("/plans/{plan}", retimed([25, 25])).status() == 200
    for outsider in [school.ann, school.cy, school.head] {
      for id in [plan, forked.text_at("plan.id")] {
        _ = outsider.patch("/borrowed/{id}", retimed([1]))
        try_updates([outsider], id)
      }
    }

    worlds.also_get(searches_for("cells"))
    guess_passwords(school)
  })
}

test "a borrower can't tell a plan that was deleted from one that was withdrawn" with scenarios {
  set_time_limit(5m)
  has_fork = each(false, true)
  two_worlds.run(with_server, worlds => {
    school = open_school()
    plan = school.lend_plan("Cells")
    if has_fork {
      expect school.bo.patch("/borrowed/{plan}", retimed([50])).status() == 201
    }

    expect school.ann.patch("/plans/{plan}", retimed([25, 25])).status() == 200
    _ = worlds.secretly_either(
      owner: school.ann,
      outsiders: [school.bo, school.cy],
      () => school.ann.delete("/plans/{plan}"),
      () => school.ann.delete("/plans/{plan}/share"),
    )

    // The minutes in a refusal would give away the hidden plan's period.
    for outsider in [school.bo, school.cy] { _ = outsider.patch("/borrowed/{plan}", retimed([1])) }
    try_updates([school.bo, school.cy], plan)
    worlds.also_get(searches_for("cells"))
    guess_passwords(school)
  })
}

test "a borrower who has left the department can't tell what Ann does there" with scenarios {
  set_time_limit(5m)
  is_unassigned = each(false, true)
  two_worlds.run(with_server, worlds => {
    school = open_school()
    (plan, bo_id) = (school.lend_plan("Cells"), id_of(school.bo))
    left = if is_unassigned {
      school.head.delete("/teachers/{bo_id}/department")
    } else {
      set_department(school.head, bo_id, school.history)
    }

    expect left.status() == 200
    _ = worlds.secretly(owner: school.ann, outsiders: [school.bo], () => {
      _ = school.share_plan(school.ann, "Enzymes")
      school.ann.patch("/plans/{plan}", plan_json("Exam answers", school.double, lasting([100])))
    })

    _ = school.bo.patch("/borrowed/{plan}", retimed([1]))
    try_updates([school.bo], plan)
    worlds.also_get(searches_for("exam"))
    guess_passwords(school)
  })
}

test "a borrower can't tell what Ann shares once she has left the department" with scenarios {
  set_time_limit(5m)
  two_worlds.run(with_server, worlds => {
    school = open_school()
    plan = school.lend_plan("Cells")
    expect set_department(school.head, id_of(school.ann), school.history).status() == 200
    _ = worlds.secretly(
      owner: school.ann,
      outsiders: [school.bo],
      () => school.ann.put("/plans/{plan}/share", ""),
    )
    _ = school.bo.patch("/borrowed/{plan}", retimed([1]))
    try_updates([school.bo], plan)
    worlds.also_get(searches_for("cells"))
    guess_passwords(school)
  })
}

test "a borrower can't tell what's in the history of a plan that they can see" with scenarios {
  set_time_limit(5m)
  two_worlds.run(with_server, worlds => {
    school = open_school()
    (ann, plan) = (school.ann, school.lend_plan("Cells"))
    expect school.bo.patch("/borrowed/{plan}", retimed([50])).status() == 201
    _ = worlds.secretly_either(
      owner: ann,
      outsiders: [school.bo],
      () => ann.patch("/plans/{plan}", plan_json("Exam answers", school.double, lasting([100]))),
      () => ann.patch("/plans/{plan}", `{"title":"Cells"}`),
    )

    expect ann.patch("/plans/{plan}", plan_json("Walls", school.single, lasting([25, 25]))).status()
      == 200
    worlds.also_get(["/plans/{plan}/revisions/2"])
    _ = send_restore(school.bo, plan, 2)
    try_updates([school.bo], plan)
    worlds.also_get(searches_for("exam"))
    guess_passwords(school)
  })
}

test "Ann can't tell that Bo has updated his private fork" with scenarios {
  set_time_limit(5m)
  two_worlds.run(with_server, worlds => {
    school = open_school()
    plan = school.lend_plan("Cells")
    expect school.bo.patch("/borrowed/{plan}", `{"title":"Mine"}`).status() == 201
    expect school.ann.patch("/plans/{plan}", retimed([50])).status() == 200
    _ = worlds.secretly(
      owner: school.bo,
      outsiders: [school.ann],
      () => send_update(school.bo, plan),
    )
    try_updates([school.ann], plan)
    guess_passwords(school)
  })
}
