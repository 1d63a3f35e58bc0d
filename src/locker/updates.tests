import json
import server/scenarios { Reply, kill, start, stored_rows }
import ../helpers {
  Loss, School, SentActivity, activity, cells, down_from, period_json, plan_json, revisions_of,
  send_restore, send_update, with_school,
}

// Returns the `newer` of Bo's only loan, which has to be the same listed as shown.
fn School.newer(self, id: Str) -> Text {
  shown = @bo.get("/borrowed/{id}").json_at("newer")
  expect @bo.get("/borrowed").json_at("items.0.newer") == shown
  shown
}

test "a fork says when its original has a later revision" with scenarios {
  with_school(school => {
    id = school.lend_plan("Cells", cells())
    school.revise(id, plan_json(activities: cells("Aprons")))
    expect school.newer(id) == "null"
    expect school.bo.patch("/borrowed/{id}", `{"title":"Mine"}`).json_at("newer") == "null"

    school.revise(id, plan_json(activities: cells("Goggles")))
    expect school.newer(id) == "3"
    edited = school.bo.patch("/borrowed/{id}", `{"title":"Still mine"}`)
    expect edited.int_at("newer") == 3

    expect school.bo.delete("/plans/{edited.text_at("plan.id")}").status() == 204
    expect school.newer(id) == "null"
  })
}

test "a fork says nothing of an original that's out of the borrower's reach" with scenarios {
  with_school(school => {
    (id, _) = school.fork_cells()
    before = school.bo.get("/borrowed/{id}").body
    school.revise(id, plan_json(activities: cells("Goggles")))
    school.put_out_of_reach(id, each(Loss.all))
    expect school.newer(id) == "null" and school.bo.get("/borrowed/{id}").body == before
  })
}

fn expect_updated(reply: Reply, title: Str, activities: [SentActivity]) {
  expect reply.status() == 200 and reply.text_at("status") == "forked"
  expect reply.text_at("plan.title") == title and reply.json_at("newer") == "null"
  expect json.decode<List<SentActivity>>(reply.json_at("plan.activities")) == activities
}

// Sends Bo's update, which has to be refused like this and change nothing.
fn School.refused_update(self, id: Str, status: Int, code: Str, prefer: Str? = none) -> Reply {
  before = [stored_rows("plans"), stored_rows("history"), stored_rows("loans")]
  reply = send_update(@bo, id, prefer)
  expect reply.status() == status and reply.text_at("error") == code
  expect [stored_rows("plans"), stored_rows("history"), stored_rows("loans")] == before
  reply
}

test "an update needs a loan, a fork, an original that's shared, and a later revision"
    with scenarios {
  with_school(school => {
    id = school.lend_plan("Cells", cells())
    for other in [school.ann, school.cy] { expect send_update(other, id).status() == 404 }
    expect school.ann.delete("/plans/{id}/share").status() == 204
    _ = school.refused_update(id, 409, "not_forked")

    expect school.ann.put("/plans/{id}/share", "").status() == 204
    expect school.bo.patch("/borrowed/{id}", `{"title":"Mine"}`).status() == 201
    _ = school.refused_update(id, 409, "up_to_date", "theirs")
    for body in [`{"prefer":"both"}`, `{"prefer":null}`, `{"title":"New"}`] {
      expect school.bo.post("/borrowed/{id}/update", body).status() == 400
    }

    expect school.ann.delete("/plans/{id}/share").status() == 204
    _ = school.refused_update(id, 409, "withdrawn")
    expect school.bo.delete("/borrowed/{id}").status() == 204
    _ = school.refused_update(id, 404, "not_found")
  })
}

test "a first edit forks the original as it is then, and not as it was last read" with scenarios {
  with_school(school => {
    (bo, id) = (school.bo, school.lend_plan("Cells", cells()))
    expect bo.get("/borrowed/{id}").int_at("plan.revision") == 1
    school.revise(id, plan_json(activities: cells("Goggles")))

    bos = [activity("Quiz", 5), activity("Lab", 35), activity("Recap", 10)]
    forked = bo.patch("/borrowed/{id}", plan_json(activities: bos))
    expect forked.status() == 201 and forked.json_at("plan.activities") == json.encode(bos)
    expect forked.int_at("plan.credit.revision") == 2 and forked.json_at("newer") == "null"
    _ = school.refused_update(id, 409, "up_to_date")
  })
}

test "a fork that was given back isn't updated, even if the plan is borrowed again" with scenarios {
  with_school(school => {
    (bo, (id, fork)) = (school.bo, school.fork_cells())
    expect bo.delete("/borrowed/{id}").status() == 204
    expect bo.put("/borrowed/{id}", "").status() == 204
    school.revise(id, `{"title":"Hers"}`)
    expect bo.get("/borrowed/{id}").text_at("status") == "following" and school.newer(id) == "null"
    _ = school.refused_update(id, 409, "not_forked")

    kept = bo.get("/plans/{fork}")
    expect kept.text_at("title") == "Mine" and kept.text_at("owner.name") == "bo"
    expect kept.int_at("revision") == 1
  })
}

test "an update has to fit its period as it is now" with scenarios {
  with_school(school => {
    (id, _) = school.fork_cells()
    school.revise(id, plan_json(activities: cells("Goggles")))
    expect school.head.put("/periods/{school.single}", period_json("Single", 45)).status() == 200
    expect school.refused_update(id, 422, "runs_over").int_at("minutes_over") == 5
    expect school.bo.get("/borrowed/{id}").int_at("plan.revision") == 1 and school.newer(id) == "2"

    shorter = [activity("Quiz", 10), activity("Lab", 25), activity("Recap", 10)]
    school.revise(id, plan_json(activities: shorter))
    expect_updated(send_update(school.bo, id), "Mine", shorter)
  })
}

test "an update is one edit of the fork, and restoring doesn't move the base back" with scenarios {
  with_school(school => {
    (ann, bo) = (school.ann, school.bo)
    longer = [activity("Quiz", 20), activity("Lab", 60), activity("Recap", 20)]
    (id, _) = school.fork_cells(plan_json(period: school.double, activities: longer))
    school.revise(id, plan_json(activities: cells("Goggles")))
    original = ann.get("/plans/{id}").body
    expect school.newer(id) == "2"

    updated = send_update(bo, id)
    expect_updated(updated, "Cells", [longer[0], activity("Lab", 60, "Goggles"), longer[2]])
    expect updated.int_at("plan.revision") == 2 and updated.int_at("plan.credit.revision") == 1
    expect updated.text_at("plan.period") == school.double
    expect bo.get("/borrowed/{id}").body == updated.body
    _ = school.refused_update(id, 409, "up_to_date")

    restored = send_restore(bo, updated.text_at("plan.id"), 1)
    expect restored.json_at("activities") == json.encode(longer) and school.newer(id) == "null"
    expect ann.get("/plans/{id}").body == original and revisions_of(ann, id) == [2, 1]
  })
}

test "a preference settles the clashes, and nothing else" with scenarios {
  with_school(school => {
    (id, _) =
      school.fork_cells(plan_json(activities: [activity("Lab", 35, "Pairs"), activity("Quiz", 15)]))
    anns = [activity("Quiz", 5, "Oral"), activity("Lab", 35, "Goggles"), activity("Recap", 10)]
    school.revise(id, plan_json("Cell walls", activities: anns))
    expect school.refused_update(id, 409, "both_changed").json_at("parts")
      == `["outline","activities[0].notes"]`
    if each(true, false) {
      merged = [activity("Lab", 35, "Pairs"), activity("Quiz", 15, "Oral")]
      expect_updated(send_update(school.bo, id, "mine"), "Cell walls", merged)
    } else {
      expect_updated(send_update(school.bo, id, "theirs"), "Cell walls", anns)
    }
  })
}

test "an activity that the borrower kept doesn't clash again" with scenarios {
  with_school(school => {
    (quiz, recap) = (activity("Quiz", 10), activity("Recap", 10, "Exit slip"))
    (id, _) = school.fork_cells(plan_json(activities: [quiz, activity("Lab", 30), recap]))
    school.revise(id, plan_json(activities: [quiz, activity("Lab", 40, "Goggles")]))
    expect school.refused_update(id, 409, "both_changed").json_at("parts") == `["outline"]`

    merged = [quiz, activity("Lab", 30, "Goggles"), recap]
    expect_updated(send_update(school.bo, id, "mine"), "Cells", merged)
    school.revise(id, `{"title":"Cell walls"}`)
    expect_updated(send_update(school.bo, id), "Cell walls", merged)
  })
}

// Only the outline clashes, and each preference gives those activities.
fn School.expect_outline_clash(self, id: Str, if_mine: [SentActivity], if_theirs: [SentActivity]) {
  expect @refused_update(id, 409, "both_changed").json_at("parts") == `["outline"]`
  expect @newer(id) == "2"
  if each(true, false) {
    expect_updated(send_update(@bo, id, "mine"), "Cells", if_mine)
  } else {
    expect_updated(send_update(@bo, id, "theirs"), "Cells", if_theirs)
  }
}

test "the owner's notes for an activity that the borrower renamed clash" with scenarios {
  with_school(school => {
    bos = [activity("Quiz", 10), activity("Practical", 30), activity("Recap", 10)]
    (id, _) = school.fork_cells(plan_json(activities: bos))
    school.revise(id, plan_json(activities: cells("Goggles")))
    school.expect_outline_clash(id, bos, cells("Goggles"))
  })
}

test "renaming one activity doesn't keep out the owner's notes for another" with scenarios {
  with_school(school => {
    bos = [activity("Quiz", 10), activity("Practical", 30), activity("Recap", 10)]
    anns = [activity("Quiz", 10, "Oral"), activity("Lab", 30), activity("Recap", 10)]
    (id, _) = school.fork_cells(plan_json(activities: bos))
    school.revise(id, plan_json(activities: anns))
    expect_updated(send_update(school.bo, id), "Cells", [anns[0], bos[1], bos[2]])
  })
}

test "the borrower's notes for a quiz clash with the owner's adding another" with scenarios {
  with_school(school => {
    bos = [activity("Lab", 40), activity("Quiz", 10, "On the lab")]
    anns = [activity("Quiz", 10), activity("Lab", 30, "Goggles"), activity("Quiz", 10)]
    (id, _) = school.fork_cells(plan_json(activities: bos), base: [
      activity("Lab", 40),
      activity("Quiz", 10),
    ])
    school.revise(id, plan_json(activities: anns))
    school.expect_outline_clash(id, [activity("Lab", 40, "Goggles"), bos[1]], anns)
  })
}

fn two_quizzes(closing_notes: Str) -> List<SentActivity> {
  [activity("Quiz", 10, "a"), activity("Lab", 30), activity("Quiz", 10, closing_notes)]
}

test "the owner's notes for a quiz clash with the borrower's dropping another" with scenarios {
  with_school(school => {
    bos = [activity("Lab", 40), activity("Quiz", 10, "b")]
    (id, _) = school.fork_cells(plan_json(activities: bos), base: two_quizzes("b"))
    school.revise(id, plan_json(activities: two_quizzes("fixed")))
    school.expect_outline_clash(id, bos, two_quizzes("fixed"))
  })
}

test "quizzes that were only retimed still match by place" with scenarios {
  with_school(school => {
    bos = [activity("Quiz", 5, "a"), activity("Lab", 40), activity("Quiz", 5, "b")]
    (id, _) = school.fork_cells(plan_json(activities: bos), base: two_quizzes("b"))
    school.revise(id, plan_json(activities: two_quizzes("fixed")))
    merged = [bos[0], bos[1], activity("Quiz", 5, "fixed")]
    expect_updated(send_update(school.bo, id), "Cells", merged)
  })
}

test "an update shows nothing that was written while the original was withdrawn" with scenarios {
  with_school(school => {
    (ann, bo, (id, _)) = (school.ann, school.bo, school.fork_cells())
    expect ann.delete("/plans/{id}/share").status() == 204
    school.revise(id, `{"title":"Secret"}`)
    expect school.newer(id) == "null"
    refusal = school.refused_update(id, 409, "withdrawn")

    school.revise(id, `{"title":"Cells"}`)
    expect ann.put("/plans/{id}/share", "").status() == 204 and school.newer(id) == "3"
    updated = send_update(bo, id)
    expect_updated(updated, "Mine", cells())
    expect updated.int_at("plan.revision") == 2
    history = bo.get("/plans/{updated.text_at("plan.id")}/revisions")
    for reply in [refusal, updated, history] { expect not reply.contains("Secret") }

    expect ann.delete("/plans/{id}").status() == 204
    expect school.refused_update(id, 409, "withdrawn").body == refusal.body
  })
}

test "a base outlasts the owner's history, and a restart" with scenarios {
  set_time_limit(5m)
  with_school(school => {
    (ann, (id, _)) = (school.ann, school.fork_cells())
    for i in 1..=25 { school.revise(id, plan_json(activities: cells("v{i}"))) }
    expect revisions_of(ann, id) == down_from(26, 6)
    expect ann.get("/plans/{id}/revisions/5").status() == 404

    others = List.filled_by(100, _ => school.write_plan(ann, "Other"))
    for other in others {
      for _ in 0..20 { school.revise(other, `{"title":"Other"}`) }
    }

    for _ in 0..2 {
      expect revisions_of(ann, id) == [26]
      for other in others { expect revisions_of(ann, other) == down_from(21, 1) }
      kill()
      start([])
    }

    expect_updated(send_update(school.bo, id), "Mine", cells("v25"))
  })
}

test "an update's activities may have 64 KiB of titles and notes" with scenarios {
  with_school(school => {
    quiz = activity("Quiz", 10, "é".repeat(16_384))
    (id, _) =
      school.fork_cells(plan_json(activities: [quiz, activity("Lab", 30), activity("Recap", 10)]))
    room = 32_768 - "QuizLabRecap".size
    school.revise(id, plan_json(activities: cells("n".repeat(room + 1))))
    _ = school.refused_update(id, 413, "too_large")

    anns = cells("n".repeat(room))
    school.revise(id, plan_json(activities: anns))
    updated = send_update(school.bo, id)
    expect_updated(updated, "Cells", [quiz, anns[1], anns[2]])
    expect send_restore(school.bo, updated.text_at("plan.id"), 2).status() == 200
  })
}

test "an update is refused for a clash, then for its size, and only then for its period"
    with scenarios {
  with_school(school => {
    bos = [activity("Quiz", 10, "m".repeat(40_000)), activity("Lab", 30), activity("Recap", 10)]
    (id, _) = school.fork_cells(plan_json("Mine", activities: bos))
    school.revise(id, plan_json("Hers", activities: cells("t".repeat(40_000))))
    expect school.head.put("/periods/{school.single}", period_json("Single", 45)).status() == 200

    expect school.refused_update(id, 409, "both_changed").json_at("parts") == `["title"]`
    _ = school.refused_update(id, 413, "too_large", "mine")
    expect school.bo.get("/borrowed/{id}").int_at("plan.revision") == 1 and school.newer(id) == "2"
  })
}
