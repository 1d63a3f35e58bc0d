// Requests that race, and a server that crashes. `simulate` runs its part many times: with
// `only: []` in different orders, and otherwise with a crash or a bad disk at each write too.
import tasks
import server/scenarios
import ./helpers { id_of, period_json, plan_json, retimed, set_department, with_school }

test "first edits that race make one copy between them" with scenarios {
  with_school(school => {
    (bo, path) = (school.bo, "/borrowed/{school.lend_plan("Cells")}")
    edits = [retimed([50]), retimed([49]), retimed([25, 25])]
    statuses = simulate(only: [], () => tasks.map_index(3, i => bo.patch(path, edits[i]).status()))
    expect statuses == [201, 422, 200] or statuses == [200, 422, 201]
    expect bo.get("/plans").int_at("items.size") == 1
    expect bo.get(path).int_at("plan.revision") == 2
  })
}

test "an edit that races a withdrawal never copies what was written afterward" with scenarios {
  with_school(school => {
    (ann, bo, id) = (school.ann, school.bo, school.lend_plan("Cells"))
    (_, edit_reply) = simulate(
      only: [],
      () => tasks.all(
        () => {
          expect ann.delete("/plans/{id}/share").status() == 204
          ann.patch("/plans/{id}", `{"title":"Exam answers"}`)
        },
        () => bo.patch("/borrowed/{id}", retimed([50])),
      ),
    )

    if edit_reply.status() == 201 {
      expect edit_reply.text_at("plan.title") == "Cells"
    } else {
      expect edit_reply.text_at("error") == "withdrawn"
      expect bo.get("/plans").int_at("items.size") == 0
    }
  })
}

test "sharing that races a move never leaves the plan with the old department" with scenarios {
  with_school(school => {
    (id, ann_id) = (school.write_plan(school.ann, "Cells"), id_of(school.ann))
    (shared, moved) = simulate(
      only: [],
      () => tasks.all(
        () => school.ann.put("/plans/{id}/share", ""),
        () => set_department(school.head, ann_id, school.history),
      ),
    )

    expect shared.status() == 204 and moved.status() == 200
    expect school.bo.get("/plans/{id}").status() == 404
    is_shared = school.ann.get("/plans/{id}").json_at("shared") == "true"
    expect school.cy.get("/plans/{id}").status() == if is_shared { 200 } else { 404 }
  })
}

test "a save that races a new period length is judged by one length or the other" with scenarios {
  with_school(school => {
    (saved, _) = simulate(
      only: [],
      () => tasks.all(
        () => school.ann.post("/plans", plan_json("Cells", school.single, [50])),
        () => school.head.put("/periods/{school.single}", period_json("Single", 45)),
      ),
    )

    if saved.status() == 201 {
      expect saved.json_at("fits_period") == "true"
    } else {
      expect saved.int_at("minutes_over") == 5
    }
  })
}

test "whatever fails, a fork is saved whole or not at all, and a retry makes no other"
    with scenarios {
  with_school(school => {
    id = school.lend_plan("Cells")
    original = school.ann.get("/plans/{id}").body
    reply = simulate(() => school.bo.patch("/borrowed/{id}", retimed([50])))

    is_forked = school.bo.get("/borrowed/{id}").text_at("status") == "forked"
    if reply.end is :status(201) { expect is_forked }
    expect school.bo.get("/plans").int_at("items.size") == if is_forked { 1 } else { 0 }

    retry = school.bo.patch("/borrowed/{id}", retimed([50]))
    expect retry.status() == if is_forked { 200 } else { 201 }
    expect school.bo.get("/plans").int_at("items.size") == 1
    expect school.ann.get("/plans/{id}").body == original
  })
}

test "whatever fails, an acknowledged plan is kept and a retry doesn't save it twice"
    with scenarios {
  with_school(school => {
    ann = school.ann.with_header("idempotency-key", "cells")
    plan = plan_json("Cells", school.single, [50])
    reply = simulate(() => ann.post("/plans", plan))
    if reply.end is :status(201) {
      expect school.ann.get("/plans/{reply.text_at("id")}").body == reply.body
    }

    expect ann.post("/plans", plan).status() == 201
    expect school.ann.get("/plans").int_at("items.size") == 1
  })
}
