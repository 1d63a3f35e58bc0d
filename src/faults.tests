// Requests that race, and a server that crashes. `simulate` runs its part many times: with
// `only: []` in different orders, and otherwise with a crash or a bad disk at each write too.
import tasks
import server/scenarios { power_loss, start }
import ./helpers {
  id_of, lasting, period_json, plan_json, retimed, revisions_of, send_restore, send_update,
  set_department, two_tasks, with_school,
}

test "first edits that race make one copy between them" with scenarios {
  with_school(school => {
    (bo, path) = (school.bo, "/borrowed/{school.lend_plan("Cells")}")
    edits = [retimed([50]), retimed([49]), retimed([25, 25])]
    statuses = simulate(only: [], () => tasks.map_index(3, i => bo.patch(path, edits[i]).status()))
    expect statuses == [201, 422, 200] or statuses == [200, 422, 201]
    expect bo.get("/plans").int_at("items.size") == 1
    expect bo.get(path).int_at("plan.revision") == 2
  })
}

test "an edit that races a withdrawal never copies what was written afterward" with scenarios {
  with_school(school => {
    (ann, bo, id) = (school.ann, school.bo, school.lend_plan("Cells"))
    (_, edit_reply) = simulate(
      only: [],
      () => tasks.all(
        () => {
          expect ann.delete("/plans/{id}/share").status() == 204
          ann.patch("/plans/{id}", `{"title":"Exam answers"}`)
        },
        () => bo.patch("/borrowed/{id}", retimed([50])),
      ),
    )

    if edit_reply.status() == 201 {
      expect edit_reply.text_at("plan.title") == "Cells"
    } else {
      expect edit_reply.text_at("error") == "withdrawn"
      expect bo.get("/plans").int_at("items.size") == 0
    }
  })
}

test "sharing that races a move never leaves the plan with the old department" with scenarios {
  with_school(school => {
    (id, ann_id) = (school.write_plan(school.ann, "Cells"), id_of(school.ann))
    (shared, moved) = simulate(
      only: [],
      () => tasks.all(
        () => school.ann.put("/plans/{id}/share", ""),
        () => set_department(school.head, ann_id, school.history),
      ),
    )

    expect shared.status() == 204 and moved.status() == 200
    expect school.bo.get("/plans/{id}").status() == 404
    is_shared = school.ann.get("/plans/{id}").json_at("shared") == "true"
    expect school.cy.get("/plans/{id}").status() == if is_shared { 200 } else { 404 }
  })
}

test "a save that races a new period length is judged by one length or the other" with scenarios {
  with_school(school => {
    (saved, _) = simulate(
      only: [],
      () => tasks.all(
        () => school.ann.post("/plans", plan_json("Cells", school.single, lasting([50]))),
        () => school.head.put("/periods/{school.single}", period_json("Single", 45)),
      ),
    )

    if saved.status() == 201 {
      expect saved.json_at("fits_period") == "true"
    } else {
      expect saved.int_at("minutes_over") == 5
    }
  })
}

test "whatever fails, a fork is saved whole or not at all, and a retry makes no other"
    with scenarios {
  with_school(school => {
    id = school.lend_plan("Cells")
    original = school.ann.get("/plans/{id}").body
    reply = simulate(() => school.bo.patch("/borrowed/{id}", retimed([50])))

    is_forked = school.bo.get("/borrowed/{id}").text_at("status") == "forked"
    if reply.end is :status(201) { expect is_forked }
    expect school.bo.get("/plans").int_at("items.size") == if is_forked { 1 } else { 0 }

    retry = school.bo.patch("/borrowed/{id}", retimed([50]))
    expect retry.status() == if is_forked { 200 } else { 201 }
    expect school.bo.get("/plans").int_at("items.size") == 1
    expect school.ann.get("/plans/{id}").body == original
  })
}

test "whatever fails, an acknowledged plan is kept and a retry doesn't save it twice"
    with scenarios {
  with_school(school => {
    ann = school.ann.with_header("idempotency-key", "cells")
    plan = plan_json("Cells", school.single, lasting([50]))
    reply = simulate(() => ann.post("/plans", plan))
    if reply.end is :status(201) {
      expect school.ann.get("/plans/{reply.text_at("id")}").body == reply.body
    }

    expect ann.post("/plans", plan).status() == 201
    expect school.ann.get("/plans").int_at("items.size") == 1
  })
}

// If one of these were lost, Bo would see the plan again after Ann was told that he couldn't.
test "whatever fails, an acknowledged withdrawal, deletion or move is kept" with scenarios {
  set_time_limit(120s)
  with_school(school => {
    (id, ann_id) = (school.lend_plan("Cells"), id_of(school.ann))
    request = each(
      school.ann.new_request("DELETE", "/plans/{id}/share", ""),
      school.ann.new_request("DELETE", "/plans/{id}", ""),
      school.head.new_request("DELETE", "/teachers/{ann_id}/department", ""),
    )

    reply = simulate(() => request.send())
    power_loss()
    start([])

    // It's saved whole or not at all, so the owner and the borrower agree on which.
    is_hidden = school.bo.get("/borrowed/{id}").text_at("status") == "withdrawn"
    if reply.end is :status(200 | 204) { expect is_hidden }
    own = school.ann.get("/plans/{id}")
    expect is_hidden == (own.status() == 404 or own.json_at("shared") == "false")
    expect school.bo.get("/shared").int_at("items.size") == if is_hidden { 0 } else { 1 }
  })
}

test "whatever fails, an acknowledged edit is kept and a retry is no second revision"
    with scenarios {
  with_school(school => {
    path = "/plans/{school.write_plan(school.ann, "Cells")}"
    ann = school.ann.with_header("idempotency-key", "retime")
    reply = simulate(() => ann.patch(path, retimed([50])))
    power_loss()
    start([])
    if reply.end is :status(200) { expect school.ann.get(path).body == reply.body }

    expect ann.patch(path, retimed([50])).status() == 200
    expect school.ann.get(path).int_at("revision") == 2
    expect school.ann.get("{path}/revisions").int_at("items.size") == 2
  })
}

test "an edit that races the owner's credits the revision that it copied" with scenarios {
  with_school(school => {
    id = school.lend_plan("Cells")
    (revised, forked) = simulate(
      only: [],
      () => tasks.all(
        () => school.ann.patch("/plans/{id}", `{"title":"Cell walls"}`),
        () => school.bo.patch("/borrowed/{id}", retimed([50])),
      ),
    )

    expect school.ann.get("/plans/{id}").body == revised.body
    copied = (forked.int_at("plan.credit.revision"), forked.text_at("plan.title"))
    expect copied == (1, "Cells") or copied == (2, "Cell walls")
  })
}

test "edits and a restore that race each keep the revision that they made" with scenarios {
  with_school(school => {
    (ann, id) = (school.ann, school.write_plan(school.ann, "Cells"))
    replies = simulate(only: [], () => tasks.map_index(3, i => {
      if i == 0 { send_restore(ann, id, 1) } else { ann.patch("/plans/{id}", retimed([i, 50 - i])) }
    }))

    expect revisions_of(ann, id) == [4, 3, 2, 1]
    for reply in replies {
      kept = ann.get("/plans/{id}/revisions/{reply.int_at("revision")}")
      expect kept.json_at("activities") == reply.json_at("activities")
    }
  })
}

test "of updates that race, one is saved, and it loses no edit that races them" with scenarios {
  with_school(school => {
    (bo, (id, fork)) = (school.bo, school.fork_cells(base: two_tasks))
    school.revise(id, retimed([50]))
    statuses = simulate(only: [], () => tasks.map_index(3, i => {
      reply = if i == 0 {
        bo.patch("/plans/{fork}", `{"title":"Ours"}`)
      } else {
        send_update(bo, id)
      }

      reply.status()
    }))

    expect statuses == [200, 200, 409] or statuses == [200, 409, 200]
    plan = bo.get("/plans/{fork}")
    expect plan.text_at("title") == "Ours" and plan.int_at("activities.size") == 1
    expect revisions_of(bo, fork) == [3, 2, 1]
  })
}

test "an update that races the owner's edit takes as its base the revision that it merged"
    with scenarios {
  with_school(school => {
    (id, _) = school.fork_cells(base: two_tasks)
    school.revise(id, retimed([50]))
    (_, updated) = simulate(
      only: [],
      () => tasks.all(
        () => school.ann.patch("/plans/{id}", retimed([10, 20, 20])),
        () => send_update(school.bo, id),
      ),
    )

    newer = school.bo.get("/borrowed/{id}").json_at("newer")
    merged = (updated.int_at("plan.activities.size"), newer)
    expect merged == (1, "3") or merged == (3, "null")
  })
}

test "an update that races a withdrawal never copies what was written afterward" with scenarios {
  with_school(school => {
    (ann, (id, fork)) = (school.ann, school.fork_cells(base: two_tasks))
    school.revise(id, retimed([50]))
    (_, reply) = simulate(
      only: [],
      () => tasks.all(
        () => {
          expect ann.delete("/plans/{id}/share").status() == 204
          ann.patch("/plans/{id}", `{"title":"Exam answers"}`)
        },
        () => send_update(school.bo, id, "theirs"),
      ),
    )

    expect reply.status() == 200 or reply.text_at("error") == "withdrawn"
    expect school.bo.get("/plans/{fork}").text_at("title") == "Mine"
  })
}

test "whatever fails, an update saves the fork, its history and its base together" with scenarios {
  set_time_limit(120s)
  with_school(school => {
    (bo, (id, fork)) = (school.bo, school.fork_cells(base: two_tasks))
    school.revise(id, retimed([50]))
    keyed = bo.with_header("idempotency-key", "update")
    reply = simulate(() => send_update(keyed, id))
    power_loss()
    start([])

    loan = bo.get("/borrowed/{id}")
    if reply.end is :status(200) { expect loan.body == reply.body }
    saved = (loan.int_at("plan.activities.size"), revisions_of(bo, fork), loan.json_at("newer"))
    expect saved == (2, [1], "2") or saved == (1, [2, 1], "null")

    expect send_update(keyed, id).status() == 200 and revisions_of(bo, fork) == [2, 1]
  })
}
