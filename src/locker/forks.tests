import server/scenarios { Reply }
import ../helpers { hire, lasting, period_json, plan_json, retimed, with_school }

fn fork_path(reply: Reply) -> Text {
  expect reply.status() == 201 and reply.text_at("status") == "forked"
  "/plans/{reply.text_at("plan.id")}"
}

test "the first edit makes a private copy that credits the original" with scenarios {
  with_school(school => {
    (ann, bo, id) = (school.ann, school.bo, school.lend_plan("Cells"))
    expect ann.patch("/plans/{id}", retimed([20, 20, 10])).status() == 200
    original = ann.get("/plans/{id}")

    path = fork_path(bo.patch("/borrowed/{id}", `{"title":"Bo's cells"}`))
    fork = bo.get(path)
    expect fork.text_at("owner.name") == "bo" and fork.text_at("title") == "Bo's cells"
    expect fork.json_at("activities") == original.json_at("activities")
    expect fork.text_at("credit.plan") == id and fork.int_at("credit.revision") == 2
    expect fork.json_at("credit.author") == original.json_at("owner")

    expect ann.get("/plans/{id}").body == original.body
    expect ann.get(path).status() == 404
  })
}

test "later edits go to the same copy, by either path" with scenarios {
  with_school(school => {
    (bo, id) = (school.bo, school.lend_plan("Cells"))
    path = fork_path(bo.patch("/borrowed/{id}", `{"title":"Mine"}`))
    expect bo.put("/borrowed/{id}", "").status() == 204  // Borrowing it again changes nothing.
    expect bo.patch("/borrowed/{id}", retimed([50])).status() == 200
    fork = bo.patch(path, plan_json("Longer", school.double, lasting([100])))
    expect fork.int_at("revision") == 3 and fork.text_at("credit.plan") == id
    expect bo.get("/borrowed/{id}").json_at("plan") == fork.body
    expect bo.get("/plans").int_at("items.size") == 1
  })
}

test "a rejected edit leaves no copy behind" with scenarios {
  with_school(school => {
    (bo, path) = (school.bo, "/borrowed/{school.lend_plan("Cells")}")
    before = bo.get(path).body
    expect bo.patch(path, retimed([30, 30])).int_at("minutes_over") == 10
    expect bo.patch(path, retimed([30])).int_at("minutes_short") == 20
    expect bo.patch(path, `{"period":"lunch"}`).status() == 422
    for body in [`{}`, `{"title":""}`, `{"credit":null}`] {
      expect bo.patch(path, body).status() == 400
    }

    expect bo.get(path).body == before
    expect school.head.put("/periods/{school.single}", period_json("Single", 55)).status() == 200
    expect bo.patch(path, `{"title":"Mine"}`).int_at("minutes_short") == 5
    expect bo.get("/plans").int_at("items.size") == 0
  })
}

test "a plan that isn't borrowed, or has been withdrawn, can't be forked" with scenarios {
  with_school(school => {
    (shared, lent) = (school.share_plan(school.ann, "A"), school.lend_plan("B"))
    expect school.bo.patch("/borrowed/{shared}", retimed([50])).status() == 404
    expect school.ann.delete("/plans/{lent}/share").status() == 204
    expect school.bo.patch("/borrowed/{lent}", retimed([1])).text_at("error") == "withdrawn"
    expect school.bo.get("/plans").int_at("items.size") == 0
  })
}

test "a copy outlasts whatever happens to the original" with scenarios {
  with_school(school => {
    (ann, bo, id) = (school.ann, school.bo, school.lend_plan("Cells"))
    forked = bo.patch("/borrowed/{id}", `{"title":"Mine"}`)
    expect ann.patch("/plans/{id}", retimed([50])).status() == 200
    expect ann.delete(each("/plans/{id}/share", "/plans/{id}")).status() == 204
    expect bo.get("/borrowed/{id}").body == forked.body
    expect bo.patch("/borrowed/{id}", retimed([25, 25])).status() == 200
  })
}

test "deleting the copy goes back to following the original" with scenarios {
  with_school(school => {
    (bo, path) = (school.bo, "/borrowed/{school.lend_plan("Cells")}")
    expect bo.delete(fork_path(bo.patch(path, `{"title":"Mine"}`))).status() == 204
    expect bo.get(path).text_at("status") == "following"
    expect bo.get(fork_path(bo.patch(path, retimed([50])))).text_at("title") == "Cells"
  })
}

test "giving a plan back keeps the copy, and a new loan gets a new one" with scenarios {
  with_school(school => {
    (bo, path) = (school.bo, "/borrowed/{school.lend_plan("Cells")}")
    first = fork_path(bo.patch(path, `{"title":"First"}`))
    expect bo.delete(path).status() == 204 and bo.put(path, "").status() == 204
    second = fork_path(bo.patch(path, `{"title":"Second"}`))
    expect bo.get(first).text_at("title") == "First"

    expect bo.delete(first).status() == 204
    expect bo.get(path).json_at("plan") == bo.get(second).body
  })
}

test "a copy of a copy credits the plan that was borrowed" with scenarios {
  with_school(school => {
    di = hire(school.head, "di", school.science)
    id = school.bo.patch("/borrowed/{school.lend_plan("Cells")}", retimed([50])).text_at("plan.id")
    expect school.bo.put("/plans/{id}/share", "").status() == 204
    expect di.put("/borrowed/{id}", "").status() == 204
    expect di.patch("/borrowed/{id}", retimed([1, 49])).text_at("plan.credit.author.name") == "bo"
  })
}
