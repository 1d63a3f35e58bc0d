import server/scenarios
import ./helpers { Loss, with_school }

test "a borrower follows the owner's revisions until they give the plan back" with scenarios {
  with_school(school => {
    (bo, id) = (school.bo, school.lend_plan("Cells"))
    expect bo.put("/borrowed/{id}", "").status() == 204
    expect bo.get("/borrowed").int_at("items.size") == 1
    expect bo.get("/plans").int_at("items.size") == 0

    expect school.ann.patch("/plans/{id}", `{"title":"Cell walls"}`).status() == 200
    loan = bo.get("/borrowed/{id}")
    expect loan.text_at("status") == "following"
    expect loan.json_at("plan") == school.ann.get("/plans/{id}").body

    expect bo.delete("/borrowed/{id}").status() == 204
    expect bo.get("/borrowed/{id}").status() == 404
    expect school.ann.get("/plans/{id}").status() == 200
  })
}

test "only a colleague's shared plan can be borrowed" with scenarios {
  with_school(school => {
    (private, shared) = (school.write_plan(school.ann, "A"), school.share_plan(school.ann, "B"))
    expect school.bo.put("/borrowed/{private}", "").status() == 404
    expect school.cy.put("/borrowed/{shared}", "").status() == 404
    expect school.ann.put("/borrowed/{shared}", "").text_at("error") == "already_yours"
  })
}

test "a borrower sees nothing of a plan once it's out of their reach" with scenarios {
  with_school(school => {
    id = school.lend_plan("Cells")
    school.put_out_of_reach(id, each(Loss.all))
    withdrawn = "\{\"id\":\"{id}\",\"status\":\"withdrawn\",\"plan\":null,\"newer\":null}"
    expect school.bo.get("/borrowed/{id}").body == withdrawn
    expect school.bo.get("/borrowed").json_at("items.0") == withdrawn
    expect school.bo.delete("/borrowed/{id}").status() == 204
  })
}

test "a borrowed plan comes back when it's shared again" with scenarios {
  with_school(school => {
    id = school.lend_plan("Cells")
    expect school.ann.delete("/plans/{id}/share").status() == 204
    expect school.ann.put("/plans/{id}/share", "").status() == 204
    expect school.bo.get("/borrowed").text_at("items.0.plan.title") == "Cells"
  })
}
