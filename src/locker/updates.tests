import server/scenarios { Reply }
import ../helpers { School, cells, edit_json, id_of, set_department, with_school }

// Returns the id of Ann's "Cells", once Bo has forked it with that edit.
fn School.fork_cells(self, edits: Str = `{"title":"Mine"}`) -> Text {
  id = @lend_cells()
  expect @bo.patch("/borrowed/{id}", edits).status() == 201
  id
}

// Ann edits her plan.
fn School.revise(self, id: Str, edits: Str) {
  expect @ann.patch("/plans/{id}", edits).status() == 200
}

// Returns the `newer` of Bo's only loan, which has to be the same listed as shown.
fn School.newer(self, id: Str) -> Text {
  shown = @bo.get("/borrowed/{id}").json_at("newer")
  expect @bo.get("/borrowed").json_at("items.0.newer") == shown
  shown
}

test "a fork says when its original has a later revision" with scenarios {
  with_school(school => {
    id = school.lend_cells()
    school.revise(id, edit_json(cells("Aprons")))
    expect school.newer(id) == "null"
    expect school.bo.patch("/borrowed/{id}", `{"title":"Mine"}`).json_at("newer") == "null"

    school.revise(id, edit_json(cells("Goggles")))
    expect school.newer(id) == "3"
    edited = school.bo.patch("/borrowed/{id}", `{"title":"Still mine"}`)
    expect edited.int_at("newer") == 3

    expect school.bo.delete("/plans/{edited.text_at("plan.id")}").status() == 204
    expect school.newer(id) == "null"
  })
}

test "a fork says nothing of an original that's out of the borrower's reach" with scenarios {
  with_school(school => {
    id = school.fork_cells()
    before = school.bo.get("/borrowed/{id}").body
    school.revise(id, edit_json(cells("Goggles")))
    _ = match each(0..4) {
      0 => school.ann.delete("/plans/{id}/share")
      1 => school.ann.delete("/plans/{id}")
      2 => set_department(school.head, id_of(school.ann), school.history)
      else => set_department(school.head, id_of(school.bo), school.history)
    }

    expect school.newer(id) == "null" and school.bo.get("/borrowed/{id}").body == before
  })
}
