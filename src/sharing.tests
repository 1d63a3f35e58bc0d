import server/scenarios
import ./helpers { id_of, retimed, set_department, sign_up, with_school }

test "a shared plan is seen in its department, and nowhere else" with scenarios {
  with_school(school => {
    _ = school.write_plan(school.ann, "Private")
    path = "/plans/{school.share_plan(school.ann, "Cells")}"
    for colleague in [school.ann, school.bo] {
      shelf = colleague.get("/shared")
      expect shelf.int_at("items.size") == 1 and shelf.text_at("items.0.title") == "Cells"
      expect colleague.get(path).json_at("shared") == "true"
    }

    expect school.cy.get("/shared").int_at("items.size") == 0
    stranger = sign_up("stranger")
    expect stranger.get("/shared").status() == 403
    for outsider in [school.cy, school.head, stranger] { expect outsider.get(path).status() == 404 }
  })
}

test "a colleague can't edit, delete, share or withdraw a shared plan" with scenarios {
  with_school(school => {
    (bo, path) = (school.bo, "/plans/{school.share_plan(school.ann, "Cells")}")
    before = school.ann.get(path).body
    expect bo.patch(path, retimed([50])).text_at("error") == "not_yours"
    expect bo.delete(path).status() == 403
    expect bo.put("{path}/share", "").status() == 403
    expect bo.delete("{path}/share").status() == 403
    expect school.ann.get(path).body == before
  })
}

test "a plan that's withdrawn or deleted leaves the department's list" with scenarios {
  with_school(school => {
    path = "/plans/{school.share_plan(school.ann, "Cells")}"
    expect school.ann.delete(each(path, "{path}/share")).status() == 204
    expect school.bo.get(path).status() == 404
    expect school.bo.get("/shared").int_at("items.size") == 0
  })
}

test "a teacher's plans become private when they move, even if they move back" with scenarios {
  with_school(school => {
    path = "/plans/{school.share_plan(school.ann, "Cells")}"
    for department in [school.history, school.science] {
      expect set_department(school.head, id_of(school.ann), department).status() == 200
      expect school.ann.get(path).json_at("shared") == "false"
      expect school.bo.get(path).status() == 404 and school.cy.get(path).status() == 404
    }
  })
}

test "a teacher who moves sees only their new department's plans" with scenarios {
  with_school(school => {
    cells = "/plans/{school.share_plan(school.ann, "Cells")}"
    rome = "/plans/{school.share_plan(school.cy, "Rome")}"
    expect set_department(school.head, id_of(school.bo), school.history).status() == 200
    expect school.bo.get(cells).status() == 404 and school.bo.get(rome).status() == 200
  })
}

test "assigning a teacher to the department they're in withdraws nothing" with scenarios {
  with_school(school => {
    path = "/plans/{school.share_plan(school.ann, "Cells")}"
    expect set_department(school.head, id_of(school.ann), school.science).status() == 200
    expect school.bo.get(path).status() == 200
  })
}

test "two teachers with no department aren't colleagues" with scenarios {
  with_school(school => {
    path = "/plans/{school.share_plan(school.ann, "Cells")}"
    expect school.head.delete("/teachers/{id_of(school.ann)}/department").status() == 200
    expect school.ann.put("{path}/share", "").text_at("error") == "no_department"
    expect sign_up("stranger").get(path).status() == 404
  })
}
