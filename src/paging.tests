import server/scenarios { TestClient }
import ./helpers { cells, hire, with_school }

// Reads a list one item at a time. Returns its ids, sorted, and the cursors that led to them.
fn walk(teacher: TestClient, path: Str) -> (List<Text>, List<Text>) {
  var ids = List<Text>(), cursors: List<Text> = [""]
  loop {
    page = teacher.get("{path}?limit=1&from={cursors[ids.size]}")
    expect page.int_at("items.size") == 1
    ids.push(page.text_at("items.0.id"))
    if page.json_at("next") == "null" { return (ids.sorted(), cursors) }
    cursors.push(page.text_at("next"))
  }
}

test "a list's pages have each plan once, and its cursors show another department nothing"
    with scenarios {
  with_school(school => {
    di = hire(school.head, "di", school.science)
    var lent = List<Text>(), shared = List<Text>(), private = List<Text>()
    for _ in 0..3 {
      lent.push(school.lend_plan("Cells"))
      shared.push(school.share_plan(di, "Cells"))
      private.push(school.write_plan(school.bo, "Cells"))
      _ = school.share_plan(school.cy, "Rome")
    }

    for (path, wanted) in [("/plans", private), ("/shared", lent + shared), ("/borrowed", lent)] {
      (ids, cursors) = walk(school.bo, path)
      expect ids == wanted.sorted()
      for cursor in cursors {
        expect school.cy.get("{path}?from={cursor}").body == school.cy.get(path).body
      }
    }
  })
}

test "every list takes a limit of 1 to 200" with scenarios {
  with_school(school => {
    history = "/plans/{school.lend_plan("Cells", cells())}/revisions"
    paths: List<Text> = ["/plans", "/shared", "/borrowed", "/periods", "/departments", history]
    for path in paths {
      expect school.ann.get("{path}?limit=200").status() == 200
      for limit in [0, 201] {
        refusal = school.ann.get("{path}?limit={limit}")
        expect refusal.status() == 400 and refusal.text_at("field") == "limit"
      }
    }
  })
}
