import json
import server/scenarios { anonymous }
import ./helpers { add_department, id_of, log_in, set_department, sign_up, with_server }

test "only the administrator adds a department, and its name is unique" with scenarios {
  with_server(() => {
    (head, ann) = (log_in("head"), sign_up("ann"))
    expect ann.post("/departments", `{"name":"Science"}`).status() == 403
    science = add_department(head, "Science")
    expect head.post("/departments", `{"name":"science"}`).status() == 409

    departments = ann.get("/departments")
    expect departments.int_at("items.size") == 1 and departments.text_at("items.0.id") == science
    expect anonymous().get("/departments").status() == 401
  })
}

test "a department's name has up to 100 characters" with scenarios {
  with_server(() => {
    head = log_in("head")
    _ = add_department(head, "é".repeat(100))
    refusal = head.post("/departments", json.object().put("name", "é".repeat(101)).finish())
    expect refusal.status() == 400 and refusal.text_at("field") == "name"
  })
}

test "the administrator assigns, moves and unassigns a teacher" with scenarios {
  with_server(() => {
    (head, ann) = (log_in("head"), sign_up("ann"))
    expect ann.get("/me").json_at("department") == "null"
    expect head.get("/teachers").text_at("items.0.name") == "ann"

    for name in ["Science", "History"] {
      department = add_department(head, name)
      expect set_department(head, id_of(ann), department).status() == 200
      expect ann.get("/me").text_at("department") == department
    }

    expect head.delete("/teachers/{id_of(ann)}/department").status() == 200
    expect ann.get("/me").json_at("department") == "null"
  })
}

test "an assignment needs the administrator, a teacher and a department" with scenarios {
  with_server(() => {
    (head, ann) = (log_in("head"), sign_up("ann"))
    science = add_department(head, "Science")
    expect set_department(ann, id_of(ann), science).status() == 403
    expect ann.get("/teachers").status() == 403
    expect set_department(head, "nobody", science).status() == 404
    expect set_department(head, id_of(ann), "nowhere").status() == 422
    expect ann.get("/me").json_at("department") == "null"
  })
}
