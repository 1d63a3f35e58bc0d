// Tests of the whole server. Each finds a new route by itself.
import server/access_test { Customer }
import server/request_search
import server/scenarios
import ./helpers { add_department, created_id, hire, log_in, period_json, with_server }

// A customer, to these tests, is one department.
fn set_up_customer(name: Str) -> Customer {
  head = log_in("head")
  _ = created_id(head.post("/periods", period_json("Period of {name}", 50)))
  department = add_department(head, "Department of {name}")
  (teacher, spare) = (hire(head, name, department), log_in(name))
  Customer {
    people: [teacher],
    staff: [head],
    staff_only: ["POST /periods", "/periods/:id", "POST /departments", "/teachers/*"],
    leavers: [(spare, spare.new_request("POST", "/logout", ""))],
  }
}

test "each route keeps customers apart" with scenarios {
  set_time_limit(5m)
  access_test.run(with_server, set_up_customer, [
    :shared("GET /periods"),
    :shared("GET /departments"),
  ])
}

test "no sequence of requests breaks a rule" (seed: request_search.Seed) with scenarios {
  request_search.run(with_server, seed, set_up_customer)
}
