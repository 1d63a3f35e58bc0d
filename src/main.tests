// Tests of the whole server. Each finds a new route by itself.
import server/access_test { Customer }
import server/request_search
import server/scenarios
import ./helpers { created_id, log_in, period_json, sign_up, with_server }

fn set_up_customer(name: Str) -> Customer {
  head = log_in("head")
  _ = created_id(head.post("/periods", period_json("Period of {name}", 50)))
  Customer { people: [sign_up(name)], staff: [head], staff_only: ["POST /periods", "/periods/:id"] }
}

test "each route keeps customers apart" with scenarios {
  set_time_limit(5m)
  access_test.run(with_server, set_up_customer, [:shared("GET /periods")])
}

test "no sequence of requests breaks a rule" (seed: request_search.Seed) with scenarios {
  request_search.run(with_server, seed, set_up_customer)
}
