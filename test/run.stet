// Checks the built server for what a simulation can't show: real sockets, files and sizes.
import exec
import json { Json }
import web
import ./harness { Activity, Draft, Row, call, client, day_plan, hire, max_body, start }

data Page is Json { items: List<Row>, next: Text? }
data Loan is Json { plan: Row }

const max_plans = 2_000
const max_daily_keys = 10_000

fn count(api: web.Client, list: Str) -> Int {
  var total = 0, from: Text = ""
  loop {
    page = api.get_json<Page>("/{list}?limit=200&from={from}")
    total += page.items.size
    from = page.next else return total
  }
}

// Cy uses all of a day's keys on one plan, and can then still save a plan without one.
fn use_up_keys(cy: web.Client, period: Str) {
  activities: List<Activity> = [Activity { title: "Trip", minutes: 1_440, notes: "" }]
  plan = json.encode(Draft { title: "Day", period, activities })
  id = call(cy, "POST", "/plans", plan, 201).parse_json<Row>().id
  for _ in 1..max_daily_keys { _ = call(cy, "PATCH", "/plans/{id}", plan, 200) }
  _ = call(cy, "PATCH", "/plans/{id}", plan, 429)
  _ = cy.post_json<Row>("/plans", plan)
}

fn main() {
  var server = start()
  head = client("/login", "head")
  period = head.post_json<Row>("/periods", `{"name":"Day","minutes":1440}`).id
  department = head.post_json<Row>("/departments", `{"name":"Science"}`).id
  (ann, bo) = (hire(head, "ann", department), hire(head, "bo", department))

  // This mustn't cost Ann or Bo any of their keys.
  use_up_keys(hire(head, "cy", department), period)

  // Ann fills her locker with the largest plans, and Bo borrows them all.
  _ = call(ann, "POST", "/plans", day_plan(period, max_body + 1), 413)
  largest = day_plan(period, max_body)
  var last: Text = ""
  for _ in 0..max_plans {
    last = call(ann, "POST", "/plans", largest, 201).parse_json<Row>().id
    _ = call(ann, "PUT", "/plans/{last}/share", "", 204)
    _ = call(bo, "PUT", "/borrowed/{last}", "", 204)
  }

  _ = call(ann, "POST", "/plans", largest, 409)
  _ = call(ann, "PATCH", "/plans/{last}", largest, 200)

  // Ann has no room for a fork of Bo's fork, and that refusal leaves nothing behind either.
  fork = call(bo, "PATCH", "/borrowed/{last}", largest, 201).parse_json<Loan>().plan.id
  _ = call(bo, "PUT", "/plans/{fork}/share", "", 204)
  _ = call(ann, "PUT", "/borrowed/{fork}", "", 204)
  _ = call(ann, "PATCH", "/borrowed/{fork}", largest, 409)

  _ = exec.stop(server, :kill, 0s)
  server = start()
  counts = [count(ann, "plans"), count(bo, "plans"), count(bo, "shared"), count(bo, "borrowed")]
  if counts != [max_plans, 1, max_plans + 1, max_plans] {
    panic("after a kill, there are {counts}")
  }

  if ann.get_json<Loan>("/borrowed/{fork}").plan.id != fork { panic("a refused fork was kept") }
  if json.encode(bo.get_json<Draft>("/plans/{fork}")) != largest { panic("the fork has changed") }

  // Moving Ann withdraws all of her plans at once.
  _ = call(head, "DELETE", "/teachers/{ann.get_json<Row>("/me").id}/department", "", 200)
  if count(bo, "shared") != 1 { panic("Ann's plans are still shared") }

  if exec.stop(server, :term, 10s) is not :exited(0) { panic("the server didn't stop cleanly") }
}
