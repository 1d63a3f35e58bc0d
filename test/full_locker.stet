// Fills a teacher's quotas of plans, loans and idempotency keys on the built server, with the
// largest plans, and checks that they outlast a kill.
import json
import web
import ./harness {
  Activity, Draft, Loan, Row, School, call, day_plan, hire, items, kill_and_restart, lend, max_body,
  max_plans, open_school, start, stop_cleanly, write_plan,
}

const max_daily_keys = 10_000

fn count(api: web.Client, list: Str) -> Int { items<Row>(api, "/{list}").size }

// Cy uses all of a day's keys on one plan, and can then still save a plan without one.
fn use_up_keys(cy: web.Client, period: Str) {
  activities: List<Activity> = [Activity { title: "Trip", minutes: 1_440, notes: "" }]
  plan = json.encode(Draft { title: "Day", period, activities })
  id = write_plan(cy, plan)
  for _ in 1..max_daily_keys { _ = call(cy, "PATCH", "/plans/{id}", plan, 200) }
  _ = call(cy, "PATCH", "/plans/{id}", plan, 429)
  _ = cy.post_json<Row>("/plans", plan)
}

fn main() {
  var server = start()
  School { head, ann, bo, department, period } = open_school(period_minutes: 1_440)

  // This mustn't cost Ann or Bo any of their keys.
  use_up_keys(hire(head, "cy", department), period)

  // Ann fills her locker with the largest plans, and Bo borrows them all.
  _ = call(ann, "POST", "/plans", day_plan(period, max_body + 1), 413)
  largest = day_plan(period, max_body)
  var last: Text = ""
  for _ in 0..max_plans {
    last = write_plan(ann, largest)
    lend(ann, bo, last)
  }

  _ = call(ann, "POST", "/plans", largest, 409)
  _ = call(ann, "PATCH", "/plans/{last}", largest, 200)

  // Ann has no room for a fork of Bo's fork, and that refusal leaves nothing behind either.
  fork = call(bo, "PATCH", "/borrowed/{last}", largest, 201).parse_json<Loan<Row>>().plan.id
  lend(bo, ann, fork)
  _ = call(ann, "PATCH", "/borrowed/{fork}", largest, 409)

  server = kill_and_restart(server)
  counts = [count(ann, "plans"), count(bo, "plans"), count(bo, "shared"), count(bo, "borrowed")]
  if counts != [max_plans, 1, max_plans + 1, max_plans] {
    panic("after a kill, there are {counts}")
  }

  if ann.get_json<Loan<Row>>("/borrowed/{fork}").plan.id != fork {
    panic("a refused fork was kept")
  }

  if json.encode(bo.get_json<Draft>("/plans/{fork}")) != largest { panic("the fork has changed") }

  // Moving Ann withdraws all of her plans at once.
  _ = call(head, "DELETE", "/teachers/{ann.get_json<Row>("/me").id}/department", "", 200)
  if count(bo, "shared") != 1 { panic("Ann's plans are still shared") }

  stop_cleanly(server)
}
