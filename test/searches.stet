// Runs the longest searches through full lists of the longest titles, on the built server.
import json
import web
import ./harness {
  Activity, Draft, Row, School, call, lend, max_plans, open_school, pages, start, stop_cleanly,
  write_plan,
}

// Each of these 199 letters takes four bytes, and has a lower case. A digit makes a whole title.
const capitals = "𐐀".repeat(199)
const small_letters = "𐐨".repeat(199)

fn plan_ending_in(digit: Int, period: Str) -> Text {
  activities: List<Activity> = [Activity { title: "Quiz", minutes: 50, notes: "" }]
  json.encode(Draft { title: "{capitals}{digit}", period, activities })
}

fn expect_pages(teacher: web.Client, list: Str, ending: Str, expected: [Int]) {
  sizes = pages<Row>(teacher, "/{list}", "{small_letters}{ending}").map(page => page.size)
  if sizes != expected {
    panic("the pages of /{list} for `{ending}` have {sizes} items")
  }
}

// Finds all of Ann's titles, a fifth of them, and none.
fn search_for_originals(teacher: web.Client, list: Str) {
  expect_pages(teacher, list, "", List.filled(10, 200))
  expect_pages(teacher, list, "0", [200, 200])
  expect_pages(teacher, list, "x", [0])
}

fn main() {
  server = start()
  School { ann, bo, period, .. } = open_school(period_minutes: 50)

  // Ann's titles end in 0 to 4, and those of Bo's forks in 5 to 9.
  for n in 0..max_plans {
    id = write_plan(ann, plan_ending_in(n % 5, period))
    lend(ann, bo, id)
    _ = call(bo, "PATCH", "/borrowed/{id}", plan_ending_in(5 + n % 5, period), 201)
  }

  search_for_originals(ann, "plans")
  search_for_originals(bo, "shared")
  search_for_originals(bo, "borrowed")
  expect_pages(bo, "borrowed", "5", [200, 200])
  expect_pages(bo, "shared", "5", [0])
  stop_cleanly(server)
}
