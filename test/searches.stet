// Runs the longest searches through full lists of the longest titles, on the built server.
import exec
import json { Json }
import web
import ./harness { Activity, Draft, Row, call, client, hire, start }

data Page is Json { items: List<Row>, next: Text? }

const max_plans = 2_000

// Each of these 199 letters takes four bytes, and has a lower case. A digit makes a whole title.
const capitals = "𐐀".repeat(199)
const small_letters = "𐐨".repeat(199)

fn plan_ending_in(digit: Int, period: Str) -> Text {
  activities: List<Activity> = [Activity { title: "Quiz", minutes: 50, notes: "" }]
  json.encode(Draft { title: "{capitals}{digit}", period, activities })
}

fn expect_pages(teacher: web.Client, list: Str, ending: Str, expected: [Int]) {
  var sizes = List<Int>(), from: Text = ""
  loop {
    page = teacher.get_json<Page>("/{list}?q={small_letters}{ending}&limit=200&from={from}")
    sizes.push(page.items.size)
    from = page.next else break
  }

  if sizes != expected {
    panic("the pages of /{list} for `{ending}` have {sizes} items")
  }
}

// Finds all of Ann's titles, a fifth of them, and none.
fn search_for_originals(teacher: web.Client, list: Str) {
  expect_pages(teacher, list, "", List.filled(10, 200))
  expect_pages(teacher, list, "0", [200, 200])
  expect_pages(teacher, list, "x", [0])
}

fn main() {
  var server = start()
  head = client("/login", "head")
  period = head.post_json<Row>("/periods", `{"name":"Single","minutes":50}`).id
  department = head.post_json<Row>("/departments", `{"name":"Science"}`).id
  (ann, bo) = (hire(head, "ann", department), hire(head, "bo", department))

  // Ann's titles end in 0 to 4, and those of Bo's forks in 5 to 9.
  for n in 0..max_plans {
    id = call(ann, "POST", "/plans", plan_ending_in(n % 5, period), 201).parse_json<Row>().id
    _ = call(ann, "PUT", "/plans/{id}/share", "", 204)
    _ = call(bo, "PUT", "/borrowed/{id}", "", 204)
    _ = call(bo, "PATCH", "/borrowed/{id}", plan_ending_in(5 + n % 5, period), 201)
  }

  search_for_originals(ann, "plans")
  search_for_originals(bo, "shared")
  search_for_originals(bo, "borrowed")
  expect_pages(bo, "borrowed", "5", [200, 200])
  expect_pages(bo, "shared", "5", [0])
  if exec.stop(server, :term, 10s) is not :exited(0) { panic("the server didn't stop cleanly") }
}
