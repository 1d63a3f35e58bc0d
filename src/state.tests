// These tests break each rule in `State.rules` on purpose. The routes never do, so nothing else
// would notice if a rule were weakened.

fn school() -> State {
  var state = State {}
  state.periods.insert("single", Period { name: "Single", minutes: 50 })
  for id in ["science", "history"] { state.departments.insert(id, Department { name: id }) }
  for id in ["ann", "bo"] {
    state.teachers.insert(id, Teacher { name: id, department: "science" })
  }

  state
}

// Returns whether the rules let `user` make this edit to `school()`. "head" is the administrator.
fn is_allowed(user: Str, make_edit: fn(edit State)) -> Bool {
  before = school()
  role = if user == "head" { admin_role } else { 0 }
  var after = copy before, tx = saved_state.fake_tx(user, Moment.epoch(), role)
  make_edit(edit after)
  saved_state.run_rules(before, after, edit tx)
  tx.broken_rule is none
}

test "only an administrator sets periods" {
  user = each("head", "ann", "")
  id = each("single", "new")
  period = Period { name: "Short", minutes: 30 }
  expect is_allowed(user, state => state.periods.put(id, period)) == (user == "head")
  expect is_allowed(user, state => state.periods.remove("single")) == (user == "head")
}

test "only an administrator sets departments and assigns teachers" {
  user = each("head", "ann", "bo", "")
  moved = Teacher { name: "ann", department: "history" }
  expect is_allowed(user, state => state.teachers.put("ann", moved)) == (user == "head")
  expect is_allowed(user, state => state.teachers.remove("ann")) == (user == "head")
  expect is_allowed(user, state => state.departments.remove("history")) == (user == "head")
}

test "a teacher joins with no department" {
  assigned = Teacher { name: "cy", department: "science" }
  expect is_allowed("cy", state => state.teachers.put("cy", Teacher { name: "cy" }))
  expect not is_allowed("cy", state => state.teachers.put("cy", assigned))
  expect not is_allowed("bo", state => state.teachers.put("cy", Teacher { name: "cy" }))
}
