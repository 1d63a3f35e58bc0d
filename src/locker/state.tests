// These tests break each rule in `State.rules` on purpose. The routes never do, so nothing else
// would notice if a rule were weakened.
import ../timeline { Activity }

fn plan_lasting(minutes: PeriodMinutes, period: Str = "single") -> Plan {
  timeline = Timeline(minutes, [Activity { title: "Lab", minutes }]) catch _ { panic("it fits") }
  Plan { lesson: Frozen.of(Lesson { title: "Cells", period, timeline }), saved_at: Moment.epoch() }
}

fn school() -> State {
  var state = State {}
  state.periods.insert("single", Period { name: "Single", minutes: 50 })
  for id in ["science", "history"] { state.departments.insert(id, Department { name: id }) }
  for id in ["ann", "bo"] {
    state.teachers.insert(id, Teacher { name: id, department: "science" })
  }

  state.plans.insert("cells", Private("ann", plan_lasting(50)))
  state.plans.insert("draft", Private("ann", plan_lasting(50)))
  state.shares.insert(("ann", "cells"), "science")

  // Bo has borrowed both of Ann's plans, and forked "draft".
  state.loans.insert(("bo", "cells"), Loan {})
  state.loans.insert(("bo", "draft"), Loan { fork: "fork" })
  state.plans.insert("fork", fork_of("draft"))

  // Ann's "edited" is at its second revision.
  state.plans.insert("edited", Private("ann", Plan { ..plan_lasting(50), revision: 2 }))
  state.history.insert(("ann", "edited", 1), Replaced { plan: plan_lasting(50), order: "a" })
  state
}

fn fork_of(plan: Str, author: Str = "ann", revision: Int = 1) -> Private<Plan> {
  Private("bo", Plan { ..plan_lasting(50), credit: Credit { plan, author, revision } })
}

// Returns whether the rules let `user` make this edit. "head" is the administrator.
fn is_allowed(user: Str, make_edit: fn(edit State), before: State = school()) -> Bool {
  role = if user == "head" { admin_role } else { 0 }
  var after = copy before, tx = saved_state.fake_tx(user, Moment.epoch(), role)
  make_edit(edit after)
  saved_state.run_rules(before, after, edit tx)
  tx.broken_rule is none
}

// Saves a plan, and keeps any revision that it replaces, as the rules on histories ask.
fn save(edit state: State, id: Str, take stored: Private<Plan>) {
  if state.plans.get(id) is some(earlier) {
    plan = opened(earlier)
    state.history.insert((earlier.owner, id, plan.revision), Replaced { plan, order: "b" })
  }

  state.plans.put(id, stored)
}

test "only an administrator sets periods" {
  user = each("head", "ann", "")
  id = each("single", "new")
  period = Period { name: "Short", minutes: 30 }
  expect is_allowed(user, state => state.periods.put(id, period)) == (user == "head")
  expect is_allowed(user, state => state.periods.remove("single")) == (user == "head")
}

test "only an administrator sets departments and assigns teachers" {
  user = each("head", "ann", "bo", "")
  moved = Teacher { name: "bo", department: "history" }
  expect is_allowed(user, state => state.teachers.put("bo", moved)) == (user == "head")
  expect is_allowed(user, state => state.teachers.remove("bo")) == (user == "head")
  expect is_allowed(user, state => state.departments.remove("history")) == (user == "head")
}

test "a teacher joins with no department" {
  assigned = Teacher { name: "cy", department: "science" }
  expect is_allowed("cy", state => state.teachers.put("cy", Teacher { name: "cy" }))
  expect not is_allowed("cy", state => state.teachers.put("cy", assigned))
  expect not is_allowed("bo", state => state.teachers.put("cy", Teacher { name: "cy" }))
}

fn delete_cells(edit state: State) {
  state.plans.remove("cells")
  state.shares.remove(("ann", "cells"))
}

test "only its owner changes a plan" {
  user = each("ann", "bo", "head", "")
  revised = Plan { ..plan_lasting(50), revision: 2 }
  (id, plan) = each(("cells", revised), ("new", plan_lasting(50)))
  expect is_allowed(user, state => save(edit state, id, Private("ann", plan))) == (user == "ann")
  expect is_allowed(user, state => delete_cells(edit state)) == (user == "ann")
  expect not is_allowed(user, state => save(edit state, "cells", Private("bo", revised)))
}

test "a plan is saved only if it fills its period" {
  plan = each(plan_lasting(49), plan_lasting(51), plan_lasting(50, "lunch"))
  (id, revision) = each(("cells", 2), ("new", 1))
  expect not is_allowed("ann", state => save(edit state, id, Private("ann", Plan {
    ..plan,
    revision,
  })))
}

test "a plan is judged by the length that the same change gives its period" {
  minutes = each(45, 50)
  allowed = is_allowed("head", state => {
    state.periods.put("single", Period { name: "Single", minutes: 45 })
    state.plans.insert("new", Private("head", plan_lasting(minutes)))
  })

  expect allowed == (minutes == 45)
}

test "a teacher has at most 2,000 plans" {
  count = each(2_000, 2_001)
  allowed = is_allowed("cy", state => {
    for i in 0..count { state.plans.insert("{i}", Private("cy", plan_lasting(50))) }
  })

  expect allowed == (count == 2_000)
}

test "only its owner shares a plan, and with their own department" {
  user = each("ann", "bo", "head")
  expect is_allowed(user, state => state.shares.put(("ann", "draft"), "science")) == (user == "ann")
  expect is_allowed(user, state => state.shares.remove(("ann", "cells"))) == (user == "ann")
  expect not is_allowed(user, state => state.shares.put(("ann", "draft"), "history"))
  expect not is_allowed(user, state => state.shares.put(("bo", "draft"), "science"))
}

test "sharing ends when the owner moves or the plan is deleted" {
  moved = each(Teacher { name: "ann", department: "history" }, Teacher { name: "ann" })
  expect not is_allowed("head", state => state.teachers.put("ann", moved))
  expect not is_allowed("ann", state => state.plans.remove("cells"))
  expect is_allowed("head", state => {
    state.teachers.put("ann", moved)
    state.shares.remove(("ann", "cells"))
  })
}

test "only the borrower changes a loan" {
  user = each("ann", "bo", "head")
  expect is_allowed(user, state => state.loans.put(("bo", "new"), Loan {})) == (user == "bo")
  expect is_allowed(user, state => state.loans.remove(("bo", "cells"))) == (user == "bo")
}

test "a teacher has at most 2,000 loans" {
  count = each(2_000, 2_001)
  allowed = is_allowed("cy", state => for i in 0..count { state.loans.put(("cy", "{i}"), Loan {}) })
  expect allowed == (count == 2_000)
}

test "a plan's credit never changes" {
  kept = Credit { plan: "draft", author: "ann", revision: 1 }
  credit = each(some(kept), none, some(Credit { ..kept, author: "bo" }))
  revised = Private("bo", Plan { ..plan_lasting(50), revision: 2, credit })
  expect is_allowed("bo", state => save(edit state, "fork", revised)) == (credit == kept)

  // Nor can a plan be given one later.
  credited = Private("ann", Plan { ..plan_lasting(50), revision: 2, credit })
  expect is_allowed("ann", state => save(edit state, "cells", credited)) == (credit is none)
}

test "a plan's revision goes up by one with each edit" {
  revision = each(0..=3)
  var plan = Plan { ..plan_lasting(50), revision }
  plan.lesson.edit_value(lesson => lesson.title = "Cell walls")
  expect is_allowed("ann", state => save(edit state, "cells", Private("ann", plan)))
    == (revision == 2)
  expect is_allowed("ann", state => save(edit state, "new", Private("ann", plan)))
    == (revision == 1)
}

test "only its owner changes a history" {
  user = each("ann", "bo", "head", "")
  expect is_allowed(user, state => state.history.remove(("ann", "edited", 1))) == (user == "ann")
}

test "a kept revision is the plan as it was, and never changes" {
  was = plan_lasting(50)
  (number, plan) =
    each((1, was), (2, was), (1, plan_lasting(50, "lunch")), (1, Plan { ..was, saved_at: none }))
  kept = Replaced { plan, order: "b" }
  expect is_allowed("ann", state => state.history.put(("ann", "cells", number), kept))
    == (number == 1 and plan == was)
  expect not is_allowed("ann", state => state.history.put(("ann", "edited", 1), kept))
  expect not is_allowed("bo", state => state.history.put(("bo", "cells", number), kept))
}

test "an edit adds to a plan's history, and a deletion deletes it" {
  revised = Private("ann", Plan { ..plan_lasting(50), revision: 2 })
  expect not is_allowed("ann", state => state.plans.put("cells", revised))
  expect not is_allowed("ann", state => state.plans.remove("edited"))
  expect is_allowed("ann", state => {
    state.plans.remove("edited")
    state.history.remove(("ann", "edited", 1))
  })
}

test "a revision says when it was saved" {
  saved_at = each(some(Moment.epoch()), some(Moment.epoch() + 1s), none)
  (id, revision) = each(("cells", 2), ("new", 1))
  stored = Private("ann", Plan { ..plan_lasting(50), revision, saved_at })
  expect is_allowed("ann", state => save(edit state, id, stored)) == (saved_at == Moment.epoch())
}

test "histories are limited" {
  (id, count) = each(("cells", 19), ("cells", 20), ("other", 1_998), ("other", 1_999))
  var before = school()  // Ann has one earlier revision already.
  for i in 0..count {
    before.history.insert(("ann", id, -i), Replaced { plan: plan_lasting(50), order: "a" })
  }

  revised = Private("ann", Plan { ..plan_lasting(50), revision: 2 })
  expect is_allowed("ann", state => save(edit state, "cells", revised), before)
    == (count is 19 | 1_998)
}

fn first_base() -> Base { Base { revision: 1, lesson: plan_lasting(50).lesson } }

fn add_fork(edit state: State, original: Str, author: Str, revision: Int = 1) {
  state.plans.insert("new", fork_of(original, author, revision))
  state.loans.put(("bo", original), Loan { fork: "new", base: first_base() })
}

test "a loan is forked once, and credits the owner" {
  expect is_allowed("bo", state => add_fork(edit state, "cells", "ann"))
  expect not is_allowed("bo", state => add_fork(edit state, "cells", "cy"))
  expect not is_allowed("bo", state => add_fork(edit state, "cells", "ann", revision: 2))
  expect not is_allowed("bo", state => add_fork(edit state, "draft", "ann"))
  expect not is_allowed("bo", state => state.plans.insert("new", fork_of("cells")))
}

test "a plan that isn't borrowed can't be forked" {
  expect not is_allowed("bo", state => add_fork(edit state, "fork", "bo"))
}

test "a loan remembers its fork until that's deleted" {
  is_deleted = each(false, true)
  allowed = is_allowed("bo", state => {
    state.loans.put(("bo", "draft"), Loan {})
    if is_deleted { state.plans.remove("fork") }
  })

  expect allowed == is_deleted
  expect not is_allowed("bo", state => state.loans.put(("bo", "draft"), Loan {
    fork: "cells",
    base: first_base(),
  }))
}

test "a fork's base is set only to the original as it is now" {
  base = each(
    some(first_base()),
    some(Base { ..first_base(), revision: 2 }),
    some(Base { ..first_base(), lesson: plan_lasting(45).lesson }),
    none,
  )
  expect is_allowed("bo", state => {
    add_fork(edit state, "cells", "ann")
    state.loans.put(("bo", "cells"), Loan { fork: "new", base })
  }) == (base == first_base())

  // A loan with no fork keeps none of the original's words.
  expect is_allowed("bo", state => state.loans.put(("bo", "cells"), Loan { base }))
    == (base is none)
  expect is_allowed("bo", state => {
    state.loans.put(("bo", "draft"), Loan { fork: "fork", base: first_base() })
  })
}
