// Who may see and do what. Handlers don't test the caller themselves.
import error
import server/http
import server/private_rows
import server/saved_state { Tx }
import ../paging { Listing, Wanted }
import ../searching { Search }
import ./state { admin_role, Loan, Plan, State }

// A staff route has already refused everyone else. The rules judge a change by `tx.role`, though,
// so this tests that too.
pub fn check_admin(tx: Tx) {
  if tx.role < admin_role { fail error.forbidden("Only an administrator can do that.") }
}

// Who is asking. Only this module can make one, so a handler can't ask as someone else.
pub check Viewer { pub readonly id: Text }

pub fn viewer_for(caller: http.SignedIn<Text>) -> Viewer {
  claim result.id == caller.id

  Viewer { id: caller.id }
}

// Use this inside a change, so that the proofs of the rules know who it's for.
pub fn writer_for(tx: Tx) -> Viewer {
  claim result.id == tx.user_id

  Viewer { id: tx.user_id }
}

// Anyone can sign up, so it's the assignment to a department that lets someone store anything.
pub fn department(state: State, viewer: Viewer) -> Text {
  state.department_of(viewer.id) else fail error.forbidden(
    "Ask the administrator to assign you to a department.",
    code: "no_department",
  )
}

// A plan that the viewer may see.
pub data Visible { id: Text, owner: Text, plan: Plan, is_shared: Bool }

pub spec fn may_see(state: State, teacher_id: Str, plan_id: Str) -> Bool {
  owner = state.plans.row(plan_id)?.owner else return false
  owner == teacher_id
    or (state.shares.row((owner, plan_id)) is some(department)
      and state.teachers.row(teacher_id)?.department == department
      and state.teachers.row(owner)?.department == department)
}

pub spec fn is_private(state: State, owner: Str, plan_id: Str) -> Bool {
  every teacher: Text { may_see(state, teacher, plan_id) == (teacher == owner) }
}

// This is the only way for a route to look inside a plan (see main.stet).
pub fn find_plan(state: State, viewer: Viewer, id: Str) -> Visible? {
  claim (result is not none) == may_see(state, viewer.id, id)
  claim if result is some(found) {
    found.id == id
      and state.plans.row(id)?.owner == found.owner
      and state.plan_at(id) == found.plan
      and found.is_shared == (state.shares.row((found.owner, id)) is not none)
  }

  // Whatever else is true, a colleague's private plan stays hidden, and so does another
  // department's.
  claim if result is some(found) and found.owner != viewer.id {
    state.shares.row((found.owner, id)) is not none
      and state.teachers.row(viewer.id)?.department is some(department)
      and state.teachers.row(found.owner)?.department == department
  }

  stored = try state.plans.get(id)
  if stored.owner != viewer.id {
    shared_with = try state.shares.get((stored.owner, id))
    if state.department_of(viewer.id) != shared_with { return none }
    if state.department_of(stored.owner) != shared_with { return none }
  }

  Visible {
    id,
    owner: stored.owner,
    plan: try stored.read(private_rows.read_as(stored.owner)),
    is_shared: state.shares.has((stored.owner, id)),
  }
}

// A hidden plan gets 404, as if it didn't exist.
pub fn plan(state: State, viewer: Viewer, id: Str) -> Visible {
  error.found(find_plan(state, viewer, id))
}

internal fn own_plan(
  state: State,
  viewer: Viewer,
  id: Str,
  refusal: error.Sentence = "Only its owner can change this plan.",
) -> Plan {
  claim succeeds == (state.plans.row(id)?.owner == viewer.id)

  visible = plan(state, viewer, id)
  if visible.owner != viewer.id { fail error.forbidden(refusal, code: "not_yours") }

  visible.plan
}

internal fn check_may_borrow(state: State, viewer: Viewer, id: Str) {
  claim succeeds == (may_see(state, viewer.id, id) and state.plans.row(id)?.owner != viewer.id)

  if plan(state, viewer, id).owner == viewer.id {
    fail error.conflict("You can't borrow your own plan.", code: "already_yours")
  }
}

pub fn loan(state: State, viewer: Viewer, id: Str) -> Loan {
  state.loans.get((viewer.id, id)) else fail error.not_found("You haven't borrowed that plan.")
}

// The plan that a loan is of. The refusal doesn't say whether it's hidden or deleted.
internal fn original(state: State, viewer: Viewer, id: Str) -> Visible {
  find_plan(state, viewer, id)
    else fail error.conflict("That plan is no longer shared with you.", code: "withdrawn")
}

pub spec fn sees_match(state: State, teacher_id: Str, plan_id: Str, search: Search) -> Bool {
  may_see(state, teacher_id, plan_id)
    and state.plan_at(plan_id) is some(current)
    and search.matches(current.lesson.title)
}

pub spec fn has_matching_loan(state: State, teacher_id: Str, id: Str, search: Search) -> Bool {
  own = state.loans.row((teacher_id, id)) else return false
  search.is_blank()
    or sees_match(state, teacher_id, id, search)
    or (own.fork is some(fork) and sees_match(state, teacher_id, fork, search))
}

// The plan, if the viewer may see it and its title matches.
internal fn find_match(state: State, viewer: Viewer, id: Str, search: Search) -> Visible? {
  claim (result is not none) == sees_match(state, viewer.id, id, search)

  found = try find_plan(state, viewer, id)
  if search.matches(found.plan.lesson.title) { found } else { none }
}

// The viewer's loan, if its original or its fork matches. An original that's hidden from them has
// no title to match, or they could spell it out by searching.
internal fn find_loan_match(state: State, viewer: Viewer, id: Str, search: Search) -> Loan? {
  claim (result is not none) == has_matching_loan(state, viewer.id, id, search)

  own = try state.loans.get((viewer.id, id))
  is_match = search.is_blank()
    or find_match(state, viewer, id, search) is not none
    or (own.fork is some(fork) and find_match(state, viewer, fork, search) is not none)
  if is_match { own } else { none }
}

// Each list looks its rows up as the viewer, so a walk that's too wide can't show anything more.
pub fn own_plans<T: Owned>(
  state: State,
  viewer: Viewer,
  wanted: Wanted,
  search: Search,
  describe: fn(Visible) -> T,
) -> Listing<T> {
  claim every item in result.items {
    any id: Text {
      find_plan(state, viewer, id) is some(found)
        and sees_match(state, viewer.id, id, search)
        and identical(item, describe(found))
    }
  }

  rows = state.plans.all_with_key(it => it.owner, viewer.id)
  paging.listing(rows.page(wanted.from, wanted.limit, (id, _) => {
    describe(try find_match(state, viewer, id, search))
  }))
}

pub fn shared_plans<T: Owned>(
  state: State,
  viewer: Viewer,
  wanted: Wanted,
  search: Search,
  describe: fn(Visible) -> T,
) -> Listing<T> {
  claim if succeeds {
    every item in result.items {
      any id: Text {
        find_plan(state, viewer, id) is some(found)
          and sees_match(state, viewer.id, id, search)
          and identical(item, describe(found))
      }
    }
  }

  rows = state.shares.all_with_key(it => it.department, department(state, viewer))
  paging.listing(rows.page(wanted.from, wanted.limit, ((_, id), _) => {
    describe(try find_match(state, viewer, id, search))
  }))
}

pub fn loans<T: Owned>(
  state: State,
  viewer: Viewer,
  wanted: Wanted,
  search: Search,
  describe: fn(Str, Loan) -> T,
) -> Listing<T> {
  claim every item in result.items {
    any id: Text {
      state.loans.row((viewer.id, id)) is some(own)
        and has_matching_loan(state, viewer.id, id, search)
        and identical(item, describe(id, own))
    }
  }

  rows = state.loans.all().under(viewer.id)
  paging.listing(rows.page(wanted.from, wanted.limit, ((_, id), _) => {
    describe(id, try find_loan_match(state, viewer, id, search))
  }))
}
