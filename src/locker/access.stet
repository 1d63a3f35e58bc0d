// Who may see and do what. Handlers don't test the caller themselves.
import error
import server/http
import server/private_rows
import server/saved_state { Tx }
import ./state { admin_role, Loan, Plan, State }

// A staff route has already refused everyone else. The rules judge a change by `tx.role`, though,
// so this tests that too.
pub fn check_admin(tx: Tx) {
  if tx.role < admin_role { fail error.forbidden("Only an administrator can do that.") }
}

// Who is asking. Only this module can make one, so a handler can't ask as someone else.
pub check Viewer { pub readonly id: Text }

pub fn viewer_for(caller: http.SignedIn<Text>) -> Viewer {
  claim result.id == caller.id

  Viewer { id: caller.id }
}

// Use this inside a change, so that the proofs of the rules know who it's for.
pub fn writer_for(tx: Tx) -> Viewer {
  claim result.id == tx.user_id

  Viewer { id: tx.user_id }
}

// Anyone can sign up, so it's the assignment to a department that lets someone store anything.
pub fn department(state: State, viewer: Viewer) -> Text {
  state.department_of(viewer.id) else fail error.forbidden(
    "Ask the administrator to assign you to a department.",
    code: "no_department",
  )
}

// A plan that the viewer may see.
pub data Visible { id: Text, owner: Text, plan: Plan, is_shared: Bool }

pub spec fn may_see(state: State, teacher_id: Str, plan_id: Str) -> Bool {
  owner = state.plans.row(plan_id)?.owner else return false
  owner == teacher_id
    or (state.shares.row((owner, plan_id)) is some(department)
      and state.teachers.row(teacher_id)?.department == department
      and state.teachers.row(owner)?.department == department)
}

pub spec fn is_private(state: State, owner: Str, plan_id: Str) -> Bool {
  every teacher: Text { may_see(state, teacher, plan_id) == (teacher == owner) }
}

// This is the only way for a route to look inside a plan (see main.stet).
pub fn find_plan(state: State, viewer: Viewer, id: Str) -> Visible? {
  claim (result is not none) == may_see(state, viewer.id, id)
  claim if result is some(found) {
    found.id == id
      and state.plans.row(id)?.owner == found.owner
      and state.plan_at(id) == found.plan
      and found.is_shared == (state.shares.row((found.owner, id)) is not none)
  }

  // Whatever else is true, a colleague's private plan stays hidden, and so does another
  // department's.
  claim if result is some(found) and found.owner != viewer.id {
    state.shares.row((found.owner, id)) is not none
      and state.teachers.row(viewer.id)?.department is some(department)
      and state.teachers.row(found.owner)?.department == department
  }

  stored = try state.plans.get(id)
  if stored.owner != viewer.id {
    shared_with = try state.shares.get((stored.owner, id))
    if state.department_of(viewer.id) != shared_with { return none }
    if state.department_of(stored.owner) != shared_with { return none }
  }

  Visible {
    id,
    owner: stored.owner,
    plan: try stored.read(private_rows.read_as(stored.owner)),
    is_shared: state.shares.has((stored.owner, id)),
  }
}

// A hidden plan gets 404, as if it didn't exist.
pub fn plan(state: State, viewer: Viewer, id: Str) -> Visible {
  error.found(find_plan(state, viewer, id))
}

internal fn own_plan(
  state: State,
  viewer: Viewer,
  id: Str,
  refusal: error.Sentence = "Only its owner can change this plan.",
) -> Plan {
  claim succeeds == (state.plans.row(id)?.owner == viewer.id)

  visible = plan(state, viewer, id)
  if visible.owner != viewer.id { fail error.forbidden(refusal, code: "not_yours") }

  visible.plan
}

internal fn check_may_borrow(state: State, viewer: Viewer, id: Str) {
  claim succeeds == (may_see(state, viewer.id, id) and state.plans.row(id)?.owner != viewer.id)

  if plan(state, viewer, id).owner == viewer.id {
    fail error.conflict("You can't borrow your own plan.", code: "already_yours")
  }
}

pub fn loan(state: State, viewer: Viewer, id: Str) -> Loan {
  state.loans.get((viewer.id, id)) else fail error.not_found("You haven't borrowed that plan.")
}

// The plan that a loan is of. The refusal doesn't say whether it's hidden or deleted.
internal fn original(state: State, viewer: Viewer, id: Str) -> Visible {
  find_plan(state, viewer, id)
    else fail error.conflict("That plan is no longer shared with you.", code: "withdrawn")
}
