// Catching a fork up with its original.
import ./access { Viewer }
import ./state { State }

// The original's revision, if the teacher has forked it and may now see one later than the base.
pub spec fn newer_revision(state: State, teacher_id: Str, id: Str) -> Int? {
  loan = state.loans.row((teacher_id, id)) else return none
  fork = loan.fork else return none
  if not access.may_see(state, teacher_id, id) { return none }
  latest = state.plan_at(id)?.revision else return none
  credited = state.plan_at(fork)?.credit?.revision else return none
  base = loan.base?.revision else credited
  if latest > base { latest } else { none }
}

pub fn newer(state: State, viewer: Viewer, id: Str) -> Int? {
  claim if state.is_valid() { result == newer_revision(state, viewer.id, id) }

  loan = try state.loans.get((viewer.id, id))
  fork = try loan.fork
  latest = try access.find_plan(state, viewer, id)?.plan.revision
  base = loan.base?.revision
    else access.find_plan(state, viewer, fork)?.plan.credit?.revision
    else panic("a loan's fork is the borrower's, and has a credit")
  if latest > base { latest } else { none }
}
