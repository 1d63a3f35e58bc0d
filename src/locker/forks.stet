// Editing a borrowed plan, which makes the borrower's own copy the first time.
import error
import server/private_rows { Private }
import ./access { Viewer }
import ../lessons { Edits }
import ../timeline { Misfit }
import ./changes
import ./state { Credit, Loan, Plan, State }

// The excess that a borrower's edit is judged by, or none if it's refused for another reason. A
// first edit starts from the original, which has to be shared with them, and later ones from their
// copy.
pub spec fn edit_excess(state: State, teacher_id: Str, id: Str, edits: Edits) -> Int? {
  loan = state.loans.row((teacher_id, id)) else return none
  if loan.fork is some(fork) {
    return changes.revision_excess(state, teacher_id, fork, edits)
  }

  if not access.may_see(state, teacher_id, id) { return none }
  original = state.plan_at(id) else return none
  lessons.excess_after(state, original.lesson, edits)
}

// Applies the edits to the viewer's copy of the plan `id`. If they have none yet, it's made under
// `new_id`.
pub fn edit_borrowed(edit state: State, viewer: Viewer, id: Str, new_id: Str, edits: Edits) {
  spec excess = edit_excess(old state, viewer.id, id, edits)
  claim succeeds == (excess == 0)
  claim if excess is some(minutes) and minutes != 0 {
    fails Misfit(misfit) and misfit.reports(minutes)
  }

  claim if fails { identical(state, old state) }
  claim if succeeds { (old state).loans.row((viewer.id, id)) is not none }

  // A later edit adds no plan, touches only the copy, and is applied to the copy's own lesson.
  claim if (old state).loans.row((viewer.id, id))?.fork is some(fork) {
    state.plans.differs_only_at((old state).plans, fork)
      and state.plans.row(fork)?.owner == (old state).plans.row(fork)?.owner
  }

  claim if succeeds and (old state).loans.row((viewer.id, id))?.fork is some(fork) {
    access.find_plan(old state, viewer, fork) is some(before)
      and access.find_plan(state, viewer, fork) is some(after)
      and lessons.has_edits(after.plan.lesson, before.plan.lesson, edits)
  }

  // The first edit adds the copy, and leaves every plan that was there as it was.
  claim if succeeds and (old state).loans.row((viewer.id, id))?.fork is none {
    (old state).plans.row(new_id) is none
      and state.plans.differs_only_at((old state).plans, new_id)
      and state.loans.row((viewer.id, id))?.fork == new_id
      and access.find_plan(old state, viewer, id) is some(original)
      and access.find_plan(state, viewer, new_id) is some(made)
      and made.owner == viewer.id
      and made.plan.credit
        == Credit { plan: id, author: original.owner, revision: original.plan.revision }
      and lessons.has_edits(made.plan.lesson, original.plan.lesson, edits)
  }

  if access.loan(state, viewer, id).fork is some(fork) {
    return changes.revise(edit state, viewer, fork, edits)
  }

  original = access.find_plan(state, viewer, id)
    else fail error.conflict("That plan is no longer shared with you.", code: "withdrawn")
  lesson = lessons.edited(state, original.plan.lesson, edits)
  credit = Credit { plan: id, author: original.owner, revision: original.plan.revision }
  state.plans.insert(new_id, Private(viewer.id, Plan { lesson, credit }))
  state.loans.put((viewer.id, id), Loan { fork: new_id })
}
