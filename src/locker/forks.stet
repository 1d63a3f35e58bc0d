// Editing a borrowed plan, which makes the borrower's own copy the first time.
import server/private_rows { Private }
import ./access { Viewer }
import ../lessons { Edits }
import ../timeline { Misfit }
import ./changes
import ./state { Base, Credit, Loan, Plan, Stamp, State }

// The excess that a borrower's edit is judged by, or none if it's refused for another reason. A
// first edit starts from the original, which has to be shared with them, and later ones from their
// copy.
pub spec fn edit_excess(state: State, teacher_id: Str, id: Str, edits: Edits) -> Int? {
  loan = state.loans.row((teacher_id, id)) else return none
  if loan.fork is some(fork) {
    return changes.revision_excess(state, teacher_id, fork, edits)
  }

  if not access.may_see(state, teacher_id, id) { return none }
  original = state.plan_at(id) else return none
  lessons.excess_after(state, original.lesson, edits)
}

// The id of the teacher's copy of the plan that they've borrowed, if they've made one.
pub spec fn fork_of(state: State, teacher_id: Str, id: Str) -> Text? {
  state.loans.row((teacher_id, id))?.fork
}

// The teacher has a new copy of the plan `id`, with the edits and a credit, and their loan leads to
// it and has the original as its base. Nothing else is different.
pub spec fn is_forked(
  after: State,
  before: State,
  teacher_id: Str,
  id: Str,
  new_id: Str,
  edits: Edits,
  now: Moment,
) -> Bool {
  identical(after, State { ..before, plans: after.plans, loans: after.loans })
    and after.loans.differs_only_at(before.loans, (teacher_id, id))
    and after.loans.row((teacher_id, id))?.fork == new_id
    and after.plans.differs_only_at(before.plans, new_id)
    and before.plans.row(new_id) is none
    and after.plans.row(new_id)?.owner == teacher_id
    and before.plans.row(id)?.owner is some(author)
    and before.plan_at(id) is some(original)
    and after.loans.row((teacher_id, id))?.base
      == Base { revision: original.revision, lesson: original.lesson }
    and after.plan_at(new_id) is some(made)
    and lessons.has_edits(made.lesson, original.lesson, edits)
    and made.revision == 1
    and made.saved_at == now
    and made.credit == Credit { plan: id, author, revision: original.revision }
}

// Applies the edits to the viewer's copy of the plan `id`. If they have none yet, it's made under
// `new_id`.
pub fn edit_borrowed(
  edit state: State,
  viewer: Viewer,
  id: Str,
  new_id: Str,
  edits: Edits,
  stamp: Stamp,
) {
  spec excess = edit_excess(old state, viewer.id, id, edits)
  claim succeeds == (excess == 0)
  claim if excess is some(minutes) and minutes != 0 {
    fails Misfit(misfit) and misfit.reports(minutes)
  }

  claim if fails { identical(state, old state) }

  // A later edit is a revision of the copy, so it adds no plan.
  claim if succeeds {
    (old state).loans.row((viewer.id, id)) is some(loan) and match loan.fork {
      some(fork) => changes.is_revised(state, old state, fork, edits, stamp.time)
      none => is_forked(state, old state, viewer.id, id, new_id, edits, stamp.time)
    }
  }

  claim if succeeds
      and (old state).is_valid()
      and (old state).loans.row((viewer.id, id))?.fork is none {
    access.is_private(state, viewer.id, new_id)
  }

  if access.loan(state, viewer, id).fork is some(fork) {
    return changes.revise(edit state, viewer, fork, edits, stamp)
  }

  original = access.original(state, viewer, id)
  lesson = lessons.edited(state, original.plan.lesson, edits)
  credit = Credit { plan: id, author: original.owner, revision: original.plan.revision }
  state.plans.insert(new_id, Private(viewer.id, Plan {
    lesson: Frozen.of(lesson),
    credit,
    saved_at: stamp.time,
  }))

  base = Base { revision: original.plan.revision, lesson: original.plan.lesson }
  state.loans.put((viewer.id, id), Loan { fork: new_id, base })
}
