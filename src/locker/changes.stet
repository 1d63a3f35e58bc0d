// Saving, editing, deleting and sharing one's own plan, borrowing and giving back, and moving a
// teacher. A borrower's edit is in forks.stet, and their update in updates.stet.
import error
import server/private_rows { Private }
import ./access { Viewer }
import ./history
import ./state { Loan, Plan, RevisionKey, Stamp, State, Teacher }
import ../lessons { Draft, Edits }
import ../timeline { Misfit }

// The excess that a teacher's draft is judged by, or none if it's refused for another reason.
pub spec fn draft_excess(state: State, teacher_id: Str, draft: Draft) -> Int? {
  if state.teachers.row(teacher_id)?.department is none { return none }
  lessons.excess_of(state, draft.period, draft.activities)
}

// The teacher has a new plan that's written from the draft, and nothing else is different.
pub spec fn is_added(
  after: State,
  before: State,
  teacher_id: Str,
  id: Str,
  draft: Draft,
  now: Moment,
) -> Bool {
  after.changed_only_plan(before, id)
    and before.plans.row(id) is none
    and after.plans.row(id)?.owner == teacher_id
    and after.plan_at(id) is some(made)
    and lessons.is_written_from(made.lesson, draft)
    and made.revision == 1
    and made.credit is none
    and made.saved_at == now
}

pub fn add_plan(edit state: State, viewer: Viewer, id: Str, draft: Draft, now: Moment) {
  spec excess = draft_excess(old state, viewer.id, draft)
  claim succeeds == (excess == 0)
  claim if excess is some(minutes) and minutes != 0 {
    fails Misfit(misfit) and misfit.reports(minutes)
  }

  claim if fails { identical(state, old state) }
  claim if succeeds { is_added(state, old state, viewer.id, id, draft, now) }
  claim if succeeds and (old state).is_valid() { access.is_private(state, viewer.id, id) }

  _ = access.department(state, viewer)
  lesson = lessons.from_draft(state, draft)
  state.plans.insert(id, Private(viewer.id, Plan { lesson: Frozen.of(lesson), saved_at: now }))
}

// The excess that an owner's edit is judged by, or none if it's refused for another reason.
pub spec fn revision_excess(state: State, teacher_id: Str, id: Str, edits: Edits) -> Int? {
  if state.plans.row(id)?.owner != teacher_id { return none }
  if state.teachers.row(teacher_id)?.department is none { return none }
  plan = state.plan_at(id) else return none
  lessons.excess_after(state, plan.lesson, edits)
}

// The plan has its next revision, and its history has the last one. Nothing else is different,
// except that its owner's history may have lost revisions.
pub spec fn has_next_revision(after: State, before: State, id: Str, now: Moment) -> Bool {
  identical(after, State { ..before, plans: after.plans, history: after.history })
    and after.plans.differs_only_at(before.plans, id)
    and before.plans.row(id)?.owner is some(owner)
    and after.plans.row(id)?.owner == owner
    and before.plan_at(id) is some(earlier)
    and history.has_added(after, before, owner, id, earlier)
    and after.plan_at(id) is some(later)
    and later.revision == earlier.revision + 1
    and later.credit == earlier.credit
    and later.saved_at == now
}

pub spec fn is_revised(after: State, before: State, id: Str, edits: Edits, now: Moment) -> Bool {
  has_next_revision(after, before, id, now)
    and before.plan_at(id) is some(earlier)
    and after.plan_at(id) is some(later)
    and lessons.has_edits(later.lesson, earlier.lesson, edits)
}

pub fn revise(edit state: State, viewer: Viewer, id: Str, edits: Edits, stamp: Stamp) {
  spec excess = revision_excess(old state, viewer.id, id, edits)
  claim succeeds == (excess == 0)
  claim if excess is some(minutes) and minutes != 0 {
    fails Misfit(misfit) and misfit.reports(minutes)
  }

  claim if fails { identical(state, old state) }
  claim if succeeds { is_revised(state, old state, id, edits, stamp.time) }

  plan = access.own_plan(state, viewer, id)
  _ = access.department(state, viewer)
  lesson = lessons.edited(state, plan.lesson, edits)
  revised = Plan {
    ..plan,
    lesson: Frozen.of(lesson),
    revision: plan.revision + 1,
    saved_at: stamp.time,
  }

  state.plans.put(id, Private(viewer.id, revised))
  history.keep(edit state, viewer, id, plan, stamp)
}

pub fn delete_plan(edit state: State, viewer: Viewer, id: Str) {
  claim succeeds == ((old state).plans.row(id)?.owner == viewer.id)
  claim if succeeds { state.plans.row(id) is none }
  claim state.plans.differs_only_at((old state).plans, id)
  claim state.shares.differs_only_at((old state).shares, (viewer.id, id))

  // Its history goes with it, and no other plan's does.
  claim every key: RevisionKey {
    state.history.row(key)
      == if succeeds and key.0 == viewer.id and key.1 == id {
        none
      } else {
        (old state).history.row(key)
      }
  }

  // Nobody loses a loan, and only one whose copy this was can change.
  claim every borrower: Text, original: Text {
    state.loans.row((borrower, original)) == (old state).loans.row((borrower, original))
      or ((old state).loans.row((borrower, original))?.fork == id
        and state.loans.row((borrower, original)) == Loan {})
  }

  plan = access.own_plan(state, viewer, id)

  // If this is a loan's copy, the loan goes back to following the original.
  if plan.credit is some(credit) and state.loans.get((viewer.id, credit.plan))?.fork == id {
    state.loans.put((viewer.id, credit.plan), Loan {})
  }

  state.shares.remove((viewer.id, id))
  history.delete(edit state, viewer, id)
  state.plans.remove(id)
}

pub fn share(edit state: State, viewer: Viewer, id: Str) {
  spec department = (old state).teachers.row(viewer.id)?.department
  claim succeeds == ((old state).plans.row(id)?.owner == viewer.id and department is not none)
  claim state.changed_only_share(old state, (viewer.id, id))

  // Everyone in the department can then see it.
  claim every colleague: Text {
    if succeeds and state.teachers.row(colleague)?.department == department {
      access.may_see(state, colleague, id)
    }
  }

  _ = access.own_plan(state, viewer, id)
  state.shares.put((viewer.id, id), access.department(state, viewer))
}

pub fn withdraw(edit state: State, viewer: Viewer, id: Str) {
  claim succeeds == ((old state).plans.row(id)?.owner == viewer.id)
  claim state.changed_only_share(old state, (viewer.id, id))

  // Only its owner can then see it, whoever has borrowed it.
  claim if succeeds { access.is_private(state, viewer.id, id) }

  _ = access.own_plan(state, viewer, id)
  state.shares.remove((viewer.id, id))
}

pub fn borrow(edit state: State, viewer: Viewer, id: Str) {
  claim succeeds
    == (access.may_see(old state, viewer.id, id) and (old state).plans.row(id)?.owner != viewer.id)
  claim state.changed_only_loan(old state, (viewer.id, id))

  // Borrowing a plan again doesn't forget its fork.
  claim if succeeds {
    state.loans.row((viewer.id, id)) is some(loan)
      and loan.fork == (old state).loans.row((viewer.id, id))?.fork
  }

  access.check_may_borrow(state, viewer, id)
  if not state.loans.has((viewer.id, id)) { state.loans.insert((viewer.id, id), Loan {}) }
}

// Any copy that the borrower has made stays theirs.
pub fn give_back(edit state: State, viewer: Viewer, id: Str) {
  claim succeeds == ((old state).loans.row((viewer.id, id)) is not none)
  claim state.loans.row((viewer.id, id)) is none
  claim state.changed_only_loan(old state, (viewer.id, id))

  _ = access.loan(state, viewer, id)
  state.loans.remove((viewer.id, id))
}

// Returns the teacher's new record.
pub fn move_teacher(edit state: State, id: Str, department: Text?) -> Teacher {
  claim succeeds == ((old state).teachers.row(id) is not none)
  claim if succeeds {
    state.teachers.row(id) == result
      and result.department == department
      and (old state).teachers.row(id)?.name == result.name  // Credits show this name.
  }

  claim state.teachers.differs_only_at((old state).teachers, id)

  // Nobody else's sharing ends.
  claim every owner: Text, plan: Text {
    if owner != id {
      state.shares.row((owner, plan)) == (old state).shares.row((owner, plan))
    }
  }

  var teacher = error.found(state.teachers.get(id))

  // They shared these with the department that they're leaving, and not with the next one.
  if teacher.department != department { _ = state.shares.remove_range(:under(id)) }

  teacher.department = department
  state.teachers.put(id, teacher)
  teacher
}
