// Proves that nothing which this folder tells a route depends on what's hidden from the viewer.
// Nothing calls this code, but `stet prove` proves it.
import error
import ./access { Viewer, Visible, may_see }
import ./changes
import ./forks
import ./history
import ./lists
import ./state { Loan, Plan, Stamp, State }
import ./updates
import ../lessons { Draft, Edits }
import ../merging { Clash, Side }
import ../searching { Search }
import ../timeline { Misfit }

// The two states may differ in any way, but for the school's public tables, this teacher's loans
// and the plans that they may see. So a plan that's hidden in one may be missing from the other.
pub spec fn looks_same(one: State, other: State, teacher_id: Str) -> Bool {
  identical(one.periods, other.periods)
    and identical(one.departments, other.departments)
    and identical(one.teachers, other.teachers)
    and every id: Text {
      one.loans.row((teacher_id, id)) == other.loans.row((teacher_id, id))
        and may_see(one, teacher_id, id) == may_see(other, teacher_id, id)
        and (not may_see(one, teacher_id, id) or has_same_plan(one, other, id))
    }
}

spec fn has_same_history(one: State, other: State, teacher_id: Str) -> Bool {
  every id: Text, number: Int {
    identical(
      one.history.row((teacher_id, id, number)),
      other.history.row((teacher_id, id, number)),
    )
  }
}

spec fn has_same_plan(one: State, other: State, id: Str) -> Bool {
  one.plans.row(id) is some(stored)
    and identical(other.plans.row(id), some(stored))
    and one.shares.row((stored.owner, id)) == other.shares.row((stored.owner, id))
}

// Every pub function in this folder that takes a Viewer and reads a hidden table, but for the three
// lists and the two that read a history, which have claims of their own. Add a case for each new
// one.
pub type Call =
  | find_plan
  | plan
  | loan
  | newer
  | add_plan(Draft)
  | revise(Edits)
  | delete_plan
  | share
  | withdraw
  | borrow
  | edit_borrowed(Edits)
  | update(Side?)
  | give_back

type Outcome =
  | plan(Visible?)
  | loan(Loan)
  | revisions(List<Plan>)
  | newer(Int?)
  | done
  | misfit(Misfit)
  | clash(Clash)
  | refused(error.Error)

fn make_call(
  edit state: State,
  viewer: Viewer,
  call: Call,
  id: Str,
  new_id: Str,
  stamp: Stamp,
) -> Outcome {
  match call {
    :find_plan => return :plan(access.find_plan(state, viewer, id))
    :plan => return :plan(access.plan(state, viewer, id))
    :loan => return :loan(access.loan(state, viewer, id))
    :newer => return :newer(updates.newer(state, viewer, id))
    :add_plan(draft) => changes.add_plan(edit state, viewer, new_id, draft, stamp.time)
    :revise(edits) => changes.revise(edit state, viewer, id, edits, stamp)
    :delete_plan => changes.delete_plan(edit state, viewer, id)
    :share => changes.share(edit state, viewer, id)
    :withdraw => changes.withdraw(edit state, viewer, id)
    :borrow => changes.borrow(edit state, viewer, id)
    :edit_borrowed(edits) => forks.edit_borrowed(edit state, viewer, id, new_id, edits, stamp)
    :update(prefer) => updates.update(edit state, viewer, id, prefer, stamp)
    :give_back => changes.give_back(edit state, viewer, id)
  }

  :done
}

fn outcome_of(
  edit state: State,
  viewer: Viewer,
  call: Call,
  id: Str,
  new_id: Str,
  stamp: Stamp,
) -> Outcome {
  make_call(edit state, viewer, call, id, new_id, stamp) catch failure {
    match failure {
      Misfit(misfit) => :misfit(misfit)
      Clash(clash) => :clash(clash)
      error.Error(refusal) => :refused(refusal)
    }
  }
}

// In two states that look the same to the viewer, a call has the same result or the same refusal.
pub fn hidden_rows_change_no_outcome(
  edit one: State,
  edit other: State,
  viewer: Viewer,
  call: Call,
  id: Str,
  new_id: Str,
  stamp: Stamp,
) -> ProofOnly<Bool> fails nothing {
  claim result

  spec were_alike = looks_same(one, other, viewer.id)
  first = outcome_of(edit one, viewer, call, id, new_id, stamp)
  second = outcome_of(edit other, viewer, call, id, new_id, stamp)
  proof_only(not were_alike or identical(first, second))
}

// Reads one revision, or with no `number`, all of them.
fn history_outcome(state: State, viewer: Viewer, id: Str, number: Int?) -> Outcome {
  found: List<Plan> = match number {
    some(wanted) => [history.revision(state, viewer, id, wanted)]
    none => history.revisions(state, viewer, id)
  } catch refusal {
    return :refused(refusal)
  }

  :revisions(found)
}

// So does a read of a history, if the viewer's own is the same in both.
pub fn hidden_rows_change_no_history(
  one: State,
  other: State,
  viewer: Viewer,
  id: Str,
  number: Int?,
) -> ProofOnly<Bool> fails nothing {
  claim result

  spec were_alike = looks_same(one, other, viewer.id) and has_same_history(one, other, viewer.id)
  first = history_outcome(one, viewer, id, number)
  second = history_outcome(other, viewer, id, number)
  proof_only(not were_alike or identical(first, second))
}

// They still look the same afterward, so no call copies something hidden to where a later one
// could read it. Histories are left to `State.rules`, which lets one gain only its owner's own
// plans.
pub fn no_call_uncovers_a_row(
  edit one: State,
  edit other: State,
  viewer: Viewer,
  call: Call,
  id: Str,
  new_id: Str,
  stamp: Stamp,
) -> ProofOnly<Bool> fails nothing {
  claim result

  spec were_alike = one.is_valid() and other.is_valid() and looks_same(one, other, viewer.id)
  _ = outcome_of(edit one, viewer, call, id, new_id, stamp)
  _ = outcome_of(edit other, viewer, call, id, new_id, stamp)

  // Without these two steps, the proof takes nearly a minute.
  prove every plan: Text {
    if were_alike {
      one.loans.row((viewer.id, plan)) == other.loans.row((viewer.id, plan))
    }
  }

  prove every plan: Text {
    if were_alike {
      may_see(one, viewer.id, plan) == may_see(other, viewer.id, plan)
    }
  }

  proof_only(not were_alike or looks_same(one, other, viewer.id))
}

// A search picks the same plans and loans in both, so it can't be used to guess a hidden title.
pub proof fn hidden_rows_change_no_match(
  one: State,
  other: State,
  viewer: Viewer,
  id: Str,
  search: Search,
) {
  require looks_same(one, other, viewer.id)

  claim identical(
    lists.find_match(one, viewer, id, search),
    lists.find_match(other, viewer, id, search),
  )
  claim lists.find_loan_match(one, viewer, id, search)
    == lists.find_loan_match(other, viewer, id, search)
}

// Whether `onlooker` is meant to notice a call by the teacher.
spec fn is_meant_to_show(
  state: State,
  teacher_id: Str,
  call: Call,
  id: Str,
  onlooker: Str,
) -> Bool {
  match call {
    :revise(_) | :delete_plan | :withdraw =>
      state.plans.row(id)?.owner == teacher_id and may_see(state, onlooker, id)
    :share => state.teachers.row(onlooker)?.department == state.teachers.row(teacher_id)?.department
    :edit_borrowed(_) | :update(_) =>
      state.loans.row((teacher_id, id))?.fork is some(fork) and may_see(state, onlooker, fork)
    :find_plan | :plan | :loan | :newer | :add_plan(_) | :borrow | :give_back => false
  }
}

// Any other call leaves the state looking as it did to them. So an owner can't tell that their plan
// has been borrowed or forked. No call at all changes someone else's history.
pub fn private_work_goes_unnoticed(
  edit state: State,
  viewer: Viewer,
  call: Call,
  id: Str,
  new_id: Str,
  stamp: Stamp,
  onlooker: Str,
) -> ProofOnly<Bool> fails nothing {
  claim result

  spec before = state
  _ = outcome_of(edit state, viewer, call, id, new_id, stamp)
  proof_only(
    if before.is_valid() and onlooker != viewer.id {
      has_same_history(before, state, onlooker)
        and (is_meant_to_show(before, viewer.id, call, id, onlooker)
          or looks_same(before, state, onlooker))
    } else {
      true
    }
  )
}
