// Catching a fork up with its original.
import error
import ./access { Viewer }
import ./changes
import ./state { Base, Loan, Stamp, State }
import ../lessons { Edits }
import ../merging { Side }

// A request's own limit bounds every other edit. An update could otherwise grow a fork each time.
const max_merged_bytes = 65_536

// The original's revision, if the teacher has forked it and may now see one later than the base.
pub spec fn newer_revision(state: State, teacher_id: Str, id: Str) -> Int? {
  loan = state.loans.row((teacher_id, id)) else return none
  fork = loan.fork else return none
  if not access.may_see(state, teacher_id, id) { return none }
  latest = state.plan_at(id)?.revision else return none
  credited = state.plan_at(fork)?.credit?.revision else return none
  base = loan.base?.revision else credited
  if latest > base { latest } else { none }
}

pub fn newer(state: State, viewer: Viewer, id: Str) -> Int? {
  claim if state.is_valid() { result == newer_revision(state, viewer.id, id) }

  loan = try state.loans.get((viewer.id, id))
  fork = try loan.fork
  latest = try access.find_plan(state, viewer, id)?.plan.revision
  base = loan.base?.revision
    else access.find_plan(state, viewer, fork)?.plan.credit?.revision
    else panic("a loan's fork is the borrower's, and has a credit")
  if latest > base { latest } else { none }
}

// The teacher's fork has one more revision, and its base is the original, which they may see.
// Nothing else is different. The fork has all of each side's changes, unless the other side was
// preferred.
pub spec fn is_updated(
  after: State,
  before: State,
  teacher_id: Str,
  id: Str,
  prefer: Side?,
  now: Moment,
) -> Bool {
  access.may_see(before, teacher_id, id)
    and before.plan_at(id) is some(original)
    and before.loans.row((teacher_id, id)) is some(loan)
    and loan.fork is some(fork)
    and before.plans.row(fork)?.owner == teacher_id
    and changes.has_next_revision(State { ..after, loans: before.loans }, before, fork, now)
    and after.loans.differs_only_at(before.loans, (teacher_id, id))
    and after.loans.row((teacher_id, id))
      == Loan { fork, base: Base { revision: original.revision, lesson: original.lesson } }
    and before.plan_at(fork)?.lesson is some(mine)
    and after.plan_at(fork).map(it => lessons.draft_of(it.lesson)) is some(merged)
    and (prefer == :theirs or merging.keeps_changes(merged, loan.base?.lesson, mine))
    and (prefer == :mine or merging.keeps_changes(merged, loan.base?.lesson, original.lesson))
}

// Merges the plan `id` into the viewer's fork of it, as one edit, and moves the base.
pub fn update(edit state: State, viewer: Viewer, id: Str, prefer: Side?, stamp: Stamp) {
  claim if fails { identical(state, old state) }
  claim if succeeds {
    is_updated(state, old state, viewer.id, id, prefer, stamp.time)
  }

  loan = access.loan(state, viewer, id)
  fork = loan.fork else fail error.conflict(
    "You haven't edited that plan, so it has no copy to update.",
    code: "not_forked",
  )
  original = access.original(state, viewer, id).plan
  if newer(state, viewer, id) is none {
    fail error.conflict("Your copy is already up to date.", code: "up_to_date")
  }

  mine = access.own_plan(state, viewer, fork)
  merged = merging.merge(loan.base?.lesson, mine.lesson, original.lesson, prefer)
  if merged.activities.sum(activity => activity.title.size + activity.notes.size)
      > max_merged_bytes {
    fail error.new(413, "The activities' titles and notes would be over 64 KiB.", code: "too_large")
  }

  edits = Edits { title: merged.title, period: merged.period, activities: merged.activities }
  changes.revise(edit state, viewer, fork, edits, stamp)
  base = Base { revision: original.revision, lesson: original.lesson }
  state.loans.put((viewer.id, id), Loan { fork, base })
}
