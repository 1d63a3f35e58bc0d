// The stored data. The rules that every change to it has to follow are in rules.stet.
part rules

import unicode
import server/private_rows { Private }
import server/saved_state { Tx }
import server/store
import ../timeline { PeriodMinutes, Timeline }
import ../titles { Name, Title }

// The administrator's role. Everyone else has 0.
pub const admin_role = 1

const max_plans_per_teacher = 2_000
const max_loans_per_teacher = 2_000

// These count earlier revisions, and not the current ones.
internal const max_revisions_per_plan = 20
internal const max_revisions_per_teacher = 2_000

// A kind of class period, such as a single or a double.
pub data Period { name: Name, minutes: PeriodMinutes }

pub data PeriodIndexes { name: store.Index<Text> }

pub PeriodIndexes is store.Indexes<Text, Period> {
  fn add_keys(edit self, _id: Text, period: Period) {
    @name.add_unique(unicode.name_key(period.name))
  }
}

pub data Department { name: Name }

pub data DepartmentIndexes { name: store.Index<Text> }

pub DepartmentIndexes is store.Indexes<Text, Department> {
  fn add_keys(edit self, _id: Text, department: Department) {
    @name.add_unique(unicode.name_key(department.name))
  }
}

// Everyone who signs up has one, under their account's id. An administrator doesn't.
pub data Teacher { name: Text, department: Text? = none }

// `period` is a period's id. The timeline keeps the length that it had when the lesson was saved.
pub data Lesson { title: Title, period: Text, timeline: Timeline }

// What a fork was made from. It has none of that plan's words, which may later be made private.
pub data Credit { plan: Text, author: Text, revision: Int }

// `saved_at` is none for a revision that was saved before histories were kept.
pub data Plan {
  lesson: Frozen<Lesson>,  // so that looking a plan up doesn't copy its activities
  revision: Int = 1,
  credit: Credit? = none,
  saved_at: Moment? = none,
}

pub data PlanIndexes { owner: store.Index<Text> }

pub PlanIndexes is store.Indexes<Text, Private<Plan>> {
  fn add_keys(edit self, _id: Text, stored: Private<Plan>) { @owner.add(stored.owner) }
}

// When a change is made. A later one's `order` sorts after this one's, even if the clock hasn't
// moved or has been set back.
pub data Stamp { time: Moment, order: Text }

pub fn stamp_for(edit tx: Tx) -> Stamp { Stamp { time: tx.now, order: tx.new_id() } }

// A plan as it was until an edit, and the `order` of that edit's stamp.
pub data Replaced { plan: Plan, order: Text }

// An owner's id, a plan's id and a revision.
pub type RevisionKey = (Text, Text, Int)

// By owner, and then from the revision that was replaced longest ago.
pub data HistoryIndexes { age: store.Index<(Text, Text)> }

pub HistoryIndexes is store.Indexes<RevisionKey, Replaced> {
  fn add_keys(edit self, key: RevisionKey, replaced: Replaced) { @age.add((key.0, replaced.order)) }
}

// An owner's id and a plan's id.
pub type ShareKey = (Text, Text)

pub data ShareIndexes { department: store.Index<Text> }

pub ShareIndexes is store.Indexes<ShareKey, Text> {
  fn add_keys(edit self, _key: ShareKey, department: Text) { @department.add(department) }
}

// A fork's original, as it was at the fork or the last update.
pub data Base { revision: Int, lesson: Frozen<Lesson> }

// A teacher's note that they've borrowed a plan. It stays if the plan is withdrawn or deleted.
// `fork` is the id of their own copy, once they've edited it.
pub type Loan {
  pub fork: Text? = none,

  // Routes can't read this, since the original may have been withdrawn. A fork that was made before
  // bases were kept has none until its first update.
  internal base: Base? = none,
}

pub Loan is store.Row, Equal

pub type State {
  pub periods: store.Table<Text, Period, store.InMemory, PeriodIndexes> = store.Table(),
  pub departments: store.Table<Text, Department, store.InMemory, DepartmentIndexes> = store.Table(),
  pub teachers: store.Table<Text, Teacher> = store.Table(),

  // Code outside this folder can only read these four through functions that take a Viewer.
  internal plans: store.Table<Text, Private<Plan>, store.InMemory, PlanIndexes> = store.Table(),
  internal history: store.Table<RevisionKey, Replaced, store.InMemory, HistoryIndexes> =
    store.Table(),

  // The department that each shared plan is shared with. This is apart from `plans`, so that moving
  // a teacher can withdraw their plans without the right to change them.
  internal shares: store.Table<ShareKey, Text, store.InMemory, ShareIndexes> = store.Table(),
  internal loans: store.Table<(Text, Text), Loan> = store.Table(),  // by borrower and original plan
}

pub State is store.Tables

pub const database = saved_state.Database<State>.new()

// The rules and the routes share these two, so only their claims would notice a mistake in them.
pub fn State.department_of(self, teacher_id: Str) -> Text? {
  claim if @teachers.row(teacher_id) is some(teacher) {
    result == teacher.department
  } else {
    result is none
  }

  @teachers.get(teacher_id)?.department
}

pub fn State.fits_period(self, lesson: Lesson) -> Bool {
  spec planned = lesson.timeline.activities.sum(activity => activity.minutes)
  claim result == (@periods.row(lesson.period) is some(period) and planned == period.minutes)

  @periods.get(lesson.period)?.minutes == lesson.timeline.period_minutes
}

// For claims, which may look at anyone's plan.
pub spec fn State.plan_at(self, id: Str) -> Plan? {
  stored = @plans.row(id) else return none
  stored.read(private_rows.read_as(stored.owner))
}

pub spec fn State.changed_only_plan(self, before: State, id: Str) -> Bool {
  @plans.differs_only_at(before.plans, id) and identical(self, State { ..before, plans: @plans })
}

pub spec fn State.changed_only_share(self, before: State, key: ShareKey) -> Bool {
  @shares.differs_only_at(before.shares, key)
    and identical(self, State { ..before, shares: @shares })
}

pub spec fn State.changed_only_loan(self, before: State, key: (Text, Text)) -> Bool {
  @loans.differs_only_at(before.loans, key) and identical(self, State { ..before, loans: @loans })
}

// The tables agree with each other. The rules prove that every change keeps it so, and the code
// that shows a loan or a plan relies on it.
pub spec fn State.is_valid(self) -> Bool {
  @forks_exist() and @shares_are_current() and @authors_exist()
}

// A loan's fork is the borrower's own plan, and credits the one that they borrowed.
spec fn State.forks_exist(self) -> Bool {
  every borrower: Text, id: Text {
    if @loans.row((borrower, id))?.fork is some(fork) {
      @plans.row(fork)?.owner == borrower and @plan_at(fork)?.credit?.plan == id
    }
  }
}

spec fn State.shares_are_current(self) -> Bool {
  every owner: Text, id: Text {
    if @shares.row((owner, id)) is some(department) {
      @plans.row(id)?.owner == owner and @teachers.row(owner)?.department == department
    }
  }
}

spec fn State.authors_exist(self) -> Bool {
  every id: Text {
    (@plans.row(id)?.owner is not some(owner) or @teachers.row(owner) is not none)
      and (@plan_at(id)?.credit is not some(credit) or @teachers.row(credit.author) is not none)
  }
}

pub proof fn new_state_is_valid() { claim State {}.is_valid() }
