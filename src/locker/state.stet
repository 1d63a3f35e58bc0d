// The stored data, and the rules that every change to it has to follow.
import unicode
import server/private_rows { Private }
import server/saved_state { Tx }
import server/store
import ../timeline { PeriodMinutes, Timeline, Title }

// The administrator's role. Everyone else has 0.
pub const admin_role = 1

const max_plans_per_teacher = 2_000
const max_loans_per_teacher = 2_000

// These count earlier revisions, and not the current ones.
internal const max_revisions_per_plan = 20
internal const max_revisions_per_teacher = 2_000

pub type Name = Text
  where not unicode.trim(it).is_empty() and it.char_count() <= 100, "must have 1 to 100 characters"

// A kind of class period, such as a single or a double.
pub data Period { name: Name, minutes: PeriodMinutes }

pub data PeriodIndexes { name: store.Index<Text> }

pub PeriodIndexes is store.Indexes<Text, Period> {
  fn add_keys(edit self, _id: Text, period: Period) {
    @name.add_unique(unicode.name_key(period.name))
  }
}

pub data Department { name: Name }

pub data DepartmentIndexes { name: store.Index<Text> }

pub DepartmentIndexes is store.Indexes<Text, Department> {
  fn add_keys(edit self, _id: Text, department: Department) {
    @name.add_unique(unicode.name_key(department.name))
  }
}

// Everyone who signs up has one, under their account's id. An administrator doesn't.
pub data Teacher { name: Text, department: Text? = none }

// `period` is a period's id. The timeline keeps the length that it had when the lesson was saved.
pub data Lesson { title: Title, period: Text, timeline: Timeline }

// What a fork was made from. It has none of that plan's words, which may later be made private.
pub data Credit { plan: Text, author: Text, revision: Int }

// `saved_at` is none for a revision that was saved before histories were kept.
pub data Plan {
  lesson: Frozen<Lesson>,  // so that looking a plan up doesn't copy its activities
  revision: Int = 1,
  credit: Credit? = none,
  saved_at: Moment? = none,
}

pub data PlanIndexes { owner: store.Index<Text> }

pub PlanIndexes is store.Indexes<Text, Private<Plan>> {
  fn add_keys(edit self, _id: Text, stored: Private<Plan>) { @owner.add(stored.owner) }
}

// When a change is made. A later one's `order` sorts after this one's, even if the clock hasn't
// moved or has been set back.
pub data Stamp { time: Moment, order: Text }

pub fn stamp_for(edit tx: Tx) -> Stamp { Stamp { time: tx.now, order: tx.new_id() } }

// A plan as it was until an edit, and the `order` of that edit's stamp.
pub data Replaced { plan: Plan, order: Text }

// An owner's id, a plan's id and a revision.
pub type RevisionKey = (Text, Text, Int)

// By owner, and then from the revision that was replaced longest ago.
pub data HistoryIndexes { age: store.Index<(Text, Text)> }

pub HistoryIndexes is store.Indexes<RevisionKey, Replaced> {
  fn add_keys(edit self, key: RevisionKey, replaced: Replaced) { @age.add((key.0, replaced.order)) }
}

// An owner's id and a plan's id.
pub type ShareKey = (Text, Text)

pub data ShareIndexes { department: store.Index<Text> }

pub ShareIndexes is store.Indexes<ShareKey, Text> {
  fn add_keys(edit self, _key: ShareKey, department: Text) { @department.add(department) }
}

// A fork's original, as it was at the fork or the last update.
pub data Base { revision: Int, lesson: Frozen<Lesson> }

// A teacher's note that they've borrowed a plan. It stays if the plan is withdrawn or deleted.
// `fork` is the id of their own copy, once they've edited it.
pub type Loan {
  pub fork: Text? = none,

  // Routes can't read this, since the original may have been withdrawn. A fork that was made before
  // bases were kept has none until its first update.
  internal base: Base? = none,
}

pub Loan is store.Row, Equal

pub type State {
  pub periods: store.Table<Text, Period, store.InMemory, PeriodIndexes> = store.Table(),
  pub departments: store.Table<Text, Department, store.InMemory, DepartmentIndexes> = store.Table(),
  pub teachers: store.Table<Text, Teacher> = store.Table(),

  // Code outside this folder can only read these four through functions that take a Viewer.
  internal plans: store.Table<Text, Private<Plan>, store.InMemory, PlanIndexes> = store.Table(),
  internal history: store.Table<RevisionKey, Replaced, store.InMemory, HistoryIndexes> =
    store.Table(),

  // The department that each shared plan is shared with. This is apart from `plans`, so that moving
  // a teacher can withdraw their plans without the right to change them.
  internal shares: store.Table<ShareKey, Text, store.InMemory, ShareIndexes> = store.Table(),
  internal loans: store.Table<(Text, Text), Loan> = store.Table(),  // by borrower and original plan
}

pub State is store.Tables

pub const database = saved_state.Database<State>.new()

// The rules and the routes share these two, so only their claims would notice a mistake in them.
pub fn State.department_of(self, teacher_id: Str) -> Text? {
  claim if @teachers.row(teacher_id) is some(teacher) {
    result == teacher.department
  } else {
    result is none
  }

  @teachers.get(teacher_id)?.department
}

pub fn State.fits_period(self, lesson: Lesson) -> Bool {
  spec planned = lesson.timeline.activities.sum(activity => activity.minutes)
  claim result == (@periods.row(lesson.period) is some(period) and planned == period.minutes)

  @periods.get(lesson.period)?.minutes == lesson.timeline.period_minutes
}

// For claims, which may look at anyone's plan.
pub spec fn State.plan_at(self, id: Str) -> Plan? {
  stored = @plans.row(id) else return none
  stored.read(private_rows.read_as(stored.owner))
}

pub spec fn State.changed_only_plan(self, before: State, id: Str) -> Bool {
  @plans.differs_only_at(before.plans, id) and identical(self, State { ..before, plans: @plans })
}

pub spec fn State.changed_only_share(self, before: State, key: ShareKey) -> Bool {
  @shares.differs_only_at(before.shares, key)
    and identical(self, State { ..before, shares: @shares })
}

pub spec fn State.changed_only_loan(self, before: State, key: (Text, Text)) -> Bool {
  @loans.differs_only_at(before.loans, key) and identical(self, State { ..before, loans: @loans })
}

// The tables agree with each other. The rules prove that every change keeps it so, and the code
// that shows a loan or a plan relies on it.
pub spec fn State.is_valid(self) -> Bool {
  @forks_exist() and @shares_are_current() and @authors_exist()
}

// A loan's fork is the borrower's own plan, and credits the one that they borrowed.
spec fn State.forks_exist(self) -> Bool {
  every borrower: Text, id: Text {
    if @loans.row((borrower, id))?.fork is some(fork) {
      @plans.row(fork)?.owner == borrower and @plan_at(fork)?.credit?.plan == id
    }
  }
}

spec fn State.shares_are_current(self) -> Bool {
  every owner: Text, id: Text {
    if @shares.row((owner, id)) is some(department) {
      @plans.row(id)?.owner == owner and @teachers.row(owner)?.department == department
    }
  }
}

spec fn State.authors_exist(self) -> Bool {
  every id: Text {
    (@plans.row(id)?.owner is not some(owner) or @teachers.row(owner) is not none)
      and (@plan_at(id)?.credit is not some(credit) or @teachers.row(credit.author) is not none)
  }
}

pub proof fn new_state_is_valid() { claim State {}.is_valid() }

// Only the rules may call this, since it reads anyone's plan (see main.stet).
fn opened(stored: Private<Plan>) -> Plan {
  stored.read(private_rows.read_as(stored.owner)) else panic("an owner can read their own row")
}

pub State is saved_state.Stored {
  keeps_members = true

  fn rules(before: State, after: State, edit tx: Tx) {
    // A new table won't compile until it's listed here.
    State { periods, departments, teachers, plans, history, shares, loans } = after
    is_admin = tx.role >= admin_role

    admin_sets_periods = periods.all_changes(before.periods, (_, _, _) => is_admin)
    kept_admin_sets_periods =
      tx.keeps_rule("only an administrator sets periods", admin_sets_periods)
    proved require kept_admin_sets_periods

    admin_assigns = departments.all_changes(before.departments, (_, _, _) => is_admin)
      and teachers.all_changes(before.teachers, (id, was, now) => {
        is_joining = id == tx.user_id and was is none and now?.department is none
        is_admin or is_joining
      })

    kept_admin_assigns =
      tx.keeps_rule("only an administrator sets departments and assigns teachers", admin_assigns)
    proved require kept_admin_assigns

    own_plans = plans.all_old_rows(before.plans, stored => stored.owner == tx.user_id)
      and plans.all_new_values(before.plans, stored => stored.owner, id => id == tx.user_id)
    kept_own_plans = tx.keeps_rule("only its owner changes a plan", own_plans)
    proved require kept_own_plans

    // A Timeline's activities add up to its length, so this only has to compare that length.
    plans_fit = plans.all_changes(before.plans, (_, _, now) => {
      now is not some(stored) or after.fits_period(opened(stored).lesson)
    })

    kept_plans_fit = tx.keeps_rule("a plan is saved only if it fills its period", plans_fit)
    proved require kept_plans_fit

    owner_shares = shares.all_changes(before.shares, ((owner, id), _, now) => match now {
      some(department) => owner == tx.user_id
        and plans.get(id)?.owner == owner
        and after.department_of(owner) == department
      none => owner == tx.user_id or before.department_of(owner) != after.department_of(owner)
    })

    kept_owner_shares =
      tx.keeps_rule("only its owner shares a plan, and with their own department", owner_shares)
    proved require kept_owner_shares

    sharing_ends = teachers.all_changes(before.teachers, (id, was, now) => {
      was?.department == now?.department or shares.count_under(id) == 0
    })
      and plans.all_changes(before.plans, (id, was, now) => {
        was is not some(stored) or now is not none or not shares.has((stored.owner, id))
      })

    kept_sharing_ends =
      tx.keeps_rule("sharing ends when the owner moves or the plan is deleted", sharing_ends)
    proved require kept_sharing_ends

    own_loans = loans.all_changes(before.loans, ((borrower, _), _, _) => borrower == tx.user_id)
    kept_own_loans = tx.keeps_rule("only the borrower changes a loan", own_loans)
    proved require kept_own_loans

    credit_is_kept = plans.all_changes(before.plans, (_, was, now) => match (was, now) {
      (some(earlier), some(later)) => opened(earlier).credit == opened(later).credit
      _ => true
    })

    kept_credit_is_kept = tx.keeps_rule("a plan's credit never changes", credit_is_kept)
    proved require kept_credit_is_kept

    // A credit quotes a revision, so two versions of a plan must never have the same one.
    revisions_count = plans.all_changes(before.plans, (_, was, now) => match (was, now) {
      (some(earlier), some(later)) =>
        opened(earlier).revision.checked_add(1) == opened(later).revision
      (none, some(made)) => opened(made).revision == 1
      (_, none) => true
    })

    kept_revisions_count =
      tx.keeps_rule("a plan's revision goes up by one with each edit", revisions_count)
    proved require kept_revisions_count

    own_history = history.all_changes(before.history, ((owner, _, _), _, _) => owner == tx.user_id)
    kept_own_history = tx.keeps_rule("only its owner changes a history", own_history)
    proved require kept_own_history

    history_is_true = history.all_changes(before.history, ((owner, id, number), was, now) => {
      now is not some(replaced)
        or (was is none
          and before.plans.get(id) is some(stored)
          and stored.owner == owner
          and opened(stored) == replaced.plan
          and replaced.plan.revision == number)
    })

    kept_history_is_true =
      tx.keeps_rule("a kept revision is the plan as it was, and never changes", history_is_true)
    proved require kept_history_is_true

    history_follows = plans.all_changes(before.plans, (id, was, now) => match (was, now) {
      (some(earlier), some(_)) => history.has((earlier.owner, id, opened(earlier).revision))
      (some(earlier), none) => history.count_under((earlier.owner, id)) == 0
      (none, _) => true
    })

    kept_history_follows =
      tx.keeps_rule("an edit adds to a plan's history, and a deletion deletes it", history_follows)
    proved require kept_history_follows

    saves_are_dated = plans.all_changes(before.plans, (_, _, now) => {
      now is not some(stored) or opened(stored).saved_at == tx.now
    })

    kept_saves_are_dated = tx.keeps_rule("a revision says when it was saved", saves_are_dated)
    proved require kept_saves_are_dated

    one_fork = plans.all_changes(before.plans, (id, was, now) => {
      if was is none and now is some(stored) and opened(stored).credit is some(credit) {
        key = (stored.owner, credit.plan)
        before.loans.get(key) is some(loan)
          and loan.fork is none
          and loans.get(key)?.fork == id
          and before.plans.get(credit.plan) is some(original)
          and original.owner == credit.author
          and opened(original).revision == credit.revision
      } else {
        true
      }
    })

    kept_one_fork = tx.keeps_rule("a loan is forked once, and credits the owner", one_fork)
    proved require kept_one_fork

    // Without this, a route could clear `fork`, and the next edit would make a second copy.
    fork_is_remembered = loans.all_changes(before.loans, (_, was, now) => {
      was?.fork is not some(fork) or now is none or now?.fork == fork or not plans.has(fork)
    })

    kept_fork_is_remembered =
      tx.keeps_rule("a loan remembers its fork until that's deleted", fork_is_remembered)
    proved require kept_fork_is_remembered

    base_is_true = loans.all_changes(before.loans, ((_, id), _, now) => {
      if now is some(loan) and loan.fork is not none {
        before.plans.get(id) is some(original)
          and loan.base
            == Base { revision: opened(original).revision, lesson: opened(original).lesson }
      } else {
        now?.base is none
      }
    })

    kept_base_is_true =
      tx.keeps_rule("a fork's base is set only to the original as it is now", base_is_true)
    proved require kept_base_is_true

    if not tx.skips_proof {
      proved require if before.is_valid() { after.is_valid() }
    }

    histories_are_limited = history.all_changes(before.history, ((owner, id, _), _, _) => {
      history.count_under((owner, id)) <= max_revisions_per_plan
        and history.count_under(owner) <= max_revisions_per_teacher
    })

    tx.guard_rule("histories are limited", histories_are_limited)

    // A request can break these, and then gets 409 and the message.
    tx.guard_rule(
      "a teacher's plans are limited",
      plans.count_by(it => it.owner, tx.user_id) <= max_plans_per_teacher,
      message: "You have too many plans. Delete one first.",
    )
    tx.guard_rule(
      "a teacher's loans are limited",
      loans.count_under(tx.user_id) <= max_loans_per_teacher,
      message: "You have borrowed too many plans. Give one back first.",
    )
  }
}
