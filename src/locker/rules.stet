// The rules that every change to the stored data has to follow. They're listed by subject, and
// their conditions follow in the same order. Each is checked as a change is saved, and one with a
// `proved require` is also proved of every route. Write those two lines out for each rule: behind
// a helper, `stet review` wouldn't stop a change that dropped one.
part of state

pub State is saved_state.Stored {
  keeps_members = true

  fn rules(before: State, after: State, edit tx: Tx) {
    // A new table won't compile until it's listed here, so that its rules aren't forgotten.
    State { periods: _, departments: _, teachers: _, plans: _, history: _, shares: _, loans: _ } =
      after

    // The school
    kept_admin_sets_periods =
      tx.keeps_rule("only an administrator sets periods", admin_sets_periods(before, after, tx))
    proved require kept_admin_sets_periods
    kept_admin_assigns = tx.keeps_rule(
      "only an administrator sets departments and assigns teachers",
      admin_assigns(before, after, tx),
    )
    proved require kept_admin_assigns

    // Plans
    kept_only_own_plans =
      tx.keeps_rule("only its owner changes a plan", only_own_plans(before, after, tx))
    proved require kept_only_own_plans
    kept_plans_fit =
      tx.keeps_rule("a plan is saved only if it fills its period", plans_fit(before, after))
    proved require kept_plans_fit
    kept_revisions_count = tx.keeps_rule(
      "a plan's revision goes up by one with each edit",
      revisions_count(before, after),
    )
    proved require kept_revisions_count
    kept_saves_are_dated =
      tx.keeps_rule("a revision says when it was saved", saves_are_dated(before, after, tx))
    proved require kept_saves_are_dated

    // Histories
    kept_only_own_history =
      tx.keeps_rule("only its owner changes a history", only_own_history(before, after, tx))
    proved require kept_only_own_history
    kept_history_is_true = tx.keeps_rule(
      "a kept revision is the plan as it was, and never changes",
      history_is_true(before, after),
    )
    proved require kept_history_is_true
    kept_history_follows = tx.keeps_rule(
      "an edit adds to a plan's history, and a deletion deletes it",
      history_follows(before, after),
    )
    proved require kept_history_follows
    tx.guard_rule("histories are limited", histories_are_limited(before, after))

    // Sharing
    kept_owner_shares = tx.keeps_rule(
      "only its owner shares a plan, and with their own department",
      owner_shares(before, after, tx),
    )
    proved require kept_owner_shares
    kept_sharing_ends = tx.keeps_rule(
      "sharing ends when the owner moves or the plan is deleted",
      sharing_ends(before, after),
    )
    proved require kept_sharing_ends

    // Loans and forks
    kept_only_own_loans =
      tx.keeps_rule("only the borrower changes a loan", only_own_loans(before, after, tx))
    proved require kept_only_own_loans
    kept_forks_once =
      tx.keeps_rule("a loan is forked once, and credits the owner", forks_once(before, after))
    proved require kept_forks_once
    kept_credit_is_kept =
      tx.keeps_rule("a plan's credit never changes", credit_is_kept(before, after))
    proved require kept_credit_is_kept
    kept_fork_is_remembered = tx.keeps_rule(
      "a loan remembers its fork until that's deleted",
      fork_is_remembered(before, after),
    )
    proved require kept_fork_is_remembered
    kept_base_is_true = tx.keeps_rule(
      "a fork's base is set only to the original as it is now",
      base_is_true(before, after),
    )
    proved require kept_base_is_true

    // Quotas. An honest request can break these, and then gets 409 and the message.
    tx.guard_rule(
      "a teacher's plans are limited",
      after.plans.count_by(it => it.owner, tx.user_id) <= max_plans_per_teacher,
      message: "You have too many plans. Delete one first.",
    )
    tx.guard_rule(
      "a teacher's loans are limited",
      after.loans.count_under(tx.user_id) <= max_loans_per_teacher,
      message: "You have borrowed too many plans. Give one back first.",
    )

    // The tables stay in step. That's about every row, so it's proved but never run. A test that
    // breaks a rule on purpose sets `skips_proof`, which `keeps_rule` allows for by itself, and
    // this has to as well. No route can set it (see package.stet).
    if not tx.skips_proof {
      proved require if before.is_valid() { after.is_valid() }
    }
  }
}

// Only the rules may call this, since it reads anyone's plan (see main.stet).
fn opened(stored: Private<Plan>) -> Plan {
  stored.read(private_rows.read_as(stored.owner)) else panic("an owner can read their own row")
}

// The school

fn admin_sets_periods(before: State, after: State, tx: Tx) -> Bool {
  after.periods.all_changes(before.periods, (_, _, _) => is_admin(tx))
}

fn admin_assigns(before: State, after: State, tx: Tx) -> Bool {
  after.departments.all_changes(before.departments, (_, _, _) => is_admin(tx))
    and after.teachers.all_changes(before.teachers, (id, was, now) => {
      is_joining = id == tx.user_id and was is none and now?.department is none
      is_admin(tx) or is_joining
    })
}

fn is_admin(tx: Tx) -> Bool { tx.role >= admin_role }

// Plans

fn only_own_plans(before: State, after: State, tx: Tx) -> Bool {
  after.plans.all_old_rows(before.plans, stored => stored.owner == tx.user_id)
    and after.plans.all_new_values(before.plans, stored => stored.owner, id => id == tx.user_id)
}

// A Timeline's activities add up to its length, so this only has to compare that length.
fn plans_fit(before: State, after: State) -> Bool {
  after.plans.all_changes(before.plans, (_, _, now) => {
    now is not some(stored) or after.fits_period(opened(stored).lesson)
  })
}

// A credit quotes a revision, so two versions of a plan must never have the same one.
fn revisions_count(before: State, after: State) -> Bool {
  after.plans.all_changes(before.plans, (_, was, now) => match (was, now) {
    (some(earlier), some(later)) =>
      opened(earlier).revision.checked_add(1) == opened(later).revision
    (none, some(made)) => opened(made).revision == 1
    (_, none) => true
  })
}

fn saves_are_dated(before: State, after: State, tx: Tx) -> Bool {
  after.plans.all_changes(before.plans, (_, _, now) => {
    now is not some(stored) or opened(stored).saved_at == tx.now
  })
}

// Histories

fn only_own_history(before: State, after: State, tx: Tx) -> Bool {
  after.history.all_changes(before.history, ((owner, _, _), _, _) => owner == tx.user_id)
}

fn history_is_true(before: State, after: State) -> Bool {
  after.history.all_changes(before.history, ((owner, id, number), was, now) => {
    now is not some(replaced)
      or (was is none
        and before.plans.get(id) is some(stored)
        and stored.owner == owner
        and opened(stored) == replaced.plan
        and replaced.plan.revision == number)
  })
}

fn history_follows(before: State, after: State) -> Bool {
  after.plans.all_changes(before.plans, (id, was, now) => match (was, now) {
    (some(earlier), some(_)) => after.history.has((earlier.owner, id, opened(earlier).revision))
    (some(earlier), none) => after.history.count_under((earlier.owner, id)) == 0
    (none, _) => true
  })
}

fn histories_are_limited(before: State, after: State) -> Bool {
  after.history.all_changes(before.history, ((owner, id, _), _, _) => {
    after.history.count_under((owner, id)) <= max_revisions_per_plan
      and after.history.count_under(owner) <= max_revisions_per_teacher
  })
}

// Sharing

fn owner_shares(before: State, after: State, tx: Tx) -> Bool {
  after.shares.all_changes(before.shares, ((owner, id), _, now) => match now {
    some(department) => owner == tx.user_id
      and after.plans.get(id)?.owner == owner
      and after.department_of(owner) == department
    none => owner == tx.user_id or before.department_of(owner) != after.department_of(owner)
  })
}

fn sharing_ends(before: State, after: State) -> Bool {
  ends_on_move = after.teachers.all_changes(before.teachers, (id, was, now) => {
    was?.department == now?.department or after.shares.count_under(id) == 0
  })

  ends_on_move and after.plans.all_changes(before.plans, (id, was, now) => {
    was is not some(stored) or now is not none or not after.shares.has((stored.owner, id))
  })
}

// Loans and forks

fn only_own_loans(before: State, after: State, tx: Tx) -> Bool {
  after.loans.all_changes(before.loans, ((borrower, _), _, _) => borrower == tx.user_id)
}

fn forks_once(before: State, after: State) -> Bool {
  after.plans.all_changes(before.plans, (id, was, now) => {
    if was is none and now is some(stored) and opened(stored).credit is some(credit) {
      key = (stored.owner, credit.plan)
      before.loans.get(key) is some(loan)
        and loan.fork is none
        and after.loans.get(key)?.fork == id
        and before.plans.get(credit.plan) is some(original)
        and original.owner == credit.author
        and opened(original).revision == credit.revision
    } else {
      true
    }
  })
}

fn credit_is_kept(before: State, after: State) -> Bool {
  after.plans.all_changes(before.plans, (_, was, now) => match (was, now) {
    (some(earlier), some(later)) => opened(earlier).credit == opened(later).credit
    _ => true
  })
}

// Without this, a route could clear `fork`, and the next edit would make a second copy.
fn fork_is_remembered(before: State, after: State) -> Bool {
  after.loans.all_changes(before.loans, (_, was, now) => {
    was?.fork is not some(fork) or now is none or now?.fork == fork or not after.plans.has(fork)
  })
}

fn base_is_true(before: State, after: State) -> Bool {
  after.loans.all_changes(before.loans, ((_, id), _, now) => {
    if now is some(loan) and loan.fork is not none {
      before.plans.get(id) is some(original)
        and loan.base
          == Base { revision: opened(original).revision, lesson: opened(original).lesson }
    } else {
      now?.base is none
    }
  })
}
