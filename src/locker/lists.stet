// The lists of a teacher's own plans, their department's shared ones and their loans, and what a
// search picks from each.
import ./access { find_plan, may_see, Viewer, Visible }
import ./state { Loan, State }
import ../paging { Listing, Wanted }
import ../searching { Search }

pub spec fn sees_match(state: State, teacher_id: Str, plan_id: Str, search: Search) -> Bool {
  may_see(state, teacher_id, plan_id)
    and state.plan_at(plan_id) is some(current)
    and search.matches(current.lesson.title)
}

pub spec fn has_matching_loan(state: State, teacher_id: Str, id: Str, search: Search) -> Bool {
  own = state.loans.row((teacher_id, id)) else return false
  search.is_blank()
    or sees_match(state, teacher_id, id, search)
    or (own.fork is some(fork) and sees_match(state, teacher_id, fork, search))
}

// The plan, if the viewer may see it and its title matches.
internal fn find_match(state: State, viewer: Viewer, id: Str, search: Search) -> Visible? {
  claim (result is not none) == sees_match(state, viewer.id, id, search)

  found = try find_plan(state, viewer, id)
  if search.matches(found.plan.lesson.title) { found } else { none }
}

// The viewer's loan, if its original or its fork matches. An original that's hidden from them has
// no title to match, or they could spell it out by searching.
internal fn find_loan_match(state: State, viewer: Viewer, id: Str, search: Search) -> Loan? {
  claim (result is not none) == has_matching_loan(state, viewer.id, id, search)

  own = try state.loans.get((viewer.id, id))
  is_match = search.is_blank()
    or find_match(state, viewer, id, search) is not none
    or (own.fork is some(fork) and find_match(state, viewer, fork, search) is not none)
  if is_match { own } else { none }
}

// Each list looks its rows up as the viewer, so a walk that's too wide can't show anything more.
pub fn own_plans<T: Owned>(
  state: State,
  viewer: Viewer,
  wanted: Wanted,
  search: Search,
  describe: fn(Visible) -> T,
) -> Listing<T> {
  claim every item in result.items {
    any id: Text {
      find_plan(state, viewer, id) is some(found)
        and sees_match(state, viewer.id, id, search)
        and identical(item, describe(found))
    }
  }

  rows = state.plans.all_with_key(it => it.owner, viewer.id)
  paging.listing(rows.page(wanted.from, wanted.limit, (id, _) => {
    describe(try find_match(state, viewer, id, search))
  }))
}

pub fn shared_plans<T: Owned>(
  state: State,
  viewer: Viewer,
  wanted: Wanted,
  search: Search,
  describe: fn(Visible) -> T,
) -> Listing<T> {
  claim if succeeds {
    every item in result.items {
      any id: Text {
        find_plan(state, viewer, id) is some(found)
          and sees_match(state, viewer.id, id, search)
          and identical(item, describe(found))
      }
    }
  }

  rows = state.shares.all_with_key(it => it.department, access.department(state, viewer))
  paging.listing(rows.page(wanted.from, wanted.limit, ((_, id), _) => {
    describe(try find_match(state, viewer, id, search))
  }))
}

pub fn loans<T: Owned>(
  state: State,
  viewer: Viewer,
  wanted: Wanted,
  search: Search,
  describe: fn(Str, Loan) -> T,
) -> Listing<T> {
  claim every item in result.items {
    any id: Text {
      state.loans.row((viewer.id, id)) is some(own)
        and has_matching_loan(state, viewer.id, id, search)
        and identical(item, describe(id, own))
    }
  }

  rows = state.loans.all().under(viewer.id)
  paging.listing(rows.page(wanted.from, wanted.limit, ((_, id), _) => {
    describe(id, try find_loan_match(state, viewer, id, search))
  }))
}
