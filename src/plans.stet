// A teacher's own plans.
import server/http { Created, Reply, Request, Response, SignedIn }
import server/private_rows { Private }
import server/verbs { Verbs }
import ./locker/access { Viewer }
import ./lessons { Draft, Edits }
import ./paging { Listing, Wanted }
import ./locker/state { database, Loan, Plan, State }
import ./timeline { Misfit }
import ./views { PlanView }

pub fn add_routes(edit router: http.Router<Text>) {
  router.read("GET /plans", list)
  router.write("POST /plans", create)
  router.read("GET /plans/:id", show)
  router.write("PATCH /plans/:id", edit_plan)
  router.write("DELETE /plans/:id", delete)
}

fn list(caller: SignedIn<Text>, request: Request, wanted: Wanted) -> Listing<PlanView> {
  database.read(request, state => {
    viewer = access.viewer_for(caller)
    rows = state.plans.all_with_key(it => it.owner, viewer.id)
    paging.listing(rows.page(wanted.from, wanted.limit, (id, _) => {
      views.summary(state, try access.find_plan(state, viewer, id))
    }))
  })
}

fn create(caller: SignedIn<Text>, request: Request, draft: Draft) -> Response {
  database.write(request, caller, (state, tx) => {
    viewer = access.writer_for(tx)
    _ = access.department(state, viewer)
    lesson = lessons.from_draft(state, draft) catch Misfit(misfit) { return lessons.refuse(misfit) }
    id = tx.new_id()
    state.plans.insert(id, Private(viewer.id, Plan { lesson }))
    Created(views.whole(state, access.plan(state, viewer, id))).respond()
  })
}

fn show(caller: SignedIn<Text>, request: Request, id: Str) -> PlanView {
  database.read(request, state => {
    views.whole(state, access.plan(state, access.viewer_for(caller), id))
  })
}

fn edit_plan(caller: SignedIn<Text>, request: Request, id: Str, edits: Edits) -> Response {
  database.write(request, caller, (state, tx) => {
    viewer = access.writer_for(tx)
    revise(edit state, viewer, id, edits) catch Misfit(misfit) { return lessons.refuse(misfit) }
    http.json_of(200, views.whole(state, access.plan(state, viewer, id)))
  })
}

pub fn revise(edit state: State, viewer: Viewer, id: Str, edits: Edits) {
  claim if fails { identical(state, old state) }
  claim if succeeds {
    access.find_plan(old state, viewer, id) is some(before)
      and access.find_plan(state, viewer, id) is some(after)
      and lessons.has_edits(after.plan.lesson, before.plan.lesson, edits)
      and after.plan.credit == before.plan.credit
  }

  plan = access.own_plan(state, viewer, id)
  _ = access.department(state, viewer)
  lesson = lessons.edited(state, plan.lesson, edits)
  state.plans.put(id, Private(viewer.id, Plan { ..plan, lesson, revision: plan.revision + 1 }))
}

fn delete(caller: SignedIn<Text>, request: Request, id: Str) -> Response {
  database.write(request, caller, (state, tx) => {
    viewer = access.writer_for(tx)
    plan = access.own_plan(state, viewer, id)

    // If this is a loan's copy, the loan goes back to following the original.
    if plan.credit is some(credit) and state.loans.get((viewer.id, credit.plan))?.fork == id {
      state.loans.put((viewer.id, credit.plan), Loan {})
    }

    state.shares.remove((viewer.id, id))
    state.plans.remove(id)
    http.empty(204)
  })
}
