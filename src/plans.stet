// A teacher's own plans.
import server/http { Created, Reply, Request, Response, SignedIn }
import server/private_rows { Private }
import server/verbs { Verbs }
import ./access
import ./lessons { Draft }
import ./paging { Listing, Wanted }
import ./state { database, Plan }
import ./timeline { Misfit }
import ./views { PlanView }

pub fn add_routes(edit router: http.Router<Text>) {
  router.read("GET /plans", list)
  router.write("POST /plans", create)
  router.read("GET /plans/:id", show)
}

fn list(caller: SignedIn<Text>, request: Request, wanted: Wanted) -> Listing<PlanView> {
  database.read(request, state => {
    viewer = access.viewer_for(caller)
    rows = state.plans.all_with_key(it => it.owner, viewer.id)
    paging.listing(rows.page(wanted.from, wanted.limit, (id, _) => {
      views.summary(state, try access.find_plan(state, viewer, id))
    }))
  })
}

fn create(caller: SignedIn<Text>, request: Request, draft: Draft) -> Response {
  database.write(request, caller, (state, tx) => {
    viewer = access.writer_for(tx)
    _ = access.department(state, viewer)
    lesson = lessons.from_draft(state, draft) catch Misfit(misfit) { return lessons.refuse(misfit) }
    id = tx.new_id()
    state.plans.insert(id, Private(viewer.id, Plan { lesson }))
    Created(views.whole(state, access.plan(state, viewer, id))).respond()
  })
}

fn show(caller: SignedIn<Text>, request: Request, id: Str) -> PlanView {
  database.read(request, state => {
    views.whole(state, access.plan(state, access.viewer_for(caller), id))
  })
}
