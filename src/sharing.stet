// Sharing a plan with one's department, withdrawing it, and browsing what's shared.
import server/http { Request, Response, SignedIn }
import server/verbs { Verbs }
import ./locker/access
import ./paging { Listing, Wanted }
import ./locker/state { database }
import ./views { PlanView }

pub fn add_routes(edit router: http.Router<Text>) {
  router.write("PUT /plans/:id/share", share)
  router.write("DELETE /plans/:id/share", withdraw)
  router.read("GET /shared", browse)
}

fn share(caller: SignedIn<Text>, request: Request, id: Str) -> Response {
  database.write(request, caller, (state, tx) => {
    viewer = access.writer_for(tx)
    _ = access.own_plan(state, viewer, id)
    state.shares.put((viewer.id, id), access.department(state, viewer))
    http.empty(204)
  })
}

fn withdraw(caller: SignedIn<Text>, request: Request, id: Str) -> Response {
  database.write(request, caller, (state, tx) => {
    viewer = access.writer_for(tx)
    _ = access.own_plan(state, viewer, id)
    state.shares.remove((viewer.id, id))
    http.empty(204)
  })
}

fn browse(caller: SignedIn<Text>, request: Request, wanted: Wanted) -> Listing<PlanView> {
  database.read(request, state => {
    viewer = access.viewer_for(caller)
    rows = state.shares.all_with_key(it => it.department, access.department(state, viewer))
    paging.listing(rows.page(wanted.from, wanted.limit, ((_, id), _) => {
      views.summary(state, try access.find_plan(state, viewer, id))
    }))
  })
}
