// Sharing a plan with one's department, withdrawing it, and browsing what's shared.
import server/http { Request, Response, SignedIn }
import server/verbs { Verbs }
import ./locker/access
import ./locker/changes
import ./locker/lists
import ./paging { Listing, Wanted }
import ./searching { Query, Search }
import ./locker/state { database }
import ./views { PlanView }

pub fn add_routes(edit router: http.Router<Text>) {
  router.write("PUT /plans/:id/share", share)
  router.write("DELETE /plans/:id/share", withdraw)
  router.read("GET /shared", browse)
}

fn share(caller: SignedIn<Text>, request: Request, id: Str) -> Response {
  database.write(request, caller, (state, tx) => {
    changes.share(edit state, access.writer_for(tx), id)
    http.empty(204)
  })
}

fn withdraw(caller: SignedIn<Text>, request: Request, id: Str) -> Response {
  database.write(request, caller, (state, tx) => {
    changes.withdraw(edit state, access.writer_for(tx), id)
    http.empty(204)
  })
}

fn browse(
  caller: SignedIn<Text>,
  request: Request,
  wanted: Wanted,
  query: Query,
) -> Listing<PlanView> {
  database.read(request, state => {
    viewer = access.viewer_for(caller)
    lists.shared_plans(state, viewer, wanted, Search(query.q), plan => views.summary(state, plan))
  })
}
