// A teacher's own plans.
import server/http { Created, Reply, Request, Response, SignedIn }
import server/verbs { Verbs }
import ./locker/access
import ./locker/changes
import ./lessons { Draft, Edits }
import ./paging { Listing, Wanted }
import ./locker/state { database }
import ./timeline { Misfit }
import ./views { PlanView }

pub fn add_routes(edit router: http.Router<Text>) {
  router.read("GET /plans", list)
  router.write("POST /plans", create)
  router.read("GET /plans/:id", show)
  router.write("PATCH /plans/:id", edit_plan)
  router.write("DELETE /plans/:id", delete)
}

fn list(caller: SignedIn<Text>, request: Request, wanted: Wanted) -> Listing<PlanView> {
  database.read(request, state => {
    access.own_plans(state, access.viewer_for(caller), wanted, plan => views.summary(state, plan))
  })
}

fn create(caller: SignedIn<Text>, request: Request, draft: Draft) -> Response {
  database.write(request, caller, (state, tx) => {
    (viewer, id) = (access.writer_for(tx), tx.new_id())
    changes.add_plan(edit state, viewer, id, draft) catch Misfit(misfit) {
      return lessons.refuse(misfit)
    }

    Created(views.whole(state, access.plan(state, viewer, id))).respond()
  })
}

fn show(caller: SignedIn<Text>, request: Request, id: Str) -> PlanView {
  database.read(request, state => {
    views.whole(state, access.plan(state, access.viewer_for(caller), id))
  })
}

fn edit_plan(caller: SignedIn<Text>, request: Request, id: Str, edits: Edits) -> Response {
  database.write(request, caller, (state, tx) => {
    viewer = access.writer_for(tx)
    changes.revise(edit state, viewer, id, edits) catch Misfit(misfit) {
      return lessons.refuse(misfit)
    }

    http.json_of(200, views.whole(state, access.plan(state, viewer, id)))
  })
}

fn delete(caller: SignedIn<Text>, request: Request, id: Str) -> Response {
  database.write(request, caller, (state, tx) => {
    changes.delete_plan(edit state, access.writer_for(tx), id)
    http.empty(204)
  })
}
