// A teacher's own plans.
import server/http { Created, Reply, Request, Response, SignedIn }
import server/verbs { Verbs }
import ./locker/access { Viewer }
import ./locker/changes
import ./locker/lists
import ./lesson_inputs { DraftInput, EditsInput }
import ./lessons { Draft, Edits }
import ./misfits
import ./paging { Listing, Wanted }
import ./searching { Query, Search }
import ./locker/state { database, Stamp, stamp_for, State }
import ./timeline { Misfit }
import ./views { PlanView }

pub fn add_routes(edit router: http.Router<Text>) {
  router.read("GET /plans", list)
  router.write("POST /plans", create)
  router.read("GET /plans/:id", show)
  router.write("PATCH /plans/:id", edit_plan)
  router.write("DELETE /plans/:id", delete)
}

fn list(
  caller: SignedIn<Text>,
  request: Request,
  wanted: Wanted,
  query: Query,
) -> Listing<PlanView> {
  database.read(request, state => {
    viewer = access.viewer_for(caller)
    lists.own_plans(state, viewer, wanted, Search(query.q), plan => views.summary(state, plan))
  })
}

fn create(caller: SignedIn<Text>, request: Request, input: DraftInput) -> Response {
  draft = input.to_draft()
  database.write(request, caller, (state, tx) => {
    create_and_reply(edit state, access.writer_for(tx), tx.new_id(), draft, tx.now)
  })
}

fn create_and_reply(
  edit state: State,
  viewer: Viewer,
  id: Str,
  draft: Draft,
  now: Moment,
) -> Response {
  spec excess = changes.draft_excess(old state, viewer.id, draft)
  claim (succeeds and result.status == 201) == (excess == 0)
  claim if excess is some(minutes) and minutes != 0 {
    succeeds and misfits.tells_excess(result, minutes)
  }

  claim if excess == 0 {
    changes.is_added(state, old state, viewer.id, id, draft, now)
  } else {
    identical(state, old state) and (fails or result.status == 422)
  }

  claim if excess == 0 and (old state).is_valid() { access.is_private(state, viewer.id, id) }

  changes.add_plan(edit state, viewer, id, draft, now) catch Misfit(misfit) {
    return misfits.refuse(misfit)
  }

  Created(views.whole(state, access.plan(state, viewer, id))).respond()
}

fn show(caller: SignedIn<Text>, request: Request, id: Str) -> PlanView {
  database.read(request, state => {
    views.whole(state, access.plan(state, access.viewer_for(caller), id))
  })
}

fn edit_plan(caller: SignedIn<Text>, request: Request, id: Str, input: EditsInput) -> Response {
  edits = input.to_edits()
  database.write(request, caller, (state, tx) => {
    edit_and_reply(edit state, access.writer_for(tx), id, edits, stamp_for(edit tx))
  })
}

pub fn edit_and_reply(
  edit state: State,
  viewer: Viewer,
  id: Str,
  edits: Edits,
  stamp: Stamp,
) -> Response {
  spec excess = changes.revision_excess(old state, viewer.id, id, edits)
  claim (succeeds and result.status == 200) == (excess == 0)
  claim if excess is some(minutes) and minutes != 0 {
    succeeds and misfits.tells_excess(result, minutes)
  }

  claim if excess == 0 {
    changes.is_revised(state, old state, id, edits, stamp.time)
  } else {
    identical(state, old state) and (fails or result.status == 422)
  }

  changes.revise(edit state, viewer, id, edits, stamp) catch Misfit(misfit) {
    return misfits.refuse(misfit)
  }

  http.json_of(200, views.whole(state, access.plan(state, viewer, id)))
}

fn delete(caller: SignedIn<Text>, request: Request, id: Str) -> Response {
  database.write(request, caller, (state, tx) => {
    changes.delete_plan(edit state, access.writer_for(tx), id)
    http.empty(204)
  })
}
