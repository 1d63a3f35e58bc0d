// The history of a teacher's own plan, and restoring a revision from it.
import json { Json }
import server/http { Request, Response, SignedIn }
import server/verbs { Verbs }
import ./locker/access { Viewer }
import ./locker/changes
import ./locker/history
import ./lessons
import ./misfits
import ./plans
import ./paging { Listing, Wanted }
import ./locker/state { database, Plan, Stamp, stamp_for, State }
import ./timeline { Activity }

pub fn add_routes(edit router: http.Router<Text>) {
  router.read("GET /plans/:id/revisions", list)
  router.read("GET /plans/:id/revisions/:n", show)
  router.write("POST /plans/:id/restore", restore)
}

data RevisionView {
  revision: Int,
  title: Text,
  period: Text,
  minutes: Int,
  fits_period: Bool,
  saved_at: Moment?,
  activities: List<Activity>?? = none,  // Lists leave these out, and don't send a null.
}

RevisionView is Json { writes_null = true }

fn summary(state: State, plan: Plan) -> RevisionView {
  RevisionView {
    revision: plan.revision,
    title: plan.lesson.title,
    period: plan.lesson.period,
    minutes: plan.lesson.timeline.period_minutes,
    fits_period: state.fits_period(plan.lesson),
    saved_at: plan.saved_at,
  }
}

fn list(
  caller: SignedIn<Text>,
  request: Request,
  id: Str,
  wanted: Wanted,
) -> Listing<RevisionView> {
  database.read(request, state => {
    kept = history.revisions(state, access.viewer_for(caller), id)
    page(id, kept.map(plan => summary(state, plan)), wanted)
  })
}

// The store can't page a history, since its current revision is in another table. A cursor is the
// plan's id and the last revision shown. As in other lists, anything else gets the first page.
fn page(id: Str, all: [RevisionView], wanted: Wanted) -> Listing<RevisionView> {
  last_shown = wanted.from.strip_prefix("{id}-")?.to_int()
  left = all.filter(item => last_shown is not some(last) or item.revision < last)
  if left.size <= wanted.limit { return Listing { items: left, next: none } }
  Listing { items: left[..wanted.limit], next: "{id}-{left[wanted.limit - 1].revision}" }
}

fn show(caller: SignedIn<Text>, request: Request, id: Str, n: Int) -> RevisionView {
  database.read(request, state => {
    plan = history.revision(state, access.viewer_for(caller), id, n)
    RevisionView { ..summary(state, plan), activities: some(plan.lesson.timeline.activities) }
  })
}

data RestoreInput is Json { revision: Int }

fn restore(caller: SignedIn<Text>, request: Request, id: Str, input: RestoreInput) -> Response {
  database.write(request, caller, (state, tx) => {
    restore_and_reply(edit state, access.writer_for(tx), id, input.revision, stamp_for(edit tx))
  })
}

fn restore_and_reply(
  edit state: State,
  viewer: Viewer,
  id: Str,
  number: Int,
  stamp: Stamp,
) -> Response {
  spec kept = history.revision_at(old state, viewer.id, id, number)
  claim if kept is some(plan) {
    edits = lessons.edits_to(plan.lesson)
    excess = changes.revision_excess(old state, viewer.id, id, edits)
    (succeeds and result.status == 200) == (excess == 0)
      and if excess == 0 {
        changes.is_revised(state, old state, id, edits, stamp.time)
      } else {
        excess is not some(minutes) or (succeeds and misfits.tells_excess(result, minutes))
      }
  } else {
    fails
  }

  claim if fails or result.status != 200 { identical(state, old state) }

  lesson = history.revision(state, viewer, id, number).lesson
  plans.edit_and_reply(edit state, viewer, id, lessons.edits_to(lesson), stamp)
}
