// The plans that a teacher has borrowed. Each is known by the id of the colleague's original.
import error
import json { Json }
import server/http { Request, Response, SignedIn }
import server/verbs { Verbs }
import ./locker/access { Viewer, Visible }
import ./locker/changes
import ./locker/forks
import ./locker/lists
import ./locker/updates
import ./lesson_inputs { EditsInput }
import ./lessons { Edits }
import ./merging { Clash, Side }
import ./misfits
import ./paging { Listing, Wanted }
import ./searching { Query, Search }
import ./locker/state { database, Loan, Stamp, stamp_for, State }
import ./timeline { Misfit }
import ./views { PlanView }

pub fn add_routes(edit router: http.Router<Text>) {
  router.read("GET /borrowed", list)
  router.write("PUT /borrowed/:id", borrow)
  router.read("GET /borrowed/:id", show)
  router.write("PATCH /borrowed/:id", edit_plan)
  router.write("POST /borrowed/:id/update", update)
  router.write("DELETE /borrowed/:id", give_back)
}

// `withdrawn` doesn't say whether the plan is private or deleted, which only its owner may know.
type Status = following | forked | withdrawn

data LoanView { id: Text, status: Status, plan: PlanView?, newer: Int? = none }
LoanView is Json { writes_null = true }

// A loan gives no right of its own, so this looks the plan up as any other reader would.
fn view(
  state: State,
  viewer: Viewer,
  id: Str,
  loan: Loan,
  describe: fn(State, Visible) -> PlanView,
) -> LoanView {
  if loan.fork is some(fork) {
    own_copy = access.find_plan(state, viewer, fork) else panic("deleting a fork resets its loan")
    newer = updates.newer(state, viewer, id)
    return LoanView { id, status: :forked, plan: describe(state, own_copy), newer }
  }

  match access.find_plan(state, viewer, id) {
    some(visible) => LoanView { id, status: :following, plan: describe(state, visible) }
    none => LoanView { id, status: :withdrawn, plan: none }
  }
}

fn list(
  caller: SignedIn<Text>,
  request: Request,
  wanted: Wanted,
  query: Query,
) -> Listing<LoanView> {
  database.read(request, state => {
    viewer = access.viewer_for(caller)
    lists.loans(state, viewer, wanted, Search(query.q), (id, loan) => {
      view(state, viewer, id, loan, views.summary)
    })
  })
}

// The reply has no body, because it's stored for repeats, which may come after a withdrawal.
fn borrow(caller: SignedIn<Text>, request: Request, id: Str) -> Response {
  database.write(request, caller, (state, tx) => {
    changes.borrow(edit state, access.writer_for(tx), id)
    http.empty(204)
  })
}

fn show(caller: SignedIn<Text>, request: Request, id: Str) -> LoanView {
  database.read(request, state => {
    viewer = access.viewer_for(caller)
    view(state, viewer, id, access.loan(state, viewer, id), views.whole)
  })
}

fn edit_plan(caller: SignedIn<Text>, request: Request, id: Str, input: EditsInput) -> Response {
  edits = input.to_edits()
  database.write(request, caller, (state, tx) => {
    edit_and_reply(edit state, access.writer_for(tx), id, tx.new_id(), edits, stamp_for(edit tx))
  })
}

fn edit_and_reply(
  edit state: State,
  viewer: Viewer,
  id: Str,
  new_id: Str,
  edits: Edits,
  stamp: Stamp,
) -> Response {
  spec excess = forks.edit_excess(old state, viewer.id, id, edits)
  claim (succeeds and result.status is 200 | 201) == (excess == 0)
  claim if excess is some(minutes) and minutes != 0 {
    succeeds and misfits.tells_excess(result, minutes)
  }

  claim if excess != 0 {
    identical(state, old state) and (fails or result.status == 422)
  } else if forks.fork_of(old state, viewer.id, id) is some(fork) {
    changes.is_revised(state, old state, fork, edits, stamp.time)
  } else {
    forks.is_forked(state, old state, viewer.id, id, new_id, edits, stamp.time)
      and (not (old state).is_valid() or access.is_private(state, viewer.id, new_id))
  }

  forks.edit_borrowed(edit state, viewer, id, new_id, edits, stamp) catch Misfit(misfit) {
    return misfits.refuse(misfit)
  }

  loan = access.loan(state, viewer, id)
  status: u16 = if loan.fork == new_id { 201 } else { 200 }
  http.json_of(status, view(state, viewer, id, loan, views.whole))
}

data UpdateInput { prefer: Side? = none }
UpdateInput is Json { null_is_none = false }

fn update(caller: SignedIn<Text>, request: Request, id: Str, input: UpdateInput) -> Response {
  database.write(request, caller, (state, tx) => {
    update_and_reply(edit state, access.writer_for(tx), id, input.prefer, stamp_for(edit tx))
  })
}

fn update_and_reply(
  edit state: State,
  viewer: Viewer,
  id: Str,
  prefer: Side?,
  stamp: Stamp,
) -> Response {
  claim if succeeds and result.status == 200 {
    updates.is_updated(state, old state, viewer.id, id, prefer, stamp.time)
  } else {
    identical(state, old state)
  }

  updates.update(edit state, viewer, id, prefer, stamp) catch failure {
    match failure {
      Misfit(misfit) => return misfits.refuse(misfit)
      Clash(clash) => return refuse_clash(clash)
      error.Error(refusal) => fail refusal
    }
  }

  http.json_of(200, view(state, viewer, id, access.loan(state, viewer, id), views.whole))
}

// An error's usual fields, and the parts that clash.
data ClashView is Json { error: Text, message: Text, parts: List<Text> }

fn refuse_clash(clash: Clash) -> Response {
  refusal = ClashView {
    error: "both_changed",
    message: "You and the owner have both changed these parts. Say whose you prefer.",
    parts: clash.parts,
  }

  http.json(409, json.encode(refusal))
}

fn give_back(caller: SignedIn<Text>, request: Request, id: Str) -> Response {
  database.write(request, caller, (state, tx) => {
    changes.give_back(edit state, access.writer_for(tx), id)
    http.empty(204)
  })
}
