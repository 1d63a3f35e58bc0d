// The plans that a teacher has borrowed. Each is known by the id of the colleague's original.
import json { Json }
import server/http { Request, Response, SignedIn }
import server/verbs { Verbs }
import ./access { Viewer, Visible }
import ./paging { Listing, Wanted }
import ./state { database, Loan, State }
import ./views { PlanView }

pub fn add_routes(edit router: http.Router<Text>) {
  router.read("GET /borrowed", list)
  router.write("PUT /borrowed/:id", borrow)
  router.read("GET /borrowed/:id", show)
  router.write("DELETE /borrowed/:id", give_back)
}

// `withdrawn` doesn't say whether the plan is private or deleted, which only its owner may know.
type Status = following | withdrawn

data LoanView { id: Text, status: Status, plan: PlanView? }
LoanView is Json { writes_null = true }

// A loan gives no right of its own, so this looks the plan up as any other reader would.
fn view(
  state: State,
  viewer: Viewer,
  id: Str,
  describe: fn(State, Visible) -> PlanView,
) -> LoanView {
  match access.find_plan(state, viewer, id) {
    some(visible) => LoanView { id, status: :following, plan: describe(state, visible) }
    none => LoanView { id, status: :withdrawn, plan: none }
  }
}

fn list(caller: SignedIn<Text>, request: Request, wanted: Wanted) -> Listing<LoanView> {
  database.read(request, state => {
    viewer = access.viewer_for(caller)
    rows = state.loans.all().under(viewer.id)
    paging.listing(rows.page(wanted.from, wanted.limit, ((_, id), _) => {
      view(state, viewer, id, views.summary)
    }))
  })
}

// The reply has no body, because it's stored for repeats, which may come after a withdrawal.
fn borrow(caller: SignedIn<Text>, request: Request, id: Str) -> Response {
  database.write(request, caller, (state, tx) => {
    viewer = access.writer_for(tx)
    access.check_may_borrow(state, viewer, id)
    if not state.loans.has((viewer.id, id)) { state.loans.insert((viewer.id, id), Loan {}) }
    http.empty(204)
  })
}

fn show(caller: SignedIn<Text>, request: Request, id: Str) -> LoanView {
  database.read(request, state => {
    viewer = access.viewer_for(caller)
    _ = access.loan(state, viewer, id)
    view(state, viewer, id, views.whole)
  })
}

fn give_back(caller: SignedIn<Text>, request: Request, id: Str) -> Response {
  database.write(request, caller, (state, tx) => {
    viewer = access.writer_for(tx)
    _ = access.loan(state, viewer, id)
    state.loans.remove((viewer.id, id))
    http.empty(204)
  })
}
