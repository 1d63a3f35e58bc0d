// The school's class periods, whose lengths the administrator sets.
import error
import json { Json }
import server/http { Created, Reply, Request, Response, SignedIn, Staff }
import server/verbs { Verbs }
import ./locker/access
import ./paging { Listing, Wanted }
import ./locker/state { database, Period, State }
import ./timeline { PeriodMinutes }
import ./titles { NameInput }

pub fn add_routes(edit router: http.Router<Text>) {
  router.read("GET /periods", list)
  router.write("POST /periods", create)
  router.write("PUT /periods/:id", revise)
  router.write("DELETE /periods/:id", delete)
}

data PeriodInput is Json { name: NameInput, minutes: PeriodMinutes }
data PeriodView is Json { id: Text, name: Text, minutes: Int }

fn list(_: SignedIn<Text>, request: Request, wanted: Wanted) -> Listing<PeriodView> {
  database.read(request, state => {
    paging.listing(state.periods.all().page(wanted.from, wanted.limit, (id, row) => view(id, row)))
  })
}

fn create(caller: Staff<Text>, request: Request, input: PeriodInput) -> Response {
  database.write(request, caller, (state, tx) => {
    access.check_admin(tx)
    Created(save(edit state, tx.new_id(), input)).respond()
  })
}

fn revise(caller: Staff<Text>, request: Request, id: Str, input: PeriodInput) -> Response {
  database.write(request, caller, (state, tx) => {
    access.check_admin(tx)
    if not state.periods.has(id) { fail error.not_found() }
    http.json_of(200, save(edit state, id, input))
  })
}

fn delete(caller: Staff<Text>, request: Request, id: Str) -> Response {
  database.write(request, caller, (state, tx) => {
    access.check_admin(tx)
    if not state.periods.has(id) { fail error.not_found() }
    state.periods.remove(id)
    http.empty(204)
  })
}

fn save(edit state: State, id: Str, input: PeriodInput) -> PeriodView {
  period = Period { name: input.name, minutes: input.minutes }
  if state.periods.has_conflict(id, period) {
    fail error.conflict("Another period has that name.", code: "taken")
  }

  state.periods.put(id, period)
  view(id, period)
}

fn view(id: Str, period: Period) -> PeriodView {
  PeriodView { id, name: period.name, minutes: period.minutes }
}
