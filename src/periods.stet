// The school's class periods, whose lengths the administrator sets.
import error
import json { Json }
import server/http { Created, Reply, Request, Response, Staff }
import server/verbs { Verbs }
import ./access
import ./state { database, Name, Period, PeriodMinutes, State }

pub fn add_routes(edit router: http.Router<Text>) { router.write("POST /periods", create) }

data PeriodInput is Json { name: Name, minutes: PeriodMinutes }
data PeriodView is Json { id: Text, name: Text, minutes: Int }

fn create(caller: Staff<Text>, request: Request, input: PeriodInput) -> Response {
  database.write(request, caller, (state, tx) => {
    access.check_admin(tx)
    Created(save(edit state, tx.new_id(), input)).respond()
  })
}

fn save(edit state: State, id: Str, input: PeriodInput) -> PeriodView {
  period = Period { name: input.name, minutes: input.minutes }
  if state.periods.has_conflict(id, period) {
    fail error.conflict("Another period has that name.", code: "taken")
  }

  state.periods.put(id, period)
  view(id, period)
}

fn view(id: Str, period: Period) -> PeriodView {
  PeriodView { id, name: period.name, minutes: period.minutes }
}
