// A locker for a school's lesson plans. The folder locker/ has the data, the rules on every change
// to it, and who may see and do what. The modules in `add_routes` have the routes.

import cores
import settings
import system
import server/auth
import server/config
import server/http
import server/members
import server/private_rows
import server/saved_state
import ./locker/access
import ./locker/privacy  // so that a release proves it
import ./accounts
import ./borrowing
import ./departments
import ./periods
import ./plans
import ./revisions
import ./sharing
import ./locker/state { admin_role, database }

// A route can only look inside a plan through `find_plan`, whose claims say who may. The rules read
// plans too, but can't send anything.
claim never uses private_rows.read_as except [access.find_plan, state.State.rules]

// A write's reply is kept in memory for a day if it has an idempotency key, and a small edit's
// reply is the whole plan. These hold that to less than a teacher's quota of plans can take.
const max_kept_reply = 16_384
const max_daily_keys = 10_000

fn add_routes(edit router: http.Router<Text>) {
  accounts.add_routes(edit router)
  periods.add_routes(edit router)
  departments.add_routes(edit router)
  plans.add_routes(edit router)
  revisions.add_routes(edit router)
  sharing.add_routes(edit router)
  borrowing.add_routes(edit router)
  router.health("/healthz", () => true)
}

fn sign_in(request: http.SignInRequest) -> auth.SignIn<Text> {
  members.identify_caller(request, database.members())
}

pub fn main() {
  system.private_file_modes()  // so that this machine's other users can't read what it saves
  host = settings.host("HOST") else "127.0.0.1"
  port = settings.port("PORT") else 8080
  http_config = http.Config {
    max_body: 65_536,
    max_kept_response: max_kept_reply,
    staff_role: admin_role,
    logged_params: ["id"],
  }

  // Check the settings first, since opening the data may upgrade it, and that can't be undone.
  http_config.validate(host)
  options = saved_state.Options {
    members: accounts.member_options,
    max_idempotency_keys_per_caller: max_daily_keys,
  }

  with saved_state.Store = database.open(options) {
    members.add_admin_from_env("ADMIN_NAME", "ADMIN_PASSWORD", database, role: admin_role)
    cores.each(config.core_count(port), _ => {
      http.serve(
        host,
        port,
        http_config,
        sign_in,
        http.coded_errors,
        add_routes,
        store: database.upkeep(),
      )
    })
  }
}
