// Signing up, getting and ending a token, and changing a password.
import json { Json }
import server/account { Password }
import server/http { Anyone, NoLimit, Request, Response, SignedIn }
import server/members
import server/saved_state { Draft }
import server/verbs { Verbs }
import ./locker/state { database, Teacher }

pub fn add_routes(edit router: http.Router<Text>) {
  router.write("POST /logout", log_out)

  // These hash a password, so they get a longer time limit.
  router.with(members.slow, group => {
    group.write("POST /join", join)
    group.write("POST /login", log_in)
    group.write("POST /password", change_password)
  })
}

// A new teacher has no department until the administrator assigns one. server/members limits the
// rate of this and `log_in` itself.
fn join(_: Anyone<NoLimit>, request: Request) -> Response {
  login = members.login_in(request, "name")
  members.sign_up_and_log_in(request, login, database, (Draft { state, tx }, member) => {
    state.teachers.insert(tx.user_id, Teacher { name: member.name })
    member.to_member().to_response(201)
  })
}

fn log_in(_: Anyone<NoLimit>, request: Request) -> Response {
  members.log_in_by_name(request, database)
}

fn log_out(caller: SignedIn<Text>, request: Request) -> Response {
  members.log_out(request, caller, database)
}

data NewPassword is Json { password: Password, new_password: Password }

// This ends all of the caller's tokens, and the library adds a new one to the reply.
fn change_password(caller: SignedIn<Text>, request: Request, sent: NewPassword) -> Response {
  members.new_password(request, caller, sent.password, sent.new_password, database, (_, member) => {
    member.to_response()
  })
}
