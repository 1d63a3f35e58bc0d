// Signing up, getting and ending a token, and changing a password.
import error
import json { Json }
import unicode
import server/account { Password }
import server/http { Anyone, NoLimit, Request, Response, SignedIn }
import server/members
import server/saved_state { Draft }
import server/verbs { Verbs }
import ./locker/state { database, Teacher }

// With `:custom`, the library allows a name of up to 254 bytes that's visible and could be a path's
// segment. `join` adds the limit in characters.
pub const member_options = members.Options { names: :custom }
const max_name_chars = 100

pub fn add_routes(edit router: http.Router<Text>) {
  router.write("POST /logout", log_out)

  // These hash a password, so they get a longer time limit.
  router.with(members.slow, group => {
    group.write("POST /join", join)
    group.write("POST /login", log_in)
    group.write("POST /password", change_password)
  })
}

// A new teacher has no department until the administrator assigns one. server/members limits the
// rate of this and `log_in` itself.
fn join(_: Anyone<NoLimit>, request: Request) -> Response {
  {
    login = read_login(request)
    if login.name.char_count() > max_name_chars { fail bad_name() }
    members.sign_up_and_log_in(request, login, database, (Draft { state, tx }, member) => {
      state.teachers.insert(tx.user_id, Teacher { name: member.name })
      member.to_member().to_response(201)
    })
  } catch refusal {
    // The library's own refusals don't say what a name may be.
    fail if refusal.client_code() == "bad_name" { bad_name() } else { refusal }
  }
}

fn bad_name() -> error.Error {
  refusal = error.bad_request(
    "must have 1 to 100 characters, within 254 bytes of UTF-8, with no slash, control or invisible character, and can't be just one or two dots",
    code: "bad_name",
  )
  error.with_field(refusal, "name")
}

fn log_in(_: Anyone<NoLimit>, request: Request) -> Response {
  members.log_in(request, read_login(request), database, (_, member) => member.to_response())
}

fn read_login(request: Request) -> members.Login {
  var login = members.login_in(request, "name")
  login.name = with_plain_spaces(login.name)
  login
}

// Drops the white space at either end, and makes each such character inside a plain space.
fn with_plain_spaces(typed: Str) -> Text {
  var name = ""
  for char in unicode.trim(typed).chars {
    name.push_char(if char.is_space() { ' ' } else { char })
  }

  name
}

fn log_out(caller: SignedIn<Text>, request: Request) -> Response {
  members.log_out(request, caller, database)
}

data PasswordInput is Json { password: Password, new_password: Password }

// This ends all of the caller's tokens, and the library adds a new one to the reply.
fn change_password(caller: SignedIn<Text>, request: Request, input: PasswordInput) -> Response {
  PasswordInput { password, new_password } = input
  members.new_password(request, caller, password, new_password, database, (_, member) => {
    member.to_response()
  })
}
