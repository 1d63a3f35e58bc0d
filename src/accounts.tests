import json
import random
import server/scenarios { Reply, anonymous, as_user, kill, start, wait }
import ./helpers { sign_up, with_server }

test "a token works until its owner logs out, and a made-up one never does" with scenarios {
  with_server(() => {
    ann = sign_up("ann")
    expect ann.get("/me").text_at("name") == "ann"
    expect anonymous().with_header("authorization", "Bearer s_guess").get("/me").status() == 401
    expect ann.post("/logout", "").status() == 204
    expect ann.get("/me").status() == 401
  })
}

test "a 21st login ends the token that was used longest ago, and nobody else's" with scenarios {
  with_server(() => {
    (ann, bo) = (sign_up("ann"), sign_up("bo"))
    later = List.filled_by(20, _ => helpers.log_in("ann"))
    expect ann.get("/me").status() == 401
    for client in later + [bo] { expect client.get("/me").status() == 200 }
  })
}

test "a token ends 30 days after its login, even if it's used daily" with scenarios {
  with_server(() => {
    bo = sign_up("bo")
    for _ in 0..29 {
      wait(24h)
      expect bo.get("/me").status() == 200
    }

    wait(48h)
    expect bo.get("/me").status() == 401
  })
}

test "a new ADMIN_PASSWORD changes nothing, and a new ADMIN_NAME adds an administrator"
    with scenarios {
  with_server(() => {
    start(["ADMIN_PASSWORD=deputy password"])
    expect anonymous().post("/login", `{"name":"head","password":"head password"}`).status() == 200
    expect anonymous().post("/login", `{"name":"head","password":"deputy password"}`).status()
      == 401

    start(["ADMIN_NAME=deputy"])
    for name in ["head", "deputy"] {
      admin = helpers.log_in(name)
      expect admin.get("/teachers").status() == 200 and admin.get("/me").status() == 404
    }
  })
}

test "a new password needs the old one, and ends the old tokens" with scenarios {
  with_server(() => {
    ann = sign_up("ann")
    guess = `{"password":"a wrong guess","new_password":"another password"}`
    expect ann.post("/password", guess).status() == 403

    changed = ann.post("/password", `{"password":"ann password","new_password":"another password"}`)
    expect as_user("ann").with_login(changed).get("/me").status() == 200
    expect ann.get("/me").status() == 401
    expect anonymous().post("/login", `{"name":"ann","password":"ann password"}`).status() == 401
    expect anonymous().post("/login", `{"name":"ann","password":"another password"}`).status()
      == 200
  })
}

fn send_name(path: Str, name: Str) -> Reply {
  anonymous()
    .post(path, json.object().put("name", name).put("password", "a long password").finish())
}

// Expects that status, and a token for the teacher who has that name.
fn expect_account(reply: Reply, status: Int, name: Str) {
  expect reply.status() == status and reply.text_at("name") == name
  expect as_user("teacher").with_login(reply).get("/me").text_at("name") == name
}

fn expect_bad_name(reply: Reply) {
  expect reply.status() == 400 and reply.text_at("error") == "bad_name"
  expect reply.text_at("message").contains("1 to 100 characters, within 254 bytes")
}

test "a long name joins, and logs in after a restart" with scenarios {
  with_server(() => {
    names: List<Text> = [
      "Александра Константиновна Рождественская",
      "सुब्रमण्यम वेंकटरामन अय्यर",
      "x".repeat(100),
      "王".repeat(84),
      "王".repeat(84) + "xx",
    ]
    for name in names { expect_account(send_name("/join", name), 201, name) }
    kill()
    start([])
    for name in names { expect_account(send_name("/login", name), 200, name) }
  })
}

test "a name's white space is made plain" with scenarios {
  with_server(() => {
    expect_account(send_name("/join", "山田\u{3000}太郎"), 201, "山田 太郎")
    for typed in ["山田\u{3000}太郎", "山田 太郎"] {
      expect_account(send_name("/login", typed), 200, "山田 太郎")
    }

    again = send_name("/join", "山田 太郎")
    expect again.status() == 409 and again.text_at("error") == "taken"
    expect_account(send_name("/join", " Mme\u{a0}Dupont "), 201, "Mme Dupont")
  })
}

test "a name that's refused is told what a name may be" with scenarios {
  with_server(() => {
    for name in ["x".repeat(101), "王".repeat(85), "x".repeat(60_000)] {
      expect_bad_name(send_name("/join", name))
    }

    for name in [
      "",
      "   ",
      "a/b",
      "a/b@example.com",
      ".",
      " .. ",
      "a\u{200b}b",
      "a\u{0}b",
      "a\u{1f}b",
    ] {
      expect_bad_name(send_name("/join", name))
    }

    expect send_name("/login", "x".repeat(101)).status() == 401
    expect helpers.log_in("head").get("/teachers").int_at("items.size") == 0
  })
}

// Letters of one to four bytes, and all of Unicode's white space.
const letters = "xЯ王𐐀".char_list()

const spaces = List
  .filled_by(0x3001, code => code)
  .filter_map(code => Char.of(u32(code)))
  .filter(char => char.is_space())

test "a name of any letters and spaces joins exactly when it's within the limits" (seed: u8)
    with scenarios {
  var rng = random.new(seed)
  with_server(() => {
    for letter in letters {
      // Its length is close to whichever limit comes first.
      (char_count, size) = (98 + rng.below(5), 249 + rng.below(8))
      var typed = "{spaces[rng.below(spaces.size)]}{letter}", name = "{letter}"
      while name.char_count() + 1 < char_count and name.size + letter.utf8_size() < size {
        is_space = rng.below(8) == 0
        typed.push_char(if is_space { spaces[rng.below(spaces.size)] } else { letter })
        name.push_char(if is_space { ' ' } else { letter })
      }

      typed.add("{letter}{spaces[rng.below(spaces.size)]}")
      name.push_char(letter)
      if name.char_count() <= 100 and name.size <= 254 {
        expect_account(send_name("/join", typed), 201, name)
        for form in [typed, name] { expect_account(send_name("/login", form), 200, name) }
      } else {
        expect_bad_name(send_name("/join", typed))
      }
    }
  })
}
