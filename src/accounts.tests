import server/scenarios { anonymous, as_user }
import ./helpers { sign_up, with_server }

test "a token works until its owner logs out, and a made-up one never does" with scenarios {
  with_server(() => {
    ann = sign_up("ann")
    expect ann.get("/me").text_at("name") == "ann"
    expect anonymous().with_header("authorization", "Bearer s_guess").get("/me").status() == 401
    expect ann.post("/logout", "").status() == 204
    expect ann.get("/me").status() == 401
  })
}

test "a new password needs the old one, and ends the old tokens" with scenarios {
  with_server(() => {
    ann = sign_up("ann")
    guess = `{"password":"a wrong guess","new_password":"another password"}`
    expect ann.post("/password", guess).status() == 403

    changed = ann.post("/password", `{"password":"ann password","new_password":"another password"}`)
    expect as_user("ann").with_login(changed).get("/me").status() == 200
    expect ann.get("/me").status() == 401
    expect anonymous().post("/login", `{"name":"ann","password":"ann password"}`).status() == 401
    expect anonymous().post("/login", `{"name":"ann","password":"another password"}`).status()
      == 200
  })
}
