// Logging in, and the analysts' accounts.
import server/scenarios
import ../main { with_server }
import ./helpers { add_analyst, log_in, region_and_plan, try_login }

with scenarios

test "the officer adds and removes analysts, who can't do the officer's work" {
  name = each("ann", "ann@example.com")
  with_server(() => {
    officer = log_in("olga")
    ann = add_analyst(officer, name)
    expect ann.put("/categories", region_and_plan).status() == 403
    expect ann.post("/analysts", `{"name":"bo","password":"bo password"}`).status() == 403
    expect officer.delete("/analysts/olga").status() == 403

    expect officer.delete("/analysts/{name}").status() == 204
    expect ann.get("/categories").status() == 401
  })
}

test "an analyst can replace the password that the officer chose" {
  with_server(() => {
    ann = add_analyst(log_in("olga"), "ann")
    change = `{"old_password":"ann password","new_password":"only ann knows"}`
    expect ann.post("/password", change).status() == 200
    expect try_login("ann").status() == 401
    expect try_login("ann", "only ann knows").status() == 200
  })
}

test "logging out ends the session" {
  with_server(() => {
    ann = add_analyst(log_in("olga"), "ann")
    expect ann.post("/logout", "").status() == 204
    expect ann.get("/categories").status() == 401
  })
}
