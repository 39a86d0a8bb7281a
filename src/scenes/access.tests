// What each caller may do. These tests find the routes by themselves, including any that are added
// later.
import json
import server/access_test { Customer }
import server/request_search
import server/scenarios
import ../main { with_server }
import ./helpers {
  add_analyst, add_subscribers, add_value, ask, everyone, log_in, open_period,
  rows_besides_sessions, set_budget, set_limit, set_up,
}

with scenarios

fn set_up_people(name: Str) -> Customer {
  officer = set_up()
  (analyst, spare) = (add_analyst(officer, name), add_analyst(officer, "{name}-spare"))
  _ = add_subscribers(officer, [("{name}-subscriber", "north")])
  _ = open_period(officer, 2)
  _ = set_limit(officer, "5")
  _ = add_value(officer, "plan", "plus")
  group = `{"region":["north","south"],"plan":["basic","plus"]}`
  _ = set_budget(officer, group, "1")
  _ = ask(analyst, group)
  change =
    json.object().put("old_password", "{name}-new password").put("new_password", "a better one")
  _ = add_analyst(officer, "{name}-new").post("/password", change.finish())
  Customer {
    people: [officer, analyst],
    refused: [(analyst, "POST PUT DELETE /* except /questions /login /logout /password")],
    leavers: [(spare, officer.new_request("DELETE", "/analysts/{name}-spare", ""))],
  }
}

test "strangers get nothing, and analysts can only ask" {
  set_time_limit(5m)

  // There's one telecom, whose people all share the same data.
  access_test.run(with_server, set_up_people, [:shared("/*")])
}

test "no sequence of requests breaks a rule" (seed: request_search.Seed) {
  request_search.run(with_server, seed, set_up_people)
}

// Sessions are left out, since each member has only a few at a time.
fn tables_of_stored_rows() -> List<Text> { rows_besides_sessions().map(row => row.table) }

// Otherwise an analyst could fill the server for free, and see how much room the subscribers take.
test "an analyst's request leaves nothing stored, except an answer that was paid for" {
  bodies = Map.of_pairs([
    ("/questions", `{"group":{},"margin":7}`),
    ("/login", `{"name":"ann","password":"ann password"}`),
    ("/password", `{"old_password":"ann password","new_password":"ann password"}`),
  ])
  with_server(() => {
    expect ask(add_analyst(set_up(), "ann"), everyone).status() == 200
    before = tables_of_stored_rows()
    expect before.has("answers")

    for at, (method, path) in scenarios.served_routes() {
      ann = log_in("ann").with_header("idempotency-key", "key{at}")
      expect ann.call(method, path, bodies.get(path) else "").status() is 200 | 204 | 403
    }

    expect tables_of_stored_rows() == before
  })
}
