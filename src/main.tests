// These tests run the real server on a simulated network, disk and clock.
import json
import server/scenarios { Reply, TestClient, anonymous, as_user, kill, start }

const officer_settings: List<Text> = ["OFFICER_NAME=olga", "OFFICER_PASSWORD=olga password"]

const region_and_plan = `{"categories":[{"name":"region","values":["north","south"]},{"name":"plan","values":["basic","plus"]}]}`

fn with_server(scene: fn()) { scenarios.run(main, settings: officer_settings, scene) }

fn log_in(name: Str) -> TestClient {
  as_user(name)
    .with_login(anonymous().post("/login", "name={name}&password={name}+password", :form))
}

fn add_analyst(officer: TestClient, name: Str) -> TestClient {
  login = json.object().put("name", name).put("password", "{name} password").finish()
  expect officer.post("/analysts", login).status() == 201
  log_in(name)
}

// ## Accounts

test "the officer adds and removes analysts, who can't do the officer's work" with scenarios {
  name = each("ann", "ann@example.com")
  with_server(() => {
    officer = log_in("olga")
    ann = add_analyst(officer, name)
    expect ann.put("/categories", region_and_plan).status() == 403
    expect ann.post("/analysts", `{"name":"bo","password":"bo password"}`).status() == 403
    expect officer.delete("/analysts/olga").status() == 403

    expect officer.delete("/analysts/{name}").status() == 204
    expect ann.get("/categories").status() == 401
  })
}

test "an analyst can replace the password that the officer chose" with scenarios {
  with_server(() => {
    ann = add_analyst(log_in("olga"), "ann")
    change = `{"old_password":"ann password","new_password":"only ann knows"}`
    expect ann.post("/password", change).status() == 200
    expect anonymous().post("/login", "name=ann&password=ann+password", :form).status() == 401
    expect anonymous().post("/login", "name=ann&password=only+ann+knows", :form).status() == 200
  })
}

// ## Categories

test "the officer defines categories, and they survive a crash" with scenarios {
  with_server(() => {
    officer = log_in("olga")
    expect officer.get("/categories").text_at("error") == "no_categories"
    expect anonymous().put("/categories", region_and_plan).status() == 401
    expect officer.put("/categories", region_and_plan).status() == 200

    kill()
    start([])
    expect officer.get("/categories").body == region_and_plan
  })
}

test "empty, blank or repeated categories and values are rejected" with scenarios {
  with_server(() => {
    officer = log_in("olga")
    for categories in [
      `[]`,
      `[{"name":"plan","values":[]}]`,
      `[{"name":" ","values":["basic"]}]`,
      `[{"name":"plan","values":["basic","basic"]}]`,
      `[{"name":"plan","values":["basic"]},{"name":"plan","values":["plus"]}]`,
    ] {
      expect officer.put("/categories", "\{\"categories\":{categories}}").status() == 400
    }
  })
}

test "categories can be replaced only until they're in use" with scenarios {
  with_server(() => {
    officer = log_in("olga")
    just_age = `{"categories":[{"name":"age","values":["young","old"]}]}`
    expect officer.put("/categories", just_age).status() == 200
    expect officer.put("/categories", region_and_plan).status() == 200
    expect officer.put("/budgets", `{"group":{},"budget":1}`).status() == 200
    expect officer.put("/categories", just_age).text_at("error") == "categories_in_use"
    expect officer.put("/categories", region_and_plan).status() == 200
  })
}

// ## Budgets

test "budgets are set for a group, and listed in pages" with scenarios {
  with_server(() => {
    officer = log_in("olga")
    _ = officer.put("/categories", region_and_plan)
    expect officer.put("/budgets", `{"group":{},"budget":-1}`).status() == 400
    expect officer.put("/budgets", `{"group":{},"budget":0.0000000009}`).status() == 400
    set = officer.put("/budgets", `{"group":{"plan":["plus"]},"budget":1.5}`)
    expect set.int_at("combinations") == 2

    first = officer.get("/budgets?limit=3")
    expect first.int_at("budgets.size") == 3
    expect first.json_at("budgets.0.budget") == "0.000000000"
    expect officer.get("/budgets?from={first.int_at("next")}").body
      == `{"budgets":[{"values":{"region":"south","plan":"plus"},"budget":1.500000000,"spent":0.000000000,"remaining":1.500000000}],"next":null}`
    expect officer.get("/budgets?from=99").int_at("budgets.size") == 0
  })
}

// ## Subscribers

// Each record is an id and a region, on the basic plan.
fn add_subscribers(officer: TestClient, records: [(Text, Text)]) -> Reply {
  items = records.map(((id, region)) => {
    values = json.object().put("region", region).put("plan", "basic")
    json.object().put("id", id).object("values", values).finish()
  })

  officer.post("/subscribers", `{"subscribers":[` + items.join(",") + "]}")
}

test "a batch of subscribers is saved whole or not at all, and nobody moves" with scenarios {
  with_server(() => {
    officer = log_in("olga")
    _ = officer.put("/categories", region_and_plan)
    expect add_subscribers(officer, [("+441", "north")]).status() == 204
    expect add_subscribers(officer, [("+442", "north"), ("+443", "west")]).text_at("field")
      == "values.region"
    expect add_subscribers(officer, [("+442", "north"), ("+441", "south")]).text_at("error")
      == "subscriber_moved"
    expect officer.put("/categories", region_and_plan.replace("north", "east")).status() == 409

    expect officer.delete("/subscribers/+442").status() == 404
    expect officer.delete("/subscribers/+441").status() == 204
  })
}
