// These tests run the real server on a simulated network, disk and clock.
import server/scenarios { TestClient, anonymous, as_user, kill, start }

const officer_settings: List<Text> = ["OFFICER_NAME=olga", "OFFICER_PASSWORD=olga password"]

const region_and_plan = `{"categories":[{"name":"region","values":["north","south"]},{"name":"plan","values":["basic","plus"]}]}`

fn with_server(scene: fn()) { scenarios.run(main, settings: officer_settings, scene) }

fn log_in(name: Str) -> TestClient {
  as_user(name)
    .with_login(anonymous().post("/login", "name={name}&password={name}+password", :form))
}

// ## Categories

test "the officer defines categories, and they survive a crash" with scenarios {
  with_server(() => {
    officer = log_in("olga")
    expect officer.get("/categories").text_at("error") == "no_categories"
    expect anonymous().put("/categories", region_and_plan).status() == 401
    expect officer.put("/categories", region_and_plan).status() == 200

    kill()
    start([])
    expect officer.get("/categories").body == region_and_plan
  })
}

test "empty, blank or repeated categories and values are rejected" with scenarios {
  with_server(() => {
    officer = log_in("olga")
    for categories in [
      `[]`,
      `[{"name":"plan","values":[]}]`,
      `[{"name":" ","values":["basic"]}]`,
      `[{"name":"plan","values":["basic","basic"]}]`,
      `[{"name":"plan","values":["basic"]},{"name":"plan","values":["plus"]}]`,
    ] {
      expect officer.put("/categories", "\{\"categories\":{categories}}").status() == 400
    }
  })
}
