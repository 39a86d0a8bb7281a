// Defining and replacing the categories.
import server/scenarios { anonymous, kill, start }
import ../main { with_server }
import ./helpers {
  amounts, ask, conflict_of, everyone, log_in, north, open_period, region_and_plan, set_budget,
  set_limit, set_up,
}

with scenarios

test "the officer defines categories, and they survive a crash" {
  with_server(() => {
    officer = log_in("olga")
    expect officer.get("/categories").text_at("error") == "no_categories"
    expect anonymous().put("/categories", region_and_plan).status() == 401
    expect officer.put("/categories", region_and_plan).status() == 200

    kill()
    start([])
    expect officer.get("/categories").body == region_and_plan
  })
}

test "empty, blank or repeated categories and values are rejected" {
  with_server(() => {
    officer = log_in("olga")
    for categories in [
      `[]`,
      `[{"name":"plan","values":[]}]`,
      `[{"name":" ","values":["basic"]}]`,
      `[{"name":"plan","values":["basic","basic"]}]`,
      `[{"name":"plan","values":["basic"]},{"name":"plan","values":["plus"]}]`,
    ] {
      expect officer.put("/categories", "\{\"categories\":{categories}}").status() == 400
    }
  })
}

test "categories can be replaced only until they're in use" {
  budget = each(0, 1)
  with_server(() => {
    officer = log_in("olga")
    just_age = `{"categories":[{"name":"age","values":["young","old"]}]}`
    expect officer.put("/categories", just_age).status() == 200
    expect set_budget(officer, everyone, "{budget}").status() == 200
    expect ask(officer, everyone, 1).status() == 409
    expect officer.put("/categories", region_and_plan).status() == 200
    expect amounts(officer, :budget) == [0, 0, 0, 0]

    expect set_budget(officer, everyone, "1").status() == 200
    expect officer.put("/categories", region_and_plan).status() == 200
    expect amounts(officer, :budget) == [1, 1, 1, 1]

    expect ask(officer, north).status() == 200
    expect officer.put("/categories", just_age).text_at("error") == "categories_in_use"
    expect officer.put("/categories", region_and_plan).status() == 200
  })
}

test "new categories reset every period's budgets, until any period has an answer" {
  with_server(() => {
    officer = set_up()
    _ = open_period(officer, 2)
    expect set_budget(officer, everyone, "2").status() == 200
      and set_limit(officer, "3").status() == 200
    periods = officer.get("/periods").body
    expect officer.put("/categories", region_and_plan).status() == 200
    expect amounts(officer, :budget, period: 1) == [1; 4]

    expect officer.put("/categories", region_and_plan.replace("south", "east")).status() == 200
    for period in [1, 2] { expect amounts(officer, :budget, period) == [0; 4] }
    expect officer.get("/periods").body == periods

    expect set_budget(officer, everyone, "1").status() == 200
      and ask(officer, north).status() == 200
    expect open_period(officer, 3).status() == 201
    expect conflict_of(officer.put("/categories", region_and_plan)) == "categories_in_use"
  })
}

test "the same values in another order are other categories" {
  with_server(() => {
    officer = log_in("olga")
    north_first = `{"categories":[{"name":"region","values":["north","south"]}]}`
    south_first = `{"categories":[{"name":"region","values":["south","north"]}]}`
    expect officer.put("/categories", north_first).status() == 200
    expect set_budget(officer, everyone, "1").status() == 200
    expect officer.put("/categories", south_first).status() == 200

    page = officer.get("/budgets")
    expect [0, 1].map(at => page.text_at("budgets.{at}.values.region")) == ["south", "north"]
    expect amounts(officer, :budget) == [0, 0]
  })
}
