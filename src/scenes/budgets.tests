// Setting and listing budgets, and the lifetime limit on them.
import tasks
import server/scenarios
import ../main { with_server }
import ./helpers {
  amounts, ask, conflict_of, everyone, log_in, north, open_period, region_and_plan, set_budget,
  set_limit, set_up, south,
}

with scenarios

test "budgets are set for a group, and listed in pages" {
  with_server(() => {
    officer = log_in("olga")
    _ = officer.put("/categories", region_and_plan)
    expect set_budget(officer, everyone, "-1").status() == 400
    expect set_budget(officer, everyone, "0.0000000009").status() == 400
    set = set_budget(officer, `{"plan":["plus"]}`, "1.5")
    expect set.int_at("combinations") == 2

    first = officer.get("/budgets?limit=3")
    expect first.int_at("budgets.size") == 3
    expect first.json_at("budgets.0.budget") == "0.000000000"
    expect officer.get("/budgets?from={first.int_at("next")}").body
      == `{"budgets":[{"values":{"region":"south","plan":"plus"},"budget":1.500000000,"spent":0.000000000,"remaining":1.500000000}],"next":null}`
    expect officer.get("/budgets?from=99").int_at("budgets.size") == 0
  })
}

// ## The lifetime limit

test "the limit takes a budget's amounts, needs no categories, and can't be unset" {
  with_server(() => {
    officer = log_in("olga")
    expect officer.get("/periods").body
      == `{"current":1,"limit":null,"exposure":0.000000000,"periods":[{"period":1,"most_spent":0.000000000}]}`
    expect set_limit(officer, "100000").body == `{"limit":100000.000000000}`
    expect set_limit(officer, "0").status() == 200
    for limit in ["null", "-1", "0.0000000009", "100000.000000001"] {
      expect set_limit(officer, limit).status() == 400
    }

    expect officer.put("/limit", `{}`).status() == 400
    expect officer.get("/periods").json_at("limit") == "0.000000000"
  })
}

test "a combination that never spent is limited by what the others did" {
  with_server(() => {
    officer = set_up()
    expect ask(officer, north).status() == 200
    _ = open_period(officer, 2)
    expect conflict_of(set_limit(officer, "0.399999999")) == "over_limit"
    expect set_limit(officer, "1").status() == 200
    expect conflict_of(set_budget(officer, south, "0.600000001")) == "over_limit"
    expect amounts(officer, :budget) == [0; 4]
    expect set_budget(officer, south, "0.6").status() == 200
    expect ask(officer, south, 12).status() == 200
    expect officer.get("/periods").body
      == `{"current":2,"limit":1.000000000,"exposure":0.640000000,"periods":[{"period":1,"most_spent":0.400000000},{"period":2,"most_spent":0.240000000}]}`
  })
}

test "of a budget and a limit that clash and are set at once, just one is taken" {
  with_server(() => {
    officer = set_up()
    statuses = simulate(only: [], () => tasks.map_index(2, i => {
      if i == 0 {
        set_budget(officer, everyone, "3").status()
      } else {
        set_limit(officer, "2").status()
      }
    }))

    expect statuses.sorted() == [200, 409]
  })
}
