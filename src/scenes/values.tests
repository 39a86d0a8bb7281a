// Adding a value to a category.
import json
import tasks
import server/scenarios { power_loss, start }
import ../accuracy { Epsilon }
import ../main { with_server }
import ./helpers {
  add_subscribers, add_value, amounts, answer_of, ask, conflict_of, everyone, expect_answer,
  expect_refusal, expect_repeat, log_in, max_plan, open_period, set_budget, set_up, south,
  wide_margin, wide_price,
}

with scenarios

test "a bad name gets 400, even without categories" {
  with_server(() => {
    officer = log_in("olga")
    for name in ["", " ", "x".repeat(65)] {
      expect add_value(officer, "plan", name).status() == 400
      expect add_value(officer, name, "max").status() == 400
    }
  })
}

fn numbered_category(name: Str, size: Int) -> Text {
  json.object().put("name", name).put("values", List.filled_by(size, i => "v{i}")).finish()
}

fn definition_of(categories: [Text]) -> Text { `{"categories":[` + categories.join(",") + "]}" }

test "values are added up to the limits, and go when the categories are replaced" {
  with_server(() => {
    officer = log_in("olga")
    expect conflict_of(add_value(officer, "plan", "max")) == "no_categories"
    nearly_full = definition_of([numbered_category("region", 100), numbered_category("plan", 99)])
    expect officer.put("/categories", nearly_full).status() == 200
    for status in [201, 200] { expect add_value(officer, "plan", "max").status() == status }
    full = officer.get("/categories").body
    for category in ["plan", "region"] {
      expect conflict_of(add_value(officer, category, "more")) == "too_many_values"
    }

    expect officer.get("/categories").body == full

    longest = definition_of([numbered_category("plan", 1_000)])
    expect officer.put("/categories", longest).status() == 200
    expect conflict_of(add_value(officer, "plan", "max")) == "too_many_values"
    expect officer.get("/budgets?from=999").json_at("budgets.0.values") == `{"plan":"v999"}`
  })
}

test "a new value leaves every period's budgets, spending and repeats as they were" {
  with_server(() => {
    officer = set_up()
    closed = answer_of(ask(officer, south, wide_margin))
    _ = open_period(officer, 2)
    expect set_budget(officer, everyone, "2").status() == 200
    current = answer_of(ask(officer, south, wide_margin))

    expect add_value(officer, "plan", "max").status() == 201
    power_loss()
    start([])
    expect set_budget(officer, max_plan, "0.3").status() == 200
    for answer in [closed, current] {
      expect_repeat(
        ask(officer, south, wide_margin, period: answer.period),
        answer,
        leaving_out: max_plan,
      )
      expect amounts(officer, :spent, period: answer.period) == [0, 0, 0, wide_price, wide_price, 0]
    }

    expect amounts(officer, :budget, period: 1) == [1, 1, 0, 1, 1, 0]
    expect amounts(officer, :budget) == [2, 2, 0.3, 2, 2, 0.3]

    // Naming the value makes it another question.
    listed = `{"region":["south"],"plan":["basic","plus","max"]}`
    expect_refusal(ask(officer, south, period: 1), "period_closed", best_margin: wide_margin)
    for group in [listed, max_plan] {
      expect_refusal(ask(officer, group, period: 1), "period_closed", best_margin: none)
    }

    expect answer_of(ask(officer, listed, wide_margin)).charged == wide_price
  })
}

test "a new value moves nobody, and frees no id that was tied" {
  with_server(() => {
    officer = set_up()
    _ = add_subscribers(officer, List.filled_by(500, i => ("s{i}", "south")))
    expect ask(officer, south).status() == 200
    expect officer.delete("/subscribers/s1").status() == 204

    // North max takes the place in the list that south basic had.
    expect add_value(officer, "plan", "max").status() == 201
    for id in ["s1", "s2"] {
      expect conflict_of(add_subscribers(officer, [(id, "north")], plan: "max"))
        == "subscriber_moved"
      expect add_subscribers(officer, [(id, "south")]).status() == 204
    }

    expect set_budget(officer, everyone, "1").status() == 200
    expect ask(officer, max_plan).int_at("count") < 50
    expect_answer(ask(officer, `{"region":["south"],"plan":["basic"]}`), near: 500, charged: 0.4)
  })
}

test "whatever fails, values that race with a question are added whole, and it's charged once" {
  set_time_limit(5m)

  with_server(() => {
    officer = set_up()
    replies = simulate(() => tasks.map_index(4, i => match i {
      0 => ask(officer, south, wide_margin)
      1 => add_value(officer, "region", "east")
      else => add_value(officer, "plan", "max")
    }))

    created = replies[2..].count(reply => reply.end is :status(201))
    expect (created, add_value(officer, "plan", "max").status()) is (0, 200) | (0, 201) | (1, 200)
    _ = add_value(officer, "region", "east")
    expect amounts(officer, :budget) == [1, 1, 0, 1, 1, 0, 0, 0, 0]

    repeat = ask(officer, south, wide_margin)
    if replies[0].end is :status(200) {
      expect_repeat(repeat, answer_of(replies[0]), leaving_out: max_plan)
    }

    charged: Epsilon = if repeat.status() == 200 { wide_price } else { 0 }
    expect amounts(officer, :spent) == [0, 0, 0, charged, charged, 0, 0, 0, 0]
  })
}
