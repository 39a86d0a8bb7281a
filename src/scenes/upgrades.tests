// Opening data that earlier versions of the program saved.
import server/scenarios { TestClient, start }
import ../main { with_stopped_server }
import ./helpers {
  Answer, add_subscribers, add_value, amounts, answer_of, ask, conflict_of, expect_repeat, log_in,
  max_plan, north, open_period, south, start_with_officer, stored_tie_count, wide_margin,
  wide_price,
}

with scenarios

// Returns the new officer.
fn start_on(files: [(Str, [u8])]) -> TestClient {
  for (name, contents) in files { scenarios.write_file("data/{name}", contents) }
  start_with_officer("omar")
  log_in("omar")
}

// The release before periods wrote this. Its budgets are 2, the north got a count of 2 at margin 1,
// and s1 was then removed from north/plus. s2 is still in north/basic.
const data_before_periods = embed "../../test/data_before_periods/"

test "data from before there were periods belongs to the first" {
  with_stopped_server(() => {
    omar = start_on(data_before_periods)
    expect omar.get("/periods").body
      == `{"current":1,"limit":null,"exposure":2.000000000,"periods":[{"period":1,"most_spent":2.000000000}]}`
    for id in ["s1", "s2"] {
      expect conflict_of(add_subscribers(omar, [(id, "south")], plan: "plus")) == "subscriber_moved"
    }

    expect open_period(omar, 2).status() == 201
    start([])
    expect add_subscribers(omar, [("s1", "south"), ("s2", "south")], plan: "plus").status() == 204
    saved = Answer { count: 2, margin: 1, charged: 2, period: 1 }
    expect_repeat(ask(omar, north, 1, period: 1), saved)
    expect amounts(omar, :spent, period: 1) == [2, 2, 0, 0]
    expect stored_tie_count() == 0
  })
}

// The release before values could be added wrote this. s1 is in south/basic. Periods 1 and 2 have
// budgets of 1, and the south got counts of -16 and -332 in them, at margin 1,562.
const data_before_values = embed "../../test/data_before_values/"

test "a value can be added to data from an earlier release" {
  with_stopped_server(() => {
    omar = start_on(data_before_values)
    expect add_value(omar, "plan", "max").status() == 201
    start([])
    for (period, count) in [(1, -16), (2, -332)] {
      saved = Answer { count, margin: wide_margin, charged: wide_price, period }
      expect_repeat(ask(omar, south, wide_margin, period), saved, leaving_out: max_plan)
      expect amounts(omar, :budget, period) == [1, 1, 0, 1, 1, 0]
      expect amounts(omar, :spent, period) == [0, 0, 0, wide_price, wide_price, 0]
    }

    expect conflict_of(add_subscribers(omar, [("s1", "north")], plan: "max")) == "subscriber_moved"
    expect add_subscribers(omar, [("s1", "south")]).status() == 204
  })
}

test "data that was saved with no blocks is in the first edition" {
  with_stopped_server(() => {
    omar = start_on(data_before_values)
    answer = answer_of(ask(omar, north))
    expect answer.charged == 0.4
    expect add_value(omar, "plan", "max").status() == 201
    expect_repeat(ask(omar, north), answer, leaving_out: max_plan)
  })
}
