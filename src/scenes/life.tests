// One service's whole life, which has the cases from the owner's tickets. Each chapter is a
// function, and starts from what the one before it left.
import server/scenarios { Reply, TestClient, start }
import ../main { with_server }
import ./helpers {
  Answer, add_analyst, add_subscribers, add_value, amounts, answer_of, ask, conflict_of, everyone,
  expect_answer, expect_refusal, expect_repeat, exposure_of, log_in, max_plan, north, open_period,
  record, region_and_plan, send_batch, set_budget, set_limit, south, start_with_officer, try_login,
}
import ./officers { promote_ann }

with scenarios

const misspelled = `{"categories":[{"name":"region","values":["north","suoth"]}]}`
const south_basic = `{"region":["south"],"plan":["basic"]}`

fn with_max() -> Text { region_and_plan.replace(`"plus"`, `"plus","max"`) }

// The values of each line, as in "north/basic".
fn lines_of(page: Reply) -> List<Text> {
  List.filled_by(page.int_at("budgets.size"), at => {
    ["region", "plan"].map(name => page.text_at("budgets.{at}.values.{name}")).join("/")
  })
}

test "a service keeps its answers and its rules through a whole life of changes" {
  with_server(() => {
    olga = log_in("olga")
    ann = add_analyst(olga, "ann")
    correct_mistakes(olga)
    bought = begin_asking(olga, ann)
    omar = replace_olga(olga, ann, bought)

    first = finish_first_period(omar, ann)
    second = run_second_period(omar, ann, first)
    run_third_period(omar, ann, [first, second])

    fourth = launch_max(omar, ann)
    add_east(omar, ann, first)
    fifth = outgrow_answers(omar, ann, fourth)
    send_faulty_batches(omar)

    promoted = promote_ann(omar, "omar", ann)
    bo = share_answers(promoted, fifth)
    send_faulty_questions(bo)
    list_old_budgets(bo)
    try_to_move_s1(promoted)
    retry_across_periods(promoted, bo)
  })
}

// ## The first officer

fn correct_mistakes(olga: TestClient) {
  // A budget doesn't fix the categories.
  expect olga.put("/categories", misspelled).status() == 200
  expect set_budget(olga, everyone, "1").status() == 200
  expect olga.put("/categories", region_and_plan).status() == 200
  expect amounts(olga, :budget) == [0; 4]
  expect set_budget(olga, everyone, "2").status() == 200
  expect olga.put("/categories", region_and_plan).status() == 200
  expect amounts(olga, :budget) == [2; 4]

  // Nothing has been spent, so a loading mistake can be corrected.
  expect add_subscribers(olga, [("s1", "north"), ("s2", "north")], plan: "plus").status() == 204
  expect olga.delete("/subscribers/s2").status() == 204
  expect add_subscribers(olga, [("s2", "south")], plan: "plus").status() == 204
}

// Returns the north's answer at margin 1.
fn begin_asking(olga: TestClient, ann: TestClient) -> Answer {
  // Once the north has spent, s1 can come back only there.
  answer = answer_of(ask(ann, north, 1))
  expect answer.charged == 2
  for status in [204, 404] { expect olga.delete("/subscribers/s1").status() == status }
  start([])
  moved = send_batch(olga, [record("s3", "south", "basic"), record("s1", "south", "plus")])
  expect conflict_of(moved) == "subscriber_moved"
  expect olga.delete("/subscribers/s3").status() == 404
  expect add_subscribers(olga, [("s1", "north")], plan: "plus").status() == 204

  // The north's spending doesn't tie anyone in the south.
  expect olga.delete("/subscribers/s2").status() == 204
  expect add_subscribers(olga, [("s2", "south")], plan: "basic").status() == 204

  // An answer fixes the categories, even with no subscribers.
  for id in ["s1", "s2"] { expect olga.delete("/subscribers/{id}").status() == 204 }
  in_use = olga.put("/categories", misspelled)
  expect conflict_of(in_use) == "categories_in_use"

  wide = answer_of(ask(ann, south, 4_321))
  expect wide.charged == 0.000694204
  for _ in 0..2 { expect_repeat(ask(ann, south, 4_321), wide) }
  expect amounts(ann, :spent) == [2, 2, 0.000694204, 0.000694204]
  answer
}

// Returns the new officer.
fn replace_olga(olga: TestClient, ann: TestClient, bought: Answer) -> TestClient {
  start_with_officer("omar")
  expect set_budget(olga, everyone, "100").status() == 401
  expect ask(olga, south).status() == 401
  expect try_login("olga").status() == 401
  omar = log_in("omar")
  expect set_budget(omar, everyone, "3").status() == 200
  expect_repeat(ask(ann, north, 1), bought)

  // None of these creates anyone. A scene can only empty a setting, so test/run.stet unsets them.
  for (name, password) in [
    ("olga", "olga password"),
    ("ann", "a new password"),
    ("", ""),
    ("pat", "x"),
  ] {
    start_with_officer(name, password)
    expect set_budget(omar, everyone, "3").status() == 200
    expect set_budget(ann, everyone, "3").status() == 403
    expect try_login("olga").status() == 401
    expect try_login("pat", "x").status() == 401
  }

  omar
}

// ## Periods and the limit

// Returns the south's answer at margin 7.
fn finish_first_period(omar: TestClient, ann: TestClient) -> Answer {
  expect set_budget(omar, everyone, "3").status() == 200
  expect add_subscribers(omar, [("s4", "north")]).status() == 204
  answer = answer_of(ask(ann, south))
  expect answer.charged == 0.4 and answer.period == 1
  expect ann.get("/periods").body
    == `{"current":1,"limit":null,"exposure":2.000000000,"periods":[{"period":1,"most_spent":2.000000000}]}`
  expect conflict_of(add_subscribers(omar, [("s4", "south")])) == "subscriber_moved"

  expect set_limit(ann, "5").status() == 403 and open_period(ann, 2).status() == 403
  expect conflict_of(set_limit(omar, "2.9")) == "over_limit"
  expect set_limit(omar, "5").status() == 200
  expect open_period(omar, 0).status() == 400
  expect conflict_of(open_period(omar, 3)) == "wrong_period"
  expect open_period(omar, 2).status() == 201
  expect amounts(ann, :budget) == [0; 4] and amounts(ann, :spent) == [0; 4]
  expect amounts(ann, :budget, period: 1) == [3; 4]
  expect amounts(ann, :spent, period: 1) == [2, 2, 0.400694204, 0.400694204]
  expect_refusal(ask(ann, north, 1), "over_budget", best_margin: none)
  answer
}

// Returns the south's answer at margin 7.
fn run_second_period(omar: TestClient, ann: TestClient, first: Answer) -> Answer {
  moved = send_batch(omar, [record("s1", "south", "plus"), record("s4", "south", "basic")])
  expect moved.status() == 204
  torn = send_batch(omar, [record("s5", "north", "basic"), record("s5", "north", "plus")])
  expect conflict_of(torn) == "subscriber_moved"
  expect conflict_of(set_budget(omar, everyone, "3.000000001")) == "over_limit"
  expect set_budget(omar, everyone, "3").status() == 200

  // Each period has its own answers, and opening this one again changes nothing.
  answer = answer_of(ask(ann, south))
  expect answer.charged == 0.4 and answer.period == 2 and (answer.count - 2).abs() < 50
  expect open_period(omar, 2).status() == 200
  expect amounts(ann, :budget) == [3; 4] and amounts(ann, :spent) == [0, 0, 0.4, 0.4]
  expect_repeat(ask(ann, south, period: 2), answer)
  expect_repeat(ask(ann, south, period: 1), first)
  expect conflict_of(ask(ann, south, period: 3)) == "wrong_period"
  expect_refusal(ask(ann, south, 20, period: 1), "period_closed", best_margin: 7)
  expect_refusal(ask(ann, everyone, period: 1), "period_closed", best_margin: none)

  // Only the south has spent in this period, so only it can't be left.
  expect add_subscribers(omar, [("s5", "north")]).status() == 204
  leaving = send_batch(omar, [record("s6", "north", "plus"), record("s4", "north", "basic")])
  expect conflict_of(leaving) == "subscriber_moved"
  expect omar.delete("/subscribers/s6").status() == 404
  expect add_subscribers(omar, [("s5", "south")]).status() == 204
  expect conflict_of(add_subscribers(omar, [("s5", "north")])) == "subscriber_moved"
  expect omar.delete("/subscribers/s1").status() == 204
  expect conflict_of(add_subscribers(omar, [("s1", "north")], plan: "plus")) == "subscriber_moved"

  // The exposure is more than any one combination has spent in all.
  expect answer_of(ask(ann, south, 1)).charged == 2
  expect ann.get("/periods").body
    == `{"current":2,"limit":5.000000000,"exposure":4.400000000,"periods":[{"period":1,"most_spent":2.000000000},{"period":2,"most_spent":2.400000000}]}`
  expect conflict_of(set_limit(omar, "4.8")) == "over_limit"
  expect set_budget(omar, everyone, "2.4").status() == 200
  for limit in ["4.4", "4.8"] { expect set_limit(omar, limit).status() == 200 }
  answer
}

fn run_third_period(omar: TestClient, ann: TestClient, earlier: [Answer]) {
  expect open_period(omar, 3).status() == 201
  start([])
  expect conflict_of(open_period(omar, 2)) == "wrong_period"
  expect add_subscribers(omar, [("s1", "north")], plan: "plus").status() == 204
  expect conflict_of(set_budget(omar, everyone, "0.5")) == "over_limit"
  expect set_budget(omar, everyone, "0.4").status() == 200

  expect_refusal(ask(ann, everyone, 6), "over_budget", best_margin: 7)
  answer = answer_of(ask(ann, everyone))
  expect answer.charged == 0.4 and answer.period == 3
  expect ann.get("/periods").json_at("exposure") == "4.800000000"
  for given in earlier { expect_repeat(ask(ann, south, period: given.period), given) }
}

// ## Added values

data FourthPeriod { south_basic: Answer, everyone: Answer }

fn launch_max(omar: TestClient, ann: TestClient) -> FourthPeriod {
  expect set_limit(omar, "10").status() == 200 and open_period(omar, 4).status() == 201
  expect set_budget(omar, north, "1").status() == 200
  expect set_budget(omar, south, "2").status() == 200
  expect add_value(ann, "plan", "max").status() == 403
  for status in [201, 200] {
    added = add_value(omar, "plan", "max")
    expect added.status() == status and added.body == with_max()
  }

  expect lines_of(ann.get("/budgets"))
    == ["north/basic", "north/plus", "north/max", "south/basic", "south/plus", "south/max"]
  expect amounts(ann, :budget) == [1, 1, 0, 2, 2, 0]

  expect add_value(omar, "age", "young").status() == 400
  for size in [0, 65] {
    expect add_value(omar, "plan", "x".repeat(size)).status() == 400
  }

  expect conflict_of(omar.put("/categories", region_and_plan)) == "categories_in_use"
  expect omar.put("/categories", with_max()).status() == 200
  expect amounts(ann, :budget) == [1, 1, 0, 2, 2, 0]

  // The value can be used at once, but has nothing to spend.
  loaded = send_batch(omar, [record("s7", "north", "max"), record("s5", "south", "max")])
  expect loaded.status() == 204
  expect_refusal(ask(ann, max_plan), "over_budget", best_margin: none)
  narrow = ask(ann, south_basic)
  expect_answer(narrow, near: 1, charged: 0.4)

  expect conflict_of(set_budget(omar, max_plan, "5.200000001")) == "over_limit"
  expect set_budget(omar, max_plan, "1").int_at("combinations") == 2
  expect_answer(ask(ann, max_plan), near: 2, charged: 0.4)
  expect conflict_of(add_subscribers(omar, [("s7", "north")])) == "subscriber_moved"
  whole = ask(ann, everyone, 12)
  expect_answer(whole, near: 4, charged: 0.24)
  expect amounts(ann, :spent) == [0.24, 0.24, 0.64, 0.64, 0.24, 0.64]
  expect ann.get("/periods").json_at("exposure") == "5.440000000"
  FourthPeriod { south_basic: answer_of(narrow), everyone: answer_of(whole) }
}

fn add_east(omar: TestClient, ann: TestClient, first: Answer) {
  expect open_period(omar, 5).status() == 201 and add_value(omar, "region", "east").status() == 201
  start([])
  expect ann.get("/categories").body == with_max().replace(`"south"`, `"south","east"`)
  expect set_budget(omar, everyone, "1").int_at("combinations") == 9
  page = ann.get("/budgets?from=6")
  expect lines_of(page) == ["east/basic", "east/plus", "east/max"]
    and page.json_at("next") == "null"
  expect_repeat(ask(ann, south, period: 1), first, leaving_out: max_plan)
}

// Returns the fifth period's answer about everyone at margin 12.
fn outgrow_answers(omar: TestClient, ann: TestClient, fourth: FourthPeriod) -> Answer {
  three_plans = `{"plan":["basic","plus","max"]}`
  bought = ask(ann, three_plans)
  expect_answer(bought, near: 4, charged: 0.4)
  first = answer_of(bought)

  expect add_value(omar, "plan", "ultra").status() == 201
  expect add_subscribers(omar, [("s8", "north")], plan: "ultra").status() == 204
  expect_repeat(ask(ann, everyone), first, leaving_out: `{"plan":["ultra"]}`)
  expect_repeat(ask(ann, three_plans), first)
  expect_refusal(ask(ann, everyone, 1), "over_budget", best_margin: 7)

  expect add_value(omar, "region", "west").status() == 201
  expect add_value(omar, "plan", "mini").status() == 201
  start([])
  expect_repeat(
    ask(ann, everyone),
    first,
    leaving_out: `{"region":["west"],"plan":["ultra","mini"]}`,
  )
  expect_repeat(ask(ann, three_plans), first, leaving_out: `{"region":["west"]}`)
  expect_repeat(
    ask(ann, `{"region":["north","south","east"]}`),
    first,
    leaving_out: `{"plan":["ultra","mini"]}`,
  )
  since_fourth = `{"region":["east","west"],"plan":["ultra","mini"]}`
  expect_repeat(ask(ann, everyone, 12, period: 4), fourth.everyone, leaving_out: since_fourth)
  expect_repeat(ask(ann, south_basic, period: 4), fourth.south_basic)

  expect set_budget(omar, everyone, "1").int_at("combinations") == 20
  fresh = ask(ann, everyone, 12)
  expect_answer(fresh, near: 5, charged: 0.24)
  expect_repeat(ask(ann, everyone, 12), answer_of(fresh))
  answer_of(fresh)
}

fn send_faulty_batches(omar: TestClient) {
  s9 = record("s9", "north", "basic")
  batches: List<(List<Text>, Int, Text)> = [
    ([s9, record("s1", "south", "plus"), record("s4", "north", "basic")], 409, "[1].id"),
    ([s9, record("s10", "north", "basic"), record("s9", "south", "basic")], 409, "[2].id"),
    ([s9, record("s10", "nroth", "basic")], 400, "[1].values.region"),
    ([s9, `{"id":"s10","values":{"region":"north"}}`], 400, "[1].values.plan"),
  ]
  for (records, status, place) in batches {
    refusal = send_batch(omar, records)
    expect refusal.status() == status and refusal.text_at("field") == "subscribers{place}"
    expect refusal.text_at("error")
      == if status == 409 { "subscriber_moved" } else { "bad_request" }
  }

  expect omar.delete("/subscribers/s9").status() == 404
}

// ## With ann as the officer

// Returns a new analyst.
fn share_answers(ann: TestClient, fifth: Answer) -> TestClient {
  expect exposure_of(ann) == 6.08

  // She pays, though she's the officer and there's a sharper answer.
  wider = answer_of(ask(ann, everyone, 37))
  expect wider.charged == 0.08 and wider.period == 5 and exposure_of(ann) == 6.16

  bo = add_analyst(ann, "bo")
  expect_repeat(ask(bo, everyone, 37), wider)
  expect_repeat(bo.post("/questions", `{"group":{},"margin":37,"period":null}`), wider)

  every_plan = `{"plan":["basic","plus","max","ultra","mini"]}`
  expect_refusal(ask(bo, every_plan), "over_budget", best_margin: 11)
  expect_repeat(ask(bo, every_plan, 12), fifth)
  bo
}

// A group's fault comes first, whether its period is closed, current or still to come.
fn send_faulty_questions(bo: TestClient) {
  periods: List<Int?> = [none, 4, 6]
  for (group, field) in [
    (`{"region":["north","north"]}`, "group.region[1]"),
    (`{"region":["North"]}`, "group.region"),
    (`{"region":[]}`, "group.region"),
  ] {
    for period in periods {
      refusal = ask(bo, group, period: period)
      expect refusal.status() == 400 and refusal.text_at("field") == field
    }
  }

  expect conflict_of(ask(bo, north, period: 6)) == "wrong_period"
}

fn list_old_budgets(bo: TestClient) {
  budgets = amounts(bo, :budget, period: 1)
  expect budgets.size == 20 and budgets[1..3] == [3, 0]
  expect amounts(bo, :spent, period: 1)[1..3] == [2, 0]

  whole = bo.get("/budgets?period=1")
  page = bo.get("/budgets?period=1&from=1&limit=2")
  expect lines_of(page) == ["north/plus", "north/max"] and page.int_at("next") == 3
  for at in 0..2 {
    expect page.json_at("budgets.{at}") == whole.json_at("budgets.{at + 1}")
  }

  expect bo.get("/budgets?period=").body == bo.get("/budgets?period=5").body
}

fn try_to_move_s1(ann: TestClient) {
  moved = record("s1", "south", "plus")
  expect conflict_of(send_batch(ann, [moved])) == "subscriber_moved"

  // S1 is another person.
  expect send_batch(ann, [record("S1", "south", "plus")]).status() == 204
  expect conflict_of(send_batch(ann, [record("S1", "north", "plus")])) == "subscriber_moved"

  // These faults are reported before the move.
  bad_id = send_batch(ann, [moved, record("a b", "north", "plus")])
  expect bad_id.status() == 400 and bad_id.text_at("field") == "subscribers[1].id"
  bad_plan = send_batch(ann, [record("s1", "south", "gold")])
  expect bad_plan.status() == 400 and bad_plan.text_at("field") == "subscribers[0].values.plan"
}

fn retry_across_periods(ann: TestClient, bo: TestClient) {
  with_key = bo.with_header("idempotency-key", "k")
  first = answer_of(ask(with_key, south_basic, 37))
  expect first.charged == 0.08 and first.period == 5

  expect open_period(ann, 6).status() == 201 and set_budget(ann, everyone, "1").status() == 200
  retry = answer_of(ask(with_key, south_basic, 37))
  expect retry.charged == 0.08 and retry.period == 6
  expect_repeat(ask(with_key, south_basic, 37, period: 5), first)

  expect ann.delete("/analysts/bo").status() == 204 and exposure_of(ann) == 6.32
}
