// These tests run the real server on a simulated network, disk and clock.
import json
import server/access_test { Customer }
import server/request_search
import server/scenarios {
  Reply, TestClient, anonymous, as_user, kill, power_loss, set_disk_fault, start,
}
import server/two_worlds
import ./accuracy { Epsilon }
import ./scenes/helpers {
  Answer, add_analyst, add_subscribers, add_value, amounts, answer_of, ask, basic, conflict_of,
  everyone, expect_answer, expect_refusal, expect_repeat, exposure_of, log_in, max_plan, north,
  open_period, record, region_and_plan, rows_besides_sessions, send_batch, set_budget, set_limit,
  set_up, south, start_with_officer, stored_tie_count, try_login, warns_at_start, wide_margin,
  wide_price,
}

const officer_settings: List<Text> = ["OFFICER_NAME=olga", "OFFICER_PASSWORD=olga password"]

pub fn with_server(scene: fn()) { scenarios.run(main, settings: officer_settings, scene) }

// ## Replacing the officer

test "a start with a new officer locks the old one out, and keeps everything else" with scenarios {
  with_server(() => {
    olga = set_up()
    ann = add_analyst(olga, "ann")
    first = answer_of(ask(ann, north))
    budgets = ann.get("/budgets").body

    start_with_officer("omar")
    expect set_budget(olga, everyone, "100").status() == 401
    expect ask(olga, south).status() == 401
    expect try_login("olga").status() == 401

    expect ann.get("/budgets").body == budgets
    expect_repeat(ask(ann, north), first)
    expect set_budget(log_in("omar"), everyone, "3").status() == 200
  })
}

fn promote_ann(officer: TestClient, officer_name: Str, ann: TestClient) {
  for name in ["ann", "ANN"] {
    expect warns_at_start(name, "a valid password")
    expect set_limit(officer, "10").status() == 200 and set_limit(ann, "10").status() == 403
  }

  expect officer.delete("/analysts/ann").status() == 204
  warned = warns_at_start("ann", "a new password")
  login = try_login("ann", "a new password")
  expect login.status() == 200 and not warned
  promoted = as_user("ann").with_login(login)
  expect set_limit(promoted, "10").status() == 200
  for client in [officer, ann] { expect set_limit(client, "10").status() == 401 }

  expect warns_at_start(officer_name, "{officer_name} password")
  expect set_limit(promoted, "10").status() == 200 and try_login(officer_name).status() == 401
}

test "an analyst whose name was tried can become the officer once she's removed" with scenarios {
  with_server(() => {
    olga = log_in("olga")
    promote_ann(olga, "olga", add_analyst(olga, "ann"))
  })
}

// Earlier releases added an officer without removing any, as this does with its own two settings.
fn add_extra_officer() {
  with saved_state.Store = database.open() {
    members.add_admin_from_env("EXTRA_NAME", "EXTRA_PASSWORD", database, role: officer_role)
  }
}

fn main_with_extra_officer() -> u8 {
  add_extra_officer() catch _ { return 1 }
  main()
}

test "several officers from an earlier release all stay, until a start creates another"
    with scenarios {
  scenarios.run(main_with_extra_officer, settings: officer_settings, () => {
    olga = set_up()
    start(["EXTRA_NAME=omar", "EXTRA_PASSWORD=omar password", "OFFICER_NAME=omar"])
    earlier = [olga, log_in("omar")]
    for client in earlier { expect set_budget(client, everyone, "2").status() == 200 }

    start_with_officer("pat")
    for client in earlier { expect set_budget(client, everyone, "2").status() == 401 }
    expect set_budget(log_in("pat"), everyone, "2").status() == 200
  })
}

// An email address is among them, since the library doesn't find such a member by name.
table Person | login: Text {
  olga       | "olga"
  omar       | "omar"
  pat        | "pat@example.com"
  ann        | "ann"
}

// Settings that can't appoint anyone, whoever they name.
table Flaw        | before_name: Text | password: Text {
  short_password  | ""                | "x"
  common_password | ""                | "password1"
  line_break      | ""                | "a valid password\n"
  no_password     | ""                | ""
  invalid_name    | " "               | "a valid password"
}

type AccountStep =
  | appoint(Person)
  | appoint_in_capitals(Person)
  | appoint_with(Person, Flaw)
  | hire(Person)
  | fire(Person)

type AccountSteps = List<AccountStep> where it.size <= 6

// A session ends for good with its account, even if someone later takes the same name.
type Session { name: Text, client: TestClient, has_ended: Bool = false }

type Accounts {
  officer: Text,
  officer_names: Set<Text>,
  analysts: Set<Text> = Set(),
  sessions: List<Session>,
}

fn Accounts.new() -> Accounts {
  Accounts {
    officer: "olga",
    officer_names: Set.of(["olga"]),
    sessions: [Session { name: "olga", client: set_up() }],
  }
}

fn Accounts.has(self, name: Str) -> Bool { name == @officer or @analysts.has(name) }

fn Accounts.begin_session(edit self, name: Str) {
  @sessions.push(Session { name, client: log_in(name) })
}

fn Accounts.end_sessions(edit self, name: Str) {
  for edit session in @sessions {
    if session.name == name { session.has_ended = true }
  }
}

fn Accounts.start_in_vain(self, name: Str, password: Str) {
  before = rows_besides_sessions()
  expect warns_at_start(name, password) == (name.lower_ascii() != @officer)
  expect rows_besides_sessions() == before
}

fn Accounts.appoint(edit self, spelling: Str) {
  name = spelling.lower_ascii()
  if @has(name) or @officer_names.has(name) { return @start_in_vain(spelling, "{name} password") }
  expect not warns_at_start(spelling, "{name} password")
  @end_sessions(@officer)
  @officer = name
  @officer_names.add(name)
  @begin_session(name)
}

fn Accounts.take_step(edit self, step: AccountStep) {
  match step {
    :appoint(person) => @appoint(person.login)
    :appoint_in_capitals(person) => @appoint(person.login.upper_ascii())
    :appoint_with(person, flaw) => @start_in_vain(flaw.before_name + person.login, flaw.password)
    :hire(person) => {
      if @has(person.login) { return }
      _ = add_analyst(log_in(@officer), person.login)
      @analysts.add(person.login)
      @begin_session(person.login)
    }
    :fire(person) => {
      if not @analysts.has(person.login) { return }
      expect log_in(@officer).delete("/analysts/{person.login}").status() == 204
      _ = @analysts.swap_remove(person.login)
      @end_sessions(person.login)
    }
  }
}

test "after any starts, the last officer to be created is the only one" (steps: AccountSteps)
    with scenarios {
  set_time_limit(5m)

  with_server(() => {
    var accounts = Accounts()
    for step in steps {
      accounts.take_step(step)
      for session in accounts.sessions {
        if_live = if session.name == accounts.officer { 200 } else { 403 }
        expect set_budget(session.client, everyone, "1").status()
          == if session.has_ended { 401 } else { if_live }
      }
    }

    for person in Person.all {
      expect try_login(person.login).status() == if accounts.has(person.login) { 200 } else { 401 }
    }
  })
}

test "whoever a start fails to appoint, in whatever way, later starts go as if it had never been"
    with scenarios {
  set_time_limit(5m)

  person = each(Person.all)
  histories: List<List<AccountStep>> = [
    [],
    [:hire(person)],
    [:hire(person), :fire(person)],
    [:appoint(person)],
    [:appoint(:omar), :appoint(:ann)],
    [:appoint(:omar), :appoint(:ann), :hire(person)],
  ]
  history = histories[each(0..histories.size)]
  with_server(() => {
    var accounts = Accounts()
    for step in history { accounts.take_step(step) }
    for flaw in Flaw.all { accounts.take_step(:appoint_with(person, flaw)) }
    accounts.take_step(:appoint_in_capitals(person))
    accounts.take_step(:appoint(person))
    accounts.take_step(:fire(person))
    for other in Person.all { accounts.take_step(:appoint(other)) }
  })
}

test "whatever fails during a start, there's one officer afterward" with scenarios {
  set_time_limit(5m)

  with_server(() => {
    olga = set_up()
    simulate(() => start_with_officer("omar"))

    // This start can't create anyone, so it shows what the last one saved.
    power_loss()
    start(["OFFICER_NAME="])
    is_replaced = try_login("omar").status() == 200
    officer = if is_replaced { log_in("omar") } else { copy olga }
    expect set_budget(officer, everyone, "2").status() == 200
    expect olga.get("/budgets").status() == if is_replaced { 401 } else { 200 }

    // If it created nobody, it didn't use the name up.
    start_with_officer("omar")
    expect set_budget(log_in("omar"), everyone, "2").status() == 200
      and olga.get("/budgets").status() == 401
  })
}

// ## Restoring a backup
// test/restore.sh runs README.md's commands. This follows its words, after any history.

type SmallMargin = Int where 1 <= it <= 8
type SmallBudget = Int where 1 <= it <= 3

type LostStep =
  | ask(SmallMargin)
  | set_budget(SmallBudget)
  | open_period
  | lower_limit
  | replace_officer

type LostSteps = List<LostStep> where it.size <= 6

// What really happened, which a restore doesn't undo. Every question covers every combination.
type History {
  officers: List<TestClient>,
  limit: Int = 6,
  period: Int = 1,
  charged: Epsilon = 0,
  // The largest budget of each period that has been open since the backup.
  budgets: Map<Int, Int> = Map(),
}

fn History.officer(self) -> TestClient { @officers.last() else panic("there's always an officer") }

fn History.replace_officer(edit self) {
  start_with_officer("officer{@officers.size}")
  @officers.push(log_in("officer{@officers.size}"))
}

fn History.take_step(edit self, step: LostStep) {
  match step {
    :ask(margin) => {
      reply = ask(@officer(), everyone, margin)
      if reply.status() == 200 { @charged += answer_of(reply).charged }
    }
    :set_budget(budget) => if set_budget(@officer(), everyone, "{budget}").status() == 200 {
      @budgets[@period] = max(@budgets.get(@period) else 0, budget)
    }
    :open_period => {
      @period += 1
      expect open_period(@officer(), @period).status() == 201
    }
    :lower_limit => if set_limit(@officer(), "{@limit - 1}").status() == 200 { @limit -= 1 }
    :replace_officer => @replace_officer()
  }
}

test "after README.md's steps, a restore revives nobody, and the limit still bounds what's spent" (
  steps: LostSteps,
) with scenarios {
  set_time_limit(5m)

  with_server(() => {
    olga = set_up()
    ann = add_analyst(olga, "ann")
    expect add_subscribers(olga, [("s1", "north")]).status() == 204
    expect set_limit(olga, "6").status() == 200
    var history = History { officers: [copy olga], budgets: Map.of_pairs([(1, 1)]) }
    history.take_step(:ask(7))
    kill()
    backup = scenarios.main_host().edit_disk(disk => disk.files)

    start([])
    removals = ["/analysts/ann", "/subscribers/s1"]
    for path in removals { expect olga.delete(path).status() == 204 }
    for step in steps { history.take_step(step) }
    kill()
    scenarios.main_host().edit_disk(disk => { disk.files = backup })

    history.replace_officer()
    officer = history.officer()
    for path in removals { expect officer.delete(path).status() == 204 }
    for period in 2..=history.period + 1 { expect open_period(officer, period).status() == 201 }
    limit = max(Epsilon(history.limit - history.budgets.values().sum()), exposure_of(officer))
    expect set_limit(officer, "{limit}").status() == 200

    for client in history.officers[..history.officers.size - 1] + [copy ann] {
      expect client.get("/periods").status() == 401
    }

    // No period that analysts have seen sells anything again, and the new one can't overspend.
    for period in 1..=history.period {
      expect conflict_of(ask(officer, everyone, 50_000, period)) == "period_closed"
    }

    room = Epsilon(history.limit) - history.charged
    expect conflict_of(set_budget(officer, everyone, "{room + 0.000000001}")) == "over_limit"
  })
}

// ## A service's life

test "categories are corrected, subscribers come and go, the officer is replaced, and periods pass"
    with scenarios {
  with_server(() => {
    olga = log_in("olga")
    ann = add_analyst(olga, "ann")

    // A budget doesn't fix the categories.
    misspelled = `{"categories":[{"name":"region","values":["north","suoth"]}]}`
    expect olga.put("/categories", misspelled).status() == 200
    expect set_budget(olga, everyone, "1").status() == 200
    expect olga.put("/categories", region_and_plan).status() == 200
    expect amounts(olga, :budget) == [0; 4]
    expect set_budget(olga, everyone, "2").status() == 200
    expect olga.put("/categories", region_and_plan).status() == 200
    expect amounts(olga, :budget) == [2; 4]

    // Nothing has been spent, so a loading mistake can be corrected.
    expect add_subscribers(olga, [("s1", "north"), ("s2", "north")], plan: "plus").status() == 204
    expect olga.delete("/subscribers/s2").status() == 204
    expect add_subscribers(olga, [("s2", "south")], plan: "plus").status() == 204

    // Once the north has spent, s1 can come back only there.
    answer = answer_of(ask(ann, north, 1))
    expect answer.charged == 2
    for status in [204, 404] { expect olga.delete("/subscribers/s1").status() == status }
    start([])
    moved = send_batch(olga, [record("s3", "south", "basic"), record("s1", "south", "plus")])
    expect conflict_of(moved) == "subscriber_moved"
    expect olga.delete("/subscribers/s3").status() == 404
    expect add_subscribers(olga, [("s1", "north")], plan: "plus").status() == 204

    // The north's spending doesn't tie anyone in the south.
    expect olga.delete("/subscribers/s2").status() == 204
    expect add_subscribers(olga, [("s2", "south")], plan: "basic").status() == 204

    // An answer fixes the categories, even with no subscribers.
    for id in ["s1", "s2"] { expect olga.delete("/subscribers/{id}").status() == 204 }
    in_use = olga.put("/categories", misspelled)
    expect conflict_of(in_use) == "categories_in_use"

    wide = answer_of(ask(ann, south, 4_321))
    expect wide.charged == 0.000694204
    for _ in 0..2 { expect_repeat(ask(ann, south, 4_321), wide) }
    expect amounts(ann, :spent) == [2, 2, 0.000694204, 0.000694204]

    start_with_officer("omar")
    expect set_budget(olga, everyone, "100").status() == 401
    expect ask(olga, south).status() == 401
    expect try_login("olga").status() == 401
    omar = log_in("omar")
    expect set_budget(omar, everyone, "3").status() == 200
    expect_repeat(ask(ann, north, 1), answer)

    // None of these creates anyone. A scene can only empty a setting, so test/run.stet unsets them.
    for (name, password) in [
      ("olga", "olga password"),
      ("ann", "a new password"),
      ("", ""),
      ("pat", "x"),
    ] {
      start_with_officer(name, password)
      expect set_budget(omar, everyone, "3").status() == 200
      expect set_budget(ann, everyone, "3").status() == 403
      expect try_login("olga").status() == 401
      expect try_login("pat", "x").status() == 401
    }

    first = finish_first_period(omar, ann)
    second = run_second_period(omar, ann, first)
    run_third_period(omar, ann, [first, second])
    fourth = launch_max(omar, ann)
    add_east(omar, ann, first)
    outgrow_answers(omar, ann, fourth)
    send_faulty_batches(omar)
    promote_ann(omar, "omar", ann)
  })
}

// Returns the south's answer at margin 7.
fn finish_first_period(omar: TestClient, ann: TestClient) -> Answer {
  expect set_budget(omar, everyone, "3").status() == 200
  expect add_subscribers(omar, [("s4", "north")]).status() == 204
  answer = answer_of(ask(ann, south))
  expect answer.charged == 0.4 and answer.period == 1
  expect ann.get("/periods").body
    == `{"current":1,"limit":null,"exposure":2.000000000,"periods":[{"period":1,"most_spent":2.000000000}]}`
  expect conflict_of(add_subscribers(omar, [("s4", "south")])) == "subscriber_moved"

  expect set_limit(ann, "5").status() == 403 and open_period(ann, 2).status() == 403
  expect conflict_of(set_limit(omar, "2.9")) == "over_limit"
  expect set_limit(omar, "5").status() == 200
  expect open_period(omar, 0).status() == 400
  expect conflict_of(open_period(omar, 3)) == "wrong_period"
  expect open_period(omar, 2).status() == 201
  expect amounts(ann, :budget) == [0; 4] and amounts(ann, :spent) == [0; 4]
  expect amounts(ann, :budget, period: 1) == [3; 4]
  expect amounts(ann, :spent, period: 1) == [2, 2, 0.400694204, 0.400694204]
  expect_refusal(ask(ann, north, 1), "over_budget", best_margin: none)
  answer
}

// Returns the south's answer at margin 7.
fn run_second_period(omar: TestClient, ann: TestClient, first: Answer) -> Answer {
  moved = send_batch(omar, [record("s1", "south", "plus"), record("s4", "south", "basic")])
  expect moved.status() == 204
  torn = send_batch(omar, [record("s5", "north", "basic"), record("s5", "north", "plus")])
  expect conflict_of(torn) == "subscriber_moved"
  expect conflict_of(set_budget(omar, everyone, "3.000000001")) == "over_limit"
  expect set_budget(omar, everyone, "3").status() == 200

  // Each period has its own answers, and opening this one again changes nothing.
  answer = answer_of(ask(ann, south))
  expect answer.charged == 0.4 and answer.period == 2 and (answer.count - 2).abs() < 50
  expect open_period(omar, 2).status() == 200
  expect amounts(ann, :budget) == [3; 4] and amounts(ann, :spent) == [0, 0, 0.4, 0.4]
  expect_repeat(ask(ann, south, period: 2), answer)
  expect_repeat(ask(ann, south, period: 1), first)
  expect conflict_of(ask(ann, south, period: 3)) == "wrong_period"
  expect_refusal(ask(ann, south, 20, period: 1), "period_closed", best_margin: 7)
  expect_refusal(ask(ann, everyone, period: 1), "period_closed", best_margin: none)

  // Only the south has spent in this period, so only it can't be left.
  expect add_subscribers(omar, [("s5", "north")]).status() == 204
  leaving = send_batch(omar, [record("s6", "north", "plus"), record("s4", "north", "basic")])
  expect conflict_of(leaving) == "subscriber_moved"
  expect omar.delete("/subscribers/s6").status() == 404
  expect add_subscribers(omar, [("s5", "south")]).status() == 204
  expect conflict_of(add_subscribers(omar, [("s5", "north")])) == "subscriber_moved"
  expect omar.delete("/subscribers/s1").status() == 204
  expect conflict_of(add_subscribers(omar, [("s1", "north")], plan: "plus")) == "subscriber_moved"

  // The exposure is more than any one combination has spent in all.
  expect answer_of(ask(ann, south, 1)).charged == 2
  expect ann.get("/periods").body
    == `{"current":2,"limit":5.000000000,"exposure":4.400000000,"periods":[{"period":1,"most_spent":2.000000000},{"period":2,"most_spent":2.400000000}]}`
  expect conflict_of(set_limit(omar, "4.8")) == "over_limit"
  expect set_budget(omar, everyone, "2.4").status() == 200
  for limit in ["4.4", "4.8"] { expect set_limit(omar, limit).status() == 200 }
  answer
}

fn run_third_period(omar: TestClient, ann: TestClient, earlier: [Answer]) {
  expect open_period(omar, 3).status() == 201
  start([])
  expect conflict_of(open_period(omar, 2)) == "wrong_period"
  expect add_subscribers(omar, [("s1", "north")], plan: "plus").status() == 204
  expect conflict_of(set_budget(omar, everyone, "0.5")) == "over_limit"
  expect set_budget(omar, everyone, "0.4").status() == 200

  expect_refusal(ask(ann, everyone, 6), "over_budget", best_margin: 7)
  answer = answer_of(ask(ann, everyone))
  expect answer.charged == 0.4 and answer.period == 3
  expect ann.get("/periods").json_at("exposure") == "4.800000000"
  for given in earlier { expect_repeat(ask(ann, south, period: given.period), given) }
}

// The values of each line, as in "north/basic".
fn lines_of(page: Reply) -> List<Text> {
  List.filled_by(page.int_at("budgets.size"), at => {
    ["region", "plan"].map(name => page.text_at("budgets.{at}.values.{name}")).join("/")
  })
}

fn with_max() -> Text { region_and_plan.replace(`"plus"`, `"plus","max"`) }

const south_basic = `{"region":["south"],"plan":["basic"]}`

data FourthPeriod { south_basic: Answer, everyone: Answer }

fn launch_max(omar: TestClient, ann: TestClient) -> FourthPeriod {
  expect set_limit(omar, "10").status() == 200 and open_period(omar, 4).status() == 201
  expect set_budget(omar, north, "1").status() == 200
  expect set_budget(omar, south, "2").status() == 200
  expect add_value(ann, "plan", "max").status() == 403
  for status in [201, 200] {
    added = add_value(omar, "plan", "max")
    expect added.status() == status and added.body == with_max()
  }

  expect lines_of(ann.get("/budgets"))
    == ["north/basic", "north/plus", "north/max", "south/basic", "south/plus", "south/max"]
  expect amounts(ann, :budget) == [1, 1, 0, 2, 2, 0]

  expect add_value(omar, "age", "young").status() == 400
  for size in [0, 65] {
    expect add_value(omar, "plan", "x".repeat(size)).status() == 400
  }

  expect conflict_of(omar.put("/categories", region_and_plan)) == "categories_in_use"
  expect omar.put("/categories", with_max()).status() == 200
  expect amounts(ann, :budget) == [1, 1, 0, 2, 2, 0]

  // The value can be used at once, but has nothing to spend.
  loaded = send_batch(omar, [record("s7", "north", "max"), record("s5", "south", "max")])
  expect loaded.status() == 204
  expect_refusal(ask(ann, max_plan), "over_budget", best_margin: none)
  narrow = ask(ann, south_basic)
  expect_answer(narrow, near: 1, charged: 0.4)

  expect conflict_of(set_budget(omar, max_plan, "5.200000001")) == "over_limit"
  expect set_budget(omar, max_plan, "1").int_at("combinations") == 2
  expect_answer(ask(ann, max_plan), near: 2, charged: 0.4)
  expect conflict_of(add_subscribers(omar, [("s7", "north")])) == "subscriber_moved"
  whole = ask(ann, everyone, 12)
  expect_answer(whole, near: 4, charged: 0.24)
  expect amounts(ann, :spent) == [0.24, 0.24, 0.64, 0.64, 0.24, 0.64]
  expect ann.get("/periods").json_at("exposure") == "5.440000000"
  FourthPeriod { south_basic: answer_of(narrow), everyone: answer_of(whole) }
}

fn add_east(omar: TestClient, ann: TestClient, first: Answer) {
  expect open_period(omar, 5).status() == 201 and add_value(omar, "region", "east").status() == 201
  start([])
  expect ann.get("/categories").body == with_max().replace(`"south"`, `"south","east"`)
  expect set_budget(omar, everyone, "1").int_at("combinations") == 9
  page = ann.get("/budgets?from=6")
  expect lines_of(page) == ["east/basic", "east/plus", "east/max"]
    and page.json_at("next") == "null"
  expect_repeat(ask(ann, south, period: 1), first, leaving_out: max_plan)
}

fn outgrow_answers(omar: TestClient, ann: TestClient, fourth: FourthPeriod) {
  three_plans = `{"plan":["basic","plus","max"]}`
  bought = ask(ann, three_plans)
  expect_answer(bought, near: 4, charged: 0.4)
  first = answer_of(bought)

  expect add_value(omar, "plan", "ultra").status() == 201
  expect add_subscribers(omar, [("s8", "north")], plan: "ultra").status() == 204
  expect_repeat(ask(ann, everyone), first, `{"plan":["ultra"]}`)
  expect_repeat(ask(ann, three_plans), first)
  expect_refusal(ask(ann, everyone, 1), "over_budget", best_margin: 7)

  expect add_value(omar, "region", "west").status() == 201
  expect add_value(omar, "plan", "mini").status() == 201
  start([])
  expect_repeat(ask(ann, everyone), first, `{"region":["west"],"plan":["ultra","mini"]}`)
  expect_repeat(ask(ann, three_plans), first, `{"region":["west"]}`)
  expect_repeat(ask(ann, `{"region":["north","south","east"]}`), first, `{"plan":["ultra","mini"]}`)
  since_fourth = `{"region":["east","west"],"plan":["ultra","mini"]}`
  expect_repeat(ask(ann, everyone, 12, period: 4), fourth.everyone, since_fourth)
  expect_repeat(ask(ann, south_basic, period: 4), fourth.south_basic)

  expect set_budget(omar, everyone, "1").int_at("combinations") == 20
  fresh = ask(ann, everyone, 12)
  expect_answer(fresh, near: 5, charged: 0.24)
  expect_repeat(ask(ann, everyone, 12), answer_of(fresh))
}

fn send_faulty_batches(omar: TestClient) {
  s9 = record("s9", "north", "basic")
  batches: List<(List<Text>, Int, Text)> = [
    ([s9, record("s1", "south", "plus"), record("s4", "north", "basic")], 409, "[1].id"),
    ([s9, record("s10", "north", "basic"), record("s9", "south", "basic")], 409, "[2].id"),
    ([s9, record("s10", "nroth", "basic")], 400, "[1].values.region"),
    ([s9, `{"id":"s10","values":{"region":"north"}}`], 400, "[1].values.plan"),
  ]
  for (records, status, place) in batches {
    refusal = send_batch(omar, records)
    expect refusal.status() == status and refusal.text_at("field") == "subscribers{place}"
    expect refusal.text_at("error")
      == if status == 409 { "subscriber_moved" } else { "bad_request" }
  }

  expect omar.delete("/subscribers/s9").status() == 404
}

// The release before periods wrote this. Its budgets are 2, the north got a count of 2 at margin 1,
// and s1 was then removed from north/plus. s2 is still in north/basic.
const data_before_periods = embed "../test/data_before_periods/"

test "data from before there were periods belongs to the first" with scenarios {
  scenarios.run(main, autostart: false, scene: () => {
    for (name, contents) in data_before_periods { scenarios.write_file("data/{name}", contents) }
    start_with_officer("omar")
    omar = log_in("omar")
    expect omar.get("/periods").body
      == `{"current":1,"limit":null,"exposure":2.000000000,"periods":[{"period":1,"most_spent":2.000000000}]}`
    for id in ["s1", "s2"] {
      expect conflict_of(add_subscribers(omar, [(id, "south")], plan: "plus")) == "subscriber_moved"
    }

    expect open_period(omar, 2).status() == 201
    start([])
    expect add_subscribers(omar, [("s1", "south"), ("s2", "south")], plan: "plus").status() == 204
    saved = Answer { count: 2, margin: 1, charged: 2, period: 1 }
    expect_repeat(ask(omar, north, 1, period: 1), saved)
    expect amounts(omar, :spent, period: 1) == [2, 2, 0, 0]
    expect stored_tie_count() == 0
  })
}

// The release before values could be added wrote this. s1 is in south/basic. Periods 1 and 2 have
// budgets of 1, and the south got counts of -16 and -332 in them, at margin 1,562.
const data_before_values = embed "../test/data_before_values/"

test "a value can be added to data from an earlier release" with scenarios {
  scenarios.run(main, autostart: false, scene: () => {
    for (name, contents) in data_before_values { scenarios.write_file("data/{name}", contents) }
    start_with_officer("omar")
    omar = log_in("omar")
    expect add_value(omar, "plan", "max").status() == 201
    start([])
    for (period, count) in [(1, -16), (2, -332)] {
      saved = Answer { count, margin: wide_margin, charged: wide_price, period }
      expect_repeat(ask(omar, south, wide_margin, period), saved, leaving_out: max_plan)
      expect amounts(omar, :budget, period) == [1, 1, 0, 1, 1, 0]
      expect amounts(omar, :spent, period) == [0, 0, 0, wide_price, wide_price, 0]
    }

    expect conflict_of(add_subscribers(omar, [("s1", "north")], plan: "max")) == "subscriber_moved"
    expect add_subscribers(omar, [("s1", "south")]).status() == 204
  })
}

// ## Every route
// These tests find the routes by themselves, including any that are added later.

fn set_up_people(name: Str) -> Customer {
  officer = set_up()
  (analyst, spare) = (add_analyst(officer, name), add_analyst(officer, "{name}-spare"))
  _ = add_subscribers(officer, [("{name}-subscriber", "north")])
  _ = open_period(officer, 2)
  _ = set_limit(officer, "5")
  _ = add_value(officer, "plan", "plus")
  group = `{"region":["north","south"],"plan":["basic","plus"]}`
  _ = set_budget(officer, group, "1")
  _ = ask(analyst, group)
  change =
    json.object().put("old_password", "{name}-new password").put("new_password", "a better one")
  _ = add_analyst(officer, "{name}-new").post("/password", change.finish())
  Customer {
    people: [officer, analyst],
    refused: [(analyst, "POST PUT DELETE /* except /questions /login /logout /password")],
    leavers: [(spare, officer.new_request("DELETE", "/analysts/{name}-spare", ""))],
  }
}

test "strangers get nothing, and analysts can only ask" with scenarios {
  set_time_limit(5m)

  // There's one telecom, whose people all share the same data.
  access_test.run(with_server, set_up_people, [:shared("/*")])
}

test "no sequence of requests breaks a rule" (seed: request_search.Seed) with scenarios {
  request_search.run(with_server, seed, set_up_people)
}

// Sessions are left out, since each member has only a few at a time.
fn tables_of_stored_rows() -> List<Text> { rows_besides_sessions().map(row => row.table) }

// Otherwise an analyst could fill the server for free, and see how much room the subscribers take.
test "an analyst's request leaves nothing stored, except an answer that was paid for"
    with scenarios {
  bodies = Map.of_pairs([
    ("/questions", `{"group":{},"margin":7}`),
    ("/login", `{"name":"ann","password":"ann password"}`),
    ("/password", `{"old_password":"ann password","new_password":"ann password"}`),
  ])
  with_server(() => {
    expect ask(add_analyst(set_up(), "ann"), everyone).status() == 200
    before = tables_of_stored_rows()
    expect before.has("answers")

    for at, (method, path) in scenarios.served_routes() {
      ann = log_in("ann").with_header("idempotency-key", "key{at}")
      expect ann.call(method, path, bodies.get(path) else "").status() is 200 | 204 | 403
    }

    expect tables_of_stored_rows() == before
  })
}

test "an analyst who can't pay can't tell whether someone is a subscriber" with scenarios {
  two_worlds.run(with_server, worlds => {
    officer = set_up()
    ann = add_analyst(officer, "ann")
    expect ask(officer, north, 12).status() == 200
    _ = set_budget(officer, north, "0.24")
    _ = worlds.secretly(
      owner: officer,
      outsiders: [ann, anonymous()],
      () => add_subscribers(officer, [("s1", "north")]),
    )

    for group in [north, basic, everyone] { expect ask(ann, group).status() == 409 }
    expect ann.delete("/subscribers/s1").status() == 403

    // The officer can tell, since the north has spent. This batch saves nothing in either world.
    _ = add_subscribers(officer, [("s1", "south"), ("s2", "nowhere")])
  })
}

test "after paid answers, refusals and budgets are the same whoever the subscribers are"
    with scenarios {
  set_time_limit(5m)

  // A made-up question could be answered, so the scene has its own.
  two_worlds.run(with_server, except: ["POST /questions"], scene: worlds => {
    officer = set_up()
    ann = add_analyst(officer, "ann")
    _ = worlds.secretly(
      owner: officer,
      outsiders: [ann, anonymous()],
      () => add_subscribers(officer, [("s1", "north")]),
    )

    // Counts that cover the north are meant to differ, so Ann only gets one of the south.
    expect ask(officer, north).status() == 200
    expect ask(officer, basic).status() == 200
    expect answer_of(ask(ann, south, 12)).charged == 0.24
    expect amounts(ann, :spent) == [0.8, 0.4, 0.64, 0.24]

    // The best margin is one that someone has paid for, or else what's left would buy.
    for (group, best) in [(north, 7), (basic, 7), (south, 8), (everyone, 15)] {
      for margin in [1, best - 1] {
        expect_refusal(ask(ann, group, margin), "over_budget", best_margin: best)
      }
    }

    // This leaves north basic with nothing.
    expect ask(officer, north, 37).status() == 200
    expect set_budget(officer, north, "0.88").status() == 200
    expect_refusal(ask(ann, everyone, 50_000), "over_budget", best_margin: none)
    expect_refusal(ask(ann, north, 50_000), "over_budget", best_margin: 7)
    expect amounts(ann, :spent) == [0.88, 0.48, 0.64, 0.24]
    worlds.also_get(["/budgets?limit=1", "/budgets?from=1&limit=2"])
  })
}

// Subscribers help to fill a real disk, which this doesn't hide. See rule 4 in NOTES.md.
test "a full disk stops only new answers, and its replies say nothing more about subscribers"
    with scenarios {
  two_worlds.run(with_server, except: ["POST /questions"], scene: worlds => {
    officer = set_up()
    ann = add_analyst(officer, "ann")
    _ = worlds.secretly(owner: officer, outsiders: [ann], () => add_subscribers(officer, [
      ("s1", "north"),
    ]))

    first = answer_of(ask(ann, south))
    refusal = ask(ann, everyone, 1)
    expect refusal.int_at("best_margin") == 5

    set_disk_fault(:full)
    for group in [north, north, everyone] {
      unsaved = ask(ann, group)
      expect unsaved.status() == 507 and not unsaved.contains("count")
    }

    expect ask(ann, everyone, 1).body == refusal.body
    expect_repeat(ask(ann, south), first)
    expect amounts(ann, :spent) == [0, 0, 0.4, 0.4]

    // The count that couldn't be saved wasn't kept as a free repeat.
    set_disk_fault(:ok)
    expect answer_of(ask(officer, north)).charged == 0.4
    expect amounts(ann, :spent) == [0.4; 4]
  })
}

// ## What replies give away

// Anyone can get a 5xx, without signing in, by naming a version of HTTP that doesn't exist.
const bad_version = "GET /healthz HTTP/2.5\r\nhost: localhost\r\n\r\n"

test "a stranger can't count the subscribers who join" with scenarios {
  with_server(() => {
    officer = set_up()
    before = scenarios.write("before", bad_version, 2s)[0]
    for id in ["s1", "s2", "s3"] { _ = add_subscribers(officer, [(id, "north")]) }
    after = scenarios.write("after", bad_version, 2s)[0]

    expect after.status() == 505
    expect after.header("x-request-id") == before.header("x-request-id")
  })
}

test "no failure's reply shows that subscribers have joined or left" with scenarios {
  set_time_limit(5m)

  fault: scenarios.DiskFault = each(:full, :error)
  two_worlds.run(with_server, except: ["POST /questions"], scene: worlds => {
    officer = set_up()
    ann = add_analyst(officer, "ann")
    expect ask(officer, north, 12).status() == 200
    _ = worlds.secretly(owner: officer, outsiders: [ann, anonymous()], () => {
      for id in ["s1", "s2"] { _ = add_subscribers(officer, [(id, "north")]) }
      officer.delete("/subscribers/s1")
    })

    for client in [ann, anonymous()] {
      expect client.with_header("transfer-encoding", "gzip, chunked").get("/budgets").status()
        == 501
    }

    set_disk_fault(fault)
    expect ask(ann, north).status() == if fault is :full { 507 } else { 503 }
    set_disk_fault(:ok)

    // The officer can tell, since the north has spent. This batch saves nothing in either world.
    _ = add_subscribers(officer, [("s2", "south"), ("s3", "nowhere")])
  })
}
