// Appointing and replacing the officer, which only a start can do.
import server/scenarios { TestClient, as_user, power_loss, start }
import ../main { with_extra_officers, with_server, with_stopped_server }
import ./helpers {
  add_analyst, answer_of, ask, everyone, expect_repeat, log_in, north, rows_besides_sessions,
  set_budget, set_limit, set_up, south, start_with_officer, try_login, warns_at_start,
}

with scenarios

test "a first start fails with an invalid password, and works with a valid one" {
  with_stopped_server(() => {
    expect scenarios.run_command("OFFICER_NAME=olga OFFICER_PASSWORD=x").exit_code == 2
    start_with_officer("olga")
    _ = set_up()
  })
}

test "a start with a new officer locks the old one out, and keeps everything else" {
  with_server(() => {
    olga = set_up()
    ann = add_analyst(olga, "ann")
    first = answer_of(ask(ann, north))
    budgets = ann.get("/budgets").body

    start_with_officer("omar")
    expect set_budget(olga, everyone, "100").status() == 401
    expect ask(olga, south).status() == 401
    expect try_login("olga").status() == 401

    expect ann.get("/budgets").body == budgets
    expect_repeat(ask(ann, north), first)
    expect set_budget(log_in("omar"), everyone, "3").status() == 200
  })
}

// Returns ann as the officer. life.tests does this too.
pub fn promote_ann(officer: TestClient, officer_name: Str, ann: TestClient) -> TestClient {
  for name in ["ann", "ANN"] {
    expect warns_at_start(name, "a valid password")
    expect set_limit(officer, "10").status() == 200 and set_limit(ann, "10").status() == 403
  }

  expect officer.delete("/analysts/ann").status() == 204
  warned = warns_at_start("ann", "a new password")
  login = try_login("ann", "a new password")
  expect login.status() == 200 and not warned
  promoted = as_user("ann").with_login(login)
  expect set_limit(promoted, "10").status() == 200
  for client in [officer, ann] { expect set_limit(client, "10").status() == 401 }

  expect warns_at_start(officer_name, "{officer_name} password")
  expect set_limit(promoted, "10").status() == 200 and try_login(officer_name).status() == 401
  promoted
}

test "an analyst whose name was tried can become the officer once she's removed" {
  with_server(() => {
    olga = log_in("olga")
    _ = promote_ann(olga, "olga", add_analyst(olga, "ann"))
  })
}

test "several officers from an earlier release all stay, until a start creates another" {
  with_extra_officers(() => {
    olga = set_up()
    start(["EXTRA_NAME=omar", "EXTRA_PASSWORD=omar password", "OFFICER_NAME=omar"])
    earlier = [olga, log_in("omar")]
    for client in earlier { expect set_budget(client, everyone, "2").status() == 200 }

    start_with_officer("pat")
    for client in earlier { expect set_budget(client, everyone, "2").status() == 401 }
    expect set_budget(log_in("pat"), everyone, "2").status() == 200
  })
}

test "whatever fails during a start, there's one officer afterward" {
  set_time_limit(5m)

  with_server(() => {
    olga = set_up()
    simulate(() => start_with_officer("omar"))

    // This start can't create anyone, so it shows what the last one saved.
    power_loss()
    start(["OFFICER_NAME="])
    is_replaced = try_login("omar").status() == 200
    officer = if is_replaced { log_in("omar") } else { copy olga }
    expect set_budget(officer, everyone, "2").status() == 200
    expect olga.get("/budgets").status() == if is_replaced { 401 } else { 200 }

    // If it created nobody, it didn't use the name up.
    start_with_officer("omar")
    expect set_budget(log_in("omar"), everyone, "2").status() == 200
      and olga.get("/budgets").status() == 401
  })
}

// ## A model of accounts and starts

// An email address is among them, since the library doesn't find such a member by name.
table Person | login: Text {
  olga       | "olga"
  omar       | "omar"
  pat        | "pat@example.com"
  ann        | "ann"
}

// Settings that can't appoint anyone, whoever they name.
table Flaw        | before_name: Text | password: Text {
  short_password  | ""                | "x"
  common_password | ""                | "password1"
  line_break      | ""                | "a valid password\n"
  no_password     | ""                | ""
  invalid_name    | " "               | "a valid password"
}

type AccountStep =
  | appoint(Person)
  | appoint_in_capitals(Person)
  | appoint_with(Person, Flaw)
  | hire(Person)
  | fire(Person)

type AccountSteps = List<AccountStep> where it.size <= 6

// A session ends for good with its account, even if someone later takes the same name.
type Session { name: Text, client: TestClient, has_ended: Bool = false }

type Accounts {
  officer: Text,
  officer_names: Set<Text>,
  analysts: Set<Text> = Set(),
  sessions: List<Session>,
}

fn Accounts.new() -> Accounts {
  Accounts {
    officer: "olga",
    officer_names: Set.of(["olga"]),
    sessions: [Session { name: "olga", client: set_up() }],
  }
}

fn Accounts.has(self, name: Str) -> Bool { name == @officer or @analysts.has(name) }

fn Accounts.begin_session(edit self, name: Str) {
  @sessions.push(Session { name, client: log_in(name) })
}

fn Accounts.end_sessions(edit self, name: Str) {
  for edit session in @sessions {
    if session.name == name { session.has_ended = true }
  }
}

fn Accounts.start_in_vain(self, name: Str, password: Str) {
  before = rows_besides_sessions()
  expect warns_at_start(name, password) == (name.lower_ascii() != @officer)
  expect rows_besides_sessions() == before
}

fn Accounts.appoint(edit self, spelling: Str) {
  name = spelling.lower_ascii()
  if @has(name) or @officer_names.has(name) { return @start_in_vain(spelling, "{name} password") }
  expect not warns_at_start(spelling, "{name} password")
  @end_sessions(@officer)
  @officer = name
  @officer_names.add(name)
  @begin_session(name)
}

fn Accounts.take_step(edit self, step: AccountStep) {
  match step {
    :appoint(person) => @appoint(person.login)
    :appoint_in_capitals(person) => @appoint(person.login.upper_ascii())
    :appoint_with(person, flaw) => @start_in_vain(flaw.before_name + person.login, flaw.password)
    :hire(person) => {
      if @has(person.login) { return }
      _ = add_analyst(log_in(@officer), person.login)
      @analysts.add(person.login)
      @begin_session(person.login)
    }
    :fire(person) => {
      if not @analysts.has(person.login) { return }
      expect log_in(@officer).delete("/analysts/{person.login}").status() == 204
      _ = @analysts.swap_remove(person.login)
      @end_sessions(person.login)
    }
  }
}

test "after any starts, the last officer to be created is the only one" (steps: AccountSteps) {
  set_time_limit(5m)

  with_server(() => {
    var accounts = Accounts()
    for step in steps {
      accounts.take_step(step)
      for session in accounts.sessions {
        if_live = if session.name == accounts.officer { 200 } else { 403 }
        expect set_budget(session.client, everyone, "1").status()
          == if session.has_ended { 401 } else { if_live }
      }
    }

    for person in Person.all {
      expect try_login(person.login).status() == if accounts.has(person.login) { 200 } else { 401 }
    }
  })
}

test "whoever a start fails to appoint, in whatever way, later starts go as if it had never been" {
  set_time_limit(5m)

  person = each(Person.all)
  histories: List<List<AccountStep>> = [
    [],
    [:hire(person)],
    [:hire(person), :fire(person)],
    [:appoint(person)],
    [:appoint(:omar), :appoint(:ann)],
    [:appoint(:omar), :appoint(:ann), :hire(person)],
  ]
  history = histories[each(0..histories.size)]
  with_server(() => {
    var accounts = Accounts()
    for step in history { accounts.take_step(step) }
    for flaw in Flaw.all { accounts.take_step(:appoint_with(person, flaw)) }
    accounts.take_step(:appoint_in_capitals(person))
    accounts.take_step(:appoint(person))
    accounts.take_step(:fire(person))
    for other in Person.all { accounts.take_step(:appoint(other)) }
  })
}
