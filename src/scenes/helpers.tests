// What the scenes share. A scene runs the real server on a simulated network, disk and clock, and
// each other file in this folder has the scenes of one subject.
import json
import server/scenarios { Reply, TestClient, anonymous, as_user, start }
import ../accuracy { Epsilon }

// ## Accounts

pub fn start_with_officer(name: Str) {
  start(["OFFICER_NAME={name}", "OFFICER_PASSWORD={name} password"])
}

pub fn warns_at_start(name: Str, password: Str) -> Bool {
  since = scenarios.checkpoint()
  start(["OFFICER_NAME={name}", "OFFICER_PASSWORD={password}"])
  since.was_logged("WARNING")
}

pub fn try_login(name: Str) -> Reply {
  anonymous().post("/login", "name={name}&password={name}+password", :form)
}

pub fn log_in(name: Str) -> TestClient { as_user(name).with_login(try_login(name)) }

pub fn add_analyst(officer: TestClient, name: Str) -> TestClient {
  login = json.object().put("name", name).put("password", "{name} password").finish()
  expect officer.post("/analysts", login).status() == 201
  log_in(name)
}

// ## The officer's work

pub const region_and_plan = `{"categories":[{"name":"region","values":["north","south"]},{"name":"plan","values":["basic","plus"]}]}`

// Gives each combination of region and plan a budget of 1, and returns the officer.
pub fn set_up() -> TestClient {
  officer = log_in("olga")
  expect officer.put("/categories", region_and_plan).status() == 200
  expect officer.put("/budgets", `{"group":{},"budget":1}`).status() == 200
  officer
}

pub fn add_value(officer: TestClient, category: Str, value: Str) -> Reply {
  officer.post("/values", json.object().put("category", category).put("value", value).finish())
}

pub fn set_budget(officer: TestClient, group: Str, budget: Str) -> Reply {
  officer.put("/budgets", "\{\"group\":{group},\"budget\":{budget}}")
}

pub fn set_every_budget(officer: TestClient, budget: Int) -> Int {
  officer.put("/budgets", "\{\"group\":\{},\"budget\":{budget}}").status()
}

pub fn set_limit(officer: TestClient, limit: Str) -> Reply {
  officer.put("/limit", "\{\"limit\":{limit}}")
}

pub fn open_period(officer: TestClient, period: Int) -> Reply {
  officer.post("/periods", "\{\"period\":{period}}")
}

pub fn record(id: Str, region: Str, plan: Str) -> Text {
  values = json.object().put("region", region).put("plan", plan)
  json.object().put("id", id).object("values", values).finish()
}

pub fn send_batch(officer: TestClient, records: [Text]) -> Reply {
  officer.post("/subscribers", `{"subscribers":[` + records.join(",") + "]}")
}

// Each record is an id and a region.
pub fn add_subscribers(officer: TestClient, records: [(Text, Text)], plan: Str = "basic") -> Reply {
  send_batch(officer, records.map(((id, region)) => record(id, region, plan)))
}

// ## Questions

pub const everyone = `{}`
pub const north = `{"region":["north"]}`
pub const south = `{"region":["south"]}`
pub const basic = `{"plan":["basic"]}`
pub const max_plan = `{"plan":["max"]}`

// A margin of 7 costs 0.4.
pub fn ask(analyst: TestClient, group: Str, margin: Int = 7) -> Reply {
  analyst.post("/questions", "\{\"group\":{group},\"margin\":{margin}}")
}

pub fn ask_in(analyst: TestClient, period: Int, group: Str, margin: Int = 7) -> Reply {
  analyst.post("/questions", "\{\"group\":{group},\"margin\":{margin},\"period\":{period}}")
}

// ## Replies

pub data Answer is json.Json { count: Int, charged: Epsilon, period: Int }

pub fn answer_of(reply: Reply) -> Answer { json.decode<Answer>(reply.body) }

// The reply's `leaves_out` as JSON, or none if it has no such field.
pub fn leaves_out(reply: Reply) -> Text? {
  if reply.contains("leaves_out") { reply.json_at("leaves_out") } else { none }
}

// Honest noise is this far off about once in 500 million answers.
pub fn expect_answer(reply: Reply, near: Int, charged: Epsilon) {
  answer = answer_of(reply)
  expect answer.charged == charged and charged * (answer.count - near).abs() < 20
}

pub fn expect_repeat(reply: Reply, of: Answer, leaving_out: Text?) {
  expect answer_of(reply) == Answer { ..of, charged: 0 }
  expect leaves_out(reply) == leaving_out
}

pub fn conflict_of(reply: Reply) -> Text {
  expect reply.status() == 409
  reply.text_at("error")
}

// ## What the server has

pub fn budgets_of(client: TestClient, query: Str = "") -> List<Epsilon> {
  page = client.get("/budgets{query}")
  List.filled_by(
    page.int_at("budgets.size"),
    at => json.decode<Epsilon>(page.json_at("budgets.{at}.budget")),
  )
}

// What each combination has spent, such as north basic, north plus, south basic and south plus.
pub fn spending(client: TestClient, query: Str = "") -> List<Epsilon> {
  page = client.get("/budgets{query}")
  List.filled_by(
    page.int_at("budgets.size"),
    at => json.decode<Epsilon>(page.json_at("budgets.{at}.spent")),
  )
}

pub fn exposure_of(client: TestClient) -> Epsilon {
  json.decode<Epsilon>(client.get("/periods").json_at("exposure"))
}

// A server saves when each session was last used as it stops.
pub fn rows_besides_sessions() -> List<scenarios.StoredRow> {
  scenarios.stored_rows().filter(row => not row.table.contains("sessions"))
}

pub fn stored_tie_count() -> Int { scenarios.stored_rows("subscribers.ties").size }
