// What the scenes share. A scene runs the real server on a simulated network, disk and clock, and
// each other file in this folder has the scenes of one subject.
import json
import server/scenarios { Reply, TestClient, anonymous, as_user, start }
import ../accuracy { Epsilon }

// ## Accounts

fn usual_password(name: Str) -> Text { "{name} password" }

pub fn start_with_officer(name: Str, password: Text? = none) {
  start(["OFFICER_NAME={name}", "OFFICER_PASSWORD={password else usual_password(name)}"])
}

pub fn warns_at_start(name: Str, password: Str) -> Bool {
  since = scenarios.checkpoint()
  start_with_officer(name, password)
  since.was_logged("WARNING")
}

pub fn try_login(name: Str, password: Text? = none) -> Reply {
  encoded = (password else usual_password(name)).replace(" ", "+")
  anonymous().post("/login", "name={name}&password={encoded}", :form)
}

pub fn log_in(name: Str) -> TestClient { as_user(name).with_login(try_login(name)) }

pub fn add_analyst(officer: TestClient, name: Str) -> TestClient {
  login = json.object().put("name", name).put("password", usual_password(name)).finish()
  expect officer.post("/analysts", login).status() == 201
  log_in(name)
}

// ## The officer's work

pub const region_and_plan = `{"categories":[{"name":"region","values":["north","south"]},{"name":"plan","values":["basic","plus"]}]}`

// Gives each combination of region and plan a budget of 1, and returns the officer.
pub fn set_up() -> TestClient {
  officer = log_in("olga")
  expect officer.put("/categories", region_and_plan).status() == 200
  expect set_budget(officer, everyone, "1").status() == 200
  officer
}

pub fn add_value(officer: TestClient, category: Str, value: Str) -> Reply {
  officer.post("/values", json.object().put("category", category).put("value", value).finish())
}

pub fn set_budget(officer: TestClient, group: Str, budget: Str) -> Reply {
  officer.put("/budgets", "\{\"group\":{group},\"budget\":{budget}}")
}

pub fn set_limit(officer: TestClient, limit: Str) -> Reply {
  officer.put("/limit", "\{\"limit\":{limit}}")
}

pub fn open_period(officer: TestClient, period: Int) -> Reply {
  officer.post("/periods", "\{\"period\":{period}}")
}

pub fn record(id: Str, region: Str, plan: Str) -> Text {
  values = json.object().put("region", region).put("plan", plan)
  json.object().put("id", id).object("values", values).finish()
}

pub fn send_batch(officer: TestClient, records: [Text]) -> Reply {
  officer.post("/subscribers", `{"subscribers":[` + records.join(",") + "]}")
}

// Each record is an id and a region.
pub fn add_subscribers(officer: TestClient, records: [(Text, Text)], plan: Str = "basic") -> Reply {
  send_batch(officer, records.map(((id, region)) => record(id, region, plan)))
}

// ## Questions

pub const everyone = `{}`
pub const north = `{"region":["north"]}`
pub const south = `{"region":["south"]}`
pub const basic = `{"plan":["basic"]}`
pub const max_plan = `{"plan":["max"]}`

// It's so wide that two draws would hardly ever agree.
pub const wide_margin = 1_562
pub const wide_price: Epsilon = 0.00192

// A margin of 7 costs 0.4. Without a period, the question names none.
pub fn ask(analyst: TestClient, group: Str, margin: Int = 7, period: Int? = none) -> Reply {
  period_field = if period is some(named) { ",\"period\":{named}" } else { "" }
  analyst.post("/questions", "\{\"group\":{group},\"margin\":{margin}{period_field}}")
}

// ## Replies

// Some values of each category, in order.
pub type ValueLists = Map<Text, List<Text>>

pub data Answer is json.Json {
  count: Int,
  margin: Int,
  charged: Epsilon,
  period: Int,
  leaves_out: ValueLists? = none,
}

// The reply has to be an answer, with no other fields.
pub fn answer_of(reply: Reply) -> Answer {
  expect reply.status() == 200
  answer = json.decode<Answer>(reply.body)
  expect reply.body == json.encode(answer)
  answer
}

// Checks a new answer. Honest noise is this far off about once in 500 million answers.
pub fn expect_answer(reply: Reply, near: Int, charged: Epsilon) {
  answer = answer_of(reply)
  expect answer.charged == charged and charged * (answer.count - near).abs() < 20
  expect answer.leaves_out is none
}

// `leaving_out` is the JSON of the reply's `leaves_out`, if it should have one.
pub fn expect_repeat(reply: Reply, of: Answer, leaving_out: Text? = none) {
  leaves_out = leaving_out.map(lists => json.decode<ValueLists>(lists))
  expect reply.status() == 200
  expect reply.body == json.encode(Answer { ..of, charged: 0, leaves_out })
}

pub fn expect_refusal(reply: Reply, code: Str, best_margin: Int?) {
  expect conflict_of(reply) == code and reply.json_at("best_margin") == json.encode(best_margin)
  expect not reply.contains("leaves_out")
}

pub fn conflict_of(reply: Reply) -> Text {
  expect reply.status() == 409
  reply.text_at("error")
}

// ## What the server has

pub type Column = budget | spent

// One column of GET /budgets, as for north basic, north plus, south basic and south plus.
pub fn amounts(client: TestClient, column: Column, period: Int? = none) -> List<Epsilon> {
  page = client.get(if period is some(named) { "/budgets?period={named}" } else { "/budgets" })
  List.filled_by(
    page.int_at("budgets.size"),
    at => json.decode<Epsilon>(page.json_at("budgets.{at}.{column.name}")),
  )
}

pub fn exposure_of(client: TestClient) -> Epsilon {
  json.decode<Epsilon>(client.get("/periods").json_at("exposure"))
}

// A server saves when each session was last used as it stops.
pub fn rows_besides_sessions() -> List<scenarios.StoredRow> {
  scenarios.stored_rows().filter(row => not row.table.contains("sessions"))
}

pub fn stored_tie_count() -> Int { scenarios.stored_rows("subscribers.ties").size }
