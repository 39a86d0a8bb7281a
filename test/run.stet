// Runs the largest requests through the built server, with real sockets, files and randomness.
import exec
import json { Json }
import web
import ./support/built { log_in, officer_settings, start, stop }
import ./support/requests { Batch, Category, Record, define_categories, put }

type Epsilon = Decimal(9)

data NewValue is Json { category: Text, value: Text }
data NewBudget is Json { group: Map<Text, List<Text>>, budget: Epsilon }
data Question is Json { group: Map<Text, List<Text>>, margin: Int, period: Int = 1 }
data NewPeriod is Json { period: Int }
data Answer is Json { count: Int, charged: Epsilon, leaves_out: Map<Text, List<Text>>? }
data BudgetLine { budget: Epsilon, spent: Epsilon }
data BudgetPage is Json { budgets: List<BudgetLine> }

const batch_size = 1_000

fn longest_name(number: Int) -> Text { number.zero_pad(64) }

// 16 categories, with 10,000 combinations.
fn largest_categories() -> List<Category> {
  List.filled_by(16, at => {
    size = match at {
      0 => 1_000
      1 => 10
      else => 1
    }

    Category { name: longest_name(at), values: List.filled_by(size, i => longest_name(i)) }
  })
}

fn full_batch(categories: [Category], first_id: Int) -> Batch {
  subscribers = List.filled_by(batch_size, i => {
    values =
      Map.of(categories, category => (category.name, category.values[i % category.values.size]))
    Record { id: longest_name(first_id + i), values }
  })

  Batch { subscribers }
}

fn load_subscribers(api: web.Client, categories: [Category], count: Int) {
  for first_id in 0..count by batch_size {
    _ = api.post("/subscribers", :json(json.encode(full_batch(categories, first_id))))
  }
}

fn set_budget(api: web.Client, take group: Map<Text, List<Text>>, budget: Epsilon) {
  put(api, "/budgets", NewBudget { group, budget })
}

fn main() {
  send_largest_requests()
  open_period_for_a_million()
  add_values_for_a_million()
}

fn send_largest_requests() {
  var server = start(officer_settings())
  api = log_in()
  categories = largest_categories()
  group = Map.of(categories, category => (category.name, category.values))

  // The second definition replaces the first, and so resets every combination's budget.
  for defined in [categories.reversed(), copy categories] {
    define_categories(api, defined)
    unset = api.get_json<BudgetPage>("/budgets?from=9000&limit=1000")
    if unset.budgets.count(line => line.budget == 0) != 1_000 { panic("a budget wasn't reset") }
    set_budget(api, copy group, 100_000)
  }

  true_count = 20_000
  load_subscribers(api, categories, true_count)

  questions = [1, 49_998, 49_999, 50_000].map(margin => Question { group, margin })
  answers = questions.map(question => api.post_json<Answer>("/questions", json.encode(question)))

  // Honest noise fails each of these less than once in a trillion runs.
  if (answers[0].count - true_count).abs() > 20 { panic("the sharp answer is far off") }
  if answers.all(answer => answer.count == true_count) { panic("the answers have no noise") }

  // The answers and the charges are really on the disk, and the officer outlasts their settings.
  _ = exec.stop(server, :kill, 0s)
  server = start([])
  for at, question in questions {
    repeat = api.post_json<Answer>("/questions", json.encode(question))
    if repeat.count != answers[at].count or repeat.charged != 0 { panic("an answer is lost") }
  }

  charged = answers.sum(answer => answer.charged)
  page = api.get_json<BudgetPage>("/budgets?from=9000&limit=1000")
  if page.budgets.count(line => line.spent == charged) != 1_000 { panic("a charge is lost") }
  stop(server)
}

// These categories have 10,000 combinations too, but short names, so that loading is quick.
fn open_period_for_a_million() {
  server = start(officer_settings() + [exec.EnvVar { name: "DATA", value: "million" }])
  api = log_in()
  categories =
    List.filled_by(2, at => Category { name: "c{at}", values: List.filled_by(100, i => "{i}") })
  define_categories(api, categories)
  load_subscribers(api, categories, 1_000_000)

  for period in [1, 2] {
    set_budget(api, Map(), 2)
    question = json.encode(Question { group: Map(), margin: 1, period })
    answer = api.post_json<Answer>("/questions", question)
    if (answer.count - 1_000_000).abs() > 20 or answer.charged != 2 { panic("the answer is wrong") }

    _ = api.post("/periods", :json(json.encode(NewPeriod { period: period + 1 })))
    repeat = api.post_json<Answer>("/questions", question)
    if repeat.count != answer.count or repeat.charged != 0 { panic("an answer is lost") }
    page = api.get_json<BudgetPage>("/budgets?from=9000&limit=1000&period={period}")
    if page.budgets.count(line => line.spent == 2) != 1_000 { panic("a charge is lost") }
  }

  stop(server)
}

// One combination, which has all the subscribers, grows to 10,000 by the most additions that fit.
fn add_values_for_a_million() {
  server = start(officer_settings() + [exec.EnvVar { name: "DATA", value: "growing" }])
  api = log_in()
  categories = List.filled_by(2, at => Category { name: "c{at}", values: ["0"] })
  define_categories(api, categories)
  load_subscribers(api, categories, 1_000_000)

  set_budget(api, Map(), 4)
  everyone = json.encode(Question { group: Map(), margin: 1 })
  first = api.post_json<Answer>("/questions", everyone)
  var added = Map<Text, List<Text>>()
  for (category, size) in [("c0", 10), ("c1", 1_000)] {
    for i in 1..size {
      _ = api.post("/values", :json(json.encode(NewValue { category, value: longest_name(i) })))
      added.get_or_insert(category, []).push(longest_name(i))
    }
  }

  repeat = api.post_json<Answer>("/questions", everyone)
  if repeat.count != first.count or repeat.charged != 0 { panic("an answer is lost") }
  if repeat.leaves_out != added {
    panic("the repeat doesn't name the values that it leaves out")
  }

  set_budget(api, Map(), 4)
  answer = api.post_json<Answer>("/questions", json.encode(Question { group: Map(), margin: 2 }))
  if (answer.count - 1_000_000).abs() > 30 { panic("the answer is wrong") }
  page = api.get_json<BudgetPage>("/budgets?from=9000&limit=1000")
  if page.budgets.count(line => line.spent == 1.2) != 1_000 { panic("a charge is lost") }
  stop(server)
}
