// What a repeat says of the values that were added after its answer.
import json
import server/scenarios { TestClient, start }
import ../main { with_server }
import ./helpers {
  ValueLists, add_subscribers, add_value, answer_of, ask, everyone, expect_repeat, max_plan,
  open_period, set_budget, set_up,
}

with scenarios

test "a count of everyone says that it leaves a new plan out" {
  with_server(() => {
    officer = set_up()
    _ = add_subscribers(officer, List.filled_by(100, i => ("s{i}", "north")))
    first = ask(officer, `{"plan":["basic","plus"]}`)
    expect add_value(officer, "plan", "max").status() == 201
    _ = add_subscribers(officer, List.filled_by(1_000, i => ("m{i}", "north")), plan: "max")
    expect set_budget(officer, max_plan, "1").status() == 200

    expect_repeat(ask(officer, everyone), answer_of(first), leaving_out: max_plan)
  })
}

// ## A model of what each count covered

// How a question names one category's values.
type Naming = unnamed | every_value | oldest | newest

type GrowthStep = add_region | add_plan | open_period | ask(region: Naming, plan: Naming)
type GrowthSteps = List<GrowthStep> where it.size <= 10

type Purchase { count: Int, period: Int, counted: ValueLists }

// It doesn't know which questions are repeats, only what each count covered when it was paid for.
type Growth { officer: TestClient, values: ValueLists, purchases: List<Purchase> = [] }

fn Growth.values_of(self, category: Str) -> List<Text> {
  @values.get(category) else panic("there's no such category")
}

// The names run backward, so that sorting them would give the wrong order.
fn Growth.add_value(edit self, category: Str) {
  value = "v{99 - @values_of(category).size}"
  expect add_value(@officer, category, value).status() == 201
  @values.get_or_insert(category, []).push(value)
}

fn Growth.group(self, region: Naming, plan: Naming) -> ValueLists {
  var group = ValueLists()
  for (category, naming) in [("plan", plan), ("region", region)] {
    values = @values_of(category)
    match naming {
      :unnamed => {}
      :every_value => group[category] = values
      :oldest => group[category] = copy values.first_items(1)
      :newest => group[category] = copy values.last_items(1)
    }
  }

  group
}

fn Growth.ask(edit self, period: Int, group: ValueLists) {
  reply = ask(@officer, json.encode(group), 50_000, period)
  if reply.status() == 409 {
    expect not reply.contains("leaves_out")
    return
  }

  answer = answer_of(reply)
  var covered = ValueLists()
  for category, values in @values { covered[category] = group.get(category) else values }
  if answer.charged > 0 {
    @purchases.push(Purchase { count: answer.count, period: answer.period, counted: copy covered })
  }

  // Two purchases can have the same count by chance.
  sources = @purchases.filter(paid => paid.count == answer.count and paid.period == answer.period)
  leaves_out = answer.leaves_out.map(lists => json.encode(lists))
  expect sources.map(source => uncounted(covered, source.counted)).has(leaves_out)
}

// Returns JSON, since comparing Maps would ignore their order.
fn uncounted(covered: ValueLists, counted: ValueLists) -> Text? {
  var missing = ValueLists()
  for category, values in covered {
    for value in values {
      if counted.get(category)?.has(value) != true {
        missing.get_or_insert(category, []).push(value)
      }
    }
  }

  if missing.is_empty() { none } else { json.encode(missing) }
}

test "every reply names just the values that its group covers and its count doesn't" (
  steps: GrowthSteps,
) {
  set_time_limit(5m)

  with_server(() => {
    values: ValueLists = Map.of_pairs([("region", ["north", "south"]), ("plan", ["basic", "plus"])])
    var growth = Growth { officer: set_up(), values }, period = 1, asked = List<ValueLists>()
    for step in steps {
      match step {
        :add_region => growth.add_value("region")
        :add_plan => growth.add_value("plan")
        :open_period => {
          period += 1
          expect open_period(growth.officer, period).status() == 201
        }
        :ask(region, plan) => {
          expect set_budget(growth.officer, everyone, "1").status() == 200
          growth.ask(period, growth.group(region, plan))
          asked.push(growth.group(region, plan))
        }
      }
    }

    start([])
    for earlier in 1..=period {
      for group in asked + [ValueLists()] { growth.ask(earlier, group) }
    }
  })
}
