import ./fixtures { plans, three_plans }

fn with_budget(budget: Amount) -> State {
  var state = State {}
  state.define_categories(three_plans())
  state.set_budget(plans(["a", "b", "c"]), budget)
  state
}

test "separate groups don't charge each other, and overlapping ones do" {
  var state = with_budget(0.4)
  expect state.ask(plans(["a"]), 7) is :answered(_)
  expect state.ask(plans(["a", "b"]), 50_000) == :refused(none)
  expect state.ask(plans(["b", "c"]), 7) is :answered(_)
}

test "a refusal offers the best margin, whether it's new or was already answered" {
  var state = with_budget(0.5)
  expect state.ask(plans(["a"]), 1) == :refused(6)
  :answered(count) = state.ask(plans(["a"]), 7) else panic("0.4 is affordable")
  expect state.ask(plans(["a", "b"]), 1) == :refused(30)
  expect state.ask(plans(["a"]), 1) == :refused(7)
  expect state.ask(plans(["a"]), 7) == :repeated(count)

  state.set_budget(plans(["a"]), 2)
  expect state.ask(plans(["a"]), 1) == :refused(2)
}

// ## Rules
// The routes never break a rule, so only these tests would notice if one were weakened.

const analyst_role = 0

fn is_allowed(before: State, role: Int, change: fn(edit State)) -> Bool {
  var after = copy before, tx = saved_state.fake_tx("someone", Moment.epoch(), role)
  change(edit after)
  saved_state.run_rules(before, after, edit tx)
  tx.broken_rule is none
}

test "only the officer changes categories, budgets and subscribers" {
  role = each(analyst_role, officer_role)
  is_officer = role == officer_role
  var before = with_budget(1)
  before.add_subscriber("s1", 0)
  expect is_allowed(State {}, role, state => state.define_categories(three_plans())) == is_officer
  expect is_allowed(before, role, state => state.set_budget(plans(["a"]), 2)) == is_officer
  expect is_allowed(before, role, state => state.add_subscriber("s2", 0)) == is_officer
  expect is_allowed(before, role, state => state.remove_subscriber("s1")) == is_officer
  expect is_allowed(before, role, state => { _ = state.ask(plans(["a"]), 7) })
}

test "not even the officer can erase spending, answers or categories in use" {
  var before = with_budget(1)
  _ = before.ask(plans(["a"]), 7)
  key = (digest(plans(["a"])), Margin(7))
  expect not is_allowed(before, officer_role, state => { state.budgets = with_budget(1).budgets })
  expect not is_allowed(before, officer_role, state => state.answers.remove(key))
  expect not is_allowed(before, officer_role, state => state.answers.put(key, 1_000_000))
  expect not is_allowed(before, officer_role, state => { state.categories = none })
}
