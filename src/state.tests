import ./fixtures { plans, three_plans }

fn with_budget(budget: Amount) -> State {
  var state = State {}
  state.define_categories(three_plans())
  state.set_budget(plans(["a", "b", "c"]), budget)
  state
}

test "separate groups don't charge each other, and overlapping ones do" {
  var state = with_budget(0.4)
  expect state.ask(plans(["a"]), 7) is :answered(_)
  expect state.ask(plans(["a", "b"]), 50_000) == :refused(none)
  expect state.ask(plans(["b", "c"]), 7) is :answered(_)
}

test "a refusal offers the best margin, whether it's new or was already answered" {
  var state = with_budget(0.5)
  expect state.ask(plans(["a"]), 1) == :refused(6)
  :answered(count) = state.ask(plans(["a"]), 7) else panic("0.4 is affordable")
  expect state.ask(plans(["a", "b"]), 1) == :refused(30)
  expect state.ask(plans(["a"]), 1) == :refused(7)
  expect state.ask(plans(["a"]), 7) == :repeated(count)

  state.set_budget(plans(["a"]), 2)
  expect state.ask(plans(["a"]), 1) == :refused(2)
}
