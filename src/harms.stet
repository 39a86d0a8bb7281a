// Proofs that the harms which people fear can't happen. Each compares two questions or states,
// without relying on how prices or refusals are worked out. Nothing calls them.
part of state

// An analyst learns nothing about subscribers from a refusal, from which edition's answer a repeat
// gets, or from the budgets afterward. Two states that look alike give the same outcome, and still
// look alike after it. So that holds for any number of questions, though their counts differ.
pub fn histories_reveal_nothing(
  take state: State,
  take twin: State,
  period: Period,
  group: Group,
  margin: Margin,
) -> ProofOnly<Bool> fails nothing {
  claim result

  spec were_alike = state.looks_like(twin)

  // allow(lost-edit): it's a dry run.
  (outcome, twin_outcome) = (state.ask(period, group, margin), twin.ask(period, group, margin))
  proof_only(not were_alike or (outcome == twin_outcome and state.looks_like(twin)))
}

// Whether both have the same period, budgets and spending, and have answered the same questions.
spec fn State.looks_like(self, twin: State) -> Bool {
  same_balances = every combination: Combination {
    @budgets.balance(combination) == twin.budgets.balance(combination)
  }

  @periods.current == twin.periods.current and same_balances and every question: QuestionKey {
    (@answers.row(question) is none) == (twin.answers.row(question) is none)
  }
}

// Where such a history starts: a state looks the same with any other subscribers.
pub proof fn other_subscribers_look_alike(state: State, others: Subscribers) {
  claim state.looks_like(State { ..state, subscribers: others })
}

// Asking again can't average the noise away or use up a budget, whatever the officer has changed.
pub fn repeats_reveal_nothing(
  take state: State,
  take others: Subscribers,
  new_budgets: Budgets,
  take new_periods: Periods,
  period: Period,
  group: Group,
  margin: Margin,
  combination: Combination,
) -> Bool fails nothing {
  claim result

  // allow(lost-edit): it's a dry run.
  if state.ask(period, group, margin) is not :answered { return true }
  count = stored_count(state.answers, period, group, margin) else return false
  state.subscribers = others
  state.budgets = copy new_budgets
  state.periods = new_periods
  state.ask(period, group, margin) == :repeated(group.edition())
    and stored_count(state.answers, period, group, margin) == count
    and state.budgets.balance(combination) == new_budgets.balance(combination)
}

// Someone else's question about a separate group can't get mine refused.
pub fn separate_groups_never_interfere(
  take state: State,
  period: Period,
  mine: Group,
  my_margin: Margin,
  theirs: Group,
  their_margin: Margin,
) -> Bool fails nothing {
  claim result

  if mine.combinations.any(combination => theirs.combinations.has(combination)) { return true }
  var twin = copy state

  // allow(lost-edit): it's a dry run.
  if twin.ask(period, mine, my_margin) is :refused(_, _) { return true }
  _ = state.ask(period, theirs, their_margin)
  state.ask(period, mine, my_margin) is not :refused(_, _)
}

// Someone who was counted in a paid answer can leave and come back, but in that period only to
// where they were.
pub fn leaving_moves_nobody(
  take state: State,
  id: SubscriberId,
  first: Combination,
  second: Combination,
  period: Period,
  group: Group,
  margin: Margin,
) -> Bool fails nothing {
  claim result

  if not group.combinations.has(first) { return true }

  // allow(lost-edit): it's a dry run.
  state.add_subscriber(id, first) catch _ { return true }
  if state.ask(period, group, margin) is not :answered { return true }
  state.remove_subscriber(id) catch _ { return false }
  state.add_subscriber(id, second) catch _ { return second != first }
  second == first
}

// Budgets and subscribers are saved under a combination's number. That stands for the same values
// after one is added, so no budget passes to another combination, and nobody moves.
pub fn adding_a_value_renumbers_nothing(
  take state: State,
  category: Name,
  value: Name,
  combination: Combination,
  at: Int,
) -> Bool fails nothing {
  claim result

  before = state.grid() catch _ { return true }
  if combination >= before.size() { return true }

  // allow(lost-edit): it's a dry run.
  _ = state.add_value(category, value) catch _ { false }
  after = state.grid() catch _ { return false }
  before.value_of(combination, at) == after.value_of(combination, at)
}
