// Terms for the proofs about all the periods together. Amounts are in units of Epsilon.
part of state

// Every change keeps this true. A service starts with no limit, as does data from before periods.
spec fn State.is_within_limit(self) -> Bool {
  if @periods.limit is some(limit) { @is_within(limit) }
}

pub proof fn new_state_is_within_limit() { claim State {}.is_within_limit() }

spec fn State.is_within(self, limit: Amount) -> Bool {
  every combination: Combination {
    @periods.closed_units() + @budgets.balance(combination).budget.units <= limit.units
  }
}

// A bound on the prices of all the answers that have counted this id. Each of those answers raises
// it by its price (`State.ask`), no change lowers it (`State.rules`), and it's never more than the
// exposure (`State.exposure`).
spec fn State.units_against(self, id: Str) -> Int {
  home = @subscribers.last_combination(id, @periods.current) else return @periods.closed_units()
  @periods.closed_units() + @budgets.balance(home).spent.units
}
