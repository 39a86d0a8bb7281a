// Each combination's budget, and how much of it has been spent.
import error
import server/store
import ./accuracy { Amount, Price, max_amount }
import ./grids { Combination, Group }

pub type Balance { pub readonly budget: Amount = 0, pub readonly spent: Amount = 0 }
  // No combination ever exceeds its budget.
  claim @spent <= @budget

pub Balance is store.Row

pub fn Balance.new() -> Balance { Balance {} }

pub fn Balance.remaining(self) -> Amount { @budget - @spent }

pub type Budgets { pub readonly balances: store.Table<Combination, Balance> = store.Table() }
pub Budgets is store.Tables { may edit }

pub fn Budgets.new() -> Budgets { Budgets {} }

// A combination has no row, and nothing to spend, until the officer gives it a budget.
pub fn Budgets.balance(self, combination: Combination) -> Balance {
  @balances.get(combination) else Balance {}
}

// Gives each of the group's combinations this budget. What they've spent still counts against it.
pub fn Budgets.set(edit self, group: Group, budget: Amount) {
  claim fails == group.combinations.any(member => (old self).balance(member).spent > budget)
  claim every other: Combination {
    @balance(other).spent == (old self).balance(other).spent
      and @balance(other).budget
        == if succeeds and group.combinations.has(other) {
          budget
        } else {
          (old self).balance(other).budget
        }
  }

  if group.combinations.any(member => @balance(member).spent > budget) {
    fail error.conflict("Part of that group has already spent more.", code: "already_spent")
  }

  for combination in group.combinations {
    @balances.put(combination, Balance { budget, spent: @balance(combination).spent })
  }
}

// Sets every budget to 0. It's only for before the first answer, since spending can't be forgotten.
pub fn Budgets.reset(edit self) {
  require @balances.all().values().all(balance => balance.spent == 0)

  @balances.clear()
}

// The most that every combination in the group can still pay.
pub fn Budgets.available(self, group: Group) -> Amount {
  claim every amount: Amount { (amount <= result) == @can_pay(group, amount) }

  var least: Amount = max_amount
  for combination in group.combinations { least = min(least, @balance(combination).remaining()) }
  least
}

pub spec fn Budgets.can_pay(self, group: Group, amount: Amount) -> Bool {
  every combination in group.combinations {
    @balance(combination).spent + amount <= @balance(combination).budget
  }
}

// Each combination pays the whole price, since the answer reveals that much about anyone in it.
pub fn Budgets.charge(edit self, group: Group, price: Price) {
  proved require @can_pay(group, price)

  claim @is_charged(old self, group, price)

  for combination in group.combinations {
    balance = @balance(combination)
    @balances.put(combination, Balance { ..balance, spent: balance.spent + price })
  }
}

// Whether the only difference from `before` is that each of the group's combinations has paid.
pub spec fn Budgets.is_charged(self, before: Budgets, group: Group, price: Price) -> Bool {
  every combination: Combination {
    @balance(combination).budget == before.balance(combination).budget
      and @balance(combination).spent - before.balance(combination).spent
        == if group.combinations.has(combination) { price } else { 0 }
  }
}

pub fn Budgets.largest(self) -> Amount {
  claim every combination: Combination { @balance(combination).budget <= result }
  claim result == 0 or any combination: Combination { @balance(combination).budget == result }

  @balances.all().values().map(balance => balance.budget).max() else 0
}

pub fn Budgets.most_spent(self) -> Amount {
  claim every combination: Combination { @balance(combination).spent <= result }
  claim result == 0 or any combination: Combination { @balance(combination).spent == result }

  @balances.all().values().map(balance => balance.spent).max() else 0
}

// ## A closed period's budgets

// They're one row, so that resetting every period's budgets fits in one change to the store.
pub type ClosedBudgets {
  balances: Map<Combination, Balance> = Map(),
  pub readonly most_spent: Amount = 0,
}
  claim every _, balance in @balances { balance.spent <= @most_spent }

pub ClosedBudgets is store.Row

pub fn ClosedBudgets.balance(self, combination: Combination) -> Balance {
  @balances.get(combination) else Balance {}
}

pub fn Budgets.snapshot(self) -> ClosedBudgets {
  claim every combination: Combination { result.balance(combination) == @balance(combination) }
  claim result.most_spent == @most_spent()

  ClosedBudgets { balances: @balances.all().to_map(), most_spent: @most_spent() }
}

// Starts again with no budgets or spending, and returns what there was.
pub fn Budgets.close(edit self) -> ClosedBudgets {
  closed = @snapshot()
  @balances.clear()
  closed
}

// ## For the store's rules

pub fn Budgets.is_empty(self) -> Bool { @balances.size() == 0 }

pub fn Budgets.differs_only_by_spending(self, before: Budgets) -> Bool {
  @balances.all_changes(
    before.balances,
    (_, was, now) => (was?.budget else 0) == (now?.budget else 0),
  )
}

pub fn Budgets.keeps_spending(self, before: Budgets) -> Bool {
  @balances.all_changes(
    before.balances,
    (_, was, now) => (was?.spent else 0) <= (now?.spent else 0),
  )
}
