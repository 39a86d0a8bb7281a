// The reporting periods, what was spent in those that have closed, and the limit on them all.
import error
import server/store
import ./accuracy { Amount, Epsilon }
import ./budgets { Balance, Budgets, ClosedBudgets }
import ./grids { Combination }

pub type Period = Int where 1 <= it <= 10_000

// Whatever was saved before there were periods belongs to this one.
pub const first_period: Period = 1

pub type Periods {
  pub readonly current: Period = first_period,
  pub readonly limit: Amount? = none,
  // A period whose budgets were reset has no row. It had spent nothing.
  closed: store.Table<Period, ClosedBudgets> = store.Table(),
}

pub Periods is store.Tables { may edit }

pub fn Periods.new() -> Periods { Periods {} }

// The period that a request is about, which is the current one unless it names another.
pub fn Periods.select(self, named: Period?) -> Period {
  claim fails == (named is some(period) and period > @current)
  claim if succeeds { result == (named else @current) }

  period = named else @current
  if period > @current {
    fail error.conflict("That period hasn't opened.", code: "wrong_period")
  }

  period
}

pub fn Periods.closed_balance(self, period: Period, combination: Combination) -> Balance {
  @closed.read(period, budgets => budgets.balance(combination)) else Balance()
}

// Closes the current period, whose budgets these are. Returns false if `period` is already open.
pub fn Periods.open(edit self, period: Period, edit budgets: Budgets) -> Bool {
  claim if succeeds and result {
    @closed_units() == (old self).closed_units() + (old budgets).most_spent().units
  }

  if period == @current { return false }
  if period != @current + 1 {
    fail error.conflict("Only the next period can be opened.", code: "wrong_period")
  }

  @closed.insert(@current, budgets.close())
  proof sum_same(
    range_list(1, @current),
    earlier => @units_in(earlier),
    earlier => (old self).units_in(earlier),
  )
  prove @units_before(period) == @units_before(@current) + @units_in(@current)
  @current = period
  true
}

// Sets every closed period's budgets to 0. It's only for before the first answer.
pub fn Periods.reset_budgets(edit self) {
  require @closed.all().keys().all(period => @closed_most_spent(period) == 0)

  claim @closed_units() == (old self).closed_units()

  @closed.clear()
}

pub fn Periods.closed_most_spent(self, period: Period) -> Amount {
  @closed.read(period, budgets => budgets.most_spent) else 0
}

// ## The lifetime limit

// The sum of the closed periods' `most_spent`, in units of Epsilon.
pub spec fn Periods.closed_units(self) -> Int { @units_before(@current) }

spec fn Periods.units_before(self, end: Int) -> Int {
  range_list(1, end).sum(period => @units_in(period))
}

spec fn Periods.units_in(self, period: Int) -> Int {
  if 1 <= period <= 10_000 { @closed_most_spent(period).units } else { 0 }
}

pub fn Periods.closed_exposure(self) -> Epsilon {
  claim result.units == @closed_units()

  var total: Epsilon = 0
  for period in 1..@current { total += @closed_most_spent(period) }
  total
}

// Whether a combination may have this budget in the current period.
pub fn Periods.allows(self, budget: Amount) -> Bool {
  limit = @limit else return true
  @closed_exposure() + budget <= limit
}

pub fn Periods.set_limit(edit self, limit: Amount, budgets: Budgets) {
  if @closed_exposure() + budgets.largest() > limit { fail over_limit() }
  @limit = limit
}

pub fn over_limit() -> error.Error {
  error.conflict(
    "The closed periods and the largest budget would exceed the limit.",
    code: "over_limit",
  )
}

// ## For the store's rules

pub fn Periods.is_unchanged(self, before: Periods) -> Bool {
  @current == before.current
    and @limit == before.limit
    and @closed.all_changes(before.closed, (_, _, _) => false)
}

pub fn Periods.has_moved_on(self, before: Periods) -> Bool { @current != before.current }

// Whether periods open in order, each is closed with the budgets and spending that it had, and none
// that has spent is changed afterward.
pub fn Periods.keeps_history(self, before: Periods, budgets_before: Budgets) -> Bool {
  if @current == before.current {
    return @closed.all_changes(before.closed, (_, was, now) => now is none and was?.most_spent == 0)
  }

  @current == before.current + 1
    and @closed.all_changes(
      before.closed,
      (period, was, _) => period == before.current and was is none,
    )
    and @closed.get(before.current) == budgets_before.snapshot()
}

pub fn Periods.keeps_a_limit(self, before: Periods) -> Bool {
  before.limit is none or @limit is not none
}
