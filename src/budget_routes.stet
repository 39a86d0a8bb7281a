// Setting and reading the budgets. Analysts may read them, since they say nothing of subscribers.
import json { Json }
import server/http { Request, Response, SignedIn, Staff }
import server/verbs { Verbs }
import ./accuracy { Amount }
import ./grids { Filter, Labels }
import ./periods { Period }
import ./state { database }

pub fn add_routes(edit router: http.Router<Text>) {
  router.read("GET /budgets", list)
  router.write("PUT /budgets", set)
}

type PageSize = Int where 1 <= it <= 1_000
data Wanted is http.Query { from: Size = 0, limit: PageSize = 100, period: Period? }

data BudgetLine { values: Labels, budget: Amount, spent: Amount, remaining: Amount }
data BudgetPage { budgets: List<BudgetLine>, next: Int? }
BudgetPage is Json { writes_null = true }

fn list(_: SignedIn<Text>, request: Request, wanted: Wanted) -> BudgetPage {
  database.read(request, state => {
    grid = state.grid()
    period = state.periods.select(wanted.period)
    total = grid.size()
    end = min(wanted.from + wanted.limit, total)
    var lines = List<BudgetLine>()
    for place in wanted.from..end {
      combination = grid.listed_at(place)
      balance = state.balance_in(period, combination)
      lines.push(BudgetLine {
        values: grid.labels_of(combination),
        budget: balance.budget,
        spent: balance.spent,
        remaining: balance.remaining(),
      })
    }

    BudgetPage { budgets: lines, next: if end < total { end } else { none } }
  })
}

data NewBudget is Json { group: Filter, budget: Amount }
data BudgetSet is Json { combinations: Int, budget: Amount }

fn set(officer: Staff<Text>, request: Request, new: NewBudget) -> Response {
  database.write(request, officer, (state, _) => {
    group = state.grid().select(new.group)
    state.set_budget(group, new.budget)
    http.json_of(200, BudgetSet { combinations: group.combinations.size, budget: new.budget })
  })
}
