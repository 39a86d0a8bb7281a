import ./fixtures { plans, plans_in, three_plans }

fn State.count_for(self, period: Period, group: Group, margin: Margin) -> Int? {
  stored_count(@answers, period, group, margin)
}

fn with_budget(budget: Amount) -> State {
  var state = State {}
  state.define_categories(three_plans())
  state.set_budget(plans(["a", "b", "c"]), budget)
  state
}

test "separate groups don't charge each other, and overlapping ones do" {
  var state = with_budget(0.4)
  expect state.ask(1, plans(["a"]), 7) is :answered
  expect state.ask(1, plans(["a", "b"]), 50_000) == :refused(:over_budget, none)
  expect state.ask(1, plans(["b", "c"]), 7) is :answered
}

test "a refusal offers the best margin, whether it's new or was already answered" {
  var state = with_budget(0.5)
  expect state.ask(1, plans(["a"]), 1) == :refused(:over_budget, 6)
  expect state.ask(1, plans(["a"]), 7) == :answered
  count = state.count_for(1, plans(["a"]), 7) else panic("the answer wasn't stored")
  expect state.ask(1, plans(["a", "b"]), 1) == :refused(:over_budget, 30)
  expect state.ask(1, plans(["a"]), 1) == :refused(:over_budget, 7)
  expect state.ask(1, plans(["a"]), 7) == :repeated(0)
  expect state.count_for(1, plans(["a"]), 7) == count

  state.set_budget(plans(["a"]), 2)
  expect state.ask(1, plans(["a"]), 1) == :refused(:over_budget, 2)
}

// ## Repeats after a value is added

fn everyone_in(grid: Grid) -> Group { grid.select(Filter()) }

test "a question keeps its answer, even once its larger group has one too" {
  var state = with_budget(1), grid = Grid(three_plans())
  expect state.ask(1, everyone_in(grid), 5_000) == :answered
  count = state.count_for(1, everyone_in(grid), 5_000)

  _ = grid.add_value("plan", "d")
  all_four = plans_in(grid, ["a", "b", "c", "d"])
  expect state.ask(1, everyone_in(grid), 7) == :refused(:over_budget, 5_000)
  expect state.ask(1, all_four, 5_000) == :refused(:over_budget, none)

  state.set_budget(all_four, 1)
  expect state.ask(1, all_four, 5_000) == :answered
  for group in [everyone_in(grid), plans_in(grid, ["a", "b", "c"])] {
    expect state.ask(1, group, 5_000) == :repeated(0) and state.count_for(1, group, 5_000) == count
  }
}

test "an answer that left out a value on purpose isn't one about everyone" {
  var state = with_budget(1), grid = Grid(three_plans())
  _ = grid.add_value("plan", "d")
  expect state.ask(1, plans_in(grid, ["a", "b", "c"]), 7) == :answered
  expect state.ask(1, everyone_in(grid), 7) == :refused(:over_budget, none)
}

// ## A plain model

// Few groups and margins, so that steps often overlap. A mask has a bit for each plan.
type Mask = Int where 1 <= it <= 7
type FewMargins = Int where 1 <= it <= 8
type Tenths = Int where 0 <= it <= 30
type PeriodsAgo = Int where 0 <= it <= 2

type Step =
  | ask(Mask, FewMargins)
  | ask_earlier(Mask, FewMargins, PeriodsAgo)
  | set_budget(Mask, Tenths)
  | set_limit(Tenths)
  | open_period
  | add_subscriber(Mask)

// One period. Amounts are in billionths, and answers are kept by mask and margin.
type Model {
  budgets: [Int; 3] = [0; 3],
  spent: [Int; 3] = [0; 3],
  answers: Map<(Int, Int), Int> = Map(),
  is_closed: Bool = false,
}

const plan_names: List<Text> = ["a", "b", "c"]

fn members_of(mask: Mask) -> List<Int> { [0, 1, 2].filter(plan => ((mask >> plan) & 1) == 1) }
fn plans_by_mask(mask: Mask) -> Group { plans(members_of(mask).map(plan => plan_names[plan])) }
fn model_price(margin: Int) -> Int { (6_000_000_000 + 2 * margin) / (2 * margin + 1) }
fn greatest(amounts: [Int; 3]) -> Int { max(amounts[0], max(amounts[1], amounts[2])) }

fn Model.allows(self, mask: Mask, margin: Int) -> Bool {
  if @answers.has((mask, margin)) { return true }
  not @is_closed
    and members_of(mask).all(plan => @spent[plan] + model_price(margin) <= @budgets[plan])
}

fn Model.best_margin(self, mask: Mask) -> Margin? {
  for margin in 1..=50_000 {
    if @allows(mask, margin) { return margin }
  }

  none
}

fn Model.check(edit self, mask: Mask, margin: Int, outcome: Outcome, stored: Int?) {
  if @answers.get((mask, margin)) is some(count) {
    expect outcome == :repeated(0) and stored == count
  } else if @allows(mask, margin) {
    expect outcome == :answered
    @answers[(mask, margin)] = stored else panic("the answer wasn't stored")
    for plan in members_of(mask) { @spent[plan] += model_price(margin) }
  } else {
    reason: questions.Reason = if @is_closed { :period_closed } else { :over_budget }
    expect outcome == :refused(reason, @best_margin(mask))
  }
}

test "any history matches a model that knows nothing of subscribers" (steps: List<Step>) {
  var state = with_budget(2), limit: Int? = none
  var models: List<Model> = [Model { budgets: [2_000_000_000; 3] }]
  for at, step in steps {
    now = models.size - 1
    closed = models[..now].sum(model => greatest(model.spent))
    match step {
      :ask(mask, margin) => ask_both(edit state, edit models, now + 1, mask, margin)
      :ask_earlier(mask, margin, ago) =>
        ask_both(edit state, edit models, max(now - ago, 1), mask, margin)
      :add_subscriber(mask) => state.add_subscriber("s{at}", members_of(mask)[0])
      :set_budget(mask, tenths) => {
        budget = Epsilon.units(tenths * 100_000_000)
        is_over = limit is some(most) and closed + budget.units > most
        if is_over or members_of(mask).any(plan => models[now].spent[plan] > budget.units) {
          expect state.set_budget(plans_by_mask(mask), budget) fails error.Error { status: 409, .. }
        } else {
          state.set_budget(plans_by_mask(mask), budget)
          for plan in members_of(mask) { models[now].budgets[plan] = budget.units }
        }
      }
      :set_limit(tenths) => {
        wanted = Epsilon.units(2 * tenths * 100_000_000)
        if closed + greatest(models[now].budgets) > wanted.units {
          expect state.set_limit(wanted) fails error.Error { status: 409, .. }
        } else {
          state.set_limit(wanted)
          limit = wanted.units
        }
      }
      :open_period => {
        models[now].is_closed = true
        models.push(Model {})
        expect state.open_period(models.size)
      }
    }

    expect_same_amounts(state, models)
  }
}

fn ask_both(
  edit state: State,
  edit models: List<Model>,
  period: Period,
  mask: Mask,
  margin: Margin,
) {
  outcome = state.ask(period, plans_by_mask(mask), margin)
  models[period - 1].check(
    mask,
    margin,
    outcome,
    state.count_for(period, plans_by_mask(mask), margin),
  )
}

fn expect_same_amounts(state: State, models: [Model]) {
  expect state.exposure().units == models.sum(model => greatest(model.spent))
  for at, model in models {
    expect state.most_spent_in(at + 1).units == greatest(model.spent)
    for plan in 0..3 {
      balance = state.balance_in(at + 1, plan)
      expect balance.budget.units == model.budgets[plan]
      expect balance.spent.units == model.spent[plan]
    }
  }
}

// ## A model of added values
// It numbers no combinations. It keeps each answer under every wording that fits it at the time.

// A mask of the wanted values for each of two categories, where 0 leaves the category out.
type Wanted = Int where 0 <= it <= 7
type Wording = (Wanted, Wanted)

type Launch =
  | add_value(Bool)
  | ask(Wording, Bool)
  | ask_everything
  | set_budget(Wording)
  | open_period

// A cell is the position of a value in each category.
type Cell = (Int, Int)

type GrowingModel {
  sizes: [Int; 2] = [1, 1],
  period: Period = 1,
  funded: Set<(Period, Cell)> = Set(),
  spent: Map<(Period, Cell), Int> = Map(),
  // Each count, and how many values had been added when it was given.
  answers: Map<(Period, Wording, Margin), (Int, Edition)> = Map(),
}

// They're so wide that two draws would hardly ever agree.
const wide_margins: [Margin; 2] = [40_000, 50_000]

fn GrowingModel.cells(self, wording: Wording) -> List<Cell> {
  rows = positions_of(wording.0, @sizes[0])
  rows.flat_map(row => positions_of(wording.1, @sizes[1]).map(column => (row, column)))
}

fn positions_of(wanted: Wanted, size: Int) -> List<Int> {
  if wanted == 0 { List.filled_by(size, position => position) } else { members_of(wanted) }
}

// Drops the values that haven't been added yet.
fn GrowingModel.known(self, wording: Wording) -> Wording {
  (wording.0 % (1 << @sizes[0]), wording.1 % (1 << @sizes[1]))
}

fn worded(state: State, wording: Wording) -> Group {
  var filter = Filter()
  for at, wanted in [wording.0, wording.1] {
    if wanted != 0 {
      filter["c{at}"] = Set.of(members_of(wanted).map(position => "v{position}"))
    }
  }

  state.grid().select(filter)
}

fn GrowingModel.ask(
  edit self,
  edit state: State,
  period: Period,
  wording: Wording,
  margin: Margin,
) {
  outcome = state.ask(period, worded(state, wording), margin)
  stored = state.count_for(period, worded(state, wording), margin)
  cells = @cells(wording)
  if @answers.get((period, wording, margin)) is some((count, edition)) {
    expect outcome == :repeated(edition) and stored == count
  } else if period == @period and cells.all(cell => @funded.has((period, cell))) {
    expect outcome == :answered
    for cell in cells {
      @spent.get_or_insert((period, cell), 0) += model_price(margin)
    }

    @keep_answer(cells, margin, stored else panic("the answer wasn't stored"))
  } else {
    free = wide_margins.filter(other => @answers.has((period, wording, other)))
    reason: questions.Reason = if period == @period { :over_budget } else { :period_closed }
    expect outcome == :refused(reason, free.min())
  }
}

fn GrowingModel.keep_answer(edit self, cells: [Cell], margin: Margin, count: Int) {
  added = @sizes.sum() - 2
  for wording in @wordings() {
    if @cells(wording) == cells {
      _ = @answers.get_or_insert((@period, wording, margin), (count, added))
    }
  }
}

fn GrowingModel.wordings(self) -> List<Wording> {
  var wordings = List<Wording>()
  for first in 0..(1 << @sizes[0]) {
    for second in 0..(1 << @sizes[1]) { wordings.push((first, second)) }
  }

  wordings
}

fn GrowingModel.expect_same_balances(self, state: State) {
  for cell in @cells((0, 0)) {
    labels: grids.Labels = Map.of_pairs([("c0", "v{cell.0}"), ("c1", "v{cell.1}")])
    for period in 1..=@period {
      balance = state.balance_in(period, state.grid().combination_of(labels))
      expect balance.budget == if @funded.has((period, cell)) { 100 } else { 0 }
      expect balance.spent.units == (@spent.get((period, cell)) else 0)
    }
  }
}

type Launches = List<Launch> where it.size <= 30

test "any history with added values matches a model that goes by wordings" (steps: Launches) {
  var state = State {}, model = GrowingModel {}
  state.define_categories(List.filled_by(2, at => categories.Category {
    name: "c{at}",
    values: ["v0"],
  }))

  for step in steps {
    match step {
      :add_value(is_first) => {
        at = if is_first { 0 } else { 1 }
        position = min(model.sizes[at], 2)
        expect state.add_value("c{at}", "v{position}") == (position == model.sizes[at])
        model.sizes[at] = position + 1
      }
      :ask(wording, is_sharper) => model.ask(
        edit state,
        model.period,
        model.known(wording),
        wide_margins[if is_sharper { 0 } else { 1 }],
      )
      :ask_everything => for period in 1..=state.periods.current {
        for wording in model.wordings() { model.ask(edit state, period, wording, wide_margins[1]) }
      }
      :set_budget(wording) => {
        state.set_budget(worded(state, model.known(wording)), 100)
        for cell in model.cells(model.known(wording)) { model.funded.add((model.period, cell)) }
      }
      :open_period => {
        model.period += 1
        expect state.open_period(model.period)
      }
    }

    model.expect_same_balances(state)
  }
}

// ## Subscribers who come and go

type Plan = Int where 0 <= it <= 2
type Move = join(Bool, Plan) | leave(Bool) | ask(Mask, FewMargins) | open_period

fn id_of(is_first: Bool) -> SubscriberId {
  if is_first { "s1" } else { "s2" }
}

test "no id is counted under two combinations in a period, and any that's safe to move may" (
  moves: List<Move>,
) {
  var state = with_budget(100), paid = Set<Int>(), lifetime_prices = Map<Text, Int>()
  var present = Map<Text, Int>(), tied = Map<Text, Int>(), counted = Map<Text, Int>()
  for move in moves {
    match move {
      :join(is_first, plan) => {
        id = id_of(is_first)
        home = present.get(id) else plan
        if (home == plan or not paid.has(home)) and (tied.get(id) else plan) == plan {
          state.add_subscriber(id, plan)
          present[id] = plan
        } else {
          expect state.add_subscriber(id, plan) fails error.Error { status: 409, .. }
        }
      }
      :leave(is_first) => {
        id = id_of(is_first)
        if present.swap_remove(id) is some(plan) {
          state.remove_subscriber(id)
          if paid.has(plan) { tied[id] = plan }
        } else {
          expect state.remove_subscriber(id) fails error.Error { status: 404, .. }
        }
      }
      :ask(mask, margin) => {
        if state.ask(state.periods.current, plans_by_mask(mask), margin) is not :answered {
          continue
        }

        paid.extend(members_of(mask))
        for id, plan in present {
          if not members_of(mask).has(plan) { continue }
          expect counted.get_or_insert(id, plan) == plan
          lifetime_prices.get_or_insert(id, 0) += model_price(margin)
        }
      }
      :open_period => {
        expect state.open_period(state.periods.current + 1)
        state.set_budget(plans(plan_names), 100)
        paid.clear()
        tied.clear()
        counted.clear()
      }
    }

    expect lifetime_prices.all((_, total) => total <= state.exposure().units)
  }
}

// ## Rules
// The routes never break a rule, so only these tests would notice if one were weakened.

const analyst_role = 0

fn is_allowed(before: State, role: Int, change: fn(edit State)) -> Bool {
  var after = copy before, tx = saved_state.fake_tx("someone", Moment.epoch(), role)
  change(edit after)
  saved_state.run_rules(before, after, edit tx)
  tx.broken_rule is none
}

test "only the officer changes categories, budgets, subscribers, periods and the limit" {
  role = each(analyst_role, officer_role)
  is_officer = role == officer_role
  var before = with_budget(1)
  before.add_subscriber("s1", 0)
  expect is_allowed(State {}, role, state => state.define_categories(three_plans())) == is_officer
  expect is_allowed(before, role, state => { _ = state.add_value("plan", "d") }) == is_officer
  expect is_allowed(before, role, state => state.set_budget(plans(["a"]), 2)) == is_officer
  expect is_allowed(before, role, state => state.add_subscriber("s2", 0)) == is_officer
  expect is_allowed(before, role, state => state.remove_subscriber("s1")) == is_officer
  expect is_allowed(with_budget(0), role, state => { _ = state.open_period(2) }) == is_officer
  expect is_allowed(before, role, state => state.set_limit(5)) == is_officer
  expect is_allowed(before, role, state => { _ = state.ask(1, plans(["a"]), 7) })
}

test "not even the officer can erase spending, answers or categories in use" {
  var before = with_budget(1)
  _ = before.ask(1, plans(["a"]), 7)
  key = new_key(1, plans(["a"]), 7)
  expect not is_allowed(before, officer_role, state => { state.budgets = with_budget(1).budgets })
  expect not is_allowed(before, officer_role, state => state.answers.remove(key))
  expect not is_allowed(before, officer_role, state => state.answers.put(key, 1_000_000))
  expect not is_allowed(before, officer_role, state => { state.categories = none })
}

test "not even the officer can forget an id whose combination has spent" {
  var before = with_budget(1)
  before.add_subscriber("s1", 0)
  _ = before.ask(1, plans(["a"]), 7)
  expect is_allowed(before, officer_role, state => state.remove_subscriber("s1"))
  expect not is_allowed(before, officer_role, state => state.subscribers.remove("s1", 1, Budgets()))
}

// A margin of 7 costs 0.4. A mask of 0 leaves out the answer or the charge.
test "an answer and a charge are allowed only together, for the same group at the right price" {
  (role, answered, charged) = (each(analyst_role, officer_role), each(0..8), each(0..8))
  price: accuracy.Price = each(0.399999999, 0.4, 0.400000001)
  var before = with_budget(1)
  _ = before.ask(1, plans(["a", "b"]), 100)
  allowed = is_allowed(before, role, state => {
    if answered > 0 {
      state.answers.insert(new_key(1, plans_by_mask(answered), 7), 12)
    }

    if charged > 0 { state.budgets.charge(plans_by_mask(charged), price) }
  })

  expect allowed == (answered == charged and (charged == 0 or price == 0.4))
}

test "each combination has to pay the whole price, in whatever order" {
  price: accuracy.Price = each(0.3, 0.4, 0.5)
  allowed = is_allowed(with_budget(1), analyst_role, state => {
    state.budgets.charge(plans(["b"]), price)
    state.budgets.charge(plans(["a"]), 0.8 - price)
    state.answers.insert(new_key(1, plans(["a", "b"]), 7), 12)
  })

  expect allowed == (price == 0.4)
}

test "a paid answer can't bring a free one with it" {
  free = new_key(1, plans([each("a", "b")]), each(6, 8))
  expect not is_allowed(with_budget(1), officer_role, state => {
    _ = state.ask(1, plans(["a"]), 7)
    state.answers.insert(free, 12)
  })
}

fn after_one_answer() -> State {
  var state = with_budget(1)
  _ = state.ask(1, plans(["a"]), 7)
  state
}

type OpeningSlip = no_slip | lost_spending | late_charge | early_budget | free_answer

test "opening a period can't lose spending, or bring a budget or an answer with it" {
  slip = each(OpeningSlip.all)
  allowed = is_allowed(after_one_answer(), officer_role, state => {
    if slip is :lost_spending { _ = state.budgets.close() }
    if slip is :late_charge { state.budgets.charge(plans(["b"]), 0.1) }
    _ = state.open_period(2)
    if slip is :early_budget { state.set_budget(plans(["a"]), 1) }
    if slip is :free_answer {
      state.answers.insert(new_key(each(1, 2), plans(["b"]), 7), 12)
    }
  })

  expect allowed == (slip is :no_slip)
}

test "not even the officer can reopen a closed period, or add an answer to it" {
  var before = after_one_answer()
  _ = before.open_period(2)
  before.set_budget(plans(["b"]), 1)
  expect not is_allowed(before, officer_role, state => { state.periods = Periods() })

  period: Period = each(1, 2, 3)
  allowed = is_allowed(before, officer_role, state => {
    state.budgets.charge(plans(["b"]), 0.4)
    state.answers.insert(new_key(period, plans(["b"]), 7), 12)
  })

  expect allowed == (period == 2)
}

test "not even the officer can pass the limit, or unset it" {
  var before = after_one_answer()
  before.set_limit(1)
  expect not is_allowed(before, officer_role, state => { state.periods = Periods() })
  expect not is_allowed(before, officer_role, state => state.periods.set_limit(0.9, Budgets()))

  _ = before.open_period(2)
  budget: Amount = each(0.6, 0.600000001)
  expect is_allowed(before, officer_role, state => state.budgets.set(plans(["b"]), budget))
    == (budget == 0.6)
}

type AddingSlip = no_slip | swapped_values | lost_blocks | resized_block | overlapping_block

test "a new value can't bring a renamed or renumbered combination with it" {
  slip = each(AddingSlip.all)
  allowed = is_allowed(after_one_answer(), officer_role, state => {
    _ = state.add_value("plan", "d")
    if slip is :swapped_values {
      state.categories =
        Categories.of([categories.Category { name: "plan", values: ["b", "a", "c", "d"] }])
    }

    if slip is :lost_blocks { state.blocks.clear() }
    if slip is :resized_block { state.blocks[0].spans[0].size = 2 }
    if slip is :overlapping_block { state.blocks[1].first = 2 }
  })

  expect allowed == (slip is :no_slip)
}

test "an answer can't be stored as if it were older than a value" {
  var before = with_budget(1)
  _ = before.add_value("plan", "d")
  group = each(plans(["a"]), plans_in(before.grid(), ["a"]))
  expect is_allowed(before, analyst_role, state => { _ = state.ask(1, group, 7) })
    == (group.edition() == 1)
}
