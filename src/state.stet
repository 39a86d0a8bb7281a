// The stored data, and the ways to change it. rules.stet has the rules that every change follows.
part accounting, harms, lifetime, rules

import error
import server/saved_state { Database, Tx }
import server/store
import ./accuracy { Amount, Epsilon, Margin }
import ./budgets { Balance, Budgets }
import ./categories { Categories, Name }
import ./grids { Block, Combination, Edition, Filter, Grid, Group }
import ./periods { Period, Periods }
import ./questions { Answers, Outcome, QuestionKey, new_key, stored_count }
import ./subscribers { SubscriberId, Subscribers }

// Analysts have role 0.
pub const officer_role = 1

pub type State {
  // These two are a Grid's fields, which the store can't merge now that they're saved apart. Only
  // `set_grid` writes them.
  categories: Categories? = none,
  blocks: List<Block> = [],
  pub readonly periods: Periods = Periods(),
  // These are the current period's.
  pub readonly budgets: Budgets = Budgets(),
  subscribers: Subscribers = Subscribers(),
  answers: Answers = store.Table(),
}

pub State is store.Tables {
  answers as store
    .key_version(2, by: questions.in_first_period)
    .key_version(3, by: questions.in_first_edition)
}

pub const database = Database<State>.new()

pub fn State.defined_categories(self) -> Categories {
  @categories else fail error.conflict("No categories are defined yet.", code: "no_categories")
}

pub fn State.grid(self) -> Grid { Grid.from_saved(@defined_categories(), @blocks) }

fn State.set_grid(edit self, take grid: Grid) {
  @categories = grid.categories
  @blocks = grid.blocks
}

fn State.edition(self) -> Edition { @blocks.count(block => block.is_added()) }

pub fn State.define_categories(edit self, take categories: Categories) {
  // Only a subscriber or an answer keeps them from being replaced.
  claim fails
    == (old @categories != categories
      and (not (old @subscribers).is_empty() or (old @answers).size() > 0))

  // New categories start with no budgets, and the same ones change nothing.
  claim if fails or old @categories == categories {
    identical(self, old self)
  } else {
    @categories == categories
      and every combination: Combination { @budgets.balance(combination).budget == 0 }
  }

  if @categories == categories { return }
  if @uses_categories() {
    fail error.conflict("The categories are already in use.", code: "categories_in_use")
  }

  // allow(slow-guard): it reads no more rows than the reset removes.
  @budgets.reset()

  // allow(slow-guard): the same.
  @periods.reset_budgets()
  @set_grid(Grid(categories))
}

// Returns false if the category already has the value.
pub fn State.add_value(edit self, category: Name, value: Name) -> Bool {
  // It touches no budget, subscriber or answer.
  claim identical(self, State { ..old self, categories: @categories, blocks: @blocks })
  claim if succeeds and result { @extends_grid(old self) } else { identical(self, old self) }

  var grid = @grid()
  if not grid.add_value(category, value) { return false }
  @set_grid(grid)
  true
}

// Rows refer to combinations by number, so other categories would change what they mean. There's no
// spending, and no removed subscriber is kept, until there's an answer.
fn State.uses_categories(self) -> Bool { @answers.size() > 0 or not @subscribers.is_empty() }

// Returns false if that period is already the current one.
pub fn State.open_period(edit self, period: Period) -> Bool {
  claim succeeds == (old @categories is not none and period - old @periods.current is 0 | 1)
  claim if succeeds {
    @periods.current == period and result == (period != old @periods.current)
  }

  claim if fails or not result { identical(self, old self) }

  _ = @defined_categories()
  closing = @periods.current
  is_new = @periods.open(period, edit @budgets)
  if is_new { @subscribers.schedule_cleanup(closing) }
  is_new
}

pub fn State.balance_in(self, period: Period, combination: Combination) -> Balance {
  if period == @periods.current { return @budgets.balance(combination) }
  @periods.closed_balance(period, combination)
}

pub fn State.set_budget(edit self, group: Group, budget: Amount) {
  claim fails
    == ((old @periods.limit is some(limit)
        and (old @periods).closed_units() + budget.units > limit.units)
      or group.combinations.any(member => (old @budgets).balance(member).spent > budget))

  if not @periods.allows(budget) { fail periods.over_limit() }
  @budgets.set(group, budget)
}

pub fn State.set_limit(edit self, limit: Amount) {
  claim succeeds == (old self).is_within(limit)
  claim if succeeds { @periods.limit == limit }

  @periods.set_limit(limit, @budgets)
}

pub fn State.most_spent_in(self, period: Period) -> Amount {
  if period == @periods.current {
    @budgets.most_spent()
  } else {
    @periods.closed_most_spent(period)
  }
}

// The most that the answers which counted any one subscriber can have cost.
pub fn State.exposure(self) -> Epsilon {
  claim if @is_within_limit() and @periods.limit is some(limit) { result <= limit }
  claim every id: Text { @units_against(id) <= result.units }

  @periods.closed_exposure() + @budgets.most_spent()
}

pub fn State.add_subscriber(edit self, id: SubscriberId, combination: Combination) {
  @subscribers.add(id, combination, @periods.current, @budgets)
}

pub fn State.remove_subscriber(edit self, id: Str) {
  @subscribers.remove(id, @periods.current, @budgets)
}

pub fn State.cleanup_times(self) -> store.Times<Period> { @subscribers.cleanup_times() }

pub fn State.run_cleanup(edit self, closed: Period) {
  require closed < @periods.current

  @subscribers.run_cleanup(closed)
}

// ## Questions

// The only way for a count to leave this module, so don't add one that takes a State. It reads
// what's on the disk, where the store's rules have tied every answer to its charge.
pub fn saved_count(period: Period, group: Group, margin: Margin) -> Int {
  claim last Database<State>.state returned saved
    and saved.answer_to(period, group, margin) == result

  stored_count(database.state().answers, period, group, margin)
    else panic("the answer was never saved")
}

// For claims: the group that a filter covers, or none if it isn't a filter of these categories.
pub fn State.group_of(self, filter: Filter) -> Group? {
  @grid().select(filter) catch _ { return none }
}

pub spec fn State.answer_to(self, period: Period, group: Group, margin: Margin) -> Int? {
  questions.answer_to(@answers, period, group, margin)
}

spec fn State.is_affordable(self, period: Period, group: Group, margin: Margin) -> Bool {
  questions.is_affordable(@budgets, @answers, @periods.current, period, group, margin)
}

pub fn State.ask(edit self, period: Period, group: Group, margin: Margin) -> Outcome {
  // A new answer charges its group and nobody else. Repeats and refusals change nothing.
  claim if result is :answered {
    @budgets.is_charged(old @budgets, group, accuracy.price(margin))
  } else {
    identical(self, old self)
  }

  // The charge and the answer are stored together, as the rule in accounting.stet requires.
  claim if result is :answered { @adds_paid_answer(old self, group, margin) }
  claim @pays_just_for_answers(old self)

  // It adds its price to the lifetime total of every subscriber that it counted.
  claim if result is :answered {
    every id: Text {
      if @subscribers.is_in(id, group) {
        @units_against(id) == (old self).units_against(id) + accuracy.price(margin).units
      }
    }
  }

  // An answer is kept, and is what its question gets from then on.
  claim (result is :repeated(_)) == ((old self).answer_to(period, group, margin) is not none)
  claim if result is :repeated(edition) {
    questions.was_given_in(@answers, period, edition, group, margin)
  }

  // These settle whether it's refused and what the refusal says, without naming the subscribers.
  claim (result is :refused(_, _)) == not (old self).is_affordable(period, group, margin)
  claim if result is :refused(reason, _) {
    (reason is :period_closed) == (period < @periods.current)
  }

  claim if result is :refused(_, some(best)) { @is_affordable(period, group, best) }
  claim if result is :refused(_, offer) {
    every other: Margin {
      if @is_affordable(period, group, other) { offer is some(best) and best <= other }
    }
  }

  // A new answer is a count of the group that paid, with the noise of the price that it paid.
  claim before Subscribers.noisy_count(records, counted, epsilon) {
    identical(records, old @subscribers) and counted == group and epsilon == accuracy.price(margin)
  }

  claim if result is :answered {
    last Subscribers.noisy_count returned drawn and @answer_to(period, group, margin) == drawn
  }

  outcome = questions.decide(@budgets, @answers, @periods.current, period, group, margin)
  if outcome is :answered {
    price = accuracy.price(margin)
    @budgets.charge(group, price)
    count = @subscribers.noisy_count(group, price)
    @answers.insert(new_key(period, group, margin), count)
  }

  outcome
}

// ## For the store's rules

fn State.has_same_grid(self, before: State) -> Bool {
  @categories == before.categories and @blocks == before.blocks
}

fn State.extends_grid(self, before: State) -> Bool {
  @grid().extends(before.grid()) catch _ { false }
}
