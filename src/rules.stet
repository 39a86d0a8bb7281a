// The rules that every change to the stored data follows. The store checks each one as a change
// ends, and saves nothing if it's broken. What a rule tests is a function beside its data.
//
// Most use `keeps_rule`, whose result goes to a `proved require`, so they're also proved of every
// route just as they're written. Two can't be proved in that form. They use `guard_rule`, which
// only checks, and `rules` ends with the forms of them that are proved.
part of state

pub State is saved_state.Stored {
  keeps_members = true

  fn rules(before: State, after: State, edit tx: Tx) {
    // A new field won't compile until it's listed here. Give it a rule.
    State { categories: _, blocks: _, periods: _, budgets: _, subscribers: _, answers: _ } = after

    check_grid(before, after, edit tx)
    check_periods(before, after, edit tx)
    check_budgets_and_limit(before, after, edit tx)
    check_subscribers(before, after, edit tx)
    check_spending_and_answers(before, after, edit tx)

    // `skips_proof` lets a test break a rule on purpose, and `keeps_rule` allows for it by itself.
    // package.stet keeps any route from setting it.
    if not tx.skips_proof {
      // "Spending matches the answers." Its check lists a change's rows, which a proof can't.
      proved require after.pays_just_for_answers(before)

      // "The limit is never exceeded." A proof starts from any rows, even some that are over the
      // limit, so this says that a state stays within it. A new one starts there (lifetime.stet).
      proved require if before.is_within_limit() { after.is_within_limit() }

      // This has no check. It's part of the proof that exposure covers every id (lifetime.stet).
      proved require every id: Text { before.units_against(id) <= after.units_against(id) }
    }
  }
}

fn is_officer(tx: Tx) -> Bool { tx.role >= officer_role }

// ## The rules, by subject

fn check_grid(before: State, after: State, edit tx: Tx) {
  is_same = after.has_same_grid(before)
  by_officer = tx.keeps_rule("only the officer changes categories", is_officer(tx) or is_same)
  proved require by_officer

  only_gains = tx.keeps_rule(
    "categories that are in use only gain values",
    is_same or not before.uses_categories() or after.extends_grid(before),
  )
  proved require only_gains
}

fn check_periods(before: State, after: State, edit tx: Tx) {
  by_officer = tx.keeps_rule(
    "only the officer opens periods and sets the limit",
    is_officer(tx) or after.periods.is_unchanged(before.periods),
  )
  proved require by_officer

  history_stays = tx.keeps_rule(
    "a period closes for good, with its spending",
    after.periods.keeps_history(before.periods, before.budgets),
  )
  proved require history_stays

  starts_empty = tx.keeps_rule(
    "a period starts with no budgets",
    not after.periods.has_moved_on(before.periods) or after.budgets.is_empty(),
  )
  proved require starts_empty
}

fn check_budgets_and_limit(before: State, after: State, edit tx: Tx) {
  same_budgets = after.budgets.differs_only_by_spending(before.budgets)
  by_officer = tx.keeps_rule("only the officer sets budgets", is_officer(tx) or same_budgets)
  proved require by_officer

  // The first test saves a question from reading every budget.
  tx.guard_rule(
    "the limit is never exceeded",
    (same_budgets and after.periods.is_unchanged(before.periods))
      or after.periods.allows(after.budgets.largest()),
  )
  limit_stays =
    tx.keeps_rule("the limit is never unset", after.periods.keeps_a_limit(before.periods))
  proved require limit_stays
}

fn check_subscribers(before: State, after: State, edit tx: Tx) {
  by_officer = tx.keeps_rule(
    "only the officer changes subscribers",
    is_officer(tx)
      or after.subscribers.differs_only_by_cleanup(before.subscribers, before.periods.current),
  )
  proved require by_officer

  ties_stay = tx.keeps_rule(
    "an id stays tied to a combination that has spent",
    after.subscribers.keeps_ties(before.subscribers, after.periods.current, after.budgets),
  )
  proved require ties_stay
}

fn check_spending_and_answers(before: State, after: State, edit tx: Tx) {
  spending_stays = tx.keeps_rule(
    "spending is never forgotten",
    after.periods.has_moved_on(before.periods) or after.budgets.keeps_spending(before.budgets),
  )
  proved require spending_stays

  answers_stay = tx.keeps_rule(
    "an answer is never changed or forgotten",
    questions.keeps_answers(after.answers, before.answers),
  )
  proved require answers_stay

  tx.guard_rule("spending matches the answers", after.payments_match_answers(before))
}
