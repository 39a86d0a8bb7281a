// The answers that have been given, and the decision whether to give another. Nothing here can see
// the subscribers.
import codec
import sha256
import server/store
import ./accuracy { Amount, Margin }
import ./budgets { Budgets }
import ./grids { Combination, Edition, Group }
import ./periods { Period, first_period }

// Stands for a group in a key, which its list of combinations would be too long for.
pub type Digest = Text

// The count that was given for each question, which is a period, a group and a margin.
pub type Answers = store.Table<QuestionKey, Int>

// The edition is the one in which the answer was given. A question repeats that answer if it would
// have covered the same combinations then, whatever values have been added since.
pub type QuestionKey = (Period, Edition, Digest, Margin)

// Upgrades a key that was saved before there were periods.
pub fn in_first_period(key: (Digest, Margin)) -> (Period, Digest, Margin)? {
  (first_period, key.0, key.1)
}

// Upgrades a key that was saved before values could be added.
pub fn in_first_edition(key: (Period, Digest, Margin)) -> QuestionKey? { (key.0, 0, key.1, key.2) }

pub fn key_in(period: Period, edition: Edition, group: Group, margin: Margin) -> QuestionKey {
  (period, edition, digest(group, edition), margin)
}

// Where a new answer to this question is kept.
pub fn new_key(period: Period, group: Group, margin: Margin) -> QuestionKey {
  key_in(period, group.edition(), group, margin)
}

fn digest(group: Group, edition: Edition) -> Digest {
  claim never panics
  claim terminates

  digest_combinations(group.combinations_in(edition))
}

// Digests are saved, so changing this would make every earlier question look new.
pub fn digest_combinations(combinations: [Combination]) -> Digest {
  var bytes = List<u8>()
  for combination in combinations { bytes.put_be32(u32(combination)) }
  codec.hex(sha256.sha256(bytes))
}

// What becomes of a question. It has no count, since the State that was asked may be a copy, or its
// change may be discarded.
pub type Outcome =
  | answered
  | repeated(given_in: Edition)
  | refused(reason: Reason, best_margin: Margin?)

// Each name is a refusal's `error`, so clients depend on it.
pub table Reason | message: Text {
  over_budget    | "That group can't afford this margin."
  period_closed  | "That period answers only repeats."
}

// The budgets are the current period's. No other period has anything to spend.
pub fn decide(
  budgets: Budgets,
  answers: Answers,
  current: Period,
  period: Period,
  group: Group,
  margin: Margin,
) -> Outcome {
  if find_answer(answers, period, group, margin) is some(found) { return :repeated(found.edition) }
  available: Amount = if period == current { budgets.available(group) } else { 0 }
  if accuracy.price(margin) <= available { return :answered }

  // An earlier answer is free, so it's affordable even when nothing is left.
  answered = sharpest_answered(answers, period, group)
  reason: Reason = if period < current { :period_closed } else { :over_budget }
  :refused(reason, sharper(accuracy.best_margin(available), answered))
}

fn sharper(a: Margin?, b: Margin?) -> Margin? {
  if a is some(first) and b is some(second) { min(first, second) } else { a else b }
}

pub fn stored_count(answers: Answers, period: Period, group: Group, margin: Margin) -> Int? {
  claim result == answer_to(answers, period, group, margin)

  find_answer(answers, period, group, margin)?.count
}

data Found { edition: Edition, count: Int }

// A question may match answers of several editions. It gets the oldest, as it did before there were
// others.
fn find_answer(answers: Answers, period: Period, group: Group, margin: Margin) -> Found? {
  claim result?.count == answer_to(answers, period, group, margin)
  claim if result is some(found) { was_given_in(answers, period, found.edition, group, margin) }

  for edition in group.first_edition..=group.edition() {
    invariant answer_from(answers, period, edition, group, margin)
      == answer_to(answers, period, group, margin)
    invariant every earlier in group.first_edition..edition {
      answers.row(key_in(period, earlier, group, margin)) is none
    }

    if not has_answers(answers, period, edition) { continue }
    if answers.get(key_in(period, edition, group, margin)) is some(count) {
      return Found { edition, count }
    }
  }

  none
}

// There may be a thousand editions, and this saves working out a digest for most of them.
fn has_answers(answers: Answers, period: Period, edition: Edition) -> Bool {
  claim result or every group: Digest {
    every margin: Margin { answers.row((period, edition, group, margin)) is none }
  }

  answers.count_under((period, edition)) > 0
}

fn sharpest_answered(answers: Answers, period: Period, group: Group) -> Margin? {
  claim if result is some(sharpest) { answer_to(answers, period, group, sharpest) is not none }
  claim every margin: Margin {
    if answer_to(answers, period, group, margin) is not none {
      result is some(sharpest) and sharpest <= margin
    }
  }

  var best: Margin? = none
  for edition in group.first_edition..=group.edition() {
    invariant every earlier in group.first_edition..edition {
      every margin: Margin {
        if answers.row(key_in(period, earlier, group, margin)) is not none {
          best is some(sharpest) and sharpest <= margin
        }
      }
    }

    if not has_answers(answers, period, edition) { continue }
    best = sharper(best, sharpest_in(answers, period, edition, digest(group, edition)))
  }

  best
}

fn sharpest_in(answers: Answers, period: Period, edition: Edition, group: Digest) -> Margin? {
  claim if result is some(sharpest) { answers.row((period, edition, group, sharpest)) is not none }
  claim every margin: Margin {
    if answers.row((period, edition, group, margin)) is not none {
      result is some(sharpest) and sharpest <= margin
    }
  }

  answers.all().under((period, edition, group)).limit(1).keys().first()?.3
}

// ## For the store's rules

pub fn keeps_answers(answers: Answers, before: Answers) -> Bool {
  answers.all_old_rows(before, _ => false)
}

// ## Terms for claims

// The oldest answer that the question matches.
pub spec fn answer_to(answers: Answers, period: Period, group: Group, margin: Margin) -> Int? {
  answer_from(answers, period, group.first_edition, group, margin)
}

// Whether the answer that the question gets is the one from this edition.
pub spec fn was_given_in(
  answers: Answers,
  period: Period,
  edition: Edition,
  group: Group,
  margin: Margin,
) -> Bool {
  group.first_edition <= edition <= group.edition()
    and answers.row(key_in(period, edition, group, margin)) is some(count)
    and answer_to(answers, period, group, margin) == count
    and every earlier in group.first_edition..edition {
      answers.row(key_in(period, earlier, group, margin)) is none
    }
}

spec fn answer_from(
  answers: Answers,
  period: Period,
  from: Edition,
  group: Group,
  margin: Margin,
) -> Int? {
  decreases group.edition() - from
  claim every edition in from..=group.edition() {
    if answers.row(key_in(period, edition, group, margin)) is not none { result is not none }
  }

  claim if from <= group.edition() and result is not none {
    any edition in from..=group.edition() {
      answers.row(key_in(period, edition, group, margin)) == result
    }
  }

  if answers.row(key_in(period, from, group, margin)) is some(count) { return count }
  if from < group.edition() { answer_from(answers, period, from + 1, group, margin) } else { none }
}

pub spec fn is_affordable(
  budgets: Budgets,
  answers: Answers,
  current: Period,
  period: Period,
  group: Group,
  margin: Margin,
) -> Bool {
  answer_to(answers, period, group, margin) is not none
    or (period == current and budgets.can_pay(group, accuracy.price(margin)))
}

// If one group widens another, it gets that one's answers. This is only half of why a repeat
// survives an added value. Nothing proves the other half, that a filter's group afterward widens
// its group before. That's only tested, in grids.tests and by the model of added values in
// state.tests.
pub proof fn widening_loses_no_answer(
  answers: Answers,
  period: Period,
  group: Group,
  wider: Group,
  margin: Margin,
) {
  require wider.widens(group)

  claim if answer_to(answers, period, group, margin) is some(count) {
    answer_to(answers, period, wider, margin) == count
  }

  same_answer_from(answers, period, group.first_edition, group, wider, margin)
}

proof fn same_answer_from(
  answers: Answers,
  period: Period,
  from: Edition,
  group: Group,
  wider: Group,
  margin: Margin,
) {
  require wider.widens(group) and from <= group.edition()

  decreases group.edition() - from
  claim if answer_from(answers, period, from, group, margin) is some(count) {
    answer_from(answers, period, from, wider, margin) == count
  }

  if from < group.edition() {
    same_answer_from(answers, period, from + 1, group, wider, margin)
  }
}
