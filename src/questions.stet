// The answers that have been given, and the decision whether to give another. Nothing here can see
// the subscribers.
import codec
import sha256
import server/store
import ./accuracy { Amount, Margin }
import ./budgets { Budgets }
import ./categories { Combination, Group }
import ./periods { Period, first_period }

// Stands for a group in a key, which its list of combinations would be too long for.
pub type Digest = Text

// The count that was given for each question, which is a period, a group and a margin.
pub type Answers = store.Table<QuestionKey, Int>

pub type QuestionKey = (Period, Digest, Margin)

// Upgrades a key that was saved before there were periods.
pub fn in_first_period(key: (Digest, Margin)) -> QuestionKey? { (first_period, key.0, key.1) }

pub fn digest(group: Group) -> Digest {
  claim never panics
  claim terminates

  digest_combinations(group.combinations)
}

// Digests are saved, so changing this would make every earlier question look new.
pub fn digest_combinations(combinations: [Combination]) -> Digest {
  var bytes = List<u8>()
  for combination in combinations { bytes.put_be32(u32(combination)) }
  codec.hex(sha256.sha256(bytes))
}

pub type Decision = repeat | charge | refuse(best_margin: Margin?)

// The budgets are the current period's. No other period has anything to spend.
pub fn decide(
  budgets: Budgets,
  answers: Answers,
  current: Period,
  period: Period,
  group: Group,
  margin: Margin,
) -> Decision {
  if answers.has((period, digest(group), margin)) { return :repeat }
  available: Amount = if period == current { budgets.available(group) } else { 0 }
  if accuracy.price(margin) <= available { return :charge }

  // An earlier answer is free, so it's affordable even when nothing is left.
  answered = sharpest_answered(answers, period, digest(group))
  :refuse(sharper(accuracy.best_margin(available), answered))
}

fn sharper(a: Margin?, b: Margin?) -> Margin? {
  if a is some(first) and b is some(second) { min(first, second) } else { a else b }
}

fn sharpest_answered(answers: Answers, period: Period, group: Digest) -> Margin? {
  claim if result is some(sharpest) { answers.row((period, group, sharpest)) is not none }
  claim every margin: Margin {
    if answers.row((period, group, margin)) is not none {
      result is some(sharpest) and sharpest <= margin
    }
  }

  answers.all().under((period, group)).limit(1).keys().first()?.2
}

// ## Terms for claims

pub spec fn is_affordable(
  budgets: Budgets,
  answers: Answers,
  current: Period,
  period: Period,
  group: Group,
  margin: Margin,
) -> Bool {
  answers.row((period, digest(group), margin)) is not none
    or (period == current and budgets.can_pay(group, accuracy.price(margin)))
}
