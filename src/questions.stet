// The answers that have been given, and the decision whether to give another. Nothing here can see
// the subscribers.
import codec
import sha256
import server/store
import ./accuracy { Margin }
import ./budgets { Budgets }
import ./categories { Combination, Group }

// Stands for a group in a key, which its list of combinations would be too long for.
pub type Digest = Text

// The count that was given for each question, which is a group and a margin.
pub type Answers = store.Table<(Digest, Margin), Int>

pub fn digest(group: Group) -> Digest {
  claim never panics
  claim terminates

  digest_combinations(group.combinations)
}

// Digests are saved, so changing this would make every earlier question look new.
pub fn digest_combinations(combinations: [Combination]) -> Digest {
  var bytes = List<u8>()
  for combination in combinations { bytes.put_be32(u32(combination)) }
  codec.hex(sha256.sha256(bytes))
}

pub type Decision = repeat | charge | refuse(best_margin: Margin?)

pub fn decide(budgets: Budgets, answers: Answers, group: Group, margin: Margin) -> Decision {
  if answers.has((digest(group), margin)) { return :repeat }
  available = budgets.available(group)
  if accuracy.price(margin) <= available { return :charge }

  // An earlier answer is free, so it's affordable even when nothing is left.
  :refuse(sharper(accuracy.best_margin(available), sharpest_answered(answers, digest(group))))
}

fn sharper(a: Margin?, b: Margin?) -> Margin? {
  if a is some(first) and b is some(second) { min(first, second) } else { a else b }
}

fn sharpest_answered(answers: Answers, group: Digest) -> Margin? {
  claim if result is some(sharpest) { answers.row((group, sharpest)) is not none }
  claim every margin: Margin {
    if answers.row((group, margin)) is not none { result is some(sharpest) and sharpest <= margin }
  }

  answers.all().under(group).limit(1).keys().first()?.1
}

// ## Terms for claims

pub spec fn is_affordable(
  budgets: Budgets,
  answers: Answers,
  group: Group,
  margin: Margin,
) -> Bool {
  answers.row((digest(group), margin)) is not none or budgets.can_pay(group, accuracy.price(margin))
}
