// The rule that ties spending to answers. A change either adds neither, or adds one answer to the
// current period and charges its price to exactly its group. A stored answer has only its group's
// digest, so a charge couldn't be shared out among several. Make a change for each.
//
// It's written twice, for the store to check and for the prover, which can't list a change's rows.
// Keep the two apart, so that one slip can't weaken both.
part of state

// ## As the store checks it

fn State.payments_match_answers(self, before: State) -> Bool {
  answered = @questions_answered_since(before)

  // Other rules say where the spending goes when a period closes.
  if @periods.current != before.periods.current { return answered.is_empty() }

  payments = @payments_since(before)
  match answered {
    [] => payments.is_empty()
    [(period, edition, group, margin)] => period == @periods.current
      and edition == @edition()
      and not payments.is_empty()
      and questions.digest_combinations(payments.map(payment => payment.payer).sorted()) == group
      and payments.all(payment => payment.amount == accuracy.price(margin))
    else => false
  }
}

data Payment { payer: Combination, amount: Epsilon }

fn State.payments_since(self, before: State) -> List<Payment> {
  var payments = List<Payment>()
  _ = @budgets.balances.all_changes(before.budgets.balances, (payer, was, now) => {
    amount = (now?.spent else 0) - (was?.spent else 0)
    if amount != 0 { payments.push(Payment { payer, amount }) }
    true
  })

  payments
}

fn State.questions_answered_since(self, before: State) -> List<QuestionKey> {
  var answered = List<QuestionKey>()
  _ = @answers.all_changes(before.answers, (question, was, _) => {
    if was is none { answered.push(question) }
    true
  })

  answered
}

// ## As it's proved of every route

spec fn State.pays_just_for_answers(self, before: State) -> Bool {
  @has_same_answers_and_spending(before) or any group: Group {
    any margin: Margin { @adds_paid_answer(before, group, margin) }
  }
}

spec fn State.has_same_answers_and_spending(self, before: State) -> Bool {
  identical(@answers, before.answers) and every period: Period {
    every combination: Combination {
      period > before.periods.current
        or @balance_in(period, combination).spent == before.balance_in(period, combination).spent
    }
  }
}

spec fn State.adds_paid_answer(self, before: State, group: Group, margin: Margin) -> Bool {
  period = @periods.current
  before.answer_to(period, group, margin) is none
    and @answer_to(period, group, margin) is not none
    and @answers.differs_only_at(before.answers, new_key(period, group, margin))
    and @budgets.is_charged(before.budgets, group, accuracy.price(margin))
}
