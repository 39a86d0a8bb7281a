// Asking for a count.
import json { Json }
import server/http { Request, Response, SignedIn }
import server/rules
import server/saved_state { Database }
import server/verbs { Verbs }
import ./accuracy { Epsilon, Margin }
import ./categories { Filter }
import ./state { Outcome, State, database }
import ./subscribers { Subscribers }

pub fn add_routes(edit router: http.Router<Text>) { router.write("POST /questions", ask) }

// `group` has no default, so that leaving it out can't charge everyone by accident.
data Question is Json { group: Filter, margin: Margin }

// The charge and the answer are one change, which is saved before the answer is sent. This is the
// only function that may ask (see main.stet). The claims inside the change are what tie a count to
// the saved data, and wouldn't cover a `database.write` on another branch, so don't add one.
fn ask(caller: SignedIn<Text>, request: Request, question: Question) -> Response {
  // The only reply is the one that the store returns once it has saved the change.
  claim if succeeds {
    last Database.write returned saved and identical(result, saved)
  }

  // Every question gets just one change, and nothing outside it can refuse the question.
  claim Database.write.calls.size == 1
  claim if fails { Database.write failed _ }

  // A question is already safe to retry. Saving its key would make a repeat need room, and let an
  // analyst use room up for free.
  asker = rules.caller(caller).ignore_idempotency_key()
  database.write(request, asker, (state, tx) => {
    // A count is drawn only if the state that's saved has both its charge and the count itself. The
    // store would discard the change after a failure, an error's status or a rollback.
    claim Subscribers.noisy_count.calls.size <= 1
    claim every Subscribers.noisy_count(_, counted, price) returned count {
      state.budgets.is_charged((old state).budgets, counted, price)
        and state.answer_to(counted, question.margin) == count
        and succeeds
        and result.status == 200
    }

    claim if tx.saves_nothing() { (old tx).saves_nothing() }

    // Every well-formed question is asked as it was sent, and only its outcome shapes the reply.
    claim succeeds == ((old state).group_of(question.group) is not none)
    claim before State.ask(current, _, _) { identical(current, old state) }
    claim if succeeds {
      last State.ask(_, asked, margin) returned outcome
        and asked == (old state).group_of(question.group)
        and margin == question.margin
        and identical(result, respond(outcome, margin))
    }

    group = categories.select(state.defined_categories(), question.group)
    respond(state.ask(group, question.margin), question.margin)
  })
}

data Answer is Json { count: Int, margin: Margin, charged: Epsilon }

data Refusal { error: Text, message: Text, price: Epsilon, best_margin: Margin? }
Refusal is Json { writes_null = true }

fn respond(outcome: Outcome, margin: Margin) -> Response {
  // What a client reads is the outcome, with the amount that was charged for it.
  claim result.status == if outcome is :refused(_) { 409 } else { 200 }
  claim result.bytes() is some(body) and match outcome {
    :answered(count) => json.spells(body, Answer { count, margin, charged: accuracy.price(margin) })
    :repeated(count) => json.spells(body, Answer { count, margin, charged: 0 })
    :refused(best) => json.try_decode<Refusal>(body) is some(sent) and sent.best_margin == best
  }

  price = accuracy.price(margin)
  match outcome {
    :answered(count) => http.json_of(200, Answer { count, margin, charged: price })
    :repeated(count) => http.json_of(200, Answer { count, margin, charged: 0 })
    :refused(best_margin) => {
      message = "That group can't afford this margin."
      http.json(409, json.encode(Refusal { error: "over_budget", message, price, best_margin }))
    }
  }
}
