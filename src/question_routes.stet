// Asking for a count. A question goes from route to reply like this:
// 1. `settle` begins a change to the store, and finds the question's group and period.
// 2. `State.ask` gets its Outcome from `questions.decide`. If that's a new answer, it charges the
//    group, and draws and stores a count.
// 3. Once the change is saved, `respond` turns the Outcome into a reply, with the saved count.
import json { Json }
import server/http { Response, SignedIn }
import server/saved_state { Database }
import server/verbs { Verbs }
import ./accuracy { Epsilon, Margin }
import ./grids { Filter, Group, LeavesOut }
import ./periods { Period }
import ./questions { Outcome, Reason }
import ./state { State, database, saved_count }
import ./subscribers { Subscribers }

pub fn add_routes(edit router: http.Router<Text>) { router.write("POST /questions", ask) }

// `group` has no default, so that leaving it out can't charge everyone by accident.
data Question is Json { group: Filter, margin: Margin, period: Period? }

fn ask(caller: SignedIn<Text>, question: Question) -> Response {
  // On every path, the question is settled as it was sent, and only that shapes the reply.
  claim settle.calls.size == 1
  claim if fails { settle failed _ }
  claim if succeeds {
    last settle(_, asked) returned settled
      and asked == question
      and last respond(told, margin) returned response
      and told == settled
      and margin == question.margin
      and identical(result, response)
  }

  respond(settle(caller, question), question.margin)
}

// An outcome that has been saved, with the rest of what its reply needs.
data Settled { period: Period, group: Group, outcome: Outcome, leaves_out: LeavesOut }

// Saves the charge and the answer as one change. No other function may ask (see main.stet). The
// claims inside the change wouldn't cover another one on a new branch, so don't add one. If that
// saved no answer, its request would get 500 from `saved_count`.
fn settle(caller: SignedIn<Text>, question: Question) -> Settled {
  // The question gets just one change, and nothing outside it can refuse it or alter its outcome.
  claim Database.change.calls.size == 1
  claim if fails { Database.change failed _ }
  claim if succeeds {
    last Database<State>.change<Settled> returned saved and result == saved
  }

  // That change is its only way to reach the stored subscribers.
  claim never uses saved_state.Store except [Database.change]

  // A question is already safe to retry, so this isn't a `write`. That would save an idempotency
  // key, which would make a repeat need room, and let an analyst use room up for free.
  database.change(caller, (state, tx) => {
    // A count is drawn only if the state that's saved has both its charge and the count itself. The
    // store would discard the change after a failure or a rollback.
    claim Subscribers.noisy_count.calls.size <= 1
    claim every Subscribers.noisy_count(_, counted, price) returned count {
      state.budgets.is_charged((old state).budgets, counted, price)
        and state.answer_to(state.periods.current, counted, question.margin) == count
        and succeeds
        and result.outcome is :answered
    }

    claim if tx.saves_nothing() { (old tx).saves_nothing() }

    // Every well-formed question about a period that has opened is asked as it was sent.
    claim succeeds
      == ((old state).group_of(question.group) is not none
        and not (question.period is some(named) and named > (old state).periods.current))
    claim before State.ask(current, _, _, _) { identical(current, old state) }
    claim if succeeds {
      last State.ask(_, period, asked, margin) returned outcome
        and period == (question.period else (old state).periods.current)
        and asked == (old state).group_of(question.group)
        and margin == question.margin
        and result == Settled {
          period,
          group: asked,
          outcome,
          leaves_out: if outcome is :repeated(given_in) {
            (old state).grid().leaves_out(given_in, question.group)
          } else {
            LeavesOut()
          },
        }
    }

    grid = state.grid()
    group = grid.select(question.group)
    period = state.periods.select(question.period)
    outcome = state.ask(period, group, question.margin)
    leaves_out = if outcome is :repeated(given_in) {
      grid.leaves_out(given_in, question.group)
    } else {
      LeavesOut()
    }

    Settled { period, group, outcome, leaves_out }
  })
}

data Answer is Json {
  count: Int,
  margin: Margin,
  charged: Epsilon,
  period: Period,
  leaves_out: LeavesOut?,
}

// A closed period sells nothing, so its refusal has no `price`, not even a null one.
data Refusal { error: Reason, message: Text, price: Epsilon??, best_margin: Margin? }
Refusal is Json { writes_null = true }

fn respond(settled: Settled, margin: Margin) -> Response {
  // What a client reads is the count that's saved for the question, with the amount that was
  // charged for it and the values that it leaves out, or else the refusal.
  claim result.status == if settled.outcome is :refused(_, _) { 409 } else { 200 }
  claim result.bytes() is some(body) and match settled.outcome {
    :refused(reason, best) => json.try_decode<Refusal>(body) is some(sent)
      and sent.error == reason
      and sent.best_margin == best
    else => last saved_count(period, group, asked) returned count
      and period == settled.period
      and group == settled.group
      and asked == margin
      and json.spells(body, Answer {
        count,
        margin,
        charged: if settled.outcome is :answered { accuracy.price(margin) } else { 0 },
        period,
        leaves_out: if settled.leaves_out.is_empty() { none } else { settled.leaves_out },
      })
  }

  if settled.outcome is :refused(reason, best_margin) {
    price: Epsilon?? = if reason is :over_budget { some(accuracy.price(margin)) } else { none }
    refusal = Refusal { error: reason, message: reason.message, price, best_margin }
    return http.json(409, json.encode(refusal))
  }

  charged: Epsilon = if settled.outcome is :answered { accuracy.price(margin) } else { 0 }
  count = saved_count(settled.period, settled.group, margin)
  leaves_out: LeavesOut? = if settled.leaves_out.is_empty() { none } else { settled.leaves_out }
  http.json_of(200, Answer { count, margin, charged, period: settled.period, leaves_out })
}
