// Asking for a count.
import json { Json }
import server/http { Response, SignedIn }
import server/saved_state { Database }
import server/verbs { Verbs }
import ./accuracy { Epsilon, Margin }
import ./grids { Filter, Grid, Group, LeftOut }
import ./periods { Period }
import ./state { Outcome, State, database, saved_count }
import ./subscribers { Subscribers }

pub fn add_routes(edit router: http.Router<Text>) { router.write("POST /questions", ask) }

// `group` has no default, so that leaving it out can't charge everyone by accident.
data Question is Json { group: Filter, margin: Margin, period: Period? }

fn ask(caller: SignedIn<Text>, question: Question) -> Response {
  // On every path, the question is settled as it was sent, and only that shapes the reply.
  claim settle.calls.size == 1
  claim if fails { settle failed _ }
  claim if succeeds {
    last settle(_, asked) returned settled
      and asked == question
      and last respond(told, margin) returned response
      and told == settled
      and margin == question.margin
      and identical(result, response)
  }

  respond(settle(caller, question), question.margin)
}

data Settled { period: Period, is_closed: Bool, group: Group, outcome: Outcome, left_out: LeftOut }

// Saves the charge and the answer as one change. No other function may ask (see main.stet). The
// claims inside the change wouldn't cover another one on a new branch, so don't add one. If that
// saved no answer, its request would get 500 from `saved_count`.
fn settle(caller: SignedIn<Text>, question: Question) -> Settled {
  // The question gets just one change, and nothing outside it can refuse it or alter its outcome.
  claim Database.change.calls.size == 1
  claim if fails { Database.change failed _ }
  claim if succeeds {
    last Database<State>.change<Settled> returned saved and result == saved
  }

  // That change is its only way to reach the stored subscribers.
  claim never uses saved_state.Store except [Database.change]

  // A question is already safe to retry, so this isn't a `write`. That would save an idempotency
  // key, which would make a repeat need room, and let an analyst use room up for free.
  database.change(caller, (state, tx) => {
    // A count is drawn only if the state that's saved has both its charge and the count itself. The
    // store would discard the change after a failure or a rollback.
    claim Subscribers.noisy_count.calls.size <= 1
    claim every Subscribers.noisy_count(_, counted, price) returned count {
      state.budgets.is_charged((old state).budgets, counted, price)
        and state.answer_to(state.periods.current, counted, question.margin) == count
        and succeeds
        and result.outcome is :answered
    }

    claim if tx.saves_nothing() { (old tx).saves_nothing() }

    // Every well-formed question about a period that has opened is asked as it was sent.
    claim succeeds
      == ((old state).group_of(question.group) is not none
        and not (question.period is some(named) and named > (old state).periods.current))
    claim before State.ask(current, _, _, _) { identical(current, old state) }
    claim if succeeds {
      last State.ask(_, period, asked, margin) returned outcome
        and period == (question.period else (old state).periods.current)
        and asked == (old state).group_of(question.group)
        and margin == question.margin
        and result == Settled {
          period,
          is_closed: period < (old state).periods.current,
          group: asked,
          outcome,
          left_out: left_out_of(outcome, (old state).grid(), question.group),
        }
    }

    grid = state.grid()
    group = grid.select(question.group)
    period = state.periods.select(question.period)
    outcome = state.ask(period, group, question.margin)
    left_out = left_out_of(outcome, grid, question.group)
    Settled { period, is_closed: period < state.periods.current, group, outcome, left_out }
  })
}

// The values that the question's group covers, but its count doesn't.
fn left_out_of(outcome: Outcome, grid: Grid, filter: Filter) -> LeftOut {
  if outcome is :repeated(given_in) { grid.added_since(given_in, filter) } else { LeftOut() }
}

data Answer is Json {
  count: Int,
  margin: Margin,
  charged: Epsilon,
  period: Period,
  leaves_out: LeftOut?,
}

data Refusal { error: Text, message: Text, price: Epsilon, best_margin: Margin? }
Refusal is Json { writes_null = true }

data ClosedRefusal { error: Text, message: Text, best_margin: Margin? }
ClosedRefusal is Json { writes_null = true }

fn respond(settled: Settled, margin: Margin) -> Response {
  // What a client reads is the count that's saved for the question, with the amount that was
  // charged for it and the values that it leaves out, or else the refusal.
  claim result.status == if settled.outcome is :refused(_) { 409 } else { 200 }
  claim result.bytes() is some(body) and match settled.outcome {
    :refused(best) if settled.is_closed =>
      json.try_decode<ClosedRefusal>(body) is some(sent) and sent.best_margin == best
    :refused(best) => json.try_decode<Refusal>(body) is some(sent) and sent.best_margin == best
    else => last saved_count(period, group, asked) returned count
      and period == settled.period
      and group == settled.group
      and asked == margin
      and json.spells(body, Answer {
        count,
        margin,
        charged: if settled.outcome is :answered { accuracy.price(margin) } else { 0 },
        period,
        leaves_out: if settled.left_out.is_empty() { none } else { settled.left_out },
      })
  }

  if settled.is_closed and settled.outcome is :refused(best_margin) {
    message = "That period answers only repeats."
    return http.json(409, json.encode(ClosedRefusal {
      error: "period_closed",
      message,
      best_margin,
    }))
  }

  price = accuracy.price(margin)
  if settled.outcome is :refused(best_margin) {
    message = "That group can't afford this margin."
    return http.json(409, json.encode(Refusal {
      error: "over_budget",
      message,
      price,
      best_margin,
    }))
  }

  charged: Epsilon = if settled.outcome is :answered { price } else { 0 }
  count = saved_count(settled.period, settled.group, margin)
  leaves_out: LeftOut? = if settled.left_out.is_empty() { none } else { settled.left_out }
  http.json_of(200, Answer { count, margin, charged, period: settled.period, leaves_out })
}
