// Asking for a count.
import json { Json }
import server/http { Request, Response, SignedIn }
import server/verbs { Verbs }
import ./accuracy { Epsilon, Margin }
import ./categories { Filter }
import ./state { Outcome, database }

pub fn add_routes(edit router: http.Router<Text>) { router.write("POST /questions", ask) }

// `group` has no default, so that leaving it out can't charge everyone by accident.
data Question is Json { group: Filter, margin: Margin }

// The charge and the answer are one change, which is saved before the answer is sent.
fn ask(caller: SignedIn<Text>, request: Request, question: Question) -> Response {
  database.write(request, caller, (state, _) => {
    group = categories.select(state.defined_categories(), question.group)
    respond(state.ask(group, question.margin), question.margin)
  })
}

data Answer is Json { count: Int, margin: Margin, charged: Epsilon }

data Refusal { error: Text, message: Text, price: Epsilon, best_margin: Margin? }
Refusal is Json { writes_null = true }

fn respond(outcome: Outcome, margin: Margin) -> Response {
  price = accuracy.price(margin)
  match outcome {
    :answered(count) => http.json_of(200, Answer { count, margin, charged: price })
    :repeated(count) => http.json_of(200, Answer { count, margin, charged: 0 })
    :refused(best_margin) => {
      message = "That group can't afford this margin."
      http.json(409, json.encode(Refusal { error: "over_budget", message, price, best_margin }))
    }
  }
}
