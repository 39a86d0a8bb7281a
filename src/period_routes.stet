// Opening and listing periods, and setting the lifetime limit. Analysts may list them, since that
// says nothing of subscribers.
import json { Json }
import server/http { Request, Response, SignedIn, Staff }
import server/jobs
import server/saved_state { Tx }
import server/verbs { Verbs }
import ./accuracy { Amount, Epsilon }
import ./periods { Period }
import ./state { State, database }

pub fn add_routes(edit router: http.Router<Text>) {
  router.read("GET /periods", list)
  router.write("POST /periods", open)
  router.write("PUT /limit", set_limit)
  router.background(() => jobs.when_due(database, state => state.cleanup_times(), run_cleanup))
}

data PeriodLine { period: Period, most_spent: Amount }
data PeriodList { current: Period, limit: Amount?, exposure: Epsilon, periods: List<PeriodLine> }
PeriodList is Json { writes_null = true }

fn list(_: SignedIn<Text>, request: Request) -> PeriodList {
  database.read(request, state => {
    current = state.periods.current
    var lines = List<PeriodLine>()
    for period in 1..=current {
      lines.push(PeriodLine { period, most_spent: state.most_spent_in(period) })
    }

    PeriodList { current, limit: state.periods.limit, exposure: state.exposure(), periods: lines }
  })
}

data NewPeriod is Json { period: Period }

fn open(officer: Staff<Text>, request: Request, new: NewPeriod) -> Response {
  database.write(request, officer, (state, _) => {
    http.json_of(if state.open_period(new.period) { 201 } else { 200 }, new)
  })
}

data NewLimit is Json { limit: Amount }

fn set_limit(officer: Staff<Text>, request: Request, new: NewLimit) -> Response {
  database.write(request, officer, (state, _) => {
    state.set_limit(new.limit)
    http.json_of(200, new)
  })
}

fn run_cleanup(edit state: State, edit tx: Tx, closed: Period) {
  tx.allow_when_full()
  state.run_cleanup(closed)
}
