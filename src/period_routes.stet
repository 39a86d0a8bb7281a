// Opening periods.
import json { Json }
import server/http { Request, Response, Staff }
import server/jobs
import server/saved_state { Tx }
import server/verbs { Verbs }
import ./periods { Period }
import ./state { State, database }

pub fn add_routes(edit router: http.Router<Text>) {
  router.write("POST /periods", open)
  router.background(() => jobs.when_due(database, state => state.cleanup_times(), forget_ties))
}

data NewPeriod is Json { period: Period }

fn open(officer: Staff<Text>, request: Request, new: NewPeriod) -> Response {
  database.write(request, officer, (state, _) => {
    http.json_of(if state.open_period(new.period) { 201 } else { 200 }, new)
  })
}

fn forget_ties(edit state: State, edit tx: Tx, closed: Period) {
  tx.allow_when_full()
  state.forget_ties(closed)
}
