// Opening periods.
import json { Json }
import server/http { Request, Response, Staff }
import server/verbs { Verbs }
import ./periods { Period }
import ./state { database }

pub fn add_routes(edit router: http.Router<Text>) { router.write("POST /periods", open) }

data NewPeriod is Json { period: Period }

fn open(officer: Staff<Text>, request: Request, new: NewPeriod) -> Response {
  database.write(request, officer, (state, _) => {
    http.json_of(if state.open_period(new.period) { 201 } else { 200 }, new)
  })
}
