// Adding, moving and removing subscribers. No route reads them back.
import error
import json { Json }
import server/http { Request, Response, Staff }
import server/verbs { Verbs }
import ./grids { Combination, Grid, Labels }
import ./state { State, database }
import ./subscribers { SubscriberId }

pub fn add_routes(edit router: http.Router<Text>) {
  // Only the officer may call these, since their replies tell whether someone is a subscriber.
  claim before http.Router.adds(_, route, _) { route.entry is :staff }

  // This has room for a full batch with the longest names, if the client doesn't escape them.
  router.with(http.Options { max_body: 4 << 20 }, group => group.write("POST /subscribers", add))
  router.write("DELETE /subscribers/:id", remove)
}

data Record { id: SubscriberId, values: Labels }
type Records = List<Record> where it.size <= 1_000
data Batch is Json { subscribers: Records }

fn add(officer: Staff<Text>, request: Request, batch: Batch) -> Response {
  database.write(request, officer, (state, _) => {
    grid = state.grid()
    var listed = Map<Text, Combination>()
    for at, record in batch.subscribers {
      add_record(edit state, grid, edit listed, record) catch e {
        field = "subscribers[{at}].{error.field_of(e)}"
        fail error.with_field(e, field)
      }
    }

    http.empty(204)
  })
}

// A failure names its field within the record. `listed` has the batch's earlier records.
fn add_record(edit state: State, grid: Grid, edit listed: Map<Text, Combination>, record: Record) {
  combination = grid.combination_of(record.values)
  if listed.get_or_insert(record.id, combination) != combination {
    fail subscribers.moved("A batch can't list an id in two combinations.")
  }

  state.add_subscriber(record.id, combination)
}

fn remove(officer: Staff<Text>, request: Request, id: Str) -> Response {
  database.write(request, officer, (state, _) => {
    state.remove_subscriber(id)
    http.empty(204)
  })
}
