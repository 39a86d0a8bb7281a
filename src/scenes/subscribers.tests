// Loading, moving and removing subscribers.
import server/scenarios { Reply, TestClient, power_loss, start }
import ../main { with_server }
import ./helpers {
  add_subscribers, ask, conflict_of, everyone, expect_answer, north, open_period, region_and_plan,
  rows_besides_sessions, send_batch, set_budget, set_up, south, stored_tie_count,
}

with scenarios

test "a batch of subscribers is saved whole or not at all" {
  with_server(() => {
    officer = set_up()
    expect add_subscribers(officer, [("+441", "north")]).status() == 204
    expect officer.put("/categories", region_and_plan.replace("north", "east")).status() == 409
    expect ask(officer, north).status() == 200
    expect add_subscribers(officer, [("+442", "north"), ("+443", "west")]).text_at("field")
      == "subscribers[1].values.region"
    expect add_subscribers(officer, [("+442", "north"), ("+441", "south")]).text_at("error")
      == "subscriber_moved"

    expect officer.delete("/subscribers/+442").status() == 404
    expect officer.delete("/subscribers/+441").status() == 204
  })
}

test "a batch may list an id twice, but not in two combinations" {
  with_server(() => {
    officer = set_up()
    torn: List<(Text, Text)> = [("s1", "north"), ("s2", "north"), ("s1", "south")]
    expect conflict_of(add_subscribers(officer, torn)) == "subscriber_moved"
    expect add_subscribers(officer, [("s1", "north"), ("s1", "north")]).status() == 204
    expect conflict_of(add_subscribers(officer, torn)) == "subscriber_moved"
    expect officer.delete("/subscribers/s2").status() == 404
  })
}

// ## Subscribers who move or leave

test "subscribers move until their combination has spent in this period" {
  with_server(() => {
    officer = set_up()
    northerners: List<(Text, Text)> = List.filled_by(500, i => ("s{i}", "north"))
    southerners: List<(Text, Text)> = List.filled_by(500, i => ("s{i}", "south"))
    _ = add_subscribers(officer, northerners)
    expect ask(officer, north).status() == 200
    expect officer.delete("/subscribers/s1").status() == 204
    expect conflict_of(add_subscribers(officer, southerners)) == "subscriber_moved"

    _ = open_period(officer, 2)
    expect set_budget(officer, everyone, "1").status() == 200

    // What they're joining may have spent.
    expect ask(officer, south, 8).int_at("count") < 50
    expect add_subscribers(officer, southerners).status() == 204
    expect conflict_of(add_subscribers(officer, northerners)) == "subscriber_moved"
    expect_answer(ask(officer, south), near: 500, charged: 0.4)
    expect ask(officer, north).int_at("count") < 50
  })
}

test "a subscriber whose combination has spent can come back only there" {
  with_server(() => {
    officer = set_up()
    _ = add_subscribers(officer, [("s1", "north"), ("s2", "south")])
    expect ask(officer, north).status() == 200
    for id in ["s1", "s2"] { expect officer.delete("/subscribers/{id}").status() == 204 }
    expect officer.delete("/subscribers/s1").status() == 404

    power_loss()
    start([])
    moved = add_subscribers(officer, [("s3", "south"), ("s1", "south")])
    expect conflict_of(moved) == "subscriber_moved"
    expect officer.delete("/subscribers/s3").status() == 404

    // The south had spent nothing, so s2 was forgotten.
    expect add_subscribers(officer, [("s1", "north"), ("s2", "north")]).status() == 204
  })
}

test "whatever fails, a closed period's ties are removed, and the new period's stay" {
  set_time_limit(5m)

  with_server(() => {
    officer = set_up()
    _ = add_subscribers(officer, [("s1", "north"), ("s2", "north")])
    expect ask(officer, north).status() == 200
    expect officer.delete("/subscribers/s1").status() == 204
    expect stored_tie_count() == 1

    _ = simulate(() => open_period(officer, 2))
    _ = open_period(officer, 2)
    expect set_budget(officer, everyone, "1").status() == 200
    expect ask(officer, north).int_at("period") == 2
    expect officer.delete("/subscribers/s2").status() == 204

    scenarios.wait(2m)
    expect stored_tie_count() == 1
    expect conflict_of(add_subscribers(officer, [("s2", "south")])) == "subscriber_moved"
  })
}

// ## Which record is at fault

test "a full batch's refusal says which record moved" {
  with_server(() => {
    officer = set_up()
    expect add_subscribers(officer, [("s700", "south")]).status() == 204
    expect ask(officer, south).status() == 200
    refusal = add_subscribers(officer, List.filled_by(1_000, i => ("s{i}", "north")))
    expect conflict_of(refusal) == "subscriber_moved"
    expect refusal.text_at("field") == "subscribers[700].id"
  })
}

// `counted` is in the north, which has spent, and `removed` was. `free` is in the south.
type DrawnId = counted | removed | free | new

table Sent    | values: Text                                  | faulty_category: Text {
  north       | `{"region":"north","plan":"basic"}`           | ""
  south       | `{"plan":"basic","region":"south"}`           | ""
  south_plus  | `{"region":"south","plan":"plus"}`            | ""
  bad_plan    | `{"region":"south","plan":"gold"}`            | "plan"
  no_region   | `{"plan":"gold"}`                             | "region"
  unknown_age | `{"region":"nroth","plan":"basic","age":"9"}` | "age"
}

type DrawnBatch = List<(DrawnId, Sent)> where it.size <= 12

// The position of the first record that's at fault, with the status and field that it gets.
fn first_fault(batch: [(DrawnId, Sent)]) -> (Int, Int, Text)? {
  for at, (id, sent) in batch {
    if sent.faulty_category != "" { return (at, 400, "values.{sent.faulty_category}") }
    is_torn = batch[..at].any(earlier => earlier.0 == id and earlier.1 != sent)
    if is_torn or (id is :counted | :removed and sent != :north) { return (at, 409, "id") }
  }

  none
}

test "any refused batch names its first fault, and saves nothing" (batch: DrawnBatch) {
  set_time_limit(5m)

  with_server(() => {
    officer = set_up()
    _ = add_subscribers(officer, [("counted", "north"), ("removed", "north"), ("free", "south")])
    expect ask(officer, north).status() == 200
    expect officer.delete("/subscribers/removed").status() == 204

    // Each refusal drops the record that it names, as the officer would, until the rest is taken.
    var rest: List<(DrawnId, Sent)> = copy batch
    before = rows_besides_sessions()
    while first_fault(rest) is some((at, status, field)) {
      refusal = send_drawn(officer, rest)
      expect refusal.status() == status and refusal.text_at("field") == "subscribers[{at}].{field}"
      expect rows_besides_sessions() == before
      _ = rest.remove(at)
    }

    expect send_drawn(officer, rest).status() == 204
  })
}

fn send_drawn(officer: TestClient, batch: [(DrawnId, Sent)]) -> Reply {
  send_batch(officer, batch.map(((id, sent)) => "\{\"id\":\"{id.name}\",\"values\":{sent.values}}"))
}
