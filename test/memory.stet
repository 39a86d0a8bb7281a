// Runs the built server under small memory limits, which a scene doesn't have.
import codec
import exec
import io
import json
import web
import ./support/built { log_in, officer_settings, start, stop }
import ./support/requests { Batch, Category, Record, define_categories }

fn main() {
  try_limits_around_the_minimum()
  fill_the_smallest_server()
}

fn memory(limit: Literal) -> List<exec.EnvVar> {
  [exec.EnvVar { name: "STET_MEMORY", value: "{limit}" }]
}

// 128M is 134,217,728 bytes, and 0 is no limit.
fn try_limits_around_the_minimum() {
  io.make_folders("data")
  too_small: List<Literal> = ["16M", "64m", "112MB", "127M", "128000000", "131071K", "134217727"]
  for limit in too_small { expect_refusal(memory(limit) + officer_settings()) }

  enough: List<Literal> = ["134217728", "131072K", "129M", "1G", "0"]
  for limit in enough {
    server = start(memory(limit) + officer_settings())
    _ = log_in()
    stop(server)
  }
}

fn fill_the_smallest_server() {
  var server = start(memory("128M") + officer_settings())
  olga = log_in()
  fill(olga)
  _ = log_in()
  stop(server)

  expect_refusal(memory("100M") + officer_settings("omar"))

  server = start(memory("128M"))
  _ = olga.get("/periods")
  stop(server)

  server = start(memory("128M") + officer_settings("omar"))
  _ = log_in("omar")
  stop(server)
}

// Loads random ids of 40 characters until a batch is refused.
fn fill(officer: web.Client) {
  define_categories(officer, [Category { name: "region", values: ["north"] }])
  for loaded in 0..5_000 {
    subscribers = List.filled_by(1_000, _ => Record {
      id: codec.hex(Random.bytes(20)),
      values: Map.of_pairs([("region", "north")]),
    })

    call = web.Request { method: "POST", body: :json(json.encode(Batch { subscribers })) }
    match officer.send("/subscribers", call).status() {
      some(204) => {}
      some(503 | 507) if loaded >= 1_000 => return
      else => panic("a batch failed before the server was full")
    }
  }

  panic("the server never filled up")
}

fn expect_refusal(take variables: List<exec.EnvVar>) {
  before = saved_files()
  options = exec.Start { overrides: exec.any_environment(), settings: variables }
  ended = exec.run(built.program(), options, timeout: 20s) catch _ {
    panic("the server started with too little memory")
  }

  if ended.status is not :exited(2) { panic("the start didn't fail as for a bad setting") }
  if not ended.error.contains("128M") { panic("the failure doesn't give the minimum") }
  if saved_files() != before { panic("a start that was refused changed the data") }
}

fn saved_files() -> List<(Text, List<u8>)> {
  io.list_names("data").map(name => (name, io.read("data/{name}")))
}
