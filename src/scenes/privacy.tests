// Whether any reply but a count gives the subscribers away. Most of these compare two servers whose
// records differ.
import server/scenarios { anonymous, set_disk_fault }
import server/two_worlds
import ../main { with_server }
import ./helpers {
  add_analyst, add_subscribers, amounts, answer_of, ask, basic, everyone, expect_refusal,
  expect_repeat, north, set_budget, set_up, south,
}

with scenarios

test "an analyst who can't pay can't tell whether someone is a subscriber" {
  two_worlds.run(with_server, worlds => {
    officer = set_up()
    ann = add_analyst(officer, "ann")
    expect ask(officer, north, 12).status() == 200
    _ = set_budget(officer, north, "0.24")
    _ = worlds.secretly(
      owner: officer,
      outsiders: [ann, anonymous()],
      () => add_subscribers(officer, [("s1", "north")]),
    )

    for group in [north, basic, everyone] { expect ask(ann, group).status() == 409 }
    expect ann.delete("/subscribers/s1").status() == 403

    // The officer can tell, since the north has spent. This batch saves nothing in either world.
    _ = add_subscribers(officer, [("s1", "south"), ("s2", "nowhere")])
  })
}

test "after paid answers, refusals and budgets are the same whoever the subscribers are" {
  set_time_limit(5m)

  // A made-up question could be answered, so the scene has its own.
  two_worlds.run(with_server, except: ["POST /questions"], scene: worlds => {
    officer = set_up()
    ann = add_analyst(officer, "ann")
    _ = worlds.secretly(
      owner: officer,
      outsiders: [ann, anonymous()],
      () => add_subscribers(officer, [("s1", "north")]),
    )

    // Counts that cover the north are meant to differ, so Ann only gets one of the south.
    expect ask(officer, north).status() == 200
    expect ask(officer, basic).status() == 200
    expect answer_of(ask(ann, south, 12)).charged == 0.24
    expect amounts(ann, :spent) == [0.8, 0.4, 0.64, 0.24]

    // The best margin is one that someone has paid for, or else what's left would buy.
    for (group, best) in [(north, 7), (basic, 7), (south, 8), (everyone, 15)] {
      for margin in [1, best - 1] {
        expect_refusal(ask(ann, group, margin), "over_budget", best_margin: best)
      }
    }

    // This leaves north basic with nothing.
    expect ask(officer, north, 37).status() == 200
    expect set_budget(officer, north, "0.88").status() == 200
    expect_refusal(ask(ann, everyone, 50_000), "over_budget", best_margin: none)
    expect_refusal(ask(ann, north, 50_000), "over_budget", best_margin: 7)
    expect amounts(ann, :spent) == [0.88, 0.48, 0.64, 0.24]
    worlds.also_get(["/budgets?limit=1", "/budgets?from=1&limit=2"])
  })
}

// Subscribers help to fill a real disk, which this doesn't hide. See rule 4 in NOTES.md.
test "a full disk stops only new answers, and its replies say nothing more about subscribers" {
  two_worlds.run(with_server, except: ["POST /questions"], scene: worlds => {
    officer = set_up()
    ann = add_analyst(officer, "ann")
    _ = worlds.secretly(owner: officer, outsiders: [ann], () => add_subscribers(officer, [
      ("s1", "north"),
    ]))

    first = answer_of(ask(ann, south))
    refusal = ask(ann, everyone, 1)
    expect refusal.int_at("best_margin") == 5

    set_disk_fault(:full)
    for group in [north, north, everyone] {
      unsaved = ask(ann, group)
      expect unsaved.status() == 507 and not unsaved.contains("count")
    }

    expect ask(ann, everyone, 1).body == refusal.body
    expect_repeat(ask(ann, south), first)
    expect amounts(ann, :spent) == [0, 0, 0.4, 0.4]

    // The count that couldn't be saved wasn't kept as a free repeat.
    set_disk_fault(:ok)
    expect answer_of(ask(officer, north)).charged == 0.4
    expect amounts(ann, :spent) == [0.4; 4]
  })
}

// ## Failures

// Anyone can get a 5xx, without signing in, by naming a version of HTTP that doesn't exist.
const bad_version = "GET /healthz HTTP/2.5\r\nhost: localhost\r\n\r\n"

test "a stranger can't count the subscribers who join" {
  with_server(() => {
    officer = set_up()
    before = scenarios.write("before", bad_version, 2s)[0]
    for id in ["s1", "s2", "s3"] { _ = add_subscribers(officer, [(id, "north")]) }
    after = scenarios.write("after", bad_version, 2s)[0]

    expect after.status() == 505
    expect after.header("x-request-id") == before.header("x-request-id")
  })
}

test "no failure's reply shows that subscribers have joined or left" {
  set_time_limit(5m)

  fault: scenarios.DiskFault = each(:full, :error)
  two_worlds.run(with_server, except: ["POST /questions"], scene: worlds => {
    officer = set_up()
    ann = add_analyst(officer, "ann")
    expect ask(officer, north, 12).status() == 200
    _ = worlds.secretly(owner: officer, outsiders: [ann, anonymous()], () => {
      for id in ["s1", "s2"] { _ = add_subscribers(officer, [(id, "north")]) }
      officer.delete("/subscribers/s1")
    })

    for client in [ann, anonymous()] {
      expect client.with_header("transfer-encoding", "gzip, chunked").get("/budgets").status()
        == 501
    }

    set_disk_fault(fault)
    expect ask(ann, north).status() == if fault is :full { 507 } else { 503 }
    set_disk_fault(:ok)

    // The officer can tell, since the north has spent. This batch saves nothing in either world.
    _ = add_subscribers(officer, [("s2", "south"), ("s3", "nowhere")])
  })
}
