// Answers, refusals and repeats within one period.
import tasks
import server/scenarios { power_loss, set_disk_fault, start }
import ../main { with_server }
import ./helpers {
  add_analyst, add_subscribers, amounts, answer_of, ask, basic, everyone, expect_answer,
  expect_refusal, expect_repeat, north, set_budget, set_up, south, wide_margin, wide_price,
}

with scenarios

test "an answer is near the true count, and charges only the group" {
  with_server(() => {
    officer = set_up()
    _ = add_subscribers(
      officer,
      List.filled_by(500, i => ("s{i}", if i < 300 { "north" } else { "south" })),
    )
    ann = add_analyst(officer, "ann")
    expect_answer(ask(ann, north), near: 300, charged: 0.4)
    expect amounts(ann, :spent) == [0.4, 0.4, 0, 0]
    expect_answer(ask(ann, basic), near: 500, charged: 0.4)
    expect amounts(ann, :spent) == [0.8, 0.4, 0.4, 0]
    expect ann.get("/budgets").json_at("budgets.0")
      == `{"values":{"region":"north","plan":"basic"},"budget":1.000000000,"spent":0.800000000,"remaining":0.200000000}`
  })
}

test "a refusal is free, and names the best margin that's then answered" {
  with_server(() => {
    officer = set_up()
    expect ask(officer, north, 1).body
      == `{"error":"over_budget","message":"That group can't afford this margin.","price":2.000000000,"best_margin":3}`
    expect ask(officer, north, 2).status() == 409
    for margin in [-1, 0, 50_001] { expect ask(officer, north, margin).status() == 400 }
    expect ask(officer, `{"regoin":["north"]}`).text_at("field") == "group.regoin"
    expect amounts(officer, :spent) == [0, 0, 0, 0]
    expect ask(officer, north, 3).status() == 200

    _ = set_budget(officer, south, "0")
    expect_refusal(ask(officer, everyone), "over_budget", best_margin: none)
  })
}

test "a repeat is identical and free, whoever asks, in any words, whatever has happened since" {
  with_server(() => {
    officer = set_up()
    first = answer_of(ask(add_analyst(officer, "ann"), north, 5_000))
    spent = amounts(officer, :spent)

    _ = add_subscribers(officer, [("s1", "north")])
    expect set_budget(officer, everyone, "{spent[0]}").status() == 200
    power_loss()
    start([])
    set_disk_fault(:full)
    expect ask(officer, south, 5_000).status() == 507

    expect_repeat(ask(officer, `{"plan":["plus","basic"],"region":["north"]}`, 5_000), first)
    expect amounts(officer, :spent) == spent
  })
}

test "a repeat with an idempotency key is free too, and needs no room" {
  with_server(() => {
    ann = add_analyst(set_up(), "ann")
    first = answer_of(ask(ann.with_header("idempotency-key", "first"), north))

    set_disk_fault(:full)
    expect ask(ann, south).status() == 507
    for key in ["second", "first"] {
      expect_repeat(ask(ann.with_header("idempotency-key", key), north), first)
    }
  })
}

test "analysts who ask at once can't overspend" {
  with_server(() => {
    officer = set_up()
    analysts = ["ann", "bo", "cy"].map(name => add_analyst(officer, name))
    groups = [north, basic, everyone]
    statuses =
      simulate(only: [], () => tasks.map_index(3, i => ask(analysts[i], groups[i]).status()))
    expect statuses.sorted() == [200, 200, 409]
    expect amounts(officer, :spent)[0] == 0.8
  })
}

test "whatever fails, a question that's asked twice at once has one answer and one charge" {
  with_server(() => {
    officer = set_up()
    groups = [north, north, south]
    replies = simulate(() => tasks.map_index(3, i => ask(officer, groups[i], wide_margin)))

    for i, reply in replies {
      again = ask(officer, groups[i], wide_margin)
      expect again.status() == 200
      if reply.end is :status(200) { expect_repeat(again, answer_of(reply)) }
    }

    expect amounts(officer, :spent) == [wide_price; 4]
  })
}
