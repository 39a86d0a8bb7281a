// Opening periods, and asking about them.
import tasks
import server/scenarios { set_disk_fault }
import ../accuracy { Epsilon }
import ../main { with_server }
import ./helpers {
  add_subscribers, amounts, answer_of, ask, conflict_of, everyone, expect_answer, expect_refusal,
  expect_repeat, log_in, north, open_period, set_budget, set_up, south, wide_margin, wide_price,
}

with scenarios

test "a question may name a period that has opened, and its answer gives it" {
  with_server(() => {
    officer = set_up()
    for period in [-1, 0, 10_001] { expect ask(officer, north, period: period).status() == 400 }
    for period in [2, 10_000] {
      expect conflict_of(ask(officer, north, period: period)) == "wrong_period"
    }

    expect amounts(officer, :spent) == [0; 4]

    answer = answer_of(ask(officer, north))
    expect answer.charged == 0.4 and answer.period == 1
    expect_repeat(ask(officer, north, period: 1), answer)
  })
}

test "periods open one after another, once there are categories" {
  with_server(() => {
    officer = log_in("olga")
    for period in [1, 2, 3] {
      expect conflict_of(open_period(officer, period)) == "no_categories"
    }

    for period in [0, 10_001] { expect open_period(officer, period).status() == 400 }

    _ = set_up()
    expect open_period(officer, 1).status() == 200
    expect conflict_of(open_period(officer, 3)) == "wrong_period"
    expect conflict_of(officer.get("/budgets?period=2")) == "wrong_period"
    for period in [0, 10_001] {
      expect officer.get("/budgets?period={period}").status() == 400
    }

    expect amounts(officer, :budget) == [1; 4]

    for status in [201, 200] {
      opened = open_period(officer, 2)
      expect opened.status() == status and opened.body == `{"period":2}`
    }

    expect conflict_of(open_period(officer, 1)) == "wrong_period"
    expect amounts(officer, :budget) == [0; 4] and amounts(officer, :budget, period: 1) == [1; 4]
  })
}

test "a closed period answers only repeats, and a new one counts afresh" {
  with_server(() => {
    officer = set_up()
    first = answer_of(ask(officer, north))
    expect first.charged == 0.4
    _ = open_period(officer, 2)
    _ = add_subscribers(officer, List.filled_by(500, i => ("s{i}", "north")))
    expect_refusal(ask(officer, north), "over_budget", best_margin: none)

    expect set_budget(officer, everyone, "5").status() == 200
    expect_answer(ask(officer, north), near: 500, charged: 0.4)
    expect ask(officer, north, 1).status() == 200
    expect ask(officer, north, 1, period: 1).body
      == `{"error":"period_closed","message":"That period answers only repeats.","best_margin":7}`

    set_disk_fault(:full)
    expect ask(officer, south).status() == 507
    expect_repeat(ask(officer, north, period: 1), first)
    expect amounts(officer, :spent, period: 1) == [0.4, 0.4, 0, 0]
    expect amounts(officer, :spent) == [2.4, 2.4, 0, 0]
  })
}

test "whatever fails, questions that race with a new period are each charged in one period" {
  set_time_limit(5m)

  with_server(() => {
    officer = set_up()
    groups = [north, south]
    replies = simulate(() => tasks.map_index(4, i => {
      if i < 2 { ask(officer, groups[i], wide_margin) } else { open_period(officer, 2) }
    }))

    created = replies.count(reply => reply.end is :status(201))
    retry = open_period(officer, 2).status()
    expect (created, retry) is (0, 200) | (0, 201) | (1, 200)
    expect amounts(officer, :budget) == [0; 4] and amounts(officer, :budget, period: 1) == [1; 4]

    for i, group in groups {
      repeat = ask(officer, group, wide_margin, period: 1)
      if replies[i].end is :status(200) {
        first = answer_of(replies[i])
        expect first.charged == wide_price
        expect_repeat(repeat, first)
      }

      charged: Epsilon = if repeat.status() == 200 { wide_price } else { 0 }
      expect amounts(officer, :spent, period: 1)[2 * i] == charged
    }
  })
}
