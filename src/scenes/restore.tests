// Restoring a backup. test/restore.sh runs README.md's commands, and this follows its words, after
// any history.
import server/scenarios { TestClient, kill, start }
import ../accuracy { Epsilon }
import ../main { with_server }
import ./helpers {
  add_analyst, add_subscribers, answer_of, ask, conflict_of, everyone, exposure_of, log_in,
  open_period, set_budget, set_limit, set_up, start_with_officer,
}

with scenarios

type SmallMargin = Int where 1 <= it <= 8
type SmallBudget = Int where 1 <= it <= 3

type LostStep =
  | ask(SmallMargin)
  | set_budget(SmallBudget)
  | open_period
  | lower_limit
  | replace_officer

type LostSteps = List<LostStep> where it.size <= 6

// What really happened, which a restore doesn't undo. Every question covers every combination.
type History {
  officers: List<TestClient>,
  limit: Int = 6,
  period: Int = 1,
  charged: Epsilon = 0,
  // The largest budget of each period that has been open since the backup.
  budgets: Map<Int, Int> = Map(),
}

fn History.officer(self) -> TestClient { @officers.last() else panic("there's always an officer") }

fn History.replace_officer(edit self) {
  start_with_officer("officer{@officers.size}")
  @officers.push(log_in("officer{@officers.size}"))
}

fn History.take_step(edit self, step: LostStep) {
  match step {
    :ask(margin) => {
      reply = ask(@officer(), everyone, margin)
      if reply.status() == 200 { @charged += answer_of(reply).charged }
    }
    :set_budget(budget) => if set_budget(@officer(), everyone, "{budget}").status() == 200 {
      @budgets[@period] = max(@budgets.get(@period) else 0, budget)
    }
    :open_period => {
      @period += 1
      expect open_period(@officer(), @period).status() == 201
    }
    :lower_limit => if set_limit(@officer(), "{@limit - 1}").status() == 200 { @limit -= 1 }
    :replace_officer => @replace_officer()
  }
}

test "after README.md's steps, a restore revives nobody, and the limit still bounds what's spent" (
  steps: LostSteps,
) {
  set_time_limit(5m)

  with_server(() => {
    olga = set_up()
    ann = add_analyst(olga, "ann")
    expect add_subscribers(olga, [("s1", "north")]).status() == 204
    expect set_limit(olga, "6").status() == 200
    var history = History { officers: [copy olga], budgets: Map.of_pairs([(1, 1)]) }
    history.take_step(:ask(7))
    kill()
    backup = scenarios.main_host().edit_disk(disk => disk.files)

    start([])
    removals = ["/analysts/ann", "/subscribers/s1"]
    for path in removals { expect olga.delete(path).status() == 204 }
    for step in steps { history.take_step(step) }
    kill()
    scenarios.main_host().edit_disk(disk => { disk.files = backup })

    history.replace_officer()
    officer = history.officer()
    for path in removals { expect officer.delete(path).status() == 204 }
    for period in 2..=history.period + 1 { expect open_period(officer, period).status() == 201 }
    limit = max(Epsilon(history.limit - history.budgets.values().sum()), exposure_of(officer))
    expect set_limit(officer, "{limit}").status() == 200

    for client in history.officers[..history.officers.size - 1] + [copy ann] {
      expect client.get("/periods").status() == 401
    }

    // No period that analysts have seen sells anything again, and the new one can't overspend.
    for period in 1..=history.period {
      expect conflict_of(ask(officer, everyone, 50_000, period)) == "period_closed"
    }

    room = Epsilon(history.limit) - history.charged
    expect conflict_of(set_budget(officer, everyone, "{room + 0.000000001}")) == "over_limit"
  })
}
