import ./fixtures { plans }

// Averages the noise away, as the budgets keep an analyst from doing.
fn mean_count(subscribers: Subscribers, group: Group) -> F64 {
  counts = List.filled_by(1_000, _ => subscribers.noisy_count(group, 1))
  expect counts.min() != counts.max()
  (F64(counts.sum()) / 1_000.0).round()
}

test "a count is centered on the group's size, with each subscriber counted once" {
  var subscribers = Subscribers()
  subscribers.add("s1", 0, 1, Budgets())
  subscribers.add("s1", 0, 1, Budgets())
  subscribers.add("s2", 0, 1, Budgets())
  subscribers.add("s3", 1, 1, Budgets())
  subscribers.add("s4", 2, 1, Budgets())
  subscribers.remove("s4", 1, Budgets())
  expect mean_count(subscribers, plans(["a"])) == 2.0
  expect mean_count(subscribers, plans(["a", "b"])) == 3.0
  expect mean_count(subscribers, plans(["c"])) == 0.0
}

test "a removed subscriber whose id is kept is in no count, until they come back" {
  var subscribers = Subscribers(), budgets = Budgets()
  budgets.set(plans(["a"]), 1)
  budgets.charge(plans(["a"]), 1)
  subscribers.add("s1", 0, 1, budgets)
  subscribers.remove("s1", 1, budgets)
  expect mean_count(subscribers, plans(["a", "b", "c"])) == 0.0
  subscribers.add("s1", 0, 1, budgets)
  expect mean_count(subscribers, plans(["a", "b", "c"])) == 1.0
}

test "about one count in twenty is outside the margin that was paid for" {
  var subscribers = Subscribers()
  subscribers.add("s1", 0, 1, Budgets())
  margin = accuracy.Margin(each(5, 500))
  counts =
    List.filled_by(10_000, _ => subscribers.noisy_count(plans(["a"]), accuracy.price(margin)))
  expect 380 < counts.count(count => (count - 1).abs() > margin) < 600
}

test "the store's rule notices an id that's freed or moved, whether or not it had left" {
  (has_left, has_spent) = (each(false, true), each(false, true))
  var before = Subscribers(), budgets = Budgets()
  budgets.set(plans(["a"]), 1)
  if has_spent { budgets.charge(plans(["a"]), 1) }
  if has_left { before.ties.put((1, "s1"), 0) } else { before.records.put("s1", 0) }

  var after = copy before
  match each(0..3) {
    0 => after.records.put("s1", 1)
    1 => {
      after.records.remove("s1")
      after.ties.put((1, "s1"), 1)
    }
    else => {
      after.records.remove("s1")
      after.ties.remove((1, "s1"))
    }
  }

  expect after.keeps_ties(before, 1, budgets) == not has_spent
  expect not after.differs_only_by_cleanup(before, 1)
}

test "a closed period's ties are removed a few at a time, until none is left" {
  tie_count = each(0, ties_per_cleanup, 2 * ties_per_cleanup + 1)
  var subscribers = Subscribers()
  for i in 0..tie_count { subscribers.ties.put((1, "s{i}"), 0) }
  subscribers.ties.put((2, "s0"), 1)
  subscribers.schedule_cleanup(1)

  for _ in 0..=tie_count / ties_per_cleanup {
    due = subscribers.cleanups.get(1) else panic("the cleanup ended early")
    subscribers.run_cleanup(1)
    expect subscribers.cleanups.get(1) != due  // Otherwise the job's change wouldn't be saved.
  }

  expect subscribers.cleanups.size() == 0
  expect subscribers.ties.size() == 1 and subscribers.home_of("s0", 2) == 1
}
