import ./fixtures { plans }

// Averages the noise away, as the budgets keep an analyst from doing.
fn mean_count(subscribers: Subscribers, group: Group) -> F64 {
  counts = List.filled_by(1_000, _ => subscribers.noisy_count(group, 1))
  expect counts.min() != counts.max()
  (F64(counts.sum()) / 1_000.0).round()
}

test "a count is centered on the group's size, with each subscriber counted once" {
  var subscribers = Subscribers()
  subscribers.add("s1", 0)
  subscribers.add("s1", 0)
  subscribers.add("s2", 0)
  subscribers.add("s3", 1)
  subscribers.add("s4", 2)
  subscribers.remove("s4")
  expect mean_count(subscribers, plans(["a"])) == 2.0
  expect mean_count(subscribers, plans(["a", "b"])) == 3.0
  expect mean_count(subscribers, plans(["c"])) == 0.0
}

test "about one count in twenty is outside the margin that was paid for" {
  var subscribers = Subscribers()
  subscribers.add("s1", 0)
  margin = accuracy.Margin(each(5, 500))
  counts =
    List.filled_by(10_000, _ => subscribers.noisy_count(plans(["a"]), accuracy.price(margin)))
  expect 380 < counts.count(count => (count - 1).abs() > margin) < 600
}
