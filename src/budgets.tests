import ./fixtures { plans }

test "a group can pay only what its poorest combination can" {
  var budgets = Budgets()
  budgets.set(plans(["a", "b"]), 1)
  budgets.charge(plans(["a"]), 0.4)
  expect budgets.available(plans(["b"])) == 1
  expect budgets.available(plans(["a", "b"])) == 0.6
  expect budgets.available(plans(["b", "c"])) == 0
}

test "a budget can be lowered to what's spent, and no further" {
  var budgets = Budgets()
  budgets.set(plans(["a", "b"]), 1)
  budgets.charge(plans(["b"]), 0.4)
  expect budgets.set(plans(["a", "b"]), 0.399999999) fails error.Error { status: 409, .. }
  expect budgets.available(plans(["a"])) == 1

  budgets.set(plans(["a", "b"]), 0.4)
  expect budgets.available(plans(["a"])) == 0.4
  expect budgets.available(plans(["b"])) == 0
}
