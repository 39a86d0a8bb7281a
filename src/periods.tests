import ./fixtures { plans }

test "the store's rule notices a closed period that's changed, or dropped after it has spent" {
  (has_spent, is_dropped) = (each(false, true), each(false, true))
  var before = Periods(), budgets = Budgets()
  budgets.set(plans(["a"]), 1)
  if has_spent { budgets.charge(plans(["a"]), 1) }
  expect before.open(2, edit budgets)

  var after = copy before
  if is_dropped { after.closed.remove(1) } else { after.closed.put(1, budgets.snapshot()) }
  expect after.keeps_history(before, budgets) == (is_dropped and not has_spent)
  expect not after.is_unchanged(before)
}
