expect price(1) == 2
expect price(7) == 0.4
expect price(10) == 0.285714286
expect price(widest_margin) == 0.00006

expect best_margin(0) is none
expect best_margin(0.000000001) is none
expect best_margin(100_000) == 1

test "each margin's price buys it, and the least bit less buys only the next" {
  for margin in 1..=widest_margin {
    expect best_margin(price(margin)) == margin
    expect best_margin(price(margin) - Epsilon.units(1)) == Margin.of(margin + 1)
  }
}

test "each margin's price keeps 95% of discrete Laplace noise within it" {
  for margin in 1..=widest_margin {
    decay = (-F64(price(margin).units) / 1e9).exp()
    chance_outside = 2.0 * decay.pow(F64(margin + 1)) / (1.0 + decay)
    expect 0.03 < chance_outside < 0.05
  }
}
