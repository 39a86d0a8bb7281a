import ./accuracy { Margin }

const draws = 40_000

// Whether `count` of the draws is within five standard deviations of what `chance` predicts.
fn is_plausible(count: Int, chance: F64) -> Bool {
  expected = F64(draws) * chance
  (F64(count) - expected).abs() <= 5.0 * (expected * (1.0 - chance)).sqrt()
}

test "noise follows the discrete Laplace distribution, on both sides and past the margin" {
  margin = Margin(each(1, 2, 10, 300, accuracy.widest_margin))
  epsilon = accuracy.price(margin)
  decay = (-F64(epsilon.units) / 1e9).exp()
  samples = List.filled_by(draws, _ => draw(epsilon))

  for distance in [1, margin / 10 + 1, margin / 3 + 1, margin + 1, 2 * margin + 1] {
    tail = decay.pow(F64(distance)) / (1.0 + decay)
    expect is_plausible(samples.count(noise => noise >= distance), tail)
    expect is_plausible(samples.count(noise => noise <= -distance), tail)
  }
}

// If the noise skipped or favored some values, an answer could rule a true count out.
test "no value of the noise is much likelier than its neighbors" {
  margin = Margin(each(1_000, 10_000, accuracy.widest_margin))
  epsilon = accuracy.price(margin)
  decay = (-F64(epsilon.units) / 1e9).exp()
  seen = Set.of(List.filled_by(draws, _ => draw(epsilon)))

  // Uneven noise would repeat itself, and so take fewer different values.
  var expected = 0.0
  for noise in -10 * margin..=10 * margin {
    chance = decay.pow(F64(noise.abs())) * (1.0 - decay) / (1.0 + decay)
    expected += 1.0 - (1.0 - chance).pow(F64(draws))
  }

  expect is_plausible(seen.size, expected / F64(draws))
}

test "the coin comes up with probability exp(-x)" {
  units = each(0, 100_000_000, 500_000_000, 1_000_000_000)
  flips = List.filled_by(draws, _ => survives(units))
  expect is_plausible(flips.count(flip => flip), (-F64(units) / 1e9).exp())
}
