// Discrete Laplace noise, by algorithms 1 and 2 of Canonne, Kamath and Steinke, "The Discrete
// Gaussian for Differential Privacy" (2020). It uses only integers, since the rounding in
// floating-point noise can give the true count away.
import ./accuracy { Epsilon, Price }

const one: Epsilon = 1

// Returns each integer k with a probability in proportion to exp(-epsilon * |k|).
pub fn draw(epsilon: Price) -> Int uses Random {
  loop {
    magnitude = exponential_units() / epsilon.units
    if Random.below(2) == 0 { return magnitude }

    // Drawing again for -0 keeps 0 from coming twice as often as it should.
    if magnitude != 0 { return -magnitude }
  }
}

// Draws from the exponential distribution with mean 1, rounded down to whole units of Epsilon.
fn exponential_units() -> Int {
  var fraction = Random.below(one.units)
  while not survives(fraction) { fraction = Random.below(one.units) }

  var whole = 0
  while survives(one.units) { whole += 1 }
  whole * one.units + fraction
}

// Returns true with probability exp(-x), where x is `units` units of Epsilon.
fn survives(units: Int) -> Bool {
  require 0 <= units <= one.units

  var trial = 1
  while Random.below(one.units * trial) < units { trial += 1 }
  trial % 2 == 1
}
