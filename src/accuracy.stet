// What each accuracy costs, and the best one that an amount can buy.

// An amount of privacy loss, the ε of differential privacy. It's exact, so sums never drift.
pub type Epsilon = Decimal(9)

// This stays within the 15 digits that any JSON reader keeps.
pub const max_amount: Epsilon = 100_000

// A budget, or a part of one.
pub type Amount = Epsilon where 0 <= it <= max_amount

pub type Price = Epsilon where 0 < it <= 2

// Much beyond this, neighboring margins would round to the same price.
pub const widest_margin = 50_000

// An accuracy. At least 95% of answers are within this many subscribers of the true count.
pub type Margin = Int where 1 <= it <= widest_margin

// The noise at ε exceeds m with probability at most exp(-ε(m + ½)), and exp(-3) is just under 5%.
// So a margin of m takes ε = 6 / (2m + 1), where 2m + 1 is the number of counts that it spans.
const price_times_span: Epsilon = 6

pub fn price(margin: Margin) -> Price {
  // It's 6 / (2m + 1), rounded up to the last place.
  claim result.units * (2 * margin + 1) >= 6_000_000_000
  claim (result.units - 1) * (2 * margin + 1) < 6_000_000_000

  Epsilon.units(price_times_span.units.ceil_div(2 * margin + 1))
}

pub proof fn sharper_costs_more(sharper: Margin, wider: Margin) {
  require sharper < wider

  claim price(sharper) > price(wider)
}

// Returns the smallest margin that `available` pays for, or none if it pays for none.
pub fn best_margin(available: Amount) -> Margin? {
  claim every margin: Margin {
    (price(margin) <= available) == (result is some(best) and best <= margin)
  }

  if available == 0 { return none }
  narrowest_span = price_times_span.units.ceil_div(available.units)
  Margin.of(max(narrowest_span / 2, 1))
}
