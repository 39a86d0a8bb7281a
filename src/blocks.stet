// The arithmetic that numbers combinations. Saved rows refer to them by number, so a number never
// changes. The categories as they were defined make one block of numbers, and each value that's
// added makes another, for just the combinations that it brings.
import ./categories { Combination }

// Neighboring values of one category, by their positions in it.
pub data Span { from: Size, size: Size }

// The combinations of one value from each category's span. They're numbered from `first`, with the
// last category changing fastest.
pub data Block { first: Combination, spans: List<Span> }

// The position of the value that one of this block's combinations has in a category.
pub fn Block.position(self, combination: Combination, at: Int) -> Int {
  var rest = combination - @first
  for later in @spans[at + 1..] { rest /= later.size }
  @spans[at].from + rest % @spans[at].size
}

// How many values a category had once this block was made, since every span runs to the newest.
pub fn Block.value_count(self, at: Int) -> Int { @spans[at].from + @spans[at].size }

// The combination of the values at these positions, or none if it's in another block.
pub fn Block.combination(self, positions: [Int]) -> Combination? {
  var offset = 0
  for at, span in @spans {
    if not (span.from <= positions[at] < span.from + span.size) { return none }
    offset = offset * span.size + positions[at] - span.from
  }

  @first + offset
}
