// The grid gives each combination a number. Budgets, subscribers and answers are saved under those
// numbers, so adding a value mustn't change any of them. That takes blocks and editions.
//
// A *block* is a run of numbers. The categories as they were defined make the first block, and each
// added value makes another, for just the combinations that it brings. Here the plan max was added,
// and then the region east:
//
//             basic  plus   max
//     north     0     1   |  4       Block 0 is 0 to 3.
//     south     2     3   |  5       Block 1 is 4 and 5.
//             ------------+-----
//     east      6     7      8       Block 2 is 6 to 8.
//
// An *edition* is the grid at some time, numbered by how many values had been added. So edition 1
// has blocks 0 and 1, which are the combinations below 6.
//
// A *repeat* is found by edition. An answer is saved under the edition in which it was given, and
// the combinations that it counted (questions.stet). A later question repeats it if, in that
// edition, it would have covered the same ones. The north is now 0, 1 and 4, but was 0 and 1 in
// edition 0, so it repeats that edition's answer about 0 and 1, which leaves out max. A question
// that names max couldn't have been asked in edition 0, so it repeats nothing from then.
part editions, groups

import error
import ./categories { Categories, Category, Name, combination_count, max_combinations, with_value }

// One value of each category, by its number in a Grid.
pub type Combination = Int

// A combination in words: a value under each category's name.
pub type Labels = Map<Text, Text>

// The categories, with the blocks that number their combinations.
pub type Grid { pub readonly categories: Categories, pub readonly blocks: List<Block> }

pub fn Grid.new(take categories: Categories) -> Grid {
  Grid { blocks: [whole_block(categories)], categories }
}

// Earlier versions saved no blocks until a value was added.
pub fn Grid.from_saved(take categories: Categories, take blocks: List<Block>) -> Grid {
  if blocks.is_empty() { Grid(categories) } else { Grid { categories, blocks } }
}

pub fn Grid.size(self) -> Int { combination_count(@categories) }

fn Grid.block_of(self, combination: Combination) -> read Block {
  @blocks.last_where(block => block.first <= combination) else panic("the first block starts at 0")
}

// The value that one of the block's combinations has in `categories[at]`.
fn value_at(categories: [Category], block: Block, combination: Combination, at: Int) -> Str {
  categories[at].values[block.position(combination, at)]
}

// For claims.
pub fn Grid.value_of(self, combination: Combination, at: Int) -> Str {
  value_at(@categories, @block_of(combination), combination, at)
}

pub fn Grid.labels_of(self, combination: Combination) -> Labels {
  block = @block_of(combination)
  var labels = Labels()
  for at, category in @categories {
    labels[category.name] = value_at(@categories, block, combination, at)
  }

  labels
}

pub fn Grid.combination_of(self, labels: Labels) -> Combination {
  for name, _ in labels {
    if not @categories.any(category => category.name == name) {
      fail no_such_category("values.{name}")
    }
  }

  @combination_at(@categories.map(category => {
    field = "values.{category.name}"
    value = error.check_field(field, labels.get(category.name), "is needed")
    category.values.find_where(known => known == value) else fail no_such_value(field)
  }))
}

// The combination at this place in a list of them all, in which the last category changes fastest.
pub fn Grid.listed_at(self, place: Int) -> Combination {
  whole = whole_block(@categories)
  @combination_at(List.filled_by(@categories.size, at => whole.position(place, at)))
}

fn Grid.combination_at(self, positions: [Int]) -> Combination {
  for block in @blocks {
    if block.combination(positions) is some(combination) { return combination }
  }

  panic("every combination is in a block")
}

fn no_such_category(field: Str) -> error.Error {
  error.with_field(error.bad_request("isn't a category"), field)
}

fn no_such_value(field: Str) -> error.Error {
  error.with_field(error.bad_request("must name values of that category"), field)
}

// ## Blocks

// Neighboring values of one category, by their positions in it.
pub data Span { from: Size, size: Size }

// The combinations of one value from each category's span. They're numbered from `first`, with the
// last category changing fastest.
pub data Block { first: Combination, spans: List<Span> }

fn whole_block(categories: [Category]) -> Block {
  Block {
    first: 0,
    spans: categories.map(category => Span { from: 0, size: category.values.size }),
  }
}

// Whether an added value made this block.
pub fn Block.is_added(self) -> Bool { @first > 0 }

// The position of the value that one of this block's combinations has in a category.
pub fn Block.position(self, combination: Combination, at: Int) -> Int {
  var rest = combination - @first
  for later in @spans[at + 1..] { rest /= later.size }
  @spans[at].from + rest % @spans[at].size
}

// How many values a category had once this block was made, since every span runs to the newest.
pub fn Block.value_count(self, at: Int) -> Int { @spans[at].from + @spans[at].size }

// The combination of the values at these positions, or none if it's in another block.
pub fn Block.combination(self, positions: [Int]) -> Combination? {
  var offset = 0
  for at, span in @spans {
    if not (span.from <= positions[at] < span.from + span.size) { return none }
    offset = offset * span.size + positions[at] - span.from
  }

  @first + offset
}
