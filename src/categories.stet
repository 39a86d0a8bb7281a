// The categories that subscribers are sorted by, such as region and plan, and the groups that they
// describe.
import error
import json { Json }
import ./blocks { Block, Span }

// One question may charge every combination, and that has to fit in one change to the store.
pub const max_combinations = 10_000

pub type Name = Text where not it.is_blank() and it.size <= 64, "must have 1 to 64 bytes of text"

type Values = List<Name>
  where 1 <= it.size <= 1_000 and are_different(it), "must have 1 to 1,000 values, all different"

pub data Category is Json { name: Name, values: Values }

pub type Categories = List<Category>
  where 1 <= it.size <= 16
      and are_different(it.map(category => category.name))
      and count_combinations(it) is not none,
    "must have 1 to 16 categories with different names, and at most 10,000 combinations"

fn are_different(names: [Name]) -> Bool { Set.of(names).size == names.size }

// Returns none if there are too many.
fn count_combinations(categories: [Category]) -> Int? {
  var count = 1
  for category in categories {
    count *= category.values.size
    if count > max_combinations { return none }
  }

  count
}

pub fn combination_count(categories: Categories) -> Int {
  count_combinations(categories) else panic("the type limits the combinations")
}

// ## Combinations

// One value of each category, by its number in a Grid.
pub type Combination = Int

// A combination in words: a value under each category's name.
pub type Labels = Map<Text, Text>

// The categories, with the blocks that number their combinations.
pub type Grid { pub readonly categories: Categories, pub readonly blocks: List<Block> }

// How many values had been added at some time. Each edition has its block at that position.
pub type Edition = Size

// No blocks are saved until a value is added.
pub fn Grid.new(take categories: Categories, take blocks: List<Block> = []) -> Grid {
  if blocks.is_empty() { blocks.push(whole_block(categories)) }
  Grid { categories, blocks }
}

fn whole_block(categories: [Category]) -> Block {
  Block {
    first: 0,
    spans: categories.map(category => Span { from: 0, size: category.values.size }),
  }
}

pub fn Grid.size(self) -> Int { combination_count(@categories) }

fn Grid.block_of(self, combination: Combination) -> read Block {
  @blocks.last_where(block => block.first <= combination) else panic("the first block starts at 0")
}

// The value that one of the block's combinations has in `categories[at]`.
fn value_at(categories: [Category], block: Block, combination: Combination, at: Int) -> Str {
  categories[at].values[block.position(combination, at)]
}

// For claims.
pub fn Grid.value_of(self, combination: Combination, at: Int) -> Str {
  value_at(@categories, @block_of(combination), combination, at)
}

pub fn Grid.labels_of(self, combination: Combination) -> Labels {
  block = @block_of(combination)
  var labels = Labels()
  for at, category in @categories {
    labels[category.name] = value_at(@categories, block, combination, at)
  }

  labels
}

pub fn Grid.combination_of(self, labels: Labels) -> Combination {
  for name, _ in labels {
    if not @categories.any(category => category.name == name) {
      fail no_such_category("values.{name}")
    }
  }

  @combination_at(@categories.map(category => {
    field = "values.{category.name}"
    value = error.check_field(field, labels.get(category.name), "is needed")
    category.values.find_where(known => known == value) else fail no_such_value(field)
  }))
}

// The combination at this place in a list of them all, in which the last category changes fastest.
pub fn Grid.listed_at(self, place: Int) -> Combination {
  whole = whole_block(@categories)
  @combination_at(List.filled_by(@categories.size, at => whole.position(place, at)))
}

fn Grid.combination_at(self, positions: [Int]) -> Combination {
  for block in @blocks {
    if block.combination(positions) is some(combination) { return combination }
  }

  panic("every combination is in a block")
}

fn no_such_category(field: Str) -> error.Error {
  error.with_field(error.bad_request("isn't a category"), field)
}

fn no_such_value(field: Str) -> error.Error {
  error.with_field(error.bad_request("must name values of that category"), field)
}

// ## Adding a value

// Puts the value last in its category. Returns false if the category already has it.
pub fn Grid.add_value(edit self, category: Name, value: Name) -> Bool {
  claim if succeeds and result { @extends(old self) } else { identical(self, old self) }

  at = @categories.find_where(known => known.name == category)
    else fail no_such_category("category")
  if @categories[at].values.has(value) { return false }

  var block = Block { ..whole_block(@categories), first: @size() }
  block.spans[at] = Span { from: @categories[at].values.size, size: 1 }

  var grown: List<Category> = copy @categories
  grown[at].values = Values.of(@categories[at].values + [value]) else fail too_many_values()
  @categories = Categories.of(grown) else fail too_many_values()
  @blocks.push(block)
  true
}

fn too_many_values() -> error.Error {
  error.conflict(
    "That would make more than 1,000 values in a category, or 10,000 combinations.",
    code: "too_many_values",
  )
}

// Whether this has all the names, values and blocks of `before`, and one more block after them.
pub fn Grid.extends(self, before: Grid) -> Bool {
  @blocks.size == before.blocks.size + 1
    and @blocks[..before.blocks.size] == before.blocks
    and @blocks[before.blocks.size].first == before.size()
    and @categories.size == before.categories.size
    and every at, was in before.categories {
      @categories[at].name == was.name
        and @categories[at].values.first_items(was.values.size) == was.values
    }
}

// ## Groups

// The values that are wanted, under their category's name. A category that's left out may have any.
pub type Filter = Map<Text, Set<Text>>

// The combinations that a filter covers, and what it covered before values were added.
pub type Group {
  pub readonly combinations: List<Combination>,
  // The first edition that had every value which the filter names.
  pub readonly first_edition: Edition,
  // How many combinations there were in each edition before the current one.
  earlier_totals: List<Int>,
}
  claim @first_edition <= @earlier_totals.size
  claim @combinations.size <= max_combinations
  claim every combination in @combinations { 0 <= combination < max_combinations }
  claim every j in 0..@combinations.size {
    every i in 0..j { @combinations[i] < @combinations[j] }
  }

pub fn Group.edition(self) -> Edition { @earlier_totals.size }

pub fn Group.combinations_in(self, edition: Edition) -> List<Combination> {
  total = @earlier_totals.get(edition) else return @combinations
  @combinations.filter(combination => combination < total)
}

// Whether this covered just what `earlier` did, in each edition that `earlier` knows of.
pub spec fn Group.widens(self, earlier: Group) -> Bool {
  @first_edition == earlier.first_edition
    and @edition() >= earlier.edition()
    and every edition in 0..=earlier.edition() {
      @combinations_in(edition) == earlier.combinations_in(edition)
    }
}

fn covers(categories: [Category], block: Block, filter: Filter, combination: Combination) -> Bool {
  claim result == every at in 0..categories.size {
    if filter.get(categories[at].name) is some(values) {
      values.has(value_at(categories, block, combination, at))
    }
  }

  for at, category in categories {
    wanted = filter.get(category.name) else continue
    if not wanted.has(value_at(categories, block, combination, at)) { return false }
  }

  true
}

// A misspelled filter is rejected, since it would otherwise charge a group that nobody meant.
fn check_filter(categories: [Category], filter: Filter) {
  for name, wanted in filter {
    category =
      categories.first_where(known => known.name == name) else fail no_such_category("group.{name}")
    known_count = category.values.count(value => wanted.has(value))
    if wanted.is_empty() or known_count < wanted.size { fail no_such_value("group.{name}") }
  }
}

pub fn Grid.select(self, filter: Filter) -> Group {
  claim if succeeds {
    every candidate: Combination {
      result.combinations.has(candidate)
        == (0 <= candidate < @size()
          and covers(@categories, @block_of(candidate), filter, candidate))
    }
  }

  check_filter(@categories, filter)
  var combinations = List<Combination>()
  for combination in 0..@size() {
    block = @block_of(combination)
    if covers(@categories, block, filter, combination) { combinations.push(combination) }
  }

  Group {
    combinations,
    first_edition: @first_edition(filter),
    earlier_totals: @blocks[1..].map(block => block.first),
  }
}

fn Grid.first_edition(self, filter: Filter) -> Edition {
  @blocks.find_last_where(block => names_added_value(@categories, block, filter)) else 0
}

fn names_added_value(categories: [Category], block: Block, filter: Filter) -> Bool {
  // Only an added value's span starts after the first of its category.
  at = block.spans.find_where(span => span.from > 0) else return false
  wanted = filter.get(categories[at].name) else return false
  wanted.has(categories[at].values[block.spans[at].from])
}

// Values in their category's order, under its name. No list is empty.
pub type LeftOut = Map<Text, List<Name>>

// The values that a filter has come to cover since an edition which had all those that it names.
pub fn Grid.added_since(self, edition: Edition, filter: Filter) -> LeftOut {
  var left_out = LeftOut()
  for at, category in @categories {
    added = category.values[@blocks[edition].value_count(at)..]
    if not filter.has(category.name) and not added.is_empty() {
      left_out[category.name] = copy added
    }
  }

  left_out
}
