// The combinations that a question or a budget is about.
part of grids

// The values that are wanted, under their category's name. A category that's left out may have any.
pub type Filter = Map<Text, Set<Text>>

// The combinations that a filter covers, and what it covered before values were added.
pub type Group {
  pub readonly combinations: List<Combination>,
  // The first edition that had every value which the filter names.
  pub readonly first_edition: Edition,
  // How many combinations there were in each edition before the current one.
  earlier_totals: List<Int>,
}
  claim @first_edition <= @earlier_totals.size
  claim @combinations.size <= max_combinations
  claim every combination in @combinations { 0 <= combination < max_combinations }
  claim every j in 0..@combinations.size {
    every i in 0..j { @combinations[i] < @combinations[j] }
  }

pub fn Group.edition(self) -> Edition { @earlier_totals.size }

pub fn Group.combinations_in(self, edition: Edition) -> List<Combination> {
  total = @earlier_totals.get(edition) else return @combinations
  @combinations.filter(combination => combination < total)
}

// Whether this covered just what `earlier` did, in each edition that `earlier` knows of. Adding a
// value is meant to widen each filter's group, which is tested but not proved.
pub spec fn Group.widens(self, earlier: Group) -> Bool {
  @first_edition == earlier.first_edition
    and @edition() >= earlier.edition()
    and every edition in 0..=earlier.edition() {
      @combinations_in(edition) == earlier.combinations_in(edition)
    }
}

fn covers(categories: [Category], block: Block, filter: Filter, combination: Combination) -> Bool {
  claim result == every at in 0..categories.size {
    if filter.get(categories[at].name) is some(values) {
      values.has(value_at(categories, block, combination, at))
    }
  }

  for at, category in categories {
    wanted = filter.get(category.name) else continue
    if not wanted.has(value_at(categories, block, combination, at)) { return false }
  }

  true
}

// A misspelled filter is rejected, since it would otherwise charge a group that nobody meant.
fn check_filter(categories: [Category], filter: Filter) {
  for name, wanted in filter {
    category =
      categories.first_where(known => known.name == name) else fail no_such_category("group.{name}")
    known_count = category.values.count(value => wanted.has(value))
    if wanted.is_empty() or known_count < wanted.size { fail no_such_value("group.{name}") }
  }
}

pub fn Grid.select(self, filter: Filter) -> Group {
  claim if succeeds {
    every candidate: Combination {
      result.combinations.has(candidate)
        == (0 <= candidate < @size()
          and covers(@categories, @block_of(candidate), filter, candidate))
    }
  }

  check_filter(@categories, filter)
  var combinations = List<Combination>()
  for combination in 0..@size() {
    block = @block_of(combination)
    if covers(@categories, block, filter, combination) { combinations.push(combination) }
  }

  Group {
    combinations,
    first_edition: @first_edition(filter),
    earlier_totals: @blocks[1..].map(block => block.first),
  }
}

fn Grid.first_edition(self, filter: Filter) -> Edition {
  @blocks.find_last_where(block => names_added_value(@categories, block, filter)) else 0
}

fn names_added_value(categories: [Category], block: Block, filter: Filter) -> Bool {
  // Only an added value's span starts after the first of its category.
  at = block.spans.find_where(span => span.from > 0) else return false
  wanted = filter.get(categories[at].name) else return false
  wanted.has(categories[at].values[block.spans[at].from])
}

// Values in their category's order, under its name. No list is empty.
pub type LeavesOut = Map<Text, List<Name>>

// The values that a filter covers now, but that a count from this edition doesn't. The edition had
// all those that the filter names.
pub fn Grid.leaves_out(self, edition: Edition, filter: Filter) -> LeavesOut {
  var leaves_out = LeavesOut()
  for at, category in @categories {
    added = category.values[@blocks[edition].value_count(at)..]
    if not filter.has(category.name) and not added.is_empty() {
      leaves_out[category.name] = copy added
    }
  }

  leaves_out
}
