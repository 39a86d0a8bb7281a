// The categories that subscribers are sorted by, such as region and plan, and the groups that they
// describe.
import error
import json { Json }

// One question may charge every combination, and that has to fit in one change to the store.
pub const max_combinations = 10_000

pub type Name = Text where not it.is_blank() and it.size <= 64, "must have 1 to 64 bytes of text"

type Values = List<Name>
  where 1 <= it.size <= 1_000 and are_different(it), "must have 1 to 1,000 values, all different"

pub data Category is Json { name: Name, values: Values }

pub type Categories = List<Category>
  where 1 <= it.size <= 16
      and are_different(it.map(category => category.name))
      and count_combinations(it) is not none,
    "must have 1 to 16 categories with different names, and at most 10,000 combinations"

fn are_different(names: [Name]) -> Bool { Set.of(names).size == names.size }

// Returns none if there are too many.
fn count_combinations(categories: [Category]) -> Int? {
  var count = 1
  for category in categories {
    count *= category.values.size
    if count > max_combinations { return none }
  }

  count
}

pub fn combination_count(categories: Categories) -> Int {
  count_combinations(categories) else panic("the type limits the combinations")
}

// ## Combinations

// One value of each category. They're numbered from 0, with the last category changing fastest.
pub type Combination = Int

// A combination in words: a value under each category's name.
pub type Labels = Map<Text, Text>

// The value that a combination has in `categories[at]`.
fn value_at(categories: [Category], combination: Combination, at: Int) -> Str {
  var rest = combination
  for later in categories[at + 1..] { rest /= later.values.size }
  categories[at].values[rest % categories[at].values.size]
}

pub fn labels_of(categories: Categories, combination: Combination) -> Labels {
  var labels = Labels()
  for at, category in categories {
    labels[category.name] = value_at(categories, combination, at)
  }

  labels
}

pub fn combination_of(categories: Categories, labels: Labels) -> Combination {
  for name, _ in labels {
    if not categories.any(category => category.name == name) {
      fail no_such_category("values.{name}")
    }
  }

  var combination = 0
  for category in categories {
    field = "values.{category.name}"
    value = error.check_field(field, labels.get(category.name), "is needed")
    position = category.values.find_where(known => known == value) else fail no_such_value(field)
    combination = combination * category.values.size + position
  }

  combination
}

fn no_such_category(field: Str) -> error.Error {
  error.with_field(error.bad_request("isn't a category"), field)
}

fn no_such_value(field: Str) -> error.Error {
  error.with_field(error.bad_request("must name values of that category"), field)
}

// ## Groups

// The values that are wanted, under their category's name. A category that's left out may have any.
pub type Filter = Map<Text, Set<Text>>

// The combinations that a filter covers. Filters that cover the same ones give equal groups.
pub type Group { pub readonly combinations: List<Combination> }
  claim @combinations.size <= max_combinations
  claim every combination in @combinations { 0 <= combination < max_combinations }
  claim every j in 0..@combinations.size {
    every i in 0..j { @combinations[i] < @combinations[j] }
  }

fn covers(categories: [Category], filter: Filter, combination: Combination) -> Bool {
  claim result == every at in 0..categories.size {
    if filter.get(categories[at].name) is some(values) {
      values.has(value_at(categories, combination, at))
    }
  }

  for at, category in categories {
    wanted = filter.get(category.name) else continue
    if not wanted.has(value_at(categories, combination, at)) { return false }
  }

  true
}

// A misspelled filter is rejected, since it would otherwise charge a group that nobody meant.
fn check_filter(categories: [Category], filter: Filter) {
  for name, wanted in filter {
    category =
      categories.first_where(known => known.name == name) else fail no_such_category("group.{name}")
    known_count = category.values.count(value => wanted.has(value))
    if wanted.is_empty() or known_count < wanted.size { fail no_such_value("group.{name}") }
  }
}

pub fn select(categories: Categories, filter: Filter) -> Group {
  claim if succeeds {
    every candidate: Combination {
      result.combinations.has(candidate)
        == (0 <= candidate < combination_count(categories)
          and covers(categories, filter, candidate))
    }
  }

  check_filter(categories, filter)
  var combinations = List<Combination>()
  for combination in 0..combination_count(categories) {
    if covers(categories, filter, combination) { combinations.push(combination) }
  }

  Group { combinations }
}
