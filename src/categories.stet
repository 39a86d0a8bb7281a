// The categories that subscribers are sorted by, such as region and plan, and the limits on them.
import error
import json { Json }

// One question may charge every combination, and that has to fit in one change to the store.
pub const max_combinations = 10_000

pub type Name = Text where not it.is_blank() and it.size <= 64, "must have 1 to 64 bytes of text"

type Values = List<Name>
  where 1 <= it.size <= 1_000 and are_different(it), "must have 1 to 1,000 values, all different"

pub data Category is Json { name: Name, values: Values }

pub type Categories = List<Category>
  where 1 <= it.size <= 16
      and are_different(it.map(category => category.name))
      and count_combinations(it) is not none,
    "must have 1 to 16 categories with different names, and at most 10,000 combinations"

fn are_different(names: [Name]) -> Bool { Set.of(names).size == names.size }

// Returns none if there are too many.
fn count_combinations(categories: [Category]) -> Int? {
  var count = 1
  for category in categories {
    count *= category.values.size
    if count > max_combinations { return none }
  }

  count
}

pub fn combination_count(categories: Categories) -> Int {
  count_combinations(categories) else panic("the type limits the combinations")
}

// Puts the value last in `categories[at]`, or fails if that would pass a limit.
pub fn with_value(categories: Categories, at: Int, value: Name) -> Categories {
  var grown: List<Category> = copy categories
  grown[at].values = Values.of(categories[at].values + [value]) else fail too_many_values()
  Categories.of(grown) else fail too_many_values()
}

fn too_many_values() -> error.Error {
  error.conflict(
    "That would make more than 1,000 values in a category, or 10,000 combinations.",
    code: "too_many_values",
  )
}
