import json
import ./fixtures { with_sizes }

fn grid_of(sizes: [Int]) -> Grid { Grid(with_sizes(sizes) else panic("too many combinations")) }

fn small_grid() -> Grid { grid_of([2, 3, 4]) }

test "combinations and their labels match one to one" {
  grid = small_grid()
  expect grid.labels_of(6) == Map.of_pairs([("c0", "v0"), ("c1", "v1"), ("c2", "v2")])
  for combination in 0..24 {
    expect grid.combination_of(grid.labels_of(combination)) == combination
  }
}

test "labels have to give a known value of each category, and nothing else" {
  labels = json.decode<Labels>(
    each(
      `{"c0":"v0","c1":"v0"}`,
      `{"c0":"v2","c1":"v0","c2":"v0"}`,
      `{"c0":"v0","c1":"v0","c2":"v0","c3":"v0"}`,
    )
  )
  expect small_grid().combination_of(labels) fails error.Error { status: 400, .. }
}

test "every filter selects just the combinations of its values, in order" {
  // Each mask has a bit for each wanted value of a category, and 0 leaves the category out.
  masks = [each(0..4), each(0..8), each(0..16)]
  var filter = Filter()
  for at, mask in reverse masks {
    for i in 0..4 {
      if ((mask >> i) & 1) == 1 { filter.get_or_insert("c{at}", Set()).add("v{i}") }
    }
  }

  var expected = List<Text>()
  for a in 0..2 {
    for b in 0..3 {
      for c in 0..4 {
        if allows(masks[0], a) and allows(masks[1], b) and allows(masks[2], c) {
          expected.push("v{a} v{b} v{c}")
        }
      }
    }
  }

  grid = small_grid()
  selected = grid.select(filter).combinations
  expect selected.map(combination => grid.labels_of(combination).values().join(" ")) == expected
}

fn allows(mask: Int, position: Int) -> Bool { mask == 0 or ((mask >> position) & 1) == 1 }

test "a filter with an unknown name or no values is rejected" {
  filter = json.decode<Filter>(each(`{"c3":["v0"]}`, `{"c0":["v0","v2"]}`, `{"c0":[]}`))
  expect small_grid().select(filter) fails error.Error { status: 400, .. }
}

// ## Adding a value

// Each item is the position of a category that gains a value.
type CategoryAt = Int where 0 <= it <= 2
type Additions = List<CategoryAt> where it.size <= 8

test "added values renumber nothing, and are listed as if they'd always been there" (
  additions: Additions,
) {
  var sizes = [2, 1, 3], grid = grid_of(sizes)
  for at in additions {
    before = copy grid
    value = "v{sizes[at]}"
    expect grid.add_value("c{at}", value) and not grid.add_value("c{at}", value)
    for combination in 0..before.size() {
      expect grid.labels_of(combination) == before.labels_of(combination)
    }

    expect grid.select(Map.of_pairs([("c{at}", Set.of([value]))])).combinations
      == List.filled_by(grid.size() - before.size(), i => before.size() + i)

    sizes[at] += 1
    defined = grid_of(sizes)
    expect grid.categories == defined.categories
    for place in 0..defined.size() {
      labels = defined.labels_of(place)
      expect grid.labels_of(grid.listed_at(place)) == labels
      expect grid.combination_of(labels) == grid.listed_at(place)
    }
  }
}

// A test can't run `Group.widens`, so this spells it out.
test "adding a value widens each filter's group" (additions: Additions) {
  var grid = grid_of([2, 1, 3]), filters: List<Filter> = [Filter()]
  for step, at in additions {
    before = copy grid
    expect grid.add_value("c{at}", "new{step}")
    for filter in filters {
      (earlier, wider) = (before.select(filter), grid.select(filter))
      expect wider.first_edition == earlier.first_edition and wider.edition() > earlier.edition()
      for edition in 0..=earlier.edition() {
        expect wider.combinations_in(edition) == earlier.combinations_in(edition)
      }
    }

    filters.push(Map.of_pairs([("c{at}", Set.of(["v0", "new{step}"]))]))
  }
}

test "the last value that fits is added, and the next changes nothing" {
  var grid = grid_of(each([999, 1], [99, 100], [999, 10], [71, 137]))
  expect grid.add_value("c0", "last")
  full = copy grid
  expect not grid.add_value("c0", "last")
  expect grid.add_value("c0", "next") fails error.Error { status: 409, .. }
  expect grid.add_value("c2", "next") fails error.Error { status: 400, .. }
  expect grid == full
}
