fn with_sizes(sizes: [Int]) -> Categories? {
  Categories.of(List.filled_by(sizes.size, at => {
    Category { name: "c{at}", values: List.filled_by(sizes[at], i => Name("v{i}")) }
  }))
}

test "categories may have up to 10,000 combinations" {
  expect with_sizes([2, 3, 4]).map(all => combination_count(all)) == 24
  expect with_sizes([1_000, 10]).map(all => combination_count(all)) == 10_000
  expect with_sizes([73, 137]) is none    // 10,001
  expect with_sizes([1_000; 16]) is none  // This product wouldn't fit in an Int.
  expect with_sizes([]) is none
}

fn three_categories() -> Categories { with_sizes([2, 3, 4]) else panic("24 combinations fit") }

test "combinations and their labels match one to one" {
  categories = three_categories()
  expect labels_of(categories, 6) == Map.of_pairs([("c0", "v0"), ("c1", "v1"), ("c2", "v2")])
  for combination in 0..24 {
    expect combination_of(categories, labels_of(categories, combination)) == combination
  }
}

test "labels have to give a known value of each category, and nothing else" {
  labels = json.decode<Labels>(
    each(
      `{"c0":"v0","c1":"v0"}`,
      `{"c0":"v2","c1":"v0","c2":"v0"}`,
      `{"c0":"v0","c1":"v0","c2":"v0","c3":"v0"}`,
    )
  )
  expect combination_of(three_categories(), labels) fails error.Error { status: 400, .. }
}

test "every filter selects just the combinations of its values, in order" {
  // Each mask has a bit for each wanted value of a category, and 0 leaves the category out.
  masks = [each(0..4), each(0..8), each(0..16)]
  var filter = Filter()
  for at, mask in reverse masks {
    for i in 0..4 {
      if ((mask >> i) & 1) == 1 { filter.get_or_insert("c{at}", Set()).add("v{i}") }
    }
  }

  var expected = List<Text>()
  for a in 0..2 {
    for b in 0..3 {
      for c in 0..4 {
        if allows(masks[0], a) and allows(masks[1], b) and allows(masks[2], c) {
          expected.push("v{a} v{b} v{c}")
        }
      }
    }
  }

  categories = three_categories()
  selected = select(categories, filter).combinations
  expect selected.map(combination => labels_of(categories, combination).values().join(" "))
    == expected
}

fn allows(mask: Int, position: Int) -> Bool { mask == 0 or ((mask >> position) & 1) == 1 }

test "a filter with an unknown name or no values is rejected" {
  filter = json.decode<Filter>(each(`{"c3":["v0"]}`, `{"c0":["v0","v2"]}`, `{"c0":[]}`))
  expect select(three_categories(), filter) fails error.Error { status: 400, .. }
}
