// A small world for the tests, in which plans "a", "b" and "c" are combinations 0, 1 and 2.
import ./categories { Categories, Category, Name }
import ./grids { Grid, Group }

pub fn three_plans() -> Categories { [Category { name: "plan", values: ["a", "b", "c"] }] }

pub fn plans(wanted: [Text]) -> Group { plans_in(Grid(three_plans()), wanted) }

// For a grid that has gained values.
pub fn plans_in(grid: Grid, wanted: [Text]) -> Group {
  grid.select(Map.of_pairs([("plan", Set.of(wanted))]))
}

// Categories c0, c1 and so on, with values v0, v1 and so on, or none if that's past the limits.
pub fn with_sizes(sizes: [Int]) -> Categories? {
  Categories.of(List.filled_by(sizes.size, at => {
    Category { name: "c{at}", values: List.filled_by(sizes[at], i => Name("v{i}")) }
  }))
}
