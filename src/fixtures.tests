// A small world for the tests, in which plans "a", "b" and "c" are combinations 0, 1 and 2.
import ./categories { Categories, Category, Grid, Group }

pub fn three_plans() -> Categories { [Category { name: "plan", values: ["a", "b", "c"] }] }

pub fn plans(wanted: [Text]) -> Group {
  Grid(three_plans()).select(Map.of_pairs([("plan", Set.of(wanted))]))
}
