import ./categories
import ./fixtures { plans }

// Saved answers are found by this, so it must be the same in every release.
expect digest(plans(["c", "a"]), 0)
  == "cd04a4754498e06db5a13c5f371f1f04ff6d2470f24aa9bd886540e5dce77f70"

// Groups that shared a digest would get each other's answers, and no claim would notice.
test "every combination, and every place in the largest group, changes the digest" {
  everyone = List.filled_by(categories.max_combinations, combination => combination)
  alone = everyone.map(combination => digest_combinations([combination]))
  expect Set.of(alone).size == everyone.size

  firsts = List.filled_by(everyone.size, last => digest_combinations(everyone[..last + 1]))
  expect Set.of(firsts).size == everyone.size
}
