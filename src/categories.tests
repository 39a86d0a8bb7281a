import ./fixtures { with_sizes }

test "categories may have up to 10,000 combinations" {
  expect with_sizes([2, 3, 4]).map(all => combination_count(all)) == 24
  expect with_sizes([1_000, 10]).map(all => combination_count(all)) == 10_000
  expect with_sizes([73, 137]) is none    // 10,001
  expect with_sizes([1_000; 16]) is none  // This product wouldn't fit in an Int.
  expect with_sizes([]) is none
}
