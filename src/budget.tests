fn budget_of(target: Target, good: Count, bad: Count) -> (Int, Int) {
  budget = Budget(target, Counts { good, bad })
  (budget.allowed, budget.remaining)
}

expect budget_of(99.9, 999_600, 400) == (1_000, 600)
expect budget_of(99.9, 998_000, 2_000) == (1_000, -1_000)
expect budget_of(99.9, 0, 0) == (0, 0)

test "a part of a failure can't be afforded" {
  expect budget_of(99.9, 999, 0) == (0, 0)
  expect budget_of(99.9, 1_000, 0) == (1, 1)
  expect budget_of(99.9, 1_999, 0) == (1, 1)
}

test "counts that are too large for a float are still exact" {
  expect budget_of(99.9999, 3_999_999_999_999_999_998, 1) == (3_999_999_999_999, 3_999_999_999_998)
}
