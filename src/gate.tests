fn with_counts(good: Int, bad: Int) -> Evidence {
  Evidence { target: 99, counts: Counts { good, bad } }
}

test "a deploy needs room for one more failure" {
  expect objections(with_counts(991, 9)) == []
  expect objections(with_counts(990, 10)) == [:exhausted]
  expect objections(with_counts(99, 0)) == [:exhausted]
  expect objections(with_counts(0, 0)) == [:no_requests]
}
