test "the minimum is met exactly at its boundary" {
  expect Coverage { expected: 1_000, missing: 50 }.meets(95)
  expect not Coverage { expected: 1_000, missing: 51 }.meets(95)
  expect not Coverage { expected: 1_000, missing: 1 }.meets(100)
  expect Coverage { expected: 1_000, missing: 1_000 }.meets(0)
}

test "only time on duty is expected, and a report outside it makes up for nothing" {
  server = Attendance { duty: Spans.between(100, 200), reported: Spans.between(170, 300) }
  expect server.coverage(Spans.between(0, 1_000)) == Coverage { expected: 100, missing: 70 }
}
