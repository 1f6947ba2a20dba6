const now: Second = 10 * day

// Each entry is how many minutes ago, and how many of that minute's 10,000 requests failed.
fn alarms(entries: [(Int, Int)]) -> List<Alarm> {
  minutes = entries.map(((ago, bad)) => {
    Minute { start: now - ago * minute, counts: Counts { good: 10_000 - bad, bad } }
  })

  Alarm.all.filter(alarm => alarm.is_raised(99.9, Spending(minutes, now)))
}

expect rate(99.9, Counts { good: 999, bad: 1 }) == 1
expect rate(99.9, Counts { good: 2, bad: 1 }) == 333.33
expect rate(99.9999, Counts { bad: 4_000_000_000_000_000_000 }) == 1_000_000
expect rate(99.9, Counts {}) is none

test "each alarm is raised exactly at its threshold" {
  expect alarms([(1, 9)]) == []
  expect alarms([(1, each(10, 59))]) == [:slow]
  expect alarms([(1, each(60, 143))]) == [:medium, :slow]
  expect alarms([(1, 144)]) == [:fast, :medium, :slow]
}

test "a blip that's small in the long window raises no alarm" {
  expect alarms(List.filled_by(60, ago => (ago, if ago == 0 { 500 } else { 0 }))) == []
}

test "an alarm clears once its short window is healthy, but not because that's empty" {
  expect alarms([(6, 5_000), (1, 0)]) == [:medium, :slow]
  expect alarms([(31, 5_000), (1, 0)]) == [:slow]
  expect alarms([(31, 5_000)]) == [:fast, :medium, :slow]
  expect alarms([(61, 5_000)]) == [:medium, :slow]
}
