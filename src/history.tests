fn sample() -> History {
  var history = History()
  history.add("shop", 3_600, Counts { good: 10, bad: 1 })
  history.add("shop", 3_599, Counts { good: 5 })
  history.add("shop", 3_659, Counts { good: 20, bad: 2 })
  history.add("shop", 3_480, Counts { bad: 7 })
  history.add("shop-2", 3_600, Counts { bad: 100 })
  history
}

test "counts are added up by service and minute, in whatever order they come" {
  expect sample().minutes_since("shop", 3_540) == [
    Minute { start: 3_540, counts: Counts { good: 5 } },
    Minute { start: 3_600, counts: Counts { good: 30, bad: 3 } },
  ]
}

test "a total covers the minutes from its start on" {
  minutes = sample().minutes_since("shop", 0)
  expect total_since(minutes, 3_480) == Counts { good: 35, bad: 10 }
  expect total_since(minutes, 3_600) == Counts { good: 30, bad: 3 }
  expect total_since(minutes, 3_660) == Counts {}
}

test "lowering or removing a count of failures breaks the rule, and adding to one doesn't" {
  before = sample()
  var added = copy before, lowered = copy before, removed = copy before
  added.add("shop", 3_600, Counts { bad: 1 })
  _ = lowered.hours.update(("shop", 3_600), row => { row.minutes[0].bad -= 1 })
  removed.hours.remove(("shop", 0))

  expect added.keeps_failures_of(before, 3_599)
  expect not lowered.keeps_failures_of(before, 3_599)
  expect not removed.keeps_failures_of(before, 3_599)
  expect removed.keeps_failures_of(before, 3_600)
}
