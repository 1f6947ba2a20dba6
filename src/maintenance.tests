test "maintenance that's declared late begins now, and is refused if it's over" {
  var schedule = Schedule()
  expect schedule.declare(Span { from: 100, to: 150 }, now: 150) fails :past
  expect schedule.declare(Span { from: 100, to: 200 }, now: 150) == Span { from: 150, to: 200 }
  expect schedule.windows.list == [Span { from: 150, to: 200 }]
}

test "canceling ends maintenance early, and leaves the part that has passed" {
  var schedule = Schedule()
  _ = schedule.declare(Span { from: 100, to: 200 }, now: 0)
  expect schedule.cancel(Span { from: 100, to: 200 }, now: 130) == Span { from: 130, to: 200 }
  expect schedule.windows.list == [Span { from: 100, to: 130 }]
}

test "a report is excused across windows that touch, but not over an edge" {
  var schedule = Schedule()
  for from in [100, 200] { _ = schedule.declare(Span { from, to: from + 100 }, now: 0) }

  expect schedule.excuses(Span { from: 198, to: 203 })
  expect not schedule.excuses(Span { from: 99, to: 104 })
  expect not schedule.excuses(Span { from: 296, to: 301 })
}

test "at the quota, a window can be extended or removed, but not added" {
  var schedule = Schedule()
  for i in 0..max_windows { schedule.windows.push(Span { from: 10 * i, to: 10 * i + 5 }) }

  expect schedule.declare(Span { from: 6, to: 7 }, now: 0) fails :full
  _ = schedule.declare(Span { from: 5, to: 7 }, now: 0)
  _ = schedule.cancel(Span { from: 0, to: 7 }, now: 0)
  expect schedule.windows.list.size == max_windows - 1
}
