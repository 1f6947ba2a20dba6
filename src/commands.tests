expect parse("OBJECTIVE shop 99.9999", 0)
  == :change(:set_objective("shop", Objective { target: 99.9999 }))

expect parse("OBJECTIVE shop 99 100", 0)
  == :change(:set_objective("shop", Objective { target: 99, min_coverage: 100 }))

expect parse("OBJECTIVE shop 99 100.1", 0) fails :malformed

test "a target is over 0, under 100, and never rounded" {
  target = each("0", "100", "-1", "99.99995", "99.9%", "nan", "99 9 9", "")
  expect parse("OBJECTIVE shop {target}", 0) fails :malformed
}

expect parse(each("", "objective shop 99", "GET / HTTP/1.1"), 0) fails :unknown_command

expect parse(each("SERVERS", "SERVERS shop web", "SERVERS a/b"), 0) fails :malformed

expect parse(each("REMOVE", "REMOVE shop now", "REMOVE a/b"), 0) fails :malformed

expect parse("MAINTENANCE shop now 1970-01-01T00:05:00Z", 7)
  == :change(:declare_maintenance("shop", Span { from: 7, to: 300 }))

test "maintenance needs two times, in order" {
  times = each("now", "now now", "now 300", "1970-01-01T00:05:00Z now", "1969-01-01T00:00:00Z now")
  expect parse("{each("MAINTENANCE", "CANCEL")} shop {times}", 7) fails :malformed
}

test "a change is shown as a command that asks for the same change" (change: Change) {
  // RFC 3339 can't write the year 10000, so no command asks for that.
  if change is :declare_maintenance(_, span) | :cancel_maintenance(_, span)
      and span.to == timeline.end_of_time {
    return
  }

  expect parse(change.show(), 0) == :change(change)
}

expect parse(
  "CANCEL shop now {each("10000-01-01T00:00:00Z", "9999-12-31T23:00:00-01:00")}",
  0,
) fails :malformed
