expect parse("shop web-1 100 105 100000000 0") == Report {
  service: "shop",
  server: "web-1",
  span: Span { from: 100, to: 105 },
  counts: Counts { good: 100_000_000, bad: 0 },
}

test "a report needs two names, a span that isn't empty, and two whole counts" {
  text = each(
    "shop web 100 105 7",
    "shop web 100 105 7 1 1",
    "shop w/b 100 105 7 1",
    "shop web 100 100 7 1",
    "shop web 105 100 7 1",
    "shop web 1799214439000 1799214444000 7 1",
    "shop web 100 105 7 -1",
    "shop web 100 105 7.5 1",
    "shop web 100 105 100000001 1",
    "shop web 100 105 7 99999999999999999999",
  )
  expect parse(text) is none
}

test "only `bye` may follow the counts, and it marks a sign-off" {
  expect parse("shop web 100 105 7 1 bye")?.is_sign_off == true
  expect parse("shop bye 100 105 7 1")?.is_sign_off == false
  expect parse("shop web 100 105 7 {each("bye", "1 BYE", "1 byes", "1 bye bye", "1 1 bye")}")
    is none
}

fn check_span(from: Second, to: Second, now: Second) {
  Report { service: "shop", server: "web", span: Span { from, to }, counts: Counts {} }.check_time(
    now
  )
}

test "a report is at most five minutes long, 30 seconds early and a month late" {
  check_span(0, 300, now: 300)
  expect check_span(0, 301, now: 301) fails :too_long
  check_span(125, 130, now: 100)
  expect check_span(125, 131, now: 100) fails :future
  check_span(60, 65, now: month + 119)
  expect check_span(59, 65, now: month + 119) fails :too_old
}
