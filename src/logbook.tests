type Tick = Int where 0 <= it <= 20
type Length = Int where 1 <= it <= 4

fn report_on(server: Name, from: Second, to: Second, service: Name = "shop") -> Report {
  Report { service, server, span: Span { from, to }, counts: Counts {} }
}

test "a logbook agrees with a plain set of seconds" (steps: List<(Bool, Tick, Length)>) {
  var logbook = Logbook(), seen = Set<(Name, Int)>(), added = List<Report>()
  for (is_first, from, length) in steps {
    server: Name = if is_first { "web" } else { "web-2" }
    seconds = List.filled_by(length, i => (copy server, from + i))
    repeats = seconds.count(second => seen.has(second))
    last = added.filter(it => it.server == server).map(it => it.span).max_by(it => it.to)
    expected: Comparison = if repeats == 0 {
      :new
    } else if repeats < length {
      :overlap
    } else if last is some(span) and span.to == from + length and span.from != from {
      :conflict
    } else {
      :repeat
    }

    report = report_on(server, from, from + length)
    expect logbook.compare(report) == expected
    if repeats == 0 {
      logbook.add(report)
      seen.extend(seconds)
      added.push(report)
    }

    spans = logbook.spans_of("shop", server)
    for at in 0..25 { expect spans.has(at) == seen.has((server, at)) }
  }
}

test "a late report joins the spans on both sides of it" {
  var logbook = Logbook()
  for from in [0, 10, 5] { logbook.add(report_on("web", from, from + 5)) }

  expect logbook.spans_of("shop", "web").list == [Span { from: 0, to: 15 }]
  expect logbook.spans_of("shop-2", "web").is_empty()
}

test "old spans are removed in batches, but not one that goes past the cutoff" {
  var logbook = Logbook()
  for from in [0, 10, 20, 30] {
    for server in ["a", "b"] { logbook.add(report_on(server, from, from + 5)) }
    logbook.add(report_on("a", from, from + 5, service: "shop-2"))
  }

  expect logbook.forget_before("shop", 24, limit: 3) == 3
  expect logbook.forget_before("shop", 24, limit: 3) == 1
  expect logbook.spans_of("shop", each("a", "b")).list.map(span => span.from) == [20, 30]
  expect logbook.spans_of("shop-2", "a").list.size == 4
}

test "a server's last report expires with its last span, and not before" {
  var logbook = Logbook()
  for from in [0, 10] { logbook.add(report_on("web", from, from + 5)) }

  expect logbook.forget_before("shop", 14, limit: 9) == 1
  expect logbook.compare(report_on("web", 11, 15)) == :conflict
  expect logbook.forget_before("shop", 15, limit: 9) == 1
  expect logbook.last_reports.size() == 0
}

test "in data from before last reports were kept, a late report isn't taken for the last" {
  var logbook = Logbook()
  logbook.ends.put(("shop", "web", 10), 15)
  logbook.add(report_on("web", 0, 5))
  expect logbook.last_end("shop", "web") == 15
  expect logbook.compare(report_on("web", 1, 5)) == :repeat
  expect logbook.compare(report_on("web", 11, 15)) == :repeat

  logbook.add(report_on("web", 15, 20))
  expect logbook.compare(report_on("web", 16, 20)) == :conflict
}
