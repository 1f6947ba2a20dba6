import ./budget { Counts }

type Tick = Int where 0 <= it <= 20
type Length = Int where 1 <= it <= 4

fn report_on(server: Name, from: Second, to: Second, service: Name = "shop") -> Report {
  Report { service, server, span: Span { from, to }, counts: Counts {} }
}

test "a logbook agrees with a plain set of seconds" (steps: List<(Bool, Tick, Length)>) {
  var logbook = Logbook(), seen = Set<(Name, Int)>()
  for (is_first, from, length) in steps {
    server: Name = if is_first { "web" } else { "web-2" }
    seconds = List.filled_by(length, i => (copy server, from + i))
    repeats = seconds.count(second => seen.has(second))
    expected: Comparison = if repeats == 0 {
      :new
    } else if repeats < length {
      :overlap
    } else {
      :repeat
    }

    report = report_on(server, from, from + length)
    expect logbook.compare(report) == expected
    if repeats == 0 {
      logbook.add(report)
      seen.extend(seconds)
    }

    spans = logbook.spans_of("shop", server)
    for at in 0..25 { expect spans.has(at) == seen.has((server, at)) }
  }
}

test "a late report joins the spans on both sides of it" {
  var logbook = Logbook()
  for from in [0, 10, 5] { logbook.add(report_on("web", from, from + 5)) }

  expect logbook.spans_of("shop", "web").list == [Span { from: 0, to: 15 }]
  expect logbook.spans_of("shop-2", "web").is_empty()
}

test "old spans are removed in batches, but not one that goes past the cutoff" {
  var logbook = Logbook()
  for from in [0, 10, 20, 30] {
    for server in ["a", "b"] { logbook.add(report_on(server, from, from + 5)) }
    logbook.add(report_on("a", from, from + 5, service: "shop-2"))
  }

  expect logbook.forget_before("shop", 24, limit: 3) == 3
  expect logbook.forget_before("shop", 24, limit: 3) == 1
  expect logbook.spans_of("shop", each("a", "b")).list.map(span => span.from) == [20, 30]
  expect logbook.spans_of("shop-2", "a").list.size == 4
}
