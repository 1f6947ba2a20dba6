type Tick = Int where 0 <= it <= 20
type Length = Int where 1 <= it <= 8
type Step = add(from: Tick, Length) | cut_short(end: Tick, latest_start: Tick)

test "a server's rows agree with a list of spans, and leave another's alone" (steps: List<Step>) {
  var rows: Rows = store.Table(), expected = Spans()
  for server in ["a", "c"] { add(edit rows, "shop", server, Span { from: 5, to: 15 }) }

  for step in steps {
    match step {
      :add(from, length) => {
        add(edit rows, "shop", "b", Span { from, to: from + length })
        expected = expected.plus(Spans.between(from, from + length))
      }
      :cut_short(end, latest_start) => {
        cut_short(edit rows, "shop", "b", end, latest_start)
        reach = expected.list.last_where(span => span.from <= latest_start)?.to else 0
        expected = expected.minus(Spans.between(end, reach))
      }
    }

    expect spans_of(rows, "shop", "b") == expected
    for at in 0..30 {
      expect (span_at(rows, "shop", "b", at) is not none) == expected.has(at)
    }
  }

  for server in ["a", "c"] {
    expect spans_of(rows, "shop", server) == Spans.between(5, 15)
  }
}
