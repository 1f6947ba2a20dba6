type Tick = Int where 0 <= it <= 20

fn from_pairs(pairs: [(Tick, Tick)]) -> Spans {
  var spans = Spans()
  for (from, to) in pairs { spans = spans.plus(Spans.between(from, to)) }

  spans
}

test "spans that touch are joined, and a cut splits one" {
  whole = from_pairs([(5, 10), (0, 5)])
  expect whole.list == [Span { from: 0, to: 10 }]
  expect whole.minus(Spans.between(3, 4)).list
    == [Span { from: 0, to: 3 }, Span { from: 4, to: 10 }]
}

test "the size of a difference is its number of seconds" (
  kept: List<(Tick, Tick)>,
  cut: List<(Tick, Tick)>,
) {
  expected = List.filled_by(20, at => at).count(at => {
    kept.any(((from, to)) => from <= at < to) and not cut.any(((from, to)) => from <= at < to)
  })

  expect from_pairs(kept).minus(from_pairs(cut)).seconds() == expected
}
