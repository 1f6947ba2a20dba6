// Why the lengths of a set's spans add up to its number of seconds.
part of spans

// Adds one second at a time.
proof fn one_span(span: Span, end: Int) {
  require end >= 0
  decreases end
  claim range_list(0, end).count(at => span.has(at)) == max(min(span.to, end) - span.from, 0)

  if end > 0 { one_span(span, end - 1) }
}

// Adds one span at a time.
proof fn first_spans(spans: Spans, size: Int) {
  require 0 <= size <= spans.list.size
  decreases size
  claim spans.list[..size].sum(span => span.to - span.from)
    == range_list(0, end_of_time).count(at => is_in_first(spans, size, at))

  if size > 0 {
    first_spans(spans, size - 1)
    one_span(spans.list[size - 1], end_of_time)
  }
}

spec fn is_in_first(spans: Spans, size: Int, at: Int) -> Bool {
  any i in 0..min(size, spans.list.size) { spans.list[i].from <= at < spans.list[i].to }
}

proof fn lengths_count_seconds(spans: Spans) {
  claim spans.list.sum(span => span.length())
    == range_list(0, end_of_time).count(at => spans.has(at))

  first_spans(spans, spans.list.size)
}
