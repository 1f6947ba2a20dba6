// A set of seconds, kept as spans.
part proofs/spans

import server/store
import ./timeline { end_of_time, Second, Span }

pub type Spans { pub readonly list: List<Span> = [] }
  // They're in order, with a gap between each and the next, so no second is counted twice.
  // allow(slow-guard): only our own saved rows are read, and only an admin's orders make those long
  claim every j in 0..@list.size {
    every i in 0..j { @list[i].to < @list[j].from }
  }

pub Spans is store.Row, Equal

pub fn Spans.new() -> Spans { Spans {} }

// The seconds from `from` up to `to`, which may be none.
pub fn Spans.between(from: Second, to: Second) -> Spans {
  claim every at: Int { result.has(at) == (from <= at < to) }

  Spans { list: if from < to { [Span { from, to }] } else { [] } }
}

pub fn Spans.has(self, at: Int) -> Bool { @list.any(span => span.has(at)) }

pub fn Spans.is_empty(self) -> Bool { @list.is_empty() }

pub fn Spans.seconds(self) -> Int {
  claim result == range_list(0, end_of_time).count(at => @has(at))

  proof lengths_count_seconds(self)
  @list.sum(span => span.length())
}

pub fn Spans.push(edit self, span: Span) {
  require @list.is_empty() or @list[@list.size - 1].to < span.from
  claim @list == old @list + [span]
  claim every at: Int { @has(at) == ((old self).has(at) or span.has(at)) }

  @list.push(span)
}

pub fn Spans.minus(self, other: Spans) -> Spans {
  claim every at: Int { result.has(at) == (@has(at) and not other.has(at)) }

  var left = Spans(), next = 0, next_cut = 0
  var done: Second = 0  // Every second before this has been decided.
  while next < @list.size {
    invariant every i in 0..next { @list[i].to <= done }
    invariant every i in 0..next_cut { other.list[i].to <= done }
    invariant every at: Int {
      left.has(at) == (at < done and @has(at) and not other.has(at))
    }

    span = @list[next]
    cut = other.list.get(next_cut)
    if span.to <= done {
      next += 1
    } else if done < span.from {
      done = span.from
    } else if cut is some(reached) and reached.from <= done {
      done = max(done, reached.to)
      next_cut += 1
    } else {
      to = min(span.to, cut?.from else end_of_time)
      left.push(Span { from: done, to })
      done = to
    }
  }

  left
}

pub fn Spans.plus(self, other: Spans) -> Spans {
  claim every at: Int { result.has(at) == (@has(at) or other.has(at)) }

  all_time = Spans.between(0, end_of_time)
  all_time.minus(all_time.minus(self).minus(other))
}

pub fn Spans.covers(self, span: Span) -> Bool {
  claim result == every at in span.from..span.to { @has(at) }

  Spans.between(span.from, span.to).minus(self).is_empty()
}

// Leaves out the spans that had ended by `cutoff`. One that goes past it is kept whole, so that
// this seldom changes anything.
pub fn Spans.without_ended(self, cutoff: Second) -> Spans {
  claim every at: Int {
    if at >= cutoff or result.has(at) { result.has(at) == @has(at) }
  }

  Spans { list: @list.filter(span => span.to > cutoff) }
}
