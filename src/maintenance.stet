// The times when a service's requests are left out of its budget. Only the future can be edited.
import server/store
import ./refusal { Refusal }
import ./spans { Spans }
import ./timeline { end_of_time, Second, Span }

const max_windows = 1_000

pub type Schedule { pub readonly windows: Spans = Spans() }

pub Schedule is store.Row, Equal

pub fn Schedule.new() -> Schedule { Schedule {} }

// Declares maintenance for the part of `span` that hasn't passed, and returns that part.
pub fn Schedule.declare(edit self, span: Span, now: Second) -> Span {
  claim if succeeds {
    every at: Int {
      @windows.has(at) == ((old @windows).has(at) or (span.has(at) and at >= now))
    }
  }

  // **No backdating.** A second that has passed is in maintenance only if it was at the time.
  claim every at in 0..now { @windows.has(at) == (old @windows).has(at) }

  ahead = part_ahead(span, now)
  @windows = within_quota(@windows.plus(Spans.between(ahead.from, ahead.to)))
  ahead
}

// Calls off any maintenance in the part of `span` that hasn't passed, and returns that part.
pub fn Schedule.cancel(edit self, span: Span, now: Second) -> Span {
  claim if succeeds {
    every at: Int {
      @windows.has(at) == ((old @windows).has(at) and not (span.has(at) and at >= now))
    }
  }

  claim every at in 0..now { @windows.has(at) == (old @windows).has(at) }

  ahead = part_ahead(span, now)
  @windows = within_quota(@windows.minus(Spans.between(ahead.from, ahead.to)))
  ahead
}

// Calls off all the maintenance that hasn't passed. Unlike `cancel`, this can't be refused.
pub fn Schedule.cancel_all(edit self, now: Second) {
  @windows = @windows.minus(Spans.between(now, end_of_time))
}

pub fn Schedule.forget_before(edit self, cutoff: Second) {
  @windows = @windows.without_ended(cutoff)
}

fn part_ahead(span: Span, now: Second) -> Span {
  Span.between(max(span.from, now), span.to) else fail Refusal.past
}

fn within_quota(take windows: Spans) -> Spans {
  if windows.list.size > max_windows { fail Refusal.full }
  windows
}

// A report doesn't say when in its span a failure happened, so it's left out only if all of the
// span is in maintenance.
pub fn Schedule.excuses(self, span: Span) -> Bool {
  claim result == every at in span.from..span.to { @windows.has(at) }

  @windows.covers(span)
}
