// How much of the servers' time is covered by their reports.
import ./budget { Percent }
import ./spans { Spans }
import ./timeline { end_of_time, minute, Second }

// A second isn't missing until its report has had this long to arrive.
const grace = minute

// A month's coverage hides a silence that has only just begun, so this much is also judged alone.
const recent = 5 * minute

// The share of the expected time that has to be covered before a deploy.
pub type MinCoverage = Percent where 0 <= it <= 100

pub const usual_minimum: MinCoverage = 95

// Both are in seconds, added up over the servers.
pub data Coverage { expected: Int = 0, missing: Int = 0 }

pub spec fn is_sum(whole: Coverage, parts: [Coverage]) -> Bool {
  whole.expected == parts.sum(part => part.expected)
    and whole.missing == parts.sum(part => part.missing)
}

pub fn total(parts: [Coverage]) -> Coverage {
  claim is_sum(result, parts)

  Coverage { expected: parts.sum(part => part.expected), missing: parts.sum(part => part.missing) }
}

pub fn Coverage.meets(self, minimum: MinCoverage) -> Bool {
  (i128(@expected) - @missing) * budget.million >= i128(@expected) * minimum.units
}

// The seconds of the rolling month whose reports should have arrived.
pub fn month_so_far(now: Second) -> Spans {
  Spans.between(timeline.window_start(now, timeline.month), max(now - grace, 0))
}

// The latest of those.
pub fn lately(now: Second) -> Spans {
  Spans.between(max(now - grace - recent, 0), max(now - grace, 0))
}

// What's known about one server.
pub data Attendance { duty: Spans, reported: Spans }

pub spec fn Attendance.is_counted_by(self, seconds: Coverage, judged: Spans) -> Bool {
  all_time = range_list(0, end_of_time)
  seconds.expected == all_time.count(at => judged.has(at) and @duty.has(at))
    and seconds.missing
      == all_time.count(at => judged.has(at) and @duty.has(at) and not @reported.has(at))
}

// `judged` is the time to look at, with maintenance already taken out.
pub fn Attendance.coverage(self, judged: Spans) -> Coverage {
  claim @is_counted_by(result, judged)

  Coverage { expected: @expected(judged).seconds(), missing: @silence(judged).seconds() }
}

fn Attendance.expected(self, judged: Spans) -> Spans {
  claim every at: Int { result.has(at) == (judged.has(at) and @duty.has(at)) }

  judged.minus(judged.minus(@duty))
}

fn Attendance.silence(self, judged: Spans) -> Spans {
  // **Silence.** Every second on duty that has no report is missing, and no other is.
  claim every at: Int {
    result.has(at) == (judged.has(at) and @duty.has(at) and not @reported.has(at))
  }

  @expected(judged).minus(@reported)
}
