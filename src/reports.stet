// What a server reports: `SERVICE SERVER FROM TO GOOD BAD`, and then `bye` if it's signing off.
import ./budget { Counts }
import ./names { Name }
import ./refusal { Refusal }
import ./timeline { minute, month, Second, Span }

const max_count = 100_000_000
const max_length = 5 * minute
pub const max_clock_lead = 30  // How far a server's clock may be ahead of ours, in seconds.

// The requests that one server finished during `span`. A report names its own span, so that a
// repeat can be recognized and a lost one leaves a gap.
pub data Report {
  service: Name,
  server: Name,
  span: Span,
  counts: Counts,
  is_sign_off: Bool = false,  // The server stopped at the end of the span.
}

pub fn parse(text: Str) -> Report? {
  words = text.words().list()
  [service, server, from, to, good, bad, ..] = words[..] else return none
  is_sign_off = match words[6..] {
    [] => false
    ["bye"] => true
    else => return none
  }

  Report {
    service: try Name.of(service),
    server: try Name.of(server),
    span: try Span.between(try parse_second(from), try parse_second(to)),
    counts: Counts { good: try parse_count(good), bad: try parse_count(bad) },
    is_sign_off,
  }
}

fn parse_second(word: Str) -> Second? { Second.of(try word.parse_digits(10)) }

fn parse_count(word: Str) -> Int? {
  count = try word.parse_digits(10)
  if count <= max_count { Int(count) } else { none }
}

pub fn is_too_far_ahead(at: Second, now: Second) -> Bool { at > now + max_clock_lead }

// README.md's limits: at most five minutes long, 30 seconds early and 30 days late.
pub spec fn Report.is_timely(self, now: Second) -> Bool {
  @span.to - @span.from <= 300
    and @span.to <= now + 30
    and @span.from >= timeline.minutes_ago(now, 30 * 24 * 60)
}

pub fn Report.check_time(self, now: Second) fails Refusal {
  claim succeeds == @is_timely(now)

  if @span.length() > max_length { fail :too_long }
  if is_too_far_ahead(@span.to, now) { fail :future }
  if @span.from < timeline.window_start(now, month) { fail :too_old }
}

// All of a report's requests are taken to have finished in its last second.
pub fn Report.last_second(self) -> Second { @span.to - 1 }
