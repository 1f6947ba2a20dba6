// Time, in whole seconds since 1970.

import time

// The start of the year 10000, which RFC 3339 can't write.
pub const end_of_time = 253_402_300_800

pub type Second = Int where 0 <= it <= end_of_time

pub const minute = 60
pub const hour = 60 * minute
pub const day = 24 * hour
pub const month = 30 * day

pub fn second(now: Moment) -> Second {
  Second.of(now.seconds()) else panic("the clock is set before 1970 or after 9999")
}

// Reads an RFC 3339 time, and drops any fraction of a second.
pub fn parse(text: Str) -> Second? { Second.of((try time.parse(text)).seconds()) }

// Writes a time as RFC 3339, in UTC.
pub fn show(at: Second) -> Text { time.format(Moment.from_seconds(at)).replace(".000Z", "Z") }

expect parse("1970-01-01T01:01:00+01:00") == 60 and show(60) == "1970-01-01T00:01:00Z"

pub fn hour_start(at: Second) -> Second { at / hour * hour }

// Counts are kept by the minute, so a rolling window begins on a whole one. That makes it up to 59
// seconds longer than `length`, and never shorter.
pub fn window_start(now: Second, length: Size) -> Second {
  claim result % minute == 0
  claim if now >= length { length <= now - result < length + minute } else { result == 0 }

  max(now - length, 0) / minute * minute
}

// The start of the minute that was this many minutes before the present one. Claims use this, and
// not the constants above, so that a slip in those doesn't change the claims too.
pub spec fn minutes_ago(now: Second, minutes: Int) -> Int { max(now / 60 - minutes, 0) * 60 }

expect window_start(each(600..660), 5 * minute) == 300

// The seconds from `from` up to `to`, which isn't included.
pub data Span { from: Second, to: Second } where from < to

// Returns none if the span would be empty.
pub fn Span.between(from: Second, to: Second) -> Span? {
  if from < to { Span { from, to } } else { none }
}

pub fn Span.has(self, at: Int) -> Bool { @from <= at < @to }

pub fn Span.length(self) -> Int { @to - @from }

pub fn Span.show(self) -> Text { "from={show(@from)} to={show(@to)}" }
