// How quickly a budget is being spent. At a rate of 1, a month's budget lasts exactly the month.
import ./budget { Counts, million, Target }
import ./history { Minute }
import ./timeline { day, hour, minute, Second }

pub type Rate = Decimal(2)

pub table Window | length: Size | label: Str {
  five_minutes   | 5 * minute   | "5m"
  half_hour      | 30 * minute  | "30m"
  one_hour       | hour         | "1h"
  six_hours      | 6 * hour     | "6h"
  three_days     | 3 * day      | "3d"
}

// Where README.md says that a window begins. It's apart from the table so that it checks the table.
pub spec fn Window.start(self, now: Second) -> Int {
  timeline.minutes_ago(now, match self {
    :five_minutes => 5
    :half_hour => 30
    :one_hour => 60
    :six_hours => 360
    :three_days => 4_320
  })
}

// An alarm's long window shows that the spending is large, and its short one that it hasn't
// stopped. At these rates, the long windows spend 2%, 5% and 10% of a month's budget.
pub table Alarm | long: Window | short: Window | threshold: Rate {
  fast          | :one_hour    | :five_minutes | 14.4
  medium        | :six_hours   | :half_hour    | 6
  slow          | :three_days  | :six_hours    | 1
}

// The requests in each window.
pub type Spending { by_window: List<Counts> } where by_window.size == Window.all.size

pub fn Spending.new(minutes: [Minute], now: Second) -> Spending {
  claim every window: Window {
    history.is_sum(result.counts(window), minutes, window.start(now), timeline.end_of_time + 60)
  }

  Spending {
    by_window: Window.all.map(window => {
      history.total_since(minutes, timeline.window_start(now, window.length))
    }),
  }
}

pub fn Spending.counts(self, window: Window) -> Counts { @by_window[Int(window)] }

// The rate, rounded down, or none if there were no requests.
pub fn rate(target: Target, counts: Counts) -> Rate? {
  claim (result is none) == (counts.total() == 0)
  claim if result is some(found) {
    is_at_least(target, counts, found.units) and not is_at_least(target, counts, found.units + 1)
  }

  if counts.total() == 0 { return none }
  allowed_millionths = i128(counts.total()) * (million - target.units)
  Rate.units(Int(i128(counts.bad) * million * 100 / allowed_millionths))
}

// Whether the share of requests that failed is at least `hundredths` / 100 times the share that
// may.
spec fn is_at_least(target: Target, counts: Counts, hundredths: Int) -> Bool {
  counts.bad * 1_000_000 * 100
    >= hundredths * ((counts.good + counts.bad) * (1_000_000 - target.units))
}

// An empty short window doesn't clear an alarm, since silence doesn't show that the failures have
// stopped.
pub fn Alarm.is_raised(self, target: Target, spending: Spending) -> Bool {
  spec long = spending.counts(@long)
  spec short = spending.counts(@short)
  claim result
    == (long.total() > 0
      and is_at_least(target, long, @threshold.units)
      and is_at_least(target, short, @threshold.units))

  long_rate = rate(target, spending.counts(@long)) else return false
  has_recovered =
    rate(target, spending.counts(@short)) is some(short_rate) and short_rate < @threshold
  long_rate >= @threshold and not has_recovered
}
