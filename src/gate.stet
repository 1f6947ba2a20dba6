// Decides whether a service may be deployed.
import ./budget { Budget, Counts, Target }
import ./burn { Alarm, Spending }
import ./coverage { Coverage, MinCoverage }

// What's known about a service's rolling month.
pub data Evidence {
  target: Target,
  min_coverage: MinCoverage,
  counts: Counts,
  spending: Spending,
  servers_on_duty: Size,
  coverage: Coverage,
  recent_coverage: Coverage,
  has_recent_loss: Bool,
  is_clock_behind: Bool,
}

pub fn Evidence.has_alarm(self, alarm: Alarm) -> Bool { alarm.is_raised(@target, @spending) }

pub type Objection =
  | no_requests   // No request has been counted.
  | exhausted     // The budget can't afford another failure.
  | burning       // The fast or the medium alarm is raised. The slow one is only a warning.
  | no_servers    // No server is expected to report, so nothing would notice a bad release.
  | low_coverage  // Too much of the month is missing.
  | silent        // Too much of the last few minutes is missing.
  | lost_reports  // A report on the last few minutes was thrown away.
  | clock_behind  // The clock has gone back, so new reports are probably being refused.

fn Objection.applies(self, evidence: Evidence) -> Bool {
  match self {
    :no_requests => evidence.counts.total() == 0
    :exhausted =>
      evidence.counts.total() > 0 and Budget(evidence.target, evidence.counts).remaining <= 0
    :burning => evidence.has_alarm(:fast) or evidence.has_alarm(:medium)
    :no_servers => evidence.servers_on_duty == 0
    :low_coverage => not evidence.coverage.meets(evidence.min_coverage)
    :silent => not evidence.recent_coverage.meets(evidence.min_coverage)
    :lost_reports => evidence.has_recent_loss
    :clock_behind => evidence.is_clock_behind
  }
}

spec fn is_covered(seconds: Coverage, minimum: MinCoverage) -> Bool {
  seconds.missing * 1_000_000 <= seconds.expected * (1_000_000 - minimum.units)
}

pub spec fn Evidence.allows_deploy(self) -> Bool {
  can_afford_a_failure = budget.keeps_promise(@target, @counts.good - 1, @counts.bad + 1)
  is_burning = @has_alarm(:fast) or @has_alarm(:medium)
  is_watched = @servers_on_duty > 0
    and is_covered(@coverage, @min_coverage)
    and is_covered(@recent_coverage, @min_coverage)
  is_losing_reports = @has_recent_loss or @is_clock_behind
  can_afford_a_failure and not is_burning and is_watched and not is_losing_reports
}

// A deploy is allowed if there are none.
pub fn objections(evidence: Evidence) -> List<Objection> {
  claim result.is_empty() == evidence.allows_deploy()

  Objection.all.filter(objection => objection.applies(evidence))
}
