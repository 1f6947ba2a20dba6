// The stored data, and the rules that every change to it has to follow. The changes themselves are
// in its parts, in state/.
part state/change_rules, state/clocks, state/counting, state/expiring, state/orders, state/receiving

import server/saved_state
import server/store
import ./budget { Counts, Target }
import ./calendar { Calendar }
import ./coverage { MinCoverage }
import ./history { History }
import ./logbook { Logbook }
import ./losses { Losses, Reason }
import ./maintenance { Schedule }
import ./names { Name }
import ./refusal { Refusal }
import ./reports { Report }
import ./roster { Roster }
import ./timeline { day, hour_start, minute, month, Second, Span, window_start }

const max_services = 1_000

pub data Objective { target: Target, min_coverage: MinCoverage = coverage.usual_minimum }

pub type State {
  pub readonly objectives: store.Table<Name, Objective> = store.Table(max_rows: max_services),
  pub readonly history: History = History(),
  pub readonly excused: History = History(),  // The requests that were made during maintenance.
  schedules: store.Table<Name, Schedule> = store.Table(),
  pub readonly logbook: Logbook = Logbook(),
  pub readonly roster: Roster = Roster(),
  pub readonly losses: Losses = Losses(),

  // The next three come from the ends of counted or excused reports, and each judges the clock in
  // its own way. state/clocks.stet keeps them.

  // The latest end of all, from any service. Expiry goes by no later date than this.
  expiry_guard: Second = 0,

  // The end of the report that each service counted last, in order of arrival. While it's ahead of
  // the clock, CHECK says `clock_behind`. The latest end won't do, since one report under a date
  // far in the future would stop deploys until then.
  pub readonly clock_behind_ends: store.Table<Name, Second> = store.Table(),

  // Each service's latest end, which a late report doesn't lower. While it's recent, it vouches for
  // the clock. It starts again if a report is counted while it's ahead of the clock.
  vouching_ends: store.Table<Name, Second> = store.Table(),

  // The services that have no objective any more, but may still have data to expire.
  removed: store.Table<Name, ()> = store.Table(),
  calendar: Calendar = Calendar(),
}

// These keep the names that they were first saved under.
pub State is store.Tables {
  expiry_guard as "latest_report"
  clock_behind_ends as "newest_ends"
  vouching_ends as "latest_ends"
}

pub const database = saved_state.Database<State>.new()

pub fn State.new() -> State { State {} }

pub State is saved_state.Stored {
  // This runs after every change, and nothing is saved if a rule is broken.
  fn rules(before: State, after: State, edit tx: saved_state.Tx) {
    now = timeline.second(tx.now)
    month_start = window_start(now, month)
    keeps_failures = after.history.keeps_failures_of(before.history, month_start)
    kept_failures = tx.keeps_rule("a recorded failure is kept for its whole month", keeps_failures)
    proved require kept_failures

    // These never run. They're proved of every change, including any that's added later.
    if not tx.skips_proof {
      proved require if before.logbook.is_valid() { after.logbook.is_valid() }
      proved require if before.logbook.is_valid() { counts_only_new_seconds(before, after) }
      proved require if before.logbook.is_valid() { remembers_what_it_counted(before, after) }
      proved require keeps_counts(before, after, expiry_limit(before, now))
      proved require keeps_past_maintenance(before, after, now)
      proved require if before.roster.is_valid() { after.roster.is_valid() }
      proved require keeps_past_duty(before, after, now)
      proved require if before.logbook.is_valid() { only_reports_add_absence(before, after) }
      proved require if before.logbook.is_valid() { only_reports_add_past_duty(before, after, now) }
      proved require if before.logbook.is_valid() { keeps_repeats(before, after, now) }
      proved require if before.logbook.is_valid() { keeps_last_reports(before, after, now) }
      proved require if before.logbook.is_valid() {
        only_reports_move_clock_behind_end(before, after, now)
      }

      proved require keeps_losses(before, after, now)
      proved require keeps_removals(before, after, now)
    }
  }
}

pub fn State.objective(self, service: Name) -> Objective {
  @objectives.get(service) else fail Refusal.unknown_service
}

pub fn State.schedule(self, service: Name) -> Schedule { @schedules.get(service) else Schedule() }

pub spec fn State.is_in_maintenance(self, service: Name, at: Int) -> Bool {
  @schedules.row(service) is some(schedule) and schedule.windows.has(at)
}

spec fn State.excuses(self, report: Report) -> Bool {
  every at in report.span.from..report.span.to { @is_in_maintenance(report.service, at) }
}
