// The terms of the rules that are proved of every change. Each compares the state before a change
// with the state after it, and `State.rules` lists them.
part of state

pub proof fn new_logbook_is_valid() { claim State {}.logbook.is_valid() }

pub proof fn new_roster_is_valid() { claim State {}.roster.is_valid() }

// A minute's counts only go up when a server reports on one of its seconds for the first time. So
// neither a repeat nor silence adds anything.
spec fn counts_only_new_seconds(before: State, after: State) -> Bool {
  every service: Name, at: Second {
    if after.history.has_more_than(before.history, service, at)
        or after.excused.has_more_than(before.excused, service, at) {
      any server: Name, second: Second {
        second / 60 == at / 60 and is_newly_heard(before, after, service, server, second)
      }
    }
  }
}

// A second stays in the logbook for as long as its minute has any counts, whatever the clock says.
spec fn remembers_what_it_counted(before: State, after: State) -> Bool {
  every service: Name, server: Name, at: Second {
    if before.logbook.has_heard(service, server, at)
        and not after.logbook.has_heard(service, server, at) {
      after.history.counts_at(service, at) == Counts {}
        and after.excused.counts_at(service, at) == Counts {}
    }
  }
}

// No count of a minute from `start` on is lowered, whether it's good or bad, or excused or not.
spec fn keeps_counts(before: State, after: State, start: Int) -> Bool {
  every service: Name, at: Second {
    if at >= start {
      not before.history.has_more_than(after.history, service, at)
        and not before.excused.has_more_than(after.excused, service, at)
    }
  }
}

// A second that has passed never goes into maintenance, and only comes out once its month is over.
spec fn keeps_past_maintenance(before: State, after: State, now: Second) -> Bool {
  every service: Name, at: Second {
    if at < now and after.is_in_maintenance(service, at) != before.is_in_maintenance(service, at) {
      before.is_in_maintenance(service, at) and at < timeline.minutes_ago(now, 30 * 24 * 60)
    }
  }
}

// A server's past time on duty is kept for its month, so that its silence can't be excused. The
// one exception is an absence, which the next rule limits.
spec fn keeps_past_duty(before: State, after: State, now: Second) -> Bool {
  every service: Name, server: Name, at: Second {
    if timeline.minutes_ago(now, 30 * 24 * 60) <= at < now
        and before.roster.is_on_duty(service, server, at) {
      after.roster.is_on_duty(service, server, at) or after.roster.is_absent(service, server, at)
    }
  }
}

// A server only becomes absent after a new report of its own, and never for a second that it has
// reported on. `State.record` claims that the report is a sign-off.
spec fn only_reports_add_absence(before: State, after: State) -> Bool {
  every service: Name, server: Name, at: Second {
    if after.roster.is_absent(service, server, at)
        and not before.roster.is_absent(service, server, at) {
      not after.logbook.has_heard(service, server, at) and any second: Second {
        second < at and is_newly_heard(before, after, service, server, second)
      }
    }
  }
}

// Past time on duty only grows when a new report shows that the server was already running by then.
spec fn only_reports_add_past_duty(before: State, after: State, now: Second) -> Bool {
  every service: Name, server: Name, at: Second {
    if at < now
        and after.roster.is_on_duty(service, server, at)
        and not before.roster.is_on_duty(service, server, at) {
      any second: Second {
        second <= at and is_newly_heard(before, after, service, server, second)
      }
    }
  }
}

// A repeat stays one for its month, so sending a counted report again is never a conflict or a
// loss.
spec fn keeps_repeats(before: State, after: State, now: Second) -> Bool {
  every report: Report {
    if before.logbook.is_repeat(report)
        and report.span.from >= timeline.minutes_ago(now, 30 * 24 * 60) {
      after.logbook.is_repeat(report)
    }
  }
}

// A server's last report is kept for its month, or until there's one that ends later.
spec fn keeps_last_reports(before: State, after: State, now: Second) -> Bool {
  every report: Report {
    if before.logbook.has_as_last(report)
        and report.span.from >= timeline.minutes_ago(now, 30 * 24 * 60)
        and after.logbook.ends_by(report.service, report.server, report.span.to) {
      after.logbook.has_as_last(report)
    }
  }
}

// Only a service's own new report changes what `clock_behind` goes by, until that has expired.
spec fn only_reports_move_clock_behind_end(before: State, after: State, now: Second) -> Bool {
  every service: Name {
    is_expired = after.clock_behind_ends.row(service) is none
      and before.clock_behind_ends.row(service) is some(was)
      and may_forget(before, service, was, now)
    if after.clock_behind_ends.row(service) != before.clock_behind_ends.row(service)
        and not is_expired {
      any server: Name, second: Second {
        after.clock_behind_ends.row(service) is some(end)
          and end == second + 1
          and is_newly_heard(before, after, service, server, second)
      }
    }
  }
}

// Nothing clears a loss until it has expired. Only a later one replaces it, unless it's dated over
// 30 seconds ahead.
spec fn keeps_losses(before: State, after: State, now: Second) -> Bool {
  every service: Name, reason: Reason {
    if before.losses.kept(service, reason) is some(was) {
      match after.losses.kept(service, reason) {
        some(loss) => loss == was or loss.at > was.at or was.at > now + 30
        none => may_forget(before, service, was.at, now)
      }
    }
  }
}

// A removal is remembered until it has expired, however often its service is added or removed.
spec fn keeps_removals(before: State, after: State, now: Second) -> Bool {
  every service: Name, at: Second {
    if before.roster.has_removal(service, at) and at >= expiry_limit(before, now) {
      after.roster.has_removal(service, at)
    }
  }
}

// Whether a service has been removed, and a time has expired.
spec fn may_forget(state: State, service: Name, at: Second, now: Second) -> Bool {
  state.objectives.row(service) is none and at < expiry_limit(state, now)
}

// This is 31 days before the clock, the trusted date or the latest report, whichever is earliest.
spec fn expiry_limit(state: State, now: Second) -> Int {
  timeline.minutes_ago(min(min(now, state.calendar.trusted), state.expiry_guard), 31 * 24 * 60)
}

spec fn is_newly_heard(
  before: State,
  after: State,
  service: Name,
  server: Name,
  at: Second,
) -> Bool {
  after.logbook.has_heard(service, server, at) and not before.logbook.has_heard(service, server, at)
}
