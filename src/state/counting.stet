// Whether a report is accepted, and what it then changes.
part of state

// Counts a report, unless it's a repeat. Whether it's excused is settled here, once, so that no
// later maintenance can take its failures back.
pub fn State.record(edit self, report: Report, now: Second) {
  spec was = old self
  spec span = report.span
  spec is_valid = was.logbook.is_valid()
  spec is_new = was.logbook.is_new(report)
  spec is_repeat = was.logbook.is_repeat(report)
  spec is_excused = was.excuses(report)
  spec ends_duty = is_new
    and report.is_sign_off
    and not was.roster.has_sighting_since(report.service, report.server, span.to)

  // **No good report is refused,** and a conflict or an overlap is.
  claim if is_valid {
    succeeds
      == (was.objectives.row(report.service) is not none
        and report.is_timely(now)
        and (is_repeat or (is_new and was.roster.has_room_for(report.service, report.server))))
  }

  // **A new report is counted in full,** in the minute of its last second and nowhere else. It
  // counts against the budget unless every second of it was already in maintenance.
  claim if is_valid and succeeds and is_new {
    if is_excused {
      identical(@history, was.history)
        and @excused.has_added(was.excused, report.service, span.to - 1, report.counts)
    } else {
      identical(@excused, was.excused)
        and @history.has_added(was.history, report.service, span.to - 1, report.counts)
    }
  }

  // **It counts once.** From then on it's a repeat, and a report on any of its seconds changes
  // nothing.
  claim if is_valid and succeeds { @logbook.is_repeat(report) }
  claim if is_valid and not is_new { identical(self, was) }
  claim if fails { identical(self, was) }

  // **It's remembered,** to judge the clock by, and to compare repeats with if it ends last.
  claim if is_valid and succeeds and is_new {
    @clock_behind_ends.row(report.service) == span.to
      and @logbook.has_as_last(report)
        == was.logbook.ends_by(report.service, report.server, span.to)
  }

  // **Its server is on duty** from its first second, so that any later silence is missing. But a
  // report from before a retirement, a removal or a sign-off doesn't bring the server back.
  claim if is_valid and succeeds and is_new and was.roster.is_valid() {
    @roster.is_on_duty(report.service, report.server, span.from)
  }

  claim if was.roster.is_valid() {
    @roster.keeps_retired(was.roster, report.service, report.server, span.from)
      and @roster.keeps_removed(was.roster, report.service, report.server, span.from)
  }

  claim @roster.keeps_signed_off(was.roster, report.service, report.server, span.from)

  // **A sign-off ends its server's duty** until the next second that it has reported on, unless
  // there's a newer sighting of it. No other duty is ever lost, past or future.
  claim if is_valid and succeeds and ends_duty {
    every at in span.to..timeline.end_of_time {
      if @logbook.is_silent(report.service, report.server, span.to, at + 1) {
        not @roster.is_on_duty(report.service, report.server, at)
      }
    }
  }

  claim if is_valid {
    every service: Name, server: Name, at: Second {
      if was.roster.is_on_duty(service, server, at)
          and not @roster.is_on_duty(service, server, at) {
        ends_duty
          and service == report.service
          and server == report.server
          and at >= span.to
          and @logbook.is_silent(service, server, span.to, at + 1)
      }
    }
  }

  // These are its part in the rules that every change has to keep.
  claim if is_valid { @logbook.is_valid() }
  claim if is_valid { counts_only_new_seconds(was, self) }
  claim if is_valid { remembers_what_it_counted(was, self) }
  claim if was.roster.is_valid() { @roster.is_valid() }
  claim keeps_past_duty(was, self, now)
  claim if is_valid { only_reports_add_absence(was, self) }
  claim if is_valid { only_reports_add_past_duty(was, self, now) }
  claim if is_valid { keeps_repeats(was, self, now) }
  claim if is_valid { keeps_last_reports(was, self, now) }
  claim if is_valid { only_reports_move_clock_behind_end(was, self, now) }

  _ = @objective(report.service)
  report.check_time(now)
  match @logbook.compare(report) {
    :repeat => return
    :conflict => fail Refusal.conflict
    :overlap => fail Refusal.overlap
    :new => {}
  }

  // This can refuse the report, so it comes before any other edit.
  @roster.expect_on_report(report.service, report.server, report.span.from)
  @logbook.add(report)
  if report.is_sign_off {
    next_heard = @logbook.next_heard(report.service, report.server, report.span.to)
    @roster.sign_off(report.service, report.server, report.span.to, next_heard)
  } else {
    @roster.clear_final_sign_off(report.service, report.server, report.span.to)
  }

  edit destination = if @schedule(report.service).excuses(report.span) {
    @excused
  } else {
    @history
  }

  destination.add(report.service, report.last_second(), report.counts)
  @note_report_end(report.service, report.span.to, now)
}
