// Taking a server's report, and counting it.
part of state

// Records a report, or returns why it's refused. That isn't a failure, since the store would then
// discard what a refused report leaves behind.
pub fn State.receive(edit self, report: Report, now: Second) -> Refusal? {
  spec was = old self
  spec is_valid = was.logbook.is_valid()

  // This names the refusals that aren't losses, so that any other has to be one. A report from the
  // future is sent again, and the other two aren't part of any service's month.
  spec is_thrown_away = result is some(why) and why is not :future | :too_old | :unknown_service
  spec is_loss = is_thrown_away and not was.excuses(report) and not was.logbook.is_repeat(report)
  claim if result is none { State.record(report: report) returned _ }
  claim if is_valid {
    (result == :conflict)
      == (was.objectives.row(report.service) is not none
        and report.is_timely(now)
        and was.logbook.is_conflict(report))
  }

  // **A loss is kept** under the reason that the reply gives. It changes nothing else, except that
  // a report that's too long makes its server expected.
  claim if is_valid and is_loss {
    every reason: Reason {
      if result?.name == reason.name { @losses.has_added(was.losses, report, reason, now) }
    }
  }

  claim if is_valid and not is_loss { identical(@losses, was.losses) }
  claim if is_thrown_away {
    identical(self, State { ..was, losses: @losses, roster: @roster })
  }

  claim if is_thrown_away and result != :too_long { identical(@roster, was.roster) }

  // **No recent loss goes unseen,** whatever was kept before it, and under whatever date.
  claim if is_valid and is_loss and report.span.to > now - 600 {
    @losses.has_recent(report.service, now)
  }

  // **An earlier report doesn't undo a sign-off,** and a refused one takes nobody off duty.
  claim if was.roster.is_valid() {
    @roster.keeps_signed_off(was.roster, report.service, report.server, report.span.from)
  }

  // **No report makes its server expected after a removal that it began before.**
  claim if was.roster.is_valid() {
    @roster.keeps_removed(was.roster, report.service, report.server, report.span.from)
  }

  claim if result is not none {
    @roster.only_adds_duty(was.roster, report.service, report.server, now)
  }

  // **A refusal leaves no silence from before its report began,** unless the service is reporting.
  claim if result is not none and not was.is_reporting(report.service, now) {
    @roster.only_adds_duty(was.roster, report.service, report.server, report.span.from)
  }

  // **If it is, a server that's refused for its times is expected at once,** unless it has left.
  claim if result is some(:future | :too_long)
      and was.is_reporting(report.service, now)
      and was.roster.is_valid()
      and was.roster.has_not_left_since(report.service, report.server, report.span.from)
      and report.span.from >= timeline.minutes_ago(now, 30 * 24 * 60)
      and now < timeline.end_of_time {
    @roster.is_on_duty(report.service, report.server, now)
  }

  @record_or_notice(report, now) catch refusal {
    if losses.reason_for(refusal) is some(reason) and @is_worth_counting(report) {
      @losses.add(report, reason, now)
    }

    return refusal
  }

  none
}

// Counts a report, unless it's a repeat. Whether it's excused is settled here, once, so that no
// later maintenance can take its failures back.
pub fn State.record(edit self, report: Report, now: Second) {
  spec was = old self
  spec span = report.span
  spec is_valid = was.logbook.is_valid()
  spec is_new = was.logbook.is_new(report)
  spec is_repeat = was.logbook.is_repeat(report)
  spec is_excused = was.excuses(report)
  spec ends_duty = is_new
    and report.is_sign_off
    and not was.roster.has_word_since(report.service, report.server, span.to)

  // **No good report is refused,** and a conflict or an overlap is.
  claim if is_valid {
    succeeds
      == (was.objectives.row(report.service) is not none
        and report.is_timely(now)
        and (is_repeat or (is_new and was.roster.has_room_for(report.service, report.server))))
  }

  // **A new report is counted in full,** in the minute of its last second and nowhere else. It
  // counts against the budget unless every second of it was already in maintenance.
  claim if is_valid and succeeds and is_new {
    if is_excused {
      identical(@history, was.history)
        and @excused.has_added(was.excused, report.service, span.to - 1, report.counts)
    } else {
      identical(@excused, was.excused)
        and @history.has_added(was.history, report.service, span.to - 1, report.counts)
    }
  }

  // **It counts once.** From then on it's a repeat, and a report on any of its seconds changes
  // nothing.
  claim if is_valid and succeeds { @logbook.is_repeat(report) }
  claim if is_valid and not is_new { identical(self, was) }
  claim if fails { identical(self, was) }

  // **It's remembered,** to judge the clock by, and to compare repeats with if it ends last.
  claim if is_valid and succeeds and is_new {
    @clock_behind_ends.row(report.service) == span.to
      and @logbook.has_as_last(report)
        == was.logbook.ends_by(report.service, report.server, span.to)
  }

  // **Its server is on duty** from its first second, so that any later silence is missing. But a
  // report from before a retirement, a removal or a sign-off doesn't bring the server back.
  claim if is_valid and succeeds and is_new and was.roster.is_valid() {
    @roster.is_on_duty(report.service, report.server, span.from)
  }

  claim if was.roster.is_valid() {
    @roster.keeps_retired(was.roster, report.service, report.server, span.from)
      and @roster.keeps_removed(was.roster, report.service, report.server, span.from)
  }

  claim @roster.keeps_signed_off(was.roster, report.service, report.server, span.from)

  // **A sign-off ends its server's duty** until the next second that it has reported on, unless
  // there's newer word of it. No other duty is ever lost, past or future.
  claim if is_valid and succeeds and ends_duty {
    every at in span.to..timeline.end_of_time {
      if @logbook.is_silent(report.service, report.server, span.to, at + 1) {
        not @roster.is_on_duty(report.service, report.server, at)
      }
    }
  }

  claim if is_valid {
    every service: Name, server: Name, at: Second {
      if was.roster.is_on_duty(service, server, at)
          and not @roster.is_on_duty(service, server, at) {
        ends_duty
          and service == report.service
          and server == report.server
          and at >= span.to
          and @logbook.is_silent(service, server, span.to, at + 1)
      }
    }
  }

  // These are its part in the rules that every change has to keep.
  claim if is_valid { @logbook.is_valid() }
  claim if is_valid { counts_only_new_seconds(was, self) }
  claim if is_valid { remembers_what_it_counted(was, self) }
  claim if was.roster.is_valid() { @roster.is_valid() }
  claim keeps_past_duty(was, self, now)
  claim if is_valid { only_reports_add_absence(was, self) }
  claim if is_valid { only_reports_add_past_duty(was, self, now) }
  claim if is_valid { keeps_repeats(was, self, now) }
  claim if is_valid { keeps_last_reports(was, self, now) }
  claim if is_valid { only_reports_move_clock_behind_end(was, self, now) }

  _ = @objective(report.service)
  report.check_time(now)
  match @logbook.compare(report) {
    :repeat => return
    :conflict => fail Refusal.conflict
    :overlap => fail Refusal.overlap
    :new => {}
  }

  // This can refuse the report, so it comes before any other edit.
  @roster.enlist(report.service, report.server, report.span.from)
  @logbook.add(report)
  if report.is_sign_off {
    next_heard = @logbook.next_heard(report.service, report.server, report.span.to)
    @roster.sign_off(report.service, report.server, report.span.to, next_heard)
  } else {
    @roster.carry_on(report.service, report.server, report.span.to)
  }

  edit destination = if @schedule(report.service).excuses(report.span) {
    @excused
  } else {
    @history
  }

  destination.add(report.service, report.last_second(), report.counts)
  @note_report_end(report.service, report.span.to, now)
}

spec fn State.excuses(self, report: Report) -> Bool {
  every at in report.span.from..report.span.to { @is_in_maintenance(report.service, at) }
}

// Nothing is lost by refusing a report that would be excused, or one that has been counted.
fn State.is_worth_counting(self, report: Report) -> Bool {
  not @schedule(report.service).excuses(report.span) and @logbook.compare(report) != :repeat
}

fn State.record_or_notice(edit self, report: Report, now: Second) {
  @record(report, now) catch refusal {
    // A server whose clock is ahead, or that reports too seldom, has every report refused. Unless
    // it's on the roster, its failures would be left out with nothing shown as missing.
    if refusal is :future | :too_long { @notice(report, now) }
    fail refusal
  }
}

// Expects the server of a report that was refused, so that it shows as missing.
fn State.notice(edit self, report: Report, now: Second) {
  // A report from before a server's retirement doesn't bring it back.
  claim if (old @roster).was_retired_after(report.service, report.server, report.span.from) {
    identical(self, old self)
  }

  Report { service, server, span, .. } = report
  _ = @objective(service)
  if @roster.was_retired_after(service, server, span.from) { return }

  // An older report may be a replay, from a server whose retirement has been forgotten.
  if span.from >= window_start(now, month) {
    // Unless the service's own reports vouch for our clock, that may be the one that's wrong. Then
    // starting from `now` would leave silence from before the server was running.
    since = if @is_clock_vouched_for(service, now) { now } else { max(now, span.from) }
    @roster.notice(service, server, since, span.from)
  }

  // It's only newer than a sign-off if both clocks say so.
  @roster.add_sighting(service, server, min(now, span.from))
}
