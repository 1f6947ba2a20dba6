// Taking a server's report, and all that a refused one does. counting.stet has what an accepted one
// does.
part of state

// Records a report, or returns why it's refused. That isn't a failure, since the store would then
// discard what a refused report leaves behind.
pub fn State.receive(edit self, report: Report, now: Second) -> Refusal? {
  spec was = old self
  spec is_valid = was.logbook.is_valid()

  // This names the refusals that aren't losses, so that any other has to be one. A report from the
  // future is sent again, and the other two aren't part of any service's month.
  spec is_thrown_away = result is some(why) and why is not :future | :too_old | :unknown_service
  spec is_loss = is_thrown_away and not was.excuses(report) and not was.logbook.is_repeat(report)
  claim if result is none { State.record(report: report) returned _ }
  claim if is_valid {
    (result == :conflict)
      == (was.objectives.row(report.service) is not none
        and report.is_timely(now)
        and was.logbook.is_conflict(report))
  }

  // **A loss is kept** under the reason that the reply gives. It changes nothing else, except that
  // a report that's too long makes its server expected.
  claim if is_valid and is_loss {
    every reason: Reason {
      if result?.name == reason.name { @losses.has_added(was.losses, report, reason, now) }
    }
  }

  claim if is_valid and not is_loss { identical(@losses, was.losses) }
  claim if is_thrown_away {
    identical(self, State { ..was, losses: @losses, roster: @roster })
  }

  claim if is_thrown_away and result != :too_long { identical(@roster, was.roster) }

  // **No recent loss goes unseen,** whatever was kept before it, and under whatever date.
  claim if is_valid and is_loss and report.span.to > now - 600 {
    @losses.has_recent(report.service, now)
  }

  // **An earlier report doesn't undo a sign-off,** and a refused one takes nobody off duty.
  claim if was.roster.is_valid() {
    @roster.keeps_signed_off(was.roster, report.service, report.server, report.span.from)
  }

  // **No report makes its server expected after a removal that it began before.**
  claim if was.roster.is_valid() {
    @roster.keeps_removed(was.roster, report.service, report.server, report.span.from)
  }

  claim if result is not none {
    @roster.only_adds_duty(was.roster, report.service, report.server, now)
  }

  // **A refusal leaves no silence from before its report began,** unless the service is reporting.
  claim if result is not none and not was.is_reporting(report.service, now) {
    @roster.only_adds_duty(was.roster, report.service, report.server, report.span.from)
  }

  // **If it is, a server that's refused for its times is expected at once,** unless it has left.
  claim if result is some(:future | :too_long)
      and was.is_reporting(report.service, now)
      and was.roster.is_valid()
      and was.roster.has_not_left_since(report.service, report.server, report.span.from)
      and report.span.from >= timeline.minutes_ago(now, 30 * 24 * 60)
      and now < timeline.end_of_time {
    @roster.is_on_duty(report.service, report.server, now)
  }

  @record(report, now) catch reason { return @refuse(report, reason, now) }
  none
}

// A refused report may make its server expected, and may be a loss. Returns the reason to reply
// with, which becomes `full` if there's no room to expect the server.
fn State.refuse(edit self, report: Report, reason: Refusal, now: Second) -> Refusal {
  var refusal = reason

  // A server whose clock is ahead, or that reports too seldom, has every report refused. Unless
  // it's on the roster, its failures would be left out with nothing shown as missing.
  if reason is :future | :too_long {
    @expect_refused_server(report, now) catch no_room { refusal = no_room }
  }

  // Nothing is lost by refusing a report that would be excused, or one that has been counted.
  if losses.reason_for(refusal) is some(loss_reason)
      and not @schedule(report.service).excuses(report.span)
      and @logbook.compare(report) != :repeat {
    @losses.add(report, loss_reason, now)
  }

  refusal
}

// Puts a refused report's server on duty, unless the report is outdated.
fn State.expect_refused_server(edit self, report: Report, now: Second) {
  spec was = old @roster
  spec from = report.span.from
  spec expected_from = if (old self).is_reporting(report.service, now) {
    now
  } else {
    max(now, from)
  }

  claim if fails { identical(self, old self) }
  claim if was.is_valid() { @roster.is_valid() }

  // It only adds duty for its own server, and does so unless that has left since the report began.
  claim @roster.adds_no_absence(was)
    and @roster.only_adds_duty(was, report.service, report.server, expected_from)
  claim if succeeds
      and was.is_valid()
      and was.has_not_left_since(report.service, report.server, from)
      and from >= timeline.minutes_ago(now, 30 * 24 * 60)
      and expected_from < timeline.end_of_time {
    @roster.is_on_duty(report.service, report.server, expected_from)
  }

  // A report from before a retirement, a sign-off or a removal doesn't bring its server back.
  claim if was.was_retired_after(report.service, report.server, from) { identical(self, old self) }
  claim if was.is_valid() {
    @roster.keeps_signed_off(was, report.service, report.server, from)
  }

  claim if was.is_valid() {
    @roster.keeps_removed(was, report.service, report.server, from)
  }

  Report { service, server, span, .. } = report
  report_start = span.from

  // Unless the service's own reports vouch for our clock, that may be the one that's wrong. Then
  // starting from `now` would leave silence from before the server was running.
  duty_start = if @is_clock_vouched_for(service, now) { now } else { max(now, report_start) }

  // A report is outdated if it began before any of these four. One from before the month may be a
  // replay, from a server whose retirement has been forgotten. A removal is only later than
  // `duty_start` if the clock was or is wrong, and that hides no server.
  next_removal = @roster.removed_after(service, report_start)
  is_before_month = report_start < window_start(now, month)
  is_before_retirement = @roster.was_retired_after(service, server, report_start)
  is_before_removal = next_removal is some(removed_at) and removed_at <= duty_start
  is_before_sign_off =
    @roster.absence_at(service, server, duty_start) is some(absence) and report_start < absence.from
  if not (is_before_month or is_before_retirement or is_before_removal or is_before_sign_off) {
    @roster.expect_on_report(service, server, duty_start)

    // If its clock is ahead, it may have signed off at a time that hasn't come yet.
    if next_removal is none {
      @roster.end_absences(service, server, duty_start, signed_off_by: report_start)
    }
  }

  // This wins over an earlier sign-off that has yet to arrive. It's only the newer of the two if
  // both clocks say so.
  if not is_before_retirement {
    @roster.add_sighting(service, server, min(now, report_start))
  }
}
