// What the answer to CHECK means, in terms of what's stored. The numbers here are README.md's, and
// not the code's constants, so that a slip in one of those doesn't change the claims too.
part of assessment

// Whether this counts a server's seconds from `start` on. One is expected if it's over a minute
// old, and the server was on duty and not in maintenance. It's missing if there's also no report on
// it.
spec fn is_coverage_of(
  seconds: Coverage,
  state: State,
  service: Name,
  server: Name,
  start: Int,
  now: Second,
) -> Bool {
  all_time = range_list(0, timeline.end_of_time)
  seconds.expected == all_time.count(at => is_expected(state, service, server, start, now, at))
    and seconds.missing == all_time.count(at => {
      is_expected(state, service, server, start, now, at)
        and not state.logbook.has_heard(service, server, at)
    })
}

spec fn is_expected(
  state: State,
  service: Name,
  server: Name,
  start: Int,
  now: Second,
  at: Int,
) -> Bool {
  start <= at < now - 60
    and state.roster.is_on_duty(service, server, at)
    and not state.is_in_maintenance(service, at)
}

spec fn are_attended(servers: [Server], state: State, service: Name, now: Second) -> Bool {
  state.roster.is_listed_by(servers.map(it => it.name), service)
    and every server in servers { server.is_as_stored(state, service, now) }
}

spec fn Server.is_as_stored(self, state: State, service: Name, now: Second) -> Bool {
  @is_on_duty == state.roster.is_on_duty(service, @name, now)
    and is_coverage_of(
      @coverage,
      state,
      service,
      @name,
      timeline.minutes_ago(now, 30 * 24 * 60),
      now,
    )
    and is_coverage_of(@recent_coverage, state, service, @name, now - 60 - 300, now)
}

// Not one second of the month's silence goes unnoticed.
spec fn notices_all_silence(servers: [Server], state: State, service: Name, now: Second) -> Bool {
  every name: Name, at: Second {
    if is_expected(state, service, name, timeline.minutes_ago(now, 30 * 24 * 60), now, at)
        and not state.logbook.has_heard(service, name, at) {
      any server in servers { server.name == name and server.coverage.missing > 0 }
    }
  }
}

proof fn one_silent_second(
  seconds: Coverage,
  state: State,
  service: Name,
  server: Name,
  start: Int,
  now: Second,
  at: Second,
) {
  require is_coverage_of(seconds, state, service, server, start, now)
  require is_expected(state, service, server, start, now, at),
    not state.logbook.has_heard(service, server, at)
  claim seconds.missing > 0

  prove range_list(0, timeline.end_of_time)[at] == at
}

proof fn silence_is_noticed(servers: [Server], state: State, service: Name, now: Second) {
  require are_attended(servers, state, service, now)
  claim notices_all_silence(servers, state, service, now)

  start = timeline.minutes_ago(now, 30 * 24 * 60)
  prove every name: Name, at: Second {
    if is_expected(state, service, name, start, now, at)
        and not state.logbook.has_heard(service, name, at) {
      any server in servers { server.name == name and server.coverage.missing > 0 }
    }
  } by {
    if servers.first_where(it => it.name == name) is some(server) {
      one_silent_second(server.coverage, state, service, name, start, now, at)
    }
  }
}

proof fn coverage_agrees(
  attendance: Attendance,
  judged: Spans,
  state: State,
  service: Name,
  server: Name,
  start: Int,
  now: Second,
) {
  require every at in 0..timeline.end_of_time {
    (judged.has(at) and attendance.duty.has(at))
        == is_expected(state, service, server, start, now, at)
      and attendance.reported.has(at) == state.logbook.has_heard(service, server, at)
  }

  claim every seconds: Coverage {
    if attendance.is_counted_by(seconds, judged) {
      is_coverage_of(seconds, state, service, server, start, now)
    }
  }
}
