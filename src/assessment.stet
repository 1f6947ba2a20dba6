// Answers a release script's CHECK.
part assessment_terms

import ./budget { Budget, Counts, show_percent }
import ./burn { Alarm, Spending, Window }
import ./coverage { Attendance, Coverage }
import ./episodes { Episode }
import ./gate { Evidence }
import ./history { Minute }
import ./losses { Loss, Reason }
import ./names { Name }
import ./spans { Spans }
import ./state { Objective, State }
import ./timeline { month, Second, window_start }

pub data Server { name: Name, is_on_duty: Bool, coverage: Coverage, recent_coverage: Coverage }

pub data Assessment {
  evidence: Evidence,
  excused: Counts,     // The month's requests that were made during maintenance.
  maintenance: Spans,  // From the start of the month on.
  servers: List<Server>,
  episodes: List<Episode>,
  lost: List<(Reason, Loss)>,
}

pub fn assess(state: State, service: Name, now: Second) -> Assessment {
  spec first_second = timeline.minutes_ago(now, 30 * 24 * 60)
  claim succeeds == (state.objectives.row(service) is not none)
  claim if succeeds {
    state.objectives.row(service)
      == Objective { target: result.evidence.target, min_coverage: result.evidence.min_coverage }
  }

  // **Counts.** The month's, and each burn window's, are the sums of the stored minutes.
  claim if succeeds {
    state.history.has_total(result.evidence.counts, service, first_second)
      and state.excused.has_total(result.excused, service, first_second)
      and every window: Window {
        state.history.has_total(result.evidence.spending.counts(window), service, window.start(now))
      }
  }

  // **Coverage.** Each server is listed once, and the totals are the sums of theirs.
  claim if succeeds { are_attended(result.servers, state, service, now) }
  claim if succeeds {
    coverage.is_sum(result.evidence.coverage, result.servers.map(it => it.coverage))
      and coverage.is_sum(
        result.evidence.recent_coverage,
        result.servers.map(it => it.recent_coverage),
      )
      and result.evidence.servers_on_duty == result.servers.count(it => it.is_on_duty)
  }

  claim if succeeds { notices_all_silence(result.servers, state, service, now) }

  // **Episodes.** They're the costliest among the month's stored minutes.
  claim if succeeds {
    any minutes: List<Minute> {
      state.history.is_listed_by(minutes, service, first_second)
        and episodes.are_costliest(result.episodes, result.evidence.target, minutes)
    }
  }

  // **Losses.** The month's are listed, and a recent one is evidence against a deploy.
  claim if succeeds { state.losses.is_listed_by(result.lost, service, now) }
  claim if succeeds {
    result.evidence.has_recent_loss == state.losses.has_recent(service, now)
  }

  // **The clock** is behind if the report that was counted most recently ends too far ahead.
  claim if succeeds {
    result.evidence.is_clock_behind
      == (state.clock_behind_ends.row(service) is some(end) and end > now + 30)
  }

  objective = state.objective(service)
  month_start = window_start(now, month)
  minutes = state.history.minutes_since(service, month_start)
  excused = state.excused.minutes_since(service, month_start)
  proof history.list_adds_up(state.history, minutes, service, month_start)
  proof history.list_adds_up(state.excused, excused, service, month_start)

  maintenance = state.schedule(service).windows.minus(Spans.between(0, month_start))
  servers = assess_servers(state, service, maintenance, now)
  proof silence_is_noticed(servers, state, service, now)
  lost = state.losses.this_month(service, now)
  Assessment {
    evidence: Evidence {
      target: objective.target,
      min_coverage: objective.min_coverage,
      counts: history.total_since(minutes, month_start),
      spending: Spending(minutes, now),
      servers_on_duty: servers.count(server => server.is_on_duty),
      coverage: coverage.total(servers.map(server => server.coverage)),
      recent_coverage: coverage.total(servers.map(server => server.recent_coverage)),
      has_recent_loss: lost.any(((_, loss)) => loss.is_recent(now)),
      is_clock_behind: state.is_clock_behind(service, now),
    },
    excused: history.total_since(excused, month_start),
    maintenance,
    servers,
    episodes: episodes.costliest(objective.target, minutes),
    lost,
  }
}

fn assess_servers(state: State, service: Name, maintenance: Spans, now: Second) -> List<Server> {
  proved require every at: Int {
    if at >= timeline.minutes_ago(now, 30 * 24 * 60) {
      maintenance.has(at) == state.is_in_maintenance(service, at)
    }
  }

  claim are_attended(result, state, service, now)

  month_so_far = coverage.month_so_far(now).minus(maintenance)
  lately = coverage.lately(now).minus(maintenance)
  state.roster.servers_of(service).map(((name, duty)) => {
    attendance = Attendance { duty, reported: state.logbook.spans_of(service, name) }
    proof coverage_agrees(
      attendance,
      month_so_far,
      state,
      service,
      name,
      timeline.minutes_ago(now, 30 * 24 * 60),
      now,
    )
    proof coverage_agrees(attendance, lately, state, service, name, now - 60 - 300, now)
    Server {
      name,
      is_on_duty: duty.has(now),
      coverage: attendance.coverage(month_so_far),
      recent_coverage: attendance.coverage(lately),
    }
  })
}

// The verdict comes first, so that a script need only read one line.
pub fn Assessment.reply(self) -> Text {
  claim result.starts_with(if @evidence.allows_deploy() { "ALLOW\n" } else { "DENY " })

  "{verdict(@evidence)}\n{@details().join("\n")}\nEND"
}

fn Assessment.details(self) -> List<Text> {
  spec evidence = @evidence
  claim result.size >= 8 + @episodes.size

  // Each number is printed under its own label.
  claim result[1] == "requests good={evidence.counts.good} bad={evidence.counts.bad}"
  claim result[2] == "excused good={@excused.good} bad={@excused.bad}"
  claim if Budget(evidence.target, evidence.counts) returns left {
    result[3] == "budget allowed={left.allowed} remaining={left.remaining}"
  }

  claim result[6]
    == "coverage window=30d expected={evidence.coverage.expected} missing={evidence.coverage.missing}"
  claim result[7]
    == "coverage window=5m expected={evidence.recent_coverage.expected} missing={evidence.recent_coverage.missing}"

  claim every i, episode in @episodes { result[8 + i] == episode_line(episode) }

  // Every server with a gap is named.
  claim every server in @servers {
    if server.coverage.missing > 0 { result.has(server.missing_line()) }
  }

  claim every (reason, loss) in @lost { result.has(lost_line(reason, loss)) }

  Evidence { target, min_coverage, counts, .. } = @evidence
  Budget { allowed, remaining } = Budget(target, counts)
  var lines: List<Text> = [
    "objective target={show_percent(target)}% min_coverage={show_percent(min_coverage)}%",
    "requests {show_counts(counts)}",
    "excused {show_counts(@excused)}",
    "budget allowed={allowed} remaining={remaining}",
    burn_line(@evidence),
    alarms_line(@evidence),
    "coverage window=30d {show_coverage(@evidence.coverage)}",
    "coverage window=5m {show_coverage(@evidence.recent_coverage)}",
  ]
  for episode in @episodes { lines.push(episode_line(episode)) }

  for server in @servers {
    if server.coverage.missing > 0 { lines.push(server.missing_line()) }
  }

  for (reason, loss) in @lost { lines.push(lost_line(reason, loss)) }

  for window in @maintenance.list { lines.push("maintenance {window.show()}") }

  lines
}

fn verdict(evidence: Evidence) -> Text {
  claim if evidence.allows_deploy() { result == "ALLOW" } else { result.starts_with("DENY ") }

  objections = gate.objections(evidence)
  if objections.is_empty() { "ALLOW" } else { "DENY {objections.map(it => it.name).join(" ")}" }
}

fn burn_line(evidence: Evidence) -> Text {
  rates = Window.all.map(window => {
    rate = burn.rate(evidence.target, evidence.spending.counts(window))
    "{window.label}={rate.map(it => it.text()) else "none"}"
  })

  "burn {rates.join(" ")}"
}

fn alarms_line(evidence: Evidence) -> Text {
  raised = Alarm.all.filter(alarm => evidence.has_alarm(alarm)).map(alarm => alarm.name)
  if raised.is_empty() { "alarms none" } else { "alarms {raised.join(" ")}" }
}

fn episode_line(episode: Episode) -> Text {
  "episode {episode.span.show()} {show_counts(episode.counts)}"
}

fn Server.missing_line(self) -> Text {
  claim result
    == "missing server={@name} seconds={@coverage.missing} recent={@recent_coverage.missing}"

  "missing server={@name} seconds={@coverage.missing} recent={@recent_coverage.missing}"
}

fn lost_line(reason: Reason, loss: Loss) -> Text {
  "lost reason={reason.name} server={loss.server} at={timeline.show(loss.at)}"
}

fn show_counts(counts: Counts) -> Text { "good={counts.good} bad={counts.bad}" }

fn show_coverage(seconds: Coverage) -> Text {
  "expected={seconds.expected} missing={seconds.missing}"
}
