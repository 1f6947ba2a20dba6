// Answers a release script's CHECK.
import ./budget { Budget, Counts, Percent }
import ./gate { Evidence }
import ./history
import ./names { Name }
import ./spans { Spans }
import ./state { State }
import ./timeline { month, Second, window_start }

pub data Assessment {
  evidence: Evidence,
  excused: Counts,     // The month's requests that were made during maintenance.
  maintenance: Spans,  // From the start of the month on.
}

pub fn assess(state: State, service: Name, now: Second) -> Assessment {
  objective = state.objective(service)
  month_start = window_start(now, month)
  minutes = state.history.minutes_since(service, month_start)
  counts = history.total_since(minutes, month_start)
  Assessment {
    evidence: Evidence { target: objective.target, counts },
    excused: history.total_since(state.excused.minutes_since(service, month_start), month_start),
    maintenance: state.schedule(service).windows.minus(Spans.between(0, month_start)),
  }
}

// The verdict comes first, so that a script need only read one line.
pub fn Assessment.reply(self) -> Text {
  Evidence { target, counts } = @evidence
  Budget { allowed, remaining } = Budget(target, counts)
  var lines: List<Text> = [
    verdict(@evidence),
    "objective target={show_percent(target)}",
    "requests good={counts.good} bad={counts.bad}",
    "excused good={@excused.good} bad={@excused.bad}",
    "budget allowed={allowed} remaining={remaining}",
  ]
  for window in @maintenance.list { lines.push("maintenance {window.show()}") }

  lines.push("END")
  lines.join("\n")
}

fn verdict(evidence: Evidence) -> Text {
  objections = gate.objections(evidence)
  if objections.is_empty() { "ALLOW" } else { "DENY {objections.map(it => it.name).join(" ")}" }
}

fn show_percent(percent: Percent) -> Text { "{percent.text().without_trailing_zeros()}%" }
