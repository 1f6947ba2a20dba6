// Answers a release script's CHECK.
import ./budget { Budget, Percent }
import ./gate { Evidence }
import ./history
import ./names { Name }
import ./state { State }
import ./timeline { month, Second, window_start }

pub data Assessment { evidence: Evidence }

pub fn assess(state: State, service: Name, now: Second) -> Assessment {
  objective = state.objective(service)
  month_start = window_start(now, month)
  minutes = state.history.minutes_since(service, month_start)
  counts = history.total_since(minutes, month_start)
  Assessment { evidence: Evidence { target: objective.target, counts } }
}

// The verdict comes first, so that a script need only read one line.
pub fn Assessment.reply(self) -> Text {
  Evidence { target, counts } = @evidence
  Budget { allowed, remaining } = Budget(target, counts)
  var lines: List<Text> = [
    verdict(@evidence),
    "objective target={show_percent(target)}",
    "requests good={counts.good} bad={counts.bad}",
    "budget allowed={allowed} remaining={remaining}",
  ]
  lines.push("END")
  lines.join("\n")
}

fn verdict(evidence: Evidence) -> Text {
  objections = gate.objections(evidence)
  if objections.is_empty() { "ALLOW" } else { "DENY {objections.map(it => it.name).join(" ")}" }
}

fn show_percent(percent: Percent) -> Text { "{percent.text().without_trailing_zeros()}%" }
