// Answers SERVERS.
import ./assessment { Server }
import ./names { Name }
import ./state { State }
import ./timeline { month, Second, window_start }

// It starts from CHECK's assessment, so that the two can't disagree.
pub fn reply(state: State, service: Name, now: Second) -> Text {
  assessed = assessment.assess(state, service, now)
  var text = "servers known={assessed.servers.size} on_duty={assessed.evidence.servers_on_duty}\n"
  for server in assessed.servers { text += "{server_line(state, service, server, now)}\n" }

  text + "END"
}

fn server_line(state: State, service: Name, server: Server, now: Second) -> Text {
  standing = show_standing(server.is_on_duty, state.roster.has_final_sign_off(service, server.name))
  last = show_last(state.logbook.last_end(service, server.name), now)
  "server name={server.name} state={standing} last={last} missing={server.coverage.missing}"
}

table show_standing(is_on_duty: Bool, has_final_sign_off: Bool) -> Str {
  true  | _     => "on_duty"
  false | true  => "signed_off"
  false | false => "off_duty"
}

fn show_last(last_end: Second?, now: Second) -> Text {
  if last_end is some(end) and end > window_start(now, month) { timeline.show(end) } else { "none" }
}

expect show_last(61, now: month + 119) == "1970-01-01T00:01:01Z"
expect show_last(60, now: month + 119) == "none"
