// The commands that clients send over TCP: how each is written, and what it does. Nothing here
// waits.
import ./budget { Percent, show_percent, Target }
import ./coverage { MinCoverage }
import ./names { Name }
import ./refusal { Refusal }
import ./state { Objective, State }
import ./timeline { Second, Span }

pub type Command =
  | sign_in(token: Text)
  | check(service: Name)
  | list_servers(service: Name)
  | change(Change)

// A command that edits the state, which only an admin may send.
pub type Change =
  | set_objective(service: Name, objective: Objective)
  | remove_service(service: Name)
  | expect_server(service: Name, server: Name)
  | retire_server(service: Name, server: Name)
  | declare_maintenance(service: Name, span: Span)
  | cancel_maintenance(service: Name, span: Span)

pub fn parse(line: [u8], now: Second) -> Command fails Refusal {
  text = line.utf8() else fail :unknown_command
  match text.words().list() {
    ["AUTH", token] => :sign_in(token)
    ["CHECK", service] => :check(parse_name(service))
    ["SERVERS", service] => :list_servers(parse_name(service))
    ["OBJECTIVE", service, target] =>
      :change(:set_objective(parse_name(service), Objective { target: parse_target(target) }))
    ["OBJECTIVE", service, target, minimum] => {
      objective = Objective { target: parse_target(target), min_coverage: parse_minimum(minimum) }
      :change(:set_objective(parse_name(service), objective))
    }
    ["REMOVE", service] => :change(:remove_service(parse_name(service)))
    ["EXPECT", service, server] => :change(:expect_server(parse_name(service), parse_name(server)))
    ["RETIRE", service, server] => :change(:retire_server(parse_name(service), parse_name(server)))
    ["MAINTENANCE", service, from, to] =>
      :change(:declare_maintenance(parse_name(service), parse_span(from, to, now)))
    ["CANCEL", service, from, to] =>
      :change(:cancel_maintenance(parse_name(service), parse_span(from, to, now)))
    [
      "AUTH" | "CHECK" | "SERVERS" | "OBJECTIVE" | "REMOVE" | "EXPECT" | "RETIRE" | "MAINTENANCE"
        | "CANCEL",
      ..,
    ] => fail :malformed
    else => fail :unknown_command
  }
}

fn parse_name(word: Str) -> Name fails Refusal { Name.of(word) else fail :malformed }

fn parse_percent(word: Str) -> Percent fails Refusal { Percent.read(word) else fail :malformed }

fn parse_target(word: Str) -> Target fails Refusal {
  Target.of(parse_percent(word)) else fail :malformed
}

fn parse_minimum(word: Str) -> MinCoverage fails Refusal {
  MinCoverage.of(parse_percent(word)) else fail :malformed
}

fn parse_span(from: Str, to: Str, now: Second) -> Span fails Refusal {
  Span.between(parse_time(from, now), parse_time(to, now)) else fail :malformed
}

fn parse_time(word: Str, now: Second) -> Second fails Refusal {
  if word == "now" { now } else { timeline.parse(word) else fail :malformed }
}

// The command that asks for this change, in its plainest spelling.
pub fn Change.show(self) -> Text {
  match self {
    :set_objective(service, Objective { target, min_coverage }) =>
      "OBJECTIVE {service} {show_percent(target)} {show_percent(min_coverage)}"
    :remove_service(service) => "REMOVE {service}"
    :expect_server(service, server) => "EXPECT {service} {server}"
    :retire_server(service, server) => "RETIRE {service} {server}"
    :declare_maintenance(service, span) => "MAINTENANCE {service} {show_times(span)}"
    :cancel_maintenance(service, span) => "CANCEL {service} {show_times(span)}"
  }
}

fn show_times(span: Span) -> Text { "{timeline.show(span.from)} {timeline.show(span.to)}" }

// Returns the reply.
pub fn apply(edit state: State, change: Change, now: Second) -> Text {
  match change {
    :set_objective(service, objective) => {
      state.set_objective(service, objective)
      "OK"
    }
    :remove_service(service) => {
      state.remove_service(service, now)
      "OK"
    }
    :expect_server(service, server) => {
      state.expect_server(service, server, now)
      "OK"
    }
    :retire_server(service, server) => {
      state.retire_server(service, server, now)
      "OK"
    }
    :declare_maintenance(service, span) =>
      "OK {state.declare_maintenance(service, span, now).show()}"
    :cancel_maintenance(service, span) => "OK {state.cancel_maintenance(service, span, now).show()}"
  }
}
