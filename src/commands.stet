// The commands that clients send over TCP: how each is written, and what it does. Nothing here
// waits.
import ./budget { Percent, Target }
import ./names { Name }
import ./refusal { Refusal }
import ./state { Objective, State }

pub type Command = sign_in(token: Text) | check(service: Name) | change(Change)

// A command that edits the state, which only an admin may send.
pub type Change = set_objective(service: Name, objective: Objective)

pub fn parse(line: [u8]) -> Command fails Refusal {
  text = line.utf8() else fail :unknown_command
  match text.words().list() {
    ["AUTH", token] => :sign_in(token)
    ["CHECK", service] => :check(parse_name(service))
    ["OBJECTIVE", service, target] =>
      :change(:set_objective(parse_name(service), Objective { target: parse_target(target) }))
    ["AUTH" | "CHECK" | "OBJECTIVE", ..] => fail :malformed
    else => fail :unknown_command
  }
}

fn parse_name(word: Str) -> Name fails Refusal { Name.of(word) else fail :malformed }

fn parse_percent(word: Str) -> Percent fails Refusal { Percent.read(word) else fail :malformed }

fn parse_target(word: Str) -> Target fails Refusal {
  Target.of(parse_percent(word)) else fail :malformed
}

// Returns the reply.
pub fn apply(edit state: State, change: Change) -> Text {
  match change {
    :set_objective(service, objective) => state.set_objective(service, objective)
  }

  "OK"
}
