import ./budget { Counts }
import ./timeline { Span }

fn shop() -> State {
  var state = State()
  state.set_objective("shop", Objective { target: 99 })
  state
}

// Records 10 successes and a failure, as soon as their span has ended.
fn State.hear(edit self, server: Name, from: Second, to: Second, service: Name = "shop") {
  counts = Counts { good: 10, bad: 1 }
  @record(Report { service, server, span: Span { from, to }, counts }, now: to)
}

fn State.failures(self) -> Int {
  history.total_since(@history.minutes_since("shop", 0), 0).bad
}

test "at the quota of services, a new one is refused and an old one can still be changed" {
  var state = State()
  for i in 0..max_services { state.set_objective("service-{i}", Objective { target: 99 }) }

  expect state.set_objective("one-more", Objective { target: 99 }) fails :full
  state.set_objective("service-0", Objective { target: 99.5 })
  expect state.objectives.get("service-0")?.target == 99.5
}

test "a repeated report counts once, and another server's counts as well" {
  var state = shop()
  for from in [105, 100, 100, 105] { state.hear("web-1", from, from + 5) }
  expect state.failures() == 2

  state.hear("web-2", 100, 105)
  expect state.failures() == 3
}

test "a report that partly overlaps another, or has no objective, isn't counted" {
  var state = shop()
  state.hear("web-1", 100, 105)
  expect state.hear("web-1", 104, 109) fails :overlap
  expect state.hear("web-1", 105, 110, service: "shpo") fails :unknown_service
  expect state.failures() == 1
}
