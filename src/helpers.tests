// What the tests that work on a State directly share. The scenes have scenes/collector.tests.
import ./budget { Counts }
import ./names { Name }
import ./reports { Report }
import ./state { Objective, State }
import ./timeline { hour, Second, Span }

// A state with one service, "shop", whose target is 99.9%.
pub fn shop() -> State {
  var state = State()
  state.set_objective("shop", Objective { target: 99.9 })
  state
}

// Records a report as soon as its span has ended.
pub fn hear(
  edit state: State,
  server: Name,
  from: Second,
  to: Second,
  counts: Counts = Counts { good: 10, bad: 1 },
  service: Name = "shop",
) {
  state.record(Report { service, server, span: Span { from, to }, counts }, now: to)
}

// Runs expiry on a collector whose date has lasted for two days. Returns whether it finished.
pub fn expire_on_trusted_date(
  edit state: State,
  service: Name,
  now: Second,
  batch_size: Size,
) -> Bool {
  // A date is only trusted once it has lasted for a whole trial of 25 hours. So the first reading
  // ends the trial that's under way and begins one with this date, and the second ends that one.
  for ago in [25 * hour, 0] { state.observe_clock(max(now - ago, 0), elapsed: 25 * hour) }
  state.expire(service, now, batch_size)
}
