import ./budget { Counts }
import ./helpers { expire_on_trusted_date, hear, shop }
import ./timeline { Span }

fn State.failures(self) -> Int {
  history.total_since(@history.minutes_since("shop", 0), 0).bad
}

test "at the quota of services, a new one is refused and an old one can still be changed" {
  var state = State()
  for i in 0..max_services { state.set_objective("service-{i}", Objective { target: 99 }) }

  expect state.set_objective("one-more", Objective { target: 99 }) fails :full
  state.set_objective("service-0", Objective { target: 99.5 })
  expect state.objectives.get("service-0")?.target == 99.5
}

test "a removed service frees its place at once, and needs one to be added again" {
  var state = State()
  objective = Objective { target: 99 }
  for i in 1..=1_000 { state.set_objective("s{i}", objective) }
  expect state.set_objective("extra", objective) fails :full

  state.remove_service("s1", now: 100)
  state.set_objective("extra", objective)
  expect state.set_objective("s1", objective) fails :full

  state.remove_service("s2", now: 100)
  state.set_objective("s1", objective)
}

test "a repeated report counts once, and another server's counts as well" {
  var state = shop()
  for from in [105, 100, 100, 105] { hear(edit state, "web-1", from, from + 5) }
  expect state.failures() == 2

  hear(edit state, "web-2", 100, 105)
  expect state.failures() == 3
}

test "a report that partly overlaps another, or has no objective, isn't counted" {
  var state = shop()
  hear(edit state, "web-1", 100, 105)
  expect hear(edit state, "web-1", 104, 109) fails :overlap
  expect hear(edit state, "web-1", 105, 110, service: "shpo") fails :unknown_service
  expect state.failures() == 1
}

test "everything about an old day expires, once a report shows that the time has passed" {
  var state = shop()
  _ = state.declare_maintenance("shop", Span { from: 200, to: 300 }, now: 0)
  for from in [100, 200] { hear(edit state, "old", from, from + 5) }
  state.retire_server("shop", "old", 300)

  later = 32 * day
  expect expire_on_trusted_date(edit state, "shop", later, batch_size: 2)
  expect state.failures() == 1

  hear(edit state, "new", later - 5, later)
  expect not expire_on_trusted_date(edit state, "shop", later, batch_size: 2)
  expect expire_on_trusted_date(edit state, "shop", later, batch_size: 2)
  expect state.history.minutes_since("shop", 0).map(it => it.start) == [later - 60]
  expect state.excused.minutes_since("shop", 0).is_empty()
  expect state.schedule("shop").windows.is_empty()
  expect state.logbook.spans_of("shop", "old").is_empty()
  expect state.roster.servers_of("shop").map(((server, _)) => server) == ["new"]
}

test "the store refuses a change that drops a failure within its month" {
  var before = shop()
  hear(edit before, "web", 3_595, 3_600)
  var after = copy before
  after.history = History()

  (now, is_allowed) = each((month + 3_599, false), (month + 3_600, true))
  var tx = saved_state.fake_tx("", Moment.from_seconds(now))
  saved_state.run_rules(before, after, edit tx)
  expect (tx.broken_rule is none) == is_allowed
}

test "a repeat doesn't count twice after expiry, even if the clock is then set far back" {
  var state = shop()
  hear(edit state, "old", 100, 105)
  later = 31 * day + each(180, 3_540, 3_600)
  hear(edit state, "new", later - 5, later)
  _ = expire_on_trusted_date(edit state, "shop", later, batch_size: each(1, 2))

  hear(edit state, "old", 100, 105)
  expect state.failures() == 2
}

// The shop has had a report and a loss, and is then removed.
fn removed_shop() -> State {
  var state = shop()
  state.set_objective("mail", Objective { target: 99 })
  hear(edit state, "web", 100, 120)
  span = Span { from: 100, to: 120 }
  other = Report { service: "shop", server: "web", span, counts: Counts {} }
  expect state.receive(other, now: 120) == :conflict
  state.remove_service("shop", now: 120)
  state
}

test "a removed service's loss and clock are kept until a report shows that 31 days have passed" {
  var state = removed_shop()
  (reported_at, is_kept) = each((200, true), (31 * day + 179, true), (31 * day + 180, false))
  hear(edit state, "web", reported_at - 5, reported_at, service: "mail")
  expect expire_on_trusted_date(edit state, "shop", now: 400 * day, batch_size: 9)

  expect state.losses.has_service("shop") == is_kept
    and state.clock_behind_ends.has("shop") == is_kept
  expect state.failures() == 1 and state.services_to_expire() == ["mail", "shop"]
}

test "a service that's added again keeps its objective, loss and clock through expiry" {
  var state = removed_shop()
  state.set_objective("shop", Objective { target: 50 })
  hear(edit state, "web", 40 * day - 5, 40 * day, service: "mail")
  expect expire_on_trusted_date(edit state, "shop", now: 40 * day, batch_size: 9)

  expect state.losses.has_service("shop") and state.clock_behind_ends.has("shop")
  expect state.services_to_expire() == ["mail", "shop"]
}

test "a removed service that has no data is forgotten once its removal has expired" {
  var state = shop()
  state.set_objective("mail", Objective { target: 99 })
  state.remove_service("shop", now: 100)
  (now, is_kept) = each((31 * day + 119, true), (31 * day + 120, false))
  hear(edit state, "web", now - 5, now, service: "mail")
  expect expire_on_trusted_date(edit state, "shop", now, batch_size: 9)
  expect state.services_to_expire().has("shop") == is_kept and state.schedules.size() == 0
}
