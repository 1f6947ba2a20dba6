import ./budget { Counts }
import ./helpers { expire_on_trusted_date, hear, shop }
import ./reports { Report }
import ./state { Objective }
import ./timeline { Span }

const noon: Second = 1_799_236_800  // 2027-01-06T12:00:00Z
const healthy = Counts { good: 50_000 }
const outage = Counts { bad: 9_000 }

// Has "web" report on the minute that begins `minutes` after noon.
fn State.hear_minute(edit self, minutes: Int, good: Int, bad: Int) {
  from = noon + 60 * minutes
  hear(edit self, "web", from, from + 60, Counts { good, bad })
}

// Returns the start of the reply. The times are in seconds after noon.
fn State.send(edit self, server: Name, from: Int, to: Int, counts: Counts, now: Int = 0) -> Text {
  span = Span { from: noon + from, to: noon + to }
  refusal = @receive(Report { service: "shop", server, span, counts }, noon + now) else return "OK"
  "ERR {refusal.name}"
}

fn State.sign_off(edit self, server: Name, from: Int, to: Int) {
  span = Span { from: noon + from, to: noon + to }
  counts = Counts { good: 100 }
  @record(Report { service: "shop", server, span, counts, is_sign_off: true }, noon)
}

// Returns the reply's lines that begin with a word.
fn State.lines(self, word: Str, now: Second) -> List<Text> {
  reply = assess(self, "shop", now).reply()
  reply.lines().filter(line => line.starts_with(word)).map(line => Text(line))
}

fn State.verdict_at(self, now: Int) -> Text { verdict(assess(self, "shop", noon + now).evidence) }

// ## Budgets, coverage and alarms

test "the reply has the verdict and the budget" {
  var state = shop()
  state.hear_minute(0, 9_996, 4)
  expect assess(state, "shop", noon + 120).reply() == """
    ALLOW
    objective target=99.9% min_coverage=95%
    requests good=9996 bad=4
    excused good=0 bad=0
    budget allowed=10 remaining=6
    burn 5m=0.40 30m=0.40 1h=0.40 6h=0.40 3d=0.40
    alarms none
    coverage window=30d expected=60 missing=0
    coverage window=5m expected=60 missing=0
    END
    """
}

test "a failure counts until its whole minute is thirty days old" {
  var state = shop()
  state.hear_minute(0, 0, 50)
  state.hear_minute(1, 10_000, 0)
  expect state.lines("budget", noon + month + 59) == ["budget allowed=10 remaining=-40"]
  expect state.lines("budget", noon + month + 60) == ["budget allowed=10 remaining=10"]
}

test "setting the clock back doesn't hide a failure" {
  var state = shop()
  state.hear_minute(0, 0, 50)
  expect state.lines("requests", noon - 3_600) == ["requests good=0 bad=50"]
}

test "requests during maintenance are left out, both good and bad" {
  var state = shop()
  _ = state.declare_maintenance("shop", Span { from: noon + 60, to: noon + 150 }, noon)
  state.hear_minute(0, 1_000, 0)
  state.hear_minute(1, 500, 500)
  state.hear_minute(2, 999, 1)  // Only half of this one is in maintenance.
  expect state.lines("requests", noon + 180) == ["requests good=1999 bad=1"]
  expect state.lines("excused", noon + 180) == ["excused good=500 bad=500"]
  expect state.lines("maintenance", noon + 180)
    == ["maintenance from=2027-01-06T12:01:00Z to=2027-01-06T12:02:30Z"]
}

test "silence is missing coverage after a minute, and adds nothing to the budget" {
  var state = shop()
  for minutes in 0..600 { state.hear_minute(minutes, 1_000, 0) }

  last_heard = noon + 36_000
  expect state.lines("missing", last_heard + 60) == []
  expect state.lines("ALLOW", last_heard + 75) == ["ALLOW"]
  expect state.lines("DENY", last_heard + 76) == ["DENY silent"]
  expect state.lines("DENY", last_heard + 3_660) == ["DENY low_coverage silent"]
  expect state.lines("missing", last_heard + 3_660)
    == ["missing server=web seconds=3600 recent=300"]
  expect state.lines("budget", last_heard + 3_660) == ["budget allowed=600 remaining=600"]
}

test "a lost report leaves a gap until it's sent again" {
  var state = shop()
  for minutes in [0, 2] { state.hear_minute(minutes, 1_000, 0) }
  expect state.lines("missing", noon + 240) == ["missing server=web seconds=60 recent=60"]

  state.hear_minute(1, 0, 0)
  expect state.lines("missing", noon + 240) == []
}

test "an expected server that never reports is missing, and retiring it doesn't undo that" {
  var state = shop()
  state.expect_server("shop", "ghost", noon)
  state.retire_server("shop", "ghost", noon + 100)
  expect state.lines("missing", noon + 3_600) == ["missing server=ghost seconds=100 recent=0"]
  expect state.lines("DENY", noon + 3_600) == ["DENY no_requests no_servers low_coverage"]
}

test "silence during maintenance isn't missing, but only from when that was declared" {
  var state = shop()
  state.expect_server("shop", "web", noon)
  _ = state.declare_maintenance("shop", Span { from: noon, to: noon + 3_600 }, now: noon + 100)
  expect state.lines("coverage", noon + 3_600)
    == ["coverage window=30d expected=100 missing=100", "coverage window=5m expected=0 missing=0"]
}

test "an outage stops deploys while there's still budget, and maintenance doesn't clear it" {
  var state = shop()
  for minutes in 0..1_440 { state.hear_minute(minutes, 1_000, 0) }
  state.hear_minute(1_440, 0, 1_000)

  now = noon + 1_441 * 60
  expect state.lines("budget", now) == ["budget allowed=1441 remaining=441"]
  expect state.lines("burn", now) == ["burn 5m=200.00 30m=33.33 1h=16.66 6h=2.77 3d=0.69"]
  expect state.lines("alarms", now) == ["alarms fast"]
  expect state.lines("episode", now)
    == ["episode from=2027-01-07T12:00:00Z to=2027-01-07T12:01:00Z good=0 bad=1000"]

  _ = state.declare_maintenance("shop", Span { from: noon, to: now + 3_600 }, now)
  expect state.lines("burn", now + 600) == ["burn 5m=none 30m=50.00 1h=20.00 6h=2.85 3d=0.69"]
  expect state.lines("DENY", now + 600) == ["DENY burning"]
}

// ## Reports that are thrown away

// A report that's too long or too early has no room on the roster either.
test "whatever its times, an outage on a server that there's no room for stops deploys" {
  set_time_limit(120s)
  var full = shop()
  for n in 0..10_000 { expect full.send("web-{n}", -5, 0, healthy) == "OK" }
  expect full.verdict_at(0) == "ALLOW"

  for to in [-599, 0, 30, 31, month] {
    for length in [5, 301] {
      var state = copy full
      expect state.send("extra", to - length, to, outage) == "ERR full"
      expect state.verdict_at(0) == "DENY lost_reports"
    }
  }
}

test "a counted report that's sent again isn't a loss, even once there's no room for its server" {
  set_time_limit(120s)
  var state = shop()
  (later, wrong_date) = (2 * month, 12 * month)
  expect state.send("gone", wrong_date - 5, wrong_date, healthy, now: wrong_date) == "OK"
  state.retire_server("shop", "gone", noon)
  expect expire_on_trusted_date(edit state, "shop", noon + later, batch_size: 10)
  for n in 0..10_000 { state.expect_server("shop", "web-{n}", noon + later) }

  expect state.send("gone", wrong_date - 5, wrong_date, healthy, now: later) == "ERR full"
  expect state.lines("lost", noon + later) == []
}

// Up to 25 seconds back, this report is counted. From 26 to 30, it's refused while the clock is
// still within its allowance, so only sending it again reveals the outage.
test "however far the clock is set back, an outage that's reported next stops deploys" {
  var state = shop()
  state.set_objective("shop", Objective { target: 99.9, min_coverage: 0 })
  state.expect_server("shop", "web", noon - 24 * month)
  expect state.send("web", -5, 0, healthy) == "OK"

  now = -each(0, 25, 31, 300, 3_600, month, 12 * month)
  _ = state.send("web", 0, 5, outage, now)
  expect state.verdict_at(now).starts_with("DENY")
}

// ## Signing off

test "a job may sign off thousands of times, and still be retired" {
  var state = shop()
  for run in 1..=2_000 { state.sign_off("job", -300 * run, -300 * run + 10) }

  expect state.lines("requests", noon) == ["requests good=200000 bad=0"]
  expect state.lines("coverage", noon)[0] == "coverage window=30d expected=20000 missing=0"
  state.expect_server("shop", "job", noon)
  state.retire_server("shop", "job", noon)
}

type Slot = Int where 0 <= it < 8
type Slots = List<Slot> where it.size <= 20

// Each report fills a slot of ten seconds, and the last slot ends as its seconds fall due.
test "counts and coverage go by which reports arrived, and not by their order or their repeats" (
  arrivals: Slots,
  has_bye: [Bool; 8],
) {
  var state = shop()
  for slot in arrivals {
    from = 10 * slot - 140
    if has_bye[slot] {
      state.sign_off("job", from, from + 10)
    } else {
      expect state.send("job", from, from + 10, Counts { good: 100 }) == "OK"
    }
  }

  var heard = 0, missed = 0, is_running = false
  for slot in 0..8 {
    if arrivals.has(slot) {
      heard += 1
      is_running = not has_bye[slot]
    } else if is_running {
      missed += 1
    }
  }

  evidence = assess(state, "shop", noon).evidence
  expect evidence.counts == Counts { good: 100 * heard }
  expect evidence.coverage == Coverage { expected: 10 * (heard + missed), missing: 10 * missed }
  expect (evidence.servers_on_duty == 1) == is_running
}

// ## Whose clock is wrong

table Distance | seconds: Int {
  none_at_all  | 0
  minute       | 60
  quarter_hour | 900
  hours        | 28_800
  days         | 864_000
  year         | 31_536_000
}

// A report that arrives on time or late, while the collector's date is right or ahead.
data Arrival { is_shops: Bool, skew: Distance, delay: Distance }
type Arrivals = List<Arrival> where it.size <= 4
type Age = Int where 0 <= it < 600

fn State.let_in(edit self, arrival: Arrival) {
  service: Name = if arrival.is_shops { "shop" } else { "other" }
  now = noon + arrival.skew.seconds
  to = now - arrival.delay.seconds
  span = Span { from: to - 5, to }
  _ = @receive(Report { service, server: "job", span, counts: healthy, is_sign_off: true }, now)
}

test "while a service is reporting, a server with a fast clock is missing, whatever came before" (
  earlier: Arrivals,
  age: Age,
  later: Arrivals,
  lead: Distance,
  is_too_long: Bool,
) {
  var state = shop()
  state.set_objective("other", Objective { target: 99 })
  for arrival in earlier { state.let_in(arrival) }
  expect state.send("web", -age - 5, -age, Counts {}) == "OK"

  // If the shop's own newest report is ahead, `clock_behind` stops deploys instead.
  for arrival in later {
    if not arrival.is_shops or arrival.skew == :none_at_all { state.let_in(arrival) }
  }

  to = lead.seconds + 31
  expect state.send("fast", to - if is_too_long { 301 } else { 5 }, to, outage) != "OK"
  expect state.lines("missing", noon + 200).has("missing server=fast seconds=140 recent=140")
}

type Past = unknown | signed_off | retired

test "a date that's behind makes no server expected from before its report began" (
  idle_for: Distance?,
  past: Past,
  lag: Distance,
  is_too_long: Bool,
) {
  var state = shop()
  if idle_for is some(idle) {
    end = -idle.seconds - 10
    span = Span { from: noon + end - 5, to: noon + end }
    server: Name = if past == :unknown { "old" } else { "web" }
    is_sign_off = past != :retired
    state.record(Report { service: "shop", server, span, counts: healthy, is_sign_off }, span.to)
    if not is_sign_off { state.retire_server("shop", server, span.to) }
  }

  // No wrong date here is in the ten minutes after that report, which README.md gives as the limit.
  now = -2 * lag.seconds - 3_600
  expect state.send("web", 0, if is_too_long { 301 } else { 5 }, healthy, now) != "OK"
  expect state.lines("missing", noon + 60) == []

  // It isn't forgotten either, if that report is the last that's heard of it.
  expect state.lines("missing", noon + 100) == ["missing server=web seconds=40 recent=40"]
}

test "a report vouches for the clock from 30 seconds before its end until ten minutes after" {
  var state = shop()
  expect state.send("web", -5, 0, healthy) == "OK"

  (now, is_expected) = each((-31, false), (-30, true), (600, true), (601, false))
  expect state.send("fast", 9_000, 9_005, outage, now) == "ERR future"
  expect assess(state, "shop", noon + now).servers[0].is_on_duty == is_expected
}

test "a fast server of an idle service is expected from its next refusal once that's reporting" {
  var state = shop()
  expect state.send("fast", 9_000, 9_005, outage) == "ERR future"
  expect state.send("web", 0, 5, healthy, now: 5) == "OK"
  expect state.send("fast", 9_005, 9_010, outage, now: 5) == "ERR future"
  expect state.lines("missing", noon + 100)[0] == "missing server=fast seconds=35 recent=35"
}
