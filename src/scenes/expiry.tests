// Old data is removed in the end, and a wrong date doesn't bring that forward.
import server/scenarios { close, kill, move_clock, start, stored_rows, wait }
import ../timeline
import ./collector {
  check, confirm_date, crash, give_orders, now, report, rows_of, run_for, servers, set_clock, times,
  with_objective, with_server,
}

with scenarios

// Lets the background job run at a later date, once that has lasted and another service's report
// has confirmed it.
fn expire_at(at: Int) {
  set_clock(at - 50 * timeline.hour)
  run_for(50h)
  set_clock(at)
  confirm_date()
  wait(61m, jumps: 10)
}

// The shop spends its budget, and then the date jumps by 40 days and a server agrees.
fn spend_budget_and_jump(t: Int) {
  expect report(t, "web -5 0 5000 5000 bye") == "OK"
  give_orders(["OBJECTIVE other 99"])
  set_clock(t + 40 * timeline.day)
  confirm_date()
}

// ## What expires, and when

test "old counts are removed in the background, but not just because the date jumps" {
  with_server(() => {
    _ = report(now(), "web -5 0 100 1")
    move_clock(40 * scenarios.day)
    wait(61m, jumps: 10)
    expect stored_rows("history.hours").size == 1

    run_for(72h)
    expect stored_rows("history.hours").size == 1

    _ = report(now(), "web -5 0 100 2")
    expect stored_rows("history.hours").size == 2
    wait(61m, jumps: 10)
    expect stored_rows("history.hours").size == 1
    expect check().line("requests") == "requests good=100 bad=2"
  })
}

test "under a steady date, counts are removed after 31 days, even if the date once jumped" {
  with_objective("99.9", t => {
    spend_budget_and_jump(t)
    set_clock(t + 28 * timeline.day)
    run_for(71h)
    expect rows_of("shop").any(row => row.table == "history.hours")

    run_for(4h)
    expect not rows_of("shop").any(row => row.table == "history.hours")
  })
}

test "old counts are removed within three days of a jump, however the collector is restarted" {
  with_objective("99.9", t => {
    spend_budget_and_jump(t)
    run = each(72h, 24h, 119m)
    for _ in 0..72h.seconds() / run.seconds() {
      wait(run, jumps: run.seconds() / 3_600 * 2)
      confirm_date()
      kill()
      start([])
    }

    expect not stored_rows("history.hours").any(row => row.key.contains("shop"))
  })
}

test "a removed service is kept for its month, even across a crash, and then leaves no row behind" {
  with_objective("99.9", t => {
    give_orders(["OBJECTIVE other 99", "EXPECT shop idle", "MAINTENANCE shop {times(t, t + 600)}"])
    for line in ["web -300 -200 100 1", "web 0 5 10 2", "job -300 -200 100 0 bye"] {
      expect report(t, line) == "OK"
    }

    expect report(t, "job -300 -200 0 0") == "ERR conflict" and check().verdict() != "ALLOW"
    set_clock(t + 100)
    give_orders(["REMOVE shop"])
    rows = rows_of("shop")
    expect Set.of(rows.map(row => row.table)).size == 15  // That's every table but the objectives.

    crash()
    expire_at(t + 30 * timeline.day)
    expect rows_of("shop") == rows

    expire_at(t + 31 * timeline.day + 7_200)
    expect rows_of("shop") == []
  })
}

// ## A wrong date expires nothing

test "an hour under a wrong date erases no failure, even if a server shares that date" {
  with_objective("99.9", t => {
    spend_budget_and_jump(t)
    wait(61m, jumps: 10)

    set_clock(t + 4_000)
    expect report(t, "web 3995 4000 50000 0") == "OK"
    expect check().verdict().starts_with("DENY exhausted")
    expect check().line("requests") == "requests good=55000 bad=5000"
    expect check().line("budget") == "budget allowed=60 remaining=-4940"
  })
}

table Skew     | days: Int {
  month_ahead  | 40
  year_ahead   | 365
  days_ahead   | 2
  weeks_behind | -20
}

table Stretch | length: Duration {
  half_day    | 719m
  hour        | 61m
  minute      | 61s
}

// Some time under one wrong date, which may begin with a report and a restart.
data Phase { skew: Skew, stretch: Stretch, has_report: Bool, has_restart: Bool }

// The date is right for a while, and then wrong for up to a day.
data Mishap { calm: Stretch, first: Phase, second: Phase }

type Mishaps = List<Mishap> where 1 <= it.size <= 3

fn Phase.live_through(self) {
  move_clock(scenarios.day * @skew.days)
  if @has_report { confirm_date() }
  if @has_restart {
    kill()
    start([])
  }

  run_for(@stretch.length)
  move_clock(scenarios.day * -@skew.days)
}

// This leaves out the servers that left before the month, which may rightly lose their places.
fn answers_at(at: Int) -> List<Text> {
  present = Clock.now()
  set_clock(at)
  answers = check().lines + servers().filter(line => line.contains(" last=2"))
  close("release")
  move_clock(present - Clock.now())
  answers
}

test "wrong dates that are each put right within a day change nothing in a service's month" (
  days_before: Bool,
  mishaps: Mishaps,
) {
  set_time_limit(120s)
  with_objective("99.9", t => {
    give_orders(["OBJECTIVE other 99", "MAINTENANCE shop {times(t, t + 600)}"])
    expect report(t, "web 0 5 10 1") == "OK"
    for days in 1..30 {
      from = -days * timeline.day
      expect report(t, "web-{days} {from} {from + 5} 100 1") == "OK"
      expect report(t, "web-{days} {from + 9} {from + 10} 100 1 bye") == "OK"
    }

    if days_before { run_for(72h) }
    for Mishap { calm, first, second } in mishaps {
      run_for(calm.length)
      end = now() + (first.stretch.length + second.stretch.length).seconds() + 60
      expected = answers_at(end)
      for phase in [first, second] { phase.live_through() }
      expect answers_at(end) == expected
    }
  })
}
