// Deploys and time on duty while the collector's date is wrong, and after it's put right. That such
// a date erases nothing is in expiry.tests.
import server/scenarios { move_clock }
import ../timeline
import ./collector {
  check, confirm_date, crash, give_orders, now, report, send, set_clock, with_objective,
  with_server,
}

with scenarios

// ## `clock_behind`

test "deploys stop while the clock is over 30 seconds behind the report that was counted last" {
  with_objective("99.9", t => {
    for from in -7_200..0 by 300 { expect report(t, "web {from} {from + 300} 30000 0") == "OK" }

    set_clock(t - 3_600)
    expect report(t, "web 0 5 0 100000") == "ERR future"
    expect check().verdict() == "DENY clock_behind" and check().lost_lines() == []

    crash()
    expect check().verdict() == "DENY clock_behind"
    expect report(t, "web -7200 -6900 30000 0") == "OK"
    expect check().verdict() == "DENY clock_behind"

    set_clock(t - 31)
    expect check().verdict() == "DENY clock_behind"
    set_clock(t - 30)
    expect check().verdict() == "ALLOW"
  })
}

test "after a date far in the future is put right, the next counted report reopens deploys" {
  with_objective("99.9 0", t => {
    wrong_date = t + 365 * timeline.day
    set_clock(wrong_date)
    expect report(wrong_date, "web -5 0 50000 0") == "OK"

    set_clock(t)
    expect check().verdict().words().has("clock_behind")
    expect report(t, "web -5 0 50000 0") == "OK"
    expect check().verdict() == "ALLOW"
  })
}

test "another service's reports neither cause nor lift a denial for the clock" {
  with_objective("99.9 0", t => {
    expect send("admin", "OBJECTIVE mail 99.9 0") == "OK"
    expect report(t, "web -300 -200 50000 0", service: "mail") == "OK"
    expect report(t, "web -300 0 50000 0") == "OK"

    set_clock(t - 100)
    expect check("mail").verdict() == "ALLOW"
    expect report(t, "web -200 -100 50000 0", service: "mail") == "OK"
    expect check().verdict() == "DENY clock_behind"
  })
}

// ## A date that's behind leaves no silence

test "a wrong date on the collector leaves no silence behind once it's put right" {
  with_server(() => {
    t = now()
    expect report(t, "web -300 0 1000 0") == "OK"
    move_clock(-24h)
    expect report(t, "web 0 5 10 0") == "ERR future"

    move_clock(24h)
    expect report(t, "web 0 5 10 0") == "OK"
    expect check().line("coverage window=30d").ends_with(" missing=0")
  })
}

// Half a minute is how far the collector trusts a server's clock.
test "however wrong the collector's date was, no server is expected from before it was running" {
  with_server(() => {
    t = now()
    expect report(t, "web -20 0 1000 0") == "OK"
    error = each(-1_000h, -24h, -10m, -45s, 10m, 1_000h)
    move_clock(error)
    _ = report(t, "{each("web", "new")} 0 {each(5, 300)} 10 0")

    move_clock(-error)
    move_clock(30s)  // Now the seconds up to half a minute before `t` are due.
    expect check().line("coverage window=30d") == "coverage window=30d expected=0 missing=0"
  })
}

test "a date that's behind at a collector's first report leaves nothing missing" {
  with_objective("99.9", t => {
    set_clock(t - 10 * timeline.day)
    expect report(t, "web -5 0 50000 0") == "ERR future" and check().verdict().starts_with("DENY")

    set_clock(t)
    expect report(t, "web -5 0 50000 0") == "OK"
    expect check().verdict() == "ALLOW" and check().monthly_coverage() == "expected=0 missing=0"
  })
}

// ## A date that's ahead hides no server

test "another service's report under a date far ahead doesn't hide a server with a fast clock" {
  with_objective("99.9", t => {
    give_orders(["OBJECTIVE other 99"])
    set_clock(t + 365 * timeline.day)
    confirm_date()

    set_clock(t)
    expect report(t, "web -5 0 50000 0") == "OK"
    expect report(t, "web2 28795 28800 0 5000") == "ERR future"
    set_clock(t + 200)
    expect report(t, "web 0 200 50000 0") == "OK"
    expect report(t, "web2 28800 29000 0 5000") == "ERR future"
    expect check().verdict() == "DENY low_coverage silent"
    expect check().line("missing") == "missing server=web2 seconds=140 recent=140"
  })
}

test "a removal under a date far ahead doesn't hide a new server once that's put right" {
  with_objective("99.9", t => {
    set_clock(t + 365 * timeline.day)
    give_orders(["REMOVE shop", "OBJECTIVE shop 99.9"])
    set_clock(t)
    expect report(t, "web -5 0 50000 0 bye") == "OK" and not check().has_servers()

    _ = report(t, each("new -5 0 1 0", "new -301 0 1 0", "new 600 605 1 0"))
    expect check().has_servers()
  })
}

// ## Losses

test "a loss under a date that's ahead replaces the true one, and doesn't show once that's right" {
  with_objective("99.9", t => {
    expect report(t, "web -10 -5 50000 0") == "OK"
    expect report(t, "web -8 -3 0 10") == "ERR overlap" and check().verdict() == "DENY lost_reports"

    wrong_date = t + timeline.day
    set_clock(wrong_date)
    expect report(wrong_date, "web -10 -5 0 0") == "OK"
    expect report(wrong_date, "web -8 -3 0 10") == "ERR overlap"

    set_clock(t + 10)
    expect report(t, "web -5 10 0 0") == "OK"
    answer = check()
    expect answer.verdict() == "ALLOW" and answer.lost_lines() == []
    expect answer.line("requests") == "requests good=50000 bad=0"
  })
}
