// What a refused report leaves behind. How it bears on a sign-off, a removal or a wrong date is
// tested with those.
import tasks
import server/scenarios { move_clock }
import ../timeline
import ./collector {
  check, crash, give_orders, now, Order, report, send, server_line, servers, set_clock, times,
  with_objective, with_server,
}

with scenarios

// Gives the shop a report that vouches for the clock, and leaves no server on duty.
fn run_short_job() { expect report(now(), "job -5 0 1 0 bye") == "OK" }

fn too_long_line(server: Str, at: Int) -> Text {
  "lost reason=too_long server={server} at={timeline.show(at)}"
}

// ## A server that's refused for its times is expected

test "a new server whose clock is too far ahead shows as missing" {
  with_server(() => {
    t = now()
    _ = report(t, "web-1 -5 25 1000 0")
    expect report(t, "web-2 600 605 0 1000") == "ERR future"

    move_clock(80s)
    expect check().line("missing").starts_with("missing server=web-2 ")
    expect check().line("DENY") == "DENY low_coverage silent"
  })
}

test "a new server whose reports are all too long shows as missing" {
  with_server(() => {
    t = now()
    _ = report(t, "web-1 -5 25 1000 0")
    expect report(t, "web-2 -600 0 0 1000") == "ERR too_long"

    move_clock(80s)
    expect check().verdict() == "DENY low_coverage silent lost_reports"
    expect check().line("missing").starts_with("missing server=web-2 ")
  })
}

// An older one may be a stranger's replay, from a server whose retirement has been forgotten.
test "whatever its reply, a report that began within the month makes a new server expected" {
  with_server(() => {
    run_short_job()
    age = each(-timeline.month, -600, 0, 600, timeline.month - 60, timeline.month + 60)
    _ = report(now() - age, "web 0 {each(5, 300, 301, 2 * timeline.month)} 0 9")
    expect check().has_servers() == (age < timeline.month)
  })
}

test "an idle service's fast server is expected from its report's start, unless it's retired" {
  with_objective("99.9", t => {
    off_duty = "server name=web state=off_duty last=none missing=0"
    expect report(t, "web 1000 1005 0 10") == "ERR future" and servers()[1] == off_duty
    is_retired = each(false, true)
    if is_retired { give_orders(["RETIRE shop web"]) }

    set_clock(t + 1_100)
    if is_retired {
      expect servers()[1] == off_duty and check().verdict() == "DENY no_requests no_servers"
    } else {
      expect servers()[1] == "server name=web state=on_duty last=none missing=40"
    }
  })
}

test "a late report doesn't stop a recent one from vouching for the clock, even after a crash" {
  with_objective("99.9", t => {
    for line in ["web -600 -300 50000 0", "web -1200 -900 0 0"] { expect report(t, line) == "OK" }
    expect check().has_servers()

    crash()
    set_clock(t)
    expect report(t, "fast 1000 1005 0 10") == "ERR future"

    set_clock(t + 100)
    expect servers()[1..3] == [
      "server name=fast state=on_duty last=none missing=40",
      server_line("web", "on_duty", last: t - 300, missing: 640),
    ]
  })
}

test "a refused report from before a retirement doesn't bring its server back" {
  with_server(() => {
    t = now()
    expect report(t, "web -80 -20 1000 0") == "OK"
    expect send("admin", "RETIRE shop web") == "OK"

    // Its clock was 40 seconds ahead, and its last report was still on the way.
    expect report(t, "web -20 40 1000 0") == "ERR future"
    expect check().line("DENY") == "DENY no_servers"
  })
}

test "whatever its reply, a report only brings a server back if it began after the retirement" {
  with_server(() => {
    run_short_job()
    expect send("admin", "EXPECT shop web") == "OK"
    retired_at = now()
    expect send("admin", "RETIRE shop web") == "OK" and now() == retired_at

    from = each(-40 * timeline.day, -600, -1, 0, 600)
    _ = report(retired_at, "web {from} {from + each(5, 300)} 1000 0")
    expect check().has_servers() == (from >= 0)
  })
}

// ## Conflicts and overlaps

test "a repeat that differs from the last report is a conflict, even after a crash" {
  with_objective("99.9", t => {
    for _ in 0..2 { expect report(t, "web -10 -5 50000 0") == "OK" }

    expect check().verdict() == "ALLOW"

    crash()
    expect report(t, "web -10 -5 0 9000") == "ERR conflict"
    expect report(t, "web -8 -5 50000 0") == "ERR conflict"
    expect report(t, "web -10 -5 50000 0") == "OK"
    expect check().verdict() == "DENY lost_reports"
    expect check().line("requests") == "requests good=50000 bad=0"
    expect check().lost_lines() == ["lost reason=conflict server=web at={timeline.show(t - 5)}"]
  })
}

test "a repeat of an earlier report isn't compared, whichever of them arrived first" {
  with_objective("99.9", t => {
    for from in each([-10, -5], [-5, -10]) {
      expect report(t, "web {from} {from + 5} 50000 0") == "OK"
    }

    expect report(t, "web -10 -5 0 9000") == "OK"
    expect check().verdict() == "ALLOW" and check().lost_lines() == []
    expect check().line("requests") == "requests good=100000 bad=0"
  })
}

test "an overlap stops deploys for 600 seconds from its end, however often it's sent" {
  with_objective("99.9 0", t => {
    expect report(t, "web -10 -5 50000 0") == "OK"
    for at in [t, t + 300] {
      set_clock(at)
      expect report(t, "web -8 -3 0 9000") == "ERR overlap"
    }

    for (at, expected) in [(t + 596, "DENY lost_reports"), (t + 597, "ALLOW")] {
      set_clock(at)
      expect check().verdict() == expected
      expect check().lost_lines() == ["lost reason=overlap server=web at={timeline.show(t - 3)}"]
    }

    set_clock(t + 31 * timeline.day)
    expect check().lost_lines() == []
  })
}

test "a conflict during maintenance is refused, but isn't a loss" {
  with_objective("99.9", t => {
    expect send("admin", "MAINTENANCE shop {timeline.show(t)} {timeline.show(t + 600)}")
      .starts_with("OK")
    set_clock(t + 20)
    expect report(t, "web 0 10 0 500") == "OK"
    expect report(t, "web 0 10 0 700") == "ERR conflict"
    expect check().verdict() == "DENY no_requests" and check().lost_lines() == []
    expect check().line("excused") == "excused good=0 bad=500"
  })
}

test "when two processes with one name report at once, one is counted and the other is a loss" {
  with_objective("99.9", t => {
    (first, second) = simulate(
      only: [],
      () => tasks.all(
        () => report(t, "web -5 0 50000 0", sender: "first"),
        () => report(t, "web -5 0 60000 0", sender: "second"),
      ),
    )

    expect [first, second].sorted() == ["ERR conflict", "OK"]
    counted = if first.starts_with("OK") { 50_000 } else { 60_000 }
    expect check().line("requests") == "requests good={counted} bad=0"
    expect check().verdict() == "DENY lost_reports"
  })
}

// ## Reports that are too long

test "a report that's too long is a loss, even after a crash, and counts once it's split" {
  with_objective("99.9", t => {
    expect report(t, "web -300 0 50000 0") == "OK" and check().verdict() == "ALLOW"
    expect report(t, "web2 -301 0 0 5000") == "ERR too_long"
    if each(false, true) { crash() }

    expect check().verdict() == "DENY lost_reports"
      and check().lost_lines() == [too_long_line("web2", at: t)]
    expect check().line("requests") == "requests good=50000 bad=0"

    for line in ["web2 -301 -1 0 5000", "web2 -1 0 0 0"] { expect report(t, line) == "OK" }
    expect check().verdict() == "DENY exhausted burning lost_reports"
    expect check().line("budget") == "budget allowed=55 remaining=-4945"
  })
}

test "a report that's too long stops deploys for 600 seconds from its end, however often it's sent" {
  with_objective("99.9 0", t => {
    expect report(t, "web -300 0 50000 0") == "OK"
    for at in [t, t + 599] {
      set_clock(at)
      expect report(t, "web2 -301 0 0 5000") == "ERR too_long"
      expect check().verdict() == "DENY lost_reports"
    }

    set_clock(t + 600)
    expect check().verdict() == "ALLOW" and check().lost_lines() == [too_long_line("web2", at: t)]
  })
}

test "a report that's too long and ends ahead starts the 600 seconds again each time it's sent" {
  with_objective("99.9 0", t => {
    expect report(t, "web -5 0 50000 0") == "OK"
    for at in [t, t + 599] {
      set_clock(at)
      expect report(t, "web2 0 3600 0 10") == "ERR too_long"
    }

    for (at, expected) in [(t + 1_198, "DENY lost_reports"), (t + 1_199, "ALLOW")] {
      set_clock(at)
      answer = check()
      expect answer.verdict() == expected
      expect answer.lost_lines() == [too_long_line("web2", at: t + 599)]
    }
  })
}

test "a report that's too long isn't a loss if all of it was in maintenance" {
  with_objective("99.9", t => {
    expect report(t, "web -5 0 50000 0") == "OK"
    give_orders(["MAINTENANCE shop {times(t, t + 600)}"])
    set_clock(t + 400)
    expect report(t, "web 0 400 0 5000") == "ERR too_long"
    expect check().verdict() == "ALLOW" and check().lost_lines() == []
  })
}

test "a report that's too long isn't a loss if it's a repeat, and its line comes after the others" {
  with_objective("99.9", t => {
    for line in ["web -400 -100 50000 0", "web -100 0 50000 0"] { expect report(t, line) == "OK" }
    expect report(t, "web -400 -50 1 0") == "ERR too_long" and check().lost_lines() == []

    expect report(t, "web -401 -50 1 0") == "ERR too_long"
    expect report(t, "web -1 1 1 0") == "ERR overlap"
    expect check().lost_lines()
      == ["lost reason=overlap server=web at={timeline.show(t)}", too_long_line("web", at: t - 50)]
  })
}

// ## Losses are kept

test "whatever fails, a loss is kept once its refusal has been sent" {
  with_objective("99.9 0", t => {
    expect report(t, "web -5 0 50000 0") == "OK" and check().verdict() == "ALLOW"
    reply = simulate(() => report(t, "web -5 0 0 9000", sender: "unlucky"))
    expect not reply.starts_with("OK")

    crash()
    if reply.starts_with("ERR conflict") {
      expect check().lost_lines() == ["lost reason=conflict server=web at={timeline.show(t)}"]
    }

    expect report(t, "web -5 0 50000 0") == "OK"
  })
}

test "no command clears a loss, and it doesn't affect another service" {
  with_objective("99.9", t => {
    expect send("admin", "OBJECTIVE mail 99.9") == "OK"
    expect report(t, "web -5 0 50000 0") == "OK"
    expect report(t, "web -5 0 60000 0", service: "mail") == "OK"
    expect report(t, "web -6 -1 0 9000") == "ERR overlap"
    expect report(t, "web -5 0 0 9000") == "ERR conflict"

    for order in Order.all { expect send("admin", order.line(t)).starts_with("OK") }
    give_orders(["OBJECTIVE shop 1 0", "EXPECT shop ghost"])  // The last order removed it.
    expect check().verdict() == "DENY lost_reports" and check("mail").verdict() == "ALLOW"
    expect check().lost_lines() == [
      "lost reason=conflict server=web at={timeline.show(t)}",
      "lost reason=overlap server=web at={timeline.show(t - 1)}",
    ]
  })
}
