// REMOVE, and adding the name again. What later expires is in expiry.tests.
import tasks
import server/scenarios { checkpoint }
import ../timeline
import ./collector {
  check, crash, give_orders, report, send, server_line, servers, set_clock, sign_in, times,
  with_objective, with_server,
}

with scenarios

// ## Removing a service

test "a removed service is unknown to its reports and to every command, even after a crash" {
  with_objective("99.9", t => {
    give_orders(["OBJECTIVE shpo 99.9"])
    expect check("shpo").verdict() == "DENY no_requests no_servers"

    give_orders(["REMOVE shpo"])
    if each(false, true) {
      crash()
      sign_in("admin")
    }

    lines: List<Text> = [
      "CHECK shpo",
      "SERVERS shpo",
      "EXPECT shpo web",
      "RETIRE shpo web",
      "MAINTENANCE shpo {times(t, t + 600)}",
      "CANCEL shpo {times(t, t + 600)}",
      "REMOVE shpo",
    ]
    for line in lines { expect send("admin", line) == "ERR unknown_service" }
    expect report(t, "web -5 0 100 0", service: "shpo") == "ERR unknown_service"
  })
}

test "a REMOVE that's refused removes nothing" {
  with_server(() => {
    give_orders(["OBJECTIVE shpo 99.9"])
    expect send("stranger", "REMOVE shpo") == "ERR unauthorized"
    for line in ["REMOVE", "REMOVE shpo now"] { expect send("admin", line) == "ERR malformed" }
    expect send("admin", "REMOVE SHPO") == "ERR unknown_service"
    expect check("shpo").verdict() == "DENY no_requests no_servers"
  })
}

test "removing services with similar names changes nothing in the shop's answers" {
  with_objective("99.9", t => {
    give_orders(["OBJECTIVE sho 99", "OBJECTIVE shop-2 99"])
    expect report(t, "web -300 0 49980 20") == "OK"
    before = (check().lines, servers())
    expect before.0[0] == "ALLOW" and before.0.has("budget allowed=50 remaining=30")
    expect before.0.has("coverage window=30d expected=240 missing=0")

    give_orders(["REMOVE sho", "REMOVE shop-2"])
    expect (check().lines, servers()) == before
  })
}

// ## Adding it again

test "a name that's added again has only its new objective, and no servers or maintenance to come" {
  with_objective("99.9", t => {
    give_orders([
      "OBJECTIVE preview 99 80",
      "EXPECT preview web",
      "MAINTENANCE preview {times(t + 3_600, t + 7_200)}",
      "REMOVE preview",
    ])

    set_clock(t + 600)
    give_orders(["OBJECTIVE preview 99.9"])
    lines = check("preview").lines
    expect lines[0] == "DENY no_requests no_servers"
    expect lines.has("objective target=99.9% min_coverage=95%")
    expect lines.has("coverage window=30d expected=0 missing=0")
    expect not lines.any(line => line.starts_with("maintenance"))

    expect report(t, "web 595 600 50000 0", service: "preview") == "OK"
    expect check("preview").verdict() == "ALLOW"
    expect check("preview").lines.has("budget allowed=50 remaining=50")
  })
}

test "removing a service and adding it again erases no failure, silence or past maintenance" {
  with_objective("99.9", t => {
    expect report(t, "web -300 -200 49000 1000") == "OK"
    expect check().line("budget") == "budget allowed=50 remaining=-950"
    give_orders(["MAINTENANCE shop {times(t, t + 600)}"])
    set_clock(t + 100)
    give_orders(["REMOVE shop"])
    expect report(t, "web -300 -200 49000 1000") == "ERR unknown_service"

    crash()
    sign_in("admin")
    set_clock(t + 900)
    give_orders(["OBJECTIVE shop 99.9"])
    expect report(t, "web -300 -200 49000 1000") == "OK"  // It's still a repeat.
    expect check().verdict() == "DENY exhausted burning no_servers low_coverage"
    expect check().line("budget") == "budget allowed=50 remaining=-950"
    expect check().monthly_coverage() == "expected=300 missing=200"
    expect check().line("maintenance")
      == "maintenance from={timeline.show(t)} to={timeline.show(t + 100)}"
  })
}

test "removing a service and adding it again doesn't lift a denial for the clock" {
  with_objective("99.9 0", t => {
    expect report(t, "web -300 0 50000 0") == "OK"
    set_clock(t - 100)
    give_orders(["REMOVE shop", "OBJECTIVE shop 99.9 0", "EXPECT shop web"])
    expect check().verdict() == "DENY clock_behind"
  })
}

// ## Reports from before a removal

test "whatever its reply, a report only brings a server back if it began after the removal" {
  with_objective("99.9", t => {
    past = each("unknown", "running", "signed off", "retired")
    if past != "unknown" {
      expect report(t, "web -900 -800 50000 0{if past == "signed off" { " bye" } else { "" }}")
        == "OK"
    }

    if past == "retired" {
      set_clock(t - 700)
      give_orders(["RETIRE shop web"])
      set_clock(t)
    }

    expect report(t, "job -5 0 1 0") == "OK"
    give_orders(["REMOVE shop", "OBJECTIVE shop 99.9"])

    from = each(-600, -1, 0, 600)
    _ = report(t, "web {from} {from + each(5, 301)} 1000 0")
    expect check().has_servers() == (from >= 0)
  })
}

test "a report from before a removal counts, but brings back no retired or unknown server" {
  with_objective("99.9", t => {
    expect report(t, "web -5 0 50000 0") == "OK"
    give_orders(["RETIRE shop web"])
    set_clock(t + 200)
    give_orders(["REMOVE shop", "OBJECTIVE shop 99.9"])
    if each(false, true) {
      expect not check().has_servers()
      crash()
      set_clock(t + 200)
    }

    for server in ["web", "job"] { expect report(t, "{server} 190 195 10 0") == "OK" }
    expect check().verdict() == "DENY no_servers"
      and check().line("requests") == "requests good=50020 bad=0"
    job = server_line("job", "off_duty", last: t + 195, missing: 0)
    expect servers()[1..3] == [copy job, server_line("web", "off_duty", last: t + 195, missing: 0)]

    expect report(t, "web 200 205 10 0") == "OK" and check().verdict() == "ALLOW"
    expect servers()[1..3] == [job, server_line("web", "on_duty", last: t + 205, missing: 0)]
  })
}

test "a report from before a removal doesn't make the removed time missing, in either order" {
  with_objective("99.9", t => {
    expect report(t, "web -200 -100 50000 0 bye") == "OK"
    give_orders(["REMOVE shop"])
    set_clock(t + 86_400)
    give_orders(["OBJECTIVE shop 99.9"])

    (new, late) = ("web 86395 86400 50000 0", "web -50 0 10 0")
    for line in each([new, late], [late, new]) { expect report(t, line) == "OK" }
    expect check().verdict() == "ALLOW" and check().monthly_coverage() == "expected=150 missing=0"
  })
}

test "a late report's duty ends at the first removal after it began, of however many" {
  with_objective("99.9", t => {
    for at in [t, t + 100, t + 200] {
      set_clock(at)
      give_orders(["REMOVE shop", "OBJECTIVE shop 99.9"])
    }

    set_clock(t + 1_000)
    (from, expected) = each((-10, 10), (-1, 1), (0, 100), (130, 70), (200, 740))
    expect report(t, "web {from} {from + 5} 10 0") == "OK"
    expect check().monthly_coverage() == "expected={expected} missing={max(expected - 5, 0)}"
  })
}

// ## Races and faults

test "whatever fails, a removal happens whole or not at all, and is kept once it gets OK" {
  with_objective("99.9", t => {
    give_orders(["MAINTENANCE shop {times(t + 3_600, t + 7_200)}"])
    expect report(t, "web -5 0 100 1") == "OK" and check().has_servers()
    since = checkpoint()
    reply = simulate(() => send("admin", "REMOVE shop"))

    crash()
    is_removed = check().verdict() == "ERR unknown_service"
    if reply == "OK" { expect is_removed }
    if is_removed { expect since.was_logged("REMOVE shop") }

    sign_in("second-admin")
    expect send("second-admin", "OBJECTIVE shop 99.9") == "OK"
    expect check().has_servers() != is_removed
    expect check().lines.any(line => line.starts_with("maintenance")) != is_removed
    expect check().line("requests") == "requests good=100 bad=1"
  })
}

test "when a report and two removals race, one removes, and the report counts only if it got OK" {
  with_objective("99.9", t => {
    sign_in("second-admin")
    (reply, first, second) = simulate(
      only: [],
      () => tasks.all(
        () => report(t, "web -5 0 100 1"),
        () => send("admin", "REMOVE shop"),
        () => send("second-admin", "REMOVE shop"),
      ),
    )

    expect [first, second].sorted() == ["ERR unknown_service", "OK"]
    give_orders(["OBJECTIVE shop 99.9"])
    found = "{reply}, {check().line("requests")}"
    expect found == "OK, requests good=100 bad=1"
      or found == "ERR unknown_service, requests good=0 bad=0"
    expect not check().has_servers()
  })
}
