// A server that ends its own duty with `bye`.
import tasks
import server/scenarios
import ../timeline
import ./collector {
  check, crash, report, send, send_datagram, server_line, servers, set_clock, signed,
  with_objective,
}

with scenarios

// ## Leaving and coming back

test "a server that signs off and is replaced leaves nothing missing, even after a crash" {
  with_objective("99.9", t => {
    for line in ["old -600 -300 50000 0 bye", "new -300 0 50000 0"] {
      expect report(t, line) == "OK"
    }

    expect check().verdict() == "ALLOW" and check().line("requests") == "requests good=100000 bad=0"
    expect check().monthly_coverage() == "expected=540 missing=0"
    expect check().line("coverage window=5m") == "coverage window=5m expected=300 missing=0"
    expect servers() == [
      "servers known=2 on_duty=1",
      server_line("new", "on_duty", last: t, missing: 0),
      server_line("old", "signed_off", last: t - 300, missing: 0),
      "END",
    ]

    answers = (check(), servers())
    crash()
    set_clock(t)
    expect (check(), servers()) == answers
  })
}

test "a late sign-off clears the silence after it, but not a gap before it" {
  with_objective("99.9", t => {
    expect report(t, "web -900 -800 50000 0") == "OK"
    expect check().line("missing") == "missing server=web seconds=740 recent=300"

    expect report(t, "web -700 -600 50000 0 bye") == "OK"
    expect check().verdict() == "DENY no_servers low_coverage"
    expect check().monthly_coverage() == "expected=300 missing=100"
    expect check().line("missing") == "missing server=web seconds=100 recent=0"

    expect report(t, "web -800 -700 50000 0") == "OK"
    expect check().verdict() == "DENY no_servers"
      and check().monthly_coverage() == "expected=300 missing=0"
  })
}

test "a name comes back after each sign-off, in whatever order and however often they arrive" {
  with_objective("99.9", t => {
    lines = ["web -900 -800 50000 0 bye", "web -600 -500 50000 0 bye", "web -300 -200 50000 0"]
    order = each([0, 1, 2], [0, 2, 1], [1, 0, 2], [1, 2, 0], [2, 0, 1], [2, 1, 0])
    for i in 0..6 { expect report(t, lines[order[i % 3]]) == "OK" }

    expect check().line("requests") == "requests good=150000 bad=0"
    expect check().monthly_coverage() == "expected=440 missing=140"
    expect servers()[1] == server_line("web", "on_duty", last: t - 200, missing: 140)
  })
}

test "the signature covers `bye`, and a sign-off that's excused still ends the duty at its end" {
  with_objective("99.9", t => {
    expect send("admin", "MAINTENANCE shop {timeline.show(t)} {timeline.show(t + 600)}")
      .starts_with("OK")
    text = "shop web {t} {t + 20} 0 500"
    expect send_datagram(signed(text).replace(text, "{text} bye")) == ""
    expect send_datagram(signed("{text} bye").replace(" bye", "")) == ""

    set_clock(t)
    expect report(t, "web 0 20 0 500 bye") == "OK"
    expect check().line("excused") == "excused good=0 bad=500"
    for (at, state) in [(t + 19, "on_duty"), (t + 20, "signed_off")] {
      set_clock(at)
      expect servers()[1] == server_line("web", state, last: t + 20, missing: 0)
    }
  })
}

test "a repeat of the last report is a conflict if only one of them has `bye`" {
  with_objective("99.9", t => {
    (first, second) = each((" bye", ""), ("", " bye"))
    expect report(t, "web -200 -100 50000 0{first}") == "OK" and check().lost_lines() == []

    crash()
    expect report(t, "web -200 -100 50000 0{first}") == "OK" and check().lost_lines() == []
    expect report(t, "web -200 -100 50000 0{second}") == "ERR conflict"
    expect check().lost_lines() == ["lost reason=conflict server=web at={timeline.show(t - 100)}"]
    expect check().line("requests") == "requests good=50000 bad=0"
  })
}

// ## Whether an EXPECT or a refusal wins over a sign-off

test "an EXPECT at a sign-off's end wins over it, even after a crash" {
  with_objective("99.9", t => {
    expect send("admin", "EXPECT shop web") == "OK" and check().has_servers()
    crash()
    set_clock(t + 120)
    expect report(t, "web -10 0 50000 0 bye") == "OK"
    expect check().monthly_coverage() == "expected=70 missing=60"
  })
}

test "a sign-off wins over an earlier EXPECT, but its repeat signs nobody off" {
  with_objective("99.9", t => {
    expect send("admin", "EXPECT shop web") == "OK"
    set_clock(t + 120)
    expect report(t, "web -10 1 50000 0 bye") == "OK"
    expect check().monthly_coverage() == "expected=11 missing=0"

    expect send("admin", "EXPECT shop web") == "OK"
    expect report(t, "web -10 1 50000 0 bye") == "OK"
    set_clock(t + 240)
    expect check().monthly_coverage() == "expected=71 missing=60"
  })
}

test "a refused report only brings a server back if it begins at or after the sign-off's end" {
  with_objective("99.9", t => {
    end = each(-100, 0, 20)  // The server's clock may be ahead.
    expect report(t, "web {end - 10} {end} 50000 0 bye") == "OK"

    from = end + each(-1, 0, 600)
    expect report(t, "web {from} {from + 301} 1 0") == "ERR too_long"
    set_clock(t + 20)
    expect check().has_servers() == (from >= end)
  })
}

test "a refusal wins over a sign-off if it both came and began at or after that one's end" {
  with_objective("99.9", t => {
    from = each(-1, 0, 600)
    expect report(t, "web {from} {from + 301} 1 0") == "ERR too_long"

    end = each(-1, 0, 1)
    set_clock(t + 20)
    expect report(t, "web -10 {end} 50000 0 bye") == "OK"
    expect check().has_servers() == (end <= 0 and end <= from)
  })
}

test "a refusal doesn't win if its report began before a retirement that had already happened" {
  with_objective("99.9", t => {
    expect report(t, "web -900 -800 50000 0") == "OK"
    is_retired_first = each(true, false)
    if is_retired_first { expect send("admin", "RETIRE shop web") == "OK" }
    expect report(t, "web -600 -200 1 0") == "ERR too_long"
    expect send("admin", "RETIRE shop web") == "OK"

    expect report(t, "web -800 -700 50000 0 bye") == "OK"
    expect check().monthly_coverage()
      == if is_retired_first { "expected=200 missing=0" } else { "expected=840 missing=640" }
  })
}

test "a refused sign-off signs nobody off, and brings its server back if it's the newer" {
  with_objective("99.9", t => {
    expect report(t, "web -200 -100 50000 0 bye") == "OK"
    expect report(t, "web -200 -100 50000 0") == "ERR conflict"
    expect report(t, "web -600 -200 1 0") == "ERR too_long"
    expect report(t, "web -100 0 1 0 BYE") == "ERR malformed"
    expect servers()[1] == server_line("web", "signed_off", last: t - 100, missing: 0)

    expect report(t, "web 100 105 1 0 bye") == "ERR future"
    expect servers()[1] == server_line("web", "on_duty", last: t - 100, missing: 0)
  })
}

test "a server stays on duty if its sign-off arrives after a newer refusal" {
  with_objective("99.9", t => {
    expect report(t, "web 100 105 1 0 bye") == "ERR future"
    expect report(t, "web -200 -100 50000 0 bye") == "OK"
    expect servers()[1] == server_line("web", "on_duty", last: t - 100, missing: 40)
  })
}

// ## Races and faults

test "reports and sign-offs that arrive at once leave the same coverage as if they were in order" {
  with_objective("99.9", t => {
    lines = ["web -900 -800 50000 0 bye", "web -600 -500 50000 0", "web -300 -200 50000 0 bye"]
    replies = simulate(
      only: [],
      () => tasks.map_index(4, i => report(t, lines[i % 3], sender: "sender-{i}")),
    )

    expect replies.all(reply => reply == "OK")
    expect check().line("requests") == "requests good=150000 bad=0"
    expect check().monthly_coverage() == "expected=500 missing=200"
  })
}

test "an EXPECT that races with an earlier sign-off leaves its server on duty" {
  with_objective("99.9", t => {
    replies = simulate(
      only: [],
      () => tasks.all(
        () => report(t, "web -10 0 50000 0 bye"),
        () => send("admin", "EXPECT shop web"),
      ),
    )

    expect replies == ("OK", "OK") and check().has_servers()
  })
}

test "whatever fails, a sign-off is counted exactly when it ends the duty" {
  with_objective("99.9", t => {
    expect report(t, "web -900 -800 50000 0") == "OK" and check().has_servers()
    reply = simulate(() => report(t, "web -800 -700 0 1 bye", sender: "unlucky"))

    crash()
    is_counted = check().line("requests") == "requests good=50000 bad=1"
    expect check().has_servers() != is_counted
    if reply.starts_with("OK") { expect is_counted }

    expect report(t, "web -800 -700 0 1 bye") == "OK"
    expect check().line("requests") == "requests good=50000 bad=1"
    expect check().monthly_coverage() == "expected=200 missing=0"
  })
}
