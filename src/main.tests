// Everyday use of the collector. These tests are scenes, which run the real main on a simulated
// network, disk and clock. The folder scenes/ has the rest, with a file for each subject.
import tasks
import server/scenarios { checkpoint, send_sigterm, set_disk_fault, stored_rows, wait, write_bytes }
import ./scenes/collector {
  admin_token, check, give_orders, now, report, send, send_datagram, servers, set_clock, signed,
  with_objective, with_server,
}
import ./timeline

with scenarios

// ## Commands

test "a malformed command is refused, and the connection stays open" {
  with_server(() => {
    expect send("admin", "OBJECTIVE shop 100") == "ERR malformed"
    expect send("admin", "OBJECTIVE shop 99.9") == "OK"
  })
}

test "a line that isn't a command closes the connection, and the lines after it aren't run" {
  with_server(() => {
    reply = write_bytes("stranger", "HELLO\nOBJECTIVE shop 99\n", 1s)
    expect reply.bytes() == "ERR unknown_command\n" and reply.is_closed()
    expect send("stranger-2", "x".repeat(2_000)) == "ERR malformed"
  })
}

test "a change that can't be saved isn't confirmed" {
  with_server(() => {
    set_disk_fault(:full)
    expect send("admin", "OBJECTIVE shop 99") == "ERR down"
  })
}

test "anyone can ask about a deploy, which is denied until there's a budget" {
  with_server(() => {
    expect send("release", "CHECK mail") == "ERR unknown_service"
    expect check().line("DENY").contains("no_requests")

    t = now()
    _ = report(t, "web -5 0 999 1")
    expect check().line("ALLOW") == "ALLOW"
    expect check().line("budget") == "budget allowed=10 remaining=9"
  })
}

// ## Reports

// This spells out each datagram and its reply, which `report` does for the other tests.
test "a report is acknowledged each time it's sent, and a refusal says why" {
  with_server(() => {
    t = now()
    for _ in 0..2 {
      expect send_datagram(signed("shop web {t - 5} {t} 9 1")) == "OK shop web {t - 5}"
    }

    expect send_datagram(signed("shop web {t - 1} {t + 1} 9 1")) == "ERR overlap shop web {t - 1}"
    expect send_datagram(signed("shop web {t} {t + 99} 9 1")) == "ERR future shop web {t}"
    expect send_datagram(signed("mail web {t} {t + 1} 9 1")) == "ERR unknown_service mail web {t}"
    expect send_datagram(signed("shop web soon")) == "ERR malformed"
  })
}

test "a line or a datagram may end with a carriage return, and a signature may be in capitals" {
  with_objective("99.9", t => {
    for line in ["AUTH {admin_token}", "OBJECTIVE shop 99.9 0", "OBJECTIVE shop 99"] {
      expect send("second-admin", "{line}\r") == "OK"
    }

    text = "shop web {t - 5} {t} 1000 1"
    signature = signed(text).trim_prefix(text).trim().upper_ascii()
    expect send_datagram("{text} {signature}\r\n") == "OK shop web {t - 5}"

    lines = send("release", "CHECK shop\r").lines()
    expect lines[0] == "ALLOW" and lines.has("objective target=99% min_coverage=95%")
    expect lines.has("budget allowed=10 remaining=9")
  })
}

test "a report that can't be saved isn't acknowledged" {
  with_server(() => {
    t = now()
    set_disk_fault(:full)
    expect report(t, "web -5 0 9 1") == "ERR down"
    set_disk_fault(:ok)
    expect report(t, "web -9 0 9 1") == "OK"
  })
}

test "when reports and their repeats arrive at once, each counts once" {
  with_server(() => {
    t = now()
    simulate(only: [], () => {
      _ = tasks.map_index(4, i => report(t, "web-{i % 2} -5 0 100 1", sender: "sender-{i}"))
    })

    expect check().line("requests") == "requests good=200 bad=2"
  })
}

// This runs many times, each with a different fault inside `simulate`, such as a crash, a power
// loss, a full disk or a failed sync. A datagram that's duplicated gets two replies, so that one
// has its own socket, or the second would be read as the reply to the next report.
test "whatever fails, an acknowledged report is kept, and one that's sent again counts once" {
  with_server(() => {
    t = now()
    reply = simulate(() => report(t, "web -5 0 100 1", sender: "unlucky"))
    if reply.starts_with("OK") { expect check().line("requests") == "requests good=100 bad=1" }

    expect report(t, "web -5 0 100 1") == "OK"
    expect check().line("requests") == "requests good=100 bad=1"
  })
}

// ## Maintenance

test "maintenance that's declared after the fact erases no failure" {
  with_server(() => {
    t = now()
    _ = report(t, "web -60 -55 0 1")
    _ = report(t, "web 20 25 0 10")  // Its clock is ahead.

    hour_ago = timeline.show(t - 3_600)
    expect send("admin", "MAINTENANCE shop {hour_ago} now") == "ERR past"
    expect send("admin", "MAINTENANCE shop {hour_ago} {timeline.show(t + 3_600)}").starts_with("OK")

    _ = report(t, "web -55 -50 0 100")  // It was held up on the way.
    _ = report(t, "web 25 30 0 1000")
    expect check().line("requests") == "requests good=0 bad=111"
    expect check().line("excused") == "excused good=0 bad=1000"
  })
}

test "a report that was excused stays so after CANCEL, even if its seconds were still ahead" {
  with_objective("99.9", t => {
    give_orders(["MAINTENANCE shop now {timeline.show(t + 600)}"])
    expect report(t, "web 10 20 0 500") == "OK"
    give_orders(["CANCEL shop now {timeline.show(t + 600)}"])

    set_clock(t + 25)
    expect report(t, "web 20 25 50000 1") == "OK"
    answer = check()
    expect answer.verdict() == "ALLOW" and answer.line("requests") == "requests good=50000 bad=1"
    expect answer.line("excused") == "excused good=0 bad=500"
    expect not answer.lines.any(line => line.starts_with("maintenance"))
  })
}

test "a report that races with maintenance and its own repeat is counted or excused, once" {
  with_server(() => {
    t = now()
    simulate(only: [], () => {
      _ = tasks.all(
        () => report(t, "web 20 25 100 1", sender: "first"),
        () => send("admin", "MAINTENANCE shop now {timeline.show(t + 600)}"),
        () => report(t, "web 20 25 100 1", sender: "second"),
      )
    })

    found = "{check().line("requests")}, {check().line("excused")}"
    expect found == "requests good=100 bad=1, excused good=0 bad=0"
      or found == "requests good=0 bad=0, excused good=100 bad=1"
    expect check().line("maintenance").ends_with(timeline.show(t + 600))
  })
}

// ## Servers

test "a server can be retired once it has reported or is expected" {
  with_server(() => {
    expect send("admin", "EXPECT mail web-1") == "ERR unknown_service"
    expect send("admin", "RETIRE shop web-1") == "ERR unknown_server"
    expect send("admin", "EXPECT shop web-1") == "OK"
    _ = report(now(), "web-2 -5 0 1 0")
    for server in ["web-1", "web-2"] { expect send("admin", "RETIRE shop {server}") == "OK" }
  })
}

test "anyone can list a service's servers, in the order of their names, and it changes nothing" {
  with_server(() => {
    expect send("release", "SERVERS nope") == "ERR unknown_service"
    expect servers() == ["servers known=0 on_duty=0", "END"]

    for order in ["EXPECT shop b", "EXPECT shop a", "RETIRE shop b"] {
      expect send("admin", order) == "OK"
    }

    rows = stored_rows()
    expect servers() == [
      "servers known=2 on_duty=1",
      "server name=a state=on_duty last=none missing=0",
      "server name=b state=off_duty last=none missing=0",
      "END",
    ]
    expect stored_rows() == rows
  })
}

// ## Shutdown

test "a shutdown doesn't wait for an idle client" {
  with_server(() => {
    expect send("admin", "OBJECTIVE shop 99") == "OK"
    since = checkpoint()
    send_sigterm()
    expect since.exit_codes() == [0] and checkpoint().at - since.at < 1000
  })
}

test "a shutdown waits for a report that's being saved" {
  with_server(() => {
    t = now()
    set_disk_fault(:slow(1s))
    since = checkpoint()
    (reply, _) = tasks.all(
      () => report(t, "web -5 0 100 1"),
      () => {
        wait(100ms)
        send_sigterm()
      },
    )
    expect reply == "OK" and since.exit_codes() == [0]
  })
}
