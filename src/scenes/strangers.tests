// What someone without a token or the key can do and learn.
import server/scenarios { checkpoint, close, kill, start, stored_rows, udp_connect_to, write_bytes }
import ../timeline
import ./collector {
  admin_token, check, now, Order, report, report_key, send, send_datagram, set_clock, sign_in,
  signed, with_objective, with_server,
}

with scenarios

type Position = Int where 0 <= it < 120

// What someone without a token or the key can try, even after overhearing a signed report.
type Attempt =
  | order(Order)
  | guess_token(size: Position, Order)  // The token cut short, or with more after it.
  | sign_in_with_key(Order)
  | sign_with_token
  | alter_byte(Position)
  | cut_short(Position)
  | send_bytes(List<u8>)
  | ask

type Attempts = List<Attempt> where it.size <= 6

fn sign_in_and_order(token: Str, line: Str) -> Text {
  reply = send("guesser", "AUTH {token}\n{line}")
  close("guesser")
  reply
}

fn Attempt.make(self, t: Int) -> Text {
  text = "shop web {t - 5} {t} 1000 0"
  overheard = signed(text).trim_end().bytes
  var datagram = List<u8>()
  match self {
    :order(order) => return send("stranger", order.line(t))
    :guess_token(size, order) => {
      guess = if 0 < size < 16 { Text(admin_token[..size]) } else { "{admin_token}{size}" }
      return sign_in_and_order(guess, order.line(t))
    }
    :sign_in_with_key(order) => return sign_in_and_order(report_key, order.line(t))
    :ask => return send("stranger", "CHECK shop")
    :sign_with_token => datagram.extend(signed(text, key: admin_token))
    :alter_byte(at) => {
      datagram.extend(overheard)
      datagram[at % overheard.size] ^= 1
    }
    :cut_short(size) => datagram.extend(overheard[..size % overheard.size])
    :send_bytes(bytes) => datagram.extend(bytes)
  }

  udp_connect_to("forger", 8091)
  write_bytes("forger", datagram, 200ms).bytes().utf8_lossy()
}

test "only an admin can make a change, and a wrong token closes the connection" {
  with_server(() => {
    expect send("stranger", "OBJECTIVE shop 1") == "ERR unauthorized"
    reply = write_bytes("stranger", "AUTH guess\nOBJECTIVE shop 1\n", 1s)
    expect reply.bytes() == "ERR bad_token\n" and reply.is_closed()
  })
}

test "a datagram that isn't signed with the key gets no reply, and isn't recorded" {
  with_server(() => {
    t = now()
    text = "shop web {t - 5} {t} 9 1"
    tampered = signed(text).replace(" 9 1 ", " 9 0 ")
    for datagram in [copy text, "{text} ", signed(text, key: "another key"), tampered] {
      expect send_datagram(datagram) == ""
    }

    // This would overlap if any of those had been recorded.
    expect report(t, "web -9 0 9 1") == "OK"
  })
}

test "a datagram that isn't signed with the key neither causes nor lifts a denial" {
  with_objective("99.9 0", t => {
    expect report(t, "web -300 -200 50000 0") == "OK"
    expect report(t, "web -5 0 50000 0") == "OK"
    set_clock(t - 100)

    (from, if_signed) = each((t - 200, "ALLOW"), (t - 201, "DENY lost_reports clock_behind"))
    text = "shop web {from} {t - 100} 1 0"
    expect send_datagram(signed(text, key: "another key")) == ""
    expect check().verdict() == "DENY clock_behind"

    _ = send_datagram(signed(text))
    expect check().verdict() == if_signed
  })
}

test "whatever a stranger tries while an admin is signed in, it's refused and nothing is saved" (
  attempts: Attempts,
) {
  with_server(() => {
    t = now()
    expect report(t, "web -10 -5 9 1") == "OK"
    expect send("admin", "MAINTENANCE shop {timeline.show(t + 600)} {timeline.show(t + 900)}")
      .starts_with("OK")
    (rows, answer) = (stored_rows(), send("release", "CHECK shop"))
    for attempt in attempts {
      expect attempt.make(t) == match attempt {
        :order(_) => "ERR unauthorized"
        :guess_token(_, _) | :sign_in_with_key(_) => "ERR bad_token"
        :ask => answer
        :sign_with_token | :alter_byte(_) | :cut_short(_) | :send_bytes(_) => ""
      }
    }

    expect stored_rows() == rows
  })
}

test "a stranger is told the same things whatever the token and the key are" {
  with_server(() => {
    t = now()
    attempts: List<Attempt> = [
      :order(:objective),
      :guess_token(15, :retire),
      :guess_token(16, :retire),
      :sign_in_with_key(:cancel),
      :sign_with_token,
      :alter_byte(99),
      :cut_short(40),
      :ask,
    ]
    first = attempts.map(attempt => attempt.make(t))

    kill()
    start(["ADMIN_TOKENS=bob:{"z".repeat(40)}", "REPORT_KEY={"y".repeat(40)}"])
    close("stranger")
    expect attempts.map(attempt => attempt.make(t)) == first
    expect send("new-admin", "AUTH {"z".repeat(40)}") == "OK"
  })
}

test "the log names an admin's change, and never the token or the key" {
  with_server(() => {
    since = checkpoint()
    sign_in("second-admin")
    for line in ["EXPECT shop web", "AUTH {admin_token} again"] { _ = send("second-admin", line) }
    _ = sign_in_and_order(report_key, "RETIRE shop web")
    _ = send_datagram(signed("shop web soon"))
    expect since.was_logged("EXPECT shop web")
    expect not since.was_logged(admin_token) and not since.was_logged(report_key)
  })
}
