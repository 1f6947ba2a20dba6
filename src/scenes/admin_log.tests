// The log of admins' orders.
import server/scenarios { checkpoint }
import ../timeline
import ./collector { check, now, Order, send, with_server }

with scenarios

// Makes a line as long as it may be, without changing what it means.
fn padded(line: Str, word_number: Int, filler: Str) -> Text {
  var words = line.words().map(word => Text(word))
  edit word = words[word_number % words.size]
  room = 1_020 - line.size
  word = if filler == "0" and word.to_int() is not none {
    "{"0".repeat(room)}{word}"
  } else {
    "{(if filler == "0" { " " } else { filler }).repeat(room)}{word}"
  }

  words.join(" ")
}

test "an admin can't hide a change from the log by padding it" {
  with_server(() => {
    since = checkpoint()
    expect send("admin", "{" ".repeat(1_000)}OBJECTIVE shop 1 0") == "OK"
    expect since.was_logged("OBJECTIVE shop 1 0")
  })
}

test "however an order is written, the log has all of it" {
  with_server(() => {
    expect send("admin", "EXPECT shop web") == "OK"
    t = now()
    for order in Order.all {
      plain = order.line(t).replace("now", timeline.show(t + 600))
      for word_number in 0..4 {
        for filler in [" ", "\t", "0"] {
          since = checkpoint()
          expect send("admin", padded(plain, word_number, filler)).starts_with("OK")
          expect since.was_logged("\"ann\" sent \"{plain}\"")
          if order == :remove { expect send("admin", "OBJECTIVE shop 99") == "OK" }
        }
      }
    }
  })
}

test "the log tells an order that was refused from one that wasn't" {
  with_server(() => {
    since = checkpoint()
    expect send("admin", "EXPECT shop web") == "OK"
    expect not since.was_logged("refused")

    expect send("admin", "RETIRE shop ghost") == "ERR unknown_server"
    expect since.was_logged("\"ann\" was refused \"RETIRE shop ghost\": unknown_server")
  })
}

test "a change is in the log even if it's interrupted while it's being saved" {
  with_server(() => {
    since = checkpoint()
    _ = simulate(() => send("admin", "OBJECTIVE shop 1 0"))
    if check().line("objective").contains("target=1%") {
      expect since.was_logged("OBJECTIVE shop 1 0")
    }
  })
}
