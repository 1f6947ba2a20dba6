// What the scenes in this folder share. A scene is a test that runs the real main on a simulated
// network, disk and clock.
import codec
import sha256
import server/scenarios { close, move_clock, start, stored_rows, udp_connect_to, wait, write_bytes }
import ../main
import ../timeline

pub const admin_token = "0123456789abcdef"
pub const report_key = "fedcba9876543210"

// ## Starting and crashing

// Starts the server with an objective of 99% for "shop", and an admin signed in on the connection
// "admin".
pub fn with_server(scenario: fn()) {
  tokens = "ADMIN_TOKENS=ann:{admin_token}"
  key = "REPORT_KEY={report_key}"
  settings: List<Str> = ["--listen", "127.0.0.1:8090", "--reports", "127.0.0.1:8091", tokens, key]
  scenarios.run(main.main, settings: settings, () => {
    sign_in("admin")
    expect send("admin", "OBJECTIVE shop 99") == "OK"
    scenario()
  })
}

// Gives the shop another objective, and passes on the time at the start.
pub fn with_objective(objective: Str, scenario: fn(Int)) {
  with_server(() => {
    expect send("admin", "OBJECTIVE shop {objective}") == "OK"
    t = now() + 1
    set_clock(t)
    scenario(t)
  })
}

// Cuts the power and starts the server again. It closes the connections of the admin and of
// `check`, so both have to be open.
pub fn crash() {
  scenarios.power_loss()
  start([])
  for connection in ["admin", "release"] { close(connection) }
}

// ## Time

pub fn now() -> Int { timeline.second(Clock.now()) }

// The clock moves by whole milliseconds, so it takes one more to be sure of reaching that second.
pub fn set_clock(at: Int) { move_clock(Moment.from_seconds(at) - Clock.now() + 1ms) }

pub fn run_for(time: Duration) { wait(time, jumps: time.seconds() / 7_200 + 2) }

pub fn times(from: Int, to: Int) -> Text { "{timeline.show(from)} {timeline.show(to)}" }

// ## Commands

// Sends a command on the named connection, which stays open. Returns the reply, which is empty if
// there wasn't one.
pub fn send(connection: Str, command: Str) -> Text {
  write_bytes(connection, "{command}\n", 10s).bytes().utf8_lossy().trim_end()
}

pub fn sign_in(connection: Str) { expect send(connection, "AUTH {admin_token}") == "OK" }

pub fn give_orders(lines: [Text]) {
  for line in lines { expect send("admin", line).words().first() == "OK" }
}

// One of each kind of order, for the shop.
pub type Order = objective | maintenance | cancel | expect_server | retire | remove

pub fn Order.line(self, t: Int) -> Text {
  match self {
    :objective => "OBJECTIVE shop 1 0"
    :maintenance => "MAINTENANCE shop now {timeline.show(t + 9_000)}"
    :cancel => "CANCEL shop now {timeline.show(t + 9_000)}"
    :expect_server => "EXPECT shop ghost"
    :retire => "RETIRE shop web"
    :remove => "REMOVE shop"
  }
}

// ## Reports

// Signs and sends `SERVER FROM TO GOOD BAD`, and any `bye`, with its times in seconds after `t`.
// Checks that the reply names the report, and returns the rest of it, such as "ERR overlap".
pub fn report(t: Int, line: Str, service: Str = "shop", sender: Str = "server") -> Text {
  words = line.words().list()
  [from, to] = words[1..3].map(word => t + (word.to_int() else panic("that's not a time")))[..]
    else panic("a report has two times")
  subject = "{service} {words[0]} {from}"
  reply = send_datagram(signed("{subject} {to} {words[3..].join(" ")}"), sender)
  expect reply.ends_with(" {subject}") or reply is "" | "ERR malformed"
  reply.trim_suffix(" {subject}")
}

// Has a server of the service "other" report by the collector's date, whatever that is.
pub fn confirm_date() {
  expect report(now(), "web -5 0 10 0", service: "other") == "OK"
}

// This and `send_datagram` are for tests of a datagram's own bytes. The rest use `report`.
pub fn signed(text: Str, key: Str = report_key) -> Text {
  "{text} {codec.hex(sha256.hmac(key, text).to_send())}\n"
}

// Returns the reply, which is empty if there wasn't one.
pub fn send_datagram(datagram: Str, sender: Str = "server") -> Text {
  udp_connect_to(sender, 8091)
  write_bytes(sender, datagram, 5s).bytes().utf8_lossy().trim_end()
}

// ## Answers

// Returns the lines of the reply to a release script, which has no token.
fn ask(command: Str) -> List<Text> { send("release", command).lines().map(line => Text(line)) }

// What CHECK said.
pub data Answer { lines: List<Text> }

pub fn check(service: Str = "shop") -> Answer { Answer { lines: ask("CHECK {service}") } }

pub fn Answer.verdict(self) -> Text { @lines[0] }

// Returns the first line that begins with a word.
pub fn Answer.line(self, word: Str) -> Text {
  @lines.first_where(line => line.starts_with(word)) else panic("no {word}: {@lines}")
}

pub fn Answer.lost_lines(self) -> List<Text> { @lines.filter(line => line.starts_with("lost ")) }

pub fn Answer.has_servers(self) -> Bool { not @verdict().contains("no_servers") }

pub fn Answer.monthly_coverage(self) -> Text {
  @line("coverage window=30d").trim_prefix("coverage window=30d ")
}

pub fn servers() -> List<Text> { ask("SERVERS shop") }

pub fn server_line(name: Str, state: Str, last: Int, missing: Int) -> Text {
  "server name={name} state={state} last={timeline.show(last)} missing={missing}"
}

pub fn rows_of(service: Str) -> List<scenarios.StoredRow> {
  stored_rows().filter(row => row.key.contains(service))
}
