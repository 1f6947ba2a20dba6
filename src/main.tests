// These tests run the real main on a simulated network, disk and clock.
import server/scenarios { checkpoint, send_sigterm, set_disk_fault, write_bytes }

with scenarios

const admin_token = "0123456789abcdef"

// Starts the server, with an admin signed in on the connection "admin".
fn with_server(scenario: fn()) {
  settings: List<Str> = ["--listen", "127.0.0.1:8090", "ADMIN_TOKENS=ann:0123456789abcdef"]
  scenarios.run(main, settings: settings, () => {
    sign_in("admin")
    scenario()
  })
}

fn sign_in(connection: Str) { expect send(connection, "AUTH {admin_token}") == "OK" }

// Sends a command on the named connection, which stays open. Returns the reply, which is empty if
// there wasn't one.
fn send(connection: Str, command: Str) -> Text {
  write_bytes(connection, "{command}\n", 10s).bytes().utf8_lossy().trim_end()
}

test "only an admin can make a change, and a wrong token closes the connection" {
  with_server(() => {
    expect send("stranger", "OBJECTIVE shop 1") == "ERR unauthorized"
    reply = write_bytes("stranger", "AUTH guess\nOBJECTIVE shop 1\n", 1s)
    expect reply.bytes() == "ERR bad_token\n" and reply.is_closed()
  })
}

test "a malformed command is refused, and the connection stays open" {
  with_server(() => {
    expect send("admin", "OBJECTIVE shop 100") == "ERR malformed"
    expect send("admin", "OBJECTIVE shop 99.9") == "OK"
  })
}

test "a line that isn't a command closes the connection, and the lines after it aren't run" {
  with_server(() => {
    reply = write_bytes("stranger", "HELLO\nOBJECTIVE shop 99\n", 1s)
    expect reply.bytes() == "ERR unknown_command\n" and reply.is_closed()
    expect send("stranger-2", "x".repeat(2_000)) == "ERR malformed"
  })
}

test "a change that can't be saved isn't confirmed" {
  with_server(() => {
    set_disk_fault(:full)
    expect send("admin", "OBJECTIVE shop 99") == "ERR down"
  })
}

test "a shutdown doesn't wait for an idle client" {
  with_server(() => {
    expect send("admin", "OBJECTIVE shop 99") == "OK"
    since = checkpoint()
    send_sigterm()
    expect since.exit_codes() == [0] and checkpoint().at - since.at < 1000
  })
}
