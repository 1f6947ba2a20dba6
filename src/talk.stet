// Handles one TCP connection. A change gets its reply only once it's safely on disk, and a check
// sees only what's on disk.
import error
import net
import server/auth_throttle
import server/config
import server/listener
import server/rules
import server/saved_state
import server/store
import ./assessment
import ./commands
import ./listing
import ./refusal { Refusal }
import ./state { database }
import ./timeline

const max_line_size = 1_024

pub const options: listener.Options = listener.Options {
  files_per_connection: 0,
  request_read_timeout: 30s,
  shutdown_timeout: 4s,
}

// `admin` is the name that the client has signed in with. Tokens only change at a restart, so it
// stays valid for as long as the connection does.
type Session { admin: Text? = none }

spec fn has_signed_in(admins: config.Tokens) -> Bool {
  any auth_throttle.verify_token_text(_, _, tokens) returned outcome {
    identical(tokens, admins) and outcome is :valid(_)
  }
}

pub fn handle_connection(edit connection: listener.Connection, admins: config.Tokens) {
  // Nothing is changed until this connection has sent an admin's token.
  claim before saved_state.Database.change(_, _, _) { has_signed_in(admins) }

  var session = Session {}
  loop {
    // A session only has an admin's name once a token has been accepted.
    invariant if session.admin is not none { has_signed_in(admins) }

    connection.mark_idle()  // A shutdown doesn't wait for a connection that is between requests.
    line = connection.read_line(max_line_size)
    reply = session.respond(connection.socket, line, admins) catch e {
      match e {
        // The client may be speaking another protocol, so its later lines mustn't run as commands.
        Refusal(:unknown_command) => return connection.send("ERR unknown_command\n")
        Refusal(:bad_token) => return connection.send("ERR bad_token\n")
        Refusal(reason) => "ERR {reason.name}"
        error.Error(failure) => {
          Log.line("can't carry out a command: {failure}")
          return connection.send("ERR down\n")
        }
      }
    }

    connection.send("{reply}\n")
  }
}

fn Session.respond(edit self, socket: net.Conn, line: [u8], admins: config.Tokens) -> Text {
  // A change may be saved even if this is stopped partway, so it has to be in the log by then.
  claim before saved_state.Database.change(_, _, _) { Log.line called }

  now = timeline.second(Clock.now())
  match commands.parse(line, now) {
    :sign_in(token) => {
      :valid(name) =
        auth_throttle.verify_token_text(socket, token, admins) else fail Refusal.bad_token
      @admin = name
      "OK"
    }
    :check(service) =>
      store.read_state(database.state(), state => assessment.assess(state, service, now).reply())
    :list_servers(service) =>
      store.read_state(database.state(), state => listing.reply(state, service, now))
    :change(change) => {
      admin = @admin else fail Refusal.unauthorized

      // The line itself won't do, since it can be padded past the length at which the log cuts it.
      order = change.show()
      Log.line("{admin} sent {order}")
      database.change(rules.no_caller(), (state, tx) => {
        commands.apply(edit state, change, timeline.second(tx.now))
      }) catch Refusal(reason) {
        Log.line("{admin} was refused {order}: {reason.name}")
        fail reason
      }
    }
  }
}

pub fn send_goodbye(socket: net.Conn, reason: listener.EndReason) {
  match reason {
    :full => _ = Net.write(socket, "ERR down\n")
    :too_long => _ = Net.write(socket, "ERR malformed\n")
    :draining | :idle | :stopped(_) | :closed | :aborted => {}
  }
}
