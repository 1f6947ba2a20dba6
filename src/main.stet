// budget-keeper --listen HOST:PORT --reports HOST:PORT [--data DIR]
//
// Keeps each service's error budget. README.md describes the protocol.
//
// ADMIN_TOKENS has the `name:token` pairs of those who may make changes, and REPORT_KEY is the key
// that servers sign their reports with.

import cli
import net
import settings { Secret }
import system
import tasks
import server/config
import server/listener
import server/saved_state
import ./calendar
import ./expiry
import ./history
import ./intake
import ./losses
import ./maintenance
import ./roster
import ./state { database }
import ./talk

// **Strangers.** There are three ways to change the state. The first checks a signature and the
// second a token, as their own claims say, and the third only notes the date and removes old data.
claim never uses saved_state.Database.change except [
  intake.handle_datagram,
  talk.handle_connection,
  expiry.run,
]

// Only a signed report adds counts or a loss or signs a server off, and only an admin gives orders.
claim never uses history.History.add except [intake.handle_datagram]
claim never uses losses.Losses.add except [intake.handle_datagram]
claim never uses roster.Roster.sign_off except [intake.handle_datagram]
claim never uses state.State.set_objective except [talk.handle_connection]
claim never uses state.State.remove_service except [talk.handle_connection]
claim never uses maintenance.Schedule.declare except [talk.handle_connection]
claim never uses maintenance.Schedule.cancel except [talk.handle_connection]
claim never uses maintenance.Schedule.cancel_all except [talk.handle_connection]
claim never uses roster.Roster.retire except [talk.handle_connection]
claim never uses roster.Roster.apply_removal except [talk.handle_connection]

// No command clears a loss, even one that has expired.
claim never uses losses.Losses.forget_before except [expiry.run]

// Neither a report nor a command can vouch for a date.
claim never uses calendar.Calendar.observe except [expiry.run]

// Only an admin can put a server on duty without regard to when it was retired.
claim never uses roster.Roster.expect_on_order except [talk.handle_connection]

// After the start, a secret is only read to check a signature.
claim never uses Secret.expose except [config.tokens_from_env, read_report_key, intake.signed_text]

const min_key_size = 16

// A removal rewrites all of a service's stints in one change, which can take 160 MB within the
// quotas.
const store_options: saved_state.Options = saved_state.Options { max_change_bytes: system.no_limit }

data Options is cli.Cli {
  listen: net.Address,   // where to take commands, over TCP
  reports: net.Address,  // where to take reports, over UDP
  data: cli.File?,       // the folder that holds what's saved (data by default)
}

fn read_report_key() -> Secret {
  if settings.secret("REPORT_KEY") is some(key) and key.expose().size >= min_key_size { return key }
  fail config.exit_error(2, "REPORT_KEY has to be at least {min_key_size} bytes long")
}

fn serve(address: net.Address, admins: config.Tokens, socket: net.Socket, key: Secret) {
  has_listened = listener.serve(
    address.host,
    address.port,
    talk.options,
    port => Console.line("listening on {address.line_with_port(port)}"),
    connection => talk.handle_connection(edit connection, admins),
    talk.send_goodbye,
    background: () => { _ = tasks.all(() => intake.serve(socket, key), expiry.run) },
  )
  if not has_listened { tasks.quit(1) }
}

// The exit code is 2 for a bad setting, 3 if the data is in use, 4 if it's damaged, and 1 for any
// other failure.
fn main() {
  system.private_file_modes()  // so that this machine's other users can't read what it saves
  options = cli.read<Options>("budget-keeper")
  admins = config.tokens_from_env("ADMIN_TOKENS")
  key = read_report_key()
  data: Path = options.data?.path() else "data"
  with saved_state.Store = database.open_in(data, store_options) {
    socket = intake.listen(options.reports)
    database.upkeep().run(() => serve(options.listen, admins, socket, key))
  }
}
