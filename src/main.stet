// budget-keeper --listen HOST:PORT [--data DIR]
//
// Keeps each service's error budget. README.md describes the protocol.
//
// ADMIN_TOKENS has the `name:token` pairs of those who may make changes.

import cli
import net
import system
import tasks
import server/config
import server/listener
import server/saved_state
import ./state { database }
import ./talk

data Options is cli.Cli {
  listen: net.Address,  // where to take commands, over TCP
  data: cli.File?,      // the folder that holds what's saved (data by default)
}

fn serve(address: net.Address, admins: config.Tokens) {
  has_listened = listener.serve(
    address.host,
    address.port,
    talk.options,
    port => Console.line("listening on {address.line_with_port(port)}"),
    connection => talk.handle_connection(edit connection, admins),
    talk.send_goodbye,
  )
  if not has_listened { tasks.quit(1) }
}

// The exit code is 2 for a bad setting, 3 if the data is in use, 4 if it's damaged, and 1 for any
// other failure.
fn main() {
  system.private_file_modes()  // so that this machine's other users can't read what it saves
  options = cli.read<Options>("budget-keeper")
  admins = config.tokens_from_env("ADMIN_TOKENS")
  data: Path = options.data?.path() else "data"
  with saved_state.Store = database.open_in(data, saved_state.Options {}) {
    database.upkeep().run(() => serve(options.listen, admins))
  }
}
