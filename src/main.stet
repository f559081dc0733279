// greenhouse --listen HOST:PORT [--data DIR]
//
// A server for greenhouse temperature schedules. README.md describes its protocol.
import cli
import net
import system
import tasks
import server/listener
import server/saved_state
import ./session
import ./state { database }
import ./talk

// Nothing writes to the store but a request, so the claims on Session.respond cover every write.
claim never uses saved_state.Database.change except [state.change]
claim never uses state.change except [session.Session.respond]

// No request skips the rule that holds a draft.
claim never uses session.Session.respond except [session.Session.answer]

data Options is cli.Cli {
  listen: net.Address,  // where clients connect
  data: cli.File?,      // the folder that holds what's saved (data by default)
}

fn serve(address: net.Address) {
  has_listened = listener.serve(
    address.host,
    address.port,
    talk.options(),
    port => Console.line("listening on {address.line_with_port(port)}"),
    connection => talk.handle_connection(edit connection),
    talk.send_goodbye,
  )
  if not has_listened { tasks.quit(1) }
}

// The exit code is 2 for a bad option, 3 if the data is in use, 4 if it's damaged, and 1 for any
// other failure.
pub fn main() {
  system.private_file_modes()  // so that this machine's other users can't read what it saves
  options = cli.read<Options>("greenhouse")
  folder: Path = options.data?.path() else "data"
  with saved_state.Store = database.open_in(folder, saved_state.Options {}) {
    database.upkeep().run(() => serve(options.listen))
  }
}
