// STUDENTS=name:token,… PRINTERS=name:token,… spool --listen HOST:PORT [--data DIR]
//
// A print spool that packs a robotics club's parts onto its printers' beds. README.md describes the
// protocol.
import cli
import net
import system
import tasks
import zone { Zone }
import server/config
import server/listener
import server/saved_state
import ./access { Roster }
import ./state { database }
import ./talk

data Options is cli.Cli {
  listen: net.Address,  // where students and printers connect
  data: cli.File?,      // the folder that holds the spool (data by default)
}

fn serve(address: net.Address, roster: Roster, local: Zone) {
  has_listened = listener.serve(
    address.host,
    address.port,
    talk.options,
    port => Console.line("listening on {address.line_with_port(port)}"),
    connection => talk.handle_connection(edit connection, roster, local),
    talk.send_goodbye,
  )
  if not has_listened { tasks.quit(1) }
}

// The exit code is 2 for a bad setting, 3 if the data is in use, 4 if it's damaged, and 1 for any
// other failure.
fn main() {
  system.private_file_modes()  // so that this machine's other users can't read what it saves
  options = cli.read<Options>("spool")
  roster = Roster.from_env()
  local = zone.local(system.time_zone()) catch e { fail config.exit_error(2, "{e}") }
  folder: Path = options.data?.path() else "data"
  with saved_state.Store = database.open_in(folder, saved_state.Options {}) {
    database.upkeep().run(() => serve(options.listen, roster, local))
  }
}
