// light-allowance --listen HOST:PORT
//
// Follows a museum's objects through their moves, and totals the light that falls on each one.
// README.md describes the protocol and the settings.
import cli
import net
import system
import tasks
import zone { Zone }
import server/listener
import server/saved_state
import server/saved_state_disk
import ./staff { Staff }
import ./state { database }
import ./talk

data Options is cli.Cli {
  listen: net.Address,  // where staff connect, over TCP
}

fn serve(address: net.Address, members: Staff, time_zone: Zone) {
  has_listened = listener.serve(
    address.host,
    address.port,
    talk.options,
    port => Console.line("listening on {address.line_with_port(port)}"),
    connection => talk.handle_connection(edit connection, members, time_zone),
    talk.send_goodbye,
  )
  if not has_listened { tasks.quit(1) }
}

// The exit code is 2 for a bad setting, 3 if the data is in use, 4 if it's damaged, and 1 for any
// other failure.
fn main() {
  system.private_file_modes()  // so that this machine's other users can't read what it saves
  options = cli.read<Options>("light-allowance")
  members = staff.from_env()
  time_zone = zone.local(system.time_zone())
  with saved_state.Store = saved_state_disk.open(database) {
    database.upkeep().run(() => serve(options.listen, members, time_zone))
  }
}
