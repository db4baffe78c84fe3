// light-allowance --listen HOST:PORT --sensors HOST:PORT
//
// Follows a museum's objects through their moves, and totals the light that falls on each one.
// README.md describes the protocol and the settings.
import cli
import keys { Key }
import net
import serving
import system
import tasks
import zone { Zone }
import server/config
import server/http
import server/listener
import server/saved_state
import server/saved_state_disk
import server/store
import ./collector
import ./staff { Staff }
import ./state { database }
import ./talk

// **Access.** Apart from the store's own upkeep, the records are reached only through a staff
// connection or a sensor's datagram. The claims on those two handlers say what's checked first.
claim never uses saved_state.Store except [
  talk.respond,
  collector.accept,
  http.Upkeep.run,
  saved_state.Database.attend,
]

claim never uses talk.respond except [talk.handle_connection]
claim never uses collector.accept except [collector.handle_datagram]

// Staff and sensors each have one way to write, and staff can't add readings.
claim never uses saved_state.Database.change except [talk.save, collector.save]
claim never uses talk.save except [talk.respond]
claim never uses state.State.add_reading except [collector.accept]

// Every request's read goes through the one function that starts it again after a compaction.
claim never uses store.read_state except [talk.read_records]

// Canceling a show can rewrite the schedules of 100,000 objects, which take up to 3.5 KB each.
const store_options = saved_state.Options { max_change_bytes: 512 << 20 }

data Options is cli.Cli {
  listen: net.Address,   // where staff connect, over TCP
  sensors: net.Address,  // where sensors send their readings, over UDP
}

// A server that can't hear its sensors would charge every room for an outage, so it stops instead.
fn collect(socket: net.Socket, sensor_key: Key) {
  collector.serve(socket, sensor_key)
  if not tasks.is_canceled() {
    Log.line("the sensors' socket failed")
    tasks.quit(1)
  }
}

fn serve(options: Options, members: Staff, sensor_key: Key, time_zone: Zone) {
  socket = net.listen_udp(options.sensors.host, options.sensors.port)
  has_listened = listener.serve(
    options.listen.host,
    options.listen.port,
    talk.options,
    port => Console.line("listening on {options.listen.line_with_port(port)}"),
    connection => talk.handle_connection(edit connection, members, time_zone),
    talk.send_goodbye,
    background: () => collect(socket, sensor_key),
  )
  if not has_listened { tasks.quit(1) }
}

// The exit code is 2 for a bad setting, 3 if the data is in use, 4 if it's damaged, and 1 for any
// other failure.
fn main() {
  system.private_file_modes()  // so that this machine's other users can't read what it saves
  options = cli.read<Options>("light-allowance")
  members = staff.from_env()
  sensor_key = collector.key_from_env()
  time_zone = zone.local(system.time_zone()) catch e { fail config.exit_error(2, "{e}") }
  _serving = serving.begin()
  with saved_state.Store = saved_state_disk.open(database, store_options) {
    database.upkeep().run(() => serve(options, members, sensor_key, time_zone))
  }
}
