// Handles one connection from a member of staff. A write gets its reply only once it's on disk.
import error
import net
import zone { Zone }
import server/listener
import server/marks
import server/rules
import server/saved_state
import server/store
import ./approval { Application, Approval }
import ./commands { Revision }
import ./local_clock { LocalClock }
import ./minutes { Minute }
import ./protocol { Command, Query }
import ./queries
import ./refusal { Refusal }
import ./requests { Records }
import ./staff { Role, Staff }
import ./state { State, database }

const max_line_size = 16_384
const denial = "ERR denied: begin with LOGIN and a staff token\n"

pub const options: listener.Options = listener.Options {
  idle_timeout: 15m,
  request_read_timeout: 30s,
  shutdown_timeout: 4s,
}

pub fn handle_connection(edit connection: listener.Connection, members: Staff, time_zone: Zone) {
  // **Sign-in.** A request is run only after this connection has signed in, and in that role.
  claim before respond(_, used, _) {
    last Staff.sign_in returned granted and granted == some(used)
  }

  // Until then, all that it's sent is a denial, which says nothing of the records or the tokens.
  claim before listener.Connection.send(_, bytes) {
    bytes == denial.bytes or Staff.sign_in returned some(_)
  }

  // **Confirmations.** A request that failed is never answered with OK.
  claim before listener.Connection.send(_, bytes) {
    if bytes == "OK\n".bytes and respond called { last respond returned _ }
  }

  connection.mark_idle()  // A shutdown doesn't wait for a connection that is between requests.
  greeting = connection.read_line(max_line_size)
  role = members.sign_in(connection.socket, greeting) else return connection.send(denial)
  connection.send("OK\n")

  var clock = LocalClock { zone: time_zone, now: minutes.of(Clock.now()) }
  loop {
    connection.mark_idle()
    line = connection.read_line(max_line_size)
    clock.now = minutes.of(Clock.now())
    lines = respond(line, role, clock) catch e {
      match e {
        Refusal(refusal) => connection.send("{refusal.reply()}\n")
        error.Error(failure) => {
          Log.line("the store failed: {failure}")
          connection.send("ERR down: the records couldn't be read or saved, so try again\n")
        }
      }

      continue
    }

    for reply_line in lines { connection.send("{reply_line}\n") }
    connection.send("OK\n")
  }
}

fn respond(line: [u8], role: Role, clock: LocalClock) -> List<Text> {
  // **Roles.** A command is saved only for the role that it belongs to.
  claim before save(command, _) { staff.role_for(:command(command)) == role }

  // A command succeeds only once the store has said that it's on disk.
  claim if succeeds {
    protocol.parse returned :query(_) or saved_state.Database.change returned _
  }

  request = protocol.parse(line, clock)
  if staff.role_for(request) is some(needed) and role != needed {
    fail Refusal.forbidden(needed.name)
  }

  var records = SavedRecords {}
  requests.carry_out(edit records, request, clock)
}

type SavedRecords {}

SavedRecords is Records {
  fn answer(self, query: Query, clock: LocalClock) -> List<Text> {
    read_records(state => queries.run(state, query, clock))
  }

  fn approve(self, application: Application, clock: LocalClock) -> Approval {
    read_records(state => application.approve(state, clock))
  }

  fn apply(edit self, command: Command, now: Minute) -> List<Revision> { save(command, now) }
}

// When the store compacts its files, it takes the state away from a read that's still going on.
// Nothing is wrong then, so the read starts again, once.
fn read_records<T: Copy + Owned>(
  answer: pure fn(State) -> T fails Refusal allowing marks.Rows,
) -> T {
  store.read_state(database.state(), answer) catch error.Error { status: 503, .. } {
    store.read_state(database.state(), answer)
  }
}

fn save(command: Command, now: Minute) -> List<Revision> {
  database.change(rules.no_caller(), (state, _) => commands.run(edit state, command, now))
}

pub fn send_goodbye(socket: net.Conn, reason: listener.EndReason) {
  match reason {
    :full => _ = Net.write(socket, "ERR busy: there are too many connections\n")
    :too_long => _ = Net.write(socket, "ERR invalid: expected a shorter line\n")
    :draining | :idle | :stopped(_) | :closed | :aborted => {}
  }
}
