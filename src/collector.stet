// Receives the sensors' readings over UDP. Each datagram is `sensor unix-seconds lux signature`.
//
// They're signed because a forged reading of darkness would hide an outage. A replayed one is
// harmless, since a reading counts once.
import codec
import error
import keys { Key, Keys }
import net
import tasks
import server/config
import server/rules
import server/saved_state
import ./minutes
import ./protocol
import ./readings { Reading }
import ./refusal { Refusal }
import ./state { database }

const max_datagram_size = 512

// How far a sensor's clock may be ahead of ours. Readings from further ahead would be taken for
// measurements of a time that nobody has measured yet.
const max_clock_error = 1m

data Datagram { sender: net.Peer, bytes: List<u8> }

pub fn key_from_env() -> Key {
  if Keys.get("SENSOR_KEY") is some(key) and keys.has_min_size(key, 16) { return key }
  fail config.exit_error(2, "SENSOR_KEY must be a secret of at least 16 bytes")
}

// Runs until it's canceled, or the socket fails. Each datagram has a task of its own, so those that
// arrive together share a write to the disk.
pub fn serve(socket: net.Socket, key: Key) {
  tasks.workers<Datagram>(
    limits: tasks.request_limits,
    () => next_datagram(socket),
    datagram => handle_datagram(socket, key, datagram),
  )
}

fn next_datagram(socket: net.Socket) -> tasks.Next<Datagram> {
  var bytes = List<u8>()
  match Udp.receive(socket, edit bytes, max_datagram_size) {
    :ok(_, sender) => :ok(Datagram { sender, bytes })
    :refused | :timed_out => :not_yet
    :closed | :canceled | :malformed => :done
  }
}

fn handle_datagram(socket: net.Socket, key: Key, datagram: Datagram) {
  // **Sensors.** No reading is accepted unless its own signature has been verified.
  claim before accept(accepted) { keys.verify(key, accepted, _) returned some(_) }

  // Someone who doesn't have the key gets no reply, so they can't even learn a sensor's name.
  claim before Udp.reply(_, _, _) { keys.verify(key, _, _) returned some(_) }

  // A sensor is never told to stop resending a reading that wasn't saved.
  claim before Udp.reply(_, _, bytes) {
    if bytes.starts_with("OK") { accept returned _ }
  }

  message = signed_message(datagram.bytes, key) else return
  reply = accept(message) catch e {
    match e {
      Refusal(refusal) => refusal.reply()
      error.Error(failure) => {
        Log.line("a reading wasn't saved: {failure}")
        "ERR down: send it again"
      }
    }
  }

  // If the reply is lost, the sensor sends the reading again.
  _ = Udp.reply(socket, datagram.sender, "{reply}\n")
}

// Returns what comes before the signature, if that's its HMAC-SHA-256 in hex.
fn signed_message(bytes: [u8], key: Key) -> Str? {
  (message, hex) = (try bytes.utf8()).trim_end().cut_last(' ')
  signature = try codec.from_hex(try hex)

  // If the check is interrupted, the datagram is as good as lost.
  _ = try (keys.verify(key, message, signature) catch _ { return none })
  message
}

// Returns the acknowledgment, once the reading is on disk.
fn accept(message: Str) -> Text {
  claim if succeeds { saved_state.Database.change returned _ }

  // What's saved is the sensor, the minute and the lux that were signed.
  claim before save(saved) {
    words = message.word_list()
    words.size == 3
      and saved.sensor.bytes == words[0]
      and words[1].parse_digits(10) is some(sent)
      and saved.at * 60 <= sent < (saved.at + 1) * 60
      and words[2].parse_digits(10) == Int(saved.lux)
  }

  [sensor, seconds, lux] =
    message.words().list()[..] else fail Refusal.usage("sensor unix-seconds lux signature")
  taken = Moment.checked_from_seconds(protocol.parse_number(seconds))
    else fail Refusal.invalid("a time in seconds")
  if taken > Clock.now() + max_clock_error {
    fail Refusal.invalid("a time that isn't in the future")
  }

  reading = Reading {
    sensor: protocol.parse_name(sensor),
    at: minutes.of(taken),
    lux: protocol.parse_lux(lux),
  }

  save(reading)
  "OK {sensor} {seconds}"
}

fn save(reading: Reading) {
  database.change(rules.no_caller(), (state, _) => state.add_reading(reading))
}
