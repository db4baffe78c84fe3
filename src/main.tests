// These tests run the real main on a simulated network, disk and clock.
import codec
import sha256
import tasks
import server/scenarios {
  checkpoint, move_clock, set_disk_fault, power_loss, send_sigterm, start, udp_connect_to, wait,
  write_bytes,
}

with scenarios

const tokens = "STAFF=registrar:token-of-a-registrar,conservator:token-of-a-conservator"
const sensor_secret = "secret-of-the-sensors"

// A scene starts just after this time, which is 2027-03-01T09:00Z.
const start_seconds = 1_803_891_600

fn with_server(scenario: fn()) {
  scenarios.run(
    main,
    settings: [
      "--listen",
      "127.0.0.1:8090",
      "--sensors",
      "127.0.0.1:8091",
      tokens,
      "SENSOR_KEY={sensor_secret}",
    ],
    scenario,
  )
}

// Sends a request on the named connection, which stays open. Returns the reply, which is empty if
// there wasn't one.
fn send(connection: Str, request: Str) -> Text {
  write_bytes(connection, "{request}\n", 10s).bytes().utf8_lossy().trim_end()
}

fn sign_in(connection: Str, role: staff.Role) {
  expect send(connection, "LOGIN token-of-a-{role.name}") == "OK"
}

// Each request is from a different member of staff in that role.
fn send_at_once(role: staff.Role, requests: [Text]) -> List<Text> {
  for i in 0..requests.size { sign_in("racer-{i}", role) }
  simulate(only: [], () => tasks.map_index(requests.size, i => send("racer-{i}", requests[i])))
}

fn signed(message: Str, secret: Str = sensor_secret) -> Text {
  "{message} {codec.hex(sha256.hmac(secret, message).to_send())}"
}

fn send_datagram(sender: Str, datagram: [u8]) -> Text {
  udp_connect_to(sender, 8091)
  write_bytes(sender, datagram, 2s).bytes().utf8_lossy().trim_end()
}

// Signs Ann in, and has her set up a room with one sensor.
fn set_up_east() {
  sign_in("ann", :conservator)
  for request in ["ROOM east 200", "SENSOR e1 east 2027-01-01"] {
    expect send("ann", request) == "OK"
  }
}

test "without a staff token, nothing is read or written" {
  with_server(() => {
    greeting = each("", "LOGIN\n", "LOGIN \n", "LOGIN conservator\n", "LOGIN token-of-a-visitor\n")
    reply = write_bytes("stranger", "{greeting}ROOM east 200\nROOMS\n", 1s)
    expect reply.bytes() == "ERR denied: begin with LOGIN and a staff token\n"
    expect reply.is_closed()

    sign_in("ann", :conservator)
    expect send("ann", "ROOMS") == "OK"
  })
}

// Every command, with the role that README.md gives it, in an order in which they all succeed.
const every_command: List<(staff.Role, Text)> = [
  (:conservator, "ROOM east 200"),
  (:conservator, "MAXIMUM east 100 2027-02-01"),
  (:conservator, "RETRACT MAXIMUM east 2027-02-01"),
  (:conservator, "CASE drawer east"),
  (:conservator, "SENSOR e1 east 2027-01-01"),
  (:conservator, "SENSOR e1 east 2027-01-01 2027-02-01"),
  (:conservator, "OBJECT quilt 50000 5"),
  (:conservator, "BOOK spring quilt east 2028-01-01 2028-01-02"),
  (:conservator, "BOOK spring quilt east 2028-03-01 2028-03-02 now"),
  (:conservator, "BOOK autumn quilt east 2028-09-01 2028-09-02"),
  (:conservator, "RESCHEDULE autumn 2028-10-01"),
  (:conservator, "CANCEL spring quilt"),
  (:conservator, "CANCEL autumn"),
  (:conservator, "ALLOW quilt 9 9"),
  (:registrar, "MOVE quilt east 2027-02-01"),
  (:registrar, "RETRACT MOVE quilt 2027-02-01"),
  (:registrar, "COVER drawer 2027-02-01"),
  (:registrar, "UNCOVER drawer 2027-02-02"),
  (:registrar, "RETRACT COVER drawer 2027-02-01"),
  (:registrar, "GROUP bed quilt"),
  (:registrar, "UNGROUP bed"),
]

const every_query: List<Text> = [
  "STATUS quilt",
  "ROTATE quilt",
  "DUE 2028-01-01",
  "FITS quilt east 2028-01-01 2028-01-02",
  "BOOKINGS",
  "BOOKINGS quilt",
  "HISTORY quilt 2027-01-01 2027-03-01",
  "LIGHT east 2027-01-01 2027-03-01",
  "PATTERN east",
  "ROOMS",
  "MAXIMUMS east",
  "SENSORS east",
  "MOVES quilt",
  "COVERS drawer",
]

// Shows each record that those commands write.
fn read_records(connection: Str) -> List<Text> {
  (every_query + ["STATUS bed"]).map(request => send(connection, request))
}

test "each role is kept to its own commands, and both may ask anything" {
  with_server(() => {
    for role in staff.Role.all { sign_in(role.name, role) }
    for (role, command) in every_command {
      other = if role is :registrar { "conservator" } else { "registrar" }
      records = read_records(other)
      expect send(other, command) == "ERR forbidden: only a {role.name} may do that"
      expect read_records(other) == records
      expect send(role.name, command).ends_with("OK")
      expect read_records(other) != records
    }

    for query in every_query {
      expect send("registrar", query).ends_with("OK")
      expect send("conservator", query) == send("registrar", query)
    }
  })
}

test "a stranger gets the same denial for every request, even while staff are signed in" {
  with_server(() => {
    for role in staff.Role.all { sign_in(role.name, role) }
    for (role, command) in every_command { expect send(role.name, command).ends_with("OK") }
    for i, request in every_query + every_command.map(((_, command)) => command) {
      expect send("stranger-{i}", request) == "ERR denied: begin with LOGIN and a staff token"
    }
  })
}

test "a connection keeps the role that it signed in with" {
  with_server(() => {
    sign_in("reg", :registrar)
    expect send("reg", "LOGIN token-of-a-conservator") == "ERR unknown: that isn't a command"
    expect send("reg", "ROOM east 200") == "ERR forbidden: only a conservator may do that"
  })
}

test "a role can have several tokens" {
  with_server(() => {
    send_sigterm()
    start(["{tokens},registrar:token-of-a-colleague"])
    sign_in("reg", :registrar)
    expect send("colleague", "LOGIN token-of-a-colleague") == "OK"
  })
}

test "a bad setting stops the server with exit code 2" {
  with_server(() => {
    send_sigterm()
    since = checkpoint()
    start([each("STAFF=guard:token-of-a-night-guard", "SENSOR_KEY=short", "TZ=Canada/Nowhere")])
    expect since.exit_codes() == [2]
  })
}

test "a confirmed room survives a power failure" {
  with_server(() => {
    sign_in("before", :conservator)
    expect send("before", "ROOM east 200") == "OK"
    power_loss()
    start([])
    sign_in("after", :conservator)
    expect send("after", "ROOMS") == "room=east maximum=200\nOK"
  })
}

test "every kind of confirmed write survives a power failure" {
  with_server(() => {
    for i, (role, command) in every_command {
      sign_in("writer-{i}", role)
      expect send("writer-{i}", command).ends_with("OK")
      records = read_records("writer-{i}")
      power_loss()
      start([])
      sign_in("reader-{i}", role)
      expect read_records("reader-{i}") == records
    }
  })
}

test "a refused request says why, and leaves the connection open" {
  with_server(() => {
    sign_in("ann", :conservator)
    expect send("ann", "HELLO") == "ERR unknown: that isn't a command"
    expect send("ann", "ROOM east") == "ERR usage: ROOM name maximum-lux"
    expect send("ann", "ROOM east 200001") == "ERR invalid: expected 0 to 200000 lux"
    expect send("ann", "ROOM east 200") == "OK"
    expect send("ann", "ROOM east 50") == "ERR exists: the name east is taken"
  })
}

test "a line may end in CR LF and have any spacing, but its command has to be exact" {
  with_server(() => {
    expect send("ann", "LOGIN token-of-a-conservator\r") == "OK"
    expect send("ann", "ROOM  east\t50\r") == "OK"

    unknown = "ERR unknown: that isn't a command"
    for request in ["", "rooms"] { expect send("ann", request) == unknown }
    expect write_bytes("ann", concat(["ROOMS", [0xff, '\n']]), 10s).bytes() == "{unknown}\n"
    expect send("ann", "ROOMS") == "room=east maximum=50\nOK"
  })
}

test "a line that's too long closes the connection" {
  with_server(() => {
    reply = write_bytes("ann", "{"x".repeat(20_000)}\n", 1s)
    expect reply.bytes() == "ERR invalid: expected a shorter line\n"
    expect reply.is_closed()
  })
}

test "a connection is closed after 15 minutes of silence" {
  with_server(() => {
    sign_in("ann", :conservator)
    wait(14m)
    expect send("ann", "ROOMS") == "OK"
    wait(15m)
    expect write_bytes("ann", "", 10s).is_closed()
  })
}

test "a shutdown doesn't wait for an idle client" {
  with_server(() => {
    sign_in("ann", :conservator)
    expect send("ann", "ROOMS") == "OK"
    since = checkpoint()
    send_sigterm()
    expect since.exit_codes() == [0]
    expect checkpoint().at - since.at < 1000
  })
}

test "an acknowledged reading survives a power failure" {
  with_server(() => {
    set_up_east()
    expect send_datagram("e1", signed("e1 {start_seconds} 48")) == "OK e1 {start_seconds}"
    power_loss()
    start([])
    sign_in("after", :registrar)
    expect send("after", "SENSORS east").ends_with("heard=2027-03-01T09:00+00:00\nOK")
  })
}

test "a datagram without the right signature is ignored" {
  with_server(() => {
    set_up_east()
    message = "e1 {start_seconds} 48"
    forgeries = [
      message,
      "{message} 00",
      signed(message, "secret-of-a-stranger"),
      signed(message).replace(" 48 ", " 0 "),
      "x".repeat(2000),
    ]
    for forgery in forgeries { expect send_datagram("stranger", forgery) == "" }
    expect send_datagram("stranger", [0xff, ' ', 0]) == ""
    expect send("ann", "SENSORS east").ends_with("heard=none\nOK")
    expect send_datagram("e1", signed(message)) == "OK e1 {start_seconds}"
  })
}

test "a sensor is told why its reading was refused" {
  with_server(() => {
    set_up_east()
    refusals: List<(Text, Text)> = [
      ("e2 {start_seconds} 48", "ERR missing: there's no sensor called e2"),
      ("e1 {start_seconds} -1", "ERR invalid: expected a whole number"),
      ("e1 {start_seconds} 200001", "ERR invalid: expected 0 to 200000 lux"),
      ("e1 {start_seconds + 120} 48", "ERR invalid: expected a time that isn't in the future"),
      ("e1 {Int.max_value()} 48", "ERR invalid: expected a time in seconds"),
      ("e1 0 48", "ERR invalid: expected a time in service"),
      ("e1 48", "ERR usage: sensor unix-seconds lux signature"),
    ]
    for (message, reply) in refusals { expect send_datagram("e1", signed(message)) == reply }
    expect send("ann", "SENSORS east").ends_with("heard=none\nOK")
  })
}

test "a sensor's clock may be a minute fast" {
  with_server(() => {
    set_up_east()
    ahead = start_seconds + 60
    expect send_datagram("e1", signed("e1 {ahead} 48")) == "OK e1 {ahead}"
  })
}

// Also signs Reg in, as a registrar.
fn set_up_costume() {
  set_up_east()
  for request in ["ROOM west 50", "OBJECT fan 9000 5", "OBJECT gown 9000 5"] {
    expect send("ann", request) == "OK"
  }

  sign_in("reg", :registrar)
  expect send("reg", "GROUP costume fan gown") == "OK"
}

test "when two registrars put a group in different places at once, only one succeeds" {
  with_server(() => {
    set_up_costume()
    rooms = ["east", "west"]
    replies = send_at_once(:registrar, rooms.map(room => "MOVE costume {room} 2027-02-01"))

    winner = replies.find_where(reply => reply.ends_with("\nOK")) else panic("neither succeeded")
    expect replies[1 - winner].starts_with("ERR conflict")
    for member in ["fan", "gown"] {
      expect send("reg", "MOVES {member}") == "at=2027-02-01T00:00+00:00 place={rooms[winner]}\nOK"
    }
  })
}

test "a group's move that's refused for one member moves none" {
  with_server(() => {
    set_up_costume()
    expect send("reg", "MOVE gown west 2027-02-01").ends_with("\nOK")
    expect send("reg", "MOVE costume east 2027-02-01").starts_with("ERR conflict: gown")
    expect send("reg", "MOVES fan") == "OK"
  })
}

const move_costume = "MOVE costume east 2027-02-28"

// `reply` is what the registrar got for `move_costume`, if anything.
fn check_costume_moved_whole(reply: Str) {
  sign_in("again", :registrar)

  // A move whose connection was lost may still be on its way to the disk, and land between two
  // requests. So until it has had time to, the members are compared within one reply.
  places = send("again", "STATUS costume")
  expect places.count(" place=east ") == 2
    or (places.count(" place=storage ") == 2 and not reply.ends_with("OK"))
  wait(10s)

  moved = "at=2027-02-28T00:00+00:00 place=east\nOK"
  moves = send("again", "MOVES fan")
  expect moves == moved or (moves == "OK" and not reply.ends_with("OK"))
  expect send("again", "MOVES gown") == moves

  expect send("again", move_costume).ends_with("\nOK")
  expect send("again", "MOVES fan") == moved
}

test "whatever fails, a group moves whole or not at all, and a retry counts once" {
  set_time_limit(120s)
  with_server(() => {
    set_up_costume()
    check_costume_moved_whole(simulate(() => send("reg", move_costume)))
  })
}

test "a group moves whole if its connection is reset while the disk is slow" {
  faults = "random_fault(step, 1), random_fault(step, 2), random_fault(step, 7),"
    + " order(4244665824), dice(792731)"
  with_server(() => {
    set_up_costume()
    check_costume_moved_whole(simulate(replay: faults, () => send("reg", move_costume)))
  })
}

test "a booking is still there after a restart, and has charged nothing" {
  with_server(() => {
    sign_in("ann", :conservator)
    (from, until) = ("2027-06-09T09:00+00:00", "2027-06-15T09:00+00:00")
    for request in ["ROOM hall 50", "OBJECT silk 12000 1"] { expect send("ann", request) == "OK" }
    expect send("ann", "BOOK spring silk hall {from} {until}") == "OK"
    send_sigterm()
    start([])

    sign_in("reg", :registrar)
    expect send("reg", "BOOKINGS silk")
      == "show=spring object=silk place=hall from={from} until={until} fits=yes"
        + " lux-hours=7200 estimated=7200 estimated-minutes=8640\nOK"
    expect send("reg", "STATUS silk").contains(" remaining=12000 ")
  })
}

test "when two conservators book a group for the same days at once, only one succeeds" {
  with_server(() => {
    set_up_costume()
    shows = ["spring", "gala"]
    requests = shows.map(show => "BOOK {show} costume west 2027-04-01 2027-04-02")
    replies = send_at_once(:conservator, requests)

    winner = replies.find("OK") else panic("neither succeeded")
    expect replies[1 - winner] == "ERR conflict: fan is booked for {shows[winner]} at that time"
  })
}

test "when conservators book a group's light at once, it's promised only once" {
  with_server(() => {
    set_up_costume()
    months = ["04", "05", "06"]
    requests = months.map(month => "BOOK s{month} costume west 2027-{month}-01 2027-{month}-04")
    replies = send_at_once(:conservator, requests)

    // Each takes 3,600 of the 9,000 lux-hours.
    expect replies.count(reply => reply == "OK") == 2
    expect replies.count(reply => reply.starts_with("ERR unfit")) == 1
    expect send("reg", "BOOKINGS").count(" fits=yes ") == 4
  })
}

test "whatever fails, a group is booked whole or not at all, and a retry counts once" {
  set_time_limit(120s)
  with_server(() => {
    set_up_costume()
    request = "BOOK spring costume west 2027-04-01 2027-04-07"
    reply = simulate(() => send("ann", request))

    sign_in("again", :conservator)
    booked = send("again", "BOOKINGS")
    expect booked.count("show=spring ") == 2 or (booked == "OK" and reply != "OK")
    expect send("again", request) == "OK"
    expect send("again", "BOOKINGS").count("show=spring ") == 2
  })
}

test "a show has its new dates after a restart, and the same request gets the same reply" {
  with_server(() => {
    sign_in("ann", :conservator)
    for request in [
      "ROOM hall 50",
      "OBJECT silk 12000 1",
      "OBJECT lace 12000 1",
      "BOOK spring silk hall 2027-06-09T09:00 2027-06-15T09:00",
      "BOOK spring lace hall 2027-06-12T09:00 2027-06-17T09:00",
    ] {
      expect send("ann", request) == "OK"
    }

    postpone = "RESCHEDULE spring 2027-07-09T09:00"
    sign_in("reg", :registrar)
    for request in [postpone, "RESCHEDULE winter now"] {
      expect send("reg", request) == "ERR forbidden: only a conservator may do that"
    }

    reply = "show=spring object=silk place=hall"
      + " from=2027-07-09T09:00+00:00 until=2027-07-15T09:00+00:00"
      + " fits=yes lux-hours=7200 estimated=7200 estimated-minutes=8640\n"
      + "show=spring object=lace place=hall"
      + " from=2027-07-12T09:00+00:00 until=2027-07-17T09:00+00:00"
      + " fits=yes lux-hours=6000 estimated=6000 estimated-minutes=7200\nOK"
    expect send("ann", postpone) == reply
    send_sigterm()
    start([])

    sign_in("again", :conservator)
    for request in ["BOOKINGS", postpone, "BOOKINGS"] { expect send("again", request) == reply }
  })
}

// The show takes 7,200 of each member's 9,000 lux-hours in five years.
fn set_up_spring() {
  set_up_costume()
  expect send("ann", "BOOK spring costume west 2027-04-01 2027-04-07") == "OK"
}

test "when conservators move a show at once, each sees the date that they asked for" {
  with_server(() => {
    set_up_spring()
    dates = ["2027-05-01", each("2027-05-01", "2027-06-01")]
    replies =
      send_at_once(:conservator, ["RESCHEDULE spring {dates[0]}", "RESCHEDULE spring {dates[1]}"])
    for i, date in dates { expect replies[i].count(" from={date}T00:00") == 2 }
    expect replies.has(send("reg", "BOOKINGS"))
  })
}

test "when a show is moved while another is booked, only one gets the days or the light" {
  with_server(() => {
    set_up_spring()
    (month, refusal) = each(("2034-01", "ERR conflict"), ("2034-02", "ERR unfit"))
    replies = send_at_once(:conservator, [
      "RESCHEDULE spring 2034-01-01",
      "BOOK gala gown west {month}-01 {month}-07",
    ])

    winner = replies.find_where(reply => reply.ends_with("OK")) else panic("neither succeeded")
    expect replies[1 - winner].starts_with(refusal)
    expect not send("reg", "BOOKINGS").contains(" fits=no ")
  })
}

test "when an object joins a show as it's moved, it moves too or is booked afterwards" {
  with_server(() => {
    set_up_spring()
    expect send("ann", "OBJECT veil 9000 5") == "OK"
    replies = send_at_once(:conservator, [
      "RESCHEDULE spring 2027-05-01",
      "BOOK spring veil west 2027-04-01 2027-04-07",
    ])

    expect replies.all(reply => reply.ends_with("OK"))
    month = if replies[0].contains(" object=veil ") { "05" } else { "04" }
    expect send("reg", "BOOKINGS veil").contains(" from=2027-{month}-01T")
    expect send("reg", "BOOKINGS costume").count(" from=2027-05-01T") == 2
  })
}

test "whatever fails, a show moves whole or not at all, and a retry moves it once" {
  set_time_limit(120s)
  with_server(() => {
    set_up_spring()
    (request, before) = ("RESCHEDULE spring 2027-05-01", send("reg", "BOOKINGS"))
    after = before.replace("2027-04-", "2027-05-")
    reply = simulate(() => send("ann", request))

    sign_in("again", :conservator)
    booked = send("again", "BOOKINGS")
    expect booked == after or (booked == before and not reply.ends_with("OK"))
    expect send("again", request) == after
    expect send("again", "BOOKINGS") == after
  })
}

const ask_for_ten_minutes = "LIGHT east 2027-03-01T08:50 2027-03-01T09:00"

test "readings that arrive at once are all kept, and a repeat counts once" {
  with_server(() => {
    set_up_east()
    samples = [
      (start_seconds - 600, 60),
      (start_seconds - 300, 120),
      (start_seconds - 240, 12),
      (start_seconds - 600, 60),
    ]
    simulate(only: [], () => {
      _ = tasks.map_index(samples.size, i => {
        (seconds, lux) = samples[i]
        expect send_datagram("sender-{i}", signed("e1 {seconds} {lux}")) == "OK e1 {seconds}"
      })
    })

    expect send("ann", ask_for_ten_minutes) == "lux-hours=15 estimated=0 estimated-minutes=0\nOK"
  })
}

test "whatever fails, a reading is either kept or charged as an outage" {
  set_time_limit(120s)
  with_server(() => {
    set_up_east()
    reply = simulate(() => send_datagram("e1", signed("e1 {start_seconds - 300} 40")))

    sign_in("reader", :conservator)
    light = send("reader", ask_for_ten_minutes)
    was_kept = light == "lux-hours=20 estimated=17 estimated-minutes=5\nOK"
    was_lost = light == "lux-hours=34 estimated=34 estimated-minutes=10\nOK"
    expect was_kept or (was_lost and not reply.starts_with("OK"))
  })
}

test "a sensor is asked to repeat a reading that can't be saved" {
  with_server(() => {
    set_up_east()
    set_disk_fault(:full)
    expect send_datagram("e1", signed("e1 {start_seconds} 40")) == "ERR down: send it again"
    set_disk_fault(:ok)
    expect send_datagram("e1", signed("e1 {start_seconds} 40")) == "OK e1 {start_seconds}"
  })
}

test "a connection that stays open keeps up with the time" {
  with_server(() => {
    set_up_costume()
    expect send("reg", "MOVE fan east now").ends_with("\nOK")
    wait(6m)
    expect send("reg", "STATUS fan").ends_with(" lux-hours=20 estimated=20 estimated-minutes=6\nOK")
  })
}

test "requests are still answered after the clock is set back to before a move" {
  with_server(() => {
    set_up_costume()
    expect send("reg", "MOVE costume east now").ends_with("\nOK")
    move_clock(-1h)
    for request in [
      "MOVE costume west now",
      "STATUS costume",
      "ROTATE costume",
      "FITS costume east now 2027-04-01",
    ] {
      expect send("reg", request).ends_with("\nOK")
    }
  })
}
