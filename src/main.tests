// These tests run the real main on a simulated network, disk and clock.
import server/scenarios { checkpoint, power_loss, send_sigterm, start, write_bytes }

with scenarios

const tokens = "STAFF=registrar:token-of-a-registrar,conservator:token-of-a-conservator"

fn with_server(scenario: fn()) {
  scenarios.run(main, settings: ["--listen", "127.0.0.1:8090", tokens], scenario)
}

// Sends a request on the named connection, which stays open. Returns the reply, which is empty if
// there wasn't one.
fn send(connection: Str, request: Str) -> Text {
  write_bytes(connection, "{request}\n", 10s).bytes().utf8_lossy().trim_end()
}

fn sign_in(connection: Str, role: staff.Role) {
  expect send(connection, "LOGIN token-of-a-{role.name}") == "OK"
}

test "without a staff token, nothing is read or written" {
  with_server(() => {
    greeting = each("", "LOGIN\n", "LOGIN \n", "LOGIN conservator\n", "LOGIN token-of-a-visitor\n")
    reply = write_bytes("stranger", "{greeting}ROOM east 200\nROOMS\n", 1s)
    expect reply.bytes() == "ERR denied: begin with LOGIN and a staff token\n"
    expect reply.is_closed()

    sign_in("ann", :conservator)
    expect send("ann", "ROOMS") == "OK"
  })
}

test "each role is kept to its own commands" {
  with_server(() => {
    sign_in("reg", :registrar)
    expect send("reg", "ROOM east 200") == "ERR forbidden: only a conservator may do that"
    expect send("reg", "ROOMS") == "OK"
  })
}

test "a confirmed room survives a power failure" {
  with_server(() => {
    sign_in("before", :conservator)
    expect send("before", "ROOM east 200") == "OK"
    power_loss()
    start([])
    sign_in("after", :conservator)
    expect send("after", "ROOMS") == "room=east maximum=200\nOK"
  })
}

test "a refused request says why, and leaves the connection open" {
  with_server(() => {
    sign_in("ann", :conservator)
    expect send("ann", "HELLO") == "ERR unknown: that isn't a command"
    expect send("ann", "ROOM east") == "ERR usage: ROOM name maximum-lux"
    expect send("ann", "ROOM east 200001") == "ERR invalid: expected 0 to 200000 lux"
    expect send("ann", "ROOM east 200") == "OK"
    expect send("ann", "ROOM east 50") == "ERR exists: the name east is taken"
  })
}

test "a line that's too long closes the connection" {
  with_server(() => {
    reply = write_bytes("ann", "{"x".repeat(20_000)}\n", 1s)
    expect reply.bytes() == "ERR invalid: expected a shorter line\n"
    expect reply.is_closed()
  })
}

test "a shutdown doesn't wait for an idle client" {
  with_server(() => {
    sign_in("ann", :conservator)
    expect send("ann", "ROOMS") == "OK"
    since = checkpoint()
    send_sigterm()
    expect since.exit_codes() == [0]
    expect checkpoint().at - since.at < 1000
  })
}
