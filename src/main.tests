// Runs the real main on a simulated network, disk and clock, for the tests here and in scenes/.
import server/scenarios { checkpoint, close, move_clock, send_sigterm, write_bytes }
import ./minutes

with scenarios

// The tests' readings are from the morning of 1 March 2027, and the server starts at noon.
pub fn at(clock: Str) -> Text { "2027-03-01T{clock}:00Z" }

// That's long enough ago for a trip to have lasted 90 days.
pub fn last_year(clock: Str) -> Text { "2026-03-02T{clock}:00Z" }

pub const truck_token = "t1-0123456789abcdef"
pub const other_truck_token = "t2-0123456789abcdef"
pub const staff_token = "ann-0123456789abcdef"
pub const other_staff_token = "bob-0123456789abcdef"

pub fn with_server(scenario: fn()) {
  settings: List<Text> = [
    "TRUCK_TOKENS=t1:{truck_token},t2:{other_truck_token}",
    "STAFF_TOKENS=ann:{staff_token},bob:{other_staff_token}",
    "--listen",
    "127.0.0.1:8090",
  ]
  scenarios.run(main, settings: settings.map(setting => setting[..]), () => {
    noon = minutes.parse(at("12:00")) else panic("that's a time")
    move_clock(Duration.from_ms(noon * 60_000 - checkpoint().at))
    scenario()
  })
}

// Sends a request on the named connection, which stays open. Returns the reply, which is empty if
// there wasn't one.
pub fn send(connection: Str, request: Str) -> Text {
  write_bytes(connection, "{request}\n", 10s).bytes().utf8_lossy().trim_end()
}

// Signs in, makes one request and hangs up.
pub fn visit(connection: Str, greeting: Str, request: Str) -> Text {
  reply = if send(connection, greeting) == "OK" { send(connection, request) } else { "" }
  close(connection)
  reply
}

pub fn as_truck(request: Str, connection: Str = "truck") -> Text {
  visit(connection, "TRUCK {truck_token}", request)
}

pub fn as_staff(request: Str, connection: Str = "staff") -> Text {
  visit(connection, "STAFF {staff_token}", request)
}

pub fn as_bob(request: Str) -> Text { visit("bob", "STAFF {other_staff_token}", request) }

pub const cold = "4.0 4.0 20.0 shut running"
pub const warm = "9.0 4.0 20.0 open idle"

pub fn batch(from: Str, lines: [Str], trailer: Str = "t1", number: Int = 1) -> Text {
  "BATCH {trailer} {number} {from} {lines.size}\n{lines.join("\n")}"
}

// Enters t1's trip `a`, which is chilled.
pub fn enter_trip(from: Str, to: Str) {
  expect as_staff("BEGIN t1 a {from} 1:2:8") == "OK"
  expect as_staff("END t1 a {to}") == "OK"
}

// Enters t1's trip `a`, which has two warm spells of ten minutes.
pub fn drive_warm_trip() {
  lines = List.filled_by(35, i => if i % 15 < 5 { cold } else { warm })
  expect as_truck(batch(at("09:00"), lines)) == "OK 35"
  enter_trip(at("09:00"), at("09:35"))
}

// Enters t1's trip `a`, which arrived cold at 00:30 and was ended 20 warm minutes later.
pub fn end_trip_late() {
  lines = List.filled_by(50, i => if i < 30 { cold } else { "9.0 4.0 20.0 shut off" })
  expect as_truck(batch(last_year("00:00"), lines)) == "OK 50"
  enter_trip(last_year("00:00"), last_year("00:50"))
}

pub fn amend_to(clock: Str) -> Text { "AMEND t1 a {last_year(clock)}" }

test "a shutdown doesn't wait for an idle client" {
  with_server(() => {
    expect send("truck", "TRUCK {truck_token}") == "OK"
    since = checkpoint()
    send_sigterm()
    expect since.exit_codes() == [0]
    expect checkpoint().at - since.at < 1000
  })
}
