// These tests run the real main on a simulated network, disk and clock.
import tasks
import server/scenarios {
  checkpoint, close, move_clock, power_loss, send_sigterm, set_disk_fault, start, wait, write_bytes,
}
import ./minutes

with scenarios

// The tests' readings are from the morning of 1 March 2027, and the server starts at noon.
fn at(clock: Str) -> Text { "2027-03-01T{clock}:00Z" }

// That's long enough ago for a trip to have lasted 90 days.
fn last_year(clock: Str) -> Text { "2026-03-02T{clock}:00Z" }

const truck_token = "t1-0123456789abcdef"
const other_truck_token = "t2-0123456789abcdef"
const staff_token = "ann-0123456789abcdef"
const other_staff_token = "bob-0123456789abcdef"

fn with_server(scenario: fn()) {
  settings: List<Text> = [
    "TRUCK_TOKENS=t1:{truck_token},t2:{other_truck_token}",
    "STAFF_TOKENS=ann:{staff_token},bob:{other_staff_token}",
    "--listen",
    "127.0.0.1:8090",
  ]
  scenarios.run(main, settings: settings.map(setting => setting[..]), () => {
    noon = minutes.parse(at("12:00")) else panic("that's a time")
    move_clock(Duration.from_ms(noon * 60_000 - checkpoint().at))
    scenario()
  })
}

// Sends a request on the named connection, which stays open. Returns the reply, which is empty if
// there wasn't one.
fn send(connection: Str, request: Str) -> Text {
  write_bytes(connection, "{request}\n", 10s).bytes().utf8_lossy().trim_end()
}

// Signs in, makes one request and hangs up.
fn visit(connection: Str, greeting: Str, request: Str) -> Text {
  reply = if send(connection, greeting) == "OK" { send(connection, request) } else { "" }
  close(connection)
  reply
}

fn as_truck(request: Str, connection: Str = "truck") -> Text {
  visit(connection, "TRUCK {truck_token}", request)
}

fn as_staff(request: Str, connection: Str = "staff") -> Text {
  visit(connection, "STAFF {staff_token}", request)
}

fn as_bob(request: Str) -> Text { visit("bob", "STAFF {other_staff_token}", request) }

const cold = "4.0 4.0 20.0 shut running"
const warm = "9.0 4.0 20.0 open idle"

fn batch(from: Str, lines: [Str], trailer: Str = "t1", number: Int = 1) -> Text {
  "BATCH {trailer} {number} {from} {lines.size}\n{lines.join("\n")}"
}

// Enters t1's trip `a`, which is chilled.
fn enter_trip(from: Str, to: Str) {
  expect as_staff("BEGIN t1 a {from} 1:2:8") == "OK"
  expect as_staff("END t1 a {to}") == "OK"
}

// Enters t1's trip `a`, which has two warm spells of ten minutes.
fn drive_warm_trip() {
  lines = List.filled_by(35, i => if i % 15 < 5 { cold } else { warm })
  expect as_truck(batch(at("09:00"), lines)) == "OK 35"
  enter_trip(at("09:00"), at("09:35"))
}

// ## Access

test "nothing is run before a valid token" {
  greeting = each("TRUCK wrong", "STAFF {truck_token}", "TRUCK {staff_token}", "TRUCK", "")
  with_server(() => {
    reply = write_bytes("stranger", "{greeting}\n{batch(at("09:00"), [cold])}\n", 1s)
    expect reply.bytes() == "ERR denied\n"
    expect reply.is_closed()
    expect as_truck(batch(at("09:00"), [warm])) == "OK 1"
  })
}

test "only a trailer's own truck can add its readings" {
  with_server(() => {
    expect as_truck(batch(at("09:00"), [cold], "t2")) == "ERR denied"
    expect as_staff(batch(at("09:00"), [cold], "t2")) == "ERR denied"
    expect as_staff("READINGS t2 1 {at("09:00")} {at("10:00")}") == "OK 0"
  })
}

test "a truck can't make a staff request" {
  with_server(() => {
    for request in staff_requests() { expect as_truck(request) == "ERR denied" }
  })
}

test "a truck's replies say nothing of another trailer's readings, or of any trip" {
  has_secrets = each(false, true)
  with_server(() => {
    if has_secrets {
      upload = batch(at("09:00"), [cold, warm], "t2")
      expect visit("other", "TRUCK {other_truck_token}", upload) == "OK 2"
      expect as_staff("BEGIN t1 run {at("09:00")} 1:2:8") == "OK"
    }

    // These would repeat the other trailer's reading, contradict it, and name no trailer at all.
    for (trailer, line) in [("t2", cold), ("t2", warm), ("t9", cold)] {
      expect as_truck(batch(at("09:00"), [line], trailer)) == "ERR denied"
    }

    for request in staff_requests() { expect as_truck(request) == "ERR denied" }
    expect as_truck(batch(at("09:00"), [cold, cold])) == "OK 2"
    expect as_truck(batch(at("09:00"), [cold, warm])) == "ERR conflict {at("09:01")}"
  })
}

fn staff_requests() -> List<Text> {
  [
    "BEGIN t1 run {at("09:00")} 1:2:8",
    "END t1 run {at("10:00")}",
    "AMEND t1 run {at("09:30")}",
    "TRIPS t1",
    "ATTENTION",
    "SIGNOFF t1 run accepted 0",
    "TREND t1",
    "WORSENING",
    "REPORT t1 run",
    "EPISODES t1 1 {at("09:00")} {at("10:00")}",
    "READINGS t1 1 {at("09:00")} {at("10:00")}",
  ]
}

// Signs in on the named connection, and leaves it open if that's allowed.
fn join_as_truck(connection: Str) -> Text {
  reply = send(connection, "TRUCK {truck_token}")
  if reply != "OK" { close(connection) }
  reply
}

test "a truck has 32 connections, whatever it does with them, and gets back each one that ends" {
  unfinished = "BATCH t1 1 {at("09:00")} 2\n{cold}"
  activity = each(batch(at("09:00"), [cold]), batch(at("13:00"), [cold]), unfinished)
  last_words = each(batch(at("09:00"), [cold]), unfinished, "HELLO", "WORSENING", "x".repeat(2_000))
  with_server(() => {
    for i in 0..31 {
      expect join_as_truck("held-{i}") == "OK"
      _ = write_bytes("held-{i}", "{activity}\n", 100ms)
    }

    for _ in 0..3 {
      expect join_as_truck("last") == "OK"
      expect join_as_truck("extra") == "ERR busy"
      expect visit("other", "TRUCK {other_truck_token}", batch(at("09:00"), ["-"], "t2")) == "OK 0"
      expect as_staff("WORSENING") == "OK 0"

      _ = write_bytes("last", "{last_words}\n", 100ms)
      close("last")
    }
  })
}

test "a truck gets only 32 connections, even if it opens more all at once" {
  with_server(() => {
    replies = tasks.map_index(40, i => join_as_truck("truck-{i}"))
    expect replies.count(reply => reply == "OK") == 32
    expect replies.count(reply => reply == "ERR busy") == 8
  })
}

// ## Uploads

test "a batch can be resent, and only its new readings count" {
  with_server(() => {
    expect as_truck(batch(at("08:59"), [cold, "-", warm])) == "OK 2"
    expect as_truck(batch(at("08:59"), [cold, "-", warm])) == "OK 0"
    expect as_truck(batch(at("08:59"), ["-", cold, warm, cold])) == "OK 2"
  })
}

test "staff read back the stored readings of one compartment" {
  with_server(() => {
    expect as_truck(batch(at("08:58"), [cold, "-0.5 -20 - open off", "-", warm, cold])) == "OK 4"
    expect as_staff("READINGS t1 1 {at("08:59")} {at("09:02")}") == """
      OK 2
      {at("08:59")} -0.5 -20.0 - open off
      {at("09:01")} {warm}
      """
    expect as_staff("READINGS t1 2 {at("08:59")} {at("09:02")}") == "OK 0"
  })
}

test "a batch that contradicts a stored reading is rejected whole" {
  with_server(() => {
    expect as_truck(batch(at("09:00"), [warm])) == "OK 1"
    expect as_truck(batch(at("08:59"), [cold, cold])) == "ERR conflict {at("09:00")}"
    expect as_truck(batch(at("08:59"), [warm])) == "OK 1"
  })
}

test "a truck's clock may be five minutes fast" {
  with_server(() => {
    expect as_truck(batch(at("12:05"), [cold, cold])) == "ERR future"
    expect as_truck(batch(at("12:05"), [cold])) == "OK 1"
  })
}

test "a batch that's cut off by a loss of coverage stores nothing" {
  with_server(() => {
    expect as_truck("BATCH t1 1 {at("09:00")} 2\n{warm}") == ""
    expect as_truck(batch(at("09:00"), [cold, cold])) == "OK 2"
  })
}

test "a line that can't be parsed closes the connection, and the lines after it aren't run" {
  (request, expected) = each(
    ("HELLO", "ERR unknown\n"),
    (batch(at("09:00"), [cold, "4.0 4.0 20.0 ajar idle"]), "ERR bad door\n"),
    ("x".repeat(2_000), "ERR bad line\n"),
  )
  with_server(() => {
    expect send("first", "TRUCK {truck_token}") == "OK"
    reply = write_bytes("first", "{request}\n{batch(at("09:00"), [cold])}\n", 1s)
    expect reply.bytes() == expected
    expect reply.is_closed()
    expect as_truck(batch(at("09:00"), [warm])) == "OK 1"
  })
}

test "of two batches that race for one minute, only one is stored" {
  with_server(() => {
    replies = simulate(only: [], () => {
      tasks.map_index(2, i => as_truck(batch(at("09:00"), [[cold, warm][i]]), "truck-{i}"))
    })

    expect replies.sorted() == ["ERR conflict {at("09:00")}", "OK 1"]
  })
}

// This runs many times, each with a different crash or disk fault inside `simulate`.
test "whatever fails, a batch is stored whole or not at all, and a confirmed one is kept" {
  with_server(() => {
    request = batch(at("08:59"), [cold, warm])
    reply = simulate(() => as_truck(request))
    power_loss()
    start([])
    retry = as_truck(request)
    expect retry == "OK 0" or (retry == "OK 2" and reply != "OK 2")
  })
}

// The second copy changes nothing, but its reply still has to wait until the first is on disk.
test "a batch is kept even if only its resend was confirmed" {
  with_server(() => {
    request = batch(at("08:59"), [cold, warm])
    set_disk_fault(:slow(3s))
    expect send("first", "TRUCK {truck_token}") == "OK"
    expect write_bytes("first", "{request}\n", 200ms).bytes() == ""
    expect as_truck(request) == "OK 0"

    power_loss()
    set_disk_fault(:ok)
    start([])
    expect as_truck(request) == "OK 0"
  })
}

type Line = absent | cold | warm
type Lines = List<Line> where 1 <= it.size <= 4
type OneOrTwo = Int where 1 <= it <= 2
type Offset = Int where 0 <= it <= 3  // Minutes after 08:58, so that a batch can span two hours.

data Upload { is_own: Bool, trailer: OneOrTwo, number: OneOrTwo, offset: Offset, lines: Lines }
type Uploads = List<Upload> where it.size <= 16

fn Line.sent(self) -> Str {
  match self {
    :absent => "-"
    :cold => cold
    :warm => warm
  }
}

fn time_of(offset: Int) -> Text {
  minutes.format(offset + (minutes.parse(at("08:58")) else panic("that's a time")))
}

fn Upload.make(self) -> Text {
  token = if (@trailer == 1) == @is_own { truck_token } else { other_truck_token }
  request = batch(time_of(@offset), @lines.map(line => line.sent()), "t{@trailer}", @number)
  visit("truck", "TRUCK {token}", request)
}

// Returns the reply that's due. The model's keys are a trailer, a compartment and an offset.
fn Upload.apply_to(self, edit model: Map<(Int, Int, Int), Line>) -> Text {
  if not @is_own { return "ERR denied" }
  var next = copy model
  for i, line in @lines {
    if line is not :absent and next.get_or_insert((@trailer, @number, @offset + i), line) != line {
      return "ERR conflict {time_of(@offset + i)}"
    }
  }

  added = next.size - model.size
  model = next
  "OK {added}"
}

test "two trucks' uploads agree with a plain map of readings" (uploads: Uploads) {
  with_server(() => {
    var model = Map<(Int, Int, Int), Line>()
    for upload in uploads { expect upload.make() == upload.apply_to(edit model) }

    power_loss()
    start([])
    for (trailer, number) in [(1, 1), (1, 2), (2, 1), (2, 2)] {
      var lines = List<Text>()
      for offset in 0..7 {
        if model.get((trailer, number, offset)) is some(line) {
          lines.push("{time_of(offset)} {line.sent()}")
        }
      }

      expect as_staff("READINGS t{trailer} {number} {time_of(-60)} {time_of(60)}")
        == (["OK {lines.size}"] + lines).join("\n")
    }
  })
}

test "a shutdown doesn't wait for an idle client" {
  with_server(() => {
    expect send("truck", "TRUCK {truck_token}") == "OK"
    since = checkpoint()
    send_sigterm()
    expect since.exit_codes() == [0]
    expect checkpoint().at - since.at < 1000
  })
}

// ## Episodes

test "an episode that spans two uploads is one episode, whichever arrives first" {
  var uploads = [batch(at("08:57"), [cold, warm, warm]), batch(at("09:00"), [warm, cold])]
  if each(false, true) { uploads.reverse() }
  with_server(() => {
    query = "EPISODES t1 1 {at("08:00")} {at("10:00")}"
    expect as_truck(uploads[0]).starts_with("OK")
    expect as_staff(query).ends_with("whole=no")

    power_loss()
    start([])
    expect as_truck(uploads[1]).starts_with("OK")
    expect as_staff(query)
      == "OK 1\nepisode door minutes=3 peak=9.0 from={at("08:58")} to={at("09:01")} whole=yes"
  })
}

// ## Trips

test "a trip begins and ends once, and either request can be retried" {
  with_server(() => {
    expect as_staff("END t1 run {at("10:00")}") == "ERR missing"
    expect as_staff("BEGIN t9 run {at("09:00")} 1:2:8") == "ERR missing"
    expect as_staff("BEGIN t1 run {at("13:00")} 1:2:8") == "ERR future"
    for _ in 0..2 { expect as_staff("BEGIN t1 run {at("09:00")} 1:2:8") == "OK" }
    expect as_staff("BEGIN t1 run {at("09:00")} 1:2:9") == "ERR exists"

    expect as_staff("END t1 run {at("09:00")}") == "ERR bad period"
    expect as_staff("END t1 run {at("13:00")}") == "ERR future"
    for _ in 0..2 { expect as_staff("END t1 run {at("10:00")}") == "OK" }
    expect as_staff("BEGIN t1 run {at("09:00")} 1:2:8") == "OK"
    expect as_staff("END t1 run {at("09:30")}") == "ERR ended"
  })
}

test "when two people end a trip at once, only one time is taken" {
  with_server(() => {
    expect as_staff("BEGIN t1 run {at("09:00")} 1:2:8") == "OK"
    replies = simulate(only: [], () => {
      tasks.map(["10:00", "11:00"], end => as_staff("END t1 run {at(end)}", end))
    })

    expect replies.sorted() == ["ERR ended", "OK"]
  })
}

test "a trip has stayed cold only once its gap is filled" {
  with_server(() => {
    expect as_truck(batch(at("09:00"), [cold, "-", cold, warm])) == "OK 3"
    expect as_staff("BEGIN t1 run {at("09:00")} 1:2:8") == "OK"
    expect as_staff("TRIPS t1")
      == "OK 1\ntrip run out_of_range out_of_range=1 missing=177 from={at("09:00")} to={at("12:00")} ended=no"

    expect as_staff("END t1 run {at("09:03")}") == "OK"
    times = "from={at("09:00")} to={at("09:03")} ended=yes"
    expect as_staff("TRIPS t1") == "OK 1\ntrip run incomplete out_of_range=0 missing=1 {times}"

    expect as_truck(batch(at("09:01"), [cold])) == "OK 1"
    expect as_staff("TRIPS t1") == "OK 1\ntrip run stayed_cold out_of_range=0 missing=0 {times}"
    expect as_staff("TRIPS t1 run") == "OK 0"
  })
}

test "a report counts harmless warming, explains it and lists the gaps" {
  with_server(() => {
    defrost = List.filled(12, "8.5 4.0 20.0 shut idle").map(line => line[..])
    shut = "9.0 4.0 20.0 shut running"
    expect as_truck(batch(at("08:58"), [cold, warm, warm, shut, cold, "-", "-"])) == "OK 5"
    expect as_truck(
      batch(at("09:05"), [cold] + defrost + [cold, "9 9 20 shut idle", "1 4 20 shut idle"])
    ) == "OK 16"
    expect as_staff("REPORT t1 run") == "ERR missing"

    expect as_staff("BEGIN t1 run {at("09:00")} 1:2:8 2:-25:-18") == "OK"
    expect as_staff("END t1 run {at("09:21")}") == "OK"
    expect as_staff("REPORT t1 run") == """
      OK 8
      trip run out_of_range out_of_range=16 missing=21 from={at("09:00")} to={at("09:21")} ended=yes
      compartment 1 low=2.0 high=8.0 in_range=3 too_warm=15 too_cold=1 missing=2
      cause 1 defrost minutes=12
      cause 1 door minutes=2
      cause 1 no_episode minutes=1
      gap 1 from={at("09:03")} to={at("09:05")}
      compartment 2 low=-25.0 high=-18.0 in_range=0 too_warm=0 too_cold=0 missing=21
      gap 2 from={at("09:00")} to={at("09:21")}
      """
  })
}

test "an open trip's run goes across midnight, and a late reading ends it" {
  has_restarted = each(false, true)
  with_server(() => {
    expect as_truck(batch("2027-02-28T23:57:00Z", [warm, "-", warm, warm, warm])) == "OK 4"
    expect as_staff("BEGIN t1 run 2027-02-28T23:57:00Z 1:2:8") == "OK"
    if has_restarted {
      power_loss()
      start([])
    }

    wait(15s)  // Yesterday's tally is saved by now.
    expect as_staff("ATTENTION")
      == "OK 1\nattention t1 run still_out longest=4 breaches=4 out_of_range=4 missing=719 ended=no"
    expect as_truck(batch("2027-02-28T23:58:00Z", [cold])) == "OK 1"
    expect as_staff("ATTENTION")
      == "OK 1\nattention t1 run still_out longest=3 breaches=4 out_of_range=4 missing=718 ended=no"
  })
}

// ## Amendments

// Enters t1's trip `a`, which arrived cold at 00:30 and was ended 20 warm minutes later.
fn end_trip_late() {
  lines = List.filled_by(50, i => if i < 30 { cold } else { "9.0 4.0 20.0 shut off" })
  expect as_truck(batch(last_year("00:00"), lines)) == "OK 50"
  enter_trip(last_year("00:00"), last_year("00:50"))
}

fn amend_to(clock: Str) -> Text { "AMEND t1 a {last_year(clock)}" }

// Each end that `a` has had, oldest first, as its report gives them.
fn reported_ends() -> List<Text> {
  report = as_staff("REPORT t1 a")
  replaced = report.words().filter_map(word => word.strip_prefix("was="))
  present = report.words().filter_map(word => word.strip_prefix("to="))[0]
  (replaced + [present]).map(end => "{end}")
}

test "an amendment moves a trip's end either way, is reported once, and outlasts a restart" {
  with_server(() => {
    end_trip_late()
    expect as_staff("ATTENTION").contains(" a out_of_range longest=20 breaches=20 ")
    expect as_staff(amend_to("00:30")) == "OK"
    expect as_staff("ATTENTION") == "OK 0"
    from = "from={last_year("00:00")}"
    line = "trip a stayed_cold out_of_range=0 missing=0 {from} to={last_year("00:30")} ended=yes"
    expect as_staff("TRIPS t1") == "OK 1\n{line}"
    expect as_staff("REPORT t1 a") == """
      OK 3
      {line}
      compartment 1 low=2.0 high=8.0 in_range=30 too_warm=0 too_cold=0 missing=0
      amended by=ann at={at("12:00")} was={last_year("00:50")}
      """

    move_clock(1h)
    expect as_staff(amend_to("00:30")) == "OK"
    expect as_bob(amend_to("00:30")) == "OK"
    expect as_bob(amend_to("00:55")) == "OK"
    expect as_staff("END t1 a {last_year("00:50")}") == "ERR ended"
    expect as_staff("END t1 a {last_year("00:55")}") == "OK"
    expect as_staff("BEGIN t1 a {last_year("00:00")} 1:2:8") == "OK"
    for _ in 0..2 {
      expect as_staff("REPORT t1 a") == """
        OK 6
        trip a out_of_range out_of_range=20 missing=5 {from} to={last_year("00:55")} ended=yes
        compartment 1 low=2.0 high=8.0 in_range=30 too_warm=20 too_cold=0 missing=5
        cause 1 switched_off minutes=20
        gap 1 from={last_year("00:50")} to={last_year("00:55")}
        amended by=ann at={at("12:00")} was={last_year("00:50")}
        amended by=bob at={at("13:00")} was={last_year("00:30")}
        """
      power_loss()
      start([])
    }
  })
}

test "a refused amendment changes no report, and only a bad one closes the connection" {
  (bad_request, part) = each(
    ("AMEND t1 a noon", "time"),
    ("AMEND t1 a/b noon", "name"),
    (amend_to("00:00"), "period"),
    ("AMEND t1 a 2026-05-31T00:01:00Z", "period"),
  )
  with_server(() => {
    end_trip_late()
    expect send("ann", "STAFF {staff_token}") == "OK"
    expect send("ann", "BEGIN t1 b {last_year("00:00")} 1:2:8") == "OK"
    reports = (as_staff("REPORT t1 a"), as_staff("REPORT t1 b"))

    expect as_truck(amend_to("00:30")) == "ERR denied"
    expect send("ann", "AMEND t1 nothing {last_year("00:30")}") == "ERR missing"
    for name in ["nothing", "a", "b"] {
      expect send("ann", "AMEND t1 {name} {at("13:00")}") == "ERR future"
    }

    expect send("ann", "AMEND t1 b {last_year("00:00")}") == "ERR open"
    last = write_bytes("ann", "{bad_request}\n", 1s)
    expect last.bytes() == "ERR bad {part}\n"
    expect last.is_closed()
    expect (as_staff("REPORT t1 a"), as_staff("REPORT t1 b")) == reports
    expect as_staff("AMEND t1 a 2026-05-31T00:00:00Z") == "OK"
  })
}

test "an amended end may be five minutes ahead" {
  with_server(() => {
    drive_warm_trip()
    expect as_staff("AMEND t1 a {at("12:06")}") == "ERR future"
    expect as_staff("AMEND t1 a {at("12:05")}") == "OK"
  })
}

test "when two people amend a trip at once, every end is reported with who changed it" {
  with_server(() => {
    end_trip_late()
    replies = simulate(only: [], () => tasks.map_index(2, i => {
      if i == 0 { as_staff(amend_to("00:30")) } else { as_bob(amend_to("00:40")) }
    }))

    expect replies == ["OK", "OK"]
    report = as_staff("REPORT t1 a")
    members = report.words().filter_map(word => word.strip_prefix("by="))
    expect members.sorted() == ["ann", "bob"]
    sent = members.map(member => last_year(if member == "ann" { "00:30" } else { "00:40" }))
    expect reported_ends() == [last_year("00:50")] + sent
  })
}

test "whatever fails, a confirmed amendment is kept, and a retry leaves just one" {
  with_server(() => {
    end_trip_late()
    reply = simulate(() => as_staff(amend_to("00:30")))
    power_loss()
    start([])
    ends = ["00:50", "00:30"].map(last_year)
    if reply == "OK" { expect reported_ends() == ends }
    expect as_staff(amend_to("00:30")) == "OK"
    expect reported_ends() == ends
  })
}

// ## Sign-offs

fn signoff_lines() -> List<Text> {
  as_staff("REPORT t1 a").lines().filter(line => line.starts_with("signoff ")).map(line => "{line}")
}

test "sign-offs end a trip's report, change nothing else in it, and outlast a restart" {
  with_server(() => {
    drive_warm_trip()
    (trips, report) = (as_staff("TRIPS t1"), as_staff("REPORT t1 a"))
    expect report.starts_with("OK 3\ntrip a out_of_range out_of_range=20 ")
    expect as_staff("SIGNOFF t1 a accepted 19") == "ERR changed"
    expect as_staff("ATTENTION")
      == "OK 1\nattention t1 a out_of_range longest=10 breaches=20 out_of_range=20 missing=0 ended=yes"

    expect as_staff("SIGNOFF t1 a accepted 20") == "OK"
    expect as_staff("ATTENTION") == "OK 0"
    move_clock(1h)
    expect as_bob("SIGNOFF t1 a rejected 20") == "OK"
    expect as_staff("SIGNOFF t1 a accepted 20") == "OK"

    for _ in 0..2 {
      expect as_staff("REPORT t1 a") == """
        {report.replace("OK 3", "OK 5")}
        signoff accepted by=ann at={at("12:00")} breaches=20
        signoff rejected by=bob at={at("13:00")} breaches=20
        """
      expect as_staff("TRIPS t1") == trips
      expect as_staff("ATTENTION") == "OK 0"
      power_loss()
      start([])
    }
  })
}

test "only a repeat of the same person's latest sign-off goes unrecorded" {
  with_server(() => {
    drive_warm_trip()
    for decision in ["accepted", "accepted", "mistake", "accepted"] {
      expect as_staff("SIGNOFF t1 a {decision} 20") == "OK"
    }

    expect as_bob("SIGNOFF t1 a accepted 20") == "OK"
    expect signoff_lines()
      == ["accepted by=ann", "mistake by=ann", "accepted by=ann", "accepted by=bob"].map(
        words => "signoff {words} at={at("12:00")} breaches=20"
      )
  })
}

test "a sign-off that's refused leaves the connection open, unless it can't be read" {
  (unreadable, reply) = each(("maybe 20", "ERR bad decision\n"), ("accepted -1", "ERR bad count\n"))
  with_server(() => {
    drive_warm_trip()
    expect send("ann", "STAFF {staff_token}") == "OK"
    expect send("ann", "BEGIN t1 b {at("09:00")} 1:2:8") == "OK"
    expect send("ann", "SIGNOFF t1 nothing accepted 0") == "ERR missing"
    expect send("ann", "SIGNOFF t9 a accepted 20") == "ERR missing"
    for breaches in [19, 20, 21] {
      expect send("ann", "SIGNOFF t1 b accepted {breaches}") == "ERR open"
    }

    expect send("ann", "SIGNOFF t1 a accepted 21") == "ERR changed"
    last = write_bytes("ann", "SIGNOFF t1 a {unreadable}\n", 1s)
    expect last.bytes() == reply
    expect last.is_closed()
    expect signoff_lines() == []
  })
}

test "when two people sign off at once, each decision is kept under its sender's name" {
  with_server(() => {
    drive_warm_trip()
    replies = simulate(only: [], () => tasks.map_index(3, i => {
      if i == 0 {
        as_bob("SIGNOFF t1 a rejected 20")
      } else {
        as_staff("SIGNOFF t1 a accepted 20", "ann-{i}")
      }
    }))

    expect replies == ["OK", "OK", "OK"]
    expect signoff_lines().sorted() == ["accepted by=ann", "rejected by=bob"].map(
      words => "signoff {words} at={at("12:00")} breaches=20"
    )
  })
}

test "a warm reading that races a sign-off is never hidden by it" {
  with_server(() => {
    enter_trip(at("09:00"), at("09:01"))
    replies = simulate(only: [], () => tasks.map_index(2, i => {
      if i == 0 {
        as_truck(batch(at("09:00"), [warm]))
      } else {
        as_staff("SIGNOFF t1 a accepted 0")
      }
    }))

    expect replies == ["OK 1", "OK"] or replies == ["OK 1", "ERR changed"]
    reason = if replies[1] == "OK" { "reopened" } else { "out_of_range" }
    expect as_staff("ATTENTION")
      == "OK 1\nattention t1 a {reason} longest=1 breaches=1 out_of_range=1 missing=0 ended=yes"
  })
}

test "whatever fails, a confirmed sign-off is kept, and a retry leaves just one" {
  with_server(() => {
    drive_warm_trip()
    request = "SIGNOFF t1 a accepted 20"
    reply = simulate(() => as_staff(request))
    power_loss()
    start([])
    if reply == "OK" { expect signoff_lines().size == 1 }
    expect as_staff(request) == "OK"
    expect signoff_lines() is [line] and line.starts_with("signoff accepted by=ann ")
  })
}

fn accept(breaches: Int, end: Str? = none) -> Text {
  seen = end.map(clock => " {last_year(clock)}") else ""
  as_staff("SIGNOFF t1 a accepted {breaches}{seen}")
}

test "a sign-off doesn't cover other breaches that happen to be as many" {
  with_server(() => {
    lines = List.filled(10, cold) + List.filled(20, "-") + List.filled(20, warm)
    expect as_truck(batch(last_year("00:00"), lines)) == "OK 30"
    enter_trip(last_year("00:00"), last_year("00:50"))
    expect as_staff(amend_to("00:30")) == "OK"
    late = List.filled(20, "25.0 4.0 20.0 shut running")
    expect as_truck(batch(last_year("00:10"), late)) == "OK 20"

    expect accept(20) == "ERR changed"
    expect accept(20, "00:50") == "ERR changed"
    expect accept(19, "00:30") == "ERR changed"
    expect as_staff("ATTENTION").contains(" a out_of_range longest=20 breaches=20 ")

    for _ in 0..2 { expect accept(20, "00:30") == "OK" }
    expect as_staff("ATTENTION") == "OK 0"
    expect signoff_lines() == ["signoff accepted by=ann at={at("12:00")} breaches=20"]
  })
}

test "a sign-off may name its trip's end, and has to once that has been amended" {
  with_server(() => {
    expect as_truck(batch(last_year("00:00"), List.filled(10, warm))) == "OK 10"
    expect accept(10, "00:10") == "ERR missing"
    expect as_staff("BEGIN t1 a {last_year("00:00")} 1:2:8") == "OK"
    expect accept(10, "00:10") == "ERR open"
    expect as_staff("END t1 a {last_year("00:10")}") == "OK"
    expect as_staff(amend_to("00:10")) == "OK"

    expect accept(10, "00:11") == "ERR changed"
    expect as_staff("SIGNOFF t1 a accepted 10 {at("13:00")}") == "ERR changed"
    expect as_staff("SIGNOFF t1 a accepted 10 noon") == "ERR bad time"
    expect accept(10) == "OK"
    expect accept(10, "00:10") == "OK"
    expect signoff_lines().size == 1

    for clock in ["00:05", "00:10"] { expect as_staff(amend_to(clock)) == "OK" }
    expect accept(10) == "ERR changed"
    expect accept(10, "00:10") == "OK"
    expect signoff_lines().size == 1
  })
}

// Each is about one of a trip's first four minutes, which a truck or Bob deals with while Ann
// reads.
type Meanwhile = breach(Offset) | end_after(Offset)

fn breaches_within(size: Int, uploaded: Set<Int>) -> List<Int> {
  uploaded.keys().filter(minute => minute < size).sorted()
}

test "a sign-off that's accepted covers just the breaches that its sender read" (
  rounds: [([Meanwhile; 2], Bool); 6],
) {
  with_server(() => {
    expect as_truck(batch(last_year("00:03"), [warm])) == "OK 1"
    enter_trip(last_year("00:00"), last_year("00:04"))
    var uploaded = Set.of([3]), size = 4, is_amended = false
    for (events, names_end) in rounds {
      (seen_size, seen) = (size, breaches_within(size, uploaded))
      for event in events {
        match event {
          :breach(minute) => {
            expect as_truck(batch(last_year("00:0{minute}"), [warm])).starts_with("OK ")
            uploaded.add(minute)
          }
          :end_after(minute) => {
            if size != minute + 1 { is_amended = true }
            size = minute + 1
            expect as_bob(amend_to("00:0{size}")) == "OK"
          }
        }
      }

      reply = if names_end { accept(seen.size, "00:0{seen_size}") } else { accept(seen.size) }
      is_same = breaches_within(size, uploaded) == seen
        and if names_end { size == seen_size } else { not is_amended }
      expect reply == if is_same { "OK" } else { "ERR changed" }
    }
  })
}

test "a later end that races a sign-off is never hidden by it" {
  with_server(() => {
    end_trip_late()
    expect as_bob(amend_to("00:40")) == "OK"
    replies = simulate(only: [], () => tasks.map_index(2, i => {
      if i == 0 { as_bob(amend_to("00:50")) } else { accept(10, "00:40") }
    }))

    expect replies == ["OK", "OK"] or replies == ["OK", "ERR changed"]
    reason = if replies[1] == "OK" { "reopened" } else { "out_of_range" }
    expect as_staff("ATTENTION")
      == "OK 1\nattention t1 a {reason} longest=20 breaches=20 out_of_range=20 missing=0 ended=yes"
  })
}

// ## Trends

// Ten deliveries on a day in February, each followed by this many minutes of cooling.
fn deliveries(day: Int, cooling: Int) -> Text {
  delivery =
    [cold, warm] + List.filled(cooling, "8.0 4.0 20.0 shut running").map(line => line[..]) + [cold]
  lines = List.filled_by(10 * delivery.size, i => delivery[i % delivery.size])
  batch("2027-02-{day}T06:00:00Z", lines, number: 2)
}

test "a trailer that recovers more slowly each week is listed, and still is after a restart" {
  with_server(() => {
    for (day, cooling) in [(28, 15), (14, 10), (21, 12)] {
      expect as_staff("WORSENING") == "OK 0"
      expect as_truck(deliveries(day, cooling)).starts_with("OK")
    }

    power_loss()
    start([])
    expect as_staff("WORSENING")
      == "OK 1\ncooling t1 2 slower slowdown=50% stalled_minutes=0 latest=2027-03-01"
    expect as_staff("WORSENING 2027-02-27") == "OK 0"
    expect as_staff("TREND t1") == """
      OK 4
      cooling t1 2 slower slowdown=50% stalled_minutes=0 latest=2027-03-01
      week 2 ending=2027-02-15 recoveries=10 pace=1.00
      week 2 ending=2027-02-22 recoveries=10 pace=1.20
      week 2 ending=2027-03-01 recoveries=10 pace=1.50
      """
  })
}
