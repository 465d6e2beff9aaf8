// Uploading readings, and what is kept of them across restarts.
import tasks
import server/scenarios { power_loss, set_disk_fault, start, write_bytes }
import ../main {
  as_staff, as_truck, at, batch, cold, last_year, other_truck_token, send, truck_token, visit, warm,
  with_server,
}
import ../minutes

with scenarios

test "a batch can be resent, and only its new readings count" {
  with_server(() => {
    expect as_truck(batch(at("08:59"), [cold, "-", warm])) == "OK 2"
    expect as_truck(batch(at("08:59"), [cold, "-", warm])) == "OK 0"
    expect as_truck(batch(at("08:59"), ["-", cold, warm, cold])) == "OK 2"
  })
}

test "staff read back the stored readings of one compartment" {
  with_server(() => {
    expect as_truck(batch(at("08:58"), [cold, "-0.5 -20 - open off", "-", warm, cold])) == "OK 4"
    expect as_staff("READINGS t1 1 {at("08:59")} {at("09:02")}") == """
      OK 2
      {at("08:59")} -0.5 -20.0 - open off
      {at("09:01")} {warm}
      """
    expect as_staff("READINGS t1 2 {at("08:59")} {at("09:02")}") == "OK 0"
  })
}

test "a reading is the same one, however its time, temperatures and line ends are written" {
  with_server(() => {
    expect as_truck("BATCH t1 1 2026-03-02T01:00:00+01:00 1\r\n4 4 - shut idle\r") == "OK 1"
    expect as_truck(batch(last_year("00:00"), ["4.0 4.0 - shut idle"])) == "OK 0"
    expect as_staff("READINGS t1 1 {last_year("00:00")} {last_year("00:10")}")
      == "OK 1\n2026-03-02T00:00:00Z 4.0 4.0 - shut idle"
  })
}

test "a batch that contradicts a stored reading is rejected whole" {
  with_server(() => {
    expect as_truck(batch(at("09:00"), [warm])) == "OK 1"
    expect as_truck(batch(at("08:59"), [cold, cold])) == "ERR conflict {at("09:00")}"
    expect as_truck(batch(at("08:59"), [warm])) == "OK 1"
  })
}

test "a truck's clock may be five minutes fast" {
  with_server(() => {
    expect as_truck(batch(at("12:05"), [cold, cold])) == "ERR future"
    expect as_truck(batch(at("12:05"), [cold])) == "OK 1"
  })
}

test "a batch that's cut off by a loss of coverage stores nothing" {
  with_server(() => {
    expect as_truck("BATCH t1 1 {at("09:00")} 2\n{warm}") == ""
    expect as_truck(batch(at("09:00"), [cold, cold])) == "OK 2"
  })
}

test "a line that can't be parsed closes the connection, and the lines after it aren't run" {
  (request, expected) = each(
    ("HELLO", "ERR unknown\n"),
    (batch(at("09:00"), [cold, "4.0 4.0 20.0 ajar idle"]), "ERR bad door\n"),
    ("x".repeat(2_000), "ERR bad line\n"),
  )
  with_server(() => {
    expect send("first", "TRUCK {truck_token}") == "OK"
    reply = write_bytes("first", "{request}\n{batch(at("09:00"), [cold])}\n", 1s)
    expect reply.bytes() == expected
    expect reply.is_closed()
    expect as_truck(batch(at("09:00"), [warm])) == "OK 1"
  })
}

test "of two batches that race for one minute, only one is stored" {
  with_server(() => {
    replies = simulate(only: [], () => {
      tasks.map_index(2, i => as_truck(batch(at("09:00"), [[cold, warm][i]]), "truck-{i}"))
    })

    expect replies.sorted() == ["ERR conflict {at("09:00")}", "OK 1"]
  })
}

// This runs many times, each with a different crash or disk fault inside `simulate`.
test "whatever fails, a batch is stored whole or not at all, and a confirmed one is kept" {
  with_server(() => {
    request = batch(at("08:59"), [cold, warm])
    reply = simulate(() => as_truck(request))
    power_loss()
    start([])
    retry = as_truck(request)
    expect retry == "OK 0" or (retry == "OK 2" and reply != "OK 2")
  })
}

// The second copy changes nothing, but its reply still has to wait until the first is on disk.
test "a batch is kept even if only its resend was confirmed" {
  with_server(() => {
    request = batch(at("08:59"), [cold, warm])
    set_disk_fault(:slow(3s))
    expect send("first", "TRUCK {truck_token}") == "OK"
    expect write_bytes("first", "{request}\n", 200ms).bytes() == ""
    expect as_truck(request) == "OK 0"

    power_loss()
    set_disk_fault(:ok)
    start([])
    expect as_truck(request) == "OK 0"
  })
}

type Line = absent | cold | warm
type Lines = List<Line> where 1 <= it.size <= 4
type OneOrTwo = Int where 1 <= it <= 2
type Offset = Int where 0 <= it <= 3  // Minutes after 08:58, so that a batch can span two hours.

data Upload { is_own: Bool, trailer: OneOrTwo, number: OneOrTwo, offset: Offset, lines: Lines }
type Uploads = List<Upload> where it.size <= 16

fn Line.sent(self) -> Str {
  match self {
    :absent => "-"
    :cold => cold
    :warm => warm
  }
}

fn time_of(offset: Int) -> Text {
  minutes.format(offset + (minutes.parse(at("08:58")) else panic("that's a time")))
}

fn Upload.make(self) -> Text {
  token = if (@trailer == 1) == @is_own { truck_token } else { other_truck_token }
  request = batch(time_of(@offset), @lines.map(line => line.sent()), "t{@trailer}", @number)
  visit("truck", "TRUCK {token}", request)
}

// Returns the reply that's due. The model's keys are a trailer, a compartment and an offset.
fn Upload.apply_to(self, edit model: Map<(Int, Int, Int), Line>) -> Text {
  if not @is_own { return "ERR denied" }
  var next = copy model
  for i, line in @lines {
    if line is not :absent and next.get_or_insert((@trailer, @number, @offset + i), line) != line {
      return "ERR conflict {time_of(@offset + i)}"
    }
  }

  added = next.size - model.size
  model = next
  "OK {added}"
}

test "two trucks' uploads agree with a plain map of readings" (uploads: Uploads) {
  with_server(() => {
    var model = Map<(Int, Int, Int), Line>()
    for upload in uploads { expect upload.make() == upload.apply_to(edit model) }

    power_loss()
    start([])
    for (trailer, number) in [(1, 1), (1, 2), (2, 1), (2, 2)] {
      var lines = List<Text>()
      for offset in 0..7 {
        if model.get((trailer, number, offset)) is some(line) {
          lines.push("{time_of(offset)} {line.sent()}")
        }
      }

      expect as_staff("READINGS t{trailer} {number} {time_of(-60)} {time_of(60)}")
        == (["OK {lines.size}"] + lines).join("\n")
    }
  })
}

test "an episode that spans two uploads is one episode, whichever arrives first" {
  var uploads = [batch(at("08:57"), [cold, warm, warm]), batch(at("09:00"), [warm, cold])]
  if each(false, true) { uploads.reverse() }
  with_server(() => {
    query = "EPISODES t1 1 {at("08:00")} {at("10:00")}"
    expect as_truck(uploads[0]).starts_with("OK")
    expect as_staff(query).ends_with("whole=no")

    power_loss()
    start([])
    expect as_truck(uploads[1]).starts_with("OK")
    expect as_staff(query)
      == "OK 1\nepisode door minutes=3 peak=9.0 from={at("08:58")} to={at("09:01")} whole=yes"
  })
}

// Ten deliveries on a day in February, each followed by this many minutes of cooling.
fn deliveries(day: Int, cooling: Int) -> Text {
  delivery =
    [cold, warm] + List.filled(cooling, "8.0 4.0 20.0 shut running").map(line => line[..]) + [cold]
  lines = List.filled_by(10 * delivery.size, i => delivery[i % delivery.size])
  batch("2027-02-{day}T06:00:00Z", lines, number: 2)
}

test "a trailer that recovers more slowly each week is listed, and still is after a restart" {
  with_server(() => {
    for (day, cooling) in [(28, 15), (14, 10), (21, 12)] {
      expect as_staff("WORSENING") == "OK 0"
      expect as_truck(deliveries(day, cooling)).starts_with("OK")
    }

    power_loss()
    start([])
    expect as_staff("WORSENING")
      == "OK 1\ncooling t1 2 slower slowdown=50% stalled_minutes=0 latest=2027-03-01"
    expect as_staff("WORSENING 2027-02-27") == "OK 0"
    expect as_staff("TREND t1") == """
      OK 4
      cooling t1 2 slower slowdown=50% stalled_minutes=0 latest=2027-03-01
      week 2 ending=2027-02-15 recoveries=10 pace=1.00
      week 2 ending=2027-02-22 recoveries=10 pace=1.20
      week 2 ending=2027-03-01 recoveries=10 pace=1.50
      """
  })
}
