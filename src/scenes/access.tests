// Who may connect, and what they may do.
import tasks
import server/scenarios { checkpoint, close, send_sigterm, start, write_bytes }
import ../main {
  as_staff, as_truck, at, batch, cold, enter_trip, last_year, other_truck_token, send, staff_token,
  truck_token, visit, warm, with_server,
}

with scenarios

test "nothing is run before a valid token" {
  greeting = each("TRUCK wrong", "STAFF {truck_token}", "TRUCK {staff_token}", "TRUCK", "")
  with_server(() => {
    reply = write_bytes("stranger", "{greeting}\n{batch(at("09:00"), [cold])}\n", 1s)
    expect reply.bytes() == "ERR denied\n"
    expect reply.is_closed()
    expect as_truck(batch(at("09:00"), [warm])) == "OK 1"
  })
}

test "only a trailer's own truck can add its readings" {
  with_server(() => {
    expect as_truck(batch(at("09:00"), [cold], "t2")) == "ERR denied"
    expect as_staff(batch(at("09:00"), [cold], "t2")) == "ERR denied"
    expect as_staff("READINGS t2 1 {at("09:00")} {at("10:00")}") == "OK 0"
  })
}

test "a truck can't make a staff request" {
  with_server(() => {
    for request in staff_requests() { expect as_truck(request) == "ERR denied" }
  })
}

test "a truck's replies say nothing of another trailer's readings, or of any trip" {
  has_secrets = each(false, true)
  with_server(() => {
    if has_secrets {
      upload = batch(at("09:00"), [cold, warm], "t2")
      expect visit("other", "TRUCK {other_truck_token}", upload) == "OK 2"
      expect as_staff("BEGIN t1 run {at("09:00")} 1:2:8") == "OK"
    }

    // These would repeat the other trailer's reading, contradict it, and name no trailer at all.
    for (trailer, line) in [("t2", cold), ("t2", warm), ("t9", cold)] {
      expect as_truck(batch(at("09:00"), [line], trailer)) == "ERR denied"
    }

    for request in staff_requests() { expect as_truck(request) == "ERR denied" }
    expect as_truck(batch(at("09:00"), [cold, cold])) == "OK 2"
    expect as_truck(batch(at("09:00"), [cold, warm])) == "ERR conflict {at("09:01")}"
  })
}

fn staff_requests() -> List<Text> {
  [
    "BEGIN t1 run {at("09:00")} 1:2:8",
    "END t1 run {at("10:00")}",
    "AMEND t1 run {at("09:30")}",
    "TRIPS t1",
    "ATTENTION",
    "SIGNOFF t1 run accepted 0",
    "TREND t1",
    "WORSENING",
    "REPORT t1 run",
    "EPISODES t1 1 {at("09:00")} {at("10:00")}",
    "READINGS t1 1 {at("09:00")} {at("10:00")}",
  ]
}

test "a trip can still be listed, amended and signed off once its trailer has no token" {
  with_server(() => {
    lines = List.filled(10, "9.0 4.0 20.0 shut running")
    expect as_truck(batch(last_year("00:00"), lines)) == "OK 10"
    enter_trip(last_year("00:00"), last_year("00:10"))

    start(["TRUCK_TOKENS=t2:{other_truck_token}"])
    expect as_staff("ATTENTION")
      == "OK 1\nattention t1 a out_of_range longest=10 breaches=10 out_of_range=10 missing=0 ended=yes"
    expect as_staff("BEGIN t1 b {last_year("00:00")} 1:2:8") == "ERR missing"
    expect as_staff("AMEND t1 a {last_year("00:05")}") == "OK"
    expect as_staff("SIGNOFF t1 a accepted 5 {last_year("00:05")}") == "OK"
    expect as_staff("ATTENTION") == "OK 0"
  })
}

test "the server won't start if a truck has a staff token, or its trailer's name isn't valid" {
  trucks = each("t1:{staff_token}", "t.1:{truck_token}")
  with_server(() => {
    send_sigterm()
    since = checkpoint()
    start(["TRUCK_TOKENS={trucks}"])
    expect since.exit_codes() == [2]
    expect not since.output().contains("listening")
  })
}

// Signs in on the named connection, and leaves it open if that's allowed.
fn join_as_truck(connection: Str) -> Text {
  reply = send(connection, "TRUCK {truck_token}")
  if reply != "OK" { close(connection) }
  reply
}

test "a truck has 32 connections, whatever it does with them, and gets back each one that ends" {
  unfinished = "BATCH t1 1 {at("09:00")} 2\n{cold}"
  activity = each(batch(at("09:00"), [cold]), batch(at("13:00"), [cold]), unfinished)
  last_words = each(batch(at("09:00"), [cold]), unfinished, "HELLO", "WORSENING", "x".repeat(2_000))
  with_server(() => {
    for i in 0..31 {
      expect join_as_truck("held-{i}") == "OK"
      _ = write_bytes("held-{i}", "{activity}\n", 100ms)
    }

    for _ in 0..3 {
      expect join_as_truck("last") == "OK"
      expect join_as_truck("extra") == "ERR busy"
      expect visit("other", "TRUCK {other_truck_token}", batch(at("09:00"), ["-"], "t2")) == "OK 0"
      expect as_staff("WORSENING") == "OK 0"

      _ = write_bytes("last", "{last_words}\n", 100ms)
      close("last")
    }
  })
}

test "a truck gets only 32 connections, even if it opens more all at once" {
  with_server(() => {
    replies = tasks.map_index(40, i => join_as_truck("truck-{i}"))
    expect replies.count(reply => reply == "OK") == 32
    expect replies.count(reply => reply == "ERR busy") == 8
  })
}
