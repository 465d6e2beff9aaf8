// Moving a trip's end.
import tasks
import server/scenarios { move_clock, power_loss, start, write_bytes }
import ../main {
  amend_to, as_bob, as_staff, as_truck, at, drive_warm_trip, end_trip_late, last_year, send,
  staff_token, with_server,
}

with scenarios

// Each end that `a` has had, oldest first, as its report gives them.
fn reported_ends() -> List<Text> {
  report = as_staff("REPORT t1 a")
  replaced = report.words().filter_map(word => word.strip_prefix("was="))
  present = report.words().filter_map(word => word.strip_prefix("to="))[0]
  (replaced + [present]).map(end => "{end}")
}

test "an amendment moves a trip's end either way, is reported once, and outlasts a restart" {
  with_server(() => {
    end_trip_late()
    expect as_staff("ATTENTION").contains(" a out_of_range longest=20 breaches=20 ")
    expect as_staff(amend_to("00:30")) == "OK"
    expect as_staff("ATTENTION") == "OK 0"
    from = "from={last_year("00:00")}"
    line = "trip a stayed_cold out_of_range=0 missing=0 {from} to={last_year("00:30")} ended=yes"
    expect as_staff("TRIPS t1") == "OK 1\n{line}"
    expect as_staff("REPORT t1 a") == """
      OK 3
      {line}
      compartment 1 low=2.0 high=8.0 in_range=30 too_warm=0 too_cold=0 missing=0
      amended by=ann at={at("12:00")} was={last_year("00:50")}
      """

    move_clock(1h)
    expect as_staff(amend_to("00:30")) == "OK"
    expect as_bob(amend_to("00:30")) == "OK"
    expect as_bob(amend_to("00:55")) == "OK"
    expect as_staff("END t1 a {last_year("00:50")}") == "ERR ended"
    expect as_staff("END t1 a {last_year("00:55")}") == "OK"
    expect as_staff("BEGIN t1 a {last_year("00:00")} 1:2:8") == "OK"
    for _ in 0..2 {
      expect as_staff("REPORT t1 a") == """
        OK 6
        trip a out_of_range out_of_range=20 missing=5 {from} to={last_year("00:55")} ended=yes
        compartment 1 low=2.0 high=8.0 in_range=30 too_warm=20 too_cold=0 missing=5
        cause 1 switched_off minutes=20
        gap 1 from={last_year("00:50")} to={last_year("00:55")}
        amended by=ann at={at("12:00")} was={last_year("00:50")}
        amended by=bob at={at("13:00")} was={last_year("00:30")}
        """
      power_loss()
      start([])
    }
  })
}

test "a refused amendment changes no report, and only a bad one closes the connection" {
  (bad_request, part) = each(
    ("AMEND t1 a noon", "time"),
    ("AMEND t1 a/b noon", "name"),
    (amend_to("00:00"), "period"),
    ("AMEND t1 a 2026-05-31T00:01:00Z", "period"),
  )
  with_server(() => {
    end_trip_late()
    expect send("ann", "STAFF {staff_token}") == "OK"
    expect send("ann", "BEGIN t1 b {last_year("00:00")} 1:2:8") == "OK"
    reports = (as_staff("REPORT t1 a"), as_staff("REPORT t1 b"))

    expect as_truck(amend_to("00:30")) == "ERR denied"
    expect send("ann", "AMEND t1 nothing {last_year("00:30")}") == "ERR missing"
    for name in ["nothing", "a", "b"] {
      expect send("ann", "AMEND t1 {name} {at("13:00")}") == "ERR future"
    }

    expect send("ann", "AMEND t1 b {last_year("00:00")}") == "ERR open"
    last = write_bytes("ann", "{bad_request}\n", 1s)
    expect last.bytes() == "ERR bad {part}\n"
    expect last.is_closed()
    expect (as_staff("REPORT t1 a"), as_staff("REPORT t1 b")) == reports
    expect as_staff("AMEND t1 a 2026-05-31T00:00:00Z") == "OK"
  })
}

test "an amended end may be five minutes ahead" {
  with_server(() => {
    drive_warm_trip()
    expect as_staff("AMEND t1 a {at("12:06")}") == "ERR future"
    expect as_staff("AMEND t1 a {at("12:05")}") == "OK"
  })
}

test "when two people amend a trip at once, every end is reported with who changed it" {
  with_server(() => {
    end_trip_late()
    replies = simulate(only: [], () => tasks.map_index(2, i => {
      if i == 0 { as_staff(amend_to("00:30")) } else { as_bob(amend_to("00:40")) }
    }))

    expect replies == ["OK", "OK"]
    report = as_staff("REPORT t1 a")
    members = report.words().filter_map(word => word.strip_prefix("by="))
    expect members.sorted() == ["ann", "bob"]
    sent = members.map(member => last_year(if member == "ann" { "00:30" } else { "00:40" }))
    expect reported_ends() == [last_year("00:50")] + sent
  })
}

test "whatever fails, a confirmed amendment is kept, and a retry leaves just one" {
  with_server(() => {
    end_trip_late()
    reply = simulate(() => as_staff(amend_to("00:30")))
    power_loss()
    start([])
    ends = ["00:50", "00:30"].map(last_year)
    if reply == "OK" { expect reported_ends() == ends }
    expect as_staff(amend_to("00:30")) == "OK"
    expect reported_ends() == ends
  })
}
