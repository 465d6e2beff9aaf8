// Signing trips off.
import tasks
import server/scenarios { move_clock, power_loss, start, write_bytes }
import ../main {
  amend_to, as_bob, as_staff, as_truck, at, batch, cold, drive_warm_trip, end_trip_late, enter_trip,
  last_year, send, staff_token, warm, with_server,
}

with scenarios

fn signoff_lines() -> List<Text> {
  as_staff("REPORT t1 a").lines().filter(line => line.starts_with("signoff ")).map(line => "{line}")
}

test "sign-offs end a trip's report, change nothing else in it, and outlast a restart" {
  with_server(() => {
    drive_warm_trip()
    (trips, report) = (as_staff("TRIPS t1"), as_staff("REPORT t1 a"))
    expect report.starts_with("OK 3\ntrip a out_of_range out_of_range=20 ")
    expect as_staff("SIGNOFF t1 a accepted 19") == "ERR changed"
    expect as_staff("ATTENTION")
      == "OK 1\nattention t1 a out_of_range longest=10 breaches=20 out_of_range=20 missing=0 ended=yes"

    expect as_staff("SIGNOFF t1 a accepted 20") == "OK"
    expect as_staff("ATTENTION") == "OK 0"
    move_clock(1h)
    expect as_bob("SIGNOFF t1 a rejected 20") == "OK"
    expect as_staff("SIGNOFF t1 a accepted 20") == "OK"

    for _ in 0..2 {
      expect as_staff("REPORT t1 a") == """
        {report.replace("OK 3", "OK 5")}
        signoff accepted by=ann at={at("12:00")} breaches=20
        signoff rejected by=bob at={at("13:00")} breaches=20
        """
      expect as_staff("TRIPS t1") == trips
      expect as_staff("ATTENTION") == "OK 0"
      power_loss()
      start([])
    }
  })
}

test "only a repeat of the same person's latest sign-off goes unrecorded" {
  with_server(() => {
    drive_warm_trip()
    for decision in ["accepted", "accepted", "mistake", "accepted"] {
      expect as_staff("SIGNOFF t1 a {decision} 20") == "OK"
    }

    expect as_bob("SIGNOFF t1 a accepted 20") == "OK"
    expect signoff_lines()
      == ["accepted by=ann", "mistake by=ann", "accepted by=ann", "accepted by=bob"].map(
        words => "signoff {words} at={at("12:00")} breaches=20"
      )
  })
}

test "a sign-off that's refused leaves the connection open, unless it can't be read" {
  (unreadable, reply) = each(("maybe 20", "ERR bad decision\n"), ("accepted -1", "ERR bad count\n"))
  with_server(() => {
    drive_warm_trip()
    expect send("ann", "STAFF {staff_token}") == "OK"
    expect send("ann", "BEGIN t1 b {at("09:00")} 1:2:8") == "OK"
    expect send("ann", "SIGNOFF t1 nothing accepted 0") == "ERR missing"
    expect send("ann", "SIGNOFF t9 a accepted 20") == "ERR missing"
    for breaches in [19, 20, 21] {
      expect send("ann", "SIGNOFF t1 b accepted {breaches}") == "ERR open"
    }

    expect send("ann", "SIGNOFF t1 a accepted 21") == "ERR changed"
    last = write_bytes("ann", "SIGNOFF t1 a {unreadable}\n", 1s)
    expect last.bytes() == reply
    expect last.is_closed()
    expect signoff_lines() == []
  })
}

test "when two people sign off at once, each decision is kept under its sender's name" {
  with_server(() => {
    drive_warm_trip()
    replies = simulate(only: [], () => tasks.map_index(3, i => {
      if i == 0 {
        as_bob("SIGNOFF t1 a rejected 20")
      } else {
        as_staff("SIGNOFF t1 a accepted 20", "ann-{i}")
      }
    }))

    expect replies == ["OK", "OK", "OK"]
    expect signoff_lines().sorted() == ["accepted by=ann", "rejected by=bob"].map(
      words => "signoff {words} at={at("12:00")} breaches=20"
    )
  })
}

test "a warm reading that races a sign-off is never hidden by it" {
  with_server(() => {
    enter_trip(at("09:00"), at("09:01"))
    replies = simulate(only: [], () => tasks.map_index(2, i => {
      if i == 0 {
        as_truck(batch(at("09:00"), [warm]))
      } else {
        as_staff("SIGNOFF t1 a accepted 0")
      }
    }))

    expect replies == ["OK 1", "OK"] or replies == ["OK 1", "ERR changed"]
    reason = if replies[1] == "OK" { "reopened" } else { "out_of_range" }
    expect as_staff("ATTENTION")
      == "OK 1\nattention t1 a {reason} longest=1 breaches=1 out_of_range=1 missing=0 ended=yes"
  })
}

test "whatever fails, a confirmed sign-off is kept, and a retry leaves just one" {
  with_server(() => {
    drive_warm_trip()
    request = "SIGNOFF t1 a accepted 20"
    reply = simulate(() => as_staff(request))
    power_loss()
    start([])
    if reply == "OK" { expect signoff_lines().size == 1 }
    expect as_staff(request) == "OK"
    expect signoff_lines() is [line] and line.starts_with("signoff accepted by=ann ")
  })
}

fn accept(breaches: Int, end: Str? = none) -> Text {
  seen = end.map(clock => " {last_year(clock)}") else ""
  as_staff("SIGNOFF t1 a accepted {breaches}{seen}")
}

test "a sign-off doesn't cover other breaches that happen to be as many" {
  with_server(() => {
    lines = List.filled(10, cold) + List.filled(20, "-") + List.filled(20, warm)
    expect as_truck(batch(last_year("00:00"), lines)) == "OK 30"
    enter_trip(last_year("00:00"), last_year("00:50"))
    expect as_staff(amend_to("00:30")) == "OK"
    late = List.filled(20, "25.0 4.0 20.0 shut running")
    expect as_truck(batch(last_year("00:10"), late)) == "OK 20"

    expect accept(20) == "ERR changed"
    expect accept(20, "00:50") == "ERR changed"
    expect accept(19, "00:30") == "ERR changed"
    expect as_staff("ATTENTION").contains(" a out_of_range longest=20 breaches=20 ")

    for _ in 0..2 { expect accept(20, "00:30") == "OK" }
    expect as_staff("ATTENTION") == "OK 0"
    expect signoff_lines() == ["signoff accepted by=ann at={at("12:00")} breaches=20"]
  })
}

test "a sign-off may name its trip's end, and has to once that has been amended" {
  with_server(() => {
    expect as_truck(batch(last_year("00:00"), List.filled(10, warm))) == "OK 10"
    expect accept(10, "00:10") == "ERR missing"
    expect as_staff("BEGIN t1 a {last_year("00:00")} 1:2:8") == "OK"
    expect accept(10, "00:10") == "ERR open"
    expect as_staff("END t1 a {last_year("00:10")}") == "OK"
    expect as_staff(amend_to("00:10")) == "OK"

    expect accept(10, "00:11") == "ERR changed"
    expect as_staff("SIGNOFF t1 a accepted 10 {at("13:00")}") == "ERR changed"
    expect as_staff("SIGNOFF t1 a accepted 10 noon") == "ERR bad time"
    expect accept(10) == "OK"
    expect accept(10, "00:10") == "OK"
    expect signoff_lines().size == 1

    for clock in ["00:05", "00:10"] { expect as_staff(amend_to(clock)) == "OK" }
    expect accept(10) == "ERR changed"
    expect accept(10, "00:10") == "OK"
    expect signoff_lines().size == 1
  })
}

type Offset = Int where 0 <= it <= 3

// Each is about one of a trip's first four minutes, which a truck or Bob deals with while Ann
// reads.
type Meanwhile = breach(Offset) | end_after(Offset)

fn breaches_within(size: Int, uploaded: Set<Int>) -> List<Int> {
  uploaded.keys().filter(minute => minute < size).sorted()
}

test "a sign-off that's accepted covers just the breaches that its sender read" (
  rounds: [([Meanwhile; 2], Bool); 6],
) {
  with_server(() => {
    expect as_truck(batch(last_year("00:03"), [warm])) == "OK 1"
    enter_trip(last_year("00:00"), last_year("00:04"))
    var uploaded = Set.of([3]), size = 4, is_amended = false
    for (events, names_end) in rounds {
      (seen_size, seen) = (size, breaches_within(size, uploaded))
      for event in events {
        match event {
          :breach(minute) => {
            expect as_truck(batch(last_year("00:0{minute}"), [warm])).starts_with("OK ")
            uploaded.add(minute)
          }
          :end_after(minute) => {
            if size != minute + 1 { is_amended = true }
            size = minute + 1
            expect as_bob(amend_to("00:0{size}")) == "OK"
          }
        }
      }

      reply = if names_end { accept(seen.size, "00:0{seen_size}") } else { accept(seen.size) }
      is_same = breaches_within(size, uploaded) == seen
        and if names_end { size == seen_size } else { not is_amended }
      expect reply == if is_same { "OK" } else { "ERR changed" }
    }
  })
}

test "a later end that races a sign-off is never hidden by it" {
  with_server(() => {
    end_trip_late()
    expect as_bob(amend_to("00:40")) == "OK"
    replies = simulate(only: [], () => tasks.map_index(2, i => {
      if i == 0 { as_bob(amend_to("00:50")) } else { accept(10, "00:40") }
    }))

    expect replies == ["OK", "OK"] or replies == ["OK", "ERR changed"]
    reason = if replies[1] == "OK" { "reopened" } else { "out_of_range" }
    expect as_staff("ATTENTION")
      == "OK 1\nattention t1 a {reason} longest=20 breaches=20 out_of_range=20 missing=0 ended=yes"
  })
}
