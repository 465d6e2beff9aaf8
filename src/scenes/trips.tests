// Beginning and ending trips, and reading about them.
import tasks
import server/scenarios { power_loss, start, wait }
import ../main { as_staff, as_truck, at, batch, cold, warm, with_server }

with scenarios

test "a trip begins and ends once, and either request can be retried" {
  with_server(() => {
    expect as_staff("END t1 run {at("10:00")}") == "ERR missing"
    expect as_staff("BEGIN t9 run {at("09:00")} 1:2:8") == "ERR missing"
    expect as_staff("BEGIN t1 run {at("13:00")} 1:2:8") == "ERR future"
    for _ in 0..2 { expect as_staff("BEGIN t1 run {at("09:00")} 1:2:8") == "OK" }
    expect as_staff("BEGIN t1 run {at("09:00")} 1:2:9") == "ERR exists"

    expect as_staff("END t1 run {at("09:00")}") == "ERR bad period"
    expect as_staff("END t1 run {at("13:00")}") == "ERR future"
    for _ in 0..2 { expect as_staff("END t1 run {at("10:00")}") == "OK" }
    expect as_staff("BEGIN t1 run {at("09:00")} 1:2:8") == "OK"
    expect as_staff("END t1 run {at("09:30")}") == "ERR ended"
  })
}

test "when two people end a trip at once, only one time is taken" {
  with_server(() => {
    expect as_staff("BEGIN t1 run {at("09:00")} 1:2:8") == "OK"
    replies = simulate(only: [], () => {
      tasks.map(["10:00", "11:00"], end => as_staff("END t1 run {at(end)}", end))
    })

    expect replies.sorted() == ["ERR ended", "OK"]
  })
}

test "a trip has stayed cold only once its gap is filled" {
  with_server(() => {
    expect as_truck(batch(at("09:00"), [cold, "-", cold, warm])) == "OK 3"
    expect as_staff("BEGIN t1 run {at("09:00")} 1:2:8") == "OK"
    expect as_staff("TRIPS t1")
      == "OK 1\ntrip run out_of_range out_of_range=1 missing=177 from={at("09:00")} to={at("12:00")} ended=no"

    expect as_staff("END t1 run {at("09:03")}") == "OK"
    times = "from={at("09:00")} to={at("09:03")} ended=yes"
    expect as_staff("TRIPS t1") == "OK 1\ntrip run incomplete out_of_range=0 missing=1 {times}"

    expect as_truck(batch(at("09:01"), [cold])) == "OK 1"
    expect as_staff("TRIPS t1") == "OK 1\ntrip run stayed_cold out_of_range=0 missing=0 {times}"
    expect as_staff("TRIPS t1 run") == "OK 0"
  })
}

test "a report counts harmless warming, explains it and lists the gaps" {
  with_server(() => {
    defrost = List.filled(12, "8.5 4.0 20.0 shut idle").map(line => line[..])
    shut = "9.0 4.0 20.0 shut running"
    expect as_truck(batch(at("08:58"), [cold, warm, warm, shut, cold, "-", "-"])) == "OK 5"
    expect as_truck(
      batch(at("09:05"), [cold] + defrost + [cold, "9 9 20 shut idle", "1 4 20 shut idle"])
    ) == "OK 16"
    expect as_staff("REPORT t1 run") == "ERR missing"

    expect as_staff("BEGIN t1 run {at("09:00")} 1:2:8 2:-25:-18") == "OK"
    expect as_staff("END t1 run {at("09:21")}") == "OK"
    expect as_staff("REPORT t1 run") == """
      OK 8
      trip run out_of_range out_of_range=16 missing=21 from={at("09:00")} to={at("09:21")} ended=yes
      compartment 1 low=2.0 high=8.0 in_range=3 too_warm=15 too_cold=1 missing=2
      cause 1 defrost minutes=12
      cause 1 door minutes=2
      cause 1 no_episode minutes=1
      gap 1 from={at("09:03")} to={at("09:05")}
      compartment 2 low=-25.0 high=-18.0 in_range=0 too_warm=0 too_cold=0 missing=21
      gap 2 from={at("09:00")} to={at("09:21")}
      """
  })
}

test "an open trip's run goes across midnight, and a late reading ends it" {
  has_restarted = each(false, true)
  with_server(() => {
    expect as_truck(batch("2027-02-28T23:57:00Z", [warm, "-", warm, warm, warm])) == "OK 4"
    expect as_staff("BEGIN t1 run 2027-02-28T23:57:00Z 1:2:8") == "OK"
    if has_restarted {
      power_loss()
      start([])
    }

    wait(15s)  // Yesterday's tally is saved by now.
    expect as_staff("ATTENTION")
      == "OK 1\nattention t1 run still_out longest=4 breaches=4 out_of_range=4 missing=719 ended=no"
    expect as_truck(batch("2027-02-28T23:58:00Z", [cold])) == "OK 1"
    expect as_staff("ATTENTION")
      == "OK 1\nattention t1 run still_out longest=3 breaches=4 out_of_range=4 missing=718 ended=no"
  })
}
