import system { FakeDisk }
import server/saved_state
import server/saved_state_disk
import ./minutes { Minute }
import ./samples { chilled }

with Fs, Disk, FileInfo, FileControl = FakeDisk.new()

// This saves no leg, even for a trip that has ended, and nor did earlier builds.
fn enter(name: Str, start: Minute, end: Minute?) {
  trip = Trip { start, end, loads: [chilled] }
  database.change(rules.no_caller(), (state, _) => state.begin_trip("t1", name, trip, start))
}

fn count_unsaved() -> Int {
  now = minutes.of(Clock.now())
  store.read_state(database.state(), state => state.unsaved_legs(_ => true, now).size)
}

test "a start saves every trip's legs, and then open trips are followed day by day" {
  with saved_state.Store = saved_state_disk.open_in(database, "data") {
    today = minutes.whole_day(minutes.day_of(minutes.of(Clock.now()))).from
    enter("old", today - 400 * minutes.day, today - 310 * minutes.day)
    enter("overdue", today - 200 * minutes.day, none)
    expect count_unsaved() == 180
    all_trips()
    expect count_unsaved() == 0

    enter("open", today - 3 * minutes.day, none)
    _ = tasks.sleep(1m)
    expect count_unsaved() == 3
    _ = tasks.within(15s, follow_open_trips)
    expect count_unsaved() == 0

    _ = tasks.sleep(24h)
    expect count_unsaved() == 1
    _ = tasks.within(15s, follow_open_trips)
    expect count_unsaved() == 0
  }
}
