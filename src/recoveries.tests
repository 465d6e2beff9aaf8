import ./readings { Reading }
import ./samples { ramp, settled }

fn summary_of(history: History) -> DaySummary { summarize(history, history.span()) }

// The door is open for minutes 10 to 14, and the air is cold again at minute 24.
fn delivery() -> History {
  var history = settled()
  ramp(edit history, 5, 10, :open)
  ramp(edit history, 12, 4)
  history
}

test "a recovery is timed from when the door shuts until the air is cold" {
  expect summary_of(delivery()).recoveries
    == [Recovery { trigger: :door, outdoor: 20, setpoint: 4, rise: 5.5, minutes: 9 }]
}

test "a recovery's outdoor temperature is the mean of those that were logged while it cooled" {
  var history = delivery()
  for minute in 0..history.readings.size {
    outdoor: Temperature? = match minute {
      15 => -0.4
      20 => -3
      24 => -7.3
      16..=23 => none
      else => 30
    }

    history.readings[minute] = Reading { ..history.known(minute), outdoor }
  }

  expect summary_of(history).recoveries.map(recovery => recovery.outdoor) == [-3.6]
}

test "time with the door open again isn't held against the unit" {
  var history = settled()
  ramp(edit history, 5, 15, :open)
  ramp(edit history, 5, 10)
  ramp(edit history, 60, 10, :open)
  ramp(edit history, 12, 4)
  expect summary_of(history).recoveries == summary_of(delivery()).recoveries
}

test "a pause that's too short for a defrost is held against the unit" {
  for (pause, expected) in [(9, 19), (10, 5)] {
    var history = settled()
    ramp(edit history, 5, 16, :open)
    ramp(edit history, 6, 10)
    ramp(edit history, pause, 10, compressor: :idle)
    ramp(edit history, 6, 4)
    expect summary_of(history).recoveries.map(recovery => recovery.minutes) == [expected]
  }
}

test "a recovery that was interrupted or only partly seen isn't timed" {
  var history = delivery()
  reading = history.known(18)
  match each(0..5) {
    0 => history.readings[each(9, 18, 24)] = none
    1 => history.readings[18] = Reading { ..reading, compressor: :off }
    2 => history.readings[18] = Reading { ..reading, setpoint: 5 }
    3 => history.readings[23] = samples.reading(5.5, :open)
    else => history.readings = history.readings.map(it => some(Reading { ..try it, outdoor: none }))
  }

  expect summary_of(history).recoveries == []
}

test "a recovery isn't timed if its unit was off for ten minutes before the door last shut" {
  for (off, expected) in [(9, 1), (10, 0)] {
    var history = settled()
    ramp(edit history, 5, 15, :open)
    ramp(edit history, 5, 10)
    ramp(edit history, off, 10, compressor: :off)
    ramp(edit history, 1, 10, :open)
    ramp(edit history, 12, 4)
    expect summary_of(history).recoveries.size == expected
  }
}

test "a recovery at midnight belongs to one day" {
  midnight = each(9..27)
  before = summarize(delivery(), Span { from: 0, to: midnight })
  after = summarize(delivery(), Span { from: midnight, to: 27 })
  expect before.recoveries + after.recoveries == summary_of(delivery()).recoveries
}

test "a unit that never recovers has stalled minutes instead" {
  var history = settled()
  ramp(edit history, 1, 9)
  ramp(edit history, 99, 12)
  expect summary_of(history) == DaySummary { stalled_minutes: 70 }
}
