import ./samples { ramp, settled }

// The causes in a history that begins at the setpoint of 4 degrees, and goes on as `story` says.
fn causes_in(story: fn(edit History)) -> List<Cause> {
  var history = settled()
  story(edit history)
  episodes.cut(history).map(episode => cause_of(history, episode))
}

test "a pause behind a shut door is a defrost, once the air has recovered" {
  expect causes_in(history => ramp(edit history, 25, 10, compressor: :idle)) == [:unclear]
  expect causes_in(history => {
    ramp(edit history, each(10, 25, 45), 10, compressor: :idle)
    ramp(edit history, each(5, 60), 4)
  }) == [:defrost]
}

test "the air may level off early in a defrost" {
  expect causes_in(history => {
    ramp(edit history, 3, 9, compressor: :idle)
    ramp(edit history, 15, 8.8, compressor: :idle)
    ramp(edit history, 10, 4)
  }) == [:defrost]
}

test "the air may not warm until late in a defrost" {
  for (early, expected) in [(16, Cause.defrost), (6, Cause.defrost), (5, Cause.unclear)] {
    expect causes_in(history => {
      ramp(edit history, early, 5, compressor: :idle)
      ramp(edit history, 4, 9, compressor: :idle)
      ramp(edit history, 10, 4)
    }) == [expected]
  }
}

test "a pause that's over before the air is warm may be the thermostat's, and explains nothing" {
  expect causes_in(history => {
    ramp(edit history, 20, 5, compressor: :idle)
    ramp(edit history, 4, 9)
    ramp(edit history, 10, 4)
  }) == [:unclear]
}

test "an open door explains the warming for as long as it's open" {
  expect causes_in(history => ramp(edit history, each(3, 300), 15, :open, each(:running, :idle)))
    == [:door]
}

test "the air may warm just after the door has shut" {
  expect causes_in(history => {
    ramp(edit history, 1, 4, :open)
    ramp(edit history, 4, 8)
    ramp(edit history, 10, 4)
  }) == [:door]
}

test "a missing minute doesn't hide a door that was open just before it" {
  expect causes_in(history => {
    ramp(edit history, 1, 4, :open)
    ramp(edit history, 2, 5)
    ramp(edit history, 12, 9, compressor: each(:idle, :running))
    ramp(edit history, 10, 4)
    history.readings[11] = none
  }) == [:door]
}

test "a compressor that runs for half an hour in vain is failing" {
  for (count, expected) in [(30, Cause.unclear), (31, Cause.failing_cooling)] {
    expect causes_in(history => {
      ramp(edit history, 1, 7)
      ramp(edit history, count - 1, 6.6)
    }) == [expected]
  }
}

test "a pause that's too long for a defrost is failing cooling, even if the air recovers" {
  expect causes_in(history => {
    ramp(edit history, 70, 14, compressor: :idle)
    ramp(edit history, 20, 4)
  }) == [:failing_cooling]
}

test "a compressor that keeps cutting out is failing" {
  expect causes_in(history => {
    for cycle in 0..20 {
      ramp(edit history, 5, Celsius.units(60 + 2 * cycle), compressor: :idle)
      ramp(edit history, 5, Celsius.units(58 + 2 * cycle))
    }
  }) == [:failing_cooling]
}

test "a unit may idle for 45 minutes, and no longer" {
  for (count, expected) in [(45, Cause.defrost), (46, Cause.failing_cooling)] {
    expect causes_in(history => {
      for _ in 0..count { ramp(edit history, 1, 9, compressor: :idle) }
      ramp(edit history, 1, 4)
    }) == [expected]
  }
}

test "a unit may run and idle by turns for 120 minutes, and no longer" {
  for (count, expected) in [(120, Cause.unclear), (121, Cause.failing_cooling)] {
    expect causes_in(history => {
      for minute in 0..count {
        ramp(edit history, 1, 9, compressor: if minute % 10 < 5 { :running } else { :idle })
      }

      ramp(edit history, 1, 4)
    }) == [expected]
  }
}

const rises: [Celsius] = [0, 1, 1.1, 2, 2.1, 5]

// Each spell has one rise, and its compressor runs, idles, or does both by turns.
test "air within two degrees of the setpoint counts toward a stall no more than a gap does" (
  spells: [(u8, u8, u8); 6],
) {
  var history = settled()
  for (level, length, pattern) in spells {
    for minute in 0..length % 130 {
      is_running = [true, false, minute % 2 == 0][pattern % 3]
      compressor: Compressor = if is_running { :running } else { :idle }
      history.readings.push(samples.reading(4 + rises[level % 6], :shut, compressor))
    }
  }

  with_gaps = History {
    ..history,
    readings: history.readings.map(line => if (try line).air > 6 { line } else { none }),
  }

  expect stalled_minutes(history, history.span()) == stalled_minutes(with_gaps, history.span())
}

test "a door or a defrost doesn't hide cooling that fails after it" {
  expect causes_in(history => {
    ramp(edit history, 15, 12, each(:open, :shut), :idle)
    ramp(edit history, 40, 12)
  }) == [:failing_cooling]
}

test "a parked trailer isn't failing" {
  expect causes_in(history => {
    ramp(edit history, 600, 20, compressor: :off)
    ramp(edit history, 150, 4)
  }) == [:switched_off]
}

test "cooling down to a new setpoint isn't failing" {
  expect causes_in(history => {
    ramp(edit history, 200, -20)
    for edit line in history.readings[10..] {
      if edit line is some(reading) { reading.setpoint = -20 }
    }
  }) == [:setpoint_lowered]
}

test "an open door doesn't hide a unit that's switched off" {
  expect causes_in(history => {
    for _ in 0..5 { ramp(edit history, 1, 9, :open, :off) }
    ramp(edit history, 1, 4)
  }) == [:switched_off]
}

test "whatever evidence an episode has, its cause is the first that fits" {
  order: List<Cause> = [:failing_cooling, :switched_off, :setpoint_lowered, :door, :defrost]
  fitting = order.filter(_ => each(false, true))
  expect causes_in(history => {
    edit last_cold = history.readings[9] else panic("it has a reading")
    if fitting.has(:switched_off) { last_cold.compressor = :off }
    if fitting.has(:setpoint_lowered) { last_cold.setpoint = 5 }
    if fitting.has(:door) { last_cold.door = :open }
    ramp(edit history, 10, 9, compressor: if fitting.has(:defrost) { :idle } else { :running })
    if fitting.has(:failing_cooling) { ramp(edit history, 31, 9) }
    ramp(edit history, 1, 4)
  }) == [fitting.first() else :unclear]
}

test "warming that nothing explains is unclear" {
  expect causes_in(history => {
    ramp(edit history, 10, 8)
    ramp(edit history, 10, 4)
  }) == [:unclear]
}
