// These go from a fleet's readings to the lines of TREND and WORSENING.
import ./minutes
import ./queries { run }
import ./readings { Celsius, History, Reading }
import ./reports { reported_causes }
import ./samples { after_cold, ramp, reading, repeated }
import ./state { State }
import ./stores { now, upload, with_trip }

const first_day = minutes.day_of(minutes.parse("2026-03-02T00:00:00Z") else panic("that's a time"))

// So many days at one outdoor temperature, each with four recoveries that take `time` minutes.
fn days_of(count: Int, time: Int, outdoor: Celsius = 20) -> List<Reading?> {
  cooling = List.filled_by(time, i => reading(10 - (Celsius(4.9) * i).div(time, :half_even)))
  var block = List.filled(10, reading(4)) + [reading(10, :open)] + cooling
  block.grow_to(6 * minutes.hour, reading(4))
  List.filled(4 * count, block).flat_map(lines => lines.map(it => some(Reading { ..it, outdoor })))
}

// A week of such days for each time.
fn weeks_of(times: [Int]) -> List<Reading?> { times.flat_map(time => days_of(7, time)) }

// Ten deliveries at one outdoor temperature, each followed by this many minutes of cooling.
fn deliveries(tenths: Int, cooling: Int) -> List<Reading?> {
  var delivery: List<Reading> = [reading(4), reading(9, :open)]
  delivery.append(List.filled(cooling, reading(8)) + [reading(4)])
  outdoor = Celsius.units(tenths)
  List.filled(10, delivery).flat_map(lines => lines.map(line => some(Reading { ..line, outdoor })))
}

// ## Stalls

test "every failing compartment in the fleet is listed, worst first" {
  var state = State.new()
  for (trailer, number, size) in [("a", 1, 100), ("a", 2, 300), ("a1", 8, 200), ("b", 1, 89)] {
    upload(edit state, 0, repeated(size, reading(9)), trailer, number)
  }

  expect run(state, :worsening(0), now) == [
    "cooling a 2 failing slowdown=- stalled_minutes=270 latest=-",
    "cooling a1 8 failing slowdown=- stalled_minutes=170 latest=-",
    "cooling a 1 failing slowdown=- stalled_minutes=70 latest=-",
  ]
}

test "units that have stalled equally are listed by trailer in ASCII order, and by compartment" {
  var state = State.new()
  for (trailer, number) in [("t2", 2), ("t2", 1), ("t10", 1)] {
    upload(edit state, first_day * minutes.day, repeated(90, reading(9)), trailer, number)
  }

  expect run(state, :worsening(first_day), now) == ["t10 1", "t2 1", "t2 2"].map(
    unit => "cooling {unit} failing slowdown=- stalled_minutes=60 latest=-"
  )
}

test "ordinary defrosts don't list a unit that settles just over a degree above its setpoint" {
  block = [
    (300, reading(5.1)),
    (20, reading(9, :shut, :idle)),
    (1, reading(8)),
    (1, reading(7)),
    (1, reading(6)),
    (37, reading(5.1)),
  ]
  lines =
    after_cold(List.filled_by(27 * block.size, i => block[i % block.size]) + [(10, reading(4))])
  expect run(with_trip(lines, lines.size), :worsening(6), now) == []
  expect reported_causes(with_trip(lines, lines.size)) == ["cause 1 defrost minutes=540"]
}

test "a unit's stalled minutes begin half an hour after the air goes past two degrees" {
  (count, expected) = each(
    (89, "unknown slowdown=- stalled_minutes=59"),
    (90, "failing slowdown=- stalled_minutes=60"),
  )
  var state = State.new()
  upload(edit state, 0, after_cold([(60, reading(5.5)), (count, reading(6.1)), (10, reading(4))]))
  expect run(state, :trend("t1", 0), now) == ["cooling t1 1 {expected} latest=-"]
}

// ## Slowing down

test "each of the last 56 days is in one week of a trend" {
  var state = State.new()
  for day in 0..=57 { upload(edit state, day * minutes.day, deliveries(200, 10)) }

  expect run(state, :trend("t1", 56), now)[1..] == List.filled_by(
    8,
    week => "week 1 ending={minutes.format_day(7 * week + 7)} recoveries=70 pace=1.00",
  )
}

// The first line of TREND, on the last day of these weeks and of some more at a constant 5.5.
fn cooling_after(times: [Int], mild_weeks: Int = 0) -> Text {
  mild = repeated(7 * mild_weeks * minutes.day, reading(5.5))
  var state = State.new()
  upload(edit state, first_day * minutes.day, weeks_of(times) + mild)
  run(state, :trend("t1", first_day + 7 * (times.size + mild_weeks) - 1), now)[0]
}

test "one very slow week doesn't hide a worn unit" {
  expect cooling_after([50, 55, 60, 65, 70, 100, 80, 85])
    == "cooling t1 1 slower slowdown=55% stalled_minutes=0 latest=2026-04-26"
}

test "one fast week doesn't list a sound unit" {
  expect cooling_after([60, 60, 60, 50, 60, 60])
    == "cooling t1 1 steady slowdown=0% stalled_minutes=0 latest=2026-04-12"
}

test "a unit is measured against two of its weeks if it has five, and otherwise against one" {
  expect cooling_after([50, 50, 50, 53, 57]).contains(" slower slowdown=14% ")
  expect cooling_after([50, 50, 50, 53, 55]).contains(" steady slowdown=10% ")
  expect cooling_after([50, 60, 60, 60, 60]).contains(" steady slowdown=0% ")
  expect cooling_after([50, 65, 80, 60]).contains(" slower slowdown=20% ")
  expect cooling_after([50, 65, 80, 50]).contains(" steady slowdown=0% ")
}

test "with five weeks, a unit is slower at 13%, and not at 12%" {
  expect cooling_after([100, 100, 100, 105, 112]).contains(" steady slowdown=12% ")
  expect cooling_after([100, 100, 100, 105, 113]).contains(" slower slowdown=13% ")
}

test "a unit that hasn't recovered for a fortnight isn't steady" {
  expect cooling_after([50, 50, 50], mild_weeks: 1).starts_with("cooling t1 1 steady ")
  expect cooling_after([50, 50, 50], mild_weeks: 2)
    == "cooling t1 1 unknown slowdown=0% stalled_minutes=0 latest=2026-03-22"
  expect cooling_after([40, 44, 50], mild_weeks: 2)
    == "cooling t1 1 slower slowdown=25% stalled_minutes=0 latest=2026-03-22"
}

test "WORSENING runs to today, with failing units first and then the most slowed" {
  today = first_day + 27
  var state = State.new()
  upload(edit state, (first_day + 7) * minutes.day, weeks_of([40, 44, 50]))
  upload(edit state, first_day * minutes.day, weeks_of([50, 50, 70, 70]), "t2")
  upload(edit state, today * minutes.day, repeated(90, reading(9)), "t3")

  last_minute = minutes.whole_day(today).to - 1
  expected: List<Text> = [
    "cooling t3 1 failing slowdown=- stalled_minutes=60 latest=-",
    "cooling t2 1 slower slowdown=40% stalled_minutes=0 latest=2026-03-29",
    "cooling t1 1 slower slowdown=25% stalled_minutes=0 latest=2026-03-29",
  ]
  expect run(state, :worsening(none), now: last_minute) == expected
  expect run(state, :trend("t3", none), now: last_minute) == expected[..1]
}

// ## What is timed

// The trend's first line, if each week has ten of the episode that `story` gives it.
fn trend_for(week_count: Int, story: fn(edit History, Int)) -> Text {
  var state = State.new()
  for week in 0..week_count {
    var history = samples.settled()
    story(edit history, week)
    for i in 0..10 {
      upload(edit state, 7 * week * minutes.day + i * history.readings.size, history.readings)
    }
  }

  run(state, :trend("t1", 7 * week_count - 1), now)[0]
}

test "a unit isn't listed because its defrosts get longer" {
  expect trend_for(3, (history, week) => {
    ramp(edit history, 3, 9, compressor: :idle)
    ramp(edit history, 12 + 4 * week, 9, compressor: :idle)
    ramp(edit history, 10, 4)
  }) == "cooling t1 1 steady slowdown=0% stalled_minutes=0 latest=1970-01-21"
}

test "a unit isn't listed because its defrosts begin to fall in its recoveries" {
  expect trend_for(5, (history, week) => {
    ramp(edit history, 5, 14, :open)
    ramp(edit history, 8, 10)
    if week >= 2 { ramp(edit history, 20, 10, compressor: :idle) }
    ramp(edit history, 12, 4)
  }) == "cooling t1 1 steady slowdown=0% stalled_minutes=0 latest=1970-02-04"
}

// A delivery, after which the air falls steadily, and is cold again in this many minutes.
fn cool_slowly(edit history: History, time: Int) {
  ramp(edit history, 5, 34, :open)
  ramp(edit history, 1, 34)
  ramp(edit history, time - 1, 5.1)
  ramp(edit history, 1, 5)
}

test "a unit isn't lost from sight once its recoveries take over six hours" {
  times = [300, 300, 300, 340, 380, 420, 450, 480]
  expect trend_for(8, (history, week) => cool_slowly(edit history, times[week]))
    == "cooling t1 1 slower slowdown=60% stalled_minutes=0 latest=1970-02-25"
}

// Ten of the longest all but fill a week.
test "a slowing unit is noticed, however long it takes, while it recovers ten times a week" {
  step = 3 * each(1..=55)
  expect trend_for(3, (history, week) => cool_slowly(edit history, (4 + week) * step))
    == "cooling t1 1 slower slowdown=50% stalled_minutes=0 latest=1970-01-21"
}

// The unit never changes. Its recoveries take 27, 21 and then 15 minutes.
test "a unit isn't listed because the air warms less than it did" {
  line = trend_for(3, (history, week) => {
    for minute in 0..40 {
      rise = [39.0, 30.0, 22.0][week] * (-F64(minute) / 20.0).exp()
      tenths = rise.round().to_int() else panic("it's in range")
      door: readings.Door = if minute == 0 { :open } else { :shut }
      history.readings.push(reading(Celsius.units(40 + tenths), door))
    }
  })

  expect line.starts_with("cooling t1 1 steady ")
}

// ## Weather

// The weather warms by two degrees a week, from below freezing, and each degree adds a minute to
// a recovery. Wear adds `wear` minutes a week.
fn spring(offsets: [Int], wear: Int) -> List<Text> {
  var state = State.new()
  for week in 0..8 {
    for day, offset in offsets {
      tenths = 20 * week - 60 + offset
      cooling = 12 + (tenths + 5).floor_div(10) + wear * week
      upload(edit state, (7 * week + day) * minutes.day, deliveries(tenths, cooling))
    }
  }

  run(state, :worsening(55), now)
}

test "a warming spring doesn't put a sound unit on the list, or keep a worn one off it" {
  expect spring([-1, 0], wear: 0) == []
  expect spring([-13, 7, 27], wear: 0) == []
  expect spring([-13, 7, 27], wear: 1) is [line] and line.starts_with("cooling t1 1 slower ")
}

// The readings are those of eight weeks. TREND has to show the first of them, one for each pace.
fn expect_trend(lines: [Reading?], summary: Str, paces: [Int]) {
  var state = State.new()
  upload(edit state, first_day * minutes.day, lines)
  weeks = List.filled_by(paces.size, week => {
    ending = minutes.format_day(first_day + 7 * week + 6)
    "week 1 ending={ending} recoveries=28 pace={paces[week]}.00"
  })

  latest = minutes.format_day(first_day + 7 * paces.size - 1)
  expect run(state, :trend("t1", first_day + 55), now)
    == ["cooling t1 1 {summary} stalled_minutes=0 latest={latest}"] + weeks
}

test "a warm spell doesn't hide a unit whose recoveries doubled" {
  before_spell = each(0, 7)
  expect_trend(
    days_of(35, 50)
      + days_of(before_spell, 100)
      + days_of(10, 100, 26)
      + days_of(11 - before_spell, 100),
    "slower slowdown=100%",
    [1, 1, 1, 1, 1, 2, 2, 2],
  )
}

test "a warm spell doesn't keep a repaired unit on the list" {
  expect_trend(
    days_of(28, 50) + days_of(14, 100) + days_of(10, 50, 26) + days_of(4, 50),
    "steady slowdown=0%",
    [1, 1, 1, 1, 2, 2, 1, 1],
  )
}

test "a warm spell doesn't list a unit that's only slow while it lasts" {
  expect_trend(days_of(35, 50) + days_of(10, 100, 26) + days_of(11, 50), "steady slowdown=0%", [
    1, 1, 1, 1, 1, 1, 1, 1,
  ])
}

fn five_mixed_weeks() -> List<Reading?> {
  List.filled(5, days_of(3, 50, 26) + days_of(4, 50)).flat_map(lines => copy lines)
}

test "three weeks at double the time are slower, even if the last had other weather" {
  expect_trend(
    five_mixed_weeks() + days_of(14, 100, 26) + days_of(7, 100),
    "slower slowdown=100%",
    [1, 1, 1, 1, 1, 2, 2, 2],
  )
}

test "one week at double the time in other weather is shown, and doesn't list the unit" {
  expect_trend(
    five_mixed_weeks() + days_of(7, 50, 26) + days_of(7, 100, 26) + days_of(7, 50),
    "steady slowdown=0%",
    [1, 1, 1, 1, 1, 1, 2, 1],
  )
}

test "the latest week is left out if it has drifted two degrees from one that has joined" {
  (outdoor, shown) = each((Celsius(21.5), 7), (21.4, 8))
  lines =
    days_of(42, 50, 18.4) + days_of(3, 50, 19.4) + days_of(4, 50, 20.5) + days_of(7, 50, outdoor)
  expect_trend(lines, "steady slowdown=0%", List.filled(shown, 1))
}
