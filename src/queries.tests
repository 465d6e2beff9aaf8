import ./samples { Stretch, after_cold, chilled, reading, repeated }
import ./stores { enter_trip, fridge, now, upload, with_trip }

// ## Episodes

pub fn listed_episodes(lines: [Reading?]) -> List<Text> {
  run(with_trip(lines, none), :episodes(fridge, Span { from: 0, to: lines.size }), now)
}

test "an episode is shown whole, however little of it is asked for" {
  size = each(1, 59, 60, 61, 120, 3_000)
  var state = State.new()
  upload(edit state, 6, [reading(4)])
  upload(edit state, 7, repeated(size, reading(9, :open)))
  upload(edit state, 7 + size, [reading(4)])

  all = run(state, :episodes(fridge, Span { from: 0, to: 5_000 }), now)
  expect all is [line] and line.contains(" minutes={size} ") and line.contains(" whole=yes")
  minute = each(7, 7 + size / 2, 6 + size)
  expect run(state, :episodes(fridge, Span { from: minute, to: minute + 1 }), now) == all
  expect run(state, :episodes(fridge, Span { from: 0, to: 7 }), now) == []
}

test "a door that shut just before a long episode is its cause, whichever minute is asked for" {
  var state = State.new()
  upload(edit state, 0, [reading(4, :open), reading(4), reading(4), reading(4), reading(4)])
  upload(edit state, 5, [reading(9)])
  upload(edit state, 6, repeated(130, reading(5.5)))
  for minute in 5..136 {
    found = run(state, :episodes(fridge, Span { from: minute, to: minute + 1 }), now)
    expect found is [line] and line.starts_with("episode door ")
  }
}

test "an episode that goes on for over 90 days beyond the period isn't called whole" {
  size = 91 * minutes.day
  var state = State.new()
  upload(edit state, 0, [reading(4)])
  upload(edit state, 1, repeated(size, reading(5.5)))
  upload(edit state, 1 + size, [reading(9), reading(4)])

  found = run(state, :episodes(fridge, Span { from: size, to: size + 2 }), now)
  expect found is [line] and line.ends_with(" to={minutes.format(size + 2)} whole=no")
}

test "an episode's peak is its warmest air, even if the setpoint is lowered afterward" {
  var state = State.new()
  upload(edit state, 0, [reading(4), reading(15, :open), Reading { ..reading(7), setpoint: -20 }])
  found = run(state, :episodes(fridge, Span { from: 0, to: 3 }), now)
  expect found is [line] and line.contains(" peak=15.0 ")
}

test "a short period gives each of its episodes the same line as a long one" (
  stretches: List<Stretch>,
  size: u8,
) {
  lines = samples.lines_of(stretches)
  var state = State.new()
  upload(edit state, 0, lines)
  history = History { start: 0, readings: lines }
  all = episodes.cut(history).map(episode => (episode.span, episode_line(history, episode)))

  for from in 0..lines.size by 13 {
    to = from + size % 20 + 1
    expected = all.filter(((span, _)) => span.from < to and from < span.to).map(row => row.1)
    expect run(state, :episodes(fridge, Span { from, to }), now) == expected
  }
}

test "cooling works if the air falls half a degree in half an hour, and not if it falls less" {
  (air, cause) = each((readings.Celsius(8.5), "unclear"), (8.6, "failing_cooling"))
  lines = after_cold([(30, reading(9)), (1, reading(air)), (10, reading(4))])
  expect listed_episodes(lines) is [line] and line.starts_with("episode {cause} ")
}

test "a setpoint has to drop by a whole degree to explain an episode" {
  (setpoint, cause) = each((readings.Celsius(5), "setpoint_lowered"), (4.9, "unclear"))
  earlier = repeated(10, Reading { ..reading(4), setpoint })
  lines = earlier + repeated(5, reading(9)) + repeated(10, reading(4))
  expect listed_episodes(lines) is [line] and line.starts_with("episode {cause} ")
}

test "a door explains an episode that begins five minutes later, but not six" {
  (minute, cause) = each((5, "door"), (4, "unclear"))
  var lines = after_cold([(5, reading(9)), (10, reading(4))])
  lines[minute] = reading(4, :open)
  expect listed_episodes(lines) is [line] and line.starts_with("episode {cause} ")
}

// ## Trips

fn trip_names(state: State, after: Name?) -> List<Text> {
  run(state, :trips("t1", after), now).map(line => "{line.words().list()[1]}")
}

test "TRIPS lists 50 trips in ASCII order, after any name, even one that no trip has" {
  numbered = List.filled_by(51, i => "r{i.zero_pad(2)}")
  var state = State.new()
  for name in numbered + ["Z"] { enter_trip(edit state, "t1", name, 0, end: 10) }

  expect trip_names(state, none) == ["Z"] + numbered[..49]
  expect trip_names(state, "r48") == ["r49", "r50"]
  expect trip_names(state, "r48x") == ["r49", "r50"]
  expect trip_names(state, "r50") == []
}

// The trip's line, which TRIPS and REPORT have to agree on.
fn line_at(state: State, time: Minute) -> Text {
  listed = run(state, :trips("t1", none), time)
  expect listed == [run(state, :report("t1", "run"), time)[0]]
  listed[0]
}

test "a trip that hasn't ended after 90 days is overdue, and can still be ended" {
  limit = 90 * minutes.day
  var state = with_trip(repeated(limit, reading(4)), end: none)
  upload(edit state, 95 * minutes.day, [reading(20)])

  counts = "out_of_range=0 missing=0 from=1970-01-01T00:00:00Z to=1970-04-01T00:00:00Z"
  expect line_at(state, limit) == "trip run in_progress {counts} ended=no"
  for time in [limit + 1, 96 * minutes.day] {
    expect line_at(state, time) == "trip run in_progress {counts} ended=overdue"
  }

  expect state.end_trip("t1", "run", limit + 1, now) fails :bad("period")
  state.end_trip("t1", "run", limit, now)
  expect line_at(state, now) == "trip run stayed_cold {counts} ended=yes"
}

test "a trip says ended=no exactly while it's counted up to now" (start: u16, days: u8) {
  trip = Trip { start, loads: [chilled] }
  counted = Tally.empty(1)
  for age in [-1, 0, 1].map(extra => Int(days) * minutes.day + extra) {
    time = trip.start + age
    expected = if trip.span(time).to >= time { "no" } else { "overdue" }
    expect trip_line("run", trip, counted, time).ends_with(" ended={expected}")
    expect trip_line("run", Trip { ..trip, end: trip.start + 1 }, counted, time).ends_with("=yes")
  }
}
