import ./readings { Celsius }
import ./recoveries { DaySummary }
import ./samples { Stretch, chilled, ramp, reading, repeated }
import ./stores { enter_trip, fridge, upload, with_trip }
import ./totals { Track }

const now = 1_000_000

// ## Episodes

test "an episode is shown whole, however little of it is asked for" {
  size = each(1, 59, 60, 61, 120, 3_000)
  var state = State.new()
  upload(edit state, 6, [reading(4)])
  upload(edit state, 7, repeated(size, reading(9, :open)))
  upload(edit state, 7 + size, [reading(4)])

  all = run(state, :episodes(fridge, Span { from: 0, to: 5_000 }), now)
  expect all is [line] and line.contains(" minutes={size} ") and line.contains(" whole=yes")
  minute = each(7, 7 + size / 2, 6 + size)
  expect run(state, :episodes(fridge, Span { from: minute, to: minute + 1 }), now) == all
  expect run(state, :episodes(fridge, Span { from: 0, to: 7 }), now) == []
}

test "a door that shut just before a long episode is its cause, whichever minute is asked for" {
  var state = State.new()
  upload(edit state, 0, [reading(4, :open), reading(4), reading(4), reading(4), reading(4)])
  upload(edit state, 5, [reading(9)])
  upload(edit state, 6, repeated(130, reading(5.5)))
  for minute in 5..136 {
    found = run(state, :episodes(fridge, Span { from: minute, to: minute + 1 }), now)
    expect found is [line] and line.starts_with("episode door ")
  }
}

test "an episode that goes on for over 90 days beyond the period isn't called whole" {
  size = 91 * minutes.day
  var state = State.new()
  upload(edit state, 0, [reading(4)])
  upload(edit state, 1, repeated(size, reading(5.5)))
  upload(edit state, 1 + size, [reading(9), reading(4)])

  found = run(state, :episodes(fridge, Span { from: size, to: size + 2 }), now)
  expect found is [line] and line.ends_with(" to={minutes.format(size + 2)} whole=no")
}

test "an episode's peak is its warmest air, even if the setpoint is lowered afterward" {
  var state = State.new()
  upload(edit state, 0, [reading(4), reading(15, :open), Reading { ..reading(7), setpoint: -20 }])
  found = run(state, :episodes(fridge, Span { from: 0, to: 3 }), now)
  expect found is [line] and line.contains(" peak=15.0 ")
}

test "a short period gives each of its episodes the same line as a long one" (
  stretches: List<Stretch>,
  size: u8,
) {
  lines = samples.lines_of(stretches)
  var state = State.new()
  upload(edit state, 0, lines)
  history = History { start: 0, readings: lines }
  all = episodes.cut(history).map(episode => (episode.span, episode_line(history, episode)))

  for from in 0..lines.size by 13 {
    to = from + size % 20 + 1
    expected = all.filter(((span, _)) => span.from < to and from < span.to).map(row => row.1)
    expect run(state, :episodes(fridge, Span { from, to }), now) == expected
  }
}

// ## The order of uploads

// Every answer that depends on the readings, with a trip over the span.
fn answers(take state: State, span: Span) -> List<List<Text>> {
  enter_trip(edit state, "t1", "run", span.from, span.to)
  asked: List<Query> = [
    :readings(fridge, span),
    :episodes(fridge, span),
    :report("t1", "run"),
    :trips("t1", none),
    :trend("t1", 5),
    :worsening(5),
  ]
  asked.map(query => run(state, query, now))
}

// Each part is a first minute and a size, so the parts overlap, repeat and come in any order.
test "no answer depends on how the readings were uploaded" (
  stretches: List<Stretch>,
  parts: List<(u16, u8)>,
) {
  lines = samples.lines_of(stretches)
  var at_once = State.new(), in_parts = State.new()
  upload(edit at_once, 1_400, lines)

  for (first, size) in parts {
    from = first % (lines.size + 1)
    upload(edit in_parts, 1_400 + from, lines[from..].first_items(size))
  }

  expect_fresh_summaries(in_parts)
  for from in reverse 0..lines.size.ceil_div(37) {
    upload(edit in_parts, 1_400 + from * 37, lines[from * 37..].first_items(37))
  }

  expect_fresh_summaries(in_parts)
  span = Span { from: 1_399, to: 1_400 + lines.size }
  expect answers(in_parts, span) == answers(at_once, span)
}

// The first minute can change the episode's trigger, and so whether its recovery is timed.
test "no answer depends on which minute of an episode came last" {
  story: List<samples.Activity> = [
    each(samples.Activity.all),
    :cold,
    each(:loading, :cooling),
    :cooling,
    :cold,
  ]
  lines = samples.lines_of(story.map(activity => Stretch {
    activity,
    length: 0,
    is_frozen: false,
    outdoor: 20,
  }))

  late = each(0..5)
  var at_once = State.new(), in_parts = State.new()
  upload(edit at_once, 1_438, lines)
  upload(edit in_parts, 1_438, lines[..late])
  upload(edit in_parts, 1_439 + late, lines[late + 1..])
  upload(edit in_parts, 1_438, lines)

  span = Span { from: 1_438, to: 1_443 }
  expect answers(in_parts, span) == answers(at_once, span)
}

// The stored summaries have to be what the whole history would give.
fn expect_fresh_summaries(state: State) {
  history = state.history(fridge, Span { from: 0, to: 5 * minutes.day })
  for day in 0..5 {
    stored = state.summaries(fridge, day, day).first()?.1 else DaySummary {}
    expect stored == recoveries.summarize(history, minutes.whole_day(day))
  }
}

test "a late reading from one day completes a recovery on a later one" {
  size = each(359, 360, 361, 1_439, 1_440, 1_441)
  start = 2 * minutes.day - size - 5
  var state = State.new()
  upload(edit state, start + 1, repeated(4, reading(4)))
  upload(edit state, 2 * minutes.day, [reading(4)])
  upload(edit state, start + 5, repeated(size, reading(9)))
  upload(edit state, start, [reading(4, :open)])

  expect state.summaries(fridge, 2, 2).size == if size <= 1_440 { 1 } else { 0 }
  expect_fresh_summaries(state)
}

test "a defrost's first minute, sent late, completes a recovery on a later day" {
  size = each(360, 1_440)
  start = 2 * minutes.day - size - 9
  idle = reading(4, :shut, :idle)
  var state = State.new()
  upload(edit state, start + 1, repeated(8, idle))
  upload(edit state, start + 9, [reading(9, :shut, :idle)])
  upload(edit state, start + 10, repeated(size - 1, reading(8)))
  upload(edit state, 2 * minutes.day, [reading(4)])
  expect state.summaries(fridge, 2, 2) == []

  upload(edit state, start, [idle])
  expect state.summaries(fridge, 2, 2).size == 1
  expect_fresh_summaries(state)
}

// ## Reports

// Even air that is warm, but not yet in an episode, is too warm for this.
const strict = Load { ..chilled, high: 5 }

// The real code looks for the trigger, but isn't shown any reading from after the trip.
fn plain_cause(history: History, episode: Episode, end: Minute?) -> Cause {
  if causes.stalled_minutes(history, episode.span) > 0 { return :failing_cooling }
  span = Span { ..episode.span, to: min(episode.span.to, end else episode.span.to) }
  seen = History { start: 0, readings: copy history.readings[..span.to] }
  rises = seen.readings[span.from..].filter_map(line => line?.rise())
  highest = rises.find_where(rise => rise == rises.max()) else panic("it began in time")
  causes.trigger_of(seen, Episode { ..episode, span, peak: span.from + highest })
}

// Works out a load's lines a minute at a time.
fn plain_lines(load: Load, history: History, span: Span, has_ended: Bool) -> List<Text> {
  number = load.compartment
  end = if has_ended { some(span.to) } else { none }
  found = episodes.cut(history)
    .filter(episode => episode.span.from < span.to)
    .map(episode => (episode.span, plain_cause(history, episode, end)))
  var statuses = List<Text>(), reasons = List<Text>(), gaps = List<Span>()
  for minute in span.from..span.to {
    status = plain_status(load, history, minute)
    statuses.push(status)
    if status == "too_warm" {
      episode = found.first_where(((during, _)) => during.from <= minute < during.to)
      reasons.push(episode?.1.name else "no_episode")
    } else if status == "missing" {
      if gaps.last()?.to != minute { gaps.push(Span { from: minute, to: minute }) }
      gaps[gaps.size - 1].to += 1
    }
  }

  counts = ["in_range", "too_warm", "too_cold", "missing"].map(
    name => "{name}={statuses.count(status => status == name)}"
  )
  var lines: List<Text> = [
    "compartment {number} low={load.low} high={load.high} {counts.join(" ")}",
  ]
  for name in Cause.all.map(cause => cause.name) + ["no_episode"] {
    count = reasons.count(reason => reason == name)
    if count > 0 { lines.push("cause {number} {name} minutes={count}") }
  }

  lines + gaps.map(gap => "gap {number} {span_text(gap)}")
}

fn plain_status(load: Load, history: History, minute: Minute) -> Text {
  air = history.at(minute)?.air else return "missing"
  if air < load.low { "too_cold" } else if air <= load.high { "in_range" } else { "too_warm" }
}

fn plain_first_line(tracks: [Track], span: Span, has_ended: Bool) -> Text {
  var out = 0, missing = 0
  for minute in span.from..span.to {
    statuses = tracks.map(track => plain_status(track.load, track.history, minute))
    if statuses.has("too_warm") or statuses.has("too_cold") { out += 1 }
    if statuses.has("missing") { missing += 1 }
  }

  var verdict = if has_ended { "stayed_cold" } else { "in_progress" }
  if missing > 0 { verdict = "incomplete" }
  if out > 0 { verdict = "out_of_range" }
  ended = if has_ended { "yes" } else { "no" }
  "trip run {verdict} out_of_range={out} missing={missing} {span_text(span)} ended={ended}"
}

test "every line of a report agrees with a count of its minutes" (
  front: List<Stretch>,
  back: List<Stretch>,
  start: u8,
  size: u8,
  has_ended: Bool,
) {
  // The second load is too warm even at the chilled setpoint.
  tracks = [
    Track {
      load: Load { compartment: 1, low: 2, high: 7 },
      history: History { start: 0, readings: samples.lines_of(front) },
    },
    Track {
      load: Load { compartment: 3, low: -20, high: 3 },
      history: History { start: 0, readings: samples.lines_of(back) },
    },
  ]
  var state = State.new()
  for track in tracks {
    upload(edit state, 0, track.history.readings, number: track.load.compartment)
  }

  span = Span { from: start, to: Int(start) + size + 1 }
  end = if has_ended { some(span.to) } else { none }
  enter_trip(edit state, "t1", "run", start, end, tracks.map(track => track.load))

  first_line = plain_first_line(tracks, span, has_ended)
  expect run(state, :trips("t1", none), now: span.to) == [first_line]
  expect run(state, :report("t1", "run"), now: span.to)
    == [first_line]
      + tracks.flat_map(track => plain_lines(track.load, track.history, span, has_ended))
}

// Ten cold minutes, and then each reading for so many minutes.
fn after_cold(story: [(Int, Reading)]) -> List<Reading?> {
  samples.settled().readings + story.flat_map(((count, line)) => repeated(count, line))
}

fn listed_episodes(lines: [Reading?]) -> List<Text> {
  var state = State.new()
  upload(edit state, 0, lines)
  run(state, :episodes(fridge, Span { from: 0, to: lines.size }), now)
}

fn reported_causes(state: State) -> List<Text> {
  run(state, :report("t1", "run"), now).filter(line => line.starts_with("cause "))
}

test "a unit that's switched off after its trip isn't blamed for the unloading" {
  lines = after_cold([(20, reading(9, :open)), (60, reading(15, :shut, :off))])
  expect reported_causes(with_trip(lines, end: 30)) == ["cause 1 door minutes=20"]
  expect reported_causes(with_trip(lines, end: 31)) == ["cause 1 switched_off minutes=21"]
  expect reported_causes(with_trip(lines, end: none)) == ["cause 1 switched_off minutes=80"]
  expect listed_episodes(lines) is [line] and line.starts_with("episode switched_off minutes=80 ")
}

// A delivery that's all but undone, and then the rest of the story.
fn after_delivery(story: [(Int, Reading)]) -> List<Reading?> {
  after_cold([(5, reading(12, :open, :idle)), (1, reading(9)), (1, reading(6))] + story)
}

test "five hours with the unit off aren't blamed on a door" {
  warming = List.filled_by(5, i => (1, reading(Celsius.units(70 + 10 * i), :shut, :off)))
  lines = after_delivery(warming + [(300, reading(12, :shut, :off)), (1, reading(4))])
  expect reported_causes(with_trip(lines, lines.size)) == ["cause 1 switched_off minutes=309"]
  expect listed_episodes(lines) is [line] and line.starts_with("episode switched_off ")
}

fn off_twice(second: Int) -> List<Reading?> {
  off = reading(9, :shut, :off)
  after_delivery([(5, off), (1, reading(9)), (second, off), (10, reading(4))])
}

test "ten minutes off count in all, and in a report only if they're before the trip's end" {
  expect reported_causes(with_trip(off_twice(5), end: 38)) == ["cause 1 switched_off minutes=17"]
  expect reported_causes(with_trip(off_twice(4), end: 37)) == ["cause 1 door minutes=16"]
  expect reported_causes(with_trip(off_twice(5), end: 28)) == ["cause 1 switched_off minutes=17"]
  expect reported_causes(with_trip(off_twice(5), end: 27)) == ["cause 1 door minutes=16"]
  expect listed_episodes(off_twice(5)) is [line] and line.starts_with("episode switched_off ")
}

test "a door that opens after a trip isn't blamed for its defrost" {
  lines = after_cold([(12, reading(9, :shut, :idle)), (10, reading(12, :open)), (1, reading(4))])
  expect reported_causes(with_trip(lines, end: 22)) == ["cause 1 defrost minutes=12"]
}

test "air that only goes past two degrees after a trip is in an episode that nothing explains" {
  lines = after_cold([(10, reading(5.5)), (5, reading(9, :open)), (1, reading(4))])
  expect reported_causes(with_trip(lines, end: 20, load: strict)) == ["cause 1 unclear minutes=10"]
}

test "a stall counts even if it only shows after the trip" {
  lines = after_cold([(60, reading(9, :shut, :idle)), (1, reading(4))])
  expect reported_causes(with_trip(lines, end: 30)) == ["cause 1 failing_cooling minutes=20"]
}

test "a setpoint that's lowered after a trip doesn't make its mild air a stall" {
  pull_down =
    List.filled_by(11, i => some(Reading { ..reading(Celsius.units(53 - 5 * i)), setpoint: 0 }))
  lines = after_cold([(60, reading(5.5))]) + pull_down
  expect reported_causes(with_trip(lines, end: 60, load: strict)) == ["cause 1 unclear minutes=50"]
  expect listed_episodes(lines) is [line] and line.starts_with("episode setpoint_lowered ")
}

test "after an hour of mild air, a unit still has its 30 minutes of running, or 45 of idling" {
  cases: List<(Int, readings.Compressor, Cause)> = [
    (30, :running, :unclear),
    (31, :running, :failing_cooling),
    (45, :idle, :defrost),
    (46, :idle, :failing_cooling),
  ]
  for (count, compressor, cause) in cases {
    lines = after_cold([
      (60, reading(5.5, :shut, compressor)),
      (count, reading(9, :shut, compressor)),
      (10, reading(4)),
    ])
    expect reported_causes(with_trip(lines, lines.size)) == ["cause 1 {cause.name} minutes={count}"]
  }
}

test "a report's causes agree with a plain count, wherever in an episode the trip ends" (
  stretches: [Stretch; 4],
) {
  history = History { start: 0, readings: samples.settled().readings + samples.lines_of(stretches) }
  for end in 1..history.readings.size by 3 {
    expected = plain_lines(strict, history, Span { from: 0, to: end }, has_ended: true)
    expect reported_causes(with_trip(history.readings, end, strict))
      == expected.filter(line => line.starts_with("cause "))
  }
}

// A stall or a gap may change them, so these stories are too short to stall, and end with cold air.
test "nothing that's done after a trip changes its causes" {
  (first, last) = (each(samples.Activity.all), each(samples.Activity.all))
  trip = samples.settled().readings + samples.lines_of([first, last].map(activity => Stretch {
    activity,
    length: 7,
    is_frozen: false,
    outdoor: 20,
  }))

  expected = reported_causes(with_trip(trip + [reading(4)], trip.size))
  for door in readings.Door.all {
    for compressor in readings.Compressor.all {
      for (air, setpoint) in [(Celsius(7), Celsius(4)), (15, 4), (7, -20)] {
        later = repeated(10, Reading { air, setpoint, outdoor: 20, door, compressor })
        expect reported_causes(with_trip(trip + later + [reading(4)], trip.size)) == expected
      }
    }
  }
}

// ## Amended trips

test "causes go by the amended end" {
  var state = with_trip(after_cold([(20, reading(9, :open)), (10, reading(12, :shut, :off))]), 40)
  expect reported_causes(state) == ["cause 1 switched_off minutes=30"]
  state.amend_trip("t1", "run", 30, "ann", now)
  expect reported_causes(state) == ["cause 1 door minutes=20"]
}

test "an amended trip reads as one that was ended there, followed by every end that it has had" (
  stretches: [Stretch; 6],
  sizes: [u8; 4],
) {
  lines = samples.lines_of(stretches)
  ends = sizes.map(size => Int(size) + 1)
  var state = with_trip(lines, ends[0]), amended = List<Text>()
  for i in 1..ends.size {
    state.amend_trip("t1", "run", ends[i], "member-{i}", now + i)
    if ends[i] != ends[i - 1] {
      amended.push(
        "amended by=member-{i} at={minutes.format(now + i)} was={minutes.format(ends[i - 1])}"
      )
    }

    direct = with_trip(lines, ends[i])
    expect run(state, :report("t1", "run"), now) == run(direct, :report("t1", "run"), now) + amended
    expect run(state, :trips("t1", none), now) == run(direct, :trips("t1", none), now)
    expect run(state, :attention, now) == run(direct, :attention, now)
  }
}

// ## Forgotten trips

// The trip's line, which TRIPS and REPORT have to agree on.
fn line_at(state: State, time: Minute) -> Text {
  listed = run(state, :trips("t1", none), time)
  expect listed == [run(state, :report("t1", "run"), time)[0]]
  listed[0]
}

test "a trip that hasn't ended after 90 days is overdue, and can still be ended" {
  limit = 90 * minutes.day
  var state = with_trip(repeated(limit, reading(4)), end: none)
  upload(edit state, 95 * minutes.day, [reading(20)])

  counts = "out_of_range=0 missing=0 from=1970-01-01T00:00:00Z to=1970-04-01T00:00:00Z"
  expect line_at(state, limit) == "trip run in_progress {counts} ended=no"
  for time in [limit + 1, 96 * minutes.day] {
    expect line_at(state, time) == "trip run in_progress {counts} ended=overdue"
  }

  expect state.end_trip("t1", "run", limit + 1, now) fails :bad("period")
  state.end_trip("t1", "run", limit, now)
  expect line_at(state, now) == "trip run stayed_cold {counts} ended=yes"
}

test "a trip says ended=no exactly while it's counted up to now" (start: u16, days: u8) {
  trip = Trip { start, loads: [chilled] }
  counted = Totals { verdict: :in_progress, out_of_range: 0, missing: 0 }
  for age in [-1, 0, 1].map(extra => Int(days) * minutes.day + extra) {
    time = trip.start + age
    expected = if trip.span(time).to >= time { "no" } else { "overdue" }
    expect trip_line("run", trip, counted, time).ends_with(" ended={expected}")
    expect trip_line("run", Trip { ..trip, end: trip.start + 1 }, counted, time).ends_with("=yes")
  }
}

// ## Trends

test "every failing compartment in the fleet is listed, worst first" {
  var state = State.new()
  for (trailer, number, size) in [("a", 1, 100), ("a", 2, 300), ("a1", 8, 200), ("b", 1, 89)] {
    upload(edit state, 0, repeated(size, reading(9)), trailer, number)
  }

  expect run(state, :worsening(0), now) == [
    "cooling a 2 failing slowdown=- stalled_minutes=270 latest=-",
    "cooling a1 8 failing slowdown=- stalled_minutes=170 latest=-",
    "cooling a 1 failing slowdown=- stalled_minutes=70 latest=-",
  ]
}

test "ordinary defrosts don't list a unit that settles just over a degree above its setpoint" {
  block = [
    (300, reading(5.1)),
    (20, reading(9, :shut, :idle)),
    (1, reading(8)),
    (1, reading(7)),
    (1, reading(6)),
    (37, reading(5.1)),
  ]
  lines =
    after_cold(List.filled_by(27 * block.size, i => block[i % block.size]) + [(10, reading(4))])
  expect run(with_trip(lines, lines.size), :worsening(6), now) == []
  expect reported_causes(with_trip(lines, lines.size)) == ["cause 1 defrost minutes=540"]
}

test "a unit's stalled minutes begin half an hour after the air goes past two degrees" {
  (count, expected) = each(
    (89, "unknown slowdown=- stalled_minutes=59"),
    (90, "failing slowdown=- stalled_minutes=60"),
  )
  var state = State.new()
  upload(edit state, 0, after_cold([(60, reading(5.5)), (count, reading(6.1)), (10, reading(4))]))
  expect run(state, :trend("t1", 0), now) == ["cooling t1 1 {expected} latest=-"]
}

// Ten deliveries at one outdoor temperature, each followed by this many minutes of cooling.
fn deliveries(tenths: Int, cooling: Int) -> List<Reading?> {
  var delivery: List<Reading> = [reading(4), reading(9, :open)]
  delivery.append(List.filled(cooling, reading(8)) + [reading(4)])
  outdoor = readings.Celsius.units(tenths)
  List.filled(10, delivery).flat_map(lines => lines.map(line => some(Reading { ..line, outdoor })))
}

test "each of the last 56 days is in one week of a trend" {
  var state = State.new()
  for day in 0..=57 { upload(edit state, day * minutes.day, deliveries(200, 10)) }

  weeks = trend_of(state, fridge, 56).weeks
  expect weeks.map(week => (week.last_day, week.recoveries))
    == List.filled_by(8, week => (7 * week + 7, 70))
}

// The weather warms by two degrees a week, from below freezing, and each degree adds a minute to
// a recovery. Wear adds `wear` minutes a week.
fn spring(offsets: [Int], wear: Int) -> List<Text> {
  var state = State.new()
  for week in 0..8 {
    for day, offset in offsets {
      tenths = 20 * week - 60 + offset
      cooling = 12 + (tenths + 5).floor_div(10) + wear * week
      upload(edit state, (7 * week + day) * minutes.day, deliveries(tenths, cooling))
    }
  }

  run(state, :worsening(55), now)
}

test "a warming spring doesn't put a sound unit on the list, or keep a worn one off it" {
  expect spring([-1, 0], wear: 0) == []
  expect spring([-13, 7, 27], wear: 0) == []
  expect spring([-13, 7, 27], wear: 1) is [line] and line.starts_with("cooling t1 1 slower ")
}

// The trend's first line, if each week has ten of the episode that `story` gives it.
fn trend_for(week_count: Int, story: fn(edit History, Int)) -> Text {
  var state = State.new()
  for week in 0..week_count {
    var history = samples.settled()
    story(edit history, week)
    for i in 0..10 {
      upload(edit state, 7 * week * minutes.day + i * history.readings.size, history.readings)
    }
  }

  trend_line(fridge, trend_of(state, fridge, 7 * week_count - 1))
}

test "a unit isn't listed because its defrosts get longer" {
  expect trend_for(3, (history, week) => {
    ramp(edit history, 3, 9, compressor: :idle)
    ramp(edit history, 12 + 4 * week, 9, compressor: :idle)
    ramp(edit history, 10, 4)
  }) == "cooling t1 1 steady slowdown=0% stalled_minutes=0 latest=1970-01-21"
}

test "a unit isn't listed because its defrosts begin to fall in its recoveries" {
  expect trend_for(5, (history, week) => {
    ramp(edit history, 5, 14, :open)
    ramp(edit history, 8, 10)
    if week >= 2 { ramp(edit history, 20, 10, compressor: :idle) }
    ramp(edit history, 12, 4)
  }) == "cooling t1 1 steady slowdown=0% stalled_minutes=0 latest=1970-02-04"
}

// A delivery, after which the air falls steadily, and is cold again in this many minutes.
fn cool_slowly(edit history: History, time: Int) {
  ramp(edit history, 5, 34, :open)
  ramp(edit history, 1, 34)
  ramp(edit history, time - 1, 5.1)
  ramp(edit history, 1, 5)
}

test "a unit isn't lost from sight once its recoveries take over six hours" {
  times = [300, 300, 300, 340, 380, 420, 450, 480]
  expect trend_for(8, (history, week) => cool_slowly(edit history, times[week]))
    == "cooling t1 1 slower slowdown=60% stalled_minutes=0 latest=1970-02-25"
}

// Ten of the longest all but fill a week.
test "a slowing unit is noticed, however long it takes, while it recovers ten times a week" {
  step = 3 * each(1..=55)
  expect trend_for(3, (history, week) => cool_slowly(edit history, (4 + week) * step))
    == "cooling t1 1 slower slowdown=50% stalled_minutes=0 latest=1970-01-21"
}

// The unit never changes. Its recoveries take 27, 21 and then 15 minutes.
test "a unit isn't listed because the air warms less than it did" {
  line = trend_for(3, (history, week) => {
    for minute in 0..40 {
      rise = [39.0, 30.0, 22.0][week] * (-F64(minute) / 20.0).exp()
      tenths = rise.round().to_int() else panic("it's in range")
      door: readings.Door = if minute == 0 { :open } else { :shut }
      history.readings.push(reading(readings.Celsius.units(40 + tenths), door))
    }
  })

  expect line.starts_with("cooling t1 1 steady ")
}

// ## Whole weeks of deliveries

const first_day = minutes.day_of(minutes.parse("2026-03-02T00:00:00Z") else panic("that's a time"))

// So many days at one outdoor temperature, each with four recoveries that take `time` minutes.
fn days_of(count: Int, time: Int, outdoor: Celsius = 20) -> List<Reading?> {
  cooling = List.filled_by(time, i => reading(10 - (Celsius(4.9) * i).div(time, :half_even)))
  var block = List.filled(10, reading(4)) + [reading(10, :open)] + cooling
  block.grow_to(6 * minutes.hour, reading(4))
  List.filled(4 * count, block).flat_map(lines => lines.map(it => some(Reading { ..it, outdoor })))
}

// A week of such days for each time.
fn weeks_of(times: [Int]) -> List<Reading?> { times.flat_map(time => days_of(7, time)) }

// The first line of TREND, on the last day of these weeks and of some more at a constant 5.5.
fn cooling_after(times: [Int], mild_weeks: Int = 0) -> Text {
  mild = repeated(7 * mild_weeks * minutes.day, reading(5.5))
  var state = State.new()
  upload(edit state, first_day * minutes.day, weeks_of(times) + mild)
  run(state, :trend("t1", first_day + 7 * (times.size + mild_weeks) - 1), now)[0]
}

test "one very slow week doesn't hide a worn unit" {
  expect cooling_after([50, 55, 60, 65, 70, 100, 80, 85])
    == "cooling t1 1 slower slowdown=55% stalled_minutes=0 latest=2026-04-26"
}

test "one fast week doesn't list a sound unit" {
  expect cooling_after([60, 60, 60, 50, 60, 60])
    == "cooling t1 1 steady slowdown=0% stalled_minutes=0 latest=2026-04-12"
}

test "a unit is measured against two of its weeks if it has five, and otherwise against one" {
  expect cooling_after([50, 50, 50, 53, 57]).contains(" slower slowdown=14% ")
  expect cooling_after([50, 50, 50, 53, 55]).contains(" steady slowdown=10% ")
  expect cooling_after([50, 60, 60, 60, 60]).contains(" steady slowdown=0% ")
  expect cooling_after([50, 65, 80, 60]).contains(" slower slowdown=20% ")
  expect cooling_after([50, 65, 80, 50]).contains(" steady slowdown=0% ")
}

test "with five weeks, a unit is slower at 13%, and not at 12%" {
  expect cooling_after([100, 100, 100, 105, 112]).contains(" steady slowdown=12% ")
  expect cooling_after([100, 100, 100, 105, 113]).contains(" slower slowdown=13% ")
}

test "a unit that hasn't recovered for a fortnight isn't steady" {
  expect cooling_after([50, 50, 50], mild_weeks: 1).starts_with("cooling t1 1 steady ")
  expect cooling_after([50, 50, 50], mild_weeks: 2)
    == "cooling t1 1 unknown slowdown=0% stalled_minutes=0 latest=2026-03-22"
  expect cooling_after([40, 44, 50], mild_weeks: 2)
    == "cooling t1 1 slower slowdown=25% stalled_minutes=0 latest=2026-03-22"
}

test "WORSENING runs to today, with failing units first and then the most slowed" {
  today = first_day + 27
  var state = State.new()
  upload(edit state, (first_day + 7) * minutes.day, weeks_of([40, 44, 50]))
  upload(edit state, first_day * minutes.day, weeks_of([50, 50, 70, 70]), "t2")
  upload(edit state, today * minutes.day, repeated(90, reading(9)), "t3")

  last_minute = minutes.whole_day(today).to - 1
  expected: List<Text> = [
    "cooling t3 1 failing slowdown=- stalled_minutes=60 latest=-",
    "cooling t2 1 slower slowdown=40% stalled_minutes=0 latest=2026-03-29",
    "cooling t1 1 slower slowdown=25% stalled_minutes=0 latest=2026-03-29",
  ]
  expect run(state, :worsening(none), now: last_minute) == expected
  expect run(state, :trend("t3", none), now: last_minute) == expected[..1]
}

// ## Changes of weather

// The readings are those of eight weeks, and TREND has to show them all.
fn expect_trend(lines: [Reading?], summary: Str, paces: [Int]) {
  var state = State.new()
  upload(edit state, first_day * minutes.day, lines)
  weeks = List.filled_by(8, week => {
    ending = minutes.format_day(first_day + 7 * week + 6)
    "week 1 ending={ending} recoveries=28 pace={paces[week]}.00"
  })

  expect run(state, :trend("t1", first_day + 55), now)
    == ["cooling t1 1 {summary} stalled_minutes=0 latest=2026-04-26"] + weeks
}

test "a warm spell doesn't hide a unit whose recoveries doubled" {
  before_spell = each(0, 7)
  expect_trend(
    days_of(35, 50)
      + days_of(before_spell, 100)
      + days_of(10, 100, 26)
      + days_of(11 - before_spell, 100),
    "slower slowdown=100%",
    [1, 1, 1, 1, 1, 2, 2, 2],
  )
}

test "a warm spell doesn't keep a repaired unit on the list" {
  expect_trend(
    days_of(28, 50) + days_of(14, 100) + days_of(10, 50, 26) + days_of(4, 50),
    "steady slowdown=0%",
    [1, 1, 1, 1, 2, 2, 1, 1],
  )
}

test "a warm spell doesn't list a unit that's only slow while it lasts" {
  expect_trend(days_of(35, 50) + days_of(10, 100, 26) + days_of(11, 50), "steady slowdown=0%", [
    1, 1, 1, 1, 1, 1, 1, 1,
  ])
}

fn five_mixed_weeks() -> List<Reading?> {
  List.filled(5, days_of(3, 50, 26) + days_of(4, 50)).flat_map(lines => copy lines)
}

test "three weeks at double the time are slower, even if the last had other weather" {
  expect_trend(
    five_mixed_weeks() + days_of(14, 100, 26) + days_of(7, 100),
    "slower slowdown=100%",
    [1, 1, 1, 1, 1, 2, 2, 2],
  )
}

test "one week at double the time in other weather is shown, and doesn't list the unit" {
  expect_trend(
    five_mixed_weeks() + days_of(7, 50, 26) + days_of(7, 100, 26) + days_of(7, 50),
    "steady slowdown=0%",
    [1, 1, 1, 1, 1, 1, 2, 1],
  )
}
