// These read a trip's report as the staff do, by its lines.
import ./causes { Cause }
import ./episodes { Episode }
import ./queries { listed_episodes, run }
import ./readings { Celsius, History, Reading }
import ./samples { Stretch, after_cold, chilled, reading, repeated }
import ./stores { enter_trip, fridge, now, upload, with_trip }

// Even air that is warm, but not yet in an episode, is too warm for this.
const strict = Load { ..chilled, high: 5 }

pub fn reported_causes(state: State) -> List<Text> {
  run(state, :report("t1", "run"), now).filter(line => line.starts_with("cause "))
}

// ## Causes

test "a unit that's switched off after its trip isn't blamed for the unloading" {
  lines = after_cold([(20, reading(9, :open)), (60, reading(15, :shut, :off))])
  expect reported_causes(with_trip(lines, end: 30)) == ["cause 1 door minutes=20"]
  expect reported_causes(with_trip(lines, end: 31)) == ["cause 1 switched_off minutes=21"]
  expect reported_causes(with_trip(lines, end: none)) == ["cause 1 switched_off minutes=80"]
  expect listed_episodes(lines) is [line] and line.starts_with("episode switched_off minutes=80 ")
}

// A delivery that's all but undone, and then the rest of the story.
fn after_delivery(story: [(Int, Reading)]) -> List<Reading?> {
  after_cold([(5, reading(12, :open, :idle)), (1, reading(9)), (1, reading(6))] + story)
}

test "five hours with the unit off aren't blamed on a door" {
  warming = List.filled_by(5, i => (1, reading(Celsius.units(70 + 10 * i), :shut, :off)))
  lines = after_delivery(warming + [(300, reading(12, :shut, :off)), (1, reading(4))])
  expect reported_causes(with_trip(lines, lines.size)) == ["cause 1 switched_off minutes=309"]
  expect listed_episodes(lines) is [line] and line.starts_with("episode switched_off ")
}

fn off_twice(second: Int) -> List<Reading?> {
  off = reading(9, :shut, :off)
  after_delivery([(5, off), (1, reading(9)), (second, off), (10, reading(4))])
}

test "ten minutes off count in all, and in a report only if they're before the trip's end" {
  expect reported_causes(with_trip(off_twice(5), end: 38)) == ["cause 1 switched_off minutes=17"]
  expect reported_causes(with_trip(off_twice(4), end: 37)) == ["cause 1 door minutes=16"]
  expect reported_causes(with_trip(off_twice(5), end: 28)) == ["cause 1 switched_off minutes=17"]
  expect reported_causes(with_trip(off_twice(5), end: 27)) == ["cause 1 door minutes=16"]
  expect listed_episodes(off_twice(5)) is [line] and line.starts_with("episode switched_off ")
}

test "a door that opens after a trip isn't blamed for its defrost" {
  lines = after_cold([(12, reading(9, :shut, :idle)), (10, reading(12, :open)), (1, reading(4))])
  expect reported_causes(with_trip(lines, end: 22)) == ["cause 1 defrost minutes=12"]
}

test "air that only goes past two degrees after a trip is in an episode that nothing explains" {
  lines = after_cold([(10, reading(5.5)), (5, reading(9, :open)), (1, reading(4))])
  expect reported_causes(with_trip(lines, end: 20, load: strict)) == ["cause 1 unclear minutes=10"]
}

test "a stall counts even if it only shows after the trip" {
  lines = after_cold([(60, reading(9, :shut, :idle)), (1, reading(4))])
  expect reported_causes(with_trip(lines, end: 30)) == ["cause 1 failing_cooling minutes=20"]
}

test "a setpoint that's lowered after a trip doesn't make its mild air a stall" {
  pull_down =
    List.filled_by(11, i => some(Reading { ..reading(Celsius.units(53 - 5 * i)), setpoint: 0 }))
  lines = after_cold([(60, reading(5.5))]) + pull_down
  expect reported_causes(with_trip(lines, end: 60, load: strict)) == ["cause 1 unclear minutes=50"]
  expect listed_episodes(lines) is [line] and line.starts_with("episode setpoint_lowered ")
}

test "after an hour of mild air, a unit still has its 30 minutes of running, or 45 of idling" {
  cases: List<(Int, readings.Compressor, Cause)> = [
    (30, :running, :unclear),
    (31, :running, :failing_cooling),
    (45, :idle, :defrost),
    (46, :idle, :failing_cooling),
  ]
  for (count, compressor, cause) in cases {
    lines = after_cold([
      (60, reading(5.5, :shut, compressor)),
      (count, reading(9, :shut, compressor)),
      (10, reading(4)),
    ])
    expect reported_causes(with_trip(lines, lines.size)) == ["cause 1 {cause.name} minutes={count}"]
  }
}

// A stall or a gap may change them, so these stories are too short to stall, and end with cold air.
test "nothing that's done after a trip changes its causes" {
  (first, last) = (each(samples.Activity.all), each(samples.Activity.all))
  trip = samples.settled().readings + samples.lines_of([first, last].map(activity => Stretch {
    activity,
    length: 7,
    is_frozen: false,
    outdoor: 20,
  }))

  expected = reported_causes(with_trip(trip + [reading(4)], trip.size))
  for door in readings.Door.all {
    for compressor in readings.Compressor.all {
      for (air, setpoint) in [(Celsius(7), Celsius(4)), (15, 4), (7, -20)] {
        later = repeated(10, Reading { air, setpoint, outdoor: 20, door, compressor })
        expect reported_causes(with_trip(trip + later + [reading(4)], trip.size)) == expected
      }
    }
  }
}

// ## Amended trips

test "causes go by the amended end" {
  var state = with_trip(after_cold([(20, reading(9, :open)), (10, reading(12, :shut, :off))]), 40)
  expect reported_causes(state) == ["cause 1 switched_off minutes=30"]
  state.amend_trip("t1", "run", 30, "ann", now)
  expect reported_causes(state) == ["cause 1 door minutes=20"]
}

test "an amended trip reads as one that was ended there, followed by every end that it has had" (
  stretches: [Stretch; 6],
  sizes: [u8; 4],
) {
  lines = samples.lines_of(stretches)
  ends = sizes.map(size => Int(size) + 1)
  var state = with_trip(lines, ends[0]), amended = List<Text>()
  for i in 1..ends.size {
    state.amend_trip("t1", "run", ends[i], "member-{i}", now + i)
    if ends[i] != ends[i - 1] {
      amended.push(
        "amended by=member-{i} at={minutes.format(now + i)} was={minutes.format(ends[i - 1])}"
      )
    }

    direct = with_trip(lines, ends[i])
    expect run(state, :report("t1", "run"), now) == run(direct, :report("t1", "run"), now) + amended
    expect run(state, :trips("t1", none), now) == run(direct, :trips("t1", none), now)
    expect run(state, :attention, now) == run(direct, :attention, now)
  }
}

// ## Against a plain count

// The real code looks for the trigger, but isn't shown any reading from after the trip.
fn plain_cause(history: History, episode: Episode, end: Minute?) -> Cause {
  if causes.stalled_minutes(history, episode.span) > 0 { return :failing_cooling }
  span = Span { ..episode.span, to: min(episode.span.to, end else episode.span.to) }
  seen = History { start: 0, readings: copy history.readings[..span.to] }
  rises = seen.readings[span.from..].filter_map(line => line?.rise())
  highest = rises.find_where(rise => rise == rises.max()) else panic("it began in time")
  causes.trigger_of(seen, Episode { ..episode, span, highest_rise_at: span.from + highest })
}

// Works out a load's lines a minute at a time.
fn plain_lines(load: Load, history: History, span: Span, has_ended: Bool) -> List<Text> {
  number = load.compartment
  end = if has_ended { some(span.to) } else { none }
  found = episodes.cut(history)
    .filter(episode => episode.span.from < span.to)
    .map(episode => (episode.span, plain_cause(history, episode, end)))
  var statuses = List<Text>(), reasons = List<Text>(), gaps = List<Span>()
  for minute in span.from..span.to {
    status = plain_status(load, history, minute)
    statuses.push(status)
    if status == "too_warm" {
      episode = found.first_where(((during, _)) => during.from <= minute < during.to)
      reasons.push(episode?.1.name else "no_episode")
    } else if status == "missing" {
      if gaps.last()?.to != minute { gaps.push(Span { from: minute, to: minute }) }
      gaps[gaps.size - 1].to += 1
    }
  }

  counts = ["in_range", "too_warm", "too_cold", "missing"].map(
    name => "{name}={statuses.count(status => status == name)}"
  )
  var lines: List<Text> = [
    "compartment {number} low={load.low} high={load.high} {counts.join(" ")}",
  ]
  for name in Cause.all.map(cause => cause.name) + ["no_episode"] {
    count = reasons.count(reason => reason == name)
    if count > 0 { lines.push("cause {number} {name} minutes={count}") }
  }

  lines + gaps.map(gap => "gap {number} {span_text(gap)}")
}

fn span_text(span: Span) -> Text {
  "from={minutes.format(span.from)} to={minutes.format(span.to)}"
}

fn plain_status(load: Load, history: History, minute: Minute) -> Text {
  air = history.at(minute)?.air else return "missing"
  if air < load.low { "too_cold" } else if air <= load.high { "in_range" } else { "too_warm" }
}

fn plain_first_line(tracks: [Track], span: Span, has_ended: Bool) -> Text {
  var out = 0, missing = 0
  for minute in span.from..span.to {
    statuses = tracks.map(track => plain_status(track.load, track.history, minute))
    if statuses.has("too_warm") or statuses.has("too_cold") { out += 1 }
    if statuses.has("missing") { missing += 1 }
  }

  var verdict = if has_ended { "stayed_cold" } else { "in_progress" }
  if missing > 0 { verdict = "incomplete" }
  if out > 0 { verdict = "out_of_range" }
  ended = if has_ended { "yes" } else { "no" }
  "trip run {verdict} out_of_range={out} missing={missing} {span_text(span)} ended={ended}"
}

test "every line of a report agrees with a count of its minutes" (
  front: List<Stretch>,
  back: List<Stretch>,
  start: u8,
  size: u8,
  has_ended: Bool,
) {
  // The second load is too warm even at the chilled setpoint.
  tracks = [
    Track {
      load: Load { compartment: 1, low: 2, high: 7 },
      history: History { start: 0, readings: samples.lines_of(front) },
    },
    Track {
      load: Load { compartment: 3, low: -20, high: 3 },
      history: History { start: 0, readings: samples.lines_of(back) },
    },
  ]
  var state = State.new()
  for track in tracks {
    upload(edit state, 0, track.history.readings, number: track.load.compartment)
  }

  span = Span { from: start, to: Int(start) + size + 1 }
  end = if has_ended { some(span.to) } else { none }
  enter_trip(edit state, "t1", "run", start, end, tracks.map(track => track.load))

  first_line = plain_first_line(tracks, span, has_ended)
  expect run(state, :trips("t1", none), now: span.to) == [first_line]
  expect run(state, :report("t1", "run"), now: span.to)
    == [first_line]
      + tracks.flat_map(track => plain_lines(track.load, track.history, span, has_ended))
}

test "a report's causes agree with a plain count, wherever in an episode the trip ends" (
  stretches: [Stretch; 4],
) {
  history = History { start: 0, readings: samples.settled().readings + samples.lines_of(stretches) }
  for end in 1..history.readings.size by 3 {
    expected = plain_lines(strict, history, Span { from: 0, to: end }, has_ended: true)
    expect reported_causes(with_trip(history.readings, end, strict))
      == expected.filter(line => line.starts_with("cause "))
  }
}
