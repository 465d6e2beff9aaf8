// No answer depends on how the readings were split into batches, or on their order.
import ./protocol { Query }
import ./queries { run }
import ./samples { Stretch, reading, repeated }
import ./stores { enter_trip, fridge, now, upload }

// Every answer that depends on the readings, with a trip over the span.
fn answers(take state: State, span: Span) -> List<List<Text>> {
  enter_trip(edit state, "t1", "run", span.from, span.to)
  asked: List<Query> = [
    :readings(fridge, span),
    :episodes(fridge, span),
    :report("t1", "run"),
    :trips("t1", none),
    :trend("t1", 5),
    :worsening(5),
  ]
  asked.map(query => run(state, query, now))
}

// Each part is a first minute and a size, so the parts overlap, repeat and come in any order.
test "no answer depends on how the readings were uploaded" (
  stretches: List<Stretch>,
  parts: List<(u16, u8)>,
) {
  lines = samples.lines_of(stretches)
  var at_once = State.new(), in_parts = State.new()
  upload(edit at_once, 1_400, lines)

  for (first, size) in parts {
    from = first % (lines.size + 1)
    upload(edit in_parts, 1_400 + from, lines[from..].first_items(size))
  }

  expect_fresh_summaries(in_parts)
  for from in reverse 0..lines.size.ceil_div(37) {
    upload(edit in_parts, 1_400 + from * 37, lines[from * 37..].first_items(37))
  }

  expect_fresh_summaries(in_parts)
  span = Span { from: 1_399, to: 1_400 + lines.size }
  expect answers(in_parts, span) == answers(at_once, span)
}

// The first minute can change the episode's trigger, and so whether its recovery is timed.
test "no answer depends on which minute of an episode came last" {
  story: List<samples.Activity> = [
    each(samples.Activity.all),
    :cold,
    each(:loading, :cooling),
    :cooling,
    :cold,
  ]
  lines = samples.lines_of(story.map(activity => Stretch {
    activity,
    length: 0,
    is_frozen: false,
    outdoor: 20,
  }))

  late = each(0..5)
  var at_once = State.new(), in_parts = State.new()
  upload(edit at_once, 1_438, lines)
  upload(edit in_parts, 1_438, lines[..late])
  upload(edit in_parts, 1_439 + late, lines[late + 1..])
  upload(edit in_parts, 1_438, lines)

  span = Span { from: 1_438, to: 1_443 }
  expect answers(in_parts, span) == answers(at_once, span)
}

// The stored summaries have to be what the whole history would give.
fn expect_fresh_summaries(state: State) {
  history = state.history(fridge, Span { from: 0, to: 5 * minutes.day })
  for day in 0..5 {
    stored = state.summaries(fridge, day, day).first()?.1 else DaySummary {}
    expect stored == recoveries.summarize(history, minutes.whole_day(day))
  }
}

test "a late reading from one day completes a recovery on a later one" {
  size = each(359, 360, 361, 1_439, 1_440, 1_441)
  start = 2 * minutes.day - size - 5
  var state = State.new()
  upload(edit state, start + 1, repeated(4, reading(4)))
  upload(edit state, 2 * minutes.day, [reading(4)])
  upload(edit state, start + 5, repeated(size, reading(9)))
  upload(edit state, start, [reading(4, :open)])

  expect state.summaries(fridge, 2, 2).size == if size <= 1_440 { 1 } else { 0 }
  expect_fresh_summaries(state)
}

test "a defrost's first minute, sent late, completes a recovery on a later day" {
  size = each(360, 1_440)
  start = 2 * minutes.day - size - 9
  idle = reading(4, :shut, :idle)
  var state = State.new()
  upload(edit state, start + 1, repeated(8, idle))
  upload(edit state, start + 9, [reading(9, :shut, :idle)])
  upload(edit state, start + 10, repeated(size - 1, reading(8)))
  upload(edit state, 2 * minutes.day, [reading(4)])
  expect state.summaries(fridge, 2, 2) == []

  upload(edit state, start, [idle])
  expect state.summaries(fridge, 2, 2).size == 1
  expect_fresh_summaries(state)
}
