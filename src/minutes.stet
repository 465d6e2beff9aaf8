// All times are whole minutes in UTC, because a unit logs one reading a minute.
import time

pub type Minute = Int  // Counted from the start of 1970.

pub type Day = Int  // Also counted from the start of 1970.

pub const hour = 60
pub const day = 24 * hour

// The minutes from `from` up to, but not including, `to`.
pub data Span { from: Minute, to: Minute } where from <= to

// The longest period that one request can cover.
pub const max_period = 90 * day

pub fn Span.size(self) -> Int { @to - @from }

// The minutes that are in both, which may be none.
pub fn Span.overlap(self, other: Span) -> Span {
  from = max(@from, other.from)
  Span { from, to: max(from, min(@to, other.to)) }
}

// Returns each unbroken run of minutes that pass the test, in order.
pub fn Span.runs_where(self, passes: pure fn(Minute) -> Bool) -> List<Span> {
  // Each run is as long as it can be.
  claim every run in result { is_whole_run(self, run, passes) }

  // Each minute that passes is in a run, and in only one.
  claim every minute in @from..@to {
    if passes(minute) {
      any run in result { run.from <= minute < run.to }
    }
  }

  claim are_apart(result)

  var runs = List<Span>(), from = @from
  for minute in @from..@to {
    invariant @from <= from <= minute and (from == @from or not passes(from - 1))
    invariant every earlier in from..minute { passes(earlier) }
    invariant every earlier in @from..from {
      if passes(earlier) {
        any run in runs { run.from <= earlier < run.to }
      }
    }

    // The finished runs all end before the one that's under way.
    invariant every run in runs { is_whole_run(self, run, passes) and run.to < from }

    if passes(minute) { continue }
    if from < minute { runs.push(Span { from, to: minute }) }
    from = minute + 1
  }

  if from < @to { runs.push(Span { from, to: @to }) }
  runs
}

// Each span ends before any later one begins.
pub spec fn are_apart(spans: [Span]) -> Bool {
  every later in 0..spans.size {
    every earlier in 0..later { spans[earlier].to < spans[later].from }
  }
}

spec fn is_whole_run(outer: Span, run: Span, passes: pure fn(Minute) -> Bool) -> Bool {
  outer.from <= run.from < run.to <= outer.to
    and (every minute in run.from..run.to { passes(minute) })
    and (run.from == outer.from or not passes(run.from - 1))
    and (run.to == outer.to or not passes(run.to))
}

pub fn Span.count_where(self, passes: pure fn(Minute) -> Bool) -> Int {
  claim result == range_list(@from, @to).count(minute => passes(minute))
  claim (result == 0) == every minute in @from..@to { not passes(minute) }

  var count = 0
  for minute in @from..@to {
    if passes(minute) { count += 1 }
  }

  count
}

pub fn day_of(minute: Minute) -> Day { minute.floor_div(day) }

pub fn whole_day(number: Day) -> Span { Span { from: number * day, to: (number + 1) * day } }

pub fn of(moment: Moment) -> Minute { moment.seconds().floor_div(60) }

// Reads an RFC 3339 time, which has to be at the start of a minute.
pub fn parse(text: Str) -> Minute? {
  moment = try time.parse(text)
  if moment.micros() % 60_000_000 == 0 { of(moment) } else { none }
}

pub fn format(minute: Minute) -> Text { time.Timestamp.of(Moment.from_seconds(minute * 60)).text() }

pub fn format_day(number: Day) -> Text { "{time.Date.from_day_number(number)}" }

expect parse("1970-01-01T02:01:00+01:00") == 61
expect parse("1970-01-01T01:01:30Z") is none
expect format(61) == "1970-01-01T01:01:00Z"
