// Measures how well a compartment cooled on one day. The results are stored, so a change to these
// rules, or to those for episodes and causes, applies only to the days that are summarized after
// it.
import ./causes { Cause }
import ./episodes { Episode }
import ./minutes { Minute, Span }
import ./readings { Celsius, History, Temperature }

// A longer episode isn't timed, so that an upload has a bounded history to read. A unit that takes
// this long couldn't recover often enough in a week to have a trend.
const max_timed_episode = minutes.day

// A day's summary depends on the day itself, and on this many minutes before it.
pub const look_back = max_timed_episode + causes.look_back + 1

// The cooling that ended one episode.
pub data Recovery {
  trigger: Cause,
  outdoor: Temperature,  // The average while it cooled.
  setpoint: Temperature,
  rise: Celsius,  // How far above the setpoint the air was when the clock started.
  minutes: Int,
} where rise > 0 and minutes > 0

pub data DaySummary { recoveries: List<Recovery> = [], stalled_minutes: Int = 0 }

// The history has to begin `look_back` minutes before the day, and end with it. A recovery belongs
// to the day on which the air was cold again.
pub fn summarize(history: History, day: Span) -> DaySummary {
  // **Weather.** A recovery's temperatures are those of the minutes that were timed, and the
  // unit was free to cool in those minutes.
  claim every recovery in result.recoveries {
    any end in day.from..day.to { recovery.is_true_to(history, end) }
  }

  ended = episodes.cut(history).filter(episode => day.from <= episode.span.to < day.to)
  DaySummary {
    recoveries: ended.filter_map(episode => measure(history, episode)),
    stalled_minutes: causes.stalled_minutes(history, day),
  }
}

// The recovery ran until `end`, which was the first cold minute.
spec fn Recovery.is_true_to(self, history: History, end: Int) -> Bool {
  start = end - @minutes
  history.reading_at(start) is some(first)
    and @setpoint == first.setpoint
    and @rise == first.air - first.setpoint
    and (every minute in start..end { episodes.is_above(history.reading_at(minute), 1) })
    and history.reading_at(end) is some(last)
    and last.air <= last.setpoint + 1
    and is_mean_outdoor(@outdoor, history, start, end + 1)
    and is_free_to_cool(history, start, end)
}

// The door was shut and the unit was on, and any defrost ended with the first of these minutes.
spec fn is_free_to_cool(history: History, start: Int, end: Int) -> Bool {
  every minute in start..end {
    history.reading_at(minute) is some(reading)
      and reading.door is :shut
      and reading.compressor is not :off
      and (minute == start or not causes.has_idled_ten_minutes(history, minute))
  }
}

// It's the mean, to the nearest tenth, over those of the minutes that have an outdoor temperature.
spec fn is_mean_outdoor(mean: Temperature, history: History, from: Int, to: Int) -> Bool {
  count = outdoor_count(history, from, to)
  count > 0 and -count <= 2 * (mean.units * count - outdoor_tenths(history, from, to)) <= count
}

spec fn outdoor_count(history: History, from: Int, to: Int) -> Int {
  range_list(from, to).count(minute => history.reading_at(minute)?.outdoor is not none)
}

spec fn outdoor_tenths(history: History, from: Int, to: Int) -> Int {
  range_list(from, to).sum(minute => history.reading_at(minute)?.outdoor?.units else 0)
}

// Returns none unless the episode was a fair test of the cooling.
fn measure(history: History, episode: Episode) -> Recovery? {
  proved require episode.is_true_to(minute => history.reading_at(minute))
  claim if result is some(recovery) { recovery.is_true_to(history, episode.span.to) }
  claim if causes.minutes_off(history, episode.span.from, episode.span.to) >= 10 { result is none }

  if not episode.is_whole() or episode.span.size() > max_timed_episode { return none }
  trigger = causes.trigger_of(history, episode)
  if trigger is not :defrost | :door { return none }

  // The clock stops at the first cold minute.
  from = start_of_cooling(history, Span { from: episode.highest_rise_at, to: episode.span.to })
  cooling = List.filled_by(episode.span.to + 1 - from, offset => history.known(from + offset))
  first = cooling[0]
  if first.rise() <= episodes.episode_margin { return none }
  if cooling.any(it => it.compressor is :off or it.setpoint != first.setpoint) { return none }

  Recovery {
    trigger,
    outdoor: try mean_outdoor(history, Span { from, to: episode.span.to + 1 }),
    setpoint: first.setpoint,
    rise: first.rise(),
    minutes: episode.span.to - from,
  }
}

// The clock starts at the highest rise, and starts again after each open door and at the end of
// each defrost.
fn start_of_cooling(history: History, falling: Span) -> Minute {
  claim falling.from <= result <= falling.to
  claim every minute in result..falling.to {
    history.reading_at(minute) is some(reading) and reading.door is :shut
  }

  claim every minute in result + 1..falling.to { not causes.has_idled_ten_minutes(history, minute) }

  var start = falling.from
  for minute in falling.from..falling.to {
    if causes.is_in_long_pause(history, minute) { start = minute }
    if history.known(minute).door is :open { start = minute + 1 }
  }

  start
}

fn mean_outdoor(history: History, span: Span) -> Temperature? {
  claim (result is none) == (outdoor_count(history, span.from, span.to) == 0)
  claim if result is some(mean) { is_mean_outdoor(mean, history, span.from, span.to) }

  var total: Celsius = 0, count = 0
  for minute in span.from..span.to {
    invariant count == outdoor_count(history, span.from, minute)
    invariant total.units == outdoor_tenths(history, span.from, minute)

    total += history.known(minute).outdoor else continue
    count += 1
  }

  if count == 0 { none } else { total.div(count, :half_even) }
}
