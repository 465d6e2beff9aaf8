// Measures how well a compartment cooled on one day. The results are stored, so a change to these
// rules, or to those for episodes and causes, applies only to the days that are summarized after
// it.
import ./causes { Cause }
import ./episodes { Episode }
import ./minutes { Span }
import ./readings { Celsius, History, Temperature }

// A longer episode isn't timed, so that an upload has a bounded history to read. A unit that takes
// this long shows up by its stalled minutes.
const max_timed_episode = 6 * minutes.hour

// A day's summary depends on the day itself, and on this many minutes before it.
pub const look_back = max_timed_episode + causes.lead + 1

// The cooling that ended one episode.
pub data Recovery {
  trigger: Cause,
  outdoor: Temperature,  // The average while it cooled.
  setpoint: Temperature,
  rise: Celsius,  // How far above the setpoint the air was when the clock started.
  minutes: Int,
} where rise > 0 and minutes > 0

pub data DaySummary { recoveries: List<Recovery> = [], stalled_minutes: Int = 0 }

// The history has to begin `look_back` minutes before the day, and end with it. A recovery belongs
// to the day on which the air was cold again.
pub fn summarize(history: History, day: Span) -> DaySummary {
  ended = episodes.cut(history).filter(episode => day.from <= episode.span.to < day.to)
  DaySummary {
    recoveries: ended.filter_map(episode => measure(history, episode)),
    stalled_minutes: causes.stalled_minutes(history, day),
  }
}

// Returns none unless the episode was a fair test of the cooling.
fn measure(history: History, episode: Episode) -> Recovery? {
  if not episode.is_whole() or episode.span.size() > max_timed_episode { return none }
  trigger = causes.trigger_of(history, episode)
  if trigger is not :defrost | :door { return none }

  // The clock starts at the peak, or when the door has shut for good if that's later.
  var from = episode.peak
  for minute in episode.peak..episode.span.to {
    if history.known(minute).door is :open { from = minute + 1 }
  }

  // It stops at the first cold minute.
  cooling = List.filled_by(episode.span.to + 1 - from, offset => history.known(from + offset))
  first = cooling[0]
  if first.rise() <= episodes.episode_margin { return none }
  if cooling.any(it => it.compressor is :off or it.setpoint != first.setpoint) { return none }

  outdoors = cooling.filter_map(reading => reading.outdoor)
  if outdoors.is_empty() { return none }
  Recovery {
    trigger,
    outdoor: outdoors.sum(outdoor => Celsius(outdoor)).div(outdoors.size, :half_even),
    setpoint: first.setpoint,
    rise: first.rise(),
    minutes: episode.span.to - from,
  }
}
