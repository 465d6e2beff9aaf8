// Gives each episode its likely cause.
import ./episodes { Episode }
import ./minutes { Minute, Span }
import ./readings { Celsius, Compressor, History, Reading }

pub type Cause = defrost | door | failing_cooling | switched_off | setpoint_lowered | unclear

// The air takes a few minutes to respond, so a cause may come this long before its episode.
const lead = 5

// A defrost stops the compressor for at least this many minutes.
const min_defrost = 10

// A unit that's off for this many of an episode's minutes explains it, wherever they come.
const min_off = 10

// An episode's cause depends on the episode itself, and on this many minutes before it.
pub const look_back = max(lead, min_defrost - 1)

// The least that a setpoint has to drop to explain an episode.
const min_setpoint_drop: Celsius = 1

// The least that the air has to fall for the cooling to count as working.
const min_progress: Celsius = 0.5

// How many minutes the cooling may go without progress, by what the compressor did in them. The
// second is longer than any defrost, and the third catches a compressor that keeps cutting out.
table Stall       | patience: Int | compressor: Compressor? {
  running_in_vain | 30            | :running
  not_starting    | 45            | :idle
  cutting_out     | 120           | none
}

// Failing cooling comes first, so that a door or a defrost can't hide it. A stall takes time to
// show, so it counts even after `trip_end`. The trigger is looked for only before then.
pub fn cause_of(history: History, episode: Episode, trip_end: Minute? = none) -> Cause {
  require if trip_end is some(end) { episode.span.from < end }

  // A door, a setpoint or a unit that was off is blamed only on evidence from before that end.
  claim if trip_end is some(end) and result is :door | :switched_off | :setpoint_lowered {
    has_evidence(history, result, episode.span.from - 5, min(episode.span.to, end))
  }

  // Ten minutes with the unit off before that end are never put down to anything but a stall.
  spec until = min(episode.span.to, trip_end else episode.span.to)
  claim if minutes_off(history, episode.span.from, until) >= 10 {
    result is :switched_off | :failing_cooling
  }

  // **Stalls.** The cooling is blamed only if the air stayed over two degrees for half an hour.
  claim if result is :failing_cooling {
    any minute in episode.span.from..episode.span.to { stays_past_two_degrees(history, 30, minute) }
  }

  if stalled_minutes(history, episode.span) > 0 { return :failing_cooling }
  trigger_of(history, episode.before(history, trip_end else episode.span.to))
}

spec fn has_evidence(history: History, cause: Cause, from: Int, to: Int) -> Bool {
  any minute in from..to {
    history.reading_at(minute) is some(it) and match cause {
      :door => it.door is :open
      :switched_off => it.compressor is :off
      :setpoint_lowered => any other in from..to {
        history.reading_at(other) is some(lowered) and it.setpoint >= lowered.setpoint + 1
      }
      else => false
    }
  }
}

pub spec fn minutes_off(history: History, from: Int, to: Int) -> Int {
  range_list(from, to).count(minute => history.reading_at(minute)?.compressor == :off)
}

// What made the air warm up or kept it warm, however well it was cooled afterward.
pub fn trigger_of(history: History, episode: Episode) -> Cause {
  require episode.span.from <= episode.highest_rise_at < episode.span.to

  // It's `switched_off` exactly if the unit was off by the highest rise, or for ten minutes in all.
  claim (result is :switched_off)
    == (minutes_off(history, episode.span.from, episode.span.to) >= 10
      or any minute in episode.span.from - 5..=episode.highest_rise_at {
        history.reading_at(minute) is some(it) and it.compressor is :off
      })

  // An open door, a unit that was off and a long pause are never overlooked.
  claim every minute in episode.span.from - 5..=episode.highest_rise_at {
    if history.reading_at(minute) is some(it) and (it.door is :open or it.compressor is :off) {
      result is not :defrost | :unclear
    }
  }

  claim every minute in episode.span.from..=episode.highest_rise_at {
    if episode.is_whole() and has_idled_ten_minutes(history, minute) { result is not :unclear }
  }

  // Nor is a trigger made up.
  claim if result is not :defrost | :unclear {
    has_evidence(history, result, episode.span.from - 5, episode.span.to)
  }

  // A setpoint counts as lowered only against the one at the highest rise.
  claim if result is :setpoint_lowered {
    history.reading_at(episode.highest_rise_at) is some(highest)
      and any minute in episode.span.from - 5..episode.span.to {
        history.reading_at(minute) is some(it) and it.setpoint >= highest.setpoint + 1
      }
  }

  claim if result is :defrost {
    episode.is_whole() and any minute in episode.span.from..episode.span.to {
      has_idled_ten_minutes(history, minute)
    }
  }

  if was_switched_off(history, episode) { return :switched_off }

  rising = Span { from: episode.span.from - lead, to: end_of_rise(history, episode) }
  setpoint = history.known(episode.highest_rise_at).setpoint
  if any_reading(history, rising, it => it.setpoint - setpoint >= min_setpoint_drop) {
    return :setpoint_lowered
  }

  if any_reading(history, rising, it => it.door is :open) { return :door }

  // A pause that's over before the air is warm may be the thermostat's.
  has_paused = any minute in episode.span.from..rising.to { is_in_long_pause(history, minute) }

  // Until the air has been seen to recover, a stopped compressor may as well be a broken one.
  if has_paused and episode.is_whole() { :defrost } else { :unclear }
}

// Any minute off counts while the air is still rising. After that, it takes `min_off` of them.
fn was_switched_off(history: History, episode: Episode) -> Bool {
  until_highest = Span { from: episode.span.from - lead, to: episode.highest_rise_at + 1 }
  episode.span.count_where(minute => history.at(minute)?.compressor == :off) >= min_off
    or any_reading(history, until_highest, it => it.compressor is :off)
}

// The first minute after the highest rise, and after any pause that goes on from there. The air may
// level off before a pause is over, as it does while ice melts.
fn end_of_rise(history: History, episode: Episode) -> Minute {
  var end = episode.highest_rise_at + 1
  while end < episode.span.to and history.known(end).compressor is :idle { end += 1 }
  end
}

fn any_reading(history: History, span: Span, passes: pure fn(Reading) -> Bool) -> Bool {
  any minute in span.from..span.to { history.at(minute) is some(reading) and passes(reading) }
}

// Whether the compressor has been idle for long enough, by this minute, to be defrosting.
pub fn is_in_long_pause(history: History, minute: Minute) -> Bool {
  claim result == has_idled_ten_minutes(history, minute)

  every earlier in minute - min_defrost + 1..=minute {
    history.at(earlier) is some(reading) and reading.compressor is :idle
  }
}

// The compressor was idle in this minute, and in the nine before it.
pub spec fn has_idled_ten_minutes(history: History, minute: Int) -> Bool {
  every earlier in minute - 9..=minute {
    history.reading_at(earlier) is some(it) and it.compressor is :idle
  }
}

// Counts the minutes by which the unit had had its time to cool the air, and hadn't.
pub fn stalled_minutes(history: History, span: Span) -> Int {
  claim result
    <= range_list(span.from, span.to).count(minute => stays_past_two_degrees(history, 30, minute))

  span.count_where(minute => Stall.all.any(stall => stall.holds_at(history, minute)))
}

fn Stall.holds_at(self, history: History, minute: Minute) -> Bool {
  claim if result { stays_past_two_degrees(history, @patience, minute) }

  latest = history.at(minute) else return false
  if not should_be_cooling(latest) { return false }
  earliest = history.at(minute - @patience) else return false
  if earliest.air - latest.air >= min_progress { return false }

  every earlier in minute - @patience..=minute {
    history.at(earlier) is some(reading)
      and should_be_cooling(reading)
      and (@compressor is none or @compressor == reading.compressor)
  }
}

// The air was over two degrees above the setpoint in minute `last`, and in the `count` before it.
spec fn stays_past_two_degrees(history: History, count: Int, last: Int) -> Bool {
  every minute in last - count..=last { episodes.is_above(history.reading_at(minute), 2) }
}

// A sound unit may settle anywhere up to `episode_margin` above its setpoint.
fn should_be_cooling(reading: Reading) -> Bool {
  reading.rise() > episodes.episode_margin
    and reading.door is :shut
    and reading.compressor is not :off
}
