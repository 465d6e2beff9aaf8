// Cuts a compartment's history into warming episodes. They're always cut from the stored readings,
// which don't record where one upload ended and the next began.
import ./minutes { Minute, Span }
import ./readings { Celsius, History, Reading }

// The air is warm while it's more than `warm_margin` above the setpoint. A warm spell is an episode
// only if it goes past `episode_margin`, so that a thermostat's ordinary cycling isn't one.
pub const warm_margin: Celsius = 1
pub const episode_margin: Celsius = 2

pub data Episode {
  span: Span,
  highest_rise_at: Minute,  // The first minute in which the air was furthest above the setpoint.
  // These are false if the minute before or after has no reading, so the episode may be longer.
  is_start_seen: Bool,
  is_end_seen: Bool,
}

pub fn Episode.is_whole(self) -> Bool { @is_start_seen and @is_end_seen }

// The part of the episode that comes before `end`, with its own highest rise. It's whole if the
// episode is.
pub fn Episode.before(self, history: History, end: Minute) -> Episode {
  require @span.from < end

  if @span.to <= end { return self }
  span = Span { from: @span.from, to: end }
  Episode { ..self, span, highest_rise_at: find_highest_rise(history, span) }
}

// This is a reply's `peak`. If the setpoint changed, it needn't be the air at the highest rise.
pub fn Episode.warmest_air(self, history: History) -> Celsius {
  require @span.from < @span.to
  claim any minute in @span.from..@span.to {
    history.reading_at(minute) is some(reading) and reading.air == result
  }

  claim every minute in @span.from..@span.to {
    if history.reading_at(minute) is some(reading) { reading.air <= result }
  }

  var warmest = history.known(@span.from).air
  for minute in @span.from..@span.to { warmest = max(warmest, history.known(minute).air) }
  warmest
}

pub fn is_warm(reading: Reading?) -> Bool { reading is some(it) and it.rise() > warm_margin }

pub fn cut(history: History) -> List<Episode> {
  claim every episode in result { episode.is_true_to(minute => history.reading_at(minute)) }
  claim are_in_order(result)

  // No warming is overlooked.
  claim every minute: Int {
    if is_above(history.reading_at(minute), 2) {
      any episode in result { episode.span.from <= minute < episode.span.to }
    }
  }

  spells = history.span().runs_where(minute => is_warm(history.at(minute)))
  spells.filter_map(spell => episode_in(history, spell))
}

pub spec fn is_above(line: Reading?, degrees: Celsius) -> Bool {
  line is some(reading) and reading.air > reading.setpoint + degrees
}

// An episode is warm throughout, goes past two degrees, and is never cut off while the air is still
// warm. It's whole only if it has a reading on each side.
pub spec fn Episode.is_true_to(self, reading_at: fn(Int) -> Reading?) -> Bool {
  @span.from <= @highest_rise_at < @span.to
    and is_above(reading_at(@highest_rise_at), 2)
    and (every minute in @span.from..@span.to { is_above(reading_at(minute), 1) })
    and not is_above(reading_at(@span.from - 1), 1)
    and not is_above(reading_at(@span.to), 1)
    and @is_start_seen == (reading_at(@span.from - 1) is not none)
    and @is_end_seen == (reading_at(@span.to) is not none)
}

// Each ends before any later one begins, so none is listed twice.
pub spec fn are_in_order(found: [Episode]) -> Bool {
  every later in 0..found.size {
    every earlier in 0..later { found[earlier].span.to < found[later].span.from }
  }
}

fn episode_in(history: History, spell: Span) -> Episode? {
  claim if result is some(episode) { episode.span == spell }
  claim if result is some(episode) and spell.from < spell.to {
    spell.from <= episode.highest_rise_at < spell.to
      and is_above(history.reading_at(episode.highest_rise_at), 2)
      and episode.is_start_seen == (history.reading_at(spell.from - 1) is not none)
      and episode.is_end_seen == (history.reading_at(spell.to) is not none)
  }

  claim if result is none {
    every minute in spell.from..spell.to { not is_above(history.reading_at(minute), 2) }
  }

  highest = find_highest_rise(history, spell)
  if history.known(highest).rise() <= episode_margin { return none }
  Episode {
    span: spell,
    highest_rise_at: highest,
    is_start_seen: history.at(spell.from - 1) is not none,
    is_end_seen: history.at(spell.to) is not none,
  }
}

fn find_highest_rise(history: History, span: Span) -> Minute {
  var highest = span.from
  for minute in span.from..span.to {
    if history.known(minute).rise() > history.known(highest).rise() { highest = minute }
  }

  highest
}
