// Helpers that write out a compartment's history for a test.
import ./readings { Celsius, Compressor, Door, History, Reading, Temperature }
import ./trips { Load }

pub const chilled = Load { compartment: 1, low: 2, high: 8 }

pub fn reading(air: Celsius, door: Door = :shut, compressor: Compressor = :running) -> Reading {
  Reading { air, setpoint: 4, outdoor: 20, door, compressor }
}

pub fn repeated(count: Int, line: Reading?) -> List<Reading?> { List.filled(count, line) }

// A history that begins at minute 0, with a setpoint of 4 degrees.
pub fn of_airs(airs: [Celsius?]) -> History {
  History { start: 0, readings: airs.map(air => some(reading(try air))) }
}

// Ten minutes at the setpoint.
pub fn settled() -> History { of_airs(List.filled(10, some(Celsius(4)))) }

// Ten cold minutes, and then each reading for so many minutes.
pub fn after_cold(story: [(Int, Reading)]) -> List<Reading?> {
  settled().readings + story.flat_map(((count, line)) => repeated(count, line))
}

// Adds `count` minutes, in which the air moves evenly to `air`.
pub fn ramp(
  edit history: History,
  count: Int,
  air: Celsius,
  door: Door = :shut,
  compressor: Compressor = :running,
) {
  from = history.known(history.span().to - 1).air
  for step in 1..=count {
    history.readings.push(
      reading(from + ((air - from) * step).div(count, :half_even), door, compressor)
    )
  }
}

// What a compartment may be doing. Between them, these give every cause of an episode.
pub type Activity =
  | absent
  | cold
  | frosty
  | mild
  | cooling
  | loading
  | ajar
  | paused
  | parked
  | reset

// Some minutes of one activity, for a test to generate.
pub data Stretch { activity: Activity, length: u8, is_frozen: Bool, outdoor: Temperature? }

pub fn lines_of(stretches: [Stretch]) -> List<Reading?> {
  stretches.flat_map(stretch => List.filled(stretch.length % 50 + 1, stretch.line()))
}

fn Stretch.line(self) -> Reading? {
  line = match @activity {
    :absent => return none
    :cold => reading(4)
    :frosty => reading(1)
    :mild => reading(5.5)
    :cooling => reading(7)
    :loading => reading(9, :open)
    :ajar => reading(4, :open)
    :paused => reading(8, :shut, :idle)
    :parked => reading(9, :shut, :off)
    :reset => reading(4, :shut, :off)
  }

  drop: Celsius = if @is_frozen { 24 } else { 0 }
  Reading { ..line, air: line.air - drop, setpoint: line.setpoint - drop, outdoor: @outdoor }
}
