// Helpers that write out a compartment's history for a test.
import ./readings { Celsius, Compressor, Door, History, Reading }

pub fn reading(air: Celsius, door: Door = :shut, compressor: Compressor = :running) -> Reading {
  Reading { air, setpoint: 4, outdoor: 20, door, compressor }
}

// A history that begins at minute 0, with a setpoint of 4 degrees.
pub fn of_airs(airs: [Celsius?]) -> History {
  History { start: 0, readings: airs.map(air => some(reading(try air))) }
}

// Ten minutes at the setpoint.
pub fn settled() -> History { of_airs(List.filled(10, some(Celsius(4)))) }

// Adds `count` minutes, in which the air moves evenly to `air`.
pub fn ramp(
  edit history: History,
  count: Int,
  air: Celsius,
  door: Door = :shut,
  compressor: Compressor = :running,
) {
  from = history.known(history.span().to - 1).air
  for step in 1..=count {
    history.readings.push(
      reading(from + ((air - from) * step).div(count, :half_even), door, compressor)
    )
  }
}
