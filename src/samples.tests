// Helpers that write out a compartment's history for a test.
import ./readings { Celsius, Compressor, Door, History, Reading }

pub fn reading(air: Celsius, door: Door = :shut, compressor: Compressor = :running) -> Reading {
  Reading { air, setpoint: 4, outdoor: 20, door, compressor }
}

// A history that begins at minute 0, with a setpoint of 4 degrees.
pub fn of_airs(airs: [Celsius?]) -> History {
  History { start: 0, readings: airs.map(air => some(reading(try air))) }
}
