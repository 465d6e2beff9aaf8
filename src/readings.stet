// What the trucks measure.
import ./minutes { Minute, Span }

pub type Name = Text where is_name(it)

fn is_name(text: Str) -> Bool {
  1 <= text.size <= 64 and text.bytes.all(c => c.is_letter() or c.is_digit() or c is '-' | '_')
}

pub const max_compartments = 8

pub type CompartmentNumber = Int where 1 <= it <= max_compartments
pub data Compartment { trailer: Name, number: CompartmentNumber }

pub type Celsius = Decimal(1)
pub type Temperature = Celsius where -100 <= it <= 100

// A door that was open at any time in a minute is `open`.
pub type Door = shut | open

// `idle` is a unit that's on but isn't cooling, and `off` is one that has been switched off.
pub type Compressor = running | idle | off

// One minute in one compartment.
pub data Reading {
  air: Temperature,
  setpoint: Temperature,
  outdoor: Temperature?,
  door: Door,
  compressor: Compressor,
}

// How far the air is above the setpoint.
pub fn Reading.rise(self) -> Celsius { @air - @setpoint }

// A compartment's consecutive minutes, with none for each one that has no reading.
pub data History { start: Minute, readings: List<Reading?> }

pub fn History.span(self) -> Span { Span { from: @start, to: @start + @readings.size } }

pub fn History.at(self, minute: Minute) -> Reading? {
  try @readings.get(try minute.checked_sub(@start))
}

// `at`, for claims.
pub spec fn History.reading_at(self, minute: Int) -> Reading? {
  if @start <= minute < @start + @readings.size { @readings[minute - @start] } else { none }
}

// For a minute that has to have a reading, such as one inside an episode.
pub fn History.known(self, minute: Minute) -> Reading {
  @at(minute) else panic("that minute has a reading")
}
