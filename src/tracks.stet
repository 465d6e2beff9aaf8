// Compares one load's readings with its range, minute by minute.
import ./minutes { Minute, Span }
import ./readings { History, Reading }
import ./trips { Load }

// A load, and the readings of its compartment.
pub data Track { load: Load, history: History }

pub type Status = in_range | too_warm | too_cold | missing

// A breach is a reading that's outside its load's range.
pub spec fn is_breach(load: Load, line: Reading?) -> Bool {
  line is some(reading) and (reading.air < load.low or reading.air > load.high)
}

pub spec fn status_of(load: Load, line: Reading?) -> Status {
  reading = line else return :missing
  if load.low <= reading.air <= load.high { return :in_range }
  if reading.air < load.low { :too_cold } else { :too_warm }
}

pub spec fn Track.status_at(self, minute: Int) -> Status {
  status_of(@load, @history.reading_at(minute))
}

pub spec fn Track.has_breach(self, minute: Int) -> Bool {
  is_breach(@load, @history.reading_at(minute))
}

pub spec fn Track.count(self, status: Status, from: Int, to: Int) -> Int {
  range_list(from, to).count(minute => @status_at(minute) == status)
}

pub fn Track.status(self, minute: Minute) -> Status {
  claim result == @status_at(minute)
  claim (result is :missing) == (@history.reading_at(minute) is none)
  claim (result is :too_warm | :too_cold) == @has_breach(minute)

  reading = @history.at(minute) else return :missing
  if reading.air > @load.high { return :too_warm }
  if reading.air < @load.low { :too_cold } else { :in_range }
}

pub fn Track.minutes_with(self, status: Status, span: Span) -> Int {
  claim result == @count(status, span.from, span.to)

  span.count_where(minute => @status(minute) == status)
}

pub fn Track.gaps(self, span: Span) -> List<Span> {
  span.runs_where(minute => @status(minute) is :missing)
}
