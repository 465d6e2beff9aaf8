// Counts a trip's minutes out of range. This module knows nothing about causes, so a harmless one
// can't excuse a minute.
import ./minutes { Minute, Span }
import ./readings { History }
import ./trips { Load, Trip }

// A load, and the readings of its compartment.
pub data Track { load: Load, history: History }

pub type Status = in_range | too_warm | too_cold | missing

pub fn Track.status(self, minute: Minute) -> Status {
  reading = @history.at(minute) else return :missing
  if reading.air > @load.high { return :too_warm }
  if reading.air < @load.low { :too_cold } else { :in_range }
}

pub fn Track.minutes_with(self, status: Status, span: Span) -> Int {
  span.count_where(minute => @status(minute) == status)
}

pub fn Track.gaps(self, span: Span) -> List<Span> {
  span.runs_where(minute => @status(minute) is :missing)
}

pub type Verdict = out_of_range | incomplete | in_progress | stayed_cold

// A minute counts once, however many compartments were out of range or had no reading in it.
pub data Totals { verdict: Verdict, out_of_range: Int, missing: Int }

pub fn count(trip: Trip, tracks: [Track], now: Minute) -> Totals {
  span = trip.span(now)
  out_of_range =
    span.count_where(minute => tracks.any(track => track.status(minute) is :too_warm | :too_cold))
  missing = span.count_where(minute => tracks.any(track => track.status(minute) is :missing))
  Totals { verdict: verdict(out_of_range, missing, trip.end is not none), out_of_range, missing }
}

table verdict(out_of_range: Int, missing: Int, has_ended: Bool) -> Verdict {
  0 | 0 | true  => :stayed_cold
  0 | 0 | false => :in_progress
  0 | _ | _     => :incomplete
  _ | _ | _     => :out_of_range
}
