// Counts a trip's minutes out of range. This module knows nothing about causes, so a harmless one
// can't excuse a minute.
import ./minutes { Minute, Span }
import ./readings { History, Reading }
import ./trips { Load, Trip }

// A load, and the readings of its compartment.
pub data Track { load: Load, history: History }

pub type Status = in_range | too_warm | too_cold | missing

// A breach is a reading that's outside its load's range.
pub spec fn is_breach(load: Load, line: Reading?) -> Bool {
  line is some(reading) and (reading.air < load.low or reading.air > load.high)
}

pub spec fn status_of(load: Load, line: Reading?) -> Status {
  reading = line else return :missing
  if load.low <= reading.air <= load.high { return :in_range }
  if reading.air < load.low { :too_cold } else { :too_warm }
}

pub spec fn Track.status_at(self, minute: Int) -> Status {
  status_of(@load, @history.reading_at(minute))
}

pub spec fn Track.has_breach(self, minute: Int) -> Bool {
  is_breach(@load, @history.reading_at(minute))
}

pub spec fn Track.count(self, status: Status, from: Int, to: Int) -> Int {
  range_list(from, to).count(minute => @status_at(minute) == status)
}

pub fn Track.status(self, minute: Minute) -> Status {
  claim result == @status_at(minute)
  claim (result is :missing) == (@history.reading_at(minute) is none)
  claim (result is :too_warm | :too_cold) == @has_breach(minute)

  reading = @history.at(minute) else return :missing
  if reading.air > @load.high { return :too_warm }
  if reading.air < @load.low { :too_cold } else { :in_range }
}

pub fn Track.minutes_with(self, status: Status, span: Span) -> Int {
  claim result == @count(status, span.from, span.to)

  span.count_where(minute => @status(minute) == status)
}

pub fn Track.gaps(self, span: Span) -> List<Span> {
  span.runs_where(minute => @status(minute) is :missing)
}

pub type Verdict = out_of_range | incomplete | in_progress | stayed_cold

// A minute counts once, however many compartments were out of range or had no reading in it.
pub data Totals { verdict: Verdict, out_of_range: Int, missing: Int }

pub fn count(trip: Trip, tracks: [Track], now: Minute) -> Totals {
  spec covered = trip.span(now)
  claim result.out_of_range
    == range_list(covered.from, covered.to)
      .count(minute => any track in tracks { track.has_breach(minute) })
  claim result.missing == range_list(covered.from, covered.to)
    .count(minute => any track in tracks { track.history.reading_at(minute) is none })
  claim (result.verdict is :out_of_range) == (result.out_of_range > 0)
  claim (result.verdict is :incomplete) == (result.out_of_range == 0 and result.missing > 0)
  claim (result.verdict is :stayed_cold)
    == (trip.end is not none and every minute in covered.from..covered.to {
      every track in tracks {
        track.history.reading_at(minute) is not none and not track.has_breach(minute)
      }
    })

  span = trip.span(now)
  out_of_range = count_out(tracks, span)
  missing = count_missing(tracks, span)
  prove (out_of_range == 0) == every minute in span.from..span.to {
    every track in tracks { not track.has_breach(minute) }
  }

  Totals { verdict: verdict_of(out_of_range, missing, trip.end is not none), out_of_range, missing }
}

pub fn count_out(tracks: [Track], span: Span) -> Int {
  span.count_where(minute => tracks.any(track => track.status(minute) is :too_warm | :too_cold))
}

pub fn count_missing(tracks: [Track], span: Span) -> Int {
  span.count_where(minute => tracks.any(track => track.status(minute) is :missing))
}

pub table verdict_of(out_of_range: Int, missing: Int, has_ended: Bool) -> Verdict {
  0 | 0 | true  => :stayed_cold
  0 | 0 | false => :in_progress
  0 | _ | _     => :incomplete
  _ | _ | _     => :out_of_range
}
