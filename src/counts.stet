// Counts a trip's minutes from the stored readings.
part of state

// `TRIPS` and `REPORT` use this, so that a trip's minutes and verdict rest on no saved count. Code
// that has to look at many trips, or that holds up other writes, uses `tally_from_legs`.
pub fn State.tally_from_readings(self, trailer: Name, trip: Trip, now: Minute) -> Tally {
  // **Time out of range.** Every minute counts in which any load's stored reading is out of range.
  claim result.out_of_range
    == minutes_out(@hours, trailer, trip.loads, trip.start, trip.span(now).to)
  claim result.missing
    == minutes_missing(@hours, trailer, trip.loads, trip.start, trip.span(now).to)
  claim (result.verdict(trip) is :out_of_range) == (result.out_of_range > 0)
  claim (result.verdict(trip) is :incomplete) == (result.out_of_range == 0 and result.missing > 0)

  // **Gaps.** A trip stayed cold exactly when it's over, and every load has a stored reading in
  // range for every one of its minutes.
  claim (result.verdict(trip) is :stayed_cold)
    == (trip.end is some(end) and every minute in trip.start..end {
      every load in trip.loads {
        load_reading(@hours, trailer, load, minute) is some(reading)
          and load.low <= reading.air <= load.high
      }
    })

  span = trip.span(now)
  proof a_zero_count_means_none(span.from, span.to, minute => any load in trip.loads {
    has_breach(@hours, trailer, load, minute)
  })

  proof a_zero_count_means_none(span.from, span.to, minute => any load in trip.loads {
    load_reading(@hours, trailer, load, minute) is none
  })

  @count_span(trailer, trip.loads, span)
}

// Every tally of stored readings is counted here, including those that are saved.
fn State.count_span(self, trailer: Name, loads: [Load], span: Span) -> Tally {
  claim is_true(result, @hours, trailer, loads, span.from, span.to)

  tracks = @tracks(trailer, loads, span)

  // The tracks and the store agree about each minute, and so about each count.
  spec all = range_list(span.from, span.to)
  proof count_same(
    all,
    minute => any track in tracks { track.has_breach(minute) },
    minute => any load in loads { has_breach(@hours, trailer, load, minute) },
  )
  proof count_same(
    all,
    minute => any track in tracks { track.history.reading_at(minute) is none },
    minute => any load in loads { load_reading(@hours, trailer, load, minute) is none },
  )
  prove every i, load in loads {
    all.count(minute => tracks[i].has_breach(minute))
      == load_breaches(@hours, trailer, load, span.from, span.to)
  } by {
    count_same(
      all,
      minute => tracks[i].has_breach(minute),
      minute => has_breach(@hours, trailer, load, minute),
    )
  }

  tallies.count(tracks, span)
}

pub fn State.tracks(self, trailer: Name, loads: [Load], span: Span) -> List<Track> {
  claim result.size == loads.size
  claim every i, track in result { track.load == loads[i] and @is_stored(trailer, track, span) }

  var tracks = List<Track>()
  for load in loads {
    history = @history(Compartment { trailer, number: load.compartment }, span)
    tracks.push(Track { load, history })
  }

  tracks
}

// ## What the claims mean

spec fn load_reading(hours: Hours, trailer: Name, load: Load, minute: Int) -> Reading? {
  stored_at(hours, Compartment { trailer, number: load.compartment }, minute)
}

spec fn State.is_stored(self, trailer: Name, track: Track, span: Span) -> Bool {
  every minute in span.from..span.to {
    track.history.reading_at(minute) == load_reading(@hours, trailer, track.load, minute)
  }
}

pub spec fn State.status_at(self, trailer: Name, load: Load, minute: Int) -> Status {
  status_of(load, load_reading(@hours, trailer, load, minute))
}

spec fn has_breach(hours: Hours, trailer: Name, load: Load, minute: Int) -> Bool {
  is_breach(load, load_reading(hours, trailer, load, minute))
}

pub spec fn minutes_out(hours: Hours, trailer: Name, loads: [Load], from: Int, to: Int) -> Int {
  range_list(from, to)
    .count(minute => any load in loads { has_breach(hours, trailer, load, minute) })
}

pub spec fn minutes_missing(hours: Hours, trailer: Name, loads: [Load], from: Int, to: Int) -> Int {
  range_list(from, to)
    .count(minute => any load in loads { load_reading(hours, trailer, load, minute) is none })
}

spec fn load_breaches(hours: Hours, trailer: Name, load: Load, from: Int, to: Int) -> Int {
  range_list(from, to).count(minute => has_breach(hours, trailer, load, minute))
}

pub spec fn State.breaches(self, trailer: Name, trip: Trip, until: Int) -> Int {
  trip.loads.sum(load => load_breaches(@hours, trailer, load, trip.start, until))
}

// The tally's counts are those of the stored readings. This says nothing of the lengths of runs.
spec fn is_true(
  tally: Tally,
  hours: Hours,
  trailer: Name,
  loads: [Load],
  from: Int,
  to: Int,
) -> Bool {
  tally.out_of_range == minutes_out(hours, trailer, loads, from, to)
    and tally.missing == minutes_missing(hours, trailer, loads, from, to)
    and tally.runs.size == loads.size
    and every i, load in loads {
      tally.runs[i].breaches == load_breaches(hours, trailer, load, from, to)
    }
}

// ## Lemmas

proof fn a_zero_count_means_none(from: Int, to: Int, passes: fn(Int) -> Bool) {
  require from <= to
  decreases to - from
  claim (range_list(from, to).count(minute => passes(minute)) == 0)
    == every minute in from..to { not passes(minute) }

  if from < to { a_zero_count_means_none(from, to - 1, passes) }
}
