// Counts a trip's minutes from the stored readings.
part of state

pub fn State.trip_totals(self, trailer: Name, trip: Trip, now: Minute) -> Totals {
  // **Time out of range.** Every minute counts in which any load's stored reading is out of range.
  claim result.out_of_range == @minutes_out(trailer, trip, trip.span(now).to)
  claim result.missing == @minutes_missing(trailer, trip, trip.span(now).to)
  claim (result.verdict is :out_of_range) == (result.out_of_range > 0)
  claim (result.verdict is :incomplete) == (result.out_of_range == 0 and result.missing > 0)

  // **Gaps.** A trip stayed cold exactly when it's over, and every load has a stored reading in
  // range for every one of its minutes.
  claim (result.verdict is :stayed_cold)
    == (trip.end is some(end) and every minute in trip.start..end {
      every load in trip.loads {
        @reading_at(trailer, load.compartment, minute) is some(reading)
          and load.low <= reading.air <= load.high
      }
    })

  tracks = @tracks(trailer, trip.loads, trip.span(now))

  // The tracks and the store agree about each minute, and so about each count.
  spec all = range_list(trip.start, trip.span(now).to)
  proof count_same(
    all,
    minute => any track in tracks { totals.is_out(track, minute) },
    minute => any load in trip.loads {
      @reading_at(trailer, load.compartment, minute) is some(reading)
        and (reading.air < load.low or reading.air > load.high)
    },
  )
  proof count_same(
    all,
    minute => any track in tracks { track.history.reading_at(minute) is none },
    minute => any load in trip.loads { @reading_at(trailer, load.compartment, minute) is none },
  )

  totals.count(trip, tracks, now)
}

pub fn State.tracks(self, trailer: Name, loads: [Load], span: Span) -> List<Track> {
  claim result.size == loads.size
  claim every i, track in result { track.load == loads[i] and @is_stored(trailer, track, span) }

  var tracks = List<Track>()
  for load in loads {
    history = @history(Compartment { trailer, number: load.compartment }, span)
    tracks.push(Track { load, history })
  }

  tracks
}

spec fn State.is_stored(self, trailer: Name, track: Track, span: Span) -> Bool {
  every minute in span.from..span.to {
    track.history.reading_at(minute) == @reading_at(trailer, track.load.compartment, minute)
  }
}

pub spec fn State.status_at(self, trailer: Name, load: Load, minute: Int) -> totals.Status {
  totals.status_of(load, @reading_at(trailer, load.compartment, minute))
}

pub spec fn State.minutes_missing(self, trailer: Name, trip: Trip, until: Int) -> Int {
  range_list(trip.start, until).count(minute => any load in trip.loads {
    @reading_at(trailer, load.compartment, minute) is none
  })
}

pub spec fn State.minutes_out(self, trailer: Name, trip: Trip, until: Int) -> Int {
  range_list(trip.start, until).count(minute => any load in trip.loads {
    @reading_at(trailer, load.compartment, minute) is some(reading)
      and (reading.air < load.low or reading.air > load.high)
  })
}
