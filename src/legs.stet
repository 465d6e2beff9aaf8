// Saves the tallies of trips' legs, so that the whole fleet's trips can be checked without reading
// all of their minutes. A leg that isn't saved is counted from the readings, so which ones are
// saved changes no answer.
part of state

data SavedLeg { leg: Leg, tally: Tally }

pub spec fn State.is_out(self, trailer: Name, load: Load, minute: Int) -> Bool {
  @reading_at(trailer, load.compartment, minute) is some(reading)
    and (reading.air < load.low or reading.air > load.high)
}

spec fn State.load_breaches(self, trailer: Name, load: Load, from: Int, to: Int) -> Int {
  range_list(from, to).count(minute => @is_out(trailer, load, minute))
}

pub spec fn State.breaches(self, trailer: Name, trip: Trip, until: Int) -> Int {
  trip.loads.sum(load => @load_breaches(trailer, load, trip.start, until))
}

// The tally's counts are those of the stored readings. This says nothing of the lengths of runs.
spec fn State.is_true(
  self,
  tally: Tally,
  trailer: Name,
  loads: [Load],
  from: Int,
  to: Int,
) -> Bool {
  all = range_list(from, to)
  tally.out_of_range == all.count(minute => any load in loads { @is_out(trailer, load, minute) })
    and tally.missing == all.count(minute => any load in loads {
      @reading_at(trailer, load.compartment, minute) is none
    })
    and tally.runs.size == loads.size
    and every i, load in loads {
      tally.runs[i].breaches == @load_breaches(trailer, load, from, to)
    }
}

spec fn State.is_fresh_leg(self, trailer: Name, number: Day, saved: SavedLeg) -> Bool {
  span = saved.leg.span
  number * 1440 <= span.from
    and span.to <= (number + 1) * 1440
    and @is_true(saved.tally, trailer, saved.leg.loads, span.from, span.to)
}

// No saved tally is out of date. `State.rules` has the proof that every change keeps this true.
pub spec fn State.has_fresh_legs(self) -> Bool {
  every trailer: Name {
    every number: Day {
      if @legs.row((trailer, number)) is some(row) {
        every saved in row { @is_fresh_leg(trailer, number, saved) }
      }
    }
  }
}

pub fn State.trip_tally(self, trailer: Name, trip: Trip, now: Minute) -> Tally {
  spec end = trip.span(now).to
  claim if @has_fresh_legs() {
    result.out_of_range == @minutes_out(trailer, trip, end)
      and result.missing == @minutes_missing(trailer, trip, end)
      and result.runs.sum(runs => runs.breaches) == @breaches(trailer, trip, end)
  }

  legs = trip.legs(now)
  var tally = Tally.empty(trip.loads.size)
  spec var reached = trip.start
  for done, leg in legs {
    invariant reached == if done == 0 { trip.start } else { legs[done - 1].span.to }
    invariant trip.start <= reached
    invariant if @has_fresh_legs() { @is_true(tally, trailer, trip.loads, trip.start, reached) }

    next = @saved_tally(trailer, leg) else @count_leg(trailer, leg)
    joined = tally.then(next)
    prove if @has_fresh_legs() {
      @is_true(joined, trailer, trip.loads, trip.start, leg.span.to)
    } by {
      tallies_add_up(
        self, tally, next, joined, trailer, trip.loads, trip.start, reached, leg.span.to,
      )
    }

    tally = joined
    spec reached = leg.span.to
  }

  prove if @has_fresh_legs() {
    tally.runs.sum(runs => runs.breaches) == @breaches(trailer, trip, end)
  } by {
    breaches_add_up(self, tally.runs, trailer, trip.loads, trip.start, end)
  }

  tally
}

fn State.saved_tally(self, trailer: Name, leg: Leg) -> Tally? {
  claim if @has_fresh_legs() and result is some(tally) {
    @is_true(tally, trailer, leg.loads, leg.span.from, leg.span.to)
  }

  row = try @legs.get((trailer, leg.day()))
  row.first_where(saved => saved.leg == leg)?.tally
}

fn State.count_leg(self, trailer: Name, leg: Leg) -> Tally {
  claim @is_true(result, trailer, leg.loads, leg.span.from, leg.span.to)

  tracks = @tracks(trailer, leg.loads, leg.span)

  // The tracks and the store agree about each minute, and so about each count.
  spec all = range_list(leg.span.from, leg.span.to)
  proof count_same(
    all,
    minute => any track in tracks { totals.is_out(track, minute) },
    minute => any load in leg.loads { @is_out(trailer, load, minute) },
  )
  proof count_same(
    all,
    minute => any track in tracks { track.history.reading_at(minute) is none },
    minute => any load in leg.loads { @reading_at(trailer, load.compartment, minute) is none },
  )
  prove every i, load in leg.loads {
    all.count(minute => totals.is_out(tracks[i], minute))
      == @load_breaches(trailer, load, leg.span.from, leg.span.to)
  } by {
    count_same(
      all,
      minute => totals.is_out(tracks[i], minute),
      minute => @is_out(trailer, load, minute),
    )
  }

  tallies.count(tracks, leg.span)
}

// Returns each leg of the wanted trips that's over and isn't saved, after its trailer.
pub fn State.unsaved_legs(
  self,
  is_wanted: pure fn(Trip) -> Bool,
  now: Minute,
) -> List<(Name, Leg)> {
  var found = List<(Name, Leg)>()
  for ((trailer, _), trip) in @all_trips() {
    if not is_wanted(trip) { continue }
    for leg in trip.legs(now) {
      is_over = trip.end is not none or leg.span.to < now
      if is_over and @saved_tally(trailer, leg) is none { found.push((trailer, leg)) }
    }
  }

  found
}

pub fn State.save_leg(edit self, trailer: Name, leg: Leg) {
  key = (trailer, leg.day())
  row = @legs.get(key) else []
  if row.any(saved => saved.leg == leg) { return }
  @legs.put(key, row + [SavedLeg { leg, tally: @count_leg(trailer, leg) }])
}

// Counts each saved leg again if it has a load in the compartment during `changed`.
fn State.recount_legs(edit self, compartment: Compartment, changed: Span) {
  for number in minutes.day_of(changed.from)..changed.to.ceil_div(minutes.day) {
    key = (compartment.trailer, number)
    row = @legs.get(key) else continue
    recounted = row.map(saved => {
      if not saved.leg.depends_on(compartment.number, changed) { return saved }
      SavedLeg { ..saved, tally: @count_leg(compartment.trailer, saved.leg) }
    })

    if recounted != row { @legs.put(key, recounted) }
  }
}

// ## Lemmas

proof fn tallies_add_up(
  state: State,
  first: Tally,
  next: Tally,
  joined: Tally,
  trailer: Name,
  loads: [Load],
  from: Int,
  middle: Int,
  to: Int,
) {
  require from <= middle <= to
  require state.is_true(first, trailer, loads, from, middle),
    state.is_true(next, trailer, loads, middle, to)
  require joined.out_of_range == first.out_of_range + next.out_of_range,
    joined.missing == first.missing + next.missing
  require joined.runs.size == loads.size
  require every i, runs in joined.runs {
    runs.breaches == first.runs[i].breaches + next.runs[i].breaches
  }

  claim state.is_true(joined, trailer, loads, from, to)
}

proof fn breaches_add_up(
  state: State,
  runs: [tallies.Runs],
  trailer: Name,
  loads: [Load],
  from: Int,
  to: Int,
) {
  require runs.size == loads.size
  require every i, load in loads {
    runs[i].breaches == state.load_breaches(trailer, load, from, to)
  }

  decreases loads.size
  claim runs.sum(it => it.breaches)
    == loads.sum(load => state.load_breaches(trailer, load, from, to))

  if loads.size > 0 {
    breaches_add_up(state, runs[..runs.size - 1], trailer, loads[..loads.size - 1], from, to)
  }
}
