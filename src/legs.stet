// Saves the tallies of trips' legs, so that the whole fleet's trips can be checked without reading
// all of their minutes. A leg that isn't saved is counted from the readings, so which ones are
// saved changes no answer.
part of state

data SavedLeg { leg: Leg, tally: Tally }

// Gives the same counts as `tally_from_readings`, but quickly, for `ATTENTION` and `SIGNOFF`.
pub fn State.tally_from_legs(self, trailer: Name, trip: Trip, now: Minute) -> Tally {
  spec end = trip.span(now).to
  claim if @has_fresh_legs() {
    result.out_of_range == minutes_out(@hours, trailer, trip.loads, trip.start, end)
      and result.missing == minutes_missing(@hours, trailer, trip.loads, trip.start, end)
      and result.runs.sum(runs => runs.breaches) == @breaches(trailer, trip, end)
  }

  legs = trip.legs(now)
  var tally = Tally.empty(trip.loads.size)
  spec var reached = trip.start
  for done, leg in legs {
    invariant reached == if done == 0 { trip.start } else { legs[done - 1].span.to }
    invariant trip.start <= reached
    invariant if @has_fresh_legs() {
      is_true(tally, @hours, trailer, trip.loads, trip.start, reached)
    }

    next = @saved_tally(trailer, leg) else @count_leg(trailer, leg)
    joined = tally.then(next)
    prove if @has_fresh_legs() {
      is_true(joined, @hours, trailer, trip.loads, trip.start, leg.span.to)
    } by {
      tallies_add_up(@hours, tally, next, joined, trailer, trip.loads, trip.start, leg.span)
    }

    tally = joined
    spec reached = leg.span.to
  }

  prove if @has_fresh_legs() {
    tally.runs.sum(runs => runs.breaches) == @breaches(trailer, trip, end)
  } by {
    breaches_add_up(@hours, tally.runs, trailer, trip.loads, trip.start, end)
  }

  tally
}

fn State.saved_tally(self, trailer: Name, leg: Leg) -> Tally? {
  claim if @has_fresh_legs() and result is some(tally) { is_fresh(tally, @hours, trailer, leg) }

  row = try @legs.get((trailer, leg.day()))
  row.first_where(saved => saved.leg == leg)?.tally
}

fn State.count_leg(self, trailer: Name, leg: Leg) -> Tally {
  claim is_fresh(result, @hours, trailer, leg)

  @count_span(trailer, leg.loads, leg.span)
}

// Returns each leg of the wanted trips that's over and isn't saved, after its trailer.
pub fn State.unsaved_legs(
  self,
  is_wanted: pure fn(Trip) -> Bool,
  now: Minute,
) -> List<(Name, Leg)> {
  var found = List<(Name, Leg)>()
  for ((trailer, _), trip) in @all_trips() {
    if not is_wanted(trip) { continue }
    for leg in trip.legs(now) {
      is_over = trip.end is not none or leg.span.to < now
      if is_over and @saved_tally(trailer, leg) is none { found.push((trailer, leg)) }
    }
  }

  found
}

pub fn State.save_leg(edit self, trailer: Name, leg: Leg) {
  require leg.span.to <= minutes.whole_day(leg.day()).to

  claim identical(self, State { ..old self, legs: @legs })
  claim if (old self).has_fresh_legs() { @has_fresh_legs() }

  key = (trailer, leg.day())
  row = @legs.get(key) else []
  if row.any(saved => saved.leg == leg) { return }
  @legs.put(key, row + [SavedLeg { leg, tally: @count_leg(trailer, leg) }])
}

// Counts each saved leg again if it has a load in the compartment during `changed`.
fn State.recount_legs(edit self, compartment: Compartment, changed: Span) {
  claim identical(self, State { ..old self, legs: @legs })
  claim if (old self).is_stale_only_in(compartment, changed, changed.from.floor_div(1440)) {
    @has_fresh_legs()
  }

  first = minutes.day_of(changed.from)
  for number in first..changed.to.ceil_div(minutes.day) {
    // The days before this one are up to date again.
    invariant if (old self).is_stale_only_in(compartment, changed, first) {
      @is_stale_only_in(compartment, changed, number)
    }

    @recount_day(compartment, changed, number)
  }
}

fn State.recount_day(edit self, compartment: Compartment, changed: Span, number: Day) {
  claim identical(self, State { ..old self, legs: @legs })
  claim if (old self).is_stale_only_in(compartment, changed, number) {
    @is_stale_only_in(compartment, changed, number + 1)
  }

  key = (compartment.trailer, number)
  row = @legs.get(key) else return
  var recounted = List<SavedLeg>()
  for done, saved in row {
    invariant recounted.size == done
    invariant every i, it in recounted {
      it.leg == row[i].leg
        and if is_touched(it.leg, compartment.number, changed) {
          is_fresh(it.tally, @hours, compartment.trailer, it.leg)
        } else {
          it == row[i]
        }
    }

    is_stale = saved.leg.depends_on(compartment.number, changed)
    tally = if is_stale { @count_leg(compartment.trailer, saved.leg) } else { saved.tally }
    recounted.push(SavedLeg { ..saved, tally })
  }

  if recounted != row { @legs.put(key, recounted) }
}

// ## What the claims mean

// No saved tally is out of date. `State.rules` has the proof that every change keeps this true.
pub spec fn State.has_fresh_legs(self) -> Bool {
  every trailer: Name {
    every number: Day {
      if @legs.row((trailer, number)) is some(row) {
        every saved in row {
          is_on_day(saved.leg, number) and is_fresh(saved.tally, @hours, trailer, saved.leg)
        }
      }
    }
  }
}

// The same, except perhaps for the legs from day `first` on that depend on the changed minutes.
spec fn State.is_stale_only_in(self, compartment: Compartment, changed: Span, first: Int) -> Bool {
  every trailer: Name {
    every number: Day {
      if @legs.row((trailer, number)) is some(row) {
        every saved in row {
          is_on_day(saved.leg, number)
            and (is_fresh(saved.tally, @hours, trailer, saved.leg)
              or (trailer == compartment.trailer
                and number >= first
                and is_touched(saved.leg, compartment.number, changed)))
        }
      }
    }
  }
}

spec fn is_on_day(leg: Leg, number: Day) -> Bool {
  number * 1440 <= leg.span.from and leg.span.to <= (number + 1) * 1440
}

spec fn is_touched(leg: Leg, number: CompartmentNumber, changed: Span) -> Bool {
  max(leg.span.from, changed.from) < min(leg.span.to, changed.to)
    and any load in leg.loads { load.compartment == number }
}

spec fn is_fresh(tally: Tally, hours: Hours, trailer: Name, leg: Leg) -> Bool {
  opaque
  is_true(tally, hours, trailer, leg.loads, leg.span.from, leg.span.to)
}

// ## Lemmas

// That's so of a new store, and of one from before legs were saved.
pub proof fn a_store_without_legs_is_fresh(state: State) {
  require every key: (Name, Day) { state.legs.row(key) is none }
  claim state.has_fresh_legs()
}

proof fn tallies_add_up(
  hours: Hours,
  first: Tally,
  next: Tally,
  joined: Tally,
  trailer: Name,
  loads: [Load],
  from: Int,
  span: Span,
) {
  require from <= span.from, is_true(first, hours, trailer, loads, from, span.from)
  require is_true(next, hours, trailer, loads, span.from, span.to)
  require joined.out_of_range == first.out_of_range + next.out_of_range
  require joined.missing == first.missing + next.missing, joined.runs.size == loads.size
  require every i, runs in joined.runs {
    runs.breaches == first.runs[i].breaches + next.runs[i].breaches
  }

  claim is_true(joined, hours, trailer, loads, from, span.to)
}

proof fn breaches_add_up(
  hours: Hours,
  runs: [tallies.Runs],
  trailer: Name,
  loads: [Load],
  from: Int,
  to: Int,
) {
  require runs.size == loads.size
  require every i, load in loads {
    runs[i].breaches == load_breaches(hours, trailer, load, from, to)
  }

  decreases loads.size
  claim runs.sum(it => it.breaches)
    == loads.sum(load => load_breaches(hours, trailer, load, from, to))

  if loads.size > 0 {
    breaches_add_up(hours, runs[..runs.size - 1], trailer, loads[..loads.size - 1], from, to)
  }
}

spec fn agree_on(earlier: Hours, later: Hours, trailer: Name, leg: Leg) -> Bool {
  every load in leg.loads {
    every minute in leg.span.from..leg.span.to {
      load_reading(later, trailer, load, minute) == load_reading(earlier, trailer, load, minute)
    }
  }
}

// A leg's tally stays true while its own readings stay the same.
proof fn stays_fresh(tally: Tally, earlier: Hours, later: Hours, trailer: Name, leg: Leg) {
  require is_fresh(tally, earlier, trailer, leg), agree_on(earlier, later, trailer, leg)
  claim is_fresh(tally, later, trailer, leg)

  all = range_list(leg.span.from, leg.span.to)
  count_same(
    all,
    minute => any load in leg.loads { has_breach(earlier, trailer, load, minute) },
    minute => any load in leg.loads { has_breach(later, trailer, load, minute) },
  )
  count_same(
    all,
    minute => any load in leg.loads { load_reading(earlier, trailer, load, minute) is none },
    minute => any load in leg.loads { load_reading(later, trailer, load, minute) is none },
  )
  prove every load in leg.loads {
    load_breaches(earlier, trailer, load, leg.span.from, leg.span.to)
      == load_breaches(later, trailer, load, leg.span.from, leg.span.to)
  } by {
    count_same(
      all,
      minute => has_breach(earlier, trailer, load, minute),
      minute => has_breach(later, trailer, load, minute),
    )
  }
}

proof fn an_upload_spoils_only_its_legs(
  earlier: State,
  later: State,
  compartment: Compartment,
  batch: History,
  changed: Span,
) {
  require earlier.has_fresh_legs(), identical(later.legs, earlier.legs)
  require changed.from == batch.start, later.is_filled_from(earlier, compartment, batch, changed.to)
  claim later.is_stale_only_in(compartment, changed, changed.from.floor_div(1440))

  prove every trailer: Name {
    every saved: SavedLeg {
      if is_fresh(saved.tally, earlier.hours, trailer, saved.leg)
          and not (trailer == compartment.trailer
            and is_touched(saved.leg, compartment.number, changed)) {
        is_fresh(saved.tally, later.hours, trailer, saved.leg)
      }
    }
  } by {
    stays_fresh(saved.tally, earlier.hours, later.hours, trailer, saved.leg)
  }
}
