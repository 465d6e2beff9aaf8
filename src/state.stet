// The stored data, and the rules that every change to it has to follow.
part days, legs, signoffs, uploads

import server/saved_state
import server/store
import ./episodes
import ./minutes { Day, Minute, Span }
import ./readings { Compartment, CompartmentNumber, History, Name, Reading }
import ./recoveries { DaySummary }
import ./rejection { Rejection }
import ./tallies { Tally }
import ./totals { Totals, Track }
import ./trips { Amendment, Leg, Load, Signoff, Trip }

// How many minutes a client's clock may be ahead of ours. Beyond that, a reading would fill a
// minute that hasn't happened, and keep the real one out.
const max_clock_lead = 5

// Readings are stored an hour to a row, under the hour's number since 1970.
data Hour { readings: [Reading?; 60] = [none; 60] }

pub type State {
  hours: store.Table<(Name, CompartmentNumber, Int), Hour, store.OnDisk> = store.Table(),
  // These are worked out from `hours` at each upload, so that the whole fleet's trends can be
  // listed without reading weeks of minutes. A day that has nothing to say may have no row.
  days: store.Table<(Name, CompartmentNumber, Day), DaySummary, store.OnDisk> = store.Table(),
  trips: store.Table<(Name, Name), Trip, store.OnDisk> = store.Table(),  // by trailer and name
  // Each trip's sign-offs, oldest first.
  signoffs: store.Table<(Name, Name), List<Signoff>, store.OnDisk> = store.Table(),
  // The minute of each breach that a trip's latest sign-off counted. There may be no row if that
  // sign-off is older than this table.
  signed_minutes: store.Table<(Name, Name), List<Minute>, store.OnDisk> = store.Table(),
  // These are worked out from `hours` too, and each upload keeps them up to date.
  legs: store.Table<(Name, Day), List<SavedLeg>, store.OnDisk> = store.Table(),
}

pub State is store.Tables

pub const database = saved_state.Database<State>.new()

pub fn State.new() -> State { State {} }

pub State is saved_state.Stored {
  // This runs after every change, and nothing is saved if a rule is broken.
  fn rules(before: State, after: State, edit tx: saved_state.Tx) {
    readings_are_kept = after.hours.all_changes(before.hours, (_, old_hour, new_hour) => {
      earlier = old_hour else return true
      later = new_hour else return false
      every slot in 0..60 {
        earlier.readings[slot] is none or later.readings[slot] == earlier.readings[slot]
      }
    })

    kept_readings_are_kept =
      tx.keeps_rule("a reading is never changed or removed", readings_are_kept)
    proved require kept_readings_are_kept

    var written = Set<(Name, CompartmentNumber)>()
    _ = after.hours.all_changes(before.hours, ((trailer, number, _), _, _) => {
      written.add((trailer, number))
      true
    })

    tx.guard_rule("a write adds readings to only one compartment", written.size <= 1)

    trips_are_kept = after.trips.all_changes(before.trips, (_, old_trip, new_trip) => {
      earlier = old_trip else return true
      later = new_trip else return false
      later.start == earlier.start and later.loads == earlier.loads
    })

    kept_trips_are_kept =
      tx.keeps_rule("a trip's start and ranges are never rewritten", trips_are_kept)
    proved require kept_trips_are_kept

    ends_are_kept = after.trips.all_changes(before.trips, (_, old_trip, new_trip) => {
      earlier = old_trip else return true
      later = new_trip else return false
      if earlier.end is none or later.end == earlier.end {
        return later.amendments == earlier.amendments
      }

      added = later.amendments.last() else return false
      added.was == earlier.end and later.amendments == earlier.amendments + [added]
    })

    kept_ends_are_kept = tx.keeps_rule("every end that a trip has had is on record", ends_are_kept)
    proved require kept_ends_are_kept

    signoffs_are_kept = after.signoffs.all_changes(before.signoffs, (_, old_list, new_list) => {
      earlier = old_list else return true
      later = new_list else return false
      earlier.size <= later.size and every i, signoff in earlier { later[i] == signoff }
    })

    kept_signoffs_are_kept =
      tx.keeps_rule("a sign-off is never changed or removed", signoffs_are_kept)
    proved require kept_signoffs_are_kept

    if not tx.skips_proof {
      proved require if before.has_fresh_legs() { after.has_fresh_legs() }
    }
  }
}

fn check_not_future(minute: Minute, now: Minute) {
  if minute > now + max_clock_lead { fail Rejection.future }
}

// ## Readings

// What the store holds for one minute. The claims in this module are written in these terms.
spec fn State.reading_at(self, trailer: Name, number: CompartmentNumber, minute: Int) -> Reading? {
  stored_at(@hours, trailer, number, minute)
}

type Hours = store.Table<(Name, CompartmentNumber, Int), Hour, store.OnDisk>

spec fn stored_at(hours: Hours, trailer: Name, number: CompartmentNumber, minute: Int) -> Reading? {
  if not (Int.min_value() <= minute <= Int.max_value()) { return none }
  hour = try hours.row((trailer, number, minute.floor_div(60)))
  hour.readings[minute.floor_mod(60)]
}

pub spec fn State.reading_in(self, compartment: Compartment, minute: Int) -> Reading? {
  @reading_at(compartment.trailer, compartment.number, minute)
}

pub fn State.history(self, compartment: Compartment, span: Span) -> History {
  claim result.start == span.from and result.readings.size == span.to - span.from
  claim every minute in span.from..span.to {
    result.readings[minute - span.from]
      == @reading_at(compartment.trailer, compartment.number, minute)
  }

  var found = List<Reading?>()
  for number in span.from.floor_div(minutes.hour)..span.to.ceil_div(minutes.hour) {
    invariant found.size == min(max(number * 60, span.from), span.to) - span.from
    invariant every minute in span.from..span.from + found.size {
      found[minute - span.from] == @reading_at(compartment.trailer, compartment.number, minute)
    }

    start = number * minutes.hour
    hour = @hours.get((compartment.trailer, compartment.number, number)) else Hour {}
    found.extend(hour.readings[max(span.from - start, 0)..min(span.to - start, minutes.hour)])
  }

  History { start: span.from, readings: found }
}

// Returns a history that holds the whole of each episode that overlaps the span, with at least an
// hour before it. An episode is followed for no more than `max_period` beyond either end.
pub fn State.history_around(self, compartment: Compartment, span: Span) -> History {
  spec end = result.start + result.readings.size
  claim result.start + 60 < span.from and span.to < end
  claim every minute in result.start..end {
    result.reading_at(minute) == @reading_in(compartment, minute)
  }

  // On each side, it reaches a minute that isn't warm, unless there's none for 90 days.
  claim @is_warm_throughout(compartment, span.from - 90 * 1440, span.from)
    or not @is_warm_throughout(compartment, result.start + 60, span.from)
  claim @is_warm_throughout(compartment, span.to, span.to + 90 * 1440)
    or not @is_warm_throughout(compartment, span.to, end)

  var before = 0, after = 0
  while before < minutes.max_period
      and @is_warm_for_an_hour(compartment, span.from - before - minutes.hour) {
    before += minutes.hour
  }

  while after < minutes.max_period and @is_warm_for_an_hour(compartment, span.to + after) {
    after += minutes.hour
  }

  from = span.from - before - 2 * minutes.hour
  @history(compartment, Span { from, to: span.to + after + minutes.hour })
}

pub spec fn State.is_warm_throughout(self, compartment: Compartment, from: Int, to: Int) -> Bool {
  every minute in from..to { episodes.is_above(@reading_in(compartment, minute), 1) }
}

fn State.is_warm_for_an_hour(self, compartment: Compartment, from: Minute) -> Bool {
  claim result == @is_warm_throughout(compartment, from, from + 60)

  @history(compartment, Span { from, to: from + minutes.hour }).readings.all(episodes.is_warm)
}

// ## Trips

pub spec fn State.trip_at(self, trailer: Name, name: Name) -> Trip? { @trips.row((trailer, name)) }

pub fn State.trip(self, trailer: Name, name: Name) -> Trip {
  claim succeeds == (@trips.row((trailer, name)) is not none)
  claim if succeeds { @trips.row((trailer, name)) == result }

  @trips.get((trailer, name)) else fail Rejection.missing
}

// Lists a trailer's trips in the order of their names.
pub fn State.trips_of(self, trailer: Name, after: Name?, limit: Int) -> List<(Name, Trip)> {
  var rows = @trips.all().under(trailer)
  if after is some(name) { rows = rows.after((trailer, name)) }
  rows.limit(limit).map(row => (row.key().1, row.value()))
}

// Lists the whole fleet's trips, each after its trailer and its name.
pub fn State.all_trips(self) -> List<((Name, Name), Trip)> {
  claim every row in result { @trip_at(row.0.0, row.0.1) == row.1 }
  claim every trailer: Name {
    every name: Name {
      if @trip_at(trailer, name) is some(trip) {
        any row in result { row == ((trailer, name), trip) }
      }
    }
  }

  @trips.all().to_list()
}

pub fn State.trip_totals(self, trailer: Name, trip: Trip, now: Minute) -> Totals {
  // **Time out of range.** Every minute counts in which any load's stored reading is out of range.
  claim result.out_of_range == @minutes_out(trailer, trip, trip.span(now).to)
  claim result.missing == @minutes_missing(trailer, trip, trip.span(now).to)
  claim (result.verdict is :out_of_range) == (result.out_of_range > 0)
  claim (result.verdict is :incomplete) == (result.out_of_range == 0 and result.missing > 0)

  // **Gaps.** A trip stayed cold exactly when it's over, and every load has a stored reading in
  // range for every one of its minutes.
  claim (result.verdict is :stayed_cold)
    == (trip.end is some(end) and every minute in trip.start..end {
      every load in trip.loads {
        @reading_at(trailer, load.compartment, minute) is some(reading)
          and load.low <= reading.air <= load.high
      }
    })

  tracks = @tracks(trailer, trip.loads, trip.span(now))

  // The tracks and the store agree about each minute, and so about each count.
  spec all = range_list(trip.start, trip.span(now).to)
  proof count_same(
    all,
    minute => any track in tracks { totals.is_out(track, minute) },
    minute => any load in trip.loads {
      @reading_at(trailer, load.compartment, minute) is some(reading)
        and (reading.air < load.low or reading.air > load.high)
    },
  )
  proof count_same(
    all,
    minute => any track in tracks { track.history.reading_at(minute) is none },
    minute => any load in trip.loads { @reading_at(trailer, load.compartment, minute) is none },
  )

  totals.count(trip, tracks, now)
}

pub fn State.tracks(self, trailer: Name, loads: [Load], span: Span) -> List<Track> {
  claim result.size == loads.size
  claim every i, track in result { track.load == loads[i] and @is_stored(trailer, track, span) }

  var tracks = List<Track>()
  for load in loads {
    history = @history(Compartment { trailer, number: load.compartment }, span)
    tracks.push(Track { load, history })
  }

  tracks
}

spec fn State.is_stored(self, trailer: Name, track: Track, span: Span) -> Bool {
  every minute in span.from..span.to {
    track.history.reading_at(minute) == @reading_at(trailer, track.load.compartment, minute)
  }
}

pub spec fn State.status_at(self, trailer: Name, load: Load, minute: Int) -> totals.Status {
  totals.status_of(load, @reading_at(trailer, load.compartment, minute))
}

pub spec fn State.minutes_missing(self, trailer: Name, trip: Trip, until: Int) -> Int {
  range_list(trip.start, until).count(minute => any load in trip.loads {
    @reading_at(trailer, load.compartment, minute) is none
  })
}

pub spec fn State.minutes_out(self, trailer: Name, trip: Trip, until: Int) -> Int {
  range_list(trip.start, until).count(minute => any load in trip.loads {
    @reading_at(trailer, load.compartment, minute) is some(reading)
      and (reading.air < load.low or reading.air > load.high)
  })
}

// Beginning the same trip again changes nothing, so that a request can be retried.
pub fn State.begin_trip(edit self, trailer: Name, name: Name, trip: Trip, now: Minute) {
  claim identical(self, State { ..old self, trips: @trips })
  claim if succeeds {
    @trips.row((trailer, name)) is some(saved)
      and saved.start == trip.start
      and saved.loads == trip.loads
  }

  check_not_future(trip.start, now)
  if @trips.get((trailer, name)) is some(stored) {
    if stored.start != trip.start or stored.loads != trip.loads { fail Rejection.exists }
  } else {
    @trips.insert((trailer, name), trip)
  }
}

pub fn State.end_trip(edit self, trailer: Name, name: Name, end: Minute, now: Minute) {
  claim identical(self, State { ..old self, trips: @trips, legs: @legs })
  claim if (old self).has_fresh_legs() { @has_fresh_legs() }
  claim if succeeds {
    @trips.row((trailer, name)) is some(saved) and saved.end == end
  }

  check_not_future(end, now)
  var trip = @trip(trailer, name)
  trip.finish(end)
  @save_ended_trip(trailer, name, trip, now)
}

pub fn State.amend_trip(
  edit self,
  trailer: Name,
  name: Name,
  end: Minute,
  member: Str,
  now: Minute,
) {
  // **Refusals,** in their order.
  spec found = (old self).trip_at(trailer, name)
  claim match found {
    _ if end > now + 5 => fails :future
    none => fails :missing
    some(earlier) if earlier.end is none => fails :open
    some(earlier) if earlier.start < end <= earlier.start + 90 * 1440 => succeeds
    some(_) => fails :bad(part) and part == "period"
  }

  // **Ends.** The trip has the new end, and any that it replaced is added after the others.
  claim if succeeds and found is some(earlier) and earlier.end is some(was) {
    @trip_at(trailer, name) is some(later)
      and later.start == earlier.start
      and later.loads == earlier.loads
      and later.end == end
      and later.amendments
        == if end == was {
          earlier.amendments
        } else {
          earlier.amendments + [Amendment { member, at: now, was }]
        }
  }

  // No reading, sign-off or other trip changes.
  claim identical(self, State {
    ..old self,
    trips: @trips,
    legs: @legs,
    signed_minutes: @signed_minutes,
  })

  claim @trips.differs_only_at(old @trips, (trailer, name))
  claim if (old self).has_fresh_legs() { @has_fresh_legs() }

  // Nor do the minutes that were signed for, unless they're those of an older sign-off.
  claim identical(@signed_minutes, old @signed_minutes)
    or (found is some(earlier)
      and earlier.amendments.is_empty()
      and @has_recovered(old self, trailer, name, earlier, now))

  check_not_future(end, now)
  stored = @trip(trailer, name)
  var trip = copy stored
  trip.amend(end, member, now)
  if trip == stored { return }
  if stored.amendments.is_empty() { @recover_signed_minutes(trailer, name, stored, now) }
  @save_ended_trip(trailer, name, trip, now)
}

// The legs that it had with another end stay saved, since other trips may share them.
fn State.save_ended_trip(edit self, trailer: Name, name: Name, trip: Trip, now: Minute) {
  @trips.put((trailer, name), trip)
  for leg in trip.legs(now) { @save_leg(trailer, leg) }
}
