// Looks trips up, and begins, ends and amends them.
part of state

pub spec fn State.trip_at(self, trailer: Name, name: Name) -> Trip? { @trips.row((trailer, name)) }

pub fn State.trip(self, trailer: Name, name: Name) -> Trip {
  claim succeeds == (@trips.row((trailer, name)) is not none)
  claim if succeeds { @trips.row((trailer, name)) == result }

  @trips.get((trailer, name)) else fail Rejection.missing
}

// Lists a trailer's trips in the order of their names.
pub fn State.trips_of(self, trailer: Name, after: Name?, limit: Int) -> List<(Name, Trip)> {
  var rows = @trips.all().under(trailer)
  if after is some(name) { rows = rows.after((trailer, name)) }
  rows.limit(limit).map(row => (row.key().1, row.value()))
}

// Lists the whole fleet's trips, each after its trailer and its name.
pub fn State.all_trips(self) -> List<((Name, Name), Trip)> {
  claim every row in result { @trip_at(row.0.0, row.0.1) == row.1 }
  claim every trailer: Name {
    every name: Name {
      if @trip_at(trailer, name) is some(trip) {
        any row in result { row == ((trailer, name), trip) }
      }
    }
  }

  @trips.all().to_list()
}

// Beginning the same trip again changes nothing, so that a request can be retried.
pub fn State.begin_trip(edit self, trailer: Name, name: Name, trip: Trip, now: Minute) {
  claim identical(self, State { ..old self, trips: @trips })
  claim if succeeds {
    @trips.row((trailer, name)) is some(saved)
      and saved.start == trip.start
      and saved.loads == trip.loads
  }

  check_not_future(trip.start, now)
  if @trips.get((trailer, name)) is some(stored) {
    if stored.start != trip.start or stored.loads != trip.loads { fail Rejection.exists }
  } else {
    @trips.insert((trailer, name), trip)
  }
}

pub fn State.end_trip(edit self, trailer: Name, name: Name, end: Minute, now: Minute) {
  claim identical(self, State { ..old self, trips: @trips, legs: @legs })
  claim if (old self).has_fresh_legs() { @has_fresh_legs() }
  claim if succeeds {
    @trips.row((trailer, name)) is some(saved) and saved.end == end
  }

  check_not_future(end, now)
  var trip = @trip(trailer, name)
  trip.finish(end)
  @save_ended_trip(trailer, name, trip, now)
}

pub fn State.amend_trip(
  edit self,
  trailer: Name,
  name: Name,
  end: Minute,
  member: Str,
  now: Minute,
) {
  // **Refusals,** in their order.
  spec found = (old self).trip_at(trailer, name)
  claim match found {
    _ if end > now + 5 => fails :future
    none => fails :missing
    some(earlier) if earlier.end is none => fails :open
    some(earlier) if earlier.start < end <= earlier.start + 90 * 1440 => succeeds
    some(_) => fails :bad(part) and part == "period"
  }

  // **Ends.** The trip has the new end, and any that it replaced is added after the others.
  claim if succeeds and found is some(earlier) and earlier.end is some(was) {
    @trip_at(trailer, name) is some(later)
      and later.start == earlier.start
      and later.loads == earlier.loads
      and later.end == end
      and later.amendments
        == if end == was {
          earlier.amendments
        } else {
          earlier.amendments + [Amendment { member, at: now, was }]
        }
  }

  // No reading, sign-off or other trip changes.
  claim identical(self, State {
    ..old self,
    trips: @trips,
    legs: @legs,
    signed_minutes: @signed_minutes,
  })

  claim @trips.differs_only_at(old @trips, (trailer, name))
  claim if (old self).has_fresh_legs() { @has_fresh_legs() }

  // Nor do the minutes that were signed for, unless they're those of an older sign-off.
  claim identical(@signed_minutes, old @signed_minutes)
    or (found is some(earlier) and @has_recovered(old self, trailer, name, earlier, now))

  check_not_future(end, now)
  stored = @trip(trailer, name)
  var trip = copy stored
  trip.amend(end, member, now)
  if trip == stored { return }

  // A sign-off from before `AMEND` didn't save which breaches it counted, and they can only be
  // worked out while the trip still has its first end. Without them, this amendment would reopen
  // the trip.
  @recover_signed_minutes(trailer, name, stored, now)
  @save_ended_trip(trailer, name, trip, now)
}

// The legs that it had with another end stay saved, since other trips may share them.
fn State.save_ended_trip(edit self, trailer: Name, name: Name, trip: Trip, now: Minute) {
  @trips.put((trailer, name), trip)
  for leg in trip.legs(now) { @save_leg(trailer, leg) }
}
