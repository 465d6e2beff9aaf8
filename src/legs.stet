// Saves the tallies of trips' legs, so that the whole fleet's trips can be checked without reading
// all of their minutes. A leg that isn't saved is counted from the readings, so which ones are
// saved changes no answer.
part of state

data SavedLeg { leg: Leg, tally: Tally }

pub fn State.trip_tally(self, trailer: Name, trip: Trip, now: Minute) -> Tally {
  var tally = Tally.empty(trip.loads.size)
  for leg in trip.legs(now) {
    tally = tally.then(@saved_tally(trailer, leg) else @count_leg(trailer, leg))
  }

  tally
}

fn State.saved_tally(self, trailer: Name, leg: Leg) -> Tally? {
  row = try @legs.get((trailer, leg.day()))
  row.first_where(saved => saved.leg == leg)?.tally
}

fn State.count_leg(self, trailer: Name, leg: Leg) -> Tally {
  tallies.count(@tracks(trailer, leg.loads, leg.span), leg.span)
}

// Returns each leg of the wanted trips that's over and isn't saved, after its trailer.
pub fn State.unsaved_legs(
  self,
  is_wanted: pure fn(Trip) -> Bool,
  now: Minute,
) -> List<(Name, Leg)> {
  var found = List<(Name, Leg)>()
  for ((trailer, _), trip) in @all_trips() {
    if not is_wanted(trip) { continue }
    for leg in trip.legs(now) {
      is_over = trip.end is not none or leg.span.to < now
      if is_over and @saved_tally(trailer, leg) is none { found.push((trailer, leg)) }
    }
  }

  found
}

pub fn State.save_leg(edit self, trailer: Name, leg: Leg) {
  key = (trailer, leg.day())
  row = @legs.get(key) else []
  if row.any(saved => saved.leg == leg) { return }
  @legs.put(key, row + [SavedLeg { leg, tally: @count_leg(trailer, leg) }])
}

// Counts each saved leg again if it has a load in the compartment during `changed`.
fn State.recount_legs(edit self, compartment: Compartment, changed: Span) {
  for number in minutes.day_of(changed.from)..changed.to.ceil_div(minutes.day) {
    key = (compartment.trailer, number)
    row = @legs.get(key) else continue
    recounted = row.map(saved => {
      if not saved.leg.depends_on(compartment.number, changed) { return saved }
      SavedLeg { ..saved, tally: @count_leg(compartment.trailer, saved.leg) }
    })

    if recounted != row { @legs.put(key, recounted) }
  }
}
