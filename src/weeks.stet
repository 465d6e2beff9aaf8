// Chooses the weeks of a trend, and puts them on one scale.
//
// A week is known by its age, which is its index among the samples, so the newest is 0. It has
// joined once it has a place, and all but the first get theirs from `place_by_link`.
part of trends

// Alike recoveries can still differ by most of a band, and that adds up from one week to the next.
// Between any two weeks of a trend, it has to stay under this, both for the outdoor temperature and
// for the lift, which is how far that is above the setpoint.
const max_drift: Drift = 2

// Where a week stands against the first one to join, over the links that lead there.
data Place {
  pace: F64 = 1.0,
  time: F64 = 1.0,
  drift: Drift = 0,       // How much warmer it got outdoors over those links.
  lift_drift: Drift = 0,  // How much the lift grew.
}

// The samples are newest first, and the result is oldest first.
fn comparable_weeks(samples: [Sample]) -> List<Week> {
  proved require are_newest_first(samples)
  claim stay_in_like_weather(result)

  // **Weeks.** One that can be compared with any in the trend is left out only for drift.
  claim every sample in samples {
    is_shown(sample, result) or is_barred(sample, samples, result)
  }

  var places = latest_chain(samples)
  while next_to_join(samples, places) is some((age, place)) { places[age] = place }

  weeks_from(samples, places)
}

// Returns none unless the `known` week has joined, and is linked to this one without too much
// drift.
fn place_by_link(samples: [Sample], places: [Place?], age: Int, known: Int) -> Place? {
  claim if result is some(place) { is_close(place, places) }

  base = try places[known]
  link = try compare(matches(samples[age], samples[known]))
  place = Place {
    pace: base.pace / link.pace_ratio,
    time: base.time / link.time_ratio,
    drift: base.drift + link.warming,
    lift_drift: base.lift_drift + link.added_lift,
  }

  if places.any(it => it is some(other) and place.has_drifted_from(other)) { none } else { place }
}

fn Place.has_drifted_from(self, other: Place) -> Bool {
  (@drift - other.drift).abs() >= max_drift or (@lift_drift - other.lift_drift).abs() >= max_drift
}

fn count_joined(places: [Place?]) -> Int { places.count(place => place is not none) }

// A trend grows from this. Recent weeks whose weather was like no other's are passed over, so that
// a heat wave doesn't hide a trend.
fn latest_chain(samples: [Sample]) -> List<Place?> {
  claim result.size == samples.size and are_close(result)

  var longest: List<Place?> = List.filled(samples.size, none)
  for newest in 0..samples.size {
    chain = chain_from(samples, newest)
    size = count_joined(chain)
    if size >= min_weeks { return chain }
    if size > max(count_joined(longest), 1) { longest = chain }
  }

  longest
}

// Links each week to the nearest earlier one that it can be compared with, so that a trend can be
// followed through a change of season.
fn chain_from(samples: [Sample], newest: Int) -> List<Place?> {
  claim result.size == samples.size and are_close(result)

  var places: List<Place?> = List.filled(samples.size, none), linked = newest
  places[newest] = Place {}
  for age in newest + 1..samples.size {
    places[age] = place_by_link(samples, places, age, linked) else continue
    linked = age
  }

  places
}

// Returns the age and the place of the newest week that can still join.
fn next_to_join(samples: [Sample], places: [Place?]) -> (Int, Place)? {
  require places.size == samples.size
  claim if result is some((_, place)) { is_close(place, places) }
  claim if result is none {
    every age, place in places { place is not none or has_no_way_in(samples, places, age) }
  }

  for age, place in places {
    if place is not none { continue }
    ways = ways_to_join(samples, places, age)

    // The links disagree if one is with a week that was odd in only some of its weather. That
    // mustn't list a unit, so the last two weeks get their quickest pace, and others their slowest.
    is_recent = count_joined(places[..age]) < 2
    chosen = if is_recent { ways.min_by(way => way.pace) } else { ways.max_by(way => way.pace) }
    if chosen is some(way) { return (age, way) }
  }

  none
}

fn ways_to_join(samples: [Sample], places: [Place?], age: Int) -> List<Place> {
  require places.size == samples.size, 0 <= age < samples.size
  claim every way in result { is_close(way, places) }
  claim if result.is_empty() { has_no_way_in(samples, places, age) }

  var ways = List<Place>()
  for known in 0..samples.size {
    if place_by_link(samples, places, age, known) is some(way) { ways.push(way) }
  }

  ways
}

// The weeks that have joined, oldest first, and on the scale of the oldest.
fn weeks_from(samples: [Sample], places: [Place?]) -> List<Week> {
  require places.size == samples.size
  claim every week in result {
    any age, place in places { week.is_at(samples[age], place) }
  }

  claim every age, place in places {
    place is none or any week in result { week.is_at(samples[age], place) }
  }

  oldest = (places.last_where(place => place is not none) else none) else return []
  var weeks = List<Week>()
  for age, joined in reverse places {
    Place { pace, time, drift, lift_drift } = joined else continue
    weeks.push(Week {
      last_day: samples[age].last_day,
      recoveries: samples[age].recovery_count(),
      pace: pace / oldest.pace,
      time: time / oldest.time,
      drift,
      lift_drift,
    })
  }

  weeks
}

// ## What the claims mean

spec fn stay_in_like_weather(weeks: [Week]) -> Bool {
  every a in weeks {
    every b in weeks { a.drift - b.drift < 2 and a.lift_drift - b.lift_drift < 2 }
  }
}

spec fn is_shown(sample: Sample, weeks: [Week]) -> Bool {
  any week in weeks { week.last_day == sample.last_day }
}

// Each link that it has with one of the weeks would put it two degrees from one of them.
spec fn is_barred(sample: Sample, samples: [Sample], weeks: [Week]) -> Bool {
  every other in samples {
    every known in weeks {
      if known.last_day == other.last_day and compare(matches(sample, other)) is some(link) {
        any week in weeks {
          not (-2 < known.drift + link.warming - week.drift < 2)
            or not (-2 < known.lift_drift + link.added_lift - week.lift_drift < 2)
        }
      }
    }
  }
}

spec fn are_newest_first(samples: [Sample]) -> Bool {
  every older in 0..samples.size {
    every newer in 0..older { samples[older].last_day < samples[newer].last_day }
  }
}

spec fn Week.is_at(self, sample: Sample, joined: Place?) -> Bool {
  joined is some(place)
    and @last_day == sample.last_day
    and @drift == place.drift
    and @lift_drift == place.lift_drift
}

// It's under two degrees from each week that has joined.
spec fn is_close(place: Place, places: [Place?]) -> Bool {
  every joined in places {
    if joined is some(other) {
      -2 < place.drift - other.drift < 2 and -2 < place.lift_drift - other.lift_drift < 2
    }
  }
}

spec fn are_close(places: [Place?]) -> Bool {
  every joined in places {
    if joined is some(place) { is_close(place, places) }
  }
}

// `is_barred`, for a trend that's still growing.
spec fn has_no_way_in(samples: [Sample], places: [Place?], age: Int) -> Bool {
  every known, joined in places {
    if joined is some(base) and compare(matches(samples[age], samples[known])) is some(link) {
      any other in places {
        other is some(it)
          and (not (-2 < base.drift + link.warming - it.drift < 2)
            or not (-2 < base.lift_drift + link.added_lift - it.lift_drift < 2))
      }
    }
  }
}
