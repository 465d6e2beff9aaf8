// Chooses the weeks of a trend, and puts them on one scale.
part of trends

// Alike recoveries can still differ by most of a band, and that adds up from one week to the next.
// Between any two weeks of a trend, it has to stay under this, both for the outdoor temperature and
// for the lift, which is how far that is above the setpoint.
const max_drift: Drift = 2

spec fn stay_in_like_weather(weeks: [Week]) -> Bool {
  every a in weeks {
    every b in weeks { a.drift - b.drift < 2 and a.lift_drift - b.lift_drift < 2 }
  }
}

// The samples are newest first, and the result is oldest first.
fn comparable_weeks(samples: [Sample]) -> List<Week> {
  claim stay_in_like_weather(result)

  // **Weeks.** One that can be compared with any in the trend is left out only for drift.
  claim every sample in samples {
    is_shown(sample, result) or is_barred(sample, samples, result)
  }

  var weeks = latest_chain(samples)
  while next_week(samples, weeks) is some(week) { weeks.push(week) }

  from_oldest(weeks)
}

// Puts the weeks in order, and on the scale of the first.
fn from_oldest(weeks: [Week]) -> List<Week> {
  claim are_among(result, weeks) and are_among(weeks, result)

  sorted = weeks.sorted_by(week => week.last_day)
  first = sorted.first() else return []
  sorted.map(it => Week { ..it, pace: it.pace / first.pace, time: it.time / first.time })
}

spec fn are_among(weeks: [Week], others: [Week]) -> Bool {
  every a in weeks {
    any b in others {
      a.last_day == b.last_day and a.drift == b.drift and a.lift_drift == b.lift_drift
    }
  }
}

spec fn is_in_like_weather(week: Week, others: [Week]) -> Bool {
  every other in others {
    -2 < week.drift - other.drift < 2 and -2 < week.lift_drift - other.lift_drift < 2
  }
}

spec fn is_shown(sample: Sample, weeks: [Week]) -> Bool {
  any week in weeks { week.last_day == sample.last_day }
}

// Each link that it has with one of the weeks would put it two degrees from one of them.
spec fn is_barred(sample: Sample, samples: [Sample], weeks: [Week]) -> Bool {
  every other in samples {
    every known in weeks {
      if known.last_day == other.last_day and compare(matches(sample, other)) is some(link) {
        any week in weeks {
          not (-2 < known.drift + link.warming - week.drift < 2)
            or not (-2 < known.lift_drift + link.added_lift - week.lift_drift < 2)
        }
      }
    }
  }
}

// A trend grows from this. Recent weeks whose weather was like no other's are passed over, so that
// a heat wave doesn't hide a trend.
fn latest_chain(samples: [Sample]) -> List<Week> {
  claim stay_in_like_weather(result)

  var longest = List<Week>()
  for newest in 0..samples.size {
    chain = chain_from(samples[newest..])
    if chain.size >= min_weeks { return chain }
    if chain.size > max(longest.size, 1) { longest = chain }
  }

  longest
}

// Links each week to the nearest earlier one that it can be compared with, so that a trend can be
// followed through a change of season.
fn chain_from(samples: [Sample]) -> List<Week> {
  claim stay_in_like_weather(result)

  var weeks: List<Week> = [samples[0].week()], linked = 0
  for age in 1..samples.size {
    link = compare(matches(samples[age], samples[linked])) else continue
    week = samples[age].linked_to(weeks[weeks.size - 1], link)
    if week.has_drifted_from(weeks) { continue }
    weeks.push(week)
    linked = age
  }

  weeks
}

// The newest week that can still join these.
fn next_week(samples: [Sample], weeks: [Week]) -> Week? {
  claim if result is some(week) { is_in_like_weather(week, weeks) }
  claim if result is none {
    every sample in samples { is_shown(sample, weeks) or is_barred(sample, samples, weeks) }
  }

  for sample in samples {
    if weeks.any(week => week.last_day == sample.last_day) { continue }
    ways = sample.ways_to_join(samples, weeks)
    if ways.is_empty() { continue }

    // The links disagree if one is with a week that was odd in only some of its weather. That
    // mustn't list a unit, so the last two weeks get their quickest pace, and others their slowest.
    is_recent = weeks.count(week => week.last_day > sample.last_day) < 2
    return if is_recent { ways.min_by(way => way.pace) } else { ways.max_by(way => way.pace) }
  }

  none
}

// The sample's week, by each link with one of these weeks that doesn't drift too far.
fn Sample.ways_to_join(self, samples: [Sample], weeks: [Week]) -> List<Week> {
  claim every way in result { is_in_like_weather(way, weeks) }
  claim if result.is_empty() { is_barred(self, samples, weeks) }

  var ways = List<Week>()
  for other in samples {
    for known in weeks {
      if known.last_day != other.last_day { continue }
      way = @linked_to(known, compare(matches(self, other)) else continue)
      if not way.has_drifted_from(weeks) { ways.push(way) }
    }
  }

  ways
}

// The sample's week, on the scale of the `known` one that its link leads to.
fn Sample.linked_to(self, known: Week, link: Link) -> Week {
  Week {
    ..@week(),
    pace: known.pace / link.pace_ratio,
    time: known.time / link.time_ratio,
    drift: known.drift + link.warming,
    lift_drift: known.lift_drift + link.added_lift,
  }
}

fn Week.has_drifted_from(self, others: [Week]) -> Bool {
  others.any(other => {
    (@drift - other.drift).abs() >= max_drift or (@lift_drift - other.lift_drift).abs() >= max_drift
  })
}
