// Links two weeks, by comparing those of their recoveries that are alike.
part of trends

// Recoveries are alike if each of their temperatures is in the same band of this many degrees.
const band_width: Celsius = 2

// Two weeks are compared only if this many of their recoveries can be paired with one that's alike.
const min_pairs = 10

// A difference in temperature, fine enough that several can be added up.
pub type Drift = Decimal(3)

data Conditions { trigger: Cause, outdoor: Int, setpoint: Int, rise: Int }

fn conditions_of(recovery: Recovery) -> Conditions {
  Conditions {
    trigger: recovery.trigger,
    outdoor: band(recovery.outdoor),
    setpoint: band(recovery.setpoint),
    rise: band(recovery.rise),
  }
}

spec fn are_similar(a: Recovery, b: Recovery) -> Bool {
  a.trigger == b.trigger
    and -2 < a.outdoor - b.outdoor < 2
    and -2 < a.setpoint - b.setpoint < 2
    and -2 < a.rise - b.rise < 2
}

pub proof fn only_similar_recoveries_are_alike(a: Recovery, b: Recovery) {
  require conditions_of(a) == conditions_of(b)

  claim are_similar(a, b)
}

fn band(degrees: Celsius) -> Int { degrees.units.floor_div(band_width.units) }

// One week's recoveries.
type Sample { last_day: Day, groups: Map<Conditions, List<Recovery>> }
  claim are_grouped(@groups)

spec fn are_grouped(groups: Map<Conditions, List<Recovery>>) -> Bool {
  every conditions, group in groups {
    every recovery in group { conditions_of(recovery) == conditions }
  }
}

fn sample(summaries: [(Day, DaySummary)], last_day: Day) -> Sample {
  var groups = Map<Conditions, List<Recovery>>()
  for (day, summary) in summaries {
    if not (last_day - 7 < day <= last_day) { continue }
    for recovery in summary.recoveries {
      groups.get_or_insert(conditions_of(recovery), []).push(recovery)
    }
  }

  Sample { last_day, groups }
}

fn Sample.recovery_count(self) -> Int { @groups.values().sum(group => group.size) }

// A link leads from one week to another, and either may be the from. It says how many times as
// long the second's recoveries took, and how much harder their work was.
data Link { pace_ratio: F64, time_ratio: F64, warming: Drift, added_lift: Drift }

// Recoveries from each of two weeks, whose times may be compared.
type Match { first: [Recovery], second: [Recovery] }
  // **Weather.** They had the same trigger, and nearly the same temperatures.
  claim every a in @first {
    every b in @second { are_similar(a, b) }
  }

fn matches(from: Sample, to: Sample) -> List<Match> {
  var found = List<Match>()
  for conditions, second in to.groups {
    first = from.groups.get(conditions) else continue
    found.push(Match { first, second })
  }

  found
}

// Returns none if too few recoveries are alike. This is given nothing but matches, so no other
// recovery can affect the link.
fn compare(alike: [Match]) -> Link? {
  claim (result is not none) == (alike.sum(it => min(it.first.size, it.second.size)) >= 10)

  var pairs = 0, longer = 0.0, deeper = 0.0, warming: Drift = 0, raised: Drift = 0
  for Match { first, second } in alike {
    weight = min(first.size, second.size)
    (from, to) = (means_of(first), means_of(second))
    pairs += weight
    longer += F64(weight) * (to.log_minutes - from.log_minutes)
    deeper += F64(weight) * (to.log_degrees - from.log_degrees)
    warming += (to.outdoor - from.outdoor) * weight
    raised += (to.setpoint - from.setpoint) * weight
  }

  if pairs < min_pairs { return none }
  Link {
    pace_ratio: ((longer - deeper) / F64(pairs)).exp(),
    time_ratio: (longer / F64(pairs)).exp(),
    warming: warming.div(pairs, :half_even),
    added_lift: (warming - raised).div(pairs, :half_even),
  }
}

// A mean of logarithms is swayed little by one long recovery, and unlike a median it sees changes
// of under a minute.
data Means { log_minutes: F64, log_degrees: F64, outdoor: Drift, setpoint: Drift }

fn means_of(group: [Recovery]) -> Means {
  Means {
    log_minutes: mean_log(group, it => F64(it.minutes)),
    log_degrees: mean_log(group, it => F64((it.rise - episodes.warm_margin).units) / 10.0),
    outdoor: mean_degrees(group, it => it.outdoor),
    setpoint: mean_degrees(group, it => it.setpoint),
  }
}

fn mean_log(group: [Recovery], value: pure fn(Recovery) -> F64) -> F64 {
  group.sum(recovery => value(recovery).ln()) / F64(group.size)
}

fn mean_degrees(group: [Recovery], value: pure fn(Recovery) -> Celsius) -> Drift {
  Drift.units(100 * group.sum(recovery => value(recovery).units)).div(group.size, :half_even)
}
