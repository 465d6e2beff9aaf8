// Compares a compartment's recoveries from week to week, like with like.
import ./causes { Cause }
import ./episodes
import ./minutes { Day }
import ./readings { Celsius }
import ./recoveries { DaySummary, Recovery }

// A week is seven days, and the latest ends on the day that's asked about.
const weeks_compared = 8
pub const days_compared = 7 * weeks_compared

// Recoveries are alike if each of their temperatures is in the same band of this many degrees.
const band_width: Celsius = 2

// Two weeks are compared only if this many of their recoveries can be paired with one that's alike.
const min_pairs = 10

// A difference in outdoor temperature, fine enough that several can be added up.
pub type Drift = Decimal(3)

// Alike recoveries can still differ by most of a band, and that adds up from one week to the next.
// It has to stay under this between any two weeks of a trend.
const max_drift: Drift = 2

// Fewer comparable weeks than this show no trend.
const min_weeks = 3

// A unit is getting slower if its latest week took `slow_now` times as long as its best, and the
// week before already took `slow_before` times as long. So one bad week isn't a trend.
const slow_now = 1.15
const slow_before = 1.05

// A week that takes less than this share of the worst one's time is taken to follow a repair.
const repaired = 0.9

// A unit is failing if it stalled for this many minutes in the latest week.
const min_stalled_minutes = 60

pub type Status = failing | slower | steady | unknown

pub data Week {
  last_day: Day,
  recoveries: Int,
  pace: F64,     // How long its recoveries took, where the first week in the list is 1.
  drift: Drift,  // How much warmer it got outdoors, over the links from this week to the latest.
}

pub data Trend {
  status: Status,
  slowdown: F64?,        // The latest week's pace over the best since any repair.
  stalled_minutes: Int,  // In the last seven days.
  weeks: List<Week>,     // Those that could be compared, oldest first.
}

// The summaries are those of the `days_compared` days that end with `today`.
pub fn assess(summaries: [(Day, DaySummary)], today: Day) -> Trend {
  claim never uses mean_log_time except [compare]

  // **Weather.** It never drifts by two degrees between any two of the weeks that are compared.
  claim stay_in_like_weather(result.weeks)
  claim if result.status is :slower { result.weeks.size >= 3 }

  stalled_minutes =
    summaries.sum(((day, summary)) => if day > today - 7 { summary.stalled_minutes } else { 0 })
  weeks =
    comparable_weeks(List.filled_by(weeks_compared, age => sample(summaries, today - 7 * age)))
  paces = since_repair(weeks.map(week => week.pace))

  // A unit that no longer recovers at all has no times to compare, and mustn't drop off the list.
  status: Status = if stalled_minutes >= min_stalled_minutes {
    :failing
  } else {
    status_by_pace(weeks.size, paces)
  }

  Trend { status, slowdown: paces.last(), stalled_minutes, weeks }
}

spec fn stay_in_like_weather(weeks: [Week]) -> Bool {
  every a in weeks {
    every b in weeks { a.drift - b.drift < 2 }
  }
}

fn status_by_pace(week_count: Int, paces: [F64]) -> Status {
  if week_count < min_weeks { return :unknown }
  if paces is [.., before, latest] and before >= slow_before and latest >= slow_now {
    :slower
  } else {
    :steady
  }
}

// Returns the paces from the best week since any repair onward, with that week's as 1.
fn since_repair(paces: [F64]) -> List<F64> {
  var best = 0, worst = 0
  for week, pace in paces {
    if pace < paces[best] or pace < repaired * paces[worst] { best = week }
    if best == week or pace > paces[worst] { worst = week }
  }

  paces[best..].map(pace => pace / paces[best])
}

// ## Comparing weeks

data Conditions { trigger: Cause, outdoor: Int, setpoint: Int, rise: Int }

fn conditions_of(recovery: Recovery) -> Conditions {
  Conditions {
    trigger: recovery.trigger,
    outdoor: band(recovery.outdoor),
    setpoint: band(recovery.setpoint),
    rise: band(recovery.rise),
  }
}

spec fn are_similar(a: Recovery, b: Recovery) -> Bool {
  a.trigger == b.trigger
    and -2 < a.outdoor - b.outdoor < 2
    and -2 < a.setpoint - b.setpoint < 2
    and -2 < a.rise - b.rise < 2
}

pub proof fn only_similar_recoveries_are_alike(a: Recovery, b: Recovery) {
  require conditions_of(a) == conditions_of(b)

  claim are_similar(a, b)
}

fn band(degrees: Celsius) -> Int { degrees.units.floor_div(band_width.units) }

// One week's recoveries.
type Sample { last_day: Day, groups: Map<Conditions, List<Recovery>> }
  claim are_grouped(@groups)

spec fn are_grouped(groups: Map<Conditions, List<Recovery>>) -> Bool {
  every conditions, group in groups {
    every recovery in group { conditions_of(recovery) == conditions }
  }
}

fn sample(summaries: [(Day, DaySummary)], last_day: Day) -> Sample {
  var groups = Map<Conditions, List<Recovery>>()
  for (day, summary) in summaries {
    if not (last_day - 7 < day <= last_day) { continue }
    for recovery in summary.recoveries {
      groups.get_or_insert(conditions_of(recovery), []).push(recovery)
    }
  }

  Sample { last_day, groups }
}

fn Sample.week(self, pace: F64, drift: Drift) -> Week {
  Week { last_day: @last_day, recoveries: @groups.values().sum(group => group.size), pace, drift }
}

// How many times as long a later week's recoveries took, and how much warmer it was for them.
data Link { ratio: F64, warming: Drift }

// Recoveries from an earlier and a later week, whose times may be compared.
type Match { before: [Recovery], after: [Recovery] }
  // **Weather.** They had the same trigger, and nearly the same temperatures.
  claim every a in @before {
    every b in @after { are_similar(a, b) }
  }

fn matches(earlier: Sample, later: Sample) -> List<Match> {
  var found = List<Match>()
  for conditions, after in later.groups {
    before = earlier.groups.get(conditions) else continue
    found.push(Match { before, after })
  }

  found
}

// Returns none if too few recoveries are alike. This is given nothing but matches, so no other
// recovery can affect the link.
fn compare(alike: [Match]) -> Link? {
  claim (result is not none) == (alike.sum(it => min(it.before.size, it.after.size)) >= 10)

  var pairs = 0, slowing = 0.0, warming: Drift = 0
  for Match { before, after } in alike {
    weight = min(before.size, after.size)
    pairs += weight
    slowing += F64(weight) * (mean_log_time(after) - mean_log_time(before))
    warming += (mean_outdoor(after) - mean_outdoor(before)) * weight
  }

  if pairs < min_pairs { return none }
  Link { ratio: (slowing / F64(pairs)).exp(), warming: warming.div(pairs, :half_even) }
}

// The mean logarithm of the minutes per degree. That is swayed little by one long recovery, and
// unlike a median it sees changes of under a minute.
fn mean_log_time(group: [Recovery]) -> F64 {
  total = group.sum(recovery => {
    degrees = F64((recovery.rise - episodes.warm_margin).units) / 10.0
    (F64(recovery.minutes) / degrees).ln()
  })

  total / F64(group.size)
}

fn mean_outdoor(group: [Recovery]) -> Drift {
  Drift.units(100 * group.sum(recovery => recovery.outdoor.units)).div(group.size, :half_even)
}

// Links each week to the nearest earlier one that it can be compared with, so that a trend can be
// followed through a change of season. The samples are newest first. Recent weeks whose weather was
// like no other's are passed over, so that a heat wave doesn't hide a trend.
fn comparable_weeks(samples: [Sample]) -> List<Week> {
  claim stay_in_like_weather(result)

  var longest = List<Week>()
  for newest in 0..samples.size {
    chain = chain_from(samples[newest..])
    if chain.size >= min_weeks { return chain }
    if chain.size > max(longest.size, 1) { longest = chain }
  }

  longest
}

fn chain_from(samples: [Sample]) -> List<Week> {
  claim stay_in_like_weather(result)

  var weeks: List<Week> = [samples[0].week(1.0, 0)], latest = 0, pace = 1.0, drift: Drift = 0
  for age in 1..samples.size {
    invariant stay_in_like_weather(weeks)

    link = compare(matches(samples[age], samples[latest])) else continue
    if weeks.any(week => (drift + link.warming - week.drift).abs() >= max_drift) { continue }
    pace /= link.ratio
    drift += link.warming
    weeks.push(samples[age].week(pace, drift))
    latest = age
  }

  weeks.reversed().map(week => Week { ..week, pace: week.pace / pace })
}
