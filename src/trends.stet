// Compares a compartment's recoveries from week to week, like with like.
import ./causes { Cause }
import ./episodes
import ./minutes { Day }
import ./readings { Celsius }
import ./recoveries { DaySummary, Recovery }

// A week is seven days, and the latest ends on the day that's asked about.
const weeks_compared = 8
pub const days_compared = 7 * weeks_compared

// Recoveries are alike if each of their temperatures is in the same band of this many degrees.
const band_width: Celsius = 2

// Two weeks are compared only if this many of their recoveries can be paired with one that's alike.
const min_pairs = 10

// A difference in temperature, fine enough that several can be added up.
pub type Drift = Decimal(3)

// Alike recoveries can still differ by most of a band, and that adds up from one week to the next.
// Between any two weeks of a trend, it has to stay under this, both for the outdoor temperature and
// for the lift, which is how far that is above the setpoint.
const max_drift: Drift = 2

// Fewer comparable weeks than this show no trend.
const min_weeks = 3

// A unit is steady only if a compared week ended at most this many days ago, as the last two did.
const max_age = 7

// A unit is getting slower if there are `baselines` earlier weeks against which its latest week
// took `slow_now` times as long, and the week before already took `slow_before` times as long. So
// one slow week isn't a trend, and in a long trend nor is one fast week.
table Length | baselines: Int | slow_now: F64 | slow_before: F64 {
  short      | 1              | 1.15          | 1.05
  long       | 2              | 1.13          | 1.05
}

fn length_of(weeks: [Week]) -> Length {
  if weeks.size < 5 { :short } else { :long }
}

// Times are compared through logarithms, which can leave an exact 13% this far short.
const rounding_error = 1e-9

// A unit is failing if it stalled for this many minutes in the latest week.
const min_stalled_minutes = 60

pub type Status = failing | slower | steady | unknown

pub data Week {
  last_day: Day,
  recoveries: Int,
  pace: F64,  // How long its recoveries took per degree, where the first week in the list is 1.
  time: F64,  // How long they took in all, on the same scale.
  // How much warmer it got outdoors, over the links from this week to the trend's root.
  drift: Drift,
  lift_drift: Drift,  // How much the lift grew over those links.
}

pub data Trend {
  status: Status,
  slowdown: F64?,        // How many times as long the latest week took, and at least 1.
  stalled_minutes: Int,  // In the last seven days.
  weeks: List<Week>,     // Those that could be compared, oldest first.
}

// The summaries are those of the `days_compared` days that end with `today`.
pub fn assess(summaries: [(Day, DaySummary)], today: Day) -> Trend {
  claim never uses mean_log except [compare]

  // **Weather.** Neither it nor the lift drifts by two degrees between any two of the weeks.
  claim stay_in_like_weather(result.weeks)
  claim if result.status is :slower { result.weeks.size >= 3 }

  // `steady` rests on a week that lies wholly in the last fourteen days.
  claim if result.status is :steady {
    result.weeks.last() is some(latest) and today - 14 < latest.last_day - 6
  }

  stalled_minutes =
    summaries.sum(((day, summary)) => if day > today - 7 { summary.stalled_minutes } else { 0 })
  weeks =
    comparable_weeks(List.filled_by(weeks_compared, age => sample(summaries, today - 7 * age)))

  // A unit that no longer recovers at all has no times to compare, and mustn't drop off the list.
  status: Status = if stalled_minutes >= min_stalled_minutes {
    :failing
  } else {
    status_by_slowdown(weeks, today)
  }

  Trend { status, slowdown: latest_slowdown(weeks), stalled_minutes, weeks }
}

spec fn stay_in_like_weather(weeks: [Week]) -> Bool {
  every a in weeks {
    every b in weeks { a.drift - b.drift < 2 and a.lift_drift - b.lift_drift < 2 }
  }
}

fn status_by_slowdown(weeks: [Week], today: Day) -> Status {
  if weeks.size < min_weeks { return :unknown }
  length = length_of(weeks)
  (before, latest) = (weeks[weeks.size - 2], weeks[weeks.size - 1])
  exceeded = weeks[..weeks.size - 2].count(
    week => latest.exceeds(week, length.slow_now) and before.exceeds(week, length.slow_before)
  )
  if exceeded >= length.baselines { return :slower }
  if today - latest.last_day <= max_age { :steady } else { :unknown }
}

// The greatest slowdown that the latest week shows against as many earlier ones as its status
// needs.
fn latest_slowdown(weeks: [Week]) -> F64? {
  latest = try weeks.last()
  slowdowns = weeks[..weeks.size - 1].map(week => latest.slowdown(week)).sorted_by(ratio => -ratio)
  max(try slowdowns.get(length_of(weeks).baselines - 1), 1.0)
}

fn Week.exceeds(self, earlier: Week, ratio: F64) -> Bool {
  @slowdown(earlier) >= ratio - rounding_error
}

// How many times as long this week took. After a smaller rise, the same unit takes less time in all
// but more for each degree, so a change counts only as far as both measures show it.
fn Week.slowdown(self, earlier: Week) -> F64 {
  per_degree = @pace / earlier.pace
  in_all = @time / earlier.time
  F64(1.0).clamp(min(per_degree, in_all), max(per_degree, in_all))
}

// ## Comparing weeks

data Conditions { trigger: Cause, outdoor: Int, setpoint: Int, rise: Int }

fn conditions_of(recovery: Recovery) -> Conditions {
  Conditions {
    trigger: recovery.trigger,
    outdoor: band(recovery.outdoor),
    setpoint: band(recovery.setpoint),
    rise: band(recovery.rise),
  }
}

spec fn are_similar(a: Recovery, b: Recovery) -> Bool {
  a.trigger == b.trigger
    and -2 < a.outdoor - b.outdoor < 2
    and -2 < a.setpoint - b.setpoint < 2
    and -2 < a.rise - b.rise < 2
}

pub proof fn only_similar_recoveries_are_alike(a: Recovery, b: Recovery) {
  require conditions_of(a) == conditions_of(b)

  claim are_similar(a, b)
}

fn band(degrees: Celsius) -> Int { degrees.units.floor_div(band_width.units) }

// One week's recoveries.
type Sample { last_day: Day, groups: Map<Conditions, List<Recovery>> }
  claim are_grouped(@groups)

spec fn are_grouped(groups: Map<Conditions, List<Recovery>>) -> Bool {
  every conditions, group in groups {
    every recovery in group { conditions_of(recovery) == conditions }
  }
}

fn sample(summaries: [(Day, DaySummary)], last_day: Day) -> Sample {
  var groups = Map<Conditions, List<Recovery>>()
  for (day, summary) in summaries {
    if not (last_day - 7 < day <= last_day) { continue }
    for recovery in summary.recoveries {
      groups.get_or_insert(conditions_of(recovery), []).push(recovery)
    }
  }

  Sample { last_day, groups }
}

// The week, for when it's the root of a trend, which the others are linked to.
fn Sample.week(self) -> Week {
  recoveries = @groups.values().sum(group => group.size)
  Week { last_day: @last_day, recoveries, pace: 1.0, time: 1.0, drift: 0, lift_drift: 0 }
}

// How many times as long a later week's recoveries took, and how much harder their work was. It
// works backward too, since swapping the weeks just inverts it.
data Link { pace_ratio: F64, time_ratio: F64, warming: Drift, added_lift: Drift }

// Recoveries from an earlier and a later week, whose times may be compared.
type Match { before: [Recovery], after: [Recovery] }
  // **Weather.** They had the same trigger, and nearly the same temperatures.
  claim every a in @before {
    every b in @after { are_similar(a, b) }
  }

fn matches(earlier: Sample, later: Sample) -> List<Match> {
  var found = List<Match>()
  for conditions, after in later.groups {
    before = earlier.groups.get(conditions) else continue
    found.push(Match { before, after })
  }

  found
}

// Returns none if too few recoveries are alike. This is given nothing but matches, so no other
// recovery can affect the link.
fn compare(alike: [Match]) -> Link? {
  claim (result is not none) == (alike.sum(it => min(it.before.size, it.after.size)) >= 10)

  var pairs = 0, longer = 0.0, deeper = 0.0, warming: Drift = 0, raised: Drift = 0
  for Match { before, after } in alike {
    weight = min(before.size, after.size)
    (earlier, later) = (means_of(before), means_of(after))
    pairs += weight
    longer += F64(weight) * (later.log_minutes - earlier.log_minutes)
    deeper += F64(weight) * (later.log_degrees - earlier.log_degrees)
    warming += (later.outdoor - earlier.outdoor) * weight
    raised += (later.setpoint - earlier.setpoint) * weight
  }

  if pairs < min_pairs { return none }
  Link {
    pace_ratio: ((longer - deeper) / F64(pairs)).exp(),
    time_ratio: (longer / F64(pairs)).exp(),
    warming: warming.div(pairs, :half_even),
    added_lift: (warming - raised).div(pairs, :half_even),
  }
}

// A mean of logarithms is swayed little by one long recovery, and unlike a median it sees changes
// of under a minute.
data Means { log_minutes: F64, log_degrees: F64, outdoor: Drift, setpoint: Drift }

fn means_of(group: [Recovery]) -> Means {
  Means {
    log_minutes: mean_log(group, it => F64(it.minutes)),
    log_degrees: mean_log(group, it => F64((it.rise - episodes.warm_margin).units) / 10.0),
    outdoor: mean_degrees(group, it => it.outdoor),
    setpoint: mean_degrees(group, it => it.setpoint),
  }
}

fn mean_log(group: [Recovery], value: pure fn(Recovery) -> F64) -> F64 {
  group.sum(recovery => value(recovery).ln()) / F64(group.size)
}

fn mean_degrees(group: [Recovery], value: pure fn(Recovery) -> Celsius) -> Drift {
  Drift.units(100 * group.sum(recovery => value(recovery).units)).div(group.size, :half_even)
}

// ## Choosing the weeks

// The samples are newest first, and the result is oldest first.
fn comparable_weeks(samples: [Sample]) -> List<Week> {
  claim stay_in_like_weather(result)

  // **Weeks.** One that can be compared with any in the trend is left out only for drift.
  claim every sample in samples {
    is_shown(sample, result) or is_barred(sample, samples, result)
  }

  var weeks = latest_chain(samples)
  while next_week(samples, weeks) is some(week) { weeks.push(week) }

  from_oldest(weeks)
}

// Puts the weeks in order, and on the scale of the first.
fn from_oldest(weeks: [Week]) -> List<Week> {
  claim are_among(result, weeks) and are_among(weeks, result)

  sorted = weeks.sorted_by(week => week.last_day)
  first = sorted.first() else return []
  sorted.map(it => Week { ..it, pace: it.pace / first.pace, time: it.time / first.time })
}

spec fn are_among(weeks: [Week], others: [Week]) -> Bool {
  every a in weeks {
    any b in others {
      a.last_day == b.last_day and a.drift == b.drift and a.lift_drift == b.lift_drift
    }
  }
}

spec fn is_in_like_weather(week: Week, others: [Week]) -> Bool {
  every other in others {
    -2 < week.drift - other.drift < 2 and -2 < week.lift_drift - other.lift_drift < 2
  }
}

spec fn is_shown(sample: Sample, weeks: [Week]) -> Bool {
  any week in weeks { week.last_day == sample.last_day }
}

// Each link that it has with one of the weeks would put it two degrees from one of them.
spec fn is_barred(sample: Sample, samples: [Sample], weeks: [Week]) -> Bool {
  every other in samples {
    every known in weeks {
      if known.last_day == other.last_day and compare(matches(sample, other)) is some(link) {
        any week in weeks {
          not (-2 < known.drift + link.warming - week.drift < 2)
            or not (-2 < known.lift_drift + link.added_lift - week.lift_drift < 2)
        }
      }
    }
  }
}

// A trend grows from this. Recent weeks whose weather was like no other's are passed over, so that
// a heat wave doesn't hide a trend.
fn latest_chain(samples: [Sample]) -> List<Week> {
  claim stay_in_like_weather(result)

  var longest = List<Week>()
  for newest in 0..samples.size {
    chain = chain_from(samples[newest..])
    if chain.size >= min_weeks { return chain }
    if chain.size > max(longest.size, 1) { longest = chain }
  }

  longest
}

// Links each week to the nearest earlier one that it can be compared with, so that a trend can be
// followed through a change of season.
fn chain_from(samples: [Sample]) -> List<Week> {
  claim stay_in_like_weather(result)

  var weeks: List<Week> = [samples[0].week()], linked = 0
  for age in 1..samples.size {
    link = compare(matches(samples[age], samples[linked])) else continue
    week = samples[age].linked_to(weeks[weeks.size - 1], link)
    if week.has_drifted_from(weeks) { continue }
    weeks.push(week)
    linked = age
  }

  weeks
}

// The newest week that can still join these.
fn next_week(samples: [Sample], weeks: [Week]) -> Week? {
  claim if result is some(week) { is_in_like_weather(week, weeks) }
  claim if result is none {
    every sample in samples { is_shown(sample, weeks) or is_barred(sample, samples, weeks) }
  }

  for sample in samples {
    if weeks.any(week => week.last_day == sample.last_day) { continue }
    ways = sample.ways_to_join(samples, weeks)
    if ways.is_empty() { continue }

    // The links disagree if one is with a week that was odd in only some of its weather. That
    // mustn't list a unit, so the last two weeks get their quickest pace, and others their slowest.
    is_recent = weeks.count(week => week.last_day > sample.last_day) < 2
    return if is_recent { ways.min_by(way => way.pace) } else { ways.max_by(way => way.pace) }
  }

  none
}

// The sample's week, by each link with one of these weeks that doesn't drift too far.
fn Sample.ways_to_join(self, samples: [Sample], weeks: [Week]) -> List<Week> {
  claim every way in result { is_in_like_weather(way, weeks) }
  claim if result.is_empty() { is_barred(self, samples, weeks) }

  var ways = List<Week>()
  for other in samples {
    for known in weeks {
      if known.last_day != other.last_day { continue }
      way = @linked_to(known, compare(matches(self, other)) else continue)
      if not way.has_drifted_from(weeks) { ways.push(way) }
    }
  }

  ways
}

// The sample's week, on the scale of the `known` one that its link leads to.
fn Sample.linked_to(self, known: Week, link: Link) -> Week {
  Week {
    ..@week(),
    pace: known.pace / link.pace_ratio,
    time: known.time / link.time_ratio,
    drift: known.drift + link.warming,
    lift_drift: known.lift_drift + link.added_lift,
  }
}

fn Week.has_drifted_from(self, others: [Week]) -> Bool {
  others.any(other => {
    (@drift - other.drift).abs() >= max_drift or (@lift_drift - other.lift_drift).abs() >= max_drift
  })
}
