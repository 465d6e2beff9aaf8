// Judges whether a compartment's cooling is getting worse, from the weeks that can be compared.
part links, weeks

import ./causes { Cause }
import ./episodes
import ./minutes { Day }
import ./readings { Celsius }
import ./recoveries { DaySummary, Recovery }

// A week is seven days, and the latest ends on the day that's asked about.
const weeks_compared = 8
pub const days_compared = 7 * weeks_compared

// Fewer comparable weeks than this show no trend.
const min_weeks = 3

// A unit is steady only if a compared week ended at most this many days ago, as the last two did.
const max_age = 7

// A unit is getting slower if there are `baselines` earlier weeks against which its latest week
// took `slow_now` times as long, and the week before already took `slow_before` times as long. So
// one slow week isn't a trend, and in a long trend nor is one fast week.
table Length | baselines: Int | slow_now: F64 | slow_before: F64 {
  short      | 1              | 1.15          | 1.05
  long       | 2              | 1.13          | 1.05
}

fn length_of(weeks: [Week]) -> Length {
  if weeks.size < 5 { :short } else { :long }
}

// Times are compared through logarithms, which can leave an exact 13% this far short.
const rounding_error = 1e-9

// A unit is failing if it stalled for this many minutes in the latest week.
const min_stalled_minutes = 60

pub type Status = failing | slower | steady | unknown

// One of the weeks that a trend shows.
pub data Week {
  last_day: Day,
  recoveries: Int,
  pace: F64,  // How long its recoveries took per degree, where the first week in the list is 1.
  time: F64,  // How long they took in all, on the same scale.
  // These are as in its Place, for the claims about the weather.
  drift: Drift,
  lift_drift: Drift,
}

pub data Trend {
  status: Status,
  slowdown: F64?,        // How many times as long the latest week took, and at least 1.
  stalled_minutes: Int,  // In the last seven days.
  weeks: List<Week>,     // Those that could be compared, oldest first.
}

// The summaries are those of the `days_compared` days that end with `today`.
pub fn assess(summaries: [(Day, DaySummary)], today: Day) -> Trend {
  claim never uses mean_log except [compare]

  // **Weather.** Neither it nor the lift drifts by two degrees between any two of the weeks.
  claim stay_in_like_weather(result.weeks)
  claim if result.status is :slower { result.weeks.size >= 3 }

  // `steady` rests on a week that lies wholly in the last fourteen days.
  claim if result.status is :steady {
    result.weeks.last() is some(latest) and today - 14 < latest.last_day - 6
  }

  stalled_minutes =
    summaries.sum(((day, summary)) => if day > today - 7 { summary.stalled_minutes } else { 0 })
  weeks =
    comparable_weeks(List.filled_by(weeks_compared, age => sample(summaries, today - 7 * age)))

  // A unit that no longer recovers at all has no times to compare, and mustn't drop off the list.
  status: Status = if stalled_minutes >= min_stalled_minutes {
    :failing
  } else {
    status_by_slowdown(weeks, today)
  }

  Trend { status, slowdown: latest_slowdown(weeks), stalled_minutes, weeks }
}

fn status_by_slowdown(weeks: [Week], today: Day) -> Status {
  if weeks.size < min_weeks { return :unknown }
  length = length_of(weeks)
  (before, latest) = (weeks[weeks.size - 2], weeks[weeks.size - 1])
  exceeded = weeks[..weeks.size - 2].count(
    week => latest.exceeds(week, length.slow_now) and before.exceeds(week, length.slow_before)
  )
  if exceeded >= length.baselines { return :slower }
  if today - latest.last_day <= max_age { :steady } else { :unknown }
}

// The greatest slowdown that the latest week shows against as many earlier ones as its status
// needs.
fn latest_slowdown(weeks: [Week]) -> F64? {
  latest = try weeks.last()
  slowdowns = weeks[..weeks.size - 1].map(week => latest.slowdown(week)).sorted_by(ratio => -ratio)
  max(try slowdowns.get(length_of(weeks).baselines - 1), 1.0)
}

fn Week.exceeds(self, earlier: Week, ratio: F64) -> Bool {
  @slowdown(earlier) >= ratio - rounding_error
}

// How many times as long this week took. After a smaller rise, the same unit takes less time in all
// but more for each degree, so a change counts only as far as both measures show it.
fn Week.slowdown(self, earlier: Week) -> F64 {
  per_degree = @pace / earlier.pace
  in_all = @time / earlier.time
  F64(1.0).clamp(min(per_degree, in_all), max(per_degree, in_all))
}
