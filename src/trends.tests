const today = 1_000

// Ten defrosts, at this outdoor temperature, that each took this many minutes.
fn defrosts(minutes: Int, outdoor: Celsius = 20) -> List<Recovery> {
  List.filled(10, Recovery { trigger: :defrost, outdoor, setpoint: 4, rise: 6, minutes })
}

// The weeks are oldest first, and the last ends today.
fn trend_of(weeks: [List<Recovery>]) -> Trend {
  summaries = List.filled_by(weeks.size, week => {
    (today - 7 * (weeks.size - 1 - week), DaySummary { recoveries: weeks[week] })
  })

  assess(summaries, today)
}

fn status_of(times: [Int]) -> Status { trend_of(times.map(minutes => defrosts(minutes))).status }

test "a unit that recovers more slowly each week is noticed" {
  trend = trend_of([defrosts(20), defrosts(22), defrosts(25)])
  expect trend.status == :slower
  expect trend.slowdown?.to_fixed(2) == "1.25"
  expect trend.weeks.map(week => (week.last_day, week.pace.to_fixed(2)))
    == [(986, "1.00"), (993, "1.10"), (1_000, "1.25")]

  expect status_of([100, 103, 106, 109, 112, 117]) == :slower
  expect status_of([100, 110, 108, 125, 123]) == :slower
  expect status_of([100, 100, 140, 140]) == :slower
}

test "a unit that's just under 13% slower than its second best week is steady" {
  expect status_of([100, 103, 106, 109, 112, 116]) == :steady
  expect status_of([100, 110, 108, 125, 122]) == :steady
}

test "noise, one bad week and a repaired unit are steady" {
  expect status_of([100, 104, 98, 107, 103, 109]) == :steady
  expect status_of([100, 100, 100, 150]) == :steady
  expect status_of([100, 130, 160, 100]) == :steady
  expect status_of([130, 120, 110, 100]) == :steady
}

test "a partly repaired unit stays listed" { expect status_of([100, 130, 160, 120]) == :slower }

// The odd week may be faster or slower by any amount, and in other weather or after other rises.
test "among five or more equal weeks, one odd week never lists a unit" (
  usual: u8,
  odd: u16,
  warmer: u8,
  deeper: u8,
) {
  odd_week = defrosts(Int(odd) + 1, Celsius.units(200 + warmer % 20))
    .map(recovery => Recovery { ..recovery, rise: Celsius.units(60 + deeper % 20) })
  for count in 5..=8 {
    for at in 0..count {
      var weeks = List.filled(count, defrosts(Int(usual) + 1))
      weeks[at] = odd_week
      expect trend_of(weeks).status == :steady
    }
  }
}

test "one slow week never hides a unit that slows by a tenth each week" (extra: u16) {
  for count in 5..=8 {
    for at in 0..count {
      var times = List.filled_by(count, week => 100 + 10 * week)
      times[at] += extra
      expect status_of(times) == :slower
    }
  }
}

type Time = Int where 100 <= it <= 125
type Times = List<Time> where 3 <= it.size <= 8

// The rule in whole numbers, for weeks that differ only in how long their recoveries took.
fn expect_plain_trend(times: [Int]) {
  (before, latest) = (times[times.size - 2], times[times.size - 1])
  (needed, percent) = if times.size >= 5 { (2, 113) } else { (1, 115) }
  earlier = times[..times.size - 1].sorted()
  exceeded = earlier.count(time => 100 * latest >= percent * time and 100 * before >= 105 * time)

  trend = trend_of(times.map(minutes => defrosts(minutes)))
  expect trend.status == if exceeded >= needed { :slower } else { :steady }
  slowdown = max(F64(latest) / F64(earlier[needed - 1]), 1.0)
  expect trend.slowdown is some(ratio) and (ratio - slowdown).abs() < 1e-9
}

test "a status and a slowdown agree with a plain count of weeks" (times: Times) {
  expect_plain_trend(times.map(time => Int(time)))
}

test "a status and a slowdown agree with a plain count at each threshold, and just under it" {
  (count, before, latest) = (each(3..=8), each(104, 105), each(111..=115))
  for scale in 1..=10 {
    times = List.filled(count - 2, 100) + [before, latest]
    expect_plain_trend(times.map(time => scale * time))
  }
}

test "too little data is unknown, and not steady" {
  expect status_of([]) == :unknown
  expect status_of([100, 200]) == :unknown
  expect trend_of([20, 30, 40].map(minutes => copy defrosts(minutes)[1..])).status == :unknown
}

// Whatever the weather does, this unit's time depends on nothing else.
test "a trailer isn't blamed for the weather" (weeks: List<List<u8>>) {
  trend = trend_of(weeks.first_items(8).map(outdoors => {
    outdoors.flat_map(it => defrosts(10 + 5 * (it % 8), Celsius.units(20 * (it % 8))))
  }))

  expect trend.status is :steady | :unknown
}

// A sound unit that takes `per_degree` times as long for each degree between its setpoint and the
// outdoors. Its times are long enough that rounding them doesn't matter.
fn sound_unit(tenths: Int, setpoint_tenths: Int = 40, per_degree: F64 = 1.06) -> List<Recovery> {
  degrees = F64(tenths + 40 - setpoint_tenths) / 10.0
  time = (10_000.0 * per_degree.pow(degrees)).round().to_int() else panic("it's in range")
  setpoint = Celsius.units(setpoint_tenths)
  defrosts(time, Celsius.units(tenths)).map(recovery => Recovery { ..recovery, setpoint })
}

// Each week's cooler recoveries are at the top of a band that last week's were at the bottom of.
test "a trailer isn't blamed for small differences in weather that add up from week to week" {
  weeks = List.filled_by(8, week => sound_unit(20 * week - 1) + sound_unit(20 * week))
  expect trend_of(weeks).status == :unknown
}

test "a trailer isn't blamed for any steady change of season, above or below freezing" {
  spread = each(1, 5, 12)
  for first in -70..-50 {
    for step in -25..=25 {
      weeks = List.filled_by(
        8,
        week => [-spread, 0, spread].flat_map(offset => sound_unit(first + step * week + offset)),
      )
      expect trend_of(weeks).status is :steady | :unknown
    }
  }
}

fn wandering(changes: [[u8; 3]; 8], per_degree: F64) -> Trend {
  var weeks = List<List<Recovery>>(), tenths = -40
  for week in changes {
    weeks.push([])
    for change in week {
      tenths += Int(change % 25) - 5
      weeks[weeks.size - 1].append(sound_unit(tenths, per_degree: per_degree))
    }
  }

  trend_of(weeks)
}

// Two degrees of drift come to 12.4% at 6% a degree.
test "a trailer isn't blamed for weather that wanders" (changes: [[u8; 3]; 8]) {
  expect wandering(changes, 1.06).status is :steady | :unknown
}

test "nearly two degrees of drift don't list a sound unit at 6% a degree, but do at 6.5%" {
  changes: [[u8; 3]; 8] = [
    [23, 6, 21],
    [22, 22, 22],
    [11, 3, 0],
    [0, 6, 21],
    [1, 16, 0],
    [0, 0, 5],
    [16, 15, 16],
    [4, 4, 4],
  ]
  expect wandering(changes, 1.06).status == :steady

  trend = wandering(changes, 1.065)
  expect trend.status == :slower
  expect trend.weeks.count(week => 1.94 < week.drift < 2) == 2
}

test "a week is passed over once the weather has drifted by two degrees, either way" {
  is_autumn = each(false, true)
  for (last, count) in [(Celsius(21.4), 3), (21.5, 2)] {
    var weeks = [defrosts(20, 18.4), defrosts(20, 19.4) + defrosts(20, 20.5), defrosts(20, last)]
    if is_autumn { weeks.reverse() }
    expect trend_of(weeks).weeks.size == count
  }
}

test "weather that goes up and down doesn't add up" {
  weeks = List.filled_by(8, week => defrosts(100 + 3 * week, if week % 2 == 0 { 20 } else { 21.9 }))
  expect trend_of(weeks).weeks.size == 8
  expect trend_of(weeks).status == :slower
}

test "a recovery's time is taken per degree that it had to cool" {
  deeper = defrosts(26).map(recovery => Recovery { ..recovery, rise: 7.5 })
  expect trend_of([defrosts(20), deeper]).weeks.map(week => week.pace.to_fixed(2))
    == ["1.00", "1.00"]
}

test "a trailer isn't blamed for a growing share of deeper warming, colder setpoints or deliveries" {
  slow = defrosts(60)[0]
  harder = each(
    Recovery { ..slow, rise: 8 },
    Recovery { ..slow, setpoint: 2 },
    Recovery { ..slow, trigger: :door },
  )
  weeks = List.filled_by(3, week => defrosts(20) + List.filled(10 * week, harder))
  expect trend_of(weeks).status == :steady
}

// Each week's colder setpoint is in the band of next week's warmer one.
test "a trailer isn't blamed for small differences in setpoint that add up from week to week" {
  weeks = List.filled_by(8, week => [100, 90].flat_map(first => sound_unit(200, first - 20 * week)))
  expect trend_of(weeks).status == :unknown
}

// A sound unit's time may not depend on the rise at all, or be in proportion to it, or lie between.
fn with_rise(recovery: Recovery, tenths: Int, power: F64) -> Recovery {
  time = F64(recovery.minutes) * F64(tenths - 10).pow(power)
  minutes = time.round().to_int() else panic("it's in range")
  Recovery { ..recovery, rise: Celsius.units(tenths), minutes }
}

test "a trailer isn't blamed for any steady change in its weather, setpoints and rises together" {
  power = each(0.0, 0.5, 1.0)
  steps = [-20, -6, 0, 6, 20]
  (warmer, raised, deeper) = (each(steps), each(steps), each(steps))
  for spread in [1, 5, 12] {
    weeks = List.filled_by(8, week => [-spread, 0, spread].flat_map(offset => {
      alike = sound_unit(200 + warmer * week + offset, raised * week + offset)
      alike.map(recovery => with_rise(recovery, 180 + deeper * week + offset, power))
    }))

    expect trend_of(weeks).status is :steady | :unknown
  }
}

test "a trailer isn't blamed if its weather, setpoints and rises all wander" (
  changes: [(u8, u8, u8); 8],
) {
  for power in [0.0, 0.5, 1.0] {
    weeks = changes.map(((outdoor, setpoint, rise)) => {
      alike = sound_unit(200 + outdoor % 20, setpoint % 20)
      alike.map(recovery => with_rise(recovery, 21 + rise % 19, power))
    })

    expect trend_of(weeks).status is :steady | :unknown
  }
}

test "wear is still noticed if the setpoint and the rise go up and down" {
  power = each(0.0, 0.5, 1.0)
  weeks = List.filled_by(8, week => sound_unit(200, 40 + 10 * (week % 2)).map(recovery => {
    worn = Recovery { ..recovery, minutes: recovery.minutes * (20 + week) / 20 }
    with_rise(worn, 60 + 5 * (week % 3), power)
  }))

  expect trend_of(weeks).weeks.size == 8
  expect trend_of(weeks).status == :slower
}

test "cooler weather doesn't hide a unit that's getting slower" {
  weeks = List.filled_by(4, week => {
    [0, 1].flat_map(warmer => {
      outdoor = 30 - 4 * week + 4 * warmer
      defrosts(outdoor * (10 + week), Celsius.units(10 * outdoor))
    })
  })

  expect trend_of(weeks).status == :slower
}

test "a week off the road or a heat wave doesn't hide a trend" {
  odd_week = each([], defrosts(90, outdoor: 40))
  var weeks = [20, 23, 26].map(minutes => defrosts(minutes))
  weeks.insert(each(0..=3), odd_week)
  expect trend_of(weeks).status == :slower
}

// Part of a week, with 0, 4, 6 or 10 recoveries at the bottom or the top of one of four bands.
data Spell { band: u8, is_at_top: Bool, size: u8 }

fn Spell.recoveries(self, minutes: Int) -> List<Recovery> {
  outdoor = Celsius.units(200 + 20 * Int(@band % 4) + 19 * Int(@is_at_top))
  copy defrosts(minutes, outdoor)[..[10, 6, 4, 0][@size % 4]]
}

// How many degrees warmer the second week's pairs were, if there are ten.
fn plain_warming(first: [Recovery], second: [Recovery]) -> F64? {
  var pairs = 0, tenths = 0.0
  for low in 200..280 by 20 {
    [before, after] = [first, second].map(week => {
      week.map(it => it.outdoor.units).filter(outdoor => low <= outdoor < low + 20)
    }) else panic("there are two")

    count = min(before.size, after.size)
    if count == 0 { continue }
    pairs += count
    tenths += F64(count)
      * (F64(after.sum()) / F64(after.size) - F64(before.sum()) / F64(before.size))
  }

  if pairs < 10 { none } else { tenths / F64(10 * pairs) }
}

// A recovery's time depends only on its week, so each pace has just one right value.
test "a week with ten pairs against any that's shown is left out only for drift" (
  weather: [[Spell; 2]; 8],
  times: [Time; 8],
) {
  weeks = List.filled_by(8, i => weather[i].flat_map(spell => spell.recoveries(times[i])))
  shown = trend_of(weeks).weeks
  numbers = shown.map(week => 7 - (today - week.last_day) / 7)
  drifts = shown.map(week => F64(week.drift.units) / 1_000.0)
  expect every i in 1..numbers.size { numbers[i - 1] < numbers[i] }

  for i, number in numbers {
    expect (shown[i].pace - F64(times[number]) / F64(times[numbers[0]])).abs() < 1e-9
    expect numbers.any(
      other => other != number and plain_warming(weeks[other], weeks[number]) is not none
    )
    for other in 0..8 {
      if numbers.has(other) { continue }
      warming = plain_warming(weeks[other], weeks[number]) else continue

      // The real drifts are rounded to a thousandth.
      expect drifts.any(drift => (drifts[i] + warming - drift).abs() > 1.998)
    }
  }
}

// The first five weeks can be linked through either of the last two, which may disagree.
test "a week that's odd in only some of its weather doesn't list a unit after a warm spell" (
  mild: u8,
  warm: u8,
) {
  mixed = defrosts(50) + defrosts(50, 26)
  for at in [6, 7] {
    var weeks = List.filled(5, defrosts(50)) + [defrosts(50, 26), mixed, mixed]
    weeks[at] = defrosts(Int(mild) + 1) + defrosts(Int(warm) + 1, 26)
    expect trend_of(weeks).weeks.size == 8
    expect trend_of(weeks).status == :steady
  }
}

test "a partly odd week doesn't list a unit whose last two weeks can't be compared" {
  usual = defrosts(50, 14) + defrosts(50) + defrosts(50, 26)
  odd = defrosts(50, 14) + defrosts(25) + defrosts(25, 26)
  trend = trend_of(List.filled(5, usual) + [odd, defrosts(50, 26), defrosts(50)])
  expect trend.weeks.size == 8
  expect trend.status == :steady
}

test "a week that's linked from outside the chain is still passed over for drift" {
  (outdoor, count) = each((Celsius(21.4), 8), (21.5, 7))
  turning = defrosts(20, 19.4) + defrosts(20, 20.5)
  var weeks = List.filled(5, defrosts(20, 18.4)) + [turning, defrosts(20, 18.4)]
  weeks.insert(each(0..=5), defrosts(20, outdoor))
  expect trend_of(weeks).weeks.size == count
}

// The weeks that follow are off the road, or each in weather like no other's.
test "only a steady unit becomes unknown, once two weeks can't be compared" {
  (count, is_worn, is_parked) = (each(3..=8), each(false, true), each(false, true))
  for since in 0..=8 - count {
    compared = List.filled_by(count, week => defrosts(if is_worn { 100 + 10 * week } else { 100 }))
    passed_over = List.filled_by(since, week => {
      if is_parked { [] } else { defrosts(100, Celsius.units(300 + 20 * week)) }
    })

    expect trend_of(compared + passed_over).status
      == if is_worn { :slower } else if since < 2 { :steady } else { :unknown }
  }
}

test "a unit that has stalled for an hour in the last week is failing" {
  for (day, stalled_minutes, expected) in [
    (994, 60, Status.failing),
    (994, 59, Status.unknown),
    (993, 60, Status.unknown),
  ] {
    expect assess([(day, DaySummary { stalled_minutes })], today).status == expected
  }
}
