import ./readings { Celsius }
import ./samples { chilled, of_airs }

fn track(airs: [Celsius?]) -> Track { Track { load: chilled, history: of_airs(airs) } }

fn count_until(end: Minute?, tracks: [Track], now: Minute = 100) -> Totals {
  count(Trip { start: 0, end, loads: tracks.map(each_track => each_track.load) }, tracks, now)
}

test "both ends of the range are in it" {
  expect count_until(2, [track([2, 8])]).verdict == :stayed_cold
  expect count_until(2, [track([1.9, 8.1])])
    == Totals { verdict: :out_of_range, out_of_range: 2, missing: 0 }
}

test "a minute counts once when two compartments are out of range" {
  expect count_until(3, [track([9, 9, 4]), track([4, 9, 9])]).out_of_range == 3
}

test "a gap at the start, in the middle or at the end of any compartment spoils the verdict" {
  var airs: List<Celsius?> = [4, 4, 4]
  airs[each(0..3)] = none
  expect count_until(3, [track([4, 4, 4]), track(airs)])
    == Totals { verdict: :incomplete, out_of_range: 0, missing: 1 }
}

test "a gap doesn't hide a minute out of range" {
  expect count_until(1, [track([9]), track([none])])
    == Totals { verdict: :out_of_range, out_of_range: 1, missing: 1 }
}

test "a trip that hasn't ended is counted until now, and hasn't stayed cold yet" {
  expect count_until(none, [track([4, 4])], now: 2).verdict == :in_progress
  expect count_until(none, [track([4, 4])], now: 5).missing == 3
  expect count_until(none, [track([])], now: -1).verdict == :in_progress
}
