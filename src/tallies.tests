import ./readings { Celsius, History }
import ./samples { Stretch, chilled, of_airs }
import ./trips { Load }

fn track(airs: [Celsius?]) -> Track { Track { load: chilled, history: of_airs(airs) } }

// Returns the verdict, the minutes out of range and those missing, for a trip from minute 0.
fn count_until(end: Minute?, loaded: [Track], now: Minute = 100) -> (Verdict, Int, Int) {
  trip = Trip { start: 0, end, loads: loaded.map(it => it.load) }
  tally = count(loaded, trip.span(now))
  (tally.verdict(trip), tally.out_of_range, tally.missing)
}

test "both ends of the range are in it" {
  expect count_until(2, [track([2, 8])]) == (:stayed_cold, 0, 0)
  expect count_until(2, [track([1.9, 8.1])]) == (:out_of_range, 2, 0)
}

test "a minute counts once when two compartments are out of range" {
  expect count_until(3, [track([9, 9, 4]), track([4, 9, 9])]) == (:out_of_range, 3, 0)
}

test "a gap at the start, in the middle or at the end of any compartment spoils the verdict" {
  var airs: List<Celsius?> = [4, 4, 4]
  airs[each(0..3)] = none
  expect count_until(3, [track([4, 4, 4]), track(airs)]) == (:incomplete, 0, 1)
}

test "a gap doesn't hide a minute out of range" {
  expect count_until(1, [track([9]), track([none])]) == (:out_of_range, 1, 1)
}

test "a trip that hasn't ended is counted until now, and hasn't stayed cold yet" {
  expect count_until(none, [track([4, 4])], now: 2) == (:in_progress, 0, 0)
  expect count_until(none, [track([4, 4])], now: 5) == (:incomplete, 0, 3)
  expect count_until(none, [track([])], now: -1) == (:in_progress, 0, 0)
}

type Sizes = List<u8> where it.size <= 64

test "a tally is the same, wherever its minutes are cut" (
  front: List<Stretch>,
  back: List<Stretch>,
  sizes: Sizes,
) {
  tracks = [front, back].map(stretches => Track {
    load: Load { compartment: 1, low: 2, high: 7 },
    history: History { start: 0, readings: samples.lines_of(stretches) },
  })

  var tally = Tally.empty(2), from = 0
  for size in sizes {
    to = from + size % 40
    tally = tally.then(count(tracks, Span { from, to }))
    expect tally == count(tracks, Span { from: 0, to })
    from = to
  }
}
