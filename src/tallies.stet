// Counts what `ATTENTION` needs to know about some loads, over some minutes.
import ./minutes { Span }
import ./totals { Track }

// One load's minutes out of range. Only a reading in range ends a run of them, so a missing minute
// neither counts nor ends one.
pub data Runs {
  breaches: Int = 0,
  first: Int? = none,  // How many came before the first reading in range, if there's been one.
  last: Int = 0,       // How many came after the latest reading in range.
  longest: Int = 0,
}

// `out_of_range` and `missing` are as in a trip's totals, and `runs` has an item for each load.
pub data Tally { out_of_range: Int, missing: Int, runs: List<Runs> }

pub fn count(tracks: [Track], span: Span) -> Tally {
  spec all = range_list(span.from, span.to)
  claim result.out_of_range == all.count(minute => any track in tracks { track.has_breach(minute) })
  claim result.missing
    == all.count(minute => any track in tracks { track.history.reading_at(minute) is none })
  claim result.runs.size == tracks.size
  claim every i, track in tracks {
    result.runs[i].breaches == all.count(minute => track.has_breach(minute))
  }

  Tally {
    out_of_range: totals.count_out(tracks, span),
    missing: totals.count_missing(tracks, span),
    runs: tracks.map(track => runs_of(track, span)),
  }
}

fn runs_of(track: Track, span: Span) -> Runs {
  claim result.breaches == range_list(span.from, span.to).count(minute => track.has_breach(minute))

  var runs = Runs {}
  for minute in span.from..span.to {
    match track.status(minute) {
      :missing => {}
      :in_range => {
        runs.first = runs.first else runs.breaches
        runs.last = 0
      }
      :too_warm | :too_cold => {
        runs.breaches += 1
        runs.last += 1
        runs.longest = max(runs.longest, runs.last)
      }
    }
  }

  runs
}

// The tally of no minutes at all.
pub fn Tally.empty(load_count: Size) -> Tally {
  Tally { out_of_range: 0, missing: 0, runs: List.filled(load_count, Runs {}) }
}

// Adds the same loads' tally for the minutes that come next.
pub fn Tally.then(self, next: Tally) -> Tally {
  claim result.out_of_range == @out_of_range + next.out_of_range
  claim result.missing == @missing + next.missing
  claim result.runs.size == @runs.size
  claim if next.runs.size == @runs.size {
    every i, runs in result.runs { runs.breaches == @runs[i].breaches + next.runs[i].breaches }
  }

  Tally {
    out_of_range: @out_of_range + next.out_of_range,
    missing: @missing + next.missing,
    runs: List.filled_by(@runs.size, i => @runs[i].then(next.runs[i])),
  }
}

fn Runs.then(self, next: Runs) -> Runs {
  joined = @last + (next.first else next.breaches)  // The run that goes across the boundary.
  Runs {
    breaches: @breaches + next.breaches,
    first: @first else next.first.map(count => @breaches + count),
    last: if next.first is none { joined } else { next.last },
    longest: max(joined, max(@longest, next.longest)),
  }
}

pub fn Tally.breaches(self) -> Int { @runs.sum(runs => runs.breaches) }

pub fn Tally.longest(self) -> Int {
  @runs.map(runs => runs.longest).max() else panic("a trip has a load")
}

// Whether some load's latest reading is out of range.
pub fn Tally.ends_out_of_range(self) -> Bool { @runs.any(runs => runs.last > 0) }
