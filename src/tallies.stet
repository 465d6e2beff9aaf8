// Counts some loads' minutes, for a trip or a part of one. This module knows nothing about causes,
// so a harmless one can't excuse a minute.
import ./minutes { Minute, Span }
import ./tracks { Track }
import ./trips { Trip }

// One load's minutes out of range. Only a reading in range ends a run of them, so a missing minute
// neither counts nor ends one.
pub data Runs {
  breaches: Int = 0,
  first: Int? = none,  // How many came before the first reading in range, if there's been one.
  last: Int = 0,       // How many came after the latest reading in range.
  longest: Int = 0,
}

// A minute counts once in `out_of_range` or `missing`, however many loads were out of range or had
// no reading in it. `runs` has an item for each load.
pub data Tally { out_of_range: Int, missing: Int, runs: List<Runs> }

pub fn count(tracks: [Track], span: Span) -> Tally {
  claim result.is_count_of(tracks, span.from, span.to)

  var tally = Tally.empty(tracks.size)
  for minute in span.from..span.to { tally.add_minute(tracks, minute) }

  tally
}

pub spec fn Tally.is_count_of(self, tracks: [Track], from: Int, to: Int) -> Bool {
  all = range_list(from, to)
  @out_of_range == all.count(minute => any track in tracks { track.has_breach(minute) })
    and @missing
      == all.count(minute => any track in tracks { track.history.reading_at(minute) is none })
    and @runs.size == tracks.size
    and every i, track in tracks {
      @runs[i].breaches == all.count(minute => track.has_breach(minute))
    }
}

fn Tally.add_minute(edit self, tracks: [Track], minute: Minute) {
  proved require @runs.size == tracks.size

  claim @out_of_range == old @out_of_range + Int(any track in tracks { track.has_breach(minute) })
  claim @missing
    == old @missing + Int(any track in tracks { track.history.reading_at(minute) is none })
  claim @runs.size == old @runs.size
  claim every i, track in tracks {
    @runs[i].breaches == (old @runs)[i].breaches + Int(track.has_breach(minute))
  }

  var is_out = false, is_missing = false
  for i, track in tracks {
    edit runs = @runs[i]
    match track.status(minute) {
      :missing => is_missing = true
      :in_range => runs.add_in_range()
      :too_warm | :too_cold => {
        runs.add_breach()
        is_out = true
      }
    }
  }

  if is_out { @out_of_range += 1 }
  if is_missing { @missing += 1 }
}

fn Runs.add_in_range(edit self) {
  @first = @first else @breaches
  @last = 0
}

fn Runs.add_breach(edit self) {
  @breaches += 1
  @last += 1
  if @last > @longest { @longest = @last }
}

// The tally of no minutes at all.
pub fn Tally.empty(load_count: Size) -> Tally {
  Tally { out_of_range: 0, missing: 0, runs: List.filled(load_count, Runs {}) }
}

// Adds the same loads' tally for the minutes that come next.
pub fn Tally.then(self, next: Tally) -> Tally {
  claim result.out_of_range == @out_of_range + next.out_of_range
  claim result.missing == @missing + next.missing
  claim result.runs.size == @runs.size
  claim if next.runs.size == @runs.size {
    every i, runs in result.runs { runs.breaches == @runs[i].breaches + next.runs[i].breaches }
  }

  Tally {
    out_of_range: @out_of_range + next.out_of_range,
    missing: @missing + next.missing,
    runs: List.filled_by(@runs.size, i => @runs[i].then(next.runs[i])),
  }
}

fn Runs.then(self, next: Runs) -> Runs {
  joined = @last + (next.first else next.breaches)  // The run that goes across the boundary.
  Runs {
    breaches: @breaches + next.breaches,
    first: @first else next.first.map(count => @breaches + count),
    last: if next.first is none { joined } else { next.last },
    longest: max(joined, max(@longest, next.longest)),
  }
}

pub fn Tally.breaches(self) -> Int { @runs.sum(runs => runs.breaches) }

pub fn Tally.longest(self) -> Int {
  @runs.map(runs => runs.longest).max() else panic("a trip has a load")
}

// Whether some load's latest reading is out of range.
pub fn Tally.ends_out_of_range(self) -> Bool { @runs.any(runs => runs.last > 0) }

pub type Verdict = out_of_range | incomplete | in_progress | stayed_cold

// The tally has to be of the whole trip.
pub fn Tally.verdict(self, trip: Trip) -> Verdict {
  verdict_of(@out_of_range, @missing, trip.end is not none)
}

table verdict_of(out_of_range: Int, missing: Int, has_ended: Bool) -> Verdict {
  0 | 0 | true  => :stayed_cold
  0 | 0 | false => :in_progress
  0 | _ | _     => :incomplete
  _ | _ | _     => :out_of_range
}
