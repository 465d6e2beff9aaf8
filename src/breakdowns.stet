// Breaks down one load's minutes on a trip, for a report.
import ./causes { Cause }
import ./episodes
import ./minutes { Minute, Span }
import ./tracks { Status, Track }

pub data Breakdown {
  in_range: Int,
  too_warm: Int,
  too_cold: Int,
  missing: Int,
  by_cause: List<Int>,  // The minutes that were too warm, in the order of `Cause.all`.
  // Too warm outside any episode, as when the setpoint itself is too high for the load.
  no_episode: Int,
  gaps: List<Span>,
}

pub spec fn Breakdown.is_true_to(self, span: Span, status_at: fn(Int) -> Status) -> Bool {
  all = range_list(span.from, span.to)
  counts_are_right = @in_range == all.count(minute => status_at(minute) == :in_range)
    and @too_warm == all.count(minute => status_at(minute) == :too_warm)
    and @too_cold == all.count(minute => status_at(minute) == :too_cold)
    and @missing == all.count(minute => status_at(minute) == :missing)

  // Each missing minute is in one gap, and no other minute is in any.
  gaps_are_right = minutes.are_apart(@gaps)
    and (every gap in @gaps { span.from <= gap.from < gap.to <= span.to })
    and every minute in span.from..span.to {
      (status_at(minute) == :missing) == any gap in @gaps { gap.from <= minute < gap.to }
    }

  counts_are_right and gaps_are_right
}

// No part is below zero, so a report hides nothing when it shows only those above.
pub spec fn Breakdown.adds_up(self, span: Span) -> Bool {
  @in_range + @too_warm + @too_cold + @missing == span.to - span.from
    and @by_cause.sum() + @no_episode == @too_warm
    and @no_episode >= 0
    and every share in @by_cause { share >= 0 }
}

pub fn of(track: Track, span: Span, trip_end: Minute?) -> Breakdown {
  claim result.is_true_to(span, minute => track.status_at(minute))
  claim result.adds_up(span)

  proof each_minute_has_one_status(track, span.from, span.to)
  too_warm = track.minutes_with(:too_warm, span)
  by_cause = share_out(track, span, trip_end)
  Breakdown {
    in_range: track.minutes_with(:in_range, span),
    too_warm,
    too_cold: track.minutes_with(:too_cold, span),
    missing: track.minutes_with(:missing, span),
    no_episode: too_warm - by_cause.sum(),
    by_cause,
    gaps: track.gaps(span),
  }
}

proof fn each_minute_has_one_status(track: Track, from: Int, to: Int) {
  require from <= to
  decreases to - from
  claim track.count(:in_range, from, to)
      + track.count(:too_warm, from, to)
      + track.count(:too_cold, from, to)
      + track.count(:missing, from, to)
    == to - from

  if from < to { each_minute_has_one_status(track, from, to - 1) }
}

fn share_out(track: Track, span: Span, trip_end: Minute?) -> List<Int> {
  claim every share in result { share >= 0 }

  // A minute that's too warm is counted once if it's in an episode, and otherwise not at all.
  claim result.sum() == explained(track, episodes.cut(track.history), span.from, span.to)
  claim result.sum() <= track.count(:too_warm, span.from, span.to)

  var shares = List.filled(Cause.all.size, 0)
  found = episodes.cut(track.history)

  // The proof walks along the span. The episodes are in order, so it meets no minute twice.
  spec var reached = span.from
  for done, episode in found {
    invariant reached
      == if done == 0 { span.from } else { min(max(found[done - 1].span.to, span.from), span.to) }
    invariant shares.sum() == explained(track, found, span.from, reached)

    spec from = min(max(episode.span.from, span.from), span.to)
    spec to = min(max(episode.span.to, span.from), span.to)
    prove explained(track, found, reached, from) == 0
    prove explained(track, found, from, to) == track.count(:too_warm, from, to)

    // So the gap since the last episode adds nothing.
    prove explained(track, found, span.from, from)
      == explained(track, found, span.from, reached) + explained(track, found, reached, from)

    // This episode's minutes then add to those before it.
    prove explained(track, found, span.from, to)
      == explained(track, found, span.from, from) + explained(track, found, from, to)
    spec reached = to

    during = episode.span.overlap(span)
    if during.size() == 0 { continue }
    cause = causes.cause_of(track.history, episode, trip_end)
    shares[Int(cause)] += track.minutes_with(:too_warm, during)
  }

  prove explained(track, found, reached, span.to) == 0
  shares
}

// How many minutes were too warm, and inside one of the episodes.
spec fn explained(track: Track, found: [episodes.Episode], from: Int, to: Int) -> Int {
  range_list(from, to).count(
    minute => track.status_at(minute) == :too_warm
      and any episode in found { episode.span.from <= minute < episode.span.to }
  )
}
