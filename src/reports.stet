// The numbers in a trip's report. Its tally and its breakdowns are worked out separately, and the
// claims here tie both to the stored readings, and to each other.
import ./breakdowns { Breakdown }
import ./causes
import ./minutes { Minute, Span }
import ./readings { Compartment, Name }
import ./state { State, minutes_missing, minutes_out }
import ./tallies { Tally }
import ./tracks { Status, Track }
import ./trips { Load, Trip }

// There's a breakdown for each of the trip's loads, in their order.
pub data Report { tally: Tally, parts: List<Breakdown> }

pub fn of(state: State, trailer: Name, trip: Trip, now: Minute) -> Report {
  spec covered = trip.span(now)
  claim result.parts.size == trip.loads.size
  claim every i, part in result.parts { is_right(part, state, trailer, trip.loads[i], covered) }

  // The first line never shows less than a compartment's does, whatever the causes.
  claim every part in result.parts {
    part.too_warm + part.too_cold <= result.tally.out_of_range
      and part.missing <= result.tally.missing
  }

  // A report that lists a gap never says that the trip stayed cold.
  claim if result.tally.verdict(trip) is :stayed_cold {
    every part in result.parts { part.gaps.is_empty() }
  }

  // Each cause is found with the trip's own end, so that nothing after it is blamed.
  claim before causes.cause_of(_, _, end) { end == trip.end }
  claim never uses causes.trigger_of except [causes.cause_of]

  var parts = List<Breakdown>()
  for load in trip.loads {
    parts.push(break_down(state, trailer, load, trip.span(now), trip.end))
  }

  prove every i, part in parts { agrees_with_totals(part, state, trailer, trip, covered) } by {
    a_right_part_agrees(part, state, trailer, trip, trip.loads[i], covered)
  }

  Report { tally: state.tally_from_readings(trailer, trip, now), parts }
}

spec fn is_right(part: Breakdown, state: State, trailer: Name, load: Load, span: Span) -> Bool {
  opaque
  part.is_true_to(span, minute => state.status_at(trailer, load, minute)) and part.adds_up(span)
}

fn break_down(state: State, trailer: Name, load: Load, span: Span, trip_end: Minute?) -> Breakdown {
  claim is_right(result, state, trailer, load, span)

  history = state.history_around(Compartment { trailer, number: load.compartment }, span)
  track = Track { load, history }

  part = breakdowns.of(track, span, trip_end)
  proof same_statuses(
    part,
    span,
    minute => track.status_at(minute),
    minute => state.status_at(trailer, load, minute),
  )
  part
}

// ## Lemmas

proof fn same_statuses(
  part: Breakdown,
  span: Span,
  fetched: fn(Int) -> Status,
  stored: fn(Int) -> Status,
) {
  require every minute in span.from..span.to { fetched(minute) == stored(minute) }
  require part.is_true_to(span, fetched)
  claim part.is_true_to(span, stored)

  // Each of the four counts is the same by either.
  all = range_list(span.from, span.to)
  count_same(all, minute => fetched(minute) == :in_range, minute => stored(minute) == :in_range)

  // The prover can do without this one or the next, but they're two of the four.
  count_same(all, minute => fetched(minute) == :too_warm, minute => stored(minute) == :too_warm)
  count_same(all, minute => fetched(minute) == :too_cold, minute => stored(minute) == :too_cold)

  // The gaps follow from the same minutes as this count.
  count_same(all, minute => fetched(minute) == :missing, minute => stored(minute) == :missing)
}

spec fn agrees_with_totals(
  part: Breakdown,
  state: State,
  trailer: Name,
  trip: Trip,
  span: Span,
) -> Bool {
  part.too_warm + part.too_cold
      <= minutes_out(state.stored_hours(), trailer, trip.loads, trip.start, span.to)
    and part.missing
      <= minutes_missing(state.stored_hours(), trailer, trip.loads, trip.start, span.to)
    and (part.gaps.is_empty() or part.missing > 0)
}

proof fn a_right_part_agrees(
  part: Breakdown,
  state: State,
  trailer: Name,
  trip: Trip,
  load: Load,
  span: Span,
) {
  require is_right(part, state, trailer, load, span), trip.loads.has(load), span.from == trip.start
  claim agrees_with_totals(part, state, trailer, trip, span)

  load_is_within_totals(state, trailer, trip, load, span.to)
  if part.gaps.first() is some(gap) {
    all = range_list(span.from, span.to)
    prove all[gap.from - span.from] == gap.from
    prove state.status_at(trailer, load, gap.from) == :missing
    count_range(all, minute => state.status_at(trailer, load, minute) == :missing)
  }
}

spec fn is_within_totals(state: State, trailer: Name, trip: Trip, load: Load, until: Int) -> Bool {
  all = range_list(trip.start, until)
  too_warm = all.count(minute => state.status_at(trailer, load, minute) == :too_warm)
  too_cold = all.count(minute => state.status_at(trailer, load, minute) == :too_cold)
  missing = all.count(minute => state.status_at(trailer, load, minute) == :missing)
  too_warm + too_cold <= minutes_out(state.stored_hours(), trailer, trip.loads, trip.start, until)
    and missing <= minutes_missing(state.stored_hours(), trailer, trip.loads, trip.start, until)
}

proof fn load_is_within_totals(state: State, trailer: Name, trip: Trip, load: Load, until: Int) {
  require trip.loads.has(load), trip.start <= until
  decreases until - trip.start
  claim is_within_totals(state, trailer, trip, load, until)

  if trip.start < until { load_is_within_totals(state, trailer, trip, load, until - 1) }
}
