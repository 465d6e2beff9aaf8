// Finds the trips that the staff should look at.
import ./minutes { Minute, Span }
import ./readings { Name }
import ./state { State }
import ./tallies { Tally }
import ./totals
import ./trips { Signoff, Trip }

// A trip has the first of these that fits, and they're listed in this order.
pub type Reason = overdue | still_out | silent | reopened | out_of_range | incomplete

pub data Notice { trailer: Name, name: Name, trip: Trip, reason: Reason, tally: Tally }

// A load is silent once it has had no reading for this many minutes of its trip.
const max_silence = 60

// Returns the whole fleet's trips that need attention, most urgent first.
pub fn list(state: State, now: Minute) -> List<Notice> {
  var notices = List<Notice>()
  for ((trailer, name), trip) in state.all_trips() {
    tally = state.trip_tally(trailer, trip, now)
    has_gone_silent = is_silent(state, trailer, trip, now)
    signoffs = state.signoffs_of(trailer, name)
    reason = reason_for(trip, tally, has_gone_silent, signoffs, now) else continue
    notices.push(Notice { trailer, name, trip, reason, tally })
  }

  notices.sort_by(
    it => (Int(it.reason), -it.tally.longest(), -it.tally.missing, it.trailer[..], it.name[..])
  )
  notices
}

fn reason_for(
  trip: Trip,
  tally: Tally,
  has_gone_silent: Bool,
  signoffs: [Signoff],
  now: Minute,
) -> Reason? {
  has_ended = trip.end is not none
  if trip.is_overdue(now) { return :overdue }
  if not has_ended and tally.ends_out_of_range() { return :still_out }
  if has_gone_silent { return :silent }
  if signoffs.last() is some(latest) {
    return if tally.breaches() > latest.breaches { :reopened } else { none }
  }

  match totals.verdict_of(tally.out_of_range, tally.missing, has_ended) {
    :out_of_range => :out_of_range
    :incomplete if has_ended => :incomplete
    :incomplete | :in_progress | :stayed_cold => none
  }
}

fn is_silent(state: State, trailer: Name, trip: Trip, now: Minute) -> Bool {
  if trip.end is not none or now - trip.start < max_silence { return false }
  tracks = state.tracks(trailer, trip.loads, Span { from: now - max_silence, to: now })
  tracks.any(track => track.history.readings.all(line => line is none))
}
