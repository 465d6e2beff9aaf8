// Finds the trips that the staff should look at.
import ./minutes { Minute, Span }
import ./readings { Name }
import ./state { Review, State, minutes_missing, minutes_out }
import ./tallies { Tally }
import ./trips { Trip }

// A trip has the first of these that fits, and they're listed in this order.
pub type Reason = overdue | still_out | silent | reopened | out_of_range | incomplete

pub data Notice { trailer: Name, name: Name, trip: Trip, reason: Reason, tally: Tally }

// A load is silent once it has had no reading for this many minutes of its trip.
const max_silence = 60

// Returns the whole fleet's trips that need attention, most urgent first.
pub fn list(state: State, now: Minute) -> List<Notice> {
  // **Attention.** No trip in the store is left out if it has a breach that nobody has signed for.
  claim if state.has_fresh_legs() {
    every trailer: Name {
      every name: Name {
        if state.trip_at(trailer, name) is some(trip)
            and has_unsigned_breach(state, trailer, name, trip, now) {
          any notice in result { notice.trailer == trailer and notice.name == name }
        }
      }
    }
  }

  // Each notice is about a stored trip, and has its tally.
  claim every notice in result { is_true_to(notice, state, now) }

  var notices = List<Notice>()
  all = state.all_trips()
  for done, ((trailer, name), trip) in all {
    invariant every notice in notices { is_true_to(notice, state, now) }
    invariant every row in all[..done] {
      if state.has_fresh_legs() and has_unsigned_breach(state, row.0.0, row.0.1, row.1, now) {
        any notice in notices { notice.trailer == row.0.0 and notice.name == row.0.1 }
      }
    }

    if notice_for(state, trailer, name, trip, now) is some(notice) { notices.push(notice) }
  }

  notices.sort_by(
    it => (Int(it.reason), -it.tally.longest(), -it.tally.missing, it.trailer[..], it.name[..])
  )
  notices
}

spec fn has_unsigned_breach(
  state: State,
  trailer: Name,
  name: Name,
  trip: Trip,
  now: Minute,
) -> Bool {
  opaque
  end = counted_until(trip, now)
  if state.signoffs_at(trailer, name).is_empty() {
    minutes_out(state.stored_hours(), trailer, trip.loads, trip.start, end) > 0
  } else {
    state.needs_new_signoff(trailer, name, trip, state.breaches(trailer, trip, end))
  }
}

spec fn is_true_to(notice: Notice, state: State, now: Minute) -> Bool {
  opaque
  Notice { trailer, name, trip, tally, .. } = notice
  end = counted_until(trip, now)
  state.trip_at(trailer, name) == trip
    and if state.has_fresh_legs() {
      tally.out_of_range == minutes_out(state.stored_hours(), trailer, trip.loads, trip.start, end)
        and tally.missing
          == minutes_missing(state.stored_hours(), trailer, trip.loads, trip.start, end)
        and tally.runs.sum(runs => runs.breaches) == state.breaches(trailer, trip, end)
    }
}

spec fn counted_until(trip: Trip, now: Minute) -> Int {
  trip.end else max(trip.start, min(now, trip.start + 90 * 1440))
}

fn notice_for(state: State, trailer: Name, name: Name, trip: Trip, now: Minute) -> Notice? {
  claim if state.has_fresh_legs() and has_unsigned_breach(state, trailer, name, trip, now) {
    result is not none
  }

  claim if result is some(notice) { notice.trailer == trailer and notice.name == name }
  claim if result is some(notice) and state.trip_at(trailer, name) == trip {
    is_true_to(notice, state, now)
  }

  tally = state.tally_from_legs(trailer, trip, now)
  has_gone_silent = is_silent(state, trailer, trip, now)
  review = state.review(trailer, name, trip, tally.breaches())
  reason = try reason_for(trip, tally, has_gone_silent, review, now)
  Notice { trailer, name, trip, reason, tally }
}

fn reason_for(
  trip: Trip,
  tally: Tally,
  has_gone_silent: Bool,
  review: Review,
  now: Minute,
) -> Reason? {
  has_ended = trip.end is not none
  if trip.is_overdue(now) { return :overdue }
  if not has_ended and tally.ends_out_of_range() { return :still_out }
  if has_gone_silent { return :silent }
  if review is :reopened { return :reopened }
  if review is :signed { return none }

  match tally.verdict(trip) {
    :out_of_range => :out_of_range
    :incomplete if has_ended => :incomplete
    :incomplete | :in_progress | :stayed_cold => none
  }
}

fn is_silent(state: State, trailer: Name, trip: Trip, now: Minute) -> Bool {
  if trip.end is not none or now - trip.start < max_silence { return false }
  tracks = state.tracks(trailer, trip.loads, Span { from: now - max_silence, to: now })
  tracks.any(track => track.history.readings.all(line => line is none))
}
