// Records the staff's decisions on trips.
part of state

pub spec fn State.signoffs_at(self, trailer: Name, name: Name) -> List<Signoff> {
  @signoffs.row((trailer, name)) else []
}

// Returns a trip's sign-offs, oldest first.
pub fn State.signoffs_of(self, trailer: Name, name: Name) -> List<Signoff> {
  claim result == @signoffs_at(trailer, name)

  @signoffs.get((trailer, name)) else []
}

pub fn State.sign_off(edit self, trailer: Name, name: Name, signoff: Signoff, seen_end: Minute?) {
  // **Refusals.** It's accepted exactly when the trip has ended, and has that end and that many
  // breaches. The end may be left out only if the trip has never had another.
  spec stored = (old self).trip_at(trailer, name)
  claim if stored is none { fails :missing }
  claim if stored is some(trip) and trip.end is none { fails :open }
  claim if (old self).has_fresh_legs() and stored is some(trip) and trip.end is some(end) {
    if (seen_end == end or (seen_end is none and trip.amendments.size == 0))
        and signoff.breaches == (old self).breaches(trailer, trip, end) {
      succeeds
    } else {
      fails :changed
    }
  }

  // It's added as it was sent, unless it repeats the same person's latest and covers nothing new.
  spec was = (old self).signoffs_at(trailer, name)
  spec is_retry = repeats(signoff, was)
    and not (stored is some(trip)
      and (old self).needs_new_signoff(trailer, name, trip, signoff.breaches))
  claim if succeeds {
    @signoffs_at(trailer, name) == if is_retry { was } else { was + [signoff] }
  }

  // The minutes that it counted are saved with it.
  claim if fails or is_retry { identical(@signed_minutes, old @signed_minutes) }
  claim if succeeds and not is_retry and stored is some(trip) and trip.end is some(end) {
    @is_signed_as_in(old self, trailer, name, trip, end)
  }

  // **Verdicts.** No reading, trip or tally changes, and nor does any other trip's sign-off.
  claim identical(self, State { ..old self, signoffs: @signoffs, signed_minutes: @signed_minutes })
  claim @signoffs.differs_only_at(old @signoffs, (trailer, name))
  claim @signed_minutes.differs_only_at(old @signed_minutes, (trailer, name))

  trip = @trip(trailer, name)
  @check_what_was_seen(trailer, trip, signoff, seen_end)

  // A repeat changes nothing, so that a request can be retried. But if the trip has been reopened,
  // the same number stands for other breaches.
  earlier = @signoffs_of(trailer, name)
  if is_repeat(signoff, earlier)
      and @review(trailer, name, trip, signoff.breaches) is not :reopened {
    return
  }

  @signoffs.put((trailer, name), earlier + [signoff])
  @save_signed_minutes(trailer, name, trip, signoff.at)
}

// Refuses a sign-off unless the trip has ended, and has just the breaches that its sender saw.
fn State.check_what_was_seen(self, trailer: Name, trip: Trip, signoff: Signoff, seen_end: Minute?) {
  if trip.end is none { fail Rejection.open }

  // With one end, breaches can only be added, so the same number means the same breaches.
  has_same_end = if seen_end is none { trip.amendments.is_empty() } else { seen_end == trip.end }
  if not has_same_end { fail Rejection.changed }
  if signoff.breaches != @tally_from_legs(trailer, trip, signoff.at).breaches() {
    fail Rejection.changed
  }
}

// Whether it has the decision and the number of its sender's latest sign-off.
fn is_repeat(signoff: Signoff, earlier: [Signoff]) -> Bool {
  claim result == repeats(signoff, earlier)

  earlier.last_where(it => it.member == signoff.member) is some(own)
    and own.decision == signoff.decision
    and own.breaches == signoff.breaches
}

spec fn repeats(signoff: Signoff, earlier: [Signoff]) -> Bool {
  any i, own in earlier {
    own.member == signoff.member
      and own.decision == signoff.decision
      and own.breaches == signoff.breaches
      and every later in i + 1..earlier.size { earlier[later].member != signoff.member }
  }
}
