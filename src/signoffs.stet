// Records the staff's decisions on trips.
part of state

// Returns a trip's sign-offs, oldest first.
pub fn State.signoffs_of(self, trailer: Name, name: Name) -> List<Signoff> {
  @signoffs.get((trailer, name)) else []
}

// Repeating one's own latest sign-off changes nothing, so that a request can be retried.
pub fn State.sign_off(edit self, trailer: Name, name: Name, signoff: Signoff) {
  trip = @trip(trailer, name)
  if trip.end is none { fail Rejection.open }
  if signoff.breaches != @trip_tally(trailer, trip, signoff.at).breaches() {
    fail Rejection.changed
  }

  earlier = @signoffs_of(trailer, name)
  is_repeat = earlier.last_where(it => it.member == signoff.member) is some(own)
    and own.decision == signoff.decision
    and own.breaches == signoff.breaches
  if not is_repeat { @signoffs.put((trailer, name), earlier + [signoff]) }
}
