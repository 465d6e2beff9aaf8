// Records the staff's decisions on trips.
part of state

pub spec fn State.signoffs_at(self, trailer: Name, name: Name) -> List<Signoff> {
  @signoffs.row((trailer, name)) else []
}

// Returns a trip's sign-offs, oldest first.
pub fn State.signoffs_of(self, trailer: Name, name: Name) -> List<Signoff> {
  claim result == @signoffs_at(trailer, name)

  @signoffs.get((trailer, name)) else []
}

// Whether some of the trip's breaches weren't counted by its latest sign-off. Once its end has
// moved, their number can't settle that, since late ones may make up for those that were cut off.
pub fn State.is_reopened(
  self,
  trailer: Name,
  name: Name,
  trip: Trip,
  breaches: Int,
  latest: Signoff,
) -> Bool {
  if breaches > latest.breaches { return true }
  if trip.amendments.is_empty() { return false }
  end = trip.end else panic("an amended trip has ended")
  signed = @signed_minutes.get((trailer, name)) else []
  breaches > signed.count(minute => minute < end)
}

// Repeating one's own latest sign-off changes nothing, so that a request can be retried. But if the
// trip has been reopened, the same number stands for other breaches, so it isn't a repeat.
pub fn State.sign_off(edit self, trailer: Name, name: Name, signoff: Signoff) {
  // **Refusals.** It's accepted exactly when the trip has ended, and has that many breaches.
  spec stored = (old self).trip_at(trailer, name)
  claim if stored is none { fails :missing }
  claim if stored is some(trip) and trip.end is none { fails :open }
  claim if (old self).has_fresh_legs() and stored is some(trip) and trip.end is some(end) {
    if signoff.breaches == (old self).breaches(trailer, trip, end) {
      succeeds
    } else {
      fails :changed
    }
  }

  // It's added as it was sent, unless it repeats the same person's latest.
  spec was = (old self).signoffs_at(trailer, name)
  claim if succeeds {
    @signoffs_at(trailer, name) == if repeats(signoff, was) { was } else { was + [signoff] }
  }

  // **Verdicts.** No reading, trip or tally changes, and nor does any other trip's sign-off.
  claim identical(self, State { ..old self, signoffs: @signoffs })
  claim @signoffs.differs_only_at(old @signoffs, (trailer, name))

  trip = @trip(trailer, name)
  if trip.end is none { fail Rejection.open }
  if signoff.breaches != @trip_tally(trailer, trip, signoff.at).breaches() {
    fail Rejection.changed
  }

  earlier = @signoffs_of(trailer, name)
  is_repeat = earlier.last_where(it => it.member == signoff.member) is some(own)
    and own.decision == signoff.decision
    and own.breaches == signoff.breaches
  is_reopened =
    earlier.last() is some(latest) and @is_reopened(trailer, name, trip, signoff.breaches, latest)
  if is_repeat and not is_reopened { return }
  @signoffs.put((trailer, name), earlier + [signoff])
  @signed_minutes.put((trailer, name), @breach_minutes(trailer, trip.loads, trip.span(signoff.at)))
}

// Earlier builds saved only a sign-off's number. Until the trip's end first moves, the same number
// means the same breaches. If it has more, any of them may be new, so none is taken as signed for.
fn State.recover_signed_minutes(edit self, trailer: Name, name: Name, trip: Trip, now: Minute) {
  latest = @signoffs_of(trailer, name).last() else return
  if @signed_minutes.has((trailer, name)) { return }
  found = @breach_minutes(trailer, trip.loads, trip.span(now))
  if found.size == latest.breaches { @signed_minutes.put((trailer, name), found) }
}

// Returns each minute once for every load that was out of range in it.
fn State.breach_minutes(self, trailer: Name, loads: [Load], span: Span) -> List<Minute> {
  var found = List<Minute>()
  for track in @tracks(trailer, loads, span) {
    for minute in span.from..span.to {
      if track.status(minute) is :too_warm | :too_cold { found.push(minute) }
    }
  }

  found
}

spec fn repeats(signoff: Signoff, earlier: [Signoff]) -> Bool {
  any i, own in earlier {
    own.member == signoff.member
      and own.decision == signoff.decision
      and own.breaches == signoff.breaches
      and every later in i + 1..earlier.size { earlier[later].member != signoff.member }
  }
}

// **Late readings.** Readings are never changed or removed. So if one that's out of range wasn't
// there at a sign-off, the trip has more breaches than were signed for, and `attention.list` has
// it.
pub proof fn a_late_breach_is_never_signed_for(
  signed: State,
  later: State,
  trailer: Name,
  trip: Trip,
  end: Minute,
  load: Load,
  minute: Minute,
) {
  require every number: CompartmentNumber {
    every kept: Int {
      signed.reading_at(trailer, number, kept) is none
        or later.reading_at(trailer, number, kept) == signed.reading_at(trailer, number, kept)
    }
  }

  require trip.loads.has(load), trip.start <= minute < end
  require signed.status_at(trailer, load, minute) is :missing
  require later.status_at(trailer, load, minute) is :too_warm | :too_cold

  claim later.breaches(trailer, trip, end) > signed.breaches(trailer, trip, end)

  prove every other in trip.loads {
    load_breaches(signed.hours, trailer, other, trip.start, end) + Int(other == load)
      <= load_breaches(later.hours, trailer, other, trip.start, end)
  } by {
    breaches_only_grow(signed.hours, later.hours, trailer, other, trip.start, end, minute)
  }
}

proof fn breaches_only_grow(
  earlier: Hours,
  later: Hours,
  trailer: Name,
  load: Load,
  from: Int,
  to: Int,
  late: Int,
) {
  require from <= to
  require every minute in from..to {
    if is_breach(earlier, trailer, load, minute) { is_breach(later, trailer, load, minute) }
  }

  decreases to - from

  spec is_new = from <= late < to
    and is_breach(later, trailer, load, late)
    and not is_breach(earlier, trailer, load, late)
  claim load_breaches(earlier, trailer, load, from, to) + Int(is_new)
    <= load_breaches(later, trailer, load, from, to)

  if from < to {
    breaches_only_grow(earlier, later, trailer, load, from, to - 1, late)
  }
}
