// Records the staff's decisions on trips.
part of state

pub spec fn State.signoffs_at(self, trailer: Name, name: Name) -> List<Signoff> {
  @signoffs.row((trailer, name)) else []
}

// Returns a trip's sign-offs, oldest first.
pub fn State.signoffs_of(self, trailer: Name, name: Name) -> List<Signoff> {
  claim result == @signoffs_at(trailer, name)

  @signoffs.get((trailer, name)) else []
}

// How many of the breaches that were signed for came before `until`.
pub spec fn State.signed_before(self, trailer: Name, name: Name, until: Int) -> Int {
  (@signed_minutes.row((trailer, name)) else []).count(minute => minute < until)
}

// The signed minutes are those of the breaches that the trip had before `end` in the state
// `signed`.
spec fn State.is_signed_as_in(
  self,
  signed: State,
  trailer: Name,
  name: Name,
  trip: Trip,
  end: Int,
) -> Bool {
  every until: Int {
    if trip.start <= until {
      @signed_before(trailer, name, until) == signed.breaches(trailer, trip, min(until, end))
    }
  }
}

// Whether some of the trip's breaches weren't counted by its latest sign-off. Once its end has
// moved, their number can't settle that, since late ones may make up for those that were cut off.
pub fn State.is_reopened(
  self,
  trailer: Name,
  name: Name,
  trip: Trip,
  breaches: Int,
  latest: Signoff,
) -> Bool {
  claim result == @is_beyond(trailer, name, trip, breaches, latest)

  if breaches > latest.breaches { return true }
  if trip.amendments.is_empty() { return false }
  end = trip.end else panic("an amended trip has ended")
  signed = @signed_minutes.get((trailer, name)) else []
  breaches > signed.count(minute => minute < end)
}

spec fn State.is_beyond(
  self,
  trailer: Name,
  name: Name,
  trip: Trip,
  breaches: Int,
  latest: Signoff,
) -> Bool {
  breaches > latest.breaches
    or (trip.amendments.size > 0
      and trip.end is some(end)
      and breaches > @signed_before(trailer, name, end))
}

// Repeating one's own latest sign-off changes nothing, so that a request can be retried. But if the
// trip has been reopened, the same number stands for other breaches, so it isn't a repeat.
pub fn State.sign_off(edit self, trailer: Name, name: Name, signoff: Signoff, seen_end: Minute?) {
  // **Refusals.** It's accepted exactly when the trip has ended, and has that end and that many
  // breaches. The end may be left out only if the trip has never had another.
  spec stored = (old self).trip_at(trailer, name)
  claim if stored is none { fails :missing }
  claim if stored is some(trip) and trip.end is none { fails :open }
  claim if (old self).has_fresh_legs() and stored is some(trip) and trip.end is some(end) {
    if (seen_end == end or (seen_end is none and trip.amendments.size == 0))
        and signoff.breaches == (old self).breaches(trailer, trip, end) {
      succeeds
    } else {
      fails :changed
    }
  }

  // It's added as it was sent, unless it repeats the same person's latest and covers nothing new.
  spec was = (old self).signoffs_at(trailer, name)
  spec is_retry = repeats(signoff, was)
    and not (stored is some(trip)
      and was.last() is some(latest)
      and (old self).is_beyond(trailer, name, trip, signoff.breaches, latest))
  claim if succeeds {
    @signoffs_at(trailer, name) == if is_retry { was } else { was + [signoff] }
  }

  // The minutes that it counted are saved with it.
  claim if fails or is_retry { identical(@signed_minutes, old @signed_minutes) }
  claim if succeeds and not is_retry and stored is some(trip) and trip.end is some(end) {
    @is_signed_as_in(old self, trailer, name, trip, end)
  }

  // **Verdicts.** No reading, trip or tally changes, and nor does any other trip's sign-off.
  claim identical(self, State { ..old self, signoffs: @signoffs, signed_minutes: @signed_minutes })
  claim @signoffs.differs_only_at(old @signoffs, (trailer, name))
  claim @signed_minutes.differs_only_at(old @signed_minutes, (trailer, name))

  trip = @trip(trailer, name)
  if trip.end is none { fail Rejection.open }

  // With one end, breaches can only be added, so the same number means the same breaches.
  has_same_end = if seen_end is none { trip.amendments.is_empty() } else { seen_end == trip.end }
  if not has_same_end { fail Rejection.changed }
  if signoff.breaches != @tally_from_legs(trailer, trip, signoff.at).breaches() {
    fail Rejection.changed
  }

  earlier = @signoffs_of(trailer, name)
  is_repeat = earlier.last_where(it => it.member == signoff.member) is some(own)
    and own.decision == signoff.decision
    and own.breaches == signoff.breaches
  is_reopened =
    earlier.last() is some(latest) and @is_reopened(trailer, name, trip, signoff.breaches, latest)
  if is_repeat and not is_reopened { return }
  @signoffs.put((trailer, name), earlier + [signoff])
  @signed_minutes.put((trailer, name), @breach_minutes(trailer, trip.loads, trip.span(signoff.at)))
}

// Earlier builds saved only a sign-off's number. Until the trip's end first moves, the same number
// means the same breaches. If it has more, any of them may be new, so none is taken as signed for.
fn State.recover_signed_minutes(edit self, trailer: Name, name: Name, trip: Trip, now: Minute) {
  claim identical(self, State { ..old self, signed_minutes: @signed_minutes })
  claim identical(self, old self) or @has_recovered(old self, trailer, name, trip, now)

  latest = @signoffs_of(trailer, name).last() else return
  if @signed_minutes.has((trailer, name)) { return }
  found = @breach_minutes(trailer, trip.loads, trip.span(now))
  if found.size == latest.breaches { @signed_minutes.put((trailer, name), found) }
}

spec fn State.has_recovered(
  self,
  earlier: State,
  trailer: Name,
  name: Name,
  trip: Trip,
  now: Minute,
) -> Bool {
  end = trip.span(now).to
  earlier.signed_minutes.row((trailer, name)) is none
    and earlier.signoffs_at(trailer, name).last()?.breaches == earlier.breaches(trailer, trip, end)
    and @is_signed_as_in(earlier, trailer, name, trip, end)
    and @signed_minutes.differs_only_at(earlier.signed_minutes, (trailer, name))
}

// Returns each minute once for every load that was out of range in it.
fn State.breach_minutes(self, trailer: Name, loads: [Load], span: Span) -> List<Minute> {
  claim result.size == loads.sum(load => load_breaches(@hours, trailer, load, span.from, span.to))
  claim every until: Int {
    if span.from <= until {
      result.count(minute => minute < until)
        == loads.sum(load => load_breaches(@hours, trailer, load, span.from, min(until, span.to)))
    }
  }

  var found = List<Minute>()
  for load in loads { found.append(@load_breach_minutes(trailer, load, span)) }
  found
}

fn State.load_breach_minutes(self, trailer: Name, load: Load, span: Span) -> List<Minute> {
  claim result.size == load_breaches(@hours, trailer, load, span.from, span.to)
  claim every until: Int {
    if span.from <= until {
      result.count(minute => minute < until)
        == load_breaches(@hours, trailer, load, span.from, min(until, span.to))
    }
  }

  track = Track { load, history: @history(Compartment { trailer, number: load.compartment }, span) }
  var found = List<Minute>()
  for minute in span.from..span.to {
    if track.status(minute) is :too_warm | :too_cold { found.push(minute) }
  }

  found
}

spec fn repeats(signoff: Signoff, earlier: [Signoff]) -> Bool {
  any i, own in earlier {
    own.member == signoff.member
      and own.decision == signoff.decision
      and own.breaches == signoff.breaches
      and every later in i + 1..earlier.size { earlier[later].member != signoff.member }
  }
}

// **Late readings.** Readings are never changed or removed. So if one that's out of range wasn't
// there at a sign-off, the trip has more breaches than were signed for, and `attention.list` has
// it.
pub proof fn a_late_breach_is_never_signed_for(
  signed: State,
  later: State,
  trailer: Name,
  trip: Trip,
  end: Minute,
  load: Load,
  minute: Minute,
) {
  require every number: CompartmentNumber {
    every kept: Int {
      stored_at(signed.hours, Compartment { trailer, number }, kept) is none
        or stored_at(later.hours, Compartment { trailer, number }, kept)
          == stored_at(signed.hours, Compartment { trailer, number }, kept)
    }
  }

  require trip.loads.has(load), trip.start <= minute < end
  require signed.status_at(trailer, load, minute) is :missing
  require later.status_at(trailer, load, minute) is :too_warm | :too_cold

  claim later.breaches(trailer, trip, end) > signed.breaches(trailer, trip, end)

  prove every other in trip.loads {
    load_breaches(signed.hours, trailer, other, trip.start, end) + Int(other == load)
      <= load_breaches(later.hours, trailer, other, trip.start, end)
  } by {
    breaches_only_grow(signed.hours, later.hours, trailer, other, trip.start, end, minute)
  }
}

// **Amended ends.** Wherever the end has moved since a sign-off, suppose that the trip has a breach
// that arrived later, or lay beyond the end that was signed for. Then it has more breaches than
// signed minutes, and `attention.list` has it.
pub proof fn no_amendment_hides_a_breach(
  signed: State,
  later: State,
  trailer: Name,
  name: Name,
  trip: Trip,
  signed_end: Minute,
  end: Minute,
  load: Load,
  minute: Minute,
) {
  require every number: CompartmentNumber {
    every kept: Int {
      stored_at(signed.hours, Compartment { trailer, number }, kept) is none
        or stored_at(later.hours, Compartment { trailer, number }, kept)
          == stored_at(signed.hours, Compartment { trailer, number }, kept)
    }
  }

  require trip.start < signed_end, later.is_signed_as_in(signed, trailer, name, trip, signed_end)
  require trip.loads.has(load), trip.start <= minute < end
  require minute >= signed_end or signed.status_at(trailer, load, minute) is :missing
  require later.status_at(trailer, load, minute) is :too_warm | :too_cold

  claim later.breaches(trailer, trip, end) > later.signed_before(trailer, name, end)

  shared_end = min(end, signed_end)
  prove every other in trip.loads {
    load_breaches(signed.hours, trailer, other, trip.start, shared_end) + Int(other == load)
      <= load_breaches(later.hours, trailer, other, trip.start, end)
  } by {
    breaches_only_grow(signed.hours, later.hours, trailer, other, trip.start, shared_end, minute)
    a_later_end_adds_breaches(later.hours, trailer, other, trip.start, shared_end, end, minute)
  }
}

proof fn a_later_end_adds_breaches(
  hours: Hours,
  trailer: Name,
  load: Load,
  from: Int,
  was: Int,
  end: Int,
  minute: Int,
) {
  require from <= was <= end
  decreases end - was

  spec is_added = was <= minute < end and has_breach(hours, trailer, load, minute)
  claim load_breaches(hours, trailer, load, from, was) + Int(is_added)
    <= load_breaches(hours, trailer, load, from, end)

  if was < end {
    a_later_end_adds_breaches(hours, trailer, load, from, was, end - 1, minute)
  }
}

proof fn breaches_only_grow(
  earlier: Hours,
  later: Hours,
  trailer: Name,
  load: Load,
  from: Int,
  to: Int,
  late: Int,
) {
  require from <= to
  require every minute in from..to {
    if has_breach(earlier, trailer, load, minute) { has_breach(later, trailer, load, minute) }
  }

  decreases to - from

  spec is_new = from <= late < to
    and has_breach(later, trailer, load, late)
    and not has_breach(earlier, trailer, load, late)
  claim load_breaches(earlier, trailer, load, from, to) + Int(is_new)
    <= load_breaches(later, trailer, load, from, to)

  if from < to {
    breaches_only_grow(earlier, later, trailer, load, from, to - 1, late)
  }
}
