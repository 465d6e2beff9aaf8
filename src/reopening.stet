// Decides whether a trip's latest sign-off still covers it.
//
// Until the trip's end moves, its breaches can only grow, so their number settles that. Afterward,
// late ones may make up for those that were cut off. So each sign-off also saves the minutes of the
// breaches that it counted, and only those before the present end are taken as signed for.
part of state

// Where a trip stands with its sign-offs.
pub type Review = unsigned | signed | reopened

// `breaches` is how many the trip has now.
pub fn State.review(self, trailer: Name, name: Name, trip: Trip, breaches: Int) -> Review {
  claim (result is :unsigned) == @signoffs_at(trailer, name).is_empty()
  claim (result is :reopened) == @needs_new_signoff(trailer, name, trip, breaches)

  latest = @signoffs_of(trailer, name).last() else return :unsigned
  if breaches > latest.breaches { return :reopened }
  if trip.amendments.is_empty() { return :signed }
  end = trip.end else panic("an amended trip has ended")
  signed = @signed_minutes.get((trailer, name)) else []
  if breaches > signed.count(minute => minute < end) { :reopened } else { :signed }
}

fn State.save_signed_minutes(edit self, trailer: Name, name: Name, trip: Trip, now: Minute) {
  @signed_minutes.put((trailer, name), @breach_minutes(trailer, trip.loads, trip.span(now)))
}

// Earlier builds saved only a sign-off's number. Until the trip's end first moves, the same number
// means the same breaches. If it has more, any of them may be new, so none is taken as signed for.
fn State.recover_signed_minutes(edit self, trailer: Name, name: Name, trip: Trip, now: Minute) {
  claim identical(self, State { ..old self, signed_minutes: @signed_minutes })
  claim identical(self, old self) or @has_recovered(old self, trailer, name, trip, now)

  if not trip.amendments.is_empty() { return }
  latest = @signoffs_of(trailer, name).last() else return
  if @signed_minutes.has((trailer, name)) { return }
  found = @breach_minutes(trailer, trip.loads, trip.span(now))
  if found.size == latest.breaches { @signed_minutes.put((trailer, name), found) }
}

// Returns each minute once for every load that was out of range in it.
fn State.breach_minutes(self, trailer: Name, loads: [Load], span: Span) -> List<Minute> {
  claim result.size == loads.sum(load => load_breaches(@hours, trailer, load, span.from, span.to))
  claim every until: Int {
    if span.from <= until {
      result.count(minute => minute < until)
        == loads.sum(load => load_breaches(@hours, trailer, load, span.from, min(until, span.to)))
    }
  }

  var found = List<Minute>()
  for load in loads { found.append(@load_breach_minutes(trailer, load, span)) }
  found
}

fn State.load_breach_minutes(self, trailer: Name, load: Load, span: Span) -> List<Minute> {
  claim result.size == load_breaches(@hours, trailer, load, span.from, span.to)
  claim every until: Int {
    if span.from <= until {
      result.count(minute => minute < until)
        == load_breaches(@hours, trailer, load, span.from, min(until, span.to))
    }
  }

  track = Track { load, history: @history(Compartment { trailer, number: load.compartment }, span) }
  var found = List<Minute>()
  for minute in span.from..span.to {
    if track.status(minute) is :too_warm | :too_cold { found.push(minute) }
  }

  found
}

// ## What the claims mean

// The trip has been signed off, but not for all of the `breaches` that it has now.
pub spec fn State.needs_new_signoff(
  self,
  trailer: Name,
  name: Name,
  trip: Trip,
  breaches: Int,
) -> Bool {
  latest = @signoffs_at(trailer, name).last() else return false
  breaches > latest.breaches
    or (trip.amendments.size > 0
      and trip.end is some(end)
      and breaches > @signed_before(trailer, name, end))
}

// How many of the breaches that were signed for came before `until`.
spec fn State.signed_before(self, trailer: Name, name: Name, until: Int) -> Int {
  (@signed_minutes.row((trailer, name)) else []).count(minute => minute < until)
}

// The signed minutes are those of the breaches that the trip had before `end` in the state
// `signed`.
spec fn State.is_signed_as_in(
  self,
  signed: State,
  trailer: Name,
  name: Name,
  trip: Trip,
  end: Int,
) -> Bool {
  every until: Int {
    if trip.start <= until {
      @signed_before(trailer, name, until) == signed.breaches(trailer, trip, min(until, end))
    }
  }
}

// The only change to the signed minutes is that those of an older sign-off were saved, before its
// trip's first amendment.
spec fn State.has_recovered(
  self,
  earlier: State,
  trailer: Name,
  name: Name,
  trip: Trip,
  now: Minute,
) -> Bool {
  end = trip.span(now).to
  trip.amendments.is_empty()
    and earlier.signed_minutes.row((trailer, name)) is none
    and earlier.signoffs_at(trailer, name).last()?.breaches == earlier.breaches(trailer, trip, end)
    and @is_signed_as_in(earlier, trailer, name, trip, end)
    and @signed_minutes.differs_only_at(earlier.signed_minutes, (trailer, name))
}

// Every reading that the trailer had in `earlier` is still there, as `State.rules` ensures.
spec fn State.keeps_readings_of(self, earlier: State, trailer: Name) -> Bool {
  every number: CompartmentNumber {
    every minute: Int {
      was = stored_at(earlier.hours, Compartment { trailer, number }, minute)
      was is none or stored_at(@hours, Compartment { trailer, number }, minute) == was
    }
  }
}

// ## Lemmas

// **Late readings.** Readings are never changed or removed. So if one that's out of range wasn't
// there at a sign-off, the trip has more breaches than were signed for, and `attention.list` has
// it.
pub proof fn a_late_breach_is_never_signed_for(
  signed: State,
  later: State,
  trailer: Name,
  trip: Trip,
  end: Minute,
  load: Load,
  minute: Minute,
) {
  require later.keeps_readings_of(signed, trailer)
  require trip.loads.has(load), trip.start <= minute < end
  require signed.status_at(trailer, load, minute) is :missing
  require later.status_at(trailer, load, minute) is :too_warm | :too_cold

  claim later.breaches(trailer, trip, end) > signed.breaches(trailer, trip, end)

  prove every other in trip.loads {
    load_breaches(signed.hours, trailer, other, trip.start, end) + Int(other == load)
      <= load_breaches(later.hours, trailer, other, trip.start, end)
  } by {
    breaches_only_grow(signed.hours, later.hours, trailer, other, trip.start, end, minute)
  }
}

// **Amended ends.** Wherever the end has moved since a sign-off, suppose that the trip has a breach
// that arrived later, or lay beyond the end that was signed for. Then it has more breaches than
// signed minutes, and `attention.list` has it.
pub proof fn no_amendment_hides_a_breach(
  signed: State,
  later: State,
  trailer: Name,
  name: Name,
  trip: Trip,
  signed_end: Minute,
  end: Minute,
  load: Load,
  minute: Minute,
) {
  require later.keeps_readings_of(signed, trailer)
  require trip.start < signed_end, later.is_signed_as_in(signed, trailer, name, trip, signed_end)
  require trip.loads.has(load), trip.start <= minute < end
  require minute >= signed_end or signed.status_at(trailer, load, minute) is :missing
  require later.status_at(trailer, load, minute) is :too_warm | :too_cold

  claim later.breaches(trailer, trip, end) > later.signed_before(trailer, name, end)

  shared_end = min(end, signed_end)
  prove every other in trip.loads {
    load_breaches(signed.hours, trailer, other, trip.start, shared_end) + Int(other == load)
      <= load_breaches(later.hours, trailer, other, trip.start, end)
  } by {
    breaches_only_grow(signed.hours, later.hours, trailer, other, trip.start, shared_end, minute)
    a_later_end_adds_breaches(later.hours, trailer, other, trip.start, shared_end, end, minute)
  }
}

proof fn a_later_end_adds_breaches(
  hours: Hours,
  trailer: Name,
  load: Load,
  from: Int,
  was: Int,
  end: Int,
  minute: Int,
) {
  require from <= was <= end
  decreases end - was

  spec is_added = was <= minute < end and has_breach(hours, trailer, load, minute)
  claim load_breaches(hours, trailer, load, from, was) + Int(is_added)
    <= load_breaches(hours, trailer, load, from, end)

  if was < end {
    a_later_end_adds_breaches(hours, trailer, load, from, was, end - 1, minute)
  }
}

proof fn breaches_only_grow(
  earlier: Hours,
  later: Hours,
  trailer: Name,
  load: Load,
  from: Int,
  to: Int,
  late: Int,
) {
  require from <= to
  require every minute in from..to {
    if has_breach(earlier, trailer, load, minute) { has_breach(later, trailer, load, minute) }
  }

  decreases to - from

  spec is_new = from <= late < to
    and has_breach(later, trailer, load, late)
    and not has_breach(earlier, trailer, load, late)
  claim load_breaches(earlier, trailer, load, from, to) + Int(is_new)
    <= load_breaches(later, trailer, load, from, to)

  if from < to {
    breaches_only_grow(earlier, later, trailer, load, from, to - 1, late)
  }
}
