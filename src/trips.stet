// A trip, and the temperatures that its loads have to be kept at.
import ./minutes { Day, Minute, Span }
import ./readings { CompartmentNumber, Temperature }
import ./rejection { Rejection }

// One loaded compartment. Both `low` and `high` are in range.
pub data Load { compartment: CompartmentNumber, low: Temperature, high: Temperature }
  where low <= high

// A staff member moved a trip's end, which until then `was` this.
pub data Amendment { member: Text, at: Minute, was: Minute }

// `end` is the first minute after the trip. The oldest amendment comes first.
pub data Trip {
  start: Minute,
  end: Minute? = none,
  loads: List<Load>,
  amendments: List<Amendment> = [],
} where not loads.is_empty() and (if end is some(last) { start < last })

pub type Decision = accepted | rejected | mistake

// What a staff member decided about an ended trip, which had this many breaches at the time.
pub data Signoff { decision: Decision, member: Text, at: Minute, breaches: Int }

// The minutes that a report covers. A trip that hasn't ended runs until now, but no further than it
// could be ended.
pub fn Trip.span(self, now: Minute) -> Span {
  // The claims on gaps and reports go by this span, so it mustn't leave out any of the trip.
  claim result.from == @start
  claim if @end is some(end) { result.to == end }
  claim if @end is none { result.to == max(@start, min(now, @start + 90 * 1440)) }

  Span { from: @start, to: @end else now.clamp(@start, @start + minutes.max_period) }
}

pub fn Trip.is_overdue(self, now: Minute) -> Bool {
  // A trip that hasn't ended is overdue exactly when some of its minutes are no longer counted.
  claim result == (@end is none and @span(now).to < now)

  @end is none and now - @start > minutes.max_period
}

// Ending it again at the same time is allowed, so that a request can be retried.
pub fn Trip.finish(edit self, end: Minute) {
  if @end is some(recorded) and recorded != end { fail Rejection.ended }
  @set_end(end)
}

// Giving the end that it already has records nothing, so that a request can be retried.
pub fn Trip.amend(edit self, end: Minute, member: Str, now: Minute) {
  was = @end else fail Rejection.open
  @set_end(end)
  if end != was { @amendments.push(Amendment { member, at: now, was }) }
}

fn Trip.set_end(edit self, end: Minute) {
  if not (0 < end - @start <= minutes.max_period) { fail Rejection.bad("period") }
  @end = end
}

// The part of a trip that falls on one day.
pub data Leg { span: Span, loads: List<Load> }

// Cuts the minutes that a report covers at each midnight.
pub fn Trip.legs(self, now: Minute) -> List<Leg> {
  spec covered = @span(now)
  claim every leg in result { leg.loads == @loads }
  claim every i, leg in result {
    leg.span.from == if i == 0 { covered.from } else { result[i - 1].span.to }
  }

  claim (result.last()?.span.to else covered.from) == covered.to

  span = @span(now)
  var legs = List<Leg>()
  for number in minutes.day_of(span.from)..span.to.ceil_div(minutes.day) {
    legs.push(Leg { span: span.overlap(minutes.whole_day(number)), loads: @loads })
  }

  legs
}

pub fn Leg.day(self) -> Day { minutes.day_of(@span.from) }

// Whether it has a load in this compartment during any of these minutes.
pub fn Leg.depends_on(self, number: CompartmentNumber, span: Span) -> Bool {
  @span.overlap(span).size() > 0 and @loads.any(load => load.compartment == number)
}
