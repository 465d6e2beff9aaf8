// Reads a compartment's minutes back from the stored hours.
part of state

type Hours = store.Table<(Name, CompartmentNumber, Int), Hour, store.OnDisk>

// What the store holds for one minute. Every claim about the stored readings is in these terms. It
// takes the table and not the State, so that a proof sees that other tables' changes don't matter.
pub spec fn stored_at(hours: Hours, compartment: Compartment, minute: Int) -> Reading? {
  if not (Int.min_value() <= minute <= Int.max_value()) { return none }
  hour = try hours.row((compartment.trailer, compartment.number, minute.floor_div(60)))
  hour.readings[minute.floor_mod(60)]
}

// For other modules' claims, since only this one's code may read the table.
pub spec fn State.stored_hours(self) -> Hours { @hours }

pub fn State.history(self, compartment: Compartment, span: Span) -> History {
  claim result.start == span.from and result.readings.size == span.to - span.from
  claim every minute in span.from..span.to {
    result.readings[minute - span.from] == stored_at(@hours, compartment, minute)
  }

  var found = List<Reading?>()
  found.reserve(span.size())
  for number in span.from.floor_div(minutes.hour)..span.to.ceil_div(minutes.hour) {
    invariant found.size == min(max(number * 60, span.from), span.to) - span.from
    invariant every minute in span.from..span.from + found.size {
      found[minute - span.from] == stored_at(@hours, compartment, minute)
    }

    start = number * minutes.hour
    hour = @hours.get((compartment.trailer, compartment.number, number)) else Hour {}
    found.extend(hour.readings[max(span.from - start, 0)..min(span.to - start, minutes.hour)])
  }

  History { start: span.from, readings: found }
}

// Returns a history that holds the whole of each episode that overlaps the span, with at least an
// hour before it. An episode is followed for no more than `max_period` beyond either end.
pub fn State.history_around(self, compartment: Compartment, span: Span) -> History {
  spec end = result.start + result.readings.size
  claim result.start + 60 < span.from and span.to < end
  claim every minute in result.start..end {
    result.reading_at(minute) == stored_at(@hours, compartment, minute)
  }

  // On each side, it reaches a minute that isn't warm, unless there's none for 90 days.
  claim @is_warm_throughout(compartment, span.from - 90 * 1440, span.from)
    or not @is_warm_throughout(compartment, result.start + 60, span.from)
  claim @is_warm_throughout(compartment, span.to, span.to + 90 * 1440)
    or not @is_warm_throughout(compartment, span.to, end)

  var before = 0, after = 0
  while before < minutes.max_period
      and @is_warm_for_an_hour(compartment, span.from - before - minutes.hour) {
    before += minutes.hour
  }

  while after < minutes.max_period and @is_warm_for_an_hour(compartment, span.to + after) {
    after += minutes.hour
  }

  from = span.from - before - 2 * minutes.hour
  @history(compartment, Span { from, to: span.to + after + minutes.hour })
}

pub spec fn State.is_warm_throughout(self, compartment: Compartment, from: Int, to: Int) -> Bool {
  every minute in from..to { episodes.is_above(stored_at(@hours, compartment, minute), 1) }
}

fn State.is_warm_for_an_hour(self, compartment: Compartment, from: Minute) -> Bool {
  claim result == @is_warm_throughout(compartment, from, from + 60)

  @history(compartment, Span { from, to: from + minutes.hour }).readings.all(episodes.is_warm)
}
