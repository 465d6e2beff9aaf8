// Stores the batches that trucks upload.
part of state

// Returns how many of the readings are new. If this fails, the State has to be discarded.
pub fn State.add_batch(edit self, compartment: Compartment, batch: History, now: Minute) -> Int {
  // **Refusals.** A batch is accepted unless it runs over five minutes into the future, or it
  // contradicts a stored reading. Then the first such minute is named.
  spec end = batch.start + batch.readings.size
  spec is_future = end - 1 > now + 5
  claim succeeds == (not is_future and (old self).agrees_until(compartment, batch, end))
  claim if is_future { fails :future }
  claim if fails and not is_future { fails :conflict(_) }
  claim if fails :conflict(minute) {
    (old self).contradicts(compartment, batch, minute)
      and (old self).agrees_until(compartment, batch, minute)
  }

  // **Uploads.** The batch fills the gaps of its own compartment. No other minute changes, there or
  // in any other compartment or trailer, and nor does any trip.
  claim if succeeds { @is_filled_from(old self, compartment, batch, end) }
  claim identical(@trips, old @trips)

  // **`OK n`** counts the minutes that had no reading before, and have one now.
  claim if succeeds {
    result == (old self).count_new(compartment, batch, batch.start, end)
  }

  // **Summaries.** No day's summary is left out of date, however late a reading comes.
  claim if succeeds and result > 0 { @is_refreshed(old self, compartment, batch.start, end) }
  claim if succeeds and result == 0 { identical(@days, old @days) }

  // Nor is any trip's tally, and no sign-off changes.
  claim if succeeds and (old self).has_fresh_legs() { @has_fresh_legs() }
  claim identical(@signoffs, old @signoffs)
  claim identical(@signed_minutes, old @signed_minutes)

  // This is for the proof of `State.rules`, which goes by rows.
  claim if succeeds { @keeps_rows_of(old self) }

  span = batch.span()
  check_not_future(span.to - 1, now)

  var added = 0
  for number in span.from.floor_div(minutes.hour)..span.to.ceil_div(minutes.hour) {
    spec done = min(max(number * 60, span.from), span.to)

    invariant @is_filled_from(old self, compartment, batch, done)
    invariant @keeps_rows_of(old self)
    invariant if added == 0 { identical(@hours, old @hours) }
    invariant (old self).agrees_until(compartment, batch, done)
    invariant added == (old self).count_new(compartment, batch, batch.start, done)

    key = (compartment.trailer, compartment.number, number)
    var hour = @hours.get(key) else Hour {}
    filled = hour.fill(number * minutes.hour, batch)
    spec next = min(number * 60 + 60, span.to)
    prove filled == (old self).count_new(compartment, batch, number * 60, number * 60 + 60)
    proof new_counts_add_up(old self, compartment, batch, number * 60, done, next)
    proof new_counts_add_up(old self, compartment, batch, number * 60, next, number * 60 + 60)
    proof new_counts_add_up(old self, compartment, batch, span.from, done, next)
    prove (old self).count_new(compartment, batch, number * 60, done) == 0
    prove (old self).count_new(compartment, batch, next, number * 60 + 60) == 0
    if filled > 0 { @hours.put(key, hour) }
    added += filled
  }

  if added > 0 {
    @summarize_days(compartment, span)
    prove if (old self).has_fresh_legs() {
      @is_stale_only_in(compartment, span, span.from.floor_div(1440))
    } by {
      an_upload_spoils_only_its_legs(old self, self, compartment, batch, span)
    }

    @recount_legs(compartment, span)
  }

  added
}

spec fn State.is_new(self, compartment: Compartment, batch: History, minute: Int) -> Bool {
  batch.reading_at(minute) is not none and stored_at(@hours, compartment, minute) is none
}

spec fn State.count_new(self, compartment: Compartment, batch: History, from: Int, to: Int) -> Int {
  range_list(from, to).count(minute => @is_new(compartment, batch, minute))
}

proof fn new_counts_add_up(
  state: State,
  compartment: Compartment,
  batch: History,
  from: Int,
  middle: Int,
  to: Int,
) {
  require from <= middle <= to
  claim state.count_new(compartment, batch, from, to)
    == state.count_new(compartment, batch, from, middle)
      + state.count_new(compartment, batch, middle, to)
}

spec fn State.contradicts(self, compartment: Compartment, batch: History, minute: Int) -> Bool {
  differ(stored_at(@hours, compartment, minute), batch.reading_at(minute))
}

spec fn differ(stored: Reading?, sent: Reading?) -> Bool {
  stored is not none and sent is not none and stored != sent
}

spec fn State.agrees_until(self, compartment: Compartment, batch: History, until: Int) -> Bool {
  every minute in batch.start..until { not @contradicts(compartment, batch, minute) }
}

// The whole fleet's readings are those of `earlier`, but for the gaps of one compartment before
// `until`, which have the batch's.
spec fn State.is_filled_from(
  self,
  earlier: State,
  filled: Compartment,
  batch: History,
  until: Int,
) -> Bool {
  every compartment: Compartment {
    every minute: Int {
      stored_at(@hours, compartment, minute)
        == if compartment == filled and minute < until and earlier.is_new(filled, batch, minute) {
          batch.reading_at(minute)
        } else {
          stored_at(earlier.hours, compartment, minute)
        }
    }
  }
}

spec fn State.keeps_rows_of(self, earlier: State) -> Bool {
  every key: (Name, CompartmentNumber, Int) {
    if earlier.hours.row(key) is some(was) {
      @hours.row(key) is some(hour) and every slot in 0..60 {
        was.readings[slot] is none or hour.readings[slot] == was.readings[slot]
      }
    }
  }
}

// Copies in the batch's readings for the hour that begins at `start`, and counts the new ones.
fn Hour.fill(edit self, start: Minute, batch: History) -> Int {
  claim succeeds == every slot in 0..60 {
    not differ((old self).readings[slot], batch.reading_at(start + slot))
  }

  claim if fails { fails :conflict(_) }
  claim if fails :conflict(minute) {
    start <= minute < start + 60
      and differ((old self).readings[minute - start], batch.reading_at(minute))
      and every slot in 0..minute - start {
        not differ((old self).readings[slot], batch.reading_at(start + slot))
      }
  }

  claim if succeeds {
    every slot in 0..60 {
      @readings[slot] == ((old self).readings[slot] else batch.reading_at(start + slot))
    }
  }

  claim if succeeds {
    result == range_list(start, start + 60).count(
      minute => (old self).readings[minute - start] is none and batch.reading_at(minute) is not none
    )
  }

  claim if succeeds {
    result > 0 or every slot in 0..60 { @readings[slot] == (old self).readings[slot] }
  }

  var filled = 0
  for slot in 0..minutes.hour {
    reading = batch.at(start + slot) else continue
    if @readings[slot] is some(stored) {
      if stored != reading { fail Rejection.conflict(start + slot) }
    } else {
      @readings[slot] = reading
      filled += 1
    }
  }

  filled
}

// ## Any number of uploads

// **Order.** Suppose that two servers began with the same readings, and have accepted batches for
// a compartment that hold the same readings between them. Then they store the same readings,
// however those were split, ordered or repeated.
pub proof fn only_the_readings_matter(
  compartment: Compartment,
  states: [State],
  batches: [History],
  other_states: [State],
  other_batches: [History],
) {
  require are_uploads(compartment, states, batches),
    are_uploads(compartment, other_states, other_batches)
  require every minute: Int {
    stored_at(states[0].hours, compartment, minute)
        == stored_at(other_states[0].hours, compartment, minute)
      and every reading: Reading {
        was_sent(batches, minute, reading) == was_sent(other_batches, minute, reading)
      }
  }

  claim every minute: Int {
    stored_at(states[batches.size].hours, compartment, minute)
      == stored_at(other_states[other_batches.size].hours, compartment, minute)
  } by {
    stores_what_was_sent(compartment, states, batches, minute)
    stores_what_was_sent(compartment, other_states, other_batches, minute)
  }
}

// Each state follows from the one before, as `add_batch` claims for a batch that it accepts.
spec fn are_uploads(compartment: Compartment, states: [State], batches: [History]) -> Bool {
  states.size == batches.size + 1 and every i, batch in batches {
    states[i].agrees_until(compartment, batch, batch.start + batch.readings.size)
      and states[i + 1].is_filled_from(
        states[i],
        compartment,
        batch,
        batch.start + batch.readings.size,
      )
  }
}

spec fn was_sent(batches: [History], minute: Int, reading: Reading) -> Bool {
  any batch in batches { batch.reading_at(minute) == reading }
}

proof fn stores_what_was_sent(
  compartment: Compartment,
  states: [State],
  batches: [History],
  minute: Minute,
) {
  require are_uploads(compartment, states, batches), Int.min_value() <= minute <= Int.max_value()
  decreases batches.size
  claim every reading: Reading {
    (stored_at(states[batches.size].hours, compartment, minute) == reading)
      == (stored_at(states[0].hours, compartment, minute) == reading
        or was_sent(batches, minute, reading))
  }

  if batches.size > 0 {
    stores_what_was_sent(compartment, states[..batches.size], batches[..batches.size - 1], minute)
  }
}
