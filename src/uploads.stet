// Stores the batches that trucks upload.
part of state

// Returns how many of the readings are new. If this fails, the State has to be discarded.
pub fn State.add_batch(edit self, compartment: Compartment, batch: History, now: Minute) -> Int {
  // **Uploads.** Each of the batch's readings is stored, and the compartment's other minutes stay
  // as they were.
  claim if succeeds {
    every minute: Int {
      @reading_at(compartment.trailer, compartment.number, minute)
        == (batch.reading_at(minute)
          else (old self).reading_at(compartment.trailer, compartment.number, minute))
    }
  }

  span = batch.span()
  check_not_future(span.to - 1, now)

  var added = 0
  for number in span.from.floor_div(minutes.hour)..span.to.ceil_div(minutes.hour) {
    invariant every minute: Int {
      @reading_at(compartment.trailer, compartment.number, minute)
        == if minute < number * 60 and batch.reading_at(minute) is not none {
          batch.reading_at(minute)
        } else {
          (old self).reading_at(compartment.trailer, compartment.number, minute)
        }
    }

    key = (compartment.trailer, compartment.number, number)
    var hour = @hours.get(key) else Hour {}
    filled = hour.fill(number * minutes.hour, batch)
    if filled > 0 { @hours.put(key, hour) }
    added += filled
  }

  if added > 0 { @summarize_days(compartment, span) }
  added
}

// Copies in the batch's readings for the hour that begins at `start`, and counts the new ones.
fn Hour.fill(edit self, start: Minute, batch: History) -> Int {
  claim if succeeds {
    every slot in 0..60 {
      @readings[slot] == (batch.reading_at(start + slot) else (old self).readings[slot])
    }
  }

  claim if succeeds {
    result > 0 or every slot in 0..60 { @readings[slot] == (old self).readings[slot] }
  }

  var filled = 0
  for slot in 0..minutes.hour {
    reading = batch.at(start + slot) else continue
    if @readings[slot] is some(stored) {
      if stored != reading { fail Rejection.conflict(start + slot) }
    } else {
      @readings[slot] = reading
      filled += 1
    }
  }

  filled
}
