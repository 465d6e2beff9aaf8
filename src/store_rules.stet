// The rules that every change to the stored data has to follow.
part of state

pub State is saved_state.Stored {
  // This runs after every change, and nothing is saved if a rule is broken. Each `proved require`
  // also shows that no change can break its rule.
  fn rules(before: State, after: State, edit tx: saved_state.Tx) {
    readings_kept =
      tx.keeps_rule("a reading is never changed or removed", keeps_readings(before, after))
    proved require readings_kept

    // This one is only guarded, since it compares the changed rows with each other, and a proof
    // follows them one at a time. `add_batch` claims the same of the only write that adds readings.
    tx.guard_rule(
      "a write adds readings to only one compartment",
      compartments_written(before, after) <= 1,
    )

    trips_kept =
      tx.keeps_rule("a trip's start and ranges are never rewritten", keeps_trips(before, after))
    proved require trips_kept

    ends_kept =
      tx.keeps_rule("every end that a trip has had is on record", keeps_ends(before, after))
    proved require ends_kept

    signoffs_kept =
      tx.keeps_rule("a sign-off is never changed or removed", keeps_signoffs(before, after))
    proved require signoffs_kept

    // This one is only proved, since checking it would mean counting every leg again. The `if`
    // leaves out the tests that break a rule on purpose. package.stet lets nothing else skip a
    // proof.
    if not tx.skips_proof {
      proved require if before.has_fresh_legs() { after.has_fresh_legs() }
    }
  }
}

fn keeps_readings(before: State, after: State) -> Bool {
  after.hours.all_changes(before.hours, (_, old_hour, new_hour) => {
    earlier = old_hour else return true
    later = new_hour else return false
    every slot in 0..60 {
      earlier.readings[slot] is none or later.readings[slot] == earlier.readings[slot]
    }
  })
}

fn compartments_written(before: State, after: State) -> Int {
  var written = Set<(Name, CompartmentNumber)>()
  _ = after.hours.all_changes(before.hours, ((trailer, number, _), _, _) => {
    written.add((trailer, number))
    true
  })

  written.size
}

fn keeps_trips(before: State, after: State) -> Bool {
  after.trips.all_changes(before.trips, (_, old_trip, new_trip) => {
    earlier = old_trip else return true
    later = new_trip else return false
    later.start == earlier.start and later.loads == earlier.loads
  })
}

// An end that has been set moves only with one more amendment, which records it.
fn keeps_ends(before: State, after: State) -> Bool {
  after.trips.all_changes(before.trips, (_, old_trip, new_trip) => {
    earlier = old_trip else return true
    later = new_trip else return false
    if earlier.end is none or later.end == earlier.end {
      return later.amendments == earlier.amendments
    }

    added = later.amendments.last() else return false
    added.was == earlier.end and later.amendments == earlier.amendments + [added]
  })
}

fn keeps_signoffs(before: State, after: State) -> Bool {
  after.signoffs.all_changes(before.signoffs, (_, old_list, new_list) => {
    earlier = old_list else return true
    later = new_list else return false
    earlier.size <= later.size and every i, signoff in earlier { later[i] == signoff }
  })
}
