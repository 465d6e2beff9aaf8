// The rules that every change to the stored data has to follow.
part of state

pub State is saved_state.Stored {
  // This runs after every change, and nothing is saved if a rule is broken.
  fn rules(before: State, after: State, edit tx: saved_state.Tx) {
    readings_are_kept = after.hours.all_changes(before.hours, (_, old_hour, new_hour) => {
      earlier = old_hour else return true
      later = new_hour else return false
      every slot in 0..60 {
        earlier.readings[slot] is none or later.readings[slot] == earlier.readings[slot]
      }
    })

    kept_readings_are_kept =
      tx.keeps_rule("a reading is never changed or removed", readings_are_kept)
    proved require kept_readings_are_kept

    var written = Set<(Name, CompartmentNumber)>()
    _ = after.hours.all_changes(before.hours, ((trailer, number, _), _, _) => {
      written.add((trailer, number))
      true
    })

    tx.guard_rule("a write adds readings to only one compartment", written.size <= 1)

    trips_are_kept = after.trips.all_changes(before.trips, (_, old_trip, new_trip) => {
      earlier = old_trip else return true
      later = new_trip else return false
      later.start == earlier.start and later.loads == earlier.loads
    })

    kept_trips_are_kept =
      tx.keeps_rule("a trip's start and ranges are never rewritten", trips_are_kept)
    proved require kept_trips_are_kept

    ends_are_kept = after.trips.all_changes(before.trips, (_, old_trip, new_trip) => {
      earlier = old_trip else return true
      later = new_trip else return false
      if earlier.end is none or later.end == earlier.end {
        return later.amendments == earlier.amendments
      }

      added = later.amendments.last() else return false
      added.was == earlier.end and later.amendments == earlier.amendments + [added]
    })

    kept_ends_are_kept = tx.keeps_rule("every end that a trip has had is on record", ends_are_kept)
    proved require kept_ends_are_kept

    signoffs_are_kept = after.signoffs.all_changes(before.signoffs, (_, old_list, new_list) => {
      earlier = old_list else return true
      later = new_list else return false
      earlier.size <= later.size and every i, signoff in earlier { later[i] == signoff }
    })

    kept_signoffs_are_kept =
      tx.keeps_rule("a sign-off is never changed or removed", signoffs_are_kept)
    proved require kept_signoffs_are_kept

    if not tx.skips_proof {
      proved require if before.has_fresh_legs() { after.has_fresh_legs() }
    }
  }
}
