// Saves the legs that no `END` has: those of trips from before legs were saved, and the past days
// of trips that haven't ended. This only makes `ATTENTION` faster, so the server goes on if it
// fails.
import tasks
import server/rules
import server/store
import ./minutes
import ./state { database }
import ./trips { Trip }

// Other writes wait for each change, so it has to be short.
const legs_per_change = 100

const pause = 10s

pub fn all_trips() { save_legs(_ => true) }

pub fn follow_open_trips() {
  while tasks.sleep(pause) is :woke { save_legs(trip => trip.end is none) }
}

fn save_legs(is_wanted: pure fn(Trip) -> Bool) {
  now = minutes.of(Clock.now())
  {
    unsaved = store.read_state(database.state(), state => state.unsaved_legs(is_wanted, now))
    for chunk in unsaved.chunks(legs_per_change) {
      database.change(rules.no_caller(), (state, _) => {
        for (trailer, leg) in chunk { state.save_leg(trailer, leg) }
      })
    }
  } catch failure {
    Log.line("couldn't save the tallies of trips: {failure}")
  }
}
