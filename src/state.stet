// The stored tables. Each part of this module reads or changes them for one job.
part counts, days, histories, legs, reopening, signoffs, store_rules, stored_trips, uploads

import server/saved_state
import server/store
import ./episodes
import ./minutes { Day, Minute, Span }
import ./readings { Compartment, CompartmentNumber, History, Name, Reading }
import ./recoveries { DaySummary }
import ./rejection { Rejection }
import ./tallies { Tally }
import ./tracks { Status, Track, is_breach, status_of }
import ./trips { Amendment, Leg, Load, Signoff, Trip }

// How many minutes a client's clock may be ahead of ours. Beyond that, a reading would fill a
// minute that hasn't happened, and keep the real one out.
const max_clock_lead = 5

// Readings are stored an hour to a row, under the hour's number since 1970.
data Hour { readings: [Reading?; 60] = [none; 60] }

pub type State {
  hours: store.Table<(Name, CompartmentNumber, Int), Hour, store.OnDisk> = store.Table(),
  // These are worked out from `hours` at each upload, so that the whole fleet's trends can be
  // listed without reading weeks of minutes. A day that has nothing to say may have no row.
  days: store.Table<(Name, CompartmentNumber, Day), DaySummary, store.OnDisk> = store.Table(),
  trips: store.Table<(Name, Name), Trip, store.OnDisk> = store.Table(),  // by trailer and name
  // Each trip's sign-offs, oldest first.
  signoffs: store.Table<(Name, Name), List<Signoff>, store.OnDisk> = store.Table(),
  // The minute of each breach that a trip's latest sign-off counted. There may be no row if that
  // sign-off is older than this table.
  signed_minutes: store.Table<(Name, Name), List<Minute>, store.OnDisk> = store.Table(),
  // These are worked out from `hours` too, and each upload keeps them up to date.
  legs: store.Table<(Name, Day), List<SavedLeg>, store.OnDisk> = store.Table(),
}

pub State is store.Tables

pub const database = saved_state.Database<State>.new()

pub fn State.new() -> State { State {} }

fn check_not_future(minute: Minute, now: Minute) {
  if minute > now + max_clock_lead { fail Rejection.future }
}
