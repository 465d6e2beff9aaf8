// Helpers that fill a State for a test, without a server.
import ./minutes { Minute }
import ./readings { Compartment, CompartmentNumber, History, Name, Reading }
import ./samples { chilled }
import ./state { State }
import ./trips { Load, Trip }

// Readings go here unless a test says otherwise.
pub const fridge = Compartment { trailer: "t1", number: 1 }

// When the tests ask their questions, unless the time matters.
pub const now = 1_000_000

// Sends the readings as one batch, just after the last of them.
pub fn upload(
  edit state: State,
  start: Minute,
  lines: [Reading?],
  trailer: Name = "t1",
  number: CompartmentNumber = 1,
) {
  batch = History { start, readings: copy lines }
  _ = state.add_batch(Compartment { trailer, number }, batch, now: batch.span().to)
}

// Begins a trip, and ends it too if it has an end.
pub fn enter_trip(
  edit state: State,
  trailer: Name,
  name: Name,
  start: Minute,
  end: Minute? = none,
  loads: [Load] = [chilled],
) {
  state.begin_trip(trailer, name, Trip { start, loads: copy loads }, now: start)
  if end is some(last) { state.end_trip(trailer, name, last, now: last) }
}

// The readings and t1's trip `run` both begin at minute 0.
pub fn with_trip(lines: [Reading?], end: Minute?, load: Load = chilled) -> State {
  var state = State.new()
  upload(edit state, 0, lines)
  enter_trip(edit state, "t1", "run", 0, end, [load])
  state
}
