import ./samples { chilled, reading, repeated }
import ./stores { enter_trip, fridge, upload, with_trip }

const first_amendment = Amendment { member: "ann", at: 2, was: 3 }
const first_signoff = Signoff { decision: :accepted, member: "ann", at: 2, breaches: 1 }

// Returns whether the rules allow this edit, starting from a State that has one reading and one
// finished trip, which has been amended and signed off.
fn is_allowed(make_edit: fn(edit State) fails Rejection) -> Bool {
  var before = with_trip([reading(9)], end: 3)
  before.amend_trip("t1", "run", 2, "ann", now: 2)
  before.sign_off("t1", "run", first_signoff, seen_end: 2)

  var after = copy before, tx = saved_state.fake_tx("", Moment.epoch())
  make_edit(edit after)
  saved_state.run_rules(before, after, edit tx)
  tx.broken_rule is none
}

fn overwrite(edit state: State, slot: Int, value: Reading?) {
  _ = state.hours.update(("t1", 1, 0), hour => { hour.readings[slot] = value })
}

test "the store refuses to change or remove a reading" {
  expect is_allowed(state => overwrite(edit state, 1, reading(4)))
  expect not is_allowed(state => overwrite(edit state, 0, reading(4)))
  expect not is_allowed(state => overwrite(edit state, 0, none))
  expect not is_allowed(state => state.hours.remove(("t1", 1, 0)))
}

test "the store refuses a write that also fills a gap in another compartment or trailer" {
  second = Compartment { trailer: each("t1", "t2"), number: each(1, 2) }
  allowed = is_allowed(state => {
    upload(edit state, 1, [reading(4)])
    upload(edit state, 100, [reading(4)], second.trailer, second.number)
  })

  expect allowed == (second == fridge)
}

test "the store refuses to rewrite a trip" {
  key: (Name, Name) = ("t1", "run")
  expect not is_allowed(state => {
    _ = state.trips.update(key, trip => { trip.start = 1 })
  })

  expect not is_allowed(state => {
    _ = state.trips.update(key, trip => { trip.end = 1 })
  })

  expect not is_allowed(state => {
    _ = state.trips.update(key, trip => { trip.loads[0].high = 9 })
  })

  expect not is_allowed(state => state.trips.remove(key))
}

test "the store lets an end move only with an amendment that records it" {
  expect is_allowed(state => state.amend_trip("t1", "run", 1, "bob", now: 2))

  second = Amendment { member: "bob", at: 2, was: 2 }
  cases: List<(Minute?, List<Amendment>)> = [
    (1, [first_amendment, first_amendment]),
    (1, [second]),
    (2, [first_amendment, second]),
    (2, [Amendment { ..first_amendment, member: "bob" }]),
    (2, []),
    (none, [first_amendment]),
  ]
  for (end, amendments) in cases {
    expect not is_allowed(state => {
      state.trips.put(("t1", "run"), Trip { ..state.trip("t1", "run"), end, amendments })
    })
  }
}

test "the store refuses to change, move or remove a sign-off" {
  key: (Name, Name) = ("t1", "run")
  other = Signoff { ..first_signoff, member: "bob" }
  expect is_allowed(state => state.signoffs.put(key, [first_signoff, other]))
  expect not is_allowed(state => state.signoffs.put(key, [other]))
  expect not is_allowed(state => state.signoffs.put(key, [other, first_signoff]))
  expect not is_allowed(state => state.signoffs.put(key, []))
  expect not is_allowed(state => state.signoffs.remove(key))
}

test "any span reads back what was stored in it" (start: u8, count: u8, from: u8, size: u8) {
  lines = List.filled_by(count, i => some(reading(readings.Celsius.units(i))))
  var state = State.new()
  expect state.add_batch(fridge, History { start, readings: lines }, now: 1_000) == count

  expected = List.filled_by(size, i => try lines.get(from + i - start))
  expect state.history(fridge, Span { from, to: Int(from) + size }).readings == expected
}

test "a trailer's trips are listed in pages" {
  var state = State.new()
  for name in ["c", "a", "b"] { enter_trip(edit state, "t1", name, 0) }
  enter_trip(edit state, "t10", "d", 0)

  expect state.trips_of("t1", none, 2).map(row => row.0) == ["a", "b"]
  expect state.trips_of("t1", "b", 2).map(row => row.0) == ["c"]
}

test "a trip's legs are saved once it ends, and trips share those that are the same" {
  var state = State.new()
  for (name, start) in [("a", 1_000), ("b", 1_440)] {
    enter_trip(edit state, "t1", name, start)
    for _ in 0..2 { state.end_trip("t1", name, 3_000, now: 3_000) }
  }

  expect state.legs.all()
      .values()
      .flat_map(row => row.map(saved => (saved.leg.span.from, saved.leg.span.to)))
    == [(1_000, 1_440), (1_440, 2_880), (2_880, 3_000)]
}

test "an amended trip's legs are saved too" {
  var state = State.new()
  enter_trip(edit state, "t1", "a", 0, end: 3_000)
  state.amend_trip("t1", "a", each(1_000, 9_000), "ann", now: 9_000)
  expect state.unsaved_legs(_ => true, 9_000) == []
}

test "a sign-off from before amendments covers a shortened trip, but never a late breach" {
  late = each("never", "before", "after")
  var state = State.new()
  upload(edit state, 1, repeated(9, reading(9)))
  state.trips.put(("t1", "a"), Trip { start: 0, end: 10, loads: [chilled] })
  signoff = Signoff { ..first_signoff, breaches: 9 }
  state.signoffs.put(("t1", "a"), [signoff])

  if late == "before" { upload(edit state, 0, [reading(9)]) }
  state.amend_trip("t1", "a", 9, "ann", now: 10)
  if late == "after" { upload(edit state, 0, [reading(9)]) }
  for end in [9, 5, 10] {
    state.amend_trip("t1", "a", end, "ann", now: 10)
    trip = state.trip("t1", "a")
    breaches = state.trip_tally("t1", trip, 10).breaches()
    expect state.is_reopened("t1", "a", trip, breaches, signoff) == (late != "never")
  }
}
