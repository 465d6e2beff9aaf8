import ./samples { reading }
import ./stores { fridge, upload, with_trip }

const first_amendment = Amendment { member: "ann", at: 2, was: 3 }
const first_signoff = Signoff { decision: :accepted, member: "ann", at: 2, breaches: 1 }

// Returns whether the rules allow this edit, starting from a State that has one reading and one
// finished trip, which has been amended and signed off.
fn is_allowed(make_edit: fn(edit State) fails Rejection) -> Bool {
  var before = with_trip([reading(9)], end: 3)
  before.amend_trip("t1", "run", 2, "ann", now: 2)
  before.sign_off("t1", "run", first_signoff, seen_end: 2)

  var after = copy before, tx = saved_state.fake_tx("", Moment.epoch())
  make_edit(edit after)
  saved_state.run_rules(before, after, edit tx)
  tx.broken_rule is none
}

fn overwrite(edit state: State, slot: Int, value: Reading?) {
  _ = state.hours.update(("t1", 1, 0), hour => { hour.readings[slot] = value })
}

test "the store refuses to change or remove a reading" {
  expect is_allowed(state => overwrite(edit state, 1, reading(4)))
  expect not is_allowed(state => overwrite(edit state, 0, reading(4)))
  expect not is_allowed(state => overwrite(edit state, 0, none))
  expect not is_allowed(state => state.hours.remove(("t1", 1, 0)))
}

test "the store refuses a write that also fills a gap in another compartment or trailer" {
  second = Compartment { trailer: each("t1", "t2"), number: each(1, 2) }
  allowed = is_allowed(state => {
    upload(edit state, 1, [reading(4)])
    upload(edit state, 100, [reading(4)], second.trailer, second.number)
  })

  expect allowed == (second == fridge)
}

test "the store refuses to rewrite a trip" {
  key: (Name, Name) = ("t1", "run")
  expect not is_allowed(state => {
    _ = state.trips.update(key, trip => { trip.start = 1 })
  })

  expect not is_allowed(state => {
    _ = state.trips.update(key, trip => { trip.end = 1 })
  })

  expect not is_allowed(state => {
    _ = state.trips.update(key, trip => { trip.loads[0].high = 9 })
  })

  expect not is_allowed(state => state.trips.remove(key))
}

test "the store lets an end move only with an amendment that records it" {
  expect is_allowed(state => state.amend_trip("t1", "run", 1, "bob", now: 2))

  second = Amendment { member: "bob", at: 2, was: 2 }
  cases: List<(Minute?, List<Amendment>)> = [
    (1, [first_amendment, first_amendment]),
    (1, [second]),
    (2, [first_amendment, second]),
    (2, [Amendment { ..first_amendment, member: "bob" }]),
    (2, []),
    (none, [first_amendment]),
  ]
  for (end, amendments) in cases {
    expect not is_allowed(state => {
      state.trips.put(("t1", "run"), Trip { ..state.trip("t1", "run"), end, amendments })
    })
  }
}

test "the store refuses to change, move or remove a sign-off" {
  key: (Name, Name) = ("t1", "run")
  other = Signoff { ..first_signoff, member: "bob" }
  expect is_allowed(state => state.signoffs.put(key, [first_signoff, other]))
  expect not is_allowed(state => state.signoffs.put(key, [other]))
  expect not is_allowed(state => state.signoffs.put(key, [other, first_signoff]))
  expect not is_allowed(state => state.signoffs.put(key, []))
  expect not is_allowed(state => state.signoffs.remove(key))
}
