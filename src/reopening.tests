import ./samples { chilled, reading, repeated }
import ./stores { upload }

test "a sign-off from before amendments covers a shortened trip, but never a late breach" {
  late = each("never", "before", "after")
  var state = State.new()
  upload(edit state, 1, repeated(9, reading(9)))
  state.trips.put(("t1", "a"), Trip { start: 0, end: 10, loads: [chilled] })
  signoff = Signoff { decision: :accepted, member: "ann", at: 2, breaches: 9 }
  state.signoffs.put(("t1", "a"), [signoff])

  if late == "before" { upload(edit state, 0, [reading(9)]) }
  state.amend_trip("t1", "a", 9, "ann", now: 10)
  if late == "after" { upload(edit state, 0, [reading(9)]) }
  for end in [9, 5, 10] {
    state.amend_trip("t1", "a", end, "ann", now: 10)
    trip = state.trip("t1", "a")
    breaches = state.tally_from_legs("t1", trip, 10).breaches()
    expect state.review("t1", "a", trip, breaches)
      == if late == "never" { :signed } else { :reopened }
  }
}
