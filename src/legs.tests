import ./stores { enter_trip }

test "a trip's legs are saved once it ends, and trips share those that are the same" {
  var state = State.new()
  for (name, start) in [("a", 1_000), ("b", 1_440)] {
    enter_trip(edit state, "t1", name, start)
    for _ in 0..2 { state.end_trip("t1", name, 3_000, now: 3_000) }
  }

  expect state.legs.all()
      .values()
      .flat_map(row => row.map(saved => (saved.leg.span.from, saved.leg.span.to)))
    == [(1_000, 1_440), (1_440, 2_880), (2_880, 3_000)]
}

test "an amended trip's legs are saved too" {
  var state = State.new()
  enter_trip(edit state, "t1", "a", 0, end: 3_000)
  state.amend_trip("t1", "a", each(1_000, 9_000), "ann", now: 9_000)
  expect state.unsaved_legs(_ => true, 9_000) == []
}
