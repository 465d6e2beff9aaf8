import ./stores { enter_trip }

test "a trailer's trips are listed in pages" {
  var state = State.new()
  for name in ["c", "a", "b"] { enter_trip(edit state, "t1", name, 0) }
  enter_trip(edit state, "t10", "d", 0)

  expect state.trips_of("t1", none, 2).map(row => row.0) == ["a", "b"]
  expect state.trips_of("t1", "b", 2).map(row => row.0) == ["c"]
}
