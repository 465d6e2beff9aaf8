import ./samples { reading }
import ./stores { fridge }

test "any span reads back what was stored in it" (start: u8, count: u8, from: u8, size: u8) {
  lines = List.filled_by(count, i => some(reading(readings.Celsius.units(i))))
  var state = State.new()
  expect state.add_batch(fridge, History { start, readings: lines }, now: 1_000) == count

  expected = List.filled_by(size, i => try lines.get(from + i - start))
  expect state.history(fridge, Span { from, to: Int(from) + size }).readings == expected
}
