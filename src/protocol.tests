import ./samples

test "a reading has three temperatures, a door and a compressor" {
  expect parse_reading("-18.5 -20 31.2 open idle")
    == Reading { air: -18.5, setpoint: -20, outdoor: 31.2, door: :open, compressor: :idle }
  expect parse_reading("4 4 - shut running") is some(Reading { outdoor: none, .. })
  expect parse_reading("-") is none
}

test "a temperature is never rounded or clamped to fit" {
  word = each("100.1", "-100.1", "8.04", "NaN", "-", "99999999999999999999")
  expect parse_reading("{word} 4 20 shut idle") fails Rejection.bad("temperature")
}

test "a batch's header is checked" {
  (line, part) = each(
    ("BATCH t/1 1 2026-01-01T00:00:00Z 1", "name"),
    ("BATCH t1 0 2026-01-01T00:00:00Z 1", "compartment"),
    ("BATCH t1 9 2026-01-01T00:00:00Z 1", "compartment"),
    ("BATCH t1 1 2026-01-01T00:00:30Z 1", "time"),
    ("BATCH t1 1 2019-12-31T23:59:00Z 1", "time"),
    ("BATCH t1 1 2026-01-01T00:00:00Z 0", "count"),
    ("BATCH t1 1 2026-01-01T00:00:00Z 1441", "count"),
  )
  expect parse_request(line) fails Rejection.bad(part)
}

test "no line makes a parser panic" (line: List<u8>) {
  _ = parse_request(line) catch _ {}
  _ = parse_reading(line) catch _ {}
}

test "a period runs forward, for at most 90 days" {
  expect parse_period("2026-01-01T00:00:00Z", "2026-04-01T00:00:00Z").size() == 90 * 1440
  to = each("2025-12-31T00:00:00Z", "2026-01-01T00:00:00Z", "2026-04-01T00:01:00Z")
  expect parse_period("2026-01-01T00:00:00Z", to) fails Rejection.bad("period")
}

test "a trip has one range for each loaded compartment" {
  begin = "BEGIN t1 run 2026-01-01T00:00:00Z"
  expect parse_request("{begin} 2:-25:-18 1:2:8") is :begin_trip(_, _, trip)
    and trip.loads == [samples.chilled, Load { compartment: 2, low: -25, high: -18 }]
  expect parse_request(begin) fails Rejection.unknown
  expect parse_request("{begin} {each("1:8:2", "1:2", "1:2:8 1:0:9")}") fails Rejection.bad("load")
}

test "a trip may have a load in all eight compartments" {
  ranges = List.filled_by(8, i => "{i + 1}:2:8").join(" ")
  expect parse_request("BEGIN t1 run 2026-01-01T00:00:00Z {ranges}") is :begin_trip(_, _, trip)
    and trip.loads.size == 8
}

test "a sign-off has one of three decisions, and a count" {
  expect parse_request("SIGNOFF t1 a mistake 0") == :sign_off("t1", "a", :mistake, 0, none)
  expect parse_request("SIGNOFF t1 a maybe -1") fails Rejection.bad("decision")
  count = each("-1", "1.0", "many", "99999999999999999999")
  expect parse_request("SIGNOFF t1 a accepted {count}") fails Rejection.bad("count")
}

test "a sign-off may also have an end, which is read as END's is" {
  end = "2026-01-01T00:00:00Z"
  expect parse_request("SIGNOFF t1 a mistake 0 {end}")
    == :sign_off("t1", "a", :mistake, 0, minutes.parse(end))
  expect parse_request("SIGNOFF t1 a mistake 0 {end} {end}") fails Rejection.unknown
  unreadable = each("noon", "2026-01-01T00:00:30Z", "2019-12-31T23:59:00Z")
  expect parse_request("SIGNOFF t1 a mistake 0 {unreadable}") fails Rejection.bad("time")
}
