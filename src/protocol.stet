// Parses the lines that clients send. README.md describes them.
import time
import ./minutes { Day, Minute, Span }
import ./readings {
  Celsius, Compartment, CompartmentNumber, Compressor, Door, Name, Reading, Temperature,
}
import ./rejection { Rejection }
import ./trips { Decision, Load, Trip }

// An earlier time comes from a clock that has been reset.
const earliest_minute = minutes.parse("2020-01-01T00:00:00Z") else panic("that's a time")

pub type BatchSize = Int where 1 <= it <= minutes.day

// The first line of a batch. A line follows for each of its minutes.
pub data BatchHeader { compartment: Compartment, start: Minute, size: BatchSize }

pub type Query =
  | readings(Compartment, Span)
  | episodes(Compartment, Span)
  | report(trailer: Name, name: Name)
  | trips(trailer: Name, after: Name?)
  | attention
  | trend(trailer: Name, last_day: Day?)
  | worsening(last_day: Day?)

pub type Request =
  | batch(BatchHeader)
  | begin_trip(trailer: Name, name: Name, trip: Trip)
  | end_trip(trailer: Name, name: Name, end: Minute)
  | amend_trip(trailer: Name, name: Name, end: Minute)
  | sign_off(trailer: Name, name: Name, decision: Decision, breaches: Int, end: Minute?)
  | query(Query)

pub fn parse_request(line: [u8]) -> Request {
  text = line.utf8() else fail Rejection.unknown
  words = text.words().list()
  match words {
    ["BATCH", trailer, number, start, size] => :batch(BatchHeader {
      compartment: parse_compartment(trailer, number),
      start: parse_time(start),
      size: BatchSize.of(parse_number(size, "count")) else fail Rejection.bad("count"),
    })
    ["BEGIN", trailer, name, start, _, ..] =>
      :begin_trip(parse_name(trailer), parse_name(name), parse_trip(start, words[4..]))
    ["END", trailer, name, end] => :end_trip(parse_name(trailer), parse_name(name), parse_time(end))
    ["AMEND", trailer, name, end] =>
      :amend_trip(parse_name(trailer), parse_name(name), parse_time(end))
    ["SIGNOFF", trailer, name, decision, breaches, ..] if words.size <= 6 => :sign_off(
      parse_name(trailer),
      parse_name(name),
      Decision.from_name(decision) else fail Rejection.bad("decision"),
      parse_breaches(breaches),
      if words.get(5) is some(end) { parse_time(end) } else { none },
    )
    ["READINGS", trailer, number, from, to] =>
      :query(:readings(parse_compartment(trailer, number), parse_period(from, to)))
    ["EPISODES", trailer, number, from, to] =>
      :query(:episodes(parse_compartment(trailer, number), parse_period(from, to)))
    ["REPORT", trailer, name] => :query(:report(parse_name(trailer), parse_name(name)))
    ["TRIPS", trailer] => :query(:trips(parse_name(trailer), none))
    ["TRIPS", trailer, after] => :query(:trips(parse_name(trailer), parse_name(after)))
    ["ATTENTION"] => :query(:attention)
    ["TREND", trailer] => :query(:trend(parse_name(trailer), none))
    ["TREND", trailer, date] => :query(:trend(parse_name(trailer), parse_day(date)))
    ["WORSENING"] => :query(:worsening(none))
    ["WORSENING", date] => :query(:worsening(parse_day(date)))
    else => fail Rejection.unknown
  }
}

// Returns none for "-", which stands for a minute that has no reading.
pub fn parse_reading(line: [u8]) -> Reading? {
  text = line.utf8() else fail Rejection.bad("reading")
  match text.words().list() {
    ["-"] => none
    [air, setpoint, outdoor, door, compressor] => Reading {
      air: parse_temperature(air),
      setpoint: parse_temperature(setpoint),
      outdoor: if outdoor == "-" { none } else { parse_temperature(outdoor) },
      door: Door.from_name(door) else fail Rejection.bad("door"),
      compressor: Compressor.from_name(compressor) else fail Rejection.bad("compressor"),
    }
    else => fail Rejection.bad("reading")
  }
}

fn parse_trip(start: Str, load_words: [Str]) -> Trip {
  var loads = List<Load>()
  for word in load_words {
    load = parse_load(word)
    if loads.any(other => other.compartment == load.compartment) { fail Rejection.bad("load") }
    loads.push(load)
  }

  Trip { start: parse_time(start), loads: loads.sorted_by(load => load.compartment) }
}

// Reads a compartment and its range, as in "1:2.0:8.0".
fn parse_load(word: Str) -> Load {
  [number, low_word, high_word] = word.split(':').list() else fail Rejection.bad("load")
  low = parse_temperature(low_word)
  high = parse_temperature(high_word)
  if low > high { fail Rejection.bad("load") }
  Load { compartment: parse_compartment_number(number), low, high }
}

fn parse_compartment(trailer: Str, number: Str) -> Compartment {
  Compartment { trailer: parse_name(trailer), number: parse_compartment_number(number) }
}

fn parse_compartment_number(word: Str) -> CompartmentNumber {
  CompartmentNumber.of(parse_number(word, "compartment")) else fail Rejection.bad("compartment")
}

fn parse_name(word: Str) -> Name { Name.of(word) else fail Rejection.bad("name") }

fn parse_number(word: Str, part: Str) -> Int { word.to_int() else fail Rejection.bad(part) }

fn parse_breaches(word: Str) -> Int {
  breaches = parse_number(word, "count")
  if breaches < 0 { fail Rejection.bad("count") }
  breaches
}

fn parse_temperature(word: Str) -> Temperature {
  degrees = Celsius.read(word) else fail Rejection.bad("temperature")
  Temperature.of(degrees) else fail Rejection.bad("temperature")
}

fn parse_time(word: Str) -> Minute {
  minute = minutes.parse(word) else fail Rejection.bad("time")
  if minute < earliest_minute { fail Rejection.bad("time") }
  minute
}

fn parse_day(word: Str) -> Day {
  time.Date.parse(word)?.day_number() else fail Rejection.bad("date")
}

fn parse_period(from_word: Str, to_word: Str) -> Span {
  from = parse_time(from_word)
  to = parse_time(to_word)
  if not (0 < to - from <= minutes.max_period) { fail Rejection.bad("period") }
  Span { from, to }
}
