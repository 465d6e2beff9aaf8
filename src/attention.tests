import ./queries
import ./readings { CompartmentNumber, History, Reading }
import ./samples { chilled, reading, repeated }
import ./stores { enter_trip, upload }
import ./trips { Decision, Load, Signoff }

// The stories begin shortly before a midnight, so that most of them span two days.
const start = 100 * minutes.day - 8
const later = 200 * minutes.day

fn cold(count: Int) -> List<Reading?> { repeated(count, reading(4)) }

fn warm(count: Int) -> List<Reading?> { repeated(count, reading(9)) }

fn frosty(count: Int) -> List<Reading?> { repeated(count, reading(1)) }

fn absent(count: Int) -> List<Reading?> { repeated(count, none) }

const two_loads = [chilled, Load { ..chilled, compartment: 2 }]

// Uploads the readings, and enters a trip that covers just those.
fn drive(
  edit state: State,
  trailer: Name,
  name: Name,
  lines: [Reading?],
  loads: [Load] = [chilled],
) {
  upload(edit state, start, lines, trailer)
  enter_trip(edit state, trailer, name, start, start + lines.size, loads)
}

fn sign(
  edit state: State,
  trailer: Name,
  name: Name,
  breaches: Int,
  decision: Decision = :accepted,
) {
  signoff = Signoff { decision, member: "ann", at: later, breaches }
  state.sign_off(trailer, name, signoff, state.trip(trailer, name).end)
}

fn listed(state: State, now: Minute = later) -> List<Text> { queries.run(state, :attention, now) }

fn small_fleet() -> State {
  var state = State.new()
  drive(edit state, "t1", "a", cold(5) + warm(10) + cold(5) + warm(10) + cold(5))
  drive(edit state, "t2", "b", cold(5) + warm(8) + absent(2) + frosty(4) + cold(5))
  drive(edit state, "t3", "c", cold(5) + absent(3) + cold(5))
  drive(edit state, "t3", "d", cold(5))
  state
}

// ## The list

test "the longest run comes first, and a missing minute neither counts nor ends one" {
  expect listed(small_fleet()) == [
    "attention t2 b out_of_range longest=12 breaches=12 out_of_range=12 missing=2 ended=yes",
    "attention t1 a out_of_range longest=10 breaches=20 out_of_range=20 missing=0 ended=yes",
    "attention t3 c incomplete longest=0 breaches=0 out_of_range=0 missing=3 ended=yes",
  ]
}

test "an incomplete trip leaves the list once its gap is filled with cold readings" {
  var state = small_fleet()
  upload(edit state, start, cold(13), "t3")
  expect listed(state) == listed(small_fleet())[..2]
}

test "a trip that hasn't ended is judged by its latest readings" {
  cases: List<(List<Reading?>, Text?)> = [
    (cold(41), none),
    (cold(40), "silent longest=0 breaches=0 out_of_range=0 missing=60"),
    (cold(39) + warm(1), "still_out longest=1 breaches=1 out_of_range=1 missing=60"),
    (cold(39) + warm(1) + cold(1), "out_of_range longest=1 breaches=1 out_of_range=1 missing=59"),
    (cold(100) + warm(5), none),  // The truck's clock is fast.
    (absent(100) + cold(5), "silent longest=0 breaches=0 out_of_range=0 missing=100"),
  ]
  for (lines, expected) in cases {
    var state = State.new()
    enter_trip(edit state, "t1", "run", start)
    upload(edit state, start, lines)
    expect listed(state, start + 100)
      == [expected].filter_map(rest => some("attention t1 run {try rest} ended=no"))
  }
}

test "a trip with no readings is silent at 60 minutes, and overdue after 90 days" {
  var state = State.new()
  enter_trip(edit state, "t1", "run", start)
  for age in [-5, 0, 59] { expect listed(state, start + age) == [] }

  counts = "longest=0 breaches=0 out_of_range=0"
  expect listed(state, start + 60) == ["attention t1 run silent {counts} missing=60 ended=no"]
  expect listed(state, start + 90 * minutes.day)
    == ["attention t1 run silent {counts} missing=129600 ended=no"]
  expect listed(state, start + 91 * minutes.day)
    == ["attention t1 run overdue {counts} missing=129600 ended=overdue"]
}

// The trailer, trip and reason of each line.
fn order_of(lines: [Text]) -> List<Text> { lines.map(line => line.words().list()[1..4].join(" ")) }

test "the reason counts for more than the length of a run" {
  var state = State.new()
  drive(edit state, "t1", "a", absent(100))
  drive(edit state, "t2", "b", warm(50))
  upload(edit state, start, warm(20) + cold(1), "t3")
  enter_trip(edit state, "t3", "c", start)
  upload(edit state, start, cold(100), "t4")
  upload(edit state, start, warm(10), "t4", number: 2)
  enter_trip(edit state, "t4", "d", start, loads: two_loads)
  enter_trip(edit state, "t5", "e", start - 90 * minutes.day)
  drive(edit state, "t6", "f", absent(1))
  sign(edit state, "t6", "f", 0)
  upload(edit state, start, warm(1), "t6")
  expect order_of(listed(state, start + 100)) == [
    "t5 e overdue", "t4 d still_out", "t3 c silent", "t6 f reopened", "t2 b out_of_range",
    "t1 a incomplete",
  ]
}

test "ties go by missing minutes, and then by trailer and trip in ASCII order" {
  var state = State.new()
  upload(edit state, start, warm(30), "t2")
  for name in ["x", "Y"] { enter_trip(edit state, "t2", name, start + 10, start + 20) }

  drive(edit state, "t10", "z", warm(10))
  drive(edit state, "t3", "w", warm(10) + absent(1))
  expect listed(state).all(line => line.contains(" longest=10 "))
  expect order_of(listed(state))
    == ["t3 w", "t10 z", "t2 Y", "t2 x"].map(trip => "{trip} out_of_range")
}

// ## Signing off

test "any decision takes a trip off the list, until it has another breach" {
  decision = each(Decision.all)
  var state = small_fleet()
  for (trailer, name, breaches) in [("t1", "a", 20), ("t2", "b", 12), ("t3", "c", 0)] {
    sign(edit state, trailer, name, breaches, decision)
  }

  expect listed(state) == []
  upload(edit state, start, absent(13) + cold(2), "t2")
  expect listed(state) == []

  upload(edit state, start, absent(5) + cold(1) + warm(1) + cold(1), "t3")
  expect listed(state)
    == ["attention t3 c reopened longest=1 breaches=1 out_of_range=1 missing=0 ended=yes"]
  expect sign(edit state, "t3", "c", 0, decision) fails :changed
  sign(edit state, "t3", "c", 1, decision)
  expect listed(state) == []
}

test "another load's breach reopens a trip, even in a minute that was already out of range" {
  (second, counts) = each(
    (warm(4) + cold(6), "breaches=8 out_of_range=4"),
    (cold(4) + warm(3) + cold(3), "breaches=7 out_of_range=7"),
  )
  var state = State.new()
  drive(edit state, "t1", "a", warm(4) + cold(6), two_loads)
  expect listed(state)
    == ["attention t1 a out_of_range longest=4 breaches=4 out_of_range=4 missing=10 ended=yes"]
  sign(edit state, "t1", "a", 4)
  expect listed(state) == []

  upload(edit state, start, second, number: 2)
  expect listed(state) == ["attention t1 a reopened longest=4 {counts} missing=0 ended=yes"]
}

test "a trip that stayed cold can be signed off, and one that's overdue can't" {
  var state = small_fleet()
  sign(edit state, "t3", "d", 0)
  expect listed(state) == listed(small_fleet())
  enter_trip(edit state, "t4", "e", start)
  expect sign(edit state, "t4", "e", 0) fails :open
}

// ## Amended ends

fn amend(edit state: State, trailer: Name, name: Name, offset: Int) {
  state.amend_trip(trailer, name, start + offset, "ann", later)
}

test "a trip that's extended past midnight counts the readings that then arrive" {
  var state = State.new()
  upload(edit state, start - 2, cold(10), "t3")
  enter_trip(edit state, "t3", "c", start - 2, start + 3)  // It begins at 23:50.
  expect listed(state) == []

  amend(edit state, "t3", "c", 18)
  expect listed(state)
    == ["attention t3 c incomplete longest=0 breaches=0 out_of_range=0 missing=10 ended=yes"]
  upload(edit state, start + 8, warm(4) + cold(6), "t3")
  expect listed(state)
    == ["attention t3 c out_of_range longest=4 breaches=4 out_of_range=4 missing=0 ended=yes"]
}

test "amending a trip leaves its twin as it was" {
  var state = State.new()
  for name in ["x", "y"] { drive(edit state, "t5", name, warm(10)) }
  report = queries.run(state, :report("t5", "y"), later)

  amend(edit state, "t5", "x", 1)
  expect queries.run(state, :report("t5", "y"), later) == report
  expect listed(state) == [
    "attention t5 y out_of_range longest=10 breaches=10 out_of_range=10 missing=0 ended=yes",
    "attention t5 x out_of_range longest=1 breaches=1 out_of_range=1 missing=0 ended=yes",
  ]
}

// The first word of each line of a trip's report.
fn outline(state: State, trailer: Name, name: Name) -> Text {
  queries.run(state, :report(trailer, name), later).map(line => "{line.cut(' ').0}").join(" ")
}

test "a later end reopens a trip only if it takes in another breach" {
  var state = State.new()
  upload(edit state, start, cold(5) + warm(4) + cold(11) + warm(3) + cold(7), "t4")
  drive(edit state, "t4", "d", absent(10))
  sign(edit state, "t4", "d", 4)
  amend(edit state, "t4", "d", 20)
  expect listed(state) == []

  amend(edit state, "t4", "d", 30)
  expect listed(state)
    == ["attention t4 d reopened longest=4 breaches=7 out_of_range=7 missing=0 ended=yes"]
  expect sign(edit state, "t4", "d", 4) fails :changed
  sign(edit state, "t4", "d", 7)
  expect listed(state) == []
  expect outline(state, "t4", "d") == "trip compartment cause amended amended signoff signoff"
}

// Each half of this trip of 20 minutes begins with three missing, and then has two breaches.
fn signed_with_gaps() -> State {
  half = absent(3) + warm(2) + cold(5)
  var state = State.new()
  drive(edit state, "t1", "a", half + half)
  sign(edit state, "t1", "a", 4)
  state
}

test "breaches that were cut off don't hide a late one, whichever came first" {
  (count, is_amended_first) = (each(1, 2, 3), each(false, true))
  var state = signed_with_gaps()
  if is_amended_first {
    amend(edit state, "t1", "a", 10)
    expect listed(state) == []
  }

  upload(edit state, start, warm(count))
  amend(edit state, "t1", "a", 10)
  expect order_of(listed(state)) == ["t1 a reopened"]

  // With two late breaches, this has the decision and number of the first sign-off.
  for _ in 0..2 { sign(edit state, "t1", "a", 2 + count) }
  expect listed(state) == []
  expect outline(state, "t1", "a").ends_with(" amended signoff signoff")
}

test "a late breach reopens a trip only while it's within it" {
  var state = signed_with_gaps()
  upload(edit state, start + 10, warm(1))
  for end in [10, 11, 4, 20, 10] {
    amend(edit state, "t1", "a", end)
    expect order_of(listed(state)) == if end > 10 { ["t1 a reopened"] } else { [] }
  }
}

test "a trip that gets its old end back can be signed off as it was before" {
  var state = signed_with_gaps()
  amend(edit state, "t1", "a", 10)
  signoff = Signoff { decision: :accepted, member: "bob", at: later, breaches: 2 }
  state.sign_off("t1", "a", signoff, start + 10)
  amend(edit state, "t1", "a", 20)
  expect order_of(listed(state)) == ["t1 a reopened"]
  sign(edit state, "t1", "a", 4)
  expect listed(state) == []
}

// ## Against a plain count

type Air = absent | cold | warm | frosty

// The steps' times are on this grid, which has minutes on both sides of three midnights.
const grid = [-70, -2, -1, 0, 1, 3, 700, 1_439, 1_440, 1_441, 2_879, 2_880, 2_882, 2_900, 2_940]
const midnight = 100 * minutes.day

type Point = Int where 0 <= it < 15
type Few = Int where 0 <= it <= 2

// Every step is on one trailer, and a trip is known by its number.
type Step =
  | upload(is_back: Bool, from: Point, to: Point, air: Air)
  | begin(trip: Few, at: Point, loads: Few)
  | end(trip: Few, at: Point)
  | amend(trip: Few, to: Point)
  | sign(trip: Few)
  | catch_up(now: Point)

type Steps = List<Step> where it.size <= 24

data PlainTrip { trip: Trip, signed: Set<(Int, Minute)>? = none }

// The readings are by compartment and minute. A sign-off is the breaches that it counted.
data Plain {
  airs: Map<(Int, Minute), readings.Celsius> = Map(),
  trips: Map<Int, PlainTrip> = Map(),
}

fn Plain.is_out(self, load: Load, minute: Minute) -> Bool {
  @airs.get((load.compartment, minute)) is some(air) and not (load.low <= air <= load.high)
}

fn Plain.breaches(self, trip: Trip, end: Minute) -> Set<(Int, Minute)> {
  var found = Set<(Int, Minute)>()
  for load in trip.loads {
    for minute in trip.start..end {
      if @is_out(load, minute) { found.add((load.compartment, minute)) }
    }
  }

  found
}

fn Plain.line(self, number: Int, entry: PlainTrip, now: Minute) -> Text? {
  trip = entry.trip
  end = trip.end else now
  var longest = 0, is_still_out = false, has_gone_silent = false, gaps = Set<Minute>()
  for load in trip.loads {
    var run = 0, latest: Minute? = none
    for minute in trip.start..end {
      if not @airs.has((load.compartment, minute)) {
        gaps.add(minute)
        continue
      }

      run = if @is_out(load, minute) { run + 1 } else { 0 }
      longest = max(longest, run)
      latest = minute
    }

    if latest is some(minute) and @is_out(load, minute) { is_still_out = true }
    if (latest else trip.start - 1) < now - 60 { has_gone_silent = true }
  }

  breaches = @breaches(trip, end)
  reasons = [
    ("still_out", trip.end is none and is_still_out),
    ("silent", trip.end is none and has_gone_silent),
    ("reopened", entry.signed is some(counted) and not counted.has_all(breaches)),
    ("out_of_range", entry.signed is none and breaches.size > 0),
    ("incomplete", entry.signed is none and trip.end is not none and gaps.size > 0),
  ]
  reason = try reasons.first_where(((_, fits)) => fits)
  out = Set.of(breaches.map(((_, minute)) => minute)).size
  counts = "longest={longest} breaches={breaches.size} out_of_range={out} missing={gaps.size}"
  "attention t1 {number} {reason.0} {counts} ended={if trip.end is none { "no" } else { "yes" }}"
}

fn Step.apply(self, edit state: State, edit plain: Plain) {
  match self {
    :upload(is_back, from, to, kind) => {
      number: CompartmentNumber = if is_back { 2 } else { 1 }
      air: readings.Celsius = match kind {
        :absent => return
        :cold => 4
        :warm => 9
        :frosty => 1
      }

      var batch = History { start: midnight + grid[min(from, to)], readings: [] }
      for minute in batch.start..=midnight + grid[max(from, to)] {
        batch.readings.push(reading(plain.airs.get_or_insert((number, minute), air)))
      }

      upload(edit state, batch.start, batch.readings, number: number)
    }
    :begin(number, at, choice) => {
      back = Load { compartment: 2, low: 0, high: 8 }
      loads: List<List<Load>> = [[chilled], [Load { ..chilled, high: 9 }], [chilled, back]]
      if plain.trips.has(number) { return }
      plain.trips[number] = PlainTrip {
        trip: Trip { start: midnight + grid[at], loads: loads[choice] },
      }

      state.begin_trip("t1", "{number}", plain.trips[number].trip, later)
    }
    :end(number, at) => {
      edit entry = plain.trips.get(number) else return
      end = midnight + grid[at]
      if entry.trip.end is not none or end <= entry.trip.start { return }
      entry.trip.end = end
      state.end_trip("t1", "{number}", end, later)
    }
    :amend(number, to) => {
      edit entry = plain.trips.get(number) else return
      end = midnight + grid[to]
      if entry.trip.end is none or end <= entry.trip.start { return }
      entry.trip.end = end
      state.amend_trip("t1", "{number}", end, "ann", later)
    }
    :sign(number) => {
      trip = plain.trips.get(number)?.trip else return
      counted = plain.breaches(trip, trip.end else return)
      sign(edit state, "t1", "{number}", counted.size)
      plain.trips[number].signed = counted
    }
    :catch_up(now) => {
      for (trailer, leg) in state.unsaved_legs(_ => true, midnight + grid[now]) {
        state.save_leg(trailer, leg)
      }
    }
  }
}

fn expect_plain_list(steps: [Step], now: Minute) {
  var state = State.new(), plain = Plain {}
  for step in steps {
    step.apply(edit state, edit plain)
    expected = plain.trips.filter_map((number, entry) => plain.line(number, entry, now))
    expect listed(state, now).sorted() == expected.sorted()
  }
}

test "the list agrees with a plain count, in any order of uploads, trips and sign-offs" (
  steps: Steps,
  asked_at: Point,
) {
  expect_plain_list(steps, midnight + grid[asked_at])
}

// Those steps seldom sign, amend and fill the same trip, so these do nothing else.
type Near = Int where 1 <= it <= 5
type Revision = breach(is_back: Bool, at: Near) | amend(to: Near) | sign

test "the list agrees with a plain count, however a trip is amended, signed off and filled in" (
  revisions: [Revision; 30],
) {
  var steps: List<Step> = [:begin(0, 0, 2), :end(0, 5)]
  for revision in revisions {
    steps.push(match revision {
      :breach(is_back, at) => :upload(is_back, at, at, :warm)
      :amend(to) => :amend(0, to)
      :sign => :sign(0)
    })
  }

  expect_plain_list(steps, midnight + grid[5])
}
