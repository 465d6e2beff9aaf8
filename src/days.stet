// Keeps a summary of each compartment's days, for the trends.
part of state

// Returns each compartment that has a summary for any day.
pub fn State.summarized_compartments(self) -> List<Compartment> {
  var found = List<Compartment>(), next = @days.all().limit(1).keys()
  while next is [(trailer, number, _)] {
    found.push(Compartment { trailer, number })
    next = @days.all().after((trailer, number)).limit(1).keys()
  }

  found
}

// Whether any day has a recovery or a stall. A late reading can leave a day's row empty, and that
// mustn't count, since the same readings in another order would have made no row.
pub fn State.has_summaries(self, compartment: Compartment) -> Bool {
  rows = @days.all().under((compartment.trailer, compartment.number))
  rows.any(row => row.value() != DaySummary {})
}

// Returns the summaries from `first` through `last`.
pub fn State.summaries(
  self,
  compartment: Compartment,
  first: Day,
  last: Day,
) -> List<(Day, DaySummary)> {
  Compartment { trailer, number } = compartment
  rows = @days.all().from((trailer, number, first)).through((trailer, number, last))
  rows.map(row => (row.key().2, row.value()))
}

// Summarizes each day that depends on the minutes in `changed`.
fn State.summarize_days(edit self, compartment: Compartment, changed: Span) {
  for number in minutes.day_of(changed.from)..=minutes.day_of(changed.to + recoveries.look_back) {
    day = minutes.whole_day(number)
    history = @history(compartment, Span { from: day.from - recoveries.look_back, to: day.to })
    summary = recoveries.summarize(history, day)
    key = (compartment.trailer, compartment.number, number)
    if summary != (@days.get(key) else DaySummary {}) { @days.put(key, summary) }
  }
}
