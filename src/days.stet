// Keeps a summary of each compartment's days, for the trends.
part of state

// Returns each compartment that has a summary for any day.
pub fn State.summarized_compartments(self) -> List<Compartment> {
  var found = List<Compartment>(), next = @days.all().limit(1).keys()
  while next is [(trailer, number, _)] {
    found.push(Compartment { trailer, number })
    next = @days.all().after((trailer, number)).limit(1).keys()
  }

  found
}

// Whether any day has a recovery or a stall. A late reading can leave a day's row empty, and that
// mustn't count, since the same readings in another order would have made no row.
pub fn State.has_summaries(self, compartment: Compartment) -> Bool {
  rows = @days.all().under((compartment.trailer, compartment.number))
  rows.any(row => row.value() != DaySummary {})
}

// Returns the summaries from `first` through `last`.
pub fn State.summaries(
  self,
  compartment: Compartment,
  first: Day,
  last: Day,
) -> List<(Day, DaySummary)> {
  Compartment { trailer, number } = compartment
  rows = @days.all().from((trailer, number, first)).through((trailer, number, last))
  rows.map(row => (row.key().2, row.value()))
}

spec fn State.summary_on(self, compartment: Compartment, number: Day) -> DaySummary {
  @days.row((compartment.trailer, compartment.number, number)) else DaySummary {}
}

// The day's stored summary is what its stored readings give.
spec fn State.is_fresh(self, compartment: Compartment, number: Day) -> Bool {
  any history: History {
    @is_history_for(compartment, number, history)
      and recoveries.summarize(history, minutes.whole_day(number))
        == @summary_on(compartment, number)
  }
}

spec fn State.is_history_for(
  self,
  compartment: Compartment,
  number: Day,
  history: History,
) -> Bool {
  history.start == number * 1440 - recoveries.look_back
    and history.readings.size == recoveries.look_back + 1440
    and every i, line in history.readings {
      line == stored_at(@hours, compartment, history.start + i)
    }
}

// Whether the day's summary is made from any of these minutes.
spec fn depends_on(number: Day, from: Int, to: Int) -> Bool {
  number * 1440 - recoveries.look_back < to and from < (number + 1) * 1440
}

// Each of the compartment's days that depends on the minutes is fresh. Any other day in the fleet
// is either fresh or as it was.
spec fn State.is_refreshed(self, earlier: State, changed: Compartment, from: Int, to: Int) -> Bool {
  every compartment: Compartment {
    every number: Day {
      @is_fresh(compartment, number)
        or (not (compartment == changed and depends_on(number, from, to))
          and @summary_on(compartment, number) == earlier.summary_on(compartment, number))
    }
  }
}

// Summarizes each day that depends on the minutes in `changed`.
fn State.summarize_days(edit self, compartment: Compartment, changed: Span) {
  claim @is_refreshed(old self, compartment, changed.from, changed.to)

  first = minutes.day_of(changed.from)
  for number in first..minutes.day_of(changed.to + recoveries.look_back) + 1 {
    invariant every other: Compartment {
      every day: Day {
        if other == compartment and first <= day < number {
          @is_fresh(other, day)
        } else {
          @summary_on(other, day) == (old self).summary_on(other, day)
        }
      }
    }

    @summarize_day(compartment, number)
  }
}

fn State.summarize_day(edit self, compartment: Compartment, number: Day) {
  claim @is_fresh(compartment, number)
  claim every other: Compartment {
    every day: Day {
      (other == compartment and day == number)
        or @summary_on(other, day) == (old self).summary_on(other, day)
    }
  }

  day = minutes.whole_day(number)
  history = @history(compartment, Span { from: day.from - recoveries.look_back, to: day.to })
  summary = recoveries.summarize(history, day)
  key = (compartment.trailer, compartment.number, number)
  if summary != (@days.get(key) else DaySummary {}) { @days.put(key, summary) }
}
