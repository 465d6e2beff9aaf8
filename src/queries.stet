// Answers the staff's questions. Nothing here changes the State.
import ./attention { Notice }
import ./breakdowns { Breakdown }
import ./causes { Cause }
import ./episodes { Episode }
import ./minutes { Day, Minute, Span }
import ./protocol { Query }
import ./readings { Compartment, History, Name, Reading }
import ./reports { Report }
import ./state { State, stored_at }
import ./tallies { Tally }
import ./trends { Trend }
import ./trips { Amendment, Load, Signoff, Trip }

const trips_per_page = 50

// Returns the lines of the answer.
pub fn run(state: State, query: Query, now: Minute) -> List<Text> {
  match query {
    :readings(compartment, span) => list_readings(state, compartment, span)
    :episodes(compartment, span) => list_episodes(state, compartment, span)
    :trend(trailer, last_day) => list_trends(state, trailer, last_day else minutes.day_of(now))
    :worsening(last_day) => list_worsening(state, last_day else minutes.day_of(now))
    :report(trailer, name) => report(state, trailer, name, now)
    :attention => attention.list(state, now).map(notice => attention_line(notice, now))
    :trips(trailer, after) => {
      page = state.trips_of(trailer, after, trips_per_page)
      page.map(
        ((name, trip)) => trip_line(name, trip, state.tally_from_readings(trailer, trip, now), now)
      )
    }
  }
}

fn span_text(span: Span) -> Text {
  "from={minutes.format(span.from)} to={minutes.format(span.to)}"
}

fn yes_or_no(is_so: Bool) -> Str {
  if is_so { "yes" } else { "no" }
}

// ## Readings

fn list_readings(state: State, compartment: Compartment, span: Span) -> List<Text> {
  var lines = List<Text>()
  for offset, reading in state.history(compartment, span).readings {
    if reading is some(stored) {
      lines.push("{minutes.format(span.from + offset)} {reading_text(stored)}")
    }
  }

  lines
}

fn reading_text(reading: Reading) -> Text {
  outdoor = reading.outdoor?.text() else "-"
  "{reading.air} {reading.setpoint} {outdoor} {reading.door.name} {reading.compressor.name}"
}

// ## Episodes

fn list_episodes(state: State, compartment: Compartment, span: Span) -> List<Text> {
  (history, found) = find_episodes(state, compartment, span)
  found.map(episode => episode_line(history, episode))
}

// Returns the episodes that overlap the span, after the history that they were cut from. The claims
// are about all the stored readings, and not just those that were fetched.
fn find_episodes(state: State, compartment: Compartment, span: Span) -> (History, List<Episode>) {
  spec listed = result.1
  claim episodes.are_in_order(listed)
  claim every episode in listed { episode.span.from < span.to and span.from < episode.span.to }

  // **Episodes** are listed in full, unless the air stays warm for 90 days beyond the span.
  spec is_endless = state.is_warm_throughout(compartment, span.from - 90 * 1440, span.from)
    or state.is_warm_throughout(compartment, span.to, span.to + 90 * 1440)
  claim if not is_endless {
    every episode in listed {
      episode.is_true_to(minute => stored_at(state.stored_hours(), compartment, minute))
    }
  }

  // None is left out, even if it only goes past two degrees outside the span.
  claim every minute in span.from..span.to {
    every past_two: Int {
      if (past_two == minute or not is_endless)
          and episodes.is_above(stored_at(state.stored_hours(), compartment, past_two), 2)
          and state.is_warm_throughout(
            compartment,
            min(minute, past_two),
            max(minute, past_two) + 1,
          ) {
        any episode in listed { episode.span.from <= minute < episode.span.to }
      }
    }
  }

  history = state.history_around(compartment, span)
  found = episodes.cut(history).filter(episode => episode.span.overlap(span).size() > 0)
  (history, found)
}

fn episode_line(history: History, episode: Episode) -> Text {
  size = "minutes={episode.span.size()} peak={episode.warmest_air(history)}"
  cause = causes.cause_of(history, episode)
  "episode {cause.name} {size} {span_text(episode.span)} whole={yes_or_no(episode.is_whole())}"
}

// ## Trips

fn trip_line(name: Name, trip: Trip, tally: Tally, now: Minute) -> Text {
  times = "{span_text(trip.span(now))} {ended_text(trip, now)}"
  "trip {name} {tally.verdict(trip).name} {counts_text(tally)} {times}"
}

fn counts_text(tally: Tally) -> Text { "out_of_range={tally.out_of_range} missing={tally.missing}" }

fn ended_text(trip: Trip, now: Minute) -> Text {
  ended = if trip.is_overdue(now) { "overdue" } else { yes_or_no(trip.end is not none) }
  "ended={ended}"
}

fn attention_line(notice: Notice, now: Minute) -> Text {
  Notice { trailer, name, trip, reason, tally } = notice
  runs = "longest={tally.longest()} breaches={tally.breaches()}"
  "attention {trailer} {name} {reason.name} {runs} {counts_text(tally)} {ended_text(trip, now)}"
}

fn report(state: State, trailer: Name, name: Name, now: Minute) -> List<Text> {
  trip = state.trip(trailer, name)
  Report { tally, parts } = reports.of(state, trailer, trip, now)
  var lines: List<Text> = [trip_line(name, trip, tally, now)]
  for i, part in parts { lines.append(load_lines(trip.loads[i], part)) }
  lines + trip.amendments.map(amendment_line) + state.signoffs_of(trailer, name).map(signoff_line)
}

fn amendment_line(amendment: Amendment) -> Text {
  Amendment { member, at, was } = amendment
  "amended by={member} at={minutes.format(at)} was={minutes.format(was)}"
}

fn signoff_line(signoff: Signoff) -> Text {
  Signoff { decision, member, at, breaches } = signoff
  "signoff {decision.name} by={member} at={minutes.format(at)} breaches={breaches}"
}

fn load_lines(load: Load, breakdown: Breakdown) -> List<Text> {
  Breakdown { in_range, too_warm, too_cold, missing, by_cause, no_episode, gaps } = breakdown
  number = load.compartment
  counts = "in_range={in_range} too_warm={too_warm} too_cold={too_cold} missing={missing}"
  var lines: List<Text> = ["compartment {number} low={load.low} high={load.high} {counts}"]
  for cause in Cause.all {
    share = by_cause[Int(cause)]
    if share > 0 { lines.push("cause {number} {cause.name} minutes={share}") }
  }

  if no_episode > 0 { lines.push("cause {number} no_episode minutes={no_episode}") }
  for gap in gaps { lines.push("gap {number} {span_text(gap)}") }
  lines
}

// ## Trends

fn trend_of(state: State, compartment: Compartment, last_day: Day) -> Trend {
  summaries = state.summaries(compartment, last_day + 1 - trends.days_compared, last_day)
  trends.assess(summaries, last_day)
}

fn list_trends(state: State, trailer: Name, last_day: Day) -> List<Text> {
  var lines = List<Text>()
  for number in 1..=readings.max_compartments {
    compartment = Compartment { trailer, number }
    if not state.has_summaries(compartment) { continue }
    trend = trend_of(state, compartment, last_day)
    lines.push(trend_line(compartment, trend))
    for week in trend.weeks {
      ending = minutes.format_day(week.last_day)
      lines.push(
        "week {number} ending={ending} recoveries={week.recoveries} pace={week.pace.to_fixed(2)}"
      )
    }
  }

  lines
}

// Failing units come first, and then those that have slowed the most.
fn list_worsening(state: State, last_day: Day) -> List<Text> {
  var found = List<(Compartment, Trend)>()
  for compartment in state.summarized_compartments() {
    trend = trend_of(state, compartment, last_day)
    if trend.status is :failing | :slower { found.push((compartment, trend)) }
  }

  found.sort_by(((_, trend)) => match trend.status {
    :failing => (0, -F64(trend.stalled_minutes))
    else => (1, -(trend.slowdown else panic("a slower unit has a slowdown")))
  })

  found.map(((compartment, trend)) => trend_line(compartment, trend))
}

fn trend_line(compartment: Compartment, trend: Trend) -> Text {
  slowdown = trend.slowdown.map(ratio => "{(100.0 * (ratio - 1.0)).to_fixed(0)}%") else "-"
  latest = trend.weeks.last().map(week => minutes.format_day(week.last_day)) else "-"
  measures = "slowdown={slowdown} stalled_minutes={trend.stalled_minutes} latest={latest}"
  "cooling {compartment.trailer} {compartment.number} {trend.status.name} {measures}"
}
