// Answers the staff's questions. Nothing here changes the State.
import ./minutes { Span }
import ./protocol { Query }
import ./readings { Compartment, Reading }
import ./state { State }

// Returns the lines of the answer.
pub fn run(state: State, query: Query) -> List<Text> {
  match query {
    :readings(compartment, span) => list_readings(state, compartment, span)
  }
}

fn list_readings(state: State, compartment: Compartment, span: Span) -> List<Text> {
  var lines = List<Text>()
  for offset, reading in state.history(compartment, span).readings {
    if reading is some(stored) {
      lines.push("{minutes.format(span.from + offset)} {reading_text(stored)}")
    }
  }

  lines
}

fn reading_text(reading: Reading) -> Text {
  outdoor = reading.outdoor?.text() else "-"
  "{reading.air} {reading.setpoint} {outdoor} {reading.door.name} {reading.compressor.name}"
}
