import ./samples { of_airs }

fn spans(airs: [Celsius?]) -> List<(Int, Int)> {
  cut(of_airs(airs)).map(episode => (episode.span.from, episode.span.to))
}

test "an episode is a warm spell that goes more than two degrees above the setpoint" {
  expect spans([4, 5, 6, 5, 4]) == []
  expect cut(of_airs([4, 5, 5.1, 6.1, 6.1, 5.1, 5])) == [
    Episode {
      span: Span { from: 2, to: 6 },
      highest_rise_at: 3,
      is_start_seen: true,
      is_end_seen: true,
    },
  ]
}

test "an episode lasts until the air is back within a degree of the setpoint" {
  expect spans([4, 9, 5.1, 9, 4]) == [(1, 4)]
  expect spans([4, 9, 5, 9, 4]) == [(1, 2), (3, 4)]
}

test "nothing is assumed about a minute that has no reading" {
  found = cut(of_airs([4, 9, none, 9, 4, 9]))
  expect found.map(episode => (episode.is_start_seen, episode.is_end_seen))
    == [(true, false), (false, true), (true, false)]
  expect spans([]) == []
}
