import ./readings { History }
import ./samples { Stretch }
import ./trips { Load }

type Sizes = List<u8> where it.size <= 64

test "a tally is the same, wherever its minutes are cut" (
  front: List<Stretch>,
  back: List<Stretch>,
  sizes: Sizes,
) {
  tracks = [front, back].map(stretches => Track {
    load: Load { compartment: 1, low: 2, high: 7 },
    history: History { start: 0, readings: samples.lines_of(stretches) },
  })

  var tally = Tally.empty(2), from = 0
  for size in sizes {
    to = from + size % 40
    tally = tally.then(count(tracks, Span { from, to }))
    expect tally == count(tracks, Span { from: 0, to })
    from = to
  }
}
