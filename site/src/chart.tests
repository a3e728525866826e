import ./leaps { Places }

fn drawn(latitude: Latitude) -> Text {
  marks =
    latitude.islands.map(island => if island is some(found) { "{found.leap_count}" } else { "." })
  "{marks.join("")} {label(latitude.shape)}"
}

test "from an augmented chord, there are only its three major thirds to reach" {
  expect chart(Atlas([0, 4, 8])).map(drawn)
    == ["0........... augmented", "1...1...1... major third"]
}

test "the chart has each of the atlas's chords once, in its place, and nothing else" (
  start: Places,
) {
  atlas = Atlas(start)
  var count = 0
  for latitude in chart(atlas) {
    for root, place in latitude.islands {
      island = place else continue
      expect island.chord == Chord.of(latitude.shape.intervals).transposed(root)
      expect island.leap_count == atlas.routes[island.chord].size
      count += 1
    }
  }

  expect count == atlas.routes.size
}
