fn angle_in_flight(places: Places, progress: F64) -> Text {
  pose(places, 0, Flight { leap: Leap { leaper: 0, over: 1 }, progress }).angle.to_fixed(0)
}

test "C is at the top, and pitches go clockwise" {
  expect point_at(angle_of(0), 100.0).text() == "0.0 -100.0"
  expect point_at(angle_of(2), 100.0).text() == "86.6 -50.0"
}

test "a leaper goes the short way to their friend" {
  expect [0.0, 0.5, 1.0].map(progress => angle_in_flight([1, 4, 7], progress))
    == ["30", "120", "210"]
  expect [0.0, 0.5, 1.0].map(progress => angle_in_flight([1, 10, 7], progress))
    == ["30", "-60", "-150"]
}

test "every flight is over the friend at halfway, and comes down where the rule says" (
  places: [Pitch; 5],
  leap: Leap,
) {
  for (progress, pitch) in [(0.5, places[leap.over]), (1.0, after(places, leap)[leap.leaper])] {
    angle = pose(places, leap.leaper, Flight { leap, progress }).angle
    expect angle.round().to_int_clamped(-720, 720).floor_mod(360) == pitch * 30
  }
}

test "children who share a pitch stand either side of it" {
  expect [0, 1, 2].map(child => pose([3, 7, 3], child, none).aside) == [-4.0, 0.0, 4.0]
}

test "a point counts as the nearest pitch, unless it's at the pole" (pitch: Pitch) {
  for miss in [-14.0, 0.0, 14.0] {
    expect pitch_toward(point_at(angle_of(pitch) + miss, 200.0)) == pitch
  }

  expect pitch_toward(point_at(angle_of(pitch), 20.0)) is none
}
