fn leap(leaper: leaps.Child, over: leaps.Child) -> Leap { Leap { leaper, over } }

test "a trip along a route has a stop after each leap" {
  expect Trip.along([0, 4, 7], [leap(0, 1), leap(1, 2)]).stops == [[0, 4, 7], [8, 4, 7], [8, 10, 7]]
}

test "with no leaps, the journey is just the start" {
  expect Trip.round_and_round(Plan { start: [0, 4, 7], order: [] }).stops == [[0, 4, 7]]
}

test "one leap, repeated, goes there and back" {
  trip = Trip.round_and_round(Plan { start: [0, 4, 7], order: [leap(0, 1)] })
  expect trip.stops == [[0, 4, 7], [8, 4, 7], [0, 4, 7]]
}

test "two children who take turns march round the globe" {
  trip = Trip.round_and_round(Plan { start: [0, 2, 7], order: [leap(0, 1), leap(1, 0)] })
  expect trip.stops.map(stop => (stop[0], stop[1]))
    == [(0, 2), (4, 2), (4, 6), (8, 6), (8, 10), (0, 10), (0, 2)]
}

test "passing the start in the middle of a round doesn't end the journey" {
  trip =
    Trip.round_and_round(Plan { start: [0, 4, 7], order: [leap(0, 1), leap(0, 1), leap(2, 0)] })
  expect trip.stops[2] == [0, 4, 7] and trip.leaps.size == 6
}

test "a journey ends with the first round that comes home" (
  start: [leaps.Pitch; 5],
  order: [Leap; 7],
) {
  trip = Trip.round_and_round(Plan { start, order })
  expect trip.end() == start and trip.leaps.size % 7 == 0
  for at in 7..trip.leaps.size by 7 { expect trip.stops[at] != start }
}
