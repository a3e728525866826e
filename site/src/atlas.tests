import ./leaps { Leap, Pitch }

fn distance(start: Places, pitches: [Pitch]) -> Int? {
  Atlas(start).routes.get(Chord.of(pitches)).map(route => Int(route.size))
}

// How many chords are no leaps away, how many are one leap away, and so on.
fn counts_by_distance(start: Places) -> List<Int> {
  var counts = List<Int>()
  for _, route in Atlas(start).routes {
    while counts.size <= route.size { counts.push(0) }
    counts[route.size] += 1
  }

  counts
}

test "the starting chord needs no leaps" { expect distance([0, 4, 7], [7, 4, 0]) == 0 }

test "from C major, G leaps over C to make C E F" {
  expect Atlas([0, 4, 7]).routes.get(Chord.of([0, 4, 5])) == [Leap { leaper: 2, over: 0 }]
}

test "a leap is an even number of steps, so C major never gets to C minor" {
  expect distance([0, 4, 7], [0, 3, 7]) is none
  expect distance([0, 4, 7], [9, 0, 4]) is not none
}

test "children on one pitch, or on opposite ones, are going nowhere" {
  expect counts_by_distance([5, 5, 5]) == [1]
  expect counts_by_distance([0, 6, 0]) == [1]
}

// These figures come from a separate search, written in Python.
test "the distances agree with another program's" {
  expect counts_by_distance([0, 4, 7]) == [1, 6, 20, 43, 34, 4]
  expect counts_by_distance([0, 3, 6, 9]) == [1, 4, 4]
  expect counts_by_distance([0, 4, 7, 11]) == [1, 12, 67, 156, 144, 33, 1]
  expect counts_by_distance([0, 2, 4, 7, 9]) == [1, 17, 116, 291, 274, 114, 19, 2]
}

test "there's a trip to a chord only if it can be reached" {
  atlas = Atlas([0, 4, 7])
  expect atlas.trip_to(Chord.of([0, 4, 5]))?.stops == [[0, 4, 7], [0, 4, 5]]
  expect atlas.trip_to(Chord.of([0, 3, 7])) is none
}
