import ./leaps { Places }
import ./musician { played_for }

const first_start: Places = [0, 4, 7, 11]

fn through(chord_names: [Text]) -> Progression {
  Progression { chords: chord_names.map(name => Chord.of(played_for(name))) }
}

fn itinerary(wanted: Progression) -> Itinerary {
  :ready(found) = outlook(Atlas(first_start), wanted) else panic("there's no way")
  found
}

test "falling thirds take a leap each" {
  found = itinerary(through(["A minor 7", "F major 7", "D minor 7"]))
  expect found.trip.stops == [[0, 4, 7, 11], [0, 4, 7, 9], [0, 4, 5, 9], [0, 2, 5, 9]]
  expect found.arrivals == [1, 2, 3]
}

test "the start's chord and a repeat are reached without a leap, but only in their turn" {
  expect itinerary(through(["C major 7", "A minor 7", "A minor 7"])).arrivals == [0, 1, 1]
  expect itinerary(through(["F major 7", "A minor 7", "C major 7"])).arrivals == [2, 3, 4]
}

test "a chord that's out of reach comes before one that the switch blocks" {
  wanted = Progression { ..through(["A minor 7", "C half step"]), is_named_only: true }
  expect outlook(Atlas(first_start), wanted) == :chord_blocked(1)
  unison = Chord.of([0])
  expect outlook(Atlas(first_start), Progression { ..wanted, chords: wanted.chords + [unison] })
    == :out_of_reach
}

// The children can't go back as they came, since a chosen chord may be nameless only in its turn.
test "the switch can block just the way home" {
  wanted = Progression { ..through(["B♭ C C♯", "C C♯ D"]), is_named_only: true }
  expect outlook(Atlas([0, 4, 7]), wanted) is :ready(found) and found.trip.leaps.size == 3
  expect outlook(Atlas([0, 4, 7]), Progression { ..wanted, comes_home: true }) == :home_blocked
}

test "the start and the homecoming may be nameless" {
  wanted = Progression { ..through(["C major"]), comes_home: true, is_named_only: true }
  expect outlook(Atlas([0, 4, 7, 1]), wanted) is :ready(found)
    and found.trip.stops == [[0, 4, 7, 1], [0, 4, 7, 7], [0, 4, 7, 1]]
}
