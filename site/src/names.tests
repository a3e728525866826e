test "a chord is named whoever stands where, and however many share a pitch" {
  expect chord_name([0, 4, 7]) == "C major"
  expect chord_name([4, 0, 9]) == "A minor"
  expect chord_name([2, 5, 7, 11, 7]) == "G dominant 7"
  expect chord_name([0, 4, 7, 9]) == "A minor 7"
  expect chord_name([10, 3, 3]) == "E♭ open fifth"
  expect chord_name([6, 6, 6]) == "F♯ unison"
}

test "a symmetric chord takes its first root up from C" {
  expect chord_name([9, 1, 5]) == "C♯ augmented"
}

test "a chord with no name is called by its notes, packed closest" {
  expect chord_name([0, 1, 11]) == "B C C♯"
}

test "no familiar shape hides another" {
  for shape in familiar_shapes {
    expect spell(Chord.of(shape.intervals)) == Spelling { root: 0, shape }
  }
}

test "every chord's spelling gives back its pitches, and no two chords share a name" {
  var seen = Set<Text>()
  for bits in 1..4096 {
    pitches = List.filled_by(12, leaps.wrap).filter(pitch => ((bits >> pitch) & 1) == 1)
    spelling = spell(Chord.of(pitches))
    expect spelling.shape.intervals.map(step => leaps.wrap(spelling.root + step)).sorted()
      == pitches
    seen.add(spelling.name())
  }

  expect seen.size == 4095
}
