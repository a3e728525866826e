import ./musician { chord_book, played_for, read_note, read_notes }
import ./helpers { every_chord }
import ./plain_trips { chords_in_the_book }

test "a chord is named whoever stands where, and however many share a pitch" {
  expect chord_name([0, 4, 7]) == "C major"
  expect chord_name([4, 0, 9]) == "A minor"
  expect chord_name([2, 5, 7, 11, 7]) == "G dominant 7"
  expect chord_name([0, 4, 7, 9]) == "A minor 7"
  expect chord_name([10, 3, 3]) == "E♭ open fifth"
  expect chord_name([6, 6, 6]) == "F♯ unison"
}

test "a symmetric chord takes its first root up from C" {
  expect chord_name([9, 1, 5]) == "C♯ augmented"
}

test "a chord with no name is called by its notes, packed closest" {
  expect chord_name([0, 1, 11]) == "B C C♯"
}

test "no familiar shape hides another" {
  for shape in familiar_shapes {
    expect spell(Chord.of(shape.intervals)) == Spelling { root: 0, shape }
  }
}

test "every chord's spelling gives back its pitches, and no two chords share a name" {
  var seen = Set<Text>()
  for pitches in every_chord() {
    spelling = spell(Chord.of(pitches))
    expect spelling.shape.intervals.map(step => leaps.wrap(spelling.root + step)).sorted()
      == pitches
    seen.add(spelling.name())
  }

  expect seen.size == 4095
}

test "each pitch's name is the one that a musician reads as that pitch" {
  for pitch in 0..12 { expect read_note(pitch_name(pitch)) == pitch }
}

test "each chord in the chord book goes by its title, in every key" {
  for (title, notes) in chord_book {
    expect chord_name(read_notes(notes)) == "C {title}"
    for root in 0..12 {
      expect spell(Chord.of(read_notes(notes, raised_by: root))).shape.title == title
    }
  }
}

// A title that isn't in the chord book fails here too, since it can't be read as notes.
test "a musician who reads any chord's name plays just that chord" {
  for pitches in every_chord() { expect played_for(chord_name(pitches)) == pitches }
}

test "a chord counts as named just when it's shown by a name from the chord book" {
  for pitches in every_chord() {
    chord = Chord.of(pitches)
    expect is_named(chord) == chords_in_the_book.has(pitches.map(pitch => Int(pitch)))
    expect is_named(chord) == (spell(chord).shape.title is not none)
  }
}
