import ./helpers { every_chord }

test "a chord is named whoever stands where, and however many share a pitch" {
  expect chord_name([0, 4, 7]) == "C major"
  expect chord_name([4, 0, 9]) == "A minor"
  expect chord_name([2, 5, 7, 11, 7]) == "G dominant 7"
  expect chord_name([0, 4, 7, 9]) == "A minor 7"
  expect chord_name([10, 3, 3]) == "E♭ open fifth"
  expect chord_name([6, 6, 6]) == "F♯ unison"
}

test "a symmetric chord takes its first root up from C" {
  expect chord_name([9, 1, 5]) == "C♯ augmented"
}

test "a chord with no name is called by its notes, packed closest" {
  expect chord_name([0, 1, 11]) == "B C C♯"
}

test "no familiar shape hides another" {
  for shape in familiar_shapes {
    expect spell(Chord.of(shape.intervals)) == Spelling { root: 0, shape }
  }
}

test "every chord's spelling gives back its pitches, and no two chords share a name" {
  var seen = Set<Text>()
  for pitches in every_chord() {
    spelling = spell(Chord.of(pitches))
    expect spelling.shape.intervals.map(step => leaps.wrap(spelling.root + step)).sorted()
      == pitches
    seen.add(spelling.name())
  }

  expect seen.size == 4095
}

// What a musician plays for each title, on C. These are spelled by letter, as in a chord book, and
// not worked out from the program's intervals.
const chord_book: List<(Text, Text)> = [
  ("major", "C E G"),
  ("minor", "C E♭ G"),
  ("sus4", "C F G"),
  ("diminished", "C E♭ G♭"),
  ("augmented", "C E G♯"),
  ("major ♭5", "C E G♭"),
  ("major 7", "C E G B"),
  ("major 7, no 3", "C G B"),
  ("major 7, no 5", "C E B"),
  ("major 7♯5", "C E G♯ B"),
  ("major 7♯11", "C E G B F♯"),
  ("major 9", "C E G B D"),
  ("minor 7", "C E♭ G B♭"),
  ("minor 7, no 5", "C E♭ B♭"),
  ("minor 7♭5", "C E♭ G♭ B♭"),
  ("minor 9", "C E♭ G B♭ D"),
  ("minor-major 7", "C E♭ G B"),
  ("diminished 7", "C E♭ G♭ B♭♭"),
  ("dominant 7", "C E G B♭"),
  ("dominant 9", "C E G B♭ D"),
  ("7, no 3", "C G B♭"),
  ("7, no 5", "C E B♭"),
  ("7sus4", "C F G B♭"),
  ("7♭5", "C E G♭ B♭"),
  ("7♯5", "C E G♯ B♭"),
  ("7♭9", "C E G B♭ D♭"),
  ("7♯9", "C E G B♭ D♯"),
  ("7♯11", "C E G B♭ F♯"),
  ("6/9", "C E G A D"),
  ("minor 6/9", "C E♭ G A D"),
  ("add9", "C E G D"),
  ("add9, no 5", "C E D"),
  ("add11", "C E G F"),
  ("add♯11", "C E G F♯"),
  ("minor add9", "C E♭ G D"),
  ("minor add11", "C E♭ G F"),
  ("whole-tone", "C D E F♯ G♯"),
  ("unison", "C"),
  ("half step", "C D♭"),
  ("whole step", "C D"),
  ("minor third", "C E♭"),
  ("major third", "C E"),
  ("tritone", "C F♯"),
  ("open fifth", "C G"),
]

// Reads a note such as "B♭" by its letter's place among a piano's keys.
fn read_note(note: Str) -> Int {
  white_key = "C.D.EF.G.A.B".find(note[0]) else panic("a note begins with a letter from A to G")
  match note[1..] {
    "" => white_key
    "♯" => white_key + 1
    "♭" => white_key - 1
    "♭♭" => white_key - 2
    else => panic("a note's letter has only sharps or flats after it")
  }
}

fn read_notes(notes: Str, raised_by: Int = 0) -> List<Pitch> {
  notes.split(' ').list().map(note => (read_note(note) + raised_by).floor_mod(12))
}

// The pitches that a musician would play on reading a name, upward from C.
fn played_for(name: Str) -> List<Pitch> {
  (root, rest) = name.cut(' ')
  entry =
    chord_book.first_where(((title, _)) => rest == title) else return read_notes(name).sorted()
  read_notes(entry.1, raised_by: read_note(root)).sorted()
}

test "each pitch's name is the one that a musician reads as that pitch" {
  for pitch in 0..12 { expect read_note(pitch_name(pitch)) == pitch }
}

test "each chord in the chord book goes by its title, in every key" {
  for (title, notes) in chord_book {
    expect chord_name(read_notes(notes)) == "C {title}"
    for root in 0..12 {
      expect spell(Chord.of(read_notes(notes, raised_by: root))).shape.title == title
    }
  }
}

// A title that isn't in the chord book fails here too, since it can't be read as notes.
test "a musician who reads any chord's name plays just that chord" {
  for pitches in every_chord() { expect played_for(chord_name(pitches)) == pitches }
}
