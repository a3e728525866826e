// Reads names as a musician would, with no help from the program's own.
import ./leaps { Pitch }

// What a musician plays for each title, on C. These are spelled by letter, as in a chord book, and
// not worked out from the program's intervals.
pub const chord_book: List<(Text, Text)> = [
  ("major", "C E G"),
  ("minor", "C E♭ G"),
  ("sus4", "C F G"),
  ("diminished", "C E♭ G♭"),
  ("augmented", "C E G♯"),
  ("major ♭5", "C E G♭"),
  ("major 7", "C E G B"),
  ("major 7, no 3", "C G B"),
  ("major 7, no 5", "C E B"),
  ("major 7♯5", "C E G♯ B"),
  ("major 7♯11", "C E G B F♯"),
  ("major 9", "C E G B D"),
  ("minor 7", "C E♭ G B♭"),
  ("minor 7, no 5", "C E♭ B♭"),
  ("minor 7♭5", "C E♭ G♭ B♭"),
  ("minor 9", "C E♭ G B♭ D"),
  ("minor-major 7", "C E♭ G B"),
  ("diminished 7", "C E♭ G♭ B♭♭"),
  ("dominant 7", "C E G B♭"),
  ("dominant 9", "C E G B♭ D"),
  ("7, no 3", "C G B♭"),
  ("7, no 5", "C E B♭"),
  ("7sus4", "C F G B♭"),
  ("7♭5", "C E G♭ B♭"),
  ("7♯5", "C E G♯ B♭"),
  ("7♭9", "C E G B♭ D♭"),
  ("7♯9", "C E G B♭ D♯"),
  ("7♯11", "C E G B♭ F♯"),
  ("6/9", "C E G A D"),
  ("minor 6/9", "C E♭ G A D"),
  ("add9", "C E G D"),
  ("add9, no 5", "C E D"),
  ("add11", "C E G F"),
  ("add♯11", "C E G F♯"),
  ("minor add9", "C E♭ G D"),
  ("minor add11", "C E♭ G F"),
  ("whole-tone", "C D E F♯ G♯"),
  ("unison", "C"),
  ("half step", "C D♭"),
  ("whole step", "C D"),
  ("minor third", "C E♭"),
  ("major third", "C E"),
  ("tritone", "C F♯"),
  ("open fifth", "C G"),
]

// Reads a note such as "B♭" by its letter's place among a piano's keys.
pub fn read_note(note: Str) -> Int {
  white_key = "C.D.EF.G.A.B".find(note[0]) else panic("a note begins with a letter from A to G")
  match note[1..] {
    "" => white_key
    "♯" => white_key + 1
    "♭" => white_key - 1
    "♭♭" => white_key - 2
    else => panic("a note's letter has only sharps or flats after it")
  }
}

pub fn read_notes(notes: Str, raised_by: Int = 0) -> List<Pitch> {
  notes.split(' ').list().map(note => (read_note(note) + raised_by).floor_mod(12))
}

// The pitches that a musician would play on reading a name, upward from C.
pub fn played_for(name: Str) -> List<Pitch> {
  (root, rest) = name.cut(' ')
  entry =
    chord_book.first_where(((title, _)) => rest == title) else return read_notes(name).sorted()
  read_notes(entry.1, raised_by: read_note(root)).sorted()
}
