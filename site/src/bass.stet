// Says which keys the bass plays under a chord.
import ./arpeggio { Key, key_from, pitch_of }
import ./chords { Chord }
import ./leaps { Places }
import ./names

pub table Bass   | label: Str {
  root           | "Root"
  root_and_fifth | "Root and fifth"
}

// How many semitones the second key is to be above the root.
spec fn step_to_fifth(places: Places, root: Int) -> Int {
  if places.has((root + 7) % 12) { return 7 }
  if places.has((root + 6) % 12) { return 6 }
  if places.has((root + 8) % 12) { return 8 }
  0
}

// The bar's keys in order, which share it evenly.
pub fn bass_line(places: Places, bass: Bass) -> List<Key> {
  claim result.size == if bass is :root { 1 } else { 2 }
  claim pitch_of(result[0]) == names.spell(Chord.of(places)).root and 38 <= result[0] <= 49
  claim if bass is :root_and_fifth { result[1] == result[0] + step_to_fifth(places, result[0]) }

  // The bass never clashes with the chord.
  claim every key in result { places.has(pitch_of(key)) }

  root = key_from(38, names.spell(Chord.of(places)).root)
  match bass {
    :root => [root]
    :root_and_fifth => [root, fifth_above(root, places)]
  }
}

// A chord with no perfect fifth may have a diminished or an augmented one. If it has none of them,
// the root is struck again.
fn fifth_above(root: Key, places: Places) -> Key {
  [root + 7, root + 6, root + 8].first_where(key => places.has(pitch_of(key))) else root
}
