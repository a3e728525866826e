import ./helpers { every_chord }
import ./musician { played_for }

// If there are too few pitches to go round, children share the first.
fn standing_on(pitches: List<leaps.Pitch>) -> Places {
  pitches + List.filled(max(3 - pitches.size, 0), pitches[0])
}

fn two_step(chord_name: Str) -> List<Key> {
  bass_line(standing_on(played_for(chord_name)), :root_and_fifth)
}

test "the fifth is above the root, from the lowest root to the highest" {
  expect two_step("D major 7") == [38, 45] and two_step("A minor") == [45, 52]
  expect two_step("C major 7") == [48, 55] and two_step("C♯ minor 7") == [49, 56]
}

test "the perfect fifth is taken before its neighbors" {
  expect two_step("C 7♯11") == [48, 55] and two_step("A♭ add♯11") == [44, 51]
  expect two_step("C E♭ F♯ G A♭") == [48, 55]
}

test "a chord with no perfect fifth has its own fifth, or else its root again" {
  expect two_step("B diminished") == [47, 53] and two_step("E minor 7♭5") == [40, 46]
  expect two_step("C augmented") == [48, 56] and two_step("G 7♯5") == [43, 51]
  expect two_step("C whole-tone") == [48, 54]
  expect two_step("C major 7, no 5") == [48, 48] and two_step("F unison") == [41, 41]
}

test "under every chord that children can make, both basses begin alike and stay in the chord" {
  for pitches in every_chord().filter(chord => chord.size <= 5) {
    [root, second] = bass_line(standing_on(pitches), :root_and_fifth) else panic("it has two keys")
    expect bass_line(standing_on(pitches), :root) == [root]
    expect pitches.has(root % 12) and pitches.has(second % 12)
    expect (second == root + 7) == pitches.has((root + 7) % 12)
  }
}
