// Turns the children's places into a bar of notes.
import ./leaps { Pitch, Places }

// A bar is in 4/4, and the arpeggio moves in eighth notes.
pub const eighths_in_bar = 8

// The arpeggio climbs a ladder of five notes, with a rung for each child. If there are fewer than
// five children, some have a second rung, higher up.
type Rung = Int where 0 <= it < 5

pub table Pattern | label: Str | rungs: [Rung; 8] {
  rolling         | "Rolling"  | [0, 1, 2, 3, 4, 3, 2, 1]
  rising          | "Rising"   | [0, 1, 2, 3, 1, 2, 3, 4]
  falling         | "Falling"  | [4, 3, 2, 1, 3, 2, 1, 0]
  rippling        | "Rippling" | [0, 2, 1, 3, 2, 4, 3, 1]
}

// A key of the piano, by its MIDI number. Middle C is 60.
pub type Key = Int where 21 <= it <= 108

pub fn pitch_of(key: Key) -> Pitch { leaps.wrap(key) }

// The first key with this pitch, going up from `lowest`.
pub fn key_from(lowest: Int, pitch: Pitch) -> Key {
  require 21 <= lowest <= 96
  claim pitch_of(result) == pitch and lowest <= result < lowest + 12

  lowest + leaps.wrap(pitch - lowest)
}

// Each rung keeps to its own octave. That spreads out pitches that would clash side by side, and a
// leap leaves the other children's keys just where they were.
pub fn ladder(places: Places) -> List<Key> {
  claim result.size == 5
  claim every key in result { places.has(pitch_of(key)) }
  claim every pitch in places {
    any key in result { pitch_of(key) == pitch }
  }

  List.filled_by(5, rung => key_from(50 + 5 * rung, places[rung % places.size])).sorted()
}

// The key for each eighth note of the bar.
pub fn arpeggio(places: Places, pattern: Pattern) -> List<Key> {
  claim result.size == eighths_in_bar

  // Nothing outside the chord is played, and every child is heard.
  claim every key in result { places.has(pitch_of(key)) }
  claim every pitch in places {
    any key in result { pitch_of(key) == pitch }
  }

  keys = ladder(places)
  pattern.rungs.map(rung => keys[rung])
}
