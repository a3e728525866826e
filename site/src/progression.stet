// The chords that a musician wants to hear in turn, and the two switches on the trip through them.
import ./chords { Chord }

pub const most_chords = 8

pub data Progression {
  chords: List<Chord> = [],
  comes_home: Bool = false,
  is_named_only: Bool = false,
} where chords.size <= most_chords
