// A chord is the set of pitches that sound, whoever stands on them.
import ./leaps { Pitch, pitch_count }

// Each pitch has one bit, and C has the lowest.
pub type Chord { bits: u16 }
  claim 0 < @bits < 1 << pitch_count

pub fn Chord.has(self, pitch: Pitch) -> Bool { ((@bits >> pitch) & 1) == 1 }

pub fn Chord.of(pitches: [Pitch]) -> Chord {
  require not pitches.is_empty()
  claim every pitch: Pitch { result.has(pitch) == pitches.has(pitch) }

  var bits: u16 = 0
  for pitch in pitches { bits |= 1 << pitch }
  Chord { bits }
}

// The chord's pitches, upward from C.
pub fn Chord.pitches(self) -> List<Pitch> {
  claim every pitch: Pitch { result.has(pitch) == @has(pitch) }
  claim not result.is_empty()

  var pitches = List<Pitch>()
  for pitch in 0..pitch_count {
    if @has(pitch) { pitches.push(pitch) }
  }

  pitches
}

pub fn Chord.transposed(self, semitones: Int) -> Chord {
  claim every pitch: Pitch { result.has(pitch) == @has((pitch - semitones).floor_mod(12)) }

  Chord.of(@pitches().map(pitch => leaps.wrap(pitch + semitones)))
}

// Of a chord's twelve transpositions, the one that's packed closest above C has the least.
pub fn Chord.spread(self) -> Int { @bits }

// So the atlas can't list one chord twice, or miss a shorter route to it under another guise.
pub proof fn the_same_pitches_make_the_same_chord(a: [Pitch], b: [Pitch]) {
  require not a.is_empty()
  require every pitch: Pitch { a.has(pitch) == b.has(pitch) }

  claim Chord.of(a) == Chord.of(b)
}
