// The chords that a musician wants to hear in turn, and the two switches on the trip through them.
import ./chords { Chord }

pub const most_chords = 8

pub data Progression {
  chords: List<Chord> = [],
  comes_home: Bool = false,
  is_named_only: Bool = false,
} where chords.size <= most_chords

pub fn Progression.has_room(self) -> Bool { @chords.size < most_chords }

// Just the first so many chords, with no way home after them.
pub fn Progression.first(self, count: Size) -> Progression {
  require count <= @chords.size
  claim result.chords == @chords[..count] and not result.comes_home
  claim result.is_named_only == @is_named_only

  Progression { ..self, chords: @chords[..count], comes_home: false }
}

pub fn Progression.with_chord(self, chord: Chord) -> Progression {
  require @has_room()
  claim result == Progression { ..self, chords: result.chords }
    and result.chords == @chords + [chord]

  Progression { ..self, chords: @chords + [chord] }
}

pub fn Progression.without_chord(self, turn: Size) -> Progression {
  require turn < @chords.size
  claim result == Progression { ..self, chords: result.chords }
    and result.chords.size == @chords.size - 1
  claim every at, chord in result.chords {
    chord == @chords[if at < turn { at } else { at + 1 }]
  }

  Progression { ..self, chords: @chords[..turn] + @chords[turn + 1..] }
}

pub fn Progression.with_chord_moved(self, from: Size, to: Size) -> Progression {
  require from < @chords.size and to < @chords.size
  claim result == Progression { ..self, chords: result.chords }
    and result.chords[to] == @chords[from]

  // The other chords keep their order.
  claim result.chords[..to] + result.chords[to + 1..] == @chords[..from] + @chords[from + 1..]

  var chords = @chords
  chords.insert(to, chords.remove(from))
  Progression { ..self, chords }
}
