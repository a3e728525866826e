// What the children are called, and what musicians call pitches and chords.
import ./chords { Chord }
import ./leaps { Child, Leap, Pitch }

// No name begins with a letter from A to G, so an initial can't be taken for a pitch.
const child_names: List<Text> = ["Milo", "Juno", "Pip", "Rosa", "Theo"]

pub fn child_name(child: Child) -> Text { child_names[child] }

pub fn initial(child: Child) -> Text { child_names[child].first_bytes(1) }

pub fn leap_name(leap: Leap) -> Text { "{child_name(leap.leaper)} over {child_name(leap.over)}" }

const pitch_names: List<Text> = ["C", "C♯", "D", "E♭", "E", "F", "F♯", "G", "A♭", "A", "B♭", "B"]

pub fn pitch_name(pitch: Pitch) -> Text { pitch_names[pitch] }

// A kind of chord, whatever its root. Its intervals are semitones above the root.
pub data Shape { intervals: List<Pitch>, title: Text? = none }

// Some chords have two names, as C sixth is also A minor seventh. Only one of them is here, so that
// each chord has one place in the atlas.
pub const familiar_shapes: List<Shape> = [
  Shape { intervals: [0, 4, 7], title: "major" },
  Shape { intervals: [0, 3, 7], title: "minor" },
  Shape { intervals: [0, 5, 7], title: "sus4" },
  Shape { intervals: [0, 3, 6], title: "diminished" },
  Shape { intervals: [0, 4, 8], title: "augmented" },
  Shape { intervals: [0, 4, 7, 11], title: "major 7" },
  Shape { intervals: [0, 3, 7, 10], title: "minor 7" },
  Shape { intervals: [0, 4, 7, 10], title: "dominant 7" },
  Shape { intervals: [0, 3, 6, 10], title: "minor 7♭5" },
  Shape { intervals: [0, 3, 6, 9], title: "diminished 7" },
  Shape { intervals: [0, 3, 7, 11], title: "minor-major 7" },
  Shape { intervals: [0, 4, 8, 11], title: "major 7♯5" },
  Shape { intervals: [0, 4, 8, 10], title: "7♯5" },
  Shape { intervals: [0, 4, 6, 10], title: "7♭5" },
  Shape { intervals: [0, 5, 7, 10], title: "7sus4" },
  Shape { intervals: [0, 2, 4, 7], title: "add9" },
  Shape { intervals: [0, 2, 3, 7], title: "minor add9" },
  Shape { intervals: [0, 4, 5, 7], title: "add11" },
  Shape { intervals: [0, 3, 5, 7], title: "minor add11" },
  Shape { intervals: [0, 4, 6, 7], title: "add♯11" },
  Shape { intervals: [0, 2, 4, 7, 11], title: "major 9" },
  Shape { intervals: [0, 2, 3, 7, 10], title: "minor 9" },
  Shape { intervals: [0, 2, 4, 7, 10], title: "dominant 9" },
  Shape { intervals: [0, 2, 4, 7, 9], title: "6/9" },
  Shape { intervals: [0, 2, 3, 7, 9], title: "minor 6/9" },
  Shape { intervals: [0, 1, 4, 7, 10], title: "7♭9" },
  Shape { intervals: [0, 3, 4, 7, 10], title: "7♯9" },
  Shape { intervals: [0, 4, 6, 7, 11], title: "major 7♯11" },
  Shape { intervals: [0, 4, 6, 7, 10], title: "7♯11" },
  Shape { intervals: [0, 2, 4, 6, 8], title: "whole-tone" },
  Shape { intervals: [0, 4, 11], title: "major 7, no 5" },
  Shape { intervals: [0, 3, 10], title: "minor 7, no 5" },
  Shape { intervals: [0, 4, 10], title: "7, no 5" },
  Shape { intervals: [0, 7, 11], title: "major 7, no 3" },
  Shape { intervals: [0, 7, 10], title: "7, no 3" },
  Shape { intervals: [0, 2, 4], title: "add9, no 5" },
  Shape { intervals: [0, 4, 6], title: "major ♭5" },
  Shape { intervals: [0, 7], title: "open fifth" },
  Shape { intervals: [0, 4], title: "major third" },
  Shape { intervals: [0, 3], title: "minor third" },
  Shape { intervals: [0, 2], title: "whole step" },
  Shape { intervals: [0, 1], title: "half step" },
  Shape { intervals: [0, 6], title: "tritone" },
  Shape { intervals: [0], title: "unison" },
]

const titles: Map<Chord, Text?> =
  Map.of(familiar_shapes, shape => (Chord.of(shape.intervals), shape.title))

const named_chords: Set<Chord> =
  Set.of(titles.keys().flat_map(on_c => List.filled_by(12, root => on_c.transposed(root))))

// Whether the chord has a common name. A search asks this far too often to spell each one.
pub fn is_named(chord: Chord) -> Bool { named_chords.has(chord) }

pub data Spelling { root: Pitch, shape: Shape }

// Whether the shape's intervals, counted up from the root, give just this chord's pitches.
pub spec fn Spelling.stands_for(self, chord: Chord) -> Bool {
  every pitch: Pitch {
    chord.has(pitch) == @shape.intervals.has((pitch - @root).floor_mod(12))
  }
}

// A chord with no familiar name is spelled from the root that packs it closest. If several roots
// would do, as for an augmented chord, it's the first one up from C.
pub fn spell(chord: Chord) -> Spelling {
  claim result.stands_for(chord) and chord.has(result.root)

  root = chord.pitches().min_by(candidate => {
    on_c = chord.transposed(-candidate)
    (not titles.has(on_c), on_c.spread())
  }) else panic("a chord has at least one pitch")

  on_c = chord.transposed(-root)
  Spelling { root, shape: Shape { intervals: on_c.pitches(), title: titles.get(on_c) else none } }
}

// So no chord can take another's place on the map.
pub proof fn a_spelling_stands_for_one_chord(spelling: Spelling, a: Chord, b: Chord) {
  require spelling.stands_for(a) and spelling.stands_for(b)
  claim a == b
}

// The chord's notes upward from its root, such as "A C E".
pub fn Spelling.notes(self) -> Text {
  @shape.intervals.map(interval => pitch_name(leaps.wrap(@root + interval))).join(" ")
}

// A name such as "A minor", or just the notes if the chord has none.
pub fn Spelling.name(self) -> Text {
  if @shape.title is some(title) { "{pitch_name(@root)} {title}" } else { @notes() }
}

pub fn chord_name(pitches: [Pitch]) -> Text { spell(Chord.of(pitches)).name() }
