import ./chords { Chord }

test "a bar has even eighth notes over the chord's root, and chimes the note that was landed on" {
  notes = bar([0, 4, 7, 9], 7, Style { tempo: 30, instrument: :marimba }, 1s)
  lead = notes.filter(note => note.voice == :lead(:marimba))
  expect lead.map(note => note.delay.ms()) == [1000, 1250, 1500, 1750, 2000, 2250, 2500, 2750]
  expect notes[8..]
    == [Note { key: 45, voice: :bass, delay: 1s }, Note { key: 79, voice: :chime, delay: 1s }]
}

test "the fifth comes halfway through the bar, with the arpeggio's fifth note" {
  tempo = each(16..=80)
  notes = bar([0, 4, 7, 9], none, Style { tempo, bass: :root_and_fifth }, 1s)
  expect notes[8..] == [
    Note { key: 45, voice: :bass, delay: 1s },
    Note { key: 52, voice: :bass, delay: notes[4].delay },
  ]

  // Each of the four eighth notes is rounded down to a whole microsecond.
  expect (notes[9].delay.float_seconds() - 1.0 - 30.0 / F64(tempo)).abs() < 4e-6
}

test "Root and fifth adds one note to a bar, and none to a strum" (places: Places, style: Style) {
  (plain, lively) = (Style { ..style, bass: :root }, Style { ..style, bass: :root_and_fifth })
  var notes = bar(places, places[1], lively, 1s)
  expect notes.remove(9).voice == :bass and notes == bar(places, places[1], plain, 1s)
  expect strum(places, lively) == strum(places, plain)
}

test "a bar and a strum sound the chord's pitches and no others" (places: Places, style: Style) {
  for notes in [bar(places, places[1], style, 0s), strum(places, style)] {
    expect Chord.of(notes.map(note => arpeggio.pitch_of(note.key))) == Chord.of(places)
  }
}

test "a strum sweeps quickly upward, on the chosen instrument" {
  notes = strum([0, 4, 7], Style { instrument: :marimba })
  expect notes.map(note => (Int(note.key), note.delay.ms()))
    == [(60, 0), (64, 35), (67, 70), (72, 105), (76, 140)]
  expect notes.all(note => note.voice == :lead(:marimba))
}
