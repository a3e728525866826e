test "a bar has eight even beats over the chord's root, and chimes the note that was landed on" {
  notes = bar([0, 4, 7, 9], 7, Style { tempo: 30, instrument: :marimba }, 1s)
  lead = notes.filter(note => note.voice == :lead(:marimba))
  expect lead.map(note => note.delay.ms()) == [1000, 1250, 1500, 1750, 2000, 2250, 2500, 2750]
  expect notes[8..]
    == [Note { key: 45, voice: :bass, delay: 1s }, Note { key: 79, voice: :chime, delay: 1s }]
}

test "a bar and a strum sound the chord's pitches and no others" (places: Places, style: Style) {
  for notes in [bar(places, places[1], style, 0s), strum(places, style)] {
    expect Chord.of(notes.map(note => arpeggio.pitch_of(note.key))) == Chord.of(places)
  }
}

test "a strum sweeps quickly upward, on the chosen instrument" {
  notes = strum([0, 4, 7], Style { instrument: :marimba })
  expect notes.map(note => (Int(note.key), note.delay.ms()))
    == [(60, 0), (64, 35), (67, 70), (72, 105), (76, 140)]
  expect notes.all(note => note.voice == :lead(:marimba))
}
