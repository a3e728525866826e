// Says which notes are played for a chord, and when.
import ./arpeggio { Key, Pattern, eighths_in_bar, key_from, pitch_of }
import ./bass { Bass, bass_line }
import ./leaps { Pitch, Places }
import ./speaker { Instrument, Note }

// Each chord lasts one bar, so the tempo counts chords.
pub type Tempo = Int where 16 <= it <= 80

pub data Style {
  tempo: Tempo = 36,
  pattern: Pattern = :rolling,
  instrument: Instrument = :harp,
  bass: Bass = :root,
}

pub fn Style.bar_length(self) -> Duration { 1m / @tempo }

pub fn Style.eighth_length(self) -> Duration { @bar_length() / eighths_in_bar }

// Whether every note is on a pitch that a child stands on, and every child's pitch has a note.
spec fn sounds_just(notes: [Note], places: Places) -> Bool {
  (every note in notes { places.has(pitch_of(note.key)) }) and every pitch in places {
    any note in notes { pitch_of(note.key) == pitch }
  }
}

// A bar that begins after `delay`. If it begins with a landing, that note rings out above it.
pub fn bar(places: Places, landed_on: Pitch?, style: Style, delay: Duration) -> List<Note> {
  proved require if landed_on is some(pitch) { places.has(pitch) }
  claim sounds_just(result, places)

  // The bass strikes as the bar begins, and any second note comes four eighth notes later.
  spec struck = result.filter(note => note.voice == :bass)
  claim struck.map(note => note.key) == bass_line(places, style.bass)
  claim struck[0].delay == delay
  claim if style.bass is :root_and_fifth { struck[1].delay == delay + style.eighth_length() * 4 }

  var notes = List<Note>()
  for eighth, key in arpeggio.arpeggio(places, style.pattern) {
    notes.push(Note {
      key,
      voice: :lead(style.instrument),
      delay: delay + style.eighth_length() * eighth,
    })
  }

  prove notes.filter(note => note.voice == :bass).is_empty()
  bass_keys = bass_line(places, style.bass)
  for at, key in bass_keys {
    eighth = at * eighths_in_bar / bass_keys.size
    notes.push(Note { key, voice: :bass, delay: delay + style.eighth_length() * eighth })
  }

  if landed_on is some(pitch) {
    notes.push(Note { key: key_from(76, pitch), voice: :chime, delay })
  }

  notes
}

// The whole chord in one quick sweep, for someone who's trying things out.
pub fn strum(places: Places, style: Style) -> List<Note> {
  claim sounds_just(result, places)

  keys = arpeggio.ladder(places)
  List.filled_by(keys.size, rung => {
    Note { key: keys[rung], voice: :lead(style.instrument), delay: 35ms * rung }
  })
}
