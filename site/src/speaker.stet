// What the page asks of whatever makes its sound. Tests put a listener in the synthesizer's place.
import ./arpeggio { Key }

pub table Instrument | label: Str {
  harp               | "Harp"
  music_box          | "Music box"
  marimba            | "Marimba"
}

// The bass plays under the arpeggio, and the chime marks the note that a leaper has landed on.
pub type Voice = lead(Instrument) | bass | chime

pub data Note { key: Key, voice: Voice, delay: Duration = 0s }

pub port Speaker {
  play(notes: List<Note>)

  // Fades out what's sounding, and drops what hasn't begun.
  hush()
}
