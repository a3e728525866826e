// Writes a trip out as bars of music, to be saved.
import ./arpeggio { Key, eighths_in_bar, pitch_of }
import ./bass { bass_line }
import ./leaps { Pitch, Places }
import ./names
import ./score { Style }
import ./trips { Trip }

pub const ticks_per_quarter = 480
pub const ticks_per_bar = 4 * ticks_per_quarter
const ticks_per_eighth = ticks_per_bar / eighths_in_bar

// Each note of a part begins as the one before it ends.
pub data SavedNote { key: Key, ticks: Int } where 0 < ticks <= ticks_per_bar

pub type Bar {
  pub readonly chord_name: Text,
  pub readonly arpeggio: List<SavedNote>,
  pub readonly bass: List<SavedNote>,
}
  // Both parts fill the bar exactly, so no note runs into the next.
  claim @arpeggio.sum(note => note.ticks) == ticks_per_bar
  claim @bass.sum(note => note.ticks) == ticks_per_bar

// Whether the bar has all of these pitches, and no others.
spec fn Bar.sounds_just(self, places: Places) -> Bool {
  (every note in @bass { places.has(pitch_of(note.key)) })
    and (every note in @arpeggio { places.has(pitch_of(note.key)) })
    and every pitch in places {
      any note in @arpeggio { pitch_of(note.key) == pitch }
    }
}

// A trip that goes round leaves out its last stop, which repeats its first.
pub fn bars_of(trip: Trip, goes_round: Bool, style: Style) -> List<Bar> {
  claim result.size == if goes_round { max(trip.leaps.size, 1) } else { trip.leaps.size + 1 }
  claim every stop, bar in result { bar.sounds_just(trip.stops[stop]) }

  has_repeat = goes_round and not trip.leaps.is_empty()
  stops = if has_repeat { trip.stops[..trip.stops.size - 1] } else { trip.stops[..] }
  stops.map(places => bar_of(places, style))
}

fn bar_of(places: Places, style: Style) -> Bar {
  claim result.sounds_just(places)

  Bar(
    names.chord_name(places),
    arpeggio.arpeggio(places, style.pattern),
    bass_line(places, style.bass),
  )
}

// Each part's keys share the bar evenly.
fn Bar.new(chord_name: Text, arpeggio: [Key], bass: [Key]) -> Bar {
  require arpeggio.size == eighths_in_bar and bass.size is 1 | 2

  Bar {
    chord_name,
    arpeggio: arpeggio.map(key => SavedNote { key, ticks: ticks_per_eighth }),
    bass: bass.map(key => SavedNote { key, ticks: ticks_per_bar / bass.size }),
  }
}

// A saved bar's bass has the keys that the page plays for its stop, at the same places in the bar.
pub proof fn the_saved_bass_is_the_played_bass(
  trip: Trip,
  goes_round: Bool,
  style: Style,
  stop: Int,
  landed_on: Pitch?,
  downbeat: Duration,
) {
  require 0 <= stop < bars_of(trip, goes_round, style).size
  require if landed_on is some(pitch) { trip.stops[stop].has(pitch) }

  spec saved = bars_of(trip, goes_round, style)[stop].bass
  spec played =
    score.bar(trip.stops[stop], landed_on, style, downbeat).filter(note => note.voice == :bass)
  claim played.size == saved.size
  claim every at, note in played {
    note.key == saved[at].key
      and note.delay
        == downbeat + style.eighth_length() * (saved[..at].sum(it => it.ticks) / ticks_per_eighth)
  }
}
