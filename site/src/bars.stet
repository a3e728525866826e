// Writes a trip out as bars of music, to be saved.
import ./arpeggio { Key, Pattern, pitch_of }
import ./leaps { Places }
import ./names
import ./score
import ./trips { Trip }

pub const ticks_per_quarter = 480
pub const ticks_per_bar = 4 * ticks_per_quarter

// Each tone of a part begins as the one before it ends.
pub data Tone { key: Key, ticks: Int } where 0 < ticks <= ticks_per_bar

pub type Bar {
  pub readonly chord_name: Text,
  pub readonly arpeggio: List<Tone>,
  pub readonly bass: Tone,
}
  // Both parts fill the bar exactly, so no note runs into the next.
  claim @arpeggio.sum(tone => tone.ticks) == ticks_per_bar and @bass.ticks == ticks_per_bar

// Whether the bar has all of these pitches, and no others.
spec fn Bar.sounds_just(self, places: Places) -> Bool {
  places.has(pitch_of(@bass.key))
    and (every tone in @arpeggio { places.has(pitch_of(tone.key)) })
    and every pitch in places {
      any tone in @arpeggio { pitch_of(tone.key) == pitch }
    }
}

// A trip that goes round leaves out its last stop, which repeats its first.
pub fn bars_of(trip: Trip, goes_round: Bool, pattern: Pattern) -> List<Bar> {
  claim result.size == if goes_round { max(trip.leaps.size, 1) } else { trip.leaps.size + 1 }
  claim every stop, bar in result { bar.sounds_just(trip.stops[stop]) }

  has_repeat = goes_round and not trip.leaps.is_empty()
  stops = if has_repeat { trip.stops[..trip.stops.size - 1] } else { trip.stops[..] }
  stops.map(places => bar_of(places, pattern))
}

fn bar_of(places: Places, pattern: Pattern) -> Bar {
  claim result.sounds_just(places)

  Bar {
    chord_name: names.chord_name(places),
    arpeggio: arpeggio.arpeggio(places, pattern)
      .map(key => Tone { key, ticks: ticks_per_quarter / 2 }),
    bass: Tone { key: score.bass_key(places), ticks: ticks_per_bar },
  }
}
