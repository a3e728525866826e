import codec
import ./bars { bars_of }
import ./leaps { Leap, Places }
import ./plain_trips { chord_of }
import ./score { Style }
import ./sequencer { Played, Song, read_song }
import ./trips { Trip }
import ./names

fn saved(trip: Trip, goes_round: Bool, style: Style = Style {}) -> Song {
  read_song(write(bars_of(trip, goes_round, style), style.tempo))
}

test "one bar is these very bytes" {
  file = write(bars_of(Trip.along([0, 4, 7], []), false, Style {}), 30)
  expect codec.hex(file[..61])
    == "4d546864000000060001000301e0"
      + "4d54726b0000001f"
      + "00ff580404021808"
      + "00ff510307a120"
      + "00ff060743206d616a6f72"
      + "8f00ff2f00"
      + "4d54726b00000058"
  expect codec.hex(file[file.size - 29..])
    == "4d54726b00000015" + "00ff030442617373" + "00913050" + "8f00813050" + "00ff2f00"
}

test "a marker spells its sharps and flats in plain letters" {
  trip = Trip.along([6, 10, 1], [Leap { leaper: 0, over: 1 }])
  expect saved(trip, false).chord_names() == ["F# major", "Bb C# D"]
}

test "the tempo is four quarter notes to a chord, to the nearest microsecond" {
  tempo = each(16..=80)
  expect saved(Trip.along([0, 4, 7], []), true, Style { tempo }).microseconds_a_quarter
    == [(60e6 / F64(4 * tempo)).round().to_int() else 0]
}

test "each bar that's read back has its stop's pitches, on the keys that the page plays" (
  start: Places,
  any_leaps: [Leap; 12],
  style: Style,
) {
  trip = Trip.along(start, any_leaps.filter(leap => leap.fits(start.size)))
  song = saved(trip, false, style)
  bass_notes = if style.bass is :root { 1 } else { 2 }
  expect song.time_signatures == ["4/4"] and song.markers.size == trip.stops.size
  expect song.tracks.map(track => (copy track.name, track.notes.size, track.length)) == [
    ("", 0, 8 * trip.stops.size),
    ("Arpeggio", 8 * trip.stops.size, 8 * trip.stops.size),
    ("Bass", bass_notes * trip.stops.size, 8 * trip.stops.size),
  ]

  for bar, places in trip.stops {
    (from, until) = (8 * bar, 8 * bar + 8)
    sounding = song.tracks
      .flat_map(track => track.notes)
      .filter(note => note.from < until and from < note.until)
    expect chord_of(sounding.map(note => note.key % 12))
      == chord_of(places.map(pitch => Int(pitch)))

    heard = score.bar(places, none, style, 0s)
    expect sounding[..8] == List.filled_by(8, eighth => Played {
      key: heard[eighth].key,
      from: from + eighth,
      until: from + eighth + 1,
    })

    expect sounding[8..] == match style.bass {
      :root => [Played { key: heard[8].key, from, until }]
      :root_and_fifth => [
        Played { key: heard[8].key, from, until: from + 4 },
        Played { key: heard[9].key, from: from + 4, until },
      ]
    }

    expect heard[8..].map(note => note.delay)
      == sounding[8..].map(note => style.eighth_length() * (note.from - from))
    expect song.markers[bar] == (from, names.chord_name(places).replace("♯", "#").replace("♭", "b"))
  }
}
