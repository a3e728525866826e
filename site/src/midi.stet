// Writes bars as a standard MIDI file of format 1. Its first track has the tempo and the markers.
import ./bars { Bar, SavedNote, ticks_per_bar, ticks_per_quarter }
import ./score { Tempo }

const note_off = 0x80
const note_on = 0x90
const velocity = 80

// The kinds of event that aren't notes.
table Meta       | code: u8 {
  track_name     | 0x03
  marker         | 0x06
  end_of_track   | 0x2F
  tempo          | 0x51
  time_signature | 0x58
}

pub fn write(bars: [Bar], tempo: Tempo) -> List<u8> {
  tracks = [
    conductor(bars, tempo),
    part("Arpeggio", 0, bars.flat_map(bar => bar.arpeggio)),
    part("Bass", 1, bars.flat_map(bar => bar.bass)),
  ]

  var header = List<u8>()
  for number in [1, tracks.size, ticks_per_quarter] { header.put_be16(u16(number)) }
  chunk("MThd", header) + tracks.flat_map(track => chunk("MTrk", track + meta(:end_of_track, [])))
}

// Each event in a track has a wait in ticks before it. These two functions end with the wait before
// the track's end.
fn conductor(bars: [Bar], tempo: Tempo) -> List<u8> {
  quarters_a_minute = 4 * tempo
  var microseconds = List<u8>()
  microseconds.put_be32(u32((60_000_000 + quarters_a_minute / 2) / quarters_a_minute))

  // 4/4 is written as 4 over 2 squared, with a click every 24 clocks and 8 32nds to a quarter.
  var track = quantity(0) + meta(:time_signature, [4, 2, 24, 8])
  track += quantity(0) + meta(:tempo, microseconds[1..]) + quantity(0)
  for bar in bars {
    track += meta(:marker, in_ascii(bar.chord_name)) + quantity(ticks_per_bar)
  }

  track
}

fn part(name: Str, channel: u8, notes: [SavedNote]) -> List<u8> {
  var track = quantity(0) + meta(:track_name, name) + quantity(0)
  for note in notes {
    track += [note_on | channel, u8(note.key), velocity] + quantity(note.ticks)
    track += [note_off | channel, u8(note.key), velocity] + quantity(0)
  }

  track
}

// A MIDI file doesn't say how its text is encoded, so other software could garble ♯ and ♭.
fn in_ascii(name: Str) -> Text { name.replace("♯", "#").replace("♭", "b") }

fn meta(kind: Meta, content: [u8]) -> List<u8> {
  concat([[0xFF, kind.code], quantity(content.size), content])
}

// A number takes seven bits a byte, highest first, and the top bit says that more are coming.
fn quantity(number: Size) -> List<u8> {
  var bytes: List<u8> = [u8(number & 0x7F)], rest = number >> 7
  while rest > 0 {
    bytes.insert(0, u8(rest & 0x7F) | 0x80)
    rest >>= 7
  }

  bytes
}

fn chunk(tag: Str, content: [u8]) -> List<u8> {
  var bytes = concat([tag])
  bytes.put_be32(u32(content.size))
  bytes + content
}
