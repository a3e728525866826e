// Reads a standard MIDI file as other music software would, with no help from the program.

// Times are in eighth notes from the beginning.
pub data Played { key: Int, from: Int, until: Int }

pub data Track { name: Text = "", notes: List<Played> = [], length: Int = 0 }

pub data Song {
  tracks: List<Track> = [],
  markers: List<(Int, Text)> = [],
  microseconds_a_quarter: List<Int> = [],
  time_signatures: List<Text> = [],
}

data Reader { bytes: [u8], at: Int = 0 }

fn Reader.next(edit self, count: Int) -> List<u8> {
  @at += count
  @bytes[@at - count..@at]
}

fn Reader.number(edit self, byte_count: Int) -> Int {
  var number = 0
  for byte in @next(byte_count) { number = number * 256 + byte }
  number
}

fn Reader.variable_number(edit self) -> Int {
  var number = 0
  loop {
    byte = @number(1)
    number = number * 128 + byte % 128
    if byte < 128 { return number }
  }
}

pub fn read_song(bytes: [u8]) -> Song {
  var file = Reader { bytes }, song = Song {}
  expect file.next(4) == "MThd".bytes and file.number(4) == 6 and file.number(2) == 1
  track_count = file.number(2)
  ticks_an_eighth = file.number(2) / 2
  for _ in 0..track_count {
    expect file.next(4) == "MTrk".bytes
    size = file.number(4)
    read_track(file.next(size), ticks_an_eighth, edit song)
  }

  expect file.at == bytes.size
  song
}

fn read_track(bytes: [u8], ticks_an_eighth: Int, edit song: Song) {
  var events = Reader { bytes }, track = Track {}, held = Map<(Int, Int), Int>()
  loop {
    ticks = events.variable_number()
    expect ticks % ticks_an_eighth == 0
    track.length += ticks / ticks_an_eighth
    status = events.number(1)
    if status != 0xFF {
      (key, velocity) = (events.number(1), events.number(1))
      expect key < 128 and 0 < velocity < 128
      if status / 16 == 9 {
        expect not held.has((status % 16, key))
        held[(status % 16, key)] = track.length
      } else {
        expect status / 16 == 8
        from = held.swap_remove((status % 16, key)) else panic("a note ended that hadn't begun")
        track.notes.push(Played { key, from, until: track.length })
      }

      continue
    }

    kind = events.number(1)
    size = events.variable_number()
    content = events.next(size)
    expect kind is 6 | 0x2F or track.length == 0
    match kind {
      3 => track.name = content.utf8_lossy()
      6 => song.markers.push((track.length, content.utf8_lossy()))
      0x51 if size == 3 => song.microseconds_a_quarter.push(
        Int(content[0]) * 65536 + Int(content[1]) * 256 + content[2]
      )
      0x58 if size == 4 => song.time_signatures.push("{content[0]}/{1 << content[1]}")
      0x2F => break
      else => panic("this isn't an event that's expected")
    }
  }

  expect events.at == bytes.size and held.size == 0
  song.tracks.push(track)
}

pub fn Song.keys(self, track_name: Str) -> List<Int> {
  @tracks
    .filter(track => track.name == track_name)
    .flat_map(track => track.notes.map(note => note.key))
}

pub fn Song.chord_names(self) -> List<Text> { @markers.map(((_, name)) => copy name) }
