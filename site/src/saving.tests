import codec
import test_tabs { BrowserTab, css, open_tab, wait }
import ./helpers { Listener, choose_tour, chords_heard, link_to, open_slowly_drawn }
import ./sequencer { Played, Song, read_song }
import ./speaker { Speaker }

with test_tabs, Speaker = Listener {}

fn saved(tab: BrowserTab) -> Song {
  before = tab.downloads().size
  tab.click("Save as MIDI")
  files = tab.downloads()
  expect files.size == before + 1 and files[before].name == "leapfrog.mid"
  read_song(files[before].body)
}

test "the steps in README.md give the chords that it names" {
  tab = open_slowly_drawn("/")
  tab.click("Play")
  wait(5s)
  expect chords_heard() == ["C major 7", "A minor 7", "F major 7", "D minor 7"]
  expect tab.is_visible("Leap 3 of 24")

  tab.click("Atlas")
  tab.click("G major 7: 2 leaps")
  wait(10s)
  expect chords_heard()[4..] == ["C major 7", "E minor 7", "G major 7"]

  for control in ["Add to progression", "Progression", "Come home", "Named chords only"] {
    tab.click(control)
  }

  batches = chords_heard().size
  tab.click("Play")
  wait(13s)
  round: List<Text> = ["C major 7", "E minor 7", "G major 7", "E minor 7"]
  expect chords_heard()[batches..][..8] == round.repeat(2) and saved(tab).chord_names() == round
}

test "one chord saves as two bars, with Come home or without" {
  song = saved(open_tab(link_to(["A minor 7"], each("", "_home"))))
  expect song.microseconds_a_quarter == [416_667]  // That's 144 quarter notes a minute.
  expect song.keys("Arpeggio") == [60, 64, 67, 71, 72, 71, 67, 64, 60, 64, 67, 69, 72, 69, 67, 64]
  expect song.keys("Bass") == [48, 45]
  expect song.markers == [(0, "C major 7"), (8, "A minor 7")]
}

test "a trip with no leaps is one bar" {
  address = each(link_to(["C major 7"]), link_to(["C major 7"], "_home"), "/?plan=0.4.7.11")
  expect saved(open_tab(address)).chord_names() == ["C major 7"]
}

test "a progression that doesn't go round keeps its last stop, even if that's its first" {
  expect saved(open_tab(link_to(["A minor 7", "C major 7"]))).chord_names()
    == ["C major 7", "A minor 7", "C major 7"]
}

test "a journey is saved once through" {
  tab = open_tab("/")
  thirds = saved(tab).chord_names()
  expect thirds.size == 24 and thirds[0] == "C major 7" and thirds[23] == "E minor 7"
  choose_tour(tab, "The long way home")
  expect saved(tab).markers.size == 560
}

test "the atlas saves its route, or else the journey, and not the progression" {
  tab = open_tab(link_to(["C unison"], "_home"))
  expect tab.is_disabled("Save as MIDI")
  tab.click("Atlas")
  expect saved(tab).markers.size == 24
  tab.click("E minor 7: 1 leap")
  expect saved(tab).chord_names() == ["C major 7", "E minor 7"]
}

test "the file has the chosen pattern and tempo, from the start, and the music goes on" {
  tab = open_slowly_drawn("/?plan=0.4.7-MJ")
  tab.type("Tempo", "30")
  tab.type("Arpeggio", "Rising")
  tab.click("Play")
  wait(2100ms)
  hushes = Speaker.hush.calls.size
  song = saved(tab)
  expect song.microseconds_a_quarter == [500_000] and song.chord_names() == ["C major", "E G Ab"]
  expect song.keys("Arpeggio")[..8] == [60, 64, 67, 72, 64, 67, 72, 76]
  expect tab.is_visible("Leap 1 of 2") and chords_heard().size == 2
  wait(2s)
  expect tab.is_visible("Leap 2 of 2") and Speaker.hush.calls.size == hushes
}

test "an empty progression saves its start as one bar" {
  tab = open_tab("/")
  tab.click("Progression")
  expect saved(tab).chord_names() == ["C major 7"]
}

// A progression of A minor 7 alone, as the page saved it before there was a choice of bass.
const saved_with_roots = "4d546864000000060001000301e0"
  + "4d54726b0000002f00ff58040402180800ff5103065b9b"
  + "00ff060943206d616a6f7220378f00ff060941206d696e6f7220378f00ff2f00"
  + "4d54726b000000a000ff0308417270656767696f"
  + "00903c508170803c50009040508170804050009043508170804350009047508170804750"
  + "009048508170804850009047508170804750009043508170804350009040508170804050"
  + "00903c508170803c50009040508170804050009043508170804350009045508170804550"
  + "009048508170804850009045508170804550009043508170804350009040508170804050"
  + "00ff2f00"
  + "4d54726b0000001e00ff030442617373009130508f0081305000912d508f00812d5000ff2f00"

test "Root and fifth saves as half notes, and Root saves just as it always did" {
  tab = open_tab(link_to(["A minor 7"]))
  tab.type("Bass", "Root and fifth")
  lively = saved(tab)
  expect lively.tracks[2].notes == [
    Played { key: 48, from: 0, until: 4 },
    Played { key: 55, from: 4, until: 8 },
    Played { key: 45, from: 8, until: 12 },
    Played { key: 52, from: 12, until: 16 },
  ]

  tab.type("Bass", "Root")
  var plain = saved(tab)
  expect codec.hex(tab.downloads()[1].body) == saved_with_roots
  plain.tracks[2].notes = lively.tracks[2].notes
  expect plain == lively
}

test "Falling thirds saves with two bass notes in each of its bars" {
  tab = open_tab("/")
  tab.type("Bass", "Root and fifth")
  song = saved(tab)
  (chord_names, keys) = (song.chord_names(), song.keys("Bass"))
  expect chord_names.size == 24 and keys.size == 48
  under = Map.of(
    List.filled_by(24, bar => bar),
    bar => (chord_names[bar], (keys[2 * bar], keys[2 * bar + 1])),
  )
  expect under.values().min() == (38, 45) and under.get("D major 7") == (38, 45)
  expect under.values().max() == (49, 56) and under.get("C# minor 7") == (49, 56)
}

test "children with no leaps to make save one bar, over their chord's root" {
  tab = open_tab("/?plan=4.9.0")
  tab.type("Bass", "Root and fifth")
  song = saved(tab)
  expect song.chord_names() == ["A minor"] and song.keys("Bass") == [45, 52]
}
