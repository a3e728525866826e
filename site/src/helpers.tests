// What the tests share.
import test_tabs { BrowserTab, css, open_blank_tab, open_tab }
import ./arpeggio
import ./leaps { Pitch }
import ./musician { played_for }
import ./names
import ./speaker { Note, Speaker }

// A speaker that makes no sound. Its calls are what the tests listen to.
pub data Listener {}

pub Listener is Speaker {
  fn play(self, _notes: List<Note>) {}

  fn hush(self) {}
}

// The name of the chord in each batch of notes that the speaker has been given.
pub fn chords_heard() -> List<Text> {
  Speaker.play.calls.map(call => {
    names.chord_name(call.args.notes.map(note => arpeggio.pitch_of(note.key)))
  })
}

// Every frame of a wait has to be run, so a test that doesn't watch a leap is quicker with few.
const slow_frame_rate = 2

pub fn open_slowly_drawn(address: Str) -> BrowserTab {
  tab = open_tab(address)
  tab.set_frame_rate(slow_frame_rate)
  tab
}

// This is slowly drawn too.
pub fn open_with_touch(address: Str, width: Int, height: Int) -> BrowserTab {
  tab = open_blank_tab()
  tab.add_touch_screen()
  tab.resize(width, height)
  tab.visit(address)
  tab.set_frame_rate(slow_frame_rate)
  tab
}

// The children have no order of leaps.
pub fn open_atlas(start: [Int]) -> BrowserTab {
  tab = open_tab("/?plan={start.map(pitch => "{pitch}").join(".")}")
  tab.click("Atlas")
  tab
}

pub fn choose_tour(tab: BrowserTab, title: Str) {
  tab.click("Tours")
  tab.click(css("[role=menuitem]", showing: title))
}

pub fn chord_shown(tab: BrowserTab) -> Text { tab.texts(css(".chord-name text")).join(" ") }

pub fn caption(tab: BrowserTab) -> Text { tab.texts(css(".caption")).join("") }

// Where a child is drawn, as their angle round the globe and their distance from its center.
pub fn drawn_at(tab: BrowserTab, name: Str) -> Text? {
  tab.attribute(css(".child[data-name={name}]"), "transform")
}

// Each leap that the panel lists, as in "Rosa over Juno, B → A, A minor 7".
pub fn leap_lines(tab: BrowserTab) -> List<Text> {
  (who, note, makes) = (tab.texts(css(".who")), tab.texts(css(".note")), tab.texts(css(".makes")))
  List.filled_by(who.size, at => "{who[at]}, {note[at]}, {makes[at]}")
}

// The address of a progression of these chords, from the first screen's plan unless another is
// given.
pub fn link_to(
  chord_names: [Text],
  switches: Str = "",
  plan: Str = "0.4.7.11-RJ.PM.JR.MP",
) -> Text {
  chords = chord_names.map(name => "_" + played_for(name).map(pitch => "{pitch}").join("."))
  "/?plan={plan}{chords.join("")}{switches}"
}

pub fn chords_listed(tab: BrowserTab) -> List<Text> { tab.texts(css(".chosen")) }

// A row's handle, in whichever sortable list is on show.
pub fn handle_of(row: Int) -> Text { css("li:nth-child({row + 1}) button[aria-label^=Move]") }

pub fn move_by_keys(tab: BrowserTab, from: Int, to: Int) {
  tab.press_in(handle_of(from), "space")
  for _ in 0..(to - from).abs() {
    tab.press(if from < to { "down" } else { "up" })
  }

  tab.press("space")
}

// All 4,095 chords, each as its pitches upward from C.
pub fn every_chord() -> List<List<Pitch>> {
  List.filled_by(4095, at => {
    List.filled_by(12, leaps.wrap).filter(pitch => (((at + 1) >> pitch) & 1) == 1)
  })
}
