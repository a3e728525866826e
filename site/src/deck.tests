import test_tabs { BrowserTab, css, open_tab, wait }
import ./helpers { Listener, chords_heard, link_to, open_slowly_drawn, open_with_touch }
import ./speaker { Speaker }

with test_tabs, Speaker = Listener {}

fn open_with_fifths(address: Str) -> BrowserTab {
  tab = open_slowly_drawn(address)
  tab.type("Bass", "Root and fifth")
  tab
}

// The bass's keys in each batch of notes that the speaker has been given.
fn bass_heard() -> List<List<Int>> {
  Speaker.play.calls.map(call => {
    call.args.notes.filter(note => note.voice == :bass).map(note => Int(note.key))
  })
}

test "a journey's bass goes from root to fifth in each bar" {
  open_with_fifths("/").click("Play")
  wait(5s)
  expect chords_heard() == ["C major 7", "A minor 7", "F major 7", "D minor 7"]
  expect bass_heard() == [[48, 55], [45, 52], [41, 48], [38, 45]]
}

test "so does the bass of a route, and of a progression" {
  if each(true, false) {
    tab = open_with_fifths("/")
    tab.click("Atlas")
    tab.click("A minor 7: 1 leap")
  } else {
    open_with_fifths(link_to(["A minor 7"])).click("Play")
  }

  wait(10s)
  expect bass_heard() == [[48, 55], [45, 52]]
}

test "One leap on has the root and the fifth, and the strum of a leap back has neither" {
  tab = open_with_fifths("/")
  tab.click("One leap on")
  wait(5s)
  tab.click("One leap back")
  expect bass_heard() == [[45, 52], []]
}

test "children with no leaps to make play one bar, over their chord's root" {
  open_with_fifths("/?plan=4.9.0").click("Play")
  wait(10s)
  expect chords_heard() == ["A minor"] and bass_heard() == [[45, 52]]
}

test "the fifth comes half a bar after the root, at the chosen tempo" {
  (tempo, gap) = each(("60", 500ms), ("16", 1875ms))
  tab = open_with_fifths("/")
  tab.type("Tempo", tempo)
  tab.click(each("Play", "One leap on"))
  bass = Speaker.play.calls[0].args.notes.filter(note => note.voice == :bass)
  expect bass.size == 2 and bass[1].delay - bass[0].delay == gap
}

test "a change of bass is heard from the next bar, and isn't kept or undone" {
  tab = open_tab("/")
  tab.type("Tempo", "30")
  tab.click("Play")
  wait(500ms)
  (address, hushes) = (tab.address(), Speaker.hush.calls.size)
  tab.type("Bass", "Root and fifth")
  wait(1400ms)
  expect tab.is_visible("At the start")
  wait(200ms)
  expect tab.is_visible("Leap 1 of 24") and Speaker.hush.calls.size == hushes
  expect bass_heard() == [[48], [45, 52]] and tab.value("Bass") == "root_and_fifth"
  expect tab.is_disabled("Undo") and tab.address() == address
  tab.reload()
  expect tab.value("Bass") == "root"
}

test "a change in mid-air waits a bar, just as a new pattern does" {
  tab = open_with_fifths("/")
  tab.type("Tempo", "30")
  tab.click("Play")
  wait(1500ms)
  tab.type("Bass", "Root")
  tab.type("Arpeggio", "Falling")
  wait(2s)
  expect bass_heard() == [[48, 55], [45, 52], [41]]
  expect Speaker.play.calls.map(call => call.args.notes[0].key > call.args.notes[1].key)
    == [false, false, true]
}

test "the keyboard reaches Bass after Instrument, and changes it without a sound" {
  tab = open_tab("/")
  tab.press_in("Instrument", "tab")
  expect tab.is_focused("Bass")
    and tab.texts(css(".settings option"))[7..] == ["Root", "Root and fifth"]
  tab.press("down")
  expect bass_heard() == []
  tab.click("Play")
  expect bass_heard() == [[48, 55]]
}

test "each sound setting has its words and its room, on a phone or a laptop" {
  set_time_limit(120s)
  tab = if each(true, false) { open_with_touch("/", 1280, 800) } else { open_tab("/") }
  tab.type("Instrument", "Music box")
  tab.type("Bass", "Root and fifth")

  // In a window this wide, each setting has all the room that it wants.
  tab.resize(1920, 800)
  wanted = tab.bounding_boxes(css(".settings select"))
  for width in [320, 390, 528, 992, 1200, 1280] {
    tab.resize(width, 800)

    // Whatever takes the focus is scrolled clear of a phone's floating buttons.
    tab.press_in("Instrument", "tab")
    expect tab.texts(css(".settings span"))
      == ["36 chords a minute", "Arpeggio", "Instrument", "Bass"]
    expect not tab.overflows_horizontally(css("html"))
    for at, box in tab.bounding_boxes(css(".settings select")) {
      expect box.width >= wanted[at].width
    }

    stage = tab.bounding_box(css(".stage"))
    boxes = tab.bounding_boxes(css(".settings :is(span, input, select), .transport button"))
    for box in boxes {
      expect stage.x <= box.x and box.x + box.width <= stage.x + stage.width
      expect boxes.count(other => other.overlaps(box)) == 1
    }
  }
}
