import test_tabs { css, open_tab, wait }
import ./helpers { Listener, chord_shown, chords_heard }
import ./speaker { Speaker }

with test_tabs, Speaker = Listener {}

test "the ribbon counts the leaps, and each chord once" {
  tab = open_tab("/")
  expect tab.texts(css(".ribbon span")) == ["At the start", "24 leaps through 24 different chords"]
  tab.click("Clear")
  expect tab.texts(css(".ribbon span")) == ["At the start", "0 leaps through 1 chord"]
  for _ in 0..3 { tab.click("Add Milo over Juno") }
  wait(1s)
  expect tab.texts(css(".ribbon span")) == ["Leap 3 of 6", "6 leaps through 2 different chords"]
}

test "each thread follows its own child's pitch" {
  tab = open_tab("/")
  tab.click("Clear")
  tab.click("Add Milo over Juno")
  expect tab.attribute(css(".child-0 .stays"), "d") == "M-0.3 0 H0.3 M0.7 -8 H1.3 M1.7 0 H2.3"
  expect tab.attribute(css(".child-1 .stays"), "d") == "M-0.3 -4 H2.3"
}

test "sliding along the ribbon goes to that chord, and the journey goes on from its end" {
  tab = open_tab("/")
  tab.type("Place in the trip", "6")
  expect chord_shown(tab) == "E♭ major 7" and chords_heard() == ["E♭ major 7"]
  expect tab.attribute(css(".playhead"), "style") == "left: 25%;"
  tab.type("Place in the trip", "24")
  tab.click("One leap on")
  wait(1s)
  expect chord_shown(tab) == "A minor 7" and tab.is_visible("Leap 1 of 24")
}

test "the playhead follows a leap through the air, from the left again once the journey is home" {
  tab = open_tab("/?plan=0.4.7-MJ")
  tab.set_frame_rate(100)
  tab.type("Tempo", "30")
  tab.type("Place in the trip", "2")
  tab.click("One leap on")
  wait(450ms)
  expect tab.attribute(css(".playhead"), "style") == "left: 25%;"
}
