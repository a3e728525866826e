import test_tabs { css, open_tab, wait }

test "the globe marks the pitches that are stood on, and names their chord" with test_tabs {
  tab = open_tab("/")
  expect tab.count(css(".pitch")) == 12
  expect tab.texts(css(".pitch.taken")) == ["C", "E", "G", "B"]
  expect tab.texts(css(".chord-name text")) == ["C", "major 7"]
}

// Measuring the globe moves this test to Chromium, whose Web Audio refuses a wrong call.
test "the real synthesizer plays each instrument, and is hushed" with test_tabs {
  tab = open_tab("/")
  expect tab.bounding_box(css(".globe")).width > 400.0
  for instrument in ["Harp", "Music box", "Marimba"] {
    tab.type("Instrument", instrument)
    tab.click("Play")
    wait(2s)
    tab.click("Pause")
  }

  expect tab.texts(css(".chord-name text")) == ["D", "minor 7"]
}
