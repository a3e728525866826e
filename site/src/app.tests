import test_tabs { BoundingBox, BrowserTab, css, open_tab, wait }
import ./helpers { Listener, open_slowly_drawn, open_with_touch }
import ./sight { Sight }

test "the globe marks the pitches that are stood on, and names their chord" with test_tabs {
  tab = open_tab("/")
  expect tab.count(css(".pitch")) == 12
  expect tab.texts(css(".pitch.taken")) == ["C", "E", "G", "B"]
  expect tab.texts(css(".chord-name text")) == ["C", "major 7"]
}

// Measuring the globe moves this test to Chromium, whose Web Audio refuses a wrong call.
test "the real synthesizer plays each instrument, and is hushed" with test_tabs {
  tab = open_tab("/")
  expect tab.bounding_box(css(".globe")).width > 400.0
  for instrument in ["Harp", "Music box", "Marimba"] {
    tab.type("Instrument", instrument)
    tab.click("Play")
    wait(2s)
    tab.click("Pause")
  }

  expect tab.texts(css(".chord-name text")) == ["D", "minor 7"]
}

test "the fullest screens fit a phone, and Play stays in the window" with test_tabs {
  tab = open_tab("/?plan=0.2.4.7.9-MR.MT.RJ.JP.PT.TM.TP")
  tab.resize(360, 700)
  expect not tab.overflows_horizontally(css("html"))
  expect not tab.overflows_horizontally(css(".journey"))
  tab.click("Atlas")
  tab.click("F♯ major 7: 5 leaps")
  expect not tab.overflows_horizontally(css("html")) and not tab.overflows_horizontally(css(".sea"))
  pause = tab.bounding_box("Pause")
  expect pause.y + pause.height <= 700.0 and not pause.overlaps(tab.bounding_box(css(".route")))
}

test "the panel's tools fit the narrowest touch screen" with test_tabs {
  tab = open_with_touch("/", 320, 800)
  (panel, last) = (tab.bounding_box(css(".panel")), tab.bounding_box("How it works"))
  expect last.x + last.width <= panel.x + panel.width
}

test "pressing things at random never breaks the page" with test_tabs, Speaker = Listener {} {
  set_time_limit(120s)
  tab = open_tab(
    each("/", "/?plan=0.4.7-MJ", "/?plan=0.0.6.3.9-MT.TP", "/?plan=0.4.7-MJ_0.4.9_0.1.2_home")
  )
  tab.set_frame_rate(4)
  for _ in 0..10 {
    tab.run_random_steps(6)
    wait(1300ms)
  }

  expect tab.is_visible(css(".globe"))
}

// Whether the middle of what has the focus is in the window, and under nothing that floats.
fn is_focus_in_sight(tab: BrowserTab, window: (Int, Int)) -> Bool {
  box = tab.bounding_box(css(":focus"))
  middle = BoundingBox { ..box, y: box.y + box.height / 2.0, height: 1.0 }
  Sight(tab, window, under: ":is(.transport, .route):not(:focus-within)").shows(middle)
}

// The second of these is a laptop's window, zoomed to 200%.
test "at any size, what the keyboard reaches is in sight" with test_tabs, Speaker = Listener {} {
  set_time_limit(120s)
  (width, height) = each((390, 800), (640, 400), (1280, 800))
  tab = open_slowly_drawn("/?plan=0.4.7-MP.PM.JM.JP")
  tab.resize(width, height)
  tab.focus("Place in the trip")
  while not tab.is_focused("Remove leap 4, Juno over Pip") {
    tab.press("tab")
    expect is_focus_in_sight(tab, (width, height))
  }

  tab.click("Atlas")
  tab.press_in("D major: 4 leaps", "enter")
  wait(100ms)
  for key in List.filled(10, "down") + List.filled(10, "up") + List.filled(6, "tab") {
    expect is_focus_in_sight(tab, (width, height))
    tab.press(key)
  }
}

test "at any size, the keyboard's way through a progression is in sight"
    with test_tabs, Speaker = Listener {} {
  set_time_limit(120s)
  (width, height) = each((320, 568), (640, 400), (1280, 500))
  tab = open_slowly_drawn("/?plan=0.4.7.11_0.4.7.9_0.4.5.9_0.2.5.9_home")
  tab.resize(width, height)
  tab.focus("Save as MIDI")
  while not tab.is_focused(css(".progression ol li:last-child button")) {
    tab.press("tab")
    expect is_focus_in_sight(tab, (width, height))
  }

  expect not tab.overflows_horizontally(css("html"))
    and not tab.overflows_horizontally(css(".progression"))
}
