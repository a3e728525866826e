import test_tabs { BrowserTab, css, wait }
import ./helpers { Listener, chords_heard, open_with_touch }
import ./speaker { Speaker }

with test_tabs, Speaker = Listener {}

const ribbon = "Place in the trip"

// Puts a finger on a slider, this far along it.
fn touch(tab: BrowserTab, slider: Str, along: F64) {
  box = tab.bounding_box(slider)
  tab.finger_down(slider, along * box.width, box.height / 2.0)
}

fn slide(tab: BrowserTab, slider: Str, along: F64, up: F64 = 0.0) {
  box = tab.bounding_box(slider)
  tab.finger_move(slider, along * box.width, box.height / 2.0 - up)
}

test "a swipe up from the ribbon or Tempo scrolls the page, and the music takes no notice" {
  set_time_limit(120s)
  (slider, is_playing) = (each(ribbon, "Tempo"), each(false, true))
  tab = open_with_touch("/", 390, 844)
  if is_playing { tab.tap("Play") }
  (top, hushes) = (tab.bounding_box(css("h1")).y, Speaker.hush.calls.size)
  touch(tab, slider, 0.9)
  expect tab.value(ribbon) == "0" and tab.value("Tempo") == "36"
  slide(tab, slider, 0.9, up: 200.0)
  tab.finger_up()
  expect tab.bounding_box(css("h1")).y < top - 100.0
  expect tab.is_visible("At the start") and tab.is_visible("36 chords a minute")
  wait(2s)
  expect chords_heard() == if is_playing { ["C major 7", "A minor 7"] } else { [] }
  expect Speaker.hush.calls.size == hushes
}

test "a sideways slide or a tap works the ribbon and Tempo" {
  set_time_limit(120s)
  tab = open_with_touch("/", 390, 844)
  touch(tab, ribbon, 0.01)
  slide(tab, ribbon, 0.5)
  expect tab.is_visible("Leap 12 of 24")
  tab.finger_up()
  expect tab.is_visible("Leap 12 of 24")

  batches = chords_heard().size
  touch(tab, ribbon, 0.25)
  tab.finger_up()
  expect tab.is_visible("Leap 6 of 24") and chords_heard()[batches..] == ["E♭ major 7"]

  tab.tap("Tempo")
  expect tab.is_visible("48 chords a minute") and tab.value("Tempo") == "48"
  touch(tab, "Tempo", 0.3)
  slide(tab, "Tempo", 1.0)
  tab.finger_up()
  expect tab.is_visible("80 chords a minute") and tab.value("Tempo") == "80"
}

test "the mouse and the keys work both sliders, even after a swipe" {
  set_time_limit(120s)
  (slider, middle, last) = each((ribbon, 12, "24"), ("Tempo", 48, "80"))
  tab = open_with_touch("/", 390, 844)
  touch(tab, slider, 0.9)
  slide(tab, slider, 0.9, up: 50.0)
  tab.finger_up()

  box = tab.bounding_box(slider)
  tab.point_at(slider, box.width / 2.0, box.height / 2.0)
  tab.pointer_down()
  expect tab.value(slider) == "{middle}"
  tab.point_at(slider, box.width + 5.0, box.height / 2.0)
  tab.pointer_up()
  expect tab.value(slider) == last
  tab.press_in(slider, "left")
  expect tab.is_visible("Leap 23 of 24") or tab.is_visible("79 chords a minute")
}

test "a tap is dropped if its stop has gone before the finger lifts" {
  set_time_limit(120s)
  tab = open_with_touch("/", 390, 844)
  touch(tab, ribbon, 0.9)
  tab.press_in("Clear", "enter")
  tab.finger_up()
  expect tab.texts(css(".ribbon span")) == ["At the start", "0 leaps through 1 chord"]
}
