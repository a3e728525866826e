import test_tabs { BrowserTab, css, open_tab }
import ./helpers { Listener, chord_shown, chords_listed, open_with_touch }
import ./speaker { Speaker }

with test_tabs, Speaker = Listener {}

const complaint = "That link's plan couldn't be read, so here's another."

test "a link opens its plan" {
  tab = open_tab("/?plan=9.0.4-JP.MJ")
  expect chord_shown(tab) == "A minor" and not tab.is_visible(complaint)
  expect tab.texts(css(".who")) == ["Juno over Pip", "Milo over Juno"]
}

test "a damaged link says so, and the page still works" {
  tab = open_tab("/?plan=9.0.4-JT")
  expect chord_shown(tab) == "C major 7" and tab.is_visible(complaint)
}

test "a reload keeps the latest change, or the undoing of it" {
  tab = open_tab("/?plan=9.0.4")
  tab.click("Add Pip over Milo")
  tab.type("Juno starts on", "C♯")
  tab.click("Undo")
  tab.reload()
  expect chord_shown(tab) == "A minor" and tab.texts(css(".who")) == ["Pip over Milo"]
}

test "the copied link is to the plan on show" {
  tab = open_tab("/")
  tab.click("Copy a link")
  link = tab.copied() else ""
  expect link.starts_with("http") and link.ends_with("/?plan=0.4.7.11-RJ.PM.JR.MP")
  expect tab.is_visible("Copied a link to this journey.")
}

test "a link with switches but no chords opens on Journey, and is copied as a journey" {
  tab = open_tab("/?plan=0.4.7_home_named")
  expect tab.is_visible("The order of leaps") and tab.count(css(".toast")) == 0
  tab.click("Progression")
  expect tab.is_checked("Come home") and tab.is_checked("Named chords only")
  expect chords_listed(tab) == []
  tab.click("Copy a link")
  expect tab.is_visible("Copied a link to this journey.") and tab.count(css(".toast")) == 1
}

test "a link whose progression is damaged is refused whole" {
  tab = open_tab("/?plan=9.0.4_0.4.7_0.4.12")
  expect chord_shown(tab) == "C major 7" and tab.is_visible(complaint)
  expect tab.is_visible("The order of leaps")
}

fn is_playback_covered(tab: BrowserTab) -> Bool {
  bar = tab.bounding_box(css(".transport"))
  tab.bounding_boxes(css(".toasts, .toast")).any(notice => notice.overlaps(bar))
}

test "on a phone, one tap works Pause or Play while a notice shows" {
  set_time_limit(120s)
  (width, height) = each((390, 844), (360, 740), (667, 375))
  tab = open_with_touch("/", width, height)
  tab.tap("Play")
  tab.tap("Copy a link")
  expect not is_playback_covered(tab)
  tab.tap("Pause")
  expect tab.is_visible("Play") and tab.is_visible("Copied a link to this journey.")

  tab.visit("/?plan=bad")
  expect not is_playback_covered(tab)
  tab.tap("Play")
  expect tab.is_visible("Pause") and tab.is_visible(complaint)
  tab.tap("Dismiss")
  expect not tab.is_visible(complaint)
}
