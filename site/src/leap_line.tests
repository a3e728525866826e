import test_tabs { BrowserTab, css, open_tab }
import ./helpers { Listener }
import ./speaker { Speaker }

with test_tabs, Speaker = Listener {}

// Whether the lines on show have their notes. They all have to agree.
fn shows_notes(tab: BrowserTab) -> Bool {
  (lines, notes) = (tab.texts(css(".leap-line")), tab.texts(css(".note")))
  expect lines.size > 0 and (notes.size == 0 or notes.size == lines.size)
  notes.size > 0
}

test "a line shows the note that changes, in a window that has room for it" {
  (width, in_lists, in_route) =
    each((1280, true, true), (700, true, true), (1024, false, true), (390, false, false))
  tab = open_tab("/?plan=0.4.7.11-RJ.PM.JR.MP_0.4.7")
  tab.resize(width, 800)
  expect shows_notes(tab) == in_lists
  tab.click("Journey")
  expect shows_notes(tab) == in_lists
  tab.click("Atlas")
  tab.click("A minor 7: 1 leap")
  expect shows_notes(tab) == in_route
  if in_route { expect tab.texts(css(".note")) == ["B → A"] }
}
