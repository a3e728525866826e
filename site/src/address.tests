import test_tabs { css, open_tab }
import ./helpers { Listener, chord_shown }
import ./speaker { Speaker }

with test_tabs, Speaker = Listener {}

const complaint = "That link's plan couldn't be read, so here's another."

test "a link opens its plan" {
  tab = open_tab("/?plan=9.0.4-JP.MJ")
  expect chord_shown(tab) == "A minor" and not tab.is_visible(complaint)
  expect tab.texts(css(".who")) == ["Juno over Pip", "Milo over Juno"]
}

test "a damaged link says so, and the page still works" {
  tab = open_tab("/?plan=9.0.4-JT")
  expect chord_shown(tab) == "C major 7" and tab.is_visible(complaint)
}

test "a reload keeps the latest change, or the undoing of it" {
  tab = open_tab("/?plan=9.0.4")
  tab.click("Add Pip over Milo")
  tab.type("Juno starts on", "C♯")
  tab.click("Undo")
  tab.reload()
  expect chord_shown(tab) == "A minor" and tab.texts(css(".who")) == ["Pip over Milo"]
}

test "the copied link is to the plan on show" {
  tab = open_tab("/")
  tab.click("Copy a link")
  link = tab.copied() else ""
  expect link.starts_with("http") and link.ends_with("/?plan=0.4.7.11-RJ.PM.JR.MP")
  expect tab.is_visible("Copied a link to this journey.")
}

test "a link whose progression is damaged is refused whole" {
  tab = open_tab("/?plan=9.0.4_0.4.7_0.4.12")
  expect chord_shown(tab) == "C major 7" and tab.is_visible(complaint)
  expect tab.is_visible("The order of leaps")
}
