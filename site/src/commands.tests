import test_tabs { BrowserTab, open_tab, role, wait }
import ./helpers { Listener, chord_shown }
import ./speaker { Speaker }

with test_tabs, Speaker = Listener {}

test "keys play, step, rewind, surprise and undo" {
  tab = open_tab("/")
  for key in ["space", "p", ".", ".", "."] { tab.press(key) }
  wait(5s)
  tab.press(",")
  expect chord_shown(tab) == "F major 7" and tab.is_visible("Play")
  tab.press("0")
  expect tab.is_visible("At the start")
  tab.press("s")
  surprise = tab.address()
  tab.press("ctrl+z")
  expect chord_shown(tab) == "C major 7" and tab.address() != surprise
  tab.press("ctrl+shift+z")
  expect tab.address() == surprise
}

test "Space on a button presses it, and doesn't play" {
  tab = open_tab("/")
  tab.press_in("One fewer", "space")
  expect chord_shown(tab) == "C major" and tab.is_visible("Play")
}

test "the help opens and closes" {
  tab = open_tab("/")
  tab.press("?")
  expect tab.has_text(role(:dialog), "A leap is a mirror.")
  tab.click("Close")
  expect tab.count(role(:dialog)) == 0
}

fn hold(tab: BrowserTab, key: Str, repeats: Int) {
  tab.key_down(key)
  for _ in 0..repeats { tab.key_repeat(key) }
  tab.key_up(key)
}

test "holding S makes one surprise, so Undo brings back the player's own plan" {
  tab = open_tab("/?plan=9.0.4-JP.MJ")
  hold(tab, "s", 5)
  tab.click("Undo")
  expect tab.address() == "/?plan=9.0.4-JP.MJ"
}
