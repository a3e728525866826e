import test_tabs { BrowserTab, css, open_tab, role, wait }
import ./helpers { Listener, chord_shown }
import ./speaker { Speaker }

with test_tabs, Speaker = Listener {}

test "keys play, step, rewind, surprise and undo" {
  tab = open_tab("/")
  for key in ["space", "p", ".", ".", "."] { tab.press(key) }
  wait(5s)
  tab.press(",")
  expect chord_shown(tab) == "F major 7" and tab.is_visible("Play")
  tab.press("0")
  expect tab.is_visible("At the start")
  tab.press("s")
  surprise = tab.address()
  tab.press("ctrl+z")
  expect chord_shown(tab) == "C major 7" and tab.address() != surprise
  tab.press("ctrl+shift+z")
  expect tab.address() == surprise
}

test "Space on a button presses it, and doesn't play" {
  tab = open_tab("/")
  tab.press_in("One fewer", "space")
  expect chord_shown(tab) == "C major" and tab.is_visible("Play")
}

test "the help opens and closes" {
  tab = open_tab("/")
  tab.press("?")
  expect tab.has_text(role(:dialog), "A leap is a mirror.")
  tab.click("Close")
  expect tab.count(role(:dialog)) == 0
}

fn hold(tab: BrowserTab, key: Str, repeats: Int) {
  tab.key_down(key)
  for _ in 0..repeats { tab.key_repeat(key) }
  tab.key_up(key)
}

test "holding S makes one surprise, so Undo brings back the player's own plan" {
  tab = open_tab("/?plan=9.0.4-JP.MJ")
  hold(tab, "s", 5)
  tab.click("Undo")
  expect tab.address() == "/?plan=9.0.4-JP.MJ"
}

test "no held key makes more than one change to undo, or flicks between Play and Pause" {
  keys = each(all.map(command => Text(command.keys)) + ["space"]).replace("mod", "ctrl")
  tab = open_tab("/?plan=9.0.4-JP.MJ")
  for key in keys.split('+') { tab.key_down(key) }
  button = tab.texts(css(".play"))
  for _ in 0..3 {
    tab.key_repeat(keys.cut_last('+').1 else keys)
    expect tab.texts(css(".play")) == button
  }

  for key in keys.split('+') { tab.key_up(key) }
  tab.press("escape")
  tab.press("ctrl+z")
  expect tab.address() == "/?plan=9.0.4-JP.MJ"
}

test "a held key goes on through the trip, or through the changes" {
  tab = open_tab("/")
  hold(tab, ".", 4)
  wait(1s)
  hold(tab, ",", 2)
  expect tab.is_visible("Leap 2 of 24")
  for _ in 0..3 { tab.click("Add Milo over Juno") }
  tab.key_down("ctrl")
  hold(tab, "z", 2)
  expect tab.is_disabled("Undo")
  tab.key_down("shift")
  hold(tab, "z", 2)
  expect tab.is_disabled("Redo")
}
