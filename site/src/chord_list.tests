import test_tabs { BrowserTab, css, open_tab, wait }
import ./helpers {
  Listener, chord_shown, chords_heard, chords_listed, handle_of, leap_lines, link_to, move_by_keys,
  open_slowly_drawn,
}
import ./speaker { Speaker }

with test_tabs, Speaker = Listener {}

const four_chords: List<Text> = ["C major", "G major", "A minor", "F major"]

fn choose(tab: BrowserTab, name: Str) { tab.click(css(".island[data-tip='{name}']")) }

fn add(tab: BrowserTab, chord_names: [Text]) {
  tab.click("Atlas")
  for name in chord_names {
    choose(tab, name)
    tab.click("Add to progression")
  }
}

fn news(tab: BrowserTab) -> Text { tab.texts(css(".route [role=status]")).join("") }

// The totals with neither switch, with Named chords only, with both, and with Come home.
fn totals(tab: BrowserTab) -> List<Text> {
  var found = List<Text>()
  for switch in ["Named chords only", "Come home", "Named chords only", "Come home"] {
    found.append(tab.texts(css("[aria-label=Trip] h2")))
    tab.click(switch)
  }

  found
}

test "adding a chord says so, stays in the atlas, and leaves its route playing" {
  tab = open_slowly_drawn("/")
  tab.click("Atlas")
  choose(tab, "G major")
  wait(2s)
  expect news(tab) == ""
  hushes = Speaker.hush.calls.size
  tab.click("Add to progression")
  expect news(tab) == "Added as chord 1."
  tab.click("Add to progression")
  expect news(tab) == "Added as chord 2."
  tab.click("Undo")
  expect news(tab) == ""
  tab.click("Redo")
  expect tab.is_visible("3 leaps to G major") and tab.is_visible("Leap 1 of 3")
  expect tab.is_visible("Pause") and Speaker.hush.calls.size == hushes
  choose(tab, "F major")
  expect news(tab) == ""
  tab.click("Progression")
  expect chords_listed(tab) == ["G major", "G major"] and tab.is_visible("At the start")
}

test "four chords are composed, and a reload or the copied link shows them again" {
  tab = open_tab("/")
  add(tab, four_chords)
  tab.click("Progression")
  expect not tab.is_checked("Come home") and not tab.is_checked("Named chords only")
  expect totals(tab) == [15, 17, 21, 19].map(count => "{count} leaps in all")
  tab.click("Come home")
  tab.click("Named chords only")
  lines = leap_lines(tab)
  tab.click("Copy a link")
  expect tab.is_visible("Copied a link to this progression.")
  link = tab.copied() else ""
  tab.reload()
  for opened in [tab, open_tab("/?{link.cut('?').1 else ""}", browser: "a friend's")] {
    expect chords_listed(opened) == four_chords and opened.is_visible("21 leaps in all")
    expect opened.is_checked("Come home") and opened.is_checked("Named chords only")
    expect leap_lines(opened) == lines and lines.size == 21
  }
}

test "removing the chords that are out of reach leaves a trip" {
  tab = open_tab(link_to(four_chords, plan: "0.4.7"))
  tab.click("Remove chord 2, G major")
  expect tab.is_disabled("Play")
  tab.click("Remove chord 3, F major")
  expect chords_listed(tab) == ["C major", "A minor"] and tab.is_visible("3 leaps in all")
  expect tab.is_enabled("Play")
}

test "each change is one step for Undo and Redo, and starts the trip again" {
  tab = open_tab(link_to(four_chords))
  var addresses: List<Text> = [tab.address()]
  for control in ["Come home", "Named chords only", "Remove chord 1, C major", "Clear"] {
    tab.type("Place in the trip", "9")
    tab.click(control)
    expect tab.is_visible("At the start") and chord_shown(tab) == "C major 7"
    addresses.push(tab.address())
  }

  expect chords_listed(tab) == [] and tab.address() == link_to([], "_home_named")
  for address in reverse addresses[..4] {
    tab.click("Undo")
    expect tab.address() == address and tab.is_visible("At the start")
    tab.type("Place in the trip", "9")
  }

  expect tab.is_disabled("Undo") and not tab.is_checked("Come home")
  tab.click("Redo")
  expect tab.is_checked("Come home") and tab.is_visible("At the start")
}

test "a change in play starts the music again" {
  tab = open_slowly_drawn(link_to(four_chords))
  tab.click("Play")
  wait(6s)
  tab.click("Come home")
  expect tab.is_visible("At the start") and tab.is_visible("Pause")
  expect chords_heard().last() == "C major 7"
}

test "there's room for eight chords, and the page says why a ninth can't be added" {
  set_time_limit(120s)
  chords: List<Text> = [
    "C major", "F♯ major", "D minor", "A♭ minor", "E major", "B♭ major", "G minor", "C♯ minor",
  ]
  tab = open_tab(link_to(chords[..7], plan: "0.2.4.7.9"))
  add(tab, chords[7..])
  expect news(tab) == "Added as chord 8. The progression is full at 8 chords."
  choose(tab, "A minor")
  expect tab.is_disabled("Add to progression")
    and news(tab) == "The progression is full at 8 chords."
  tab.click("Progression")
  expect chords_listed(tab) == chords and tab.has_text(css(".hint"), "Remove one to add another.")
  expect totals(tab) == [42, 49, 55, 47].map(count => "{count} leaps in all")
}

test "a chord is dragged to another turn, which is one step to undo" {
  tab = open_tab(link_to(["A minor 7", "F major 7", "D minor 7"]))
  tab.type("Place in the trip", "2")
  tab.drag(css(".chosen", text: "A minor 7"), css(".chosen", text: "D minor 7"))
  expect chords_listed(tab) == ["F major 7", "D minor 7", "A minor 7"]
  expect tab.is_visible("5 leaps in all") and tab.is_visible("At the start")
  tab.click("Undo")
  expect tab.is_visible("3 leaps in all") and tab.is_disabled("Undo")
}

test "the keyboard moves a chord past its twin and removes it, and never loses the focus" {
  tab = open_tab(link_to(["C major", "G major", "C major", "F major"]))
  move_by_keys(tab, 0, 3)
  expect tab.address() == link_to(["G major", "C major", "F major", "C major"])
  expect tab.is_focused(handle_of(3))
  tab.press("tab")
  tab.press("enter")
  expect chords_listed(tab) == ["G major", "C major", "F major"]
  expect tab.count(css(".progression :focus")) == 1
}

test "the keyboard works a switch, and the shortcuts still work from there" {
  tab = open_tab(link_to(four_chords))
  tab.press_in("Come home", "space")
  expect tab.is_visible("19 leaps in all") and tab.is_visible("Play")
  tab.press("ctrl+z")
  expect tab.is_visible("15 leaps in all") and not tab.is_checked("Come home")
  tab.press("s")
  expect tab.is_visible("The order of leaps") and tab.is_visible("Pause")
}

test "undoing a change to the progression leaves a journey playing where it was" {
  tab = open_tab(link_to(four_chords))
  tab.click("Come home")
  tab.click("Journey")
  tab.type("Place in the trip", "6")
  tab.click("Play")
  tab.click("Undo")
  expect tab.address() == link_to(four_chords)
  expect tab.is_visible("Leap 6 of 24") and tab.is_visible("Pause")
}
