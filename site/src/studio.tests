import test_tabs { css, open_tab, wait }
import ./helpers {
  Listener, caption, chord_shown, chords_heard, handle_of, leap_lines, move_by_keys,
  open_slowly_drawn,
}
import ./names
import ./speaker { Speaker }

with test_tabs, Speaker = Listener {}

test "the order shows what each leap does, round by round" {
  tab = open_tab("/")
  expect tab.is_visible("Round 1 of 6")
  expect leap_lines(tab) == [
    "Rosa over Juno, B → A, A minor 7",
    "Pip over Milo, G → F, F major 7",
    "Juno over Rosa, E → D, D minor 7",
    "Milo over Pip, C → B♭, B♭ major 7",
  ]

  tab.click(css(".makes", text: "B♭ major 7"))
  wait(1s)
  expect tab.is_visible("Round 1 of 6") and chord_shown(tab) == "B♭ major 7"
  tab.click("One leap on")
  wait(1s)
  expect tab.is_visible("Round 2 of 6")
  expect tab.texts(css(".leap-line[aria-current] .note")) == ["A → G"]
}

test "a leap that's added is made at once, and adding it again restores the chord" {
  tab = open_tab("/")
  tab.click("Clear")
  expect caption(tab) == "Nobody has a leap to make yet." and tab.is_disabled("One leap on")
  tab.click("Add Milo over Juno")
  wait(1s)
  expect chord_shown(tab) == "E G A♭ B"
  tab.click("Add Milo over Juno")
  wait(1s)
  expect chord_shown(tab) == "C major 7" and tab.is_visible("Round 1 of 1")
}

test "with no leaps, Play sounds the chord once" {
  tab = open_tab("/")
  tab.click("Clear")
  tab.click("Play")
  wait(10s)
  expect chords_heard() == ["C major 7", "C major 7"] and tab.is_visible("Play")
}

test "a leap that goes nowhere says why" {
  tab = open_tab("/")
  tab.type("Rosa starts on", "E")
  expect caption(tab) == "Rosa leaps over Juno, on the spot"
  tab.type("Rosa starts on", "B♭")
  expect caption(tab) == "Rosa leaps over Juno, right round the globe and back to B♭"
}

test "the order takes twelve leaps, and then says that it's full" {
  tab = open_tab("/")
  for _ in 0..8 { tab.click("Add Pip over Rosa") }
  expect tab.is_disabled("Add Milo over Juno") and tab.has_text(css(".panel"), "The order is full")
  tab.click("Remove leap 2, Pip over Milo")
  expect tab.is_enabled("Add Milo over Juno")
  expect tab.texts(css(".who"))[..2] == ["Rosa over Juno", "Juno over Rosa"]
}

test "there are three to five children, and Undo brings one back with their leaps" {
  tab = open_tab("/")
  expect tab.is_disabled("Undo")
  tab.click("One fewer")
  expect tab.is_disabled("One fewer") and chord_shown(tab) == "C major"
  expect tab.texts(css(".who")) == ["Pip over Milo", "Milo over Pip"]
  tab.click("Undo")
  expect tab.count(css(".who")) == 4
  tab.click("Redo")
  tab.click("One more")
  tab.click("One more")
  expect tab.is_disabled("One more") and chord_shown(tab) == "C 6/9"
}

test "Undo keeps the last 200 changes" {
  set_time_limit(120s)
  tab = open_tab("/?plan=0.4.7")
  for change in 1..=201 { tab.type("Milo starts on", names.pitch_name(change % 12)) }
  for _ in 0..200 {
    expect tab.is_enabled("Undo")
    tab.click("Undo")
  }

  expect tab.is_disabled("Undo")
  expect chord_shown(tab) == "C♯ diminished" and tab.address() == "/?plan=1.4.7"
}

test "a child who leaves in mid-air doesn't stop the music, which starts over" {
  tab = open_tab("/")
  tab.type("Tempo", "30")
  tab.click("Play")
  wait(41500ms)
  tab.click("One fewer")
  expect chord_shown(tab) == "C major" and tab.count(css(".child")) == 3
  wait(2100ms)
  expect chord_shown(tab) == "F major 7, no 3" and tab.is_visible("Pause")
}

test "a leap is dragged to another place in the order" {
  tab = open_tab("/")
  tab.drag(css(".who", text: "Rosa over Juno"), css(".who", text: "Juno over Rosa"))
  expect tab.texts(css(".who"))
    == ["Pip over Milo", "Juno over Rosa", "Rosa over Juno", "Milo over Pip"]
}

test "a leap can be removed in a later round" {
  tab = open_tab("/")
  tab.type("Place in the trip", "10")
  tab.click("Remove leap 1, Rosa over Juno")
  expect tab.texts(css(".who")) == ["Pip over Milo", "Juno over Rosa", "Milo over Pip"]
}

test "every kind of change to the plan starts the journey again" {
  tab = open_tab("/?plan=0.4.7.11-MJ.PM.JP")
  for button in ["One more", "Remove leap 1, Milo over Juno", "Undo", "Redo", "One fewer"] {
    tab.type("Place in the trip", "3")
    expect not tab.is_visible("At the start")
    tab.click(button)
    expect tab.is_visible("At the start")
  }
}

test "a double click on a round's first leap makes that leap" {
  tab = open_tab("/")
  tab.type("Place in the trip", "10")
  tab.double_click(css(".who", text: "Rosa over Juno"))
  wait(1s)
  expect tab.is_visible("Leap 9 of 24")
}

test "a leap that's added while the music plays is made at once, and the music goes on" {
  tab = open_tab("/?plan=0.4.7-MJ")
  tab.type("Tempo", "16")
  tab.click("Play")
  tab.click("Add Pip over Juno")
  wait(1s)
  expect chord_shown(tab) == "C♯ minor" and tab.is_visible("Pause")
}

test "a listed leap that's pressed is made at once, and the list holds still" {
  set_time_limit(120s)
  tab = open_slowly_drawn("/")
  tab.type("Tempo", "16")
  tab.type("Place in the trip", each("2", "10", "24"))
  if each(false, true) { tab.click("Play") }

  (lines, chords, button) = (leap_lines(tab), tab.texts(css(".makes")), tab.texts(css(".play")))
  for chord in chords {
    tab.click(css(".makes", text: chord))
    expect leap_lines(tab) == lines
    wait(950ms)
    expect leap_lines(tab) == lines and chord_shown(tab) == chord
    expect chords_heard().last() == chord and tab.texts(css(".play")) == button
  }
}

test "a leap that's moved past its twin keeps the focus" {
  tab = open_tab("/?plan=0.4.7-MJ.PM.MJ.JP")
  move_by_keys(tab, 0, 3)
  expect tab.address() == "/?plan=0.4.7-PM.MJ.JP.MJ" and tab.is_focused(handle_of(3))
}

test "after any series of moves by keyboard, the focus is on the leap that was moved" {
  set_time_limit(120s)
  var order: List<Text> = ["MJ", "MJ", "PM", "MJ"]
  tab = open_tab("/?plan=0.4.7-{order.join(".")}")
  for from in 0..4 {
    for to in 0..4 {
      move_by_keys(tab, from, to)
      order.insert(to, order.remove(from))
      expect tab.address() == "/?plan=0.4.7-{order.join(".")}" and tab.is_focused(handle_of(to))
    }
  }
}
