import test_tabs { BrowserTab, css, open_tab, wait }
import ./helpers { Listener, chord_shown, chords_heard, drawn_at }
import ./speaker { Speaker }
import ./stage

with test_tabs, Speaker = Listener {}

fn point_at_angle(tab: BrowserTab, angle: F64) {
  point = stage.point_at(angle, 215.0)
  tab.point_at(css(".globe"), point.x, point.y)
}

fn point_at_pitch(tab: BrowserTab, pitch: Pitch) { point_at_angle(tab, stage.angle_of(pitch)) }

fn carry(tab: BrowserTab, from: Pitch, to: Pitch) {
  point_at_pitch(tab, from)
  tab.pointer_down()
  point_at_pitch(tab, to)
}

test "a child is dragged to a new start, which is one step to undo" {
  tab = open_tab("/")
  carry(tab, 11, 10)
  expect chord_shown(tab) == "C dominant 7" and chords_heard().last() == "C dominant 7"
  point_at_pitch(tab, 9)
  tab.pointer_up()
  expect chord_shown(tab) == "A minor 7" and tab.value("Rosa starts on") == "9"
  tab.click("Undo")
  expect chord_shown(tab) == "C major 7" and tab.is_disabled("Undo")
}

test "Escape puts a dragged child back, and the music goes on" {
  tab = open_tab("/")
  tab.click("Play")
  carry(tab, 4, 3)
  wait(5s)
  expect chord_shown(tab) == "C minor-major 7" and tab.is_visible("Play")
  tab.press("escape")
  tab.pointer_up()
  expect chord_shown(tab) == "C major 7" and tab.is_visible("Pause") and tab.is_disabled("Undo")
}

test "a drag in mid-journey changes only that child's start" {
  tab = open_tab("/")
  tab.type("Place in the trip", "2")
  carry(tab, 5, 6)
  tab.pointer_up()
  expect ["Milo", "Juno", "Pip", "Rosa"].map(name => tab.value("{name} starts on"))
    == ["0", "4", "6", "11"]
  expect tab.is_visible("At the start")
}

test "a child who's dragged to their own start sends everyone back, with nothing to undo" {
  tab = open_tab("/")
  tab.type("Place in the trip", "2")
  carry(tab, 5, 7)
  tab.pointer_up()
  expect chord_shown(tab) == "C major 7" and tab.is_visible("At the start")
  expect tab.is_disabled("Undo")
}

test "a click on a child only sounds their note" {
  tab = open_tab("/")
  tab.type("Place in the trip", "2")
  point_at_pitch(tab, 5)
  tab.pointer_down()
  tab.pointer_up()
  expect chords_heard().last() == "F unison" and tab.is_visible("Leap 2 of 24")
}

test "a finger drags a child, and a canceled touch changes nothing" {
  tab = open_tab("/")
  tab.finger_down(css(".globe"), 0.0, -215.0)
  tab.finger_move(css(".globe"), 186.0, -107.0)
  expect chord_shown(tab) == "E minor 7"
  tab.cancel_touch()
  expect chord_shown(tab) == "C major 7"
  tab.finger_down(css(".globe"), 0.0, -215.0)
  tab.finger_move(css(".globe"), 186.0, -107.0)
  tab.finger_up()
  expect tab.value("Milo starts on") == "2"
}

test "a held child who's sent home by another finger is let go" {
  tab = open_tab("/")
  tab.finger_down(css(".globe"), -107.0, -186.0)
  tab.finger_move(css(".globe"), -215.0, 0.0)
  expect chord_shown(tab) == "A minor 7"
  tab.click("One fewer")
  expect chord_shown(tab) == "C major"
  tab.finger_move(css(".globe"), -186.0, 107.0)
  tab.finger_up()
  expect chord_shown(tab) == "C major" and tab.count(css(".holding")) == 0
}

test "a click that slips a little doesn't move a child who stands at the edge of a crowd" {
  tab = open_tab("/?plan=0.0.0.0.0-MJ")
  tab.point_at(css(".globe"), -60.0, -207.0)
  tab.pointer_down()
  tab.point_at(css(".globe"), -59.0, -207.0)
  tab.pointer_up()
  expect tab.value("Milo starts on") == "0" and chords_heard() == ["C unison"]
}

test "wherever a child is drawn, a click that slips only sounds their note" {
  set_time_limit(120s)
  (start, flown) =
    each(("0.4.7", 0ms), ("0.4.7", 300ms), ("0.4.7", 600ms), ("6.6.6.6", 0ms), ("0.0.0.0.0", 0ms))
  tab = open_tab("/?plan={start}-MJ")
  tab.click("One leap on")
  wait(flown)
  for name in ["Milo", "Juno", "Pip", "Rosa", "Theo"][..start.split('.').list().size] {
    drawn = (drawn_at(tab, name) else "").cut('(').1 else ""
    angle = drawn.cut(')').0.to_float() else panic("a child is drawn at an angle")
    for (pressed, released) in [(-4.0, -5.0), (0.0, 1.0), (4.0, 5.0)] {
      heard = chords_heard().size
      point_at_angle(tab, angle + pressed)
      tab.pointer_down()
      point_at_angle(tab, angle + released)
      tab.pointer_up()
      expect tab.is_disabled("Undo") and chords_heard().size == heard + 1
      expect chords_heard()[heard].ends_with("unison")
    }
  }
}

test "a child who's dragged out of a progression's reach stops its music" {
  tab = open_tab("/?plan=0.4.7_0.4.9")
  tab.click("Play")
  carry(tab, 4, 3)
  tab.pointer_up()
  expect tab.is_visible("Out of reach") and tab.is_disabled("Play")
  carry(tab, 3, 4)
  tab.pointer_up()
  expect tab.is_visible("3 leaps in all") and tab.is_enabled("Play")
}
