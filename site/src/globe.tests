import test_tabs { css, open_tab, wait }
import ./helpers { Listener, chord_shown, drawn_at }
import ./speaker { Speaker }

with test_tabs, Speaker = Listener {}

test "the chord's polygon goes round the pitches in order, whoever is on them" {
  tab = open_tab("/?plan=8.0.4.2")
  expect tab.attribute(css(".chord"), "points")
    == "0.0 -146.0, 126.4 -73.0, 126.4 73.0, -126.4 73.0"
  expect tab.name_of(css(".globe")) == "The globe, with Milo on A♭, Juno on C, Pip on E, Rosa on D"
}

test "the coming leap's mirror runs through the friend, and its path ends at the landing" {
  tab = open_tab("/?plan=0.4.7-MJ")
  expect tab.attribute(css(".child-1 > .mirror"), "transform") == "rotate(120)"
  expect tab.attribute(css(".child-0 > .landing"), "transform") == "rotate(240)"
  path = tab.attribute(css(".path"), "points") else ""
  expect path.starts_with("0.0 -186.0, ") and path.ends_with(", -161.1 93.0")
}

test "for someone who wants less motion, a leaper waits and then is simply there" {
  tab = open_tab("/?plan=0.4.7-MJ")
  tab.set_reduced_motion(true)
  tab.click("One leap on")
  wait(400ms)
  expect drawn_at(tab, "Milo") == "rotate(0.0) translate(0 -186.0)"
  wait(400ms)
  expect drawn_at(tab, "Milo") == "rotate(240.0) translate(0 -186.0)"
    and chord_shown(tab) == "E G A♭"
}

test "a child, their corner of the chord and their pitch's name are all in one direction" {
  tab = open_tab("/?plan=2.4.7")
  expect drawn_at(tab, "Milo") == "rotate(60.0) translate(0 -186.0)"
  expect tab.attribute(css(".corner.child-0"), "transform") == "rotate(60)"
  expect tab.attribute(css(".pitch", text: "D"), "transform") == "translate(146.4 -84.5)"
}
