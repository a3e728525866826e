import test_tabs { BrowserTab, css, open_tab, wait }
import ./helpers {
  Listener, caption, choose_tour, chord_shown, chords_heard, leap_lines, open_atlas,
  open_slowly_drawn, open_with_touch,
}
import ./sight { Hidden, Sight }
import ./speaker { Speaker }

with test_tabs, Speaker = Listener {}

const c_major: List<Int> = [0, 4, 7]

test "the map has a button for each reachable chord, under its root" {
  tab = open_atlas(c_major)
  expect tab.is_visible("108 chords from C major") and tab.count(css(".island")) == 108
  expect tab.texts(css("tbody th"))[..2] == ["major", "minor"]
  expect tab.texts(css("tbody tr:first-child td"))
    == ["0", "", "4", "", "3", "", "4", "", "3", "", "4", ""]
  expect tab.count(css(".island[aria-label^='C minor:']")) == 0
  expect tab.count(css(".island[aria-label^='A minor:']")) == 1
}

test "a chosen chord's route is listed and played, and stops on that chord" {
  tab = open_atlas(c_major)
  tab.click("E minor 7, no 5: 1 leap")
  expect tab.is_visible("1 leap to E minor 7, no 5")
  expect leap_lines(tab) == ["Milo over Pip, C → D, E minor 7, no 5"]
  wait(20s)
  expect chords_heard() == ["C major", "E minor 7, no 5"]
  expect caption(tab) == "The children are on E minor 7, no 5."
  expect tab.name_of(css(".sounding")) == "E minor 7, no 5: 1 leap"
  expect tab.is_disabled("One leap on")
  tab.click("Play")
  expect chord_shown(tab) == "C major"
}

test "every chord in a row is arrived at, in the number of leaps that its button gives" {
  tab = open_slowly_drawn("/")
  tab.click("Atlas")
  for root in 0..12 {
    button = css("tbody tr:nth-child(2) td:nth-of-type({root + 1}) button")
    tab.click(button)
    wait(12s)
    expect chord_shown(tab) == "{names.pitch_name(root)} minor"
    expect tab.texts(button) == ["{leap_lines(tab).size}"]
  }
}

test "choosing another chord in mid-route starts again from the start" {
  tab = open_atlas(c_major)
  tab.click("D major: 4 leaps")
  wait(4500ms)
  tab.click("C major: 0 leaps")
  wait(10s)
  expect tab.is_visible("C major is the start") and chord_shown(tab) == "C major"
}

test "the chords of the journey are dotted" {
  tab = open_tab("/")
  tab.click("Clear")
  tab.click("Add Rosa over Juno")
  tab.click("Atlas")
  expect tab.count(css(".visited")) == 2
  expect tab.count(css(".visited[aria-label='A minor 7: 1 leap']")) == 1
}

test "a new start drops the route and redraws the map" {
  tab = open_tab("/")
  tab.click("One fewer")
  tab.click("Atlas")
  tab.click("D major: 4 leaps")
  wait(6s)
  tab.click("Undo")
  expect tab.is_visible("414 chords from C major 7") and leap_lines(tab) == []
  expect tab.is_visible("24 leaps through 24 different chords")
}

test "leaving the atlas goes back to the journey, however far along a route was" {
  tab = open_tab("/")
  tab.click("Clear")
  tab.click("Add Rosa over Juno")
  tab.click("Atlas")
  tab.click("A♭ open fifth: 6 leaps")
  wait(9s)
  tab.click("Journey")
  expect leap_lines(tab) == ["Rosa over Juno, B → A, A minor 7"] and tab.is_visible("Play")
}

test "a route can become the order of leaps" {
  tab = open_atlas(c_major)
  tab.click("D major: 4 leaps")
  route = leap_lines(tab)
  tab.click("Use as the order")
  expect tab.is_visible("The order of leaps") and leap_lines(tab) == route and route.size == 4
}

test "Close stops a route, and brings back the journey with nothing to undo" {
  tab = open_tab("/")
  tab.click("Atlas")
  tab.click("A♭ open fifth: 6 leaps")
  wait(4s)
  expect tab.is_visible("Leap 2 of 6") and tab.is_visible("Pause")
  tab.click("Close")
  wait(4s)
  expect tab.is_visible("Play") and chord_shown(tab) == "C major 7" and tab.is_disabled("Undo")
  expect tab.texts(css(".ribbon span")) == ["At the start", "24 leaps through 24 different chords"]
  expect tab.is_visible("Choose a chord, and the children take a shortest way there.")
}

test "a journey plays on through a visit to the atlas" {
  tab = open_tab("/")
  tab.type("Place in the trip", "6")
  tab.click("Play")
  calls = (Speaker.hush.calls.size, Speaker.play.calls.size)
  tab.click("Atlas")
  expect tab.is_visible("Leap 6 of 24") and tab.is_visible("Pause")
  expect tab.attribute(css(".sounding"), "data-tip") == "E♭ major 7"
  tab.click("Journey")
  expect tab.is_visible("Leap 6 of 24") and tab.is_visible("Pause")
  expect tab.is_visible("Round 2 of 6")
  expect (Speaker.hush.calls.size, Speaker.play.calls.size) == calls
}

test "a route that becomes the order plays on, keeps the progression, and is one step to undo" {
  address = "/?plan=0.4.7.11-RJ.PM.JR.MP_0.4.7_home"
  tab = open_tab(address)
  tab.click("Atlas")
  tab.click("C major 7: 0 leaps")
  expect tab.is_visible("C major 7 is the start") and not tab.is_visible("Use as the order")
  tab.click("A minor 7: 1 leap")
  wait(2s)
  expect tab.is_visible("Leap 1 of 1") and tab.is_visible("Pause")
  tab.click("Use as the order")
  expect tab.is_visible("The order of leaps") and tab.address() == "/?plan=0.4.7.11-RJ_0.4.7_home"
  expect tab.is_visible("At the start") and tab.is_visible("Pause")
  expect chords_heard().last() == "C major 7"
  tab.click("Undo")
  expect tab.address() == address and tab.is_disabled("Undo")
}

test "children who can't get anywhere are told so" {
  tab = open_tab("/")
  tab.click("One fewer")
  tab.type("Juno starts on", "C")
  tab.type("Pip starts on", "F♯")
  tab.click("Atlas")
  expect tab.is_visible("1 chord from C tritone") and tab.has_text(css(".hint"), "Move a child")
}

test "the arrow keys cross the sea to the next chord, and Tab has one stop on any map" {
  tab = open_atlas(c_major)
  tab.focus("C major: 0 leaps")
  for key in ["left", "up", "right", "right", "left"] { tab.press(key) }
  expect tab.is_focused("D major: 4 leaps") and tab.is_visible("At the start")
  tab.press("down")
  tab.press("enter")
  wait(12s)
  expect chord_shown(tab) == "C♯ minor"
  expect tab.name_of(css(".island[tabindex='0']")).starts_with("C♯ minor:")
  tab.click("Journey")
  for name in ["Juno", "Pip"] { tab.type("{name} starts on", "C") }
  tab.click("Atlas")
  expect tab.name_of(css(".island[tabindex='0']")) == "C unison: 0 leaps"
}

test "a chord at the bottom of the map stays in sight when its route opens" {
  tab = open_tab("/")
  tab.resize(1280, 800)
  tab.click("Atlas")
  tab.click("A♭ open fifth: 6 leaps")
  wait(100ms)
  chosen = tab.bounding_box(css(".island[aria-pressed=true]"))
  expect chosen.y + chosen.height <= tab.bounding_box(css(".route")).y + 1.0
}

test "the map's columns go up from C, and nameless chords come after the divider" {
  tab = open_atlas(c_major)
  expect tab.texts(css("thead th")).join(" ") == "Kind of chord C C♯ D E♭ E F F♯ G A♭ A B♭ B"
  expect tab.texts(css(".divider + tr th")) == ["0·1·2"]
}

test "a route marks the leap that was made last, and leaves the journey's dots alone" {
  tab = open_tab("/?plan=0.4.7-MJ")
  tab.click("Atlas")
  tab.click("D major: 4 leaps")
  expect tab.count(css(".leap-line[aria-current]")) == 0
  wait(10s)
  expect tab.texts(css(".leap-line[aria-current] .makes")) == ["D major"]
  expect tab.count(css(".visited")) == 2
}

test "a route's leap can be pressed, to see it made" {
  tab = open_atlas(c_major)
  tab.click("D major: 4 leaps")
  tab.click("Pause")
  tab.click(css(".route li:last-child button"))
  wait(1s)
  expect chord_shown(tab) == "D major" and tab.is_visible("Leap 4 of 4")
}

test "a tour ends the route, even if it's the tour that was already planned" {
  tab = open_tab("/")
  tab.click("Atlas")
  tab.click("A minor 7: 1 leap")
  choose_tour(tab, "Falling thirds")
  expect tab.is_visible("24 leaps through 24 different chords") and leap_lines(tab) == []
}

test "in a narrow window, the route doesn't cover the chord that was chosen" {
  tab = open_tab("/")
  tab.resize(640, 400)
  tab.click("Atlas")
  tab.press_in("A♭ open fifth: 6 leaps", "enter")
  wait(100ms)
  expect not tab.bounding_box(css(":focus")).overlaps(tab.bounding_box(css(".route")))
}

fn hidden_of_leap(tab: BrowserTab, leap: Int, window: (Int, Int)) -> Hidden {
  sight = Sight(tab, window, under: ".transport", inside: ".panel, .route, .route ol")
  sight.hidden_parts(tab.bounding_box(css(".route li:nth-child({leap})")))
}

// Scrolling goes by whole pixels, and lines don't.
fn is_whole(hidden: Hidden) -> Bool { hidden.most() < 1.0 }

// Once the list is at its end, the next turn scrolls whatever it's in.
fn wheel_to(tab: BrowserTab, leap: Int, window: (Int, Int)) {
  for _ in 0..4 {
    hidden = hidden_of_leap(tab, leap, window)
    if is_whole(hidden) { return }
    down = if hidden.above < 1.0 { hidden.below.ceil() } else { -hidden.above.ceil() }
    tab.scroll_by(css(".route ol"), 0.0, down)
  }
}

test "in a small laptop's window, a route's last leap comes into sight, and the map still works" {
  set_time_limit(120s)
  (width, height) = each((1024, 600), (1093, 525))
  tab = open_slowly_drawn("/")
  tab.resize(width, height)
  tab.click("Atlas")
  tab.click("A♭ open fifth: 6 leaps")
  if each(true, false) {
    wheel_to(tab, 6, (width, height))
  } else {
    tab.focus("Add to progression")
    for _ in 0..6 { tab.press("tab") }
  }

  expect is_whole(hidden_of_leap(tab, 6, (width, height)))
  expect tab.texts(css(".route li:last-child span"))
    == ["Pip over Milo", "C♯ → E♭", "A♭ open fifth"]
  tab.click("A minor 7: 1 leap")
  expect tab.is_visible("1 leap to A minor 7")
}

// The route is as crowded as can be, with a long name, a touch screen's buttons and the news that
// the progression is full. The widths on each side of 992 have the two layouts.
test "in any window, each of a route's leaps comes wholly into sight, and so does the map" {
  set_time_limit(120s)
  (width, height) = each(
    (320, 200),
    (320, 288),
    (320, 568),
    (568, 232),
    (667, 375),
    (991, 500),
    (992, 200),
    (992, 576),
    (1024, 640),
    (1280, 576),
  )
  tab = open_with_touch("/?plan=0.0.0.0.1{"_0.1".repeat(7)}", width, height)
  tab.click("Atlas")
  tab.press_in("F♯ minor 7, no 5: 7 leaps", "enter")
  tab.press_in("Add to progression", "enter")
  tab.focus("Close")
  for leap in 1..=7 {
    tab.press("tab")
    expect is_whole(hidden_of_leap(tab, leap, (width, height)))
  }

  for leap in [6, 5, 4, 3, 2, 1, 7] {
    wheel_to(tab, leap, (width, height))
    expect is_whole(hidden_of_leap(tab, leap, (width, height)))
  }

  expect not tab.overflows_horizontally(css(".route, .route ol, .leap-line, .makes"))
  tab.click("F♯ half step: 9 leaps")
  wait(1s)
  expect tab.is_visible("9 leaps to F♯ half step")
  chosen = tab.bounding_box(css(".island[aria-pressed=true]"))
  expect chosen.y > -1.0 and chosen.y + chosen.height < tab.bounding_box(css(".route")).y + 1.0
}
