import test_tabs { BrowserTab, css, open_tab, wait }
import ./helpers {
  Listener, caption, choose_tour, chord_shown, chords_heard, chords_listed, leap_lines, link_to,
  open_slowly_drawn,
}
import ./speaker { Speaker }

with test_tabs, Speaker = Listener {}

const thirds: List<Text> = ["A minor 7", "F major 7", "D minor 7"]
const four_chords: List<Text> = ["C major", "G major", "A minor", "F major"]

// Each leap's chord and each mark, in the order that they're listed.
fn stops_listed(tab: BrowserTab) -> List<Text> { tab.texts(css(".makes, .arrival")) }

test "an empty progression says how to begin" {
  tab = open_tab("/")
  tab.click("Progression")
  expect tab.has_text(css(".empty"), "Choose one under Atlas") and leap_lines(tab) == []
  expect caption(tab) == "The children are on C major 7." and tab.is_disabled("One leap on")
}

test "a linked progression opens on its page, and Play stops at its end" {
  tab = open_slowly_drawn(link_to(thirds))
  expect chords_listed(tab) == thirds and tab.is_visible("3 leaps in all")
  expect tab.is_visible("3 leaps through 4 different chords")
  expect leap_lines(tab) == [
    "Rosa over Juno, B → A, A minor 7",
    "Pip over Milo, G → F, F major 7",
    "Juno over Rosa, E → D, D minor 7",
  ]

  tab.click("Play")
  wait(20s)
  expect chords_heard() == ["C major 7", "A minor 7", "F major 7", "D minor 7"]
  expect caption(tab) == "The children are on D minor 7." and tab.is_visible("Play")
}

test "with Come home, Play goes round" {
  tab = open_slowly_drawn(link_to(thirds, "_home"))
  expect tab.is_visible("6 leaps in all") and stops_listed(tab).last() == "Everyone is home"
  tab.type("Tempo", "60")
  tab.click("Play")
  wait(8200ms)
  expect chords_heard()[6..] == ["C major 7", "A minor 7", "F major 7"] and tab.is_visible("Pause")
}

test "a trip that happens to end at the start doesn't go round" {
  tab = open_slowly_drawn(link_to(["A minor 7", "C major 7"]))
  tab.click("Play")
  wait(20s)
  expect chords_heard() == ["C major 7", "A minor 7", "C major 7"] and tab.is_visible("Play")
}

test "each chord is marked where it's reached in its turn" {
  tab = open_tab(link_to(["C major 7", "F major 7", "A minor 7", "A minor 7"], "_named"))
  expect stops_listed(tab) == [
    "Chord 1, C major 7, is the start",
    "A minor 7",
    "F major 7",
    "Chord 2, F major 7",
    "A minor 7",
    "Chord 3, A minor 7",
    "Chord 4, A minor 7",
  ]
}

test "a listed leap can be pressed, to see it made" {
  tab = open_tab(link_to(thirds))
  tab.click(css(".makes", text: "F major 7"))
  wait(1s)
  expect chord_shown(tab) == "F major 7" and tab.is_visible("Leap 2 of 3")
  expect tab.texts(css(".leap-line[aria-current] .makes")) == ["F major 7"]
}

test "the globe follows the page that's open, however far along the last trip was" {
  tab = open_tab(link_to(four_chords, plan: "0.4.7.11-RJ"))
  tab.type("Place in the trip", "15")
  tab.click("Progression")
  expect tab.is_visible("Leap 15 of 15")
  tab.click(each("Journey", "Atlas"))
  expect tab.texts(css(".ribbon span")) == ["At the start", "2 leaps through 2 different chords"]
  tab.click("Play")
  wait(2s)
  tab.click("Progression")
  expect tab.is_visible("At the start") and tab.is_visible("Play")
  expect tab.attribute("Place in the trip", "max") == "15"
}

fn expect_nothing_to_play(tab: BrowserTab, start: Str) {
  expect tab.is_visible("There's no way") and tab.is_visible("No trip") and leap_lines(tab) == []
  expect tab.is_disabled("Play")
    and tab.is_disabled("One leap on")
    and tab.is_disabled("Save as MIDI")
  tab.press("p")
  expect tab.is_visible("Play")
  wait(5s)
  expect chord_shown(tab) == start
  expect caption(tab) == "There's no way, so the children wait at the start."
}

test "a new start keeps the chords, and marks each that's out of its reach" {
  tab = open_tab(link_to(four_chords))
  expect tab.count(css(".badge")) == 0
  tab.click("Journey")
  tab.click("One fewer")
  expect tab.is_enabled("Play")
  tab.click("Progression")
  expect chords_listed(tab) == four_chords
    and tab.has_text(css(".alert"), "out of reach from C major.")
  expect tab.texts(css(".chosen:has(+ .badge)")) == ["G major", "F major"]
  expect tab.texts(css(".badge")) == ["Out of reach", "Out of reach"]
  expect_nothing_to_play(tab, "C major")
  tab.click("Undo")
  expect tab.is_visible("15 leaps in all")

  // The music stops if its way is taken from it.
  tab.click("Play")
  wait(4s)
  tab.click("Redo")
  expect_nothing_to_play(tab, "C major")
}

test "the page names the chord that Named chords only blocks" {
  tab = open_tab(link_to(["A minor 7", "C half step", "C major 7"], "_named"))
  expect tab.texts(css(".alert"))
    == ["“Named chords only” blocks C half step, which is chord 2. Turn it off, and there's a way."]
  expect tab.count(css(".badge")) == 0
  expect_nothing_to_play(tab, "C major 7")
}

test "the page says when it's the way home that's blocked" {
  tab = open_tab(link_to(["B♭ C C♯", "C C♯ D"], "_home_named", plan: "0.4.7"))
  expect tab.has_text(css(".alert"), "“Named chords only” blocks the way home.")
  expect_nothing_to_play(tab, "C major")
}

test "a tour or a surprise turns to Journey, and keeps the progression" {
  tab = open_tab(link_to(four_chords))
  tab.type("Place in the trip", "15")
  choose_tour(tab, each("Falling thirds", "Up the stairs", "Surprise me"))
  expect tab.is_visible("The order of leaps") and tab.is_visible("Pause")
  expect tab.is_visible("At the start")
  tab.click("Progression")
  expect chords_listed(tab) == four_chords
}
