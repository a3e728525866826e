// The proofs stop at the chart. These read all of the map that's drawn from it, as a musician
// would.
import test_tabs { BrowserTab, css, open_tab, wait }
import ./helpers { Listener, chord_shown, every_chord, leap_lines, open_atlas }
import ./musician { played_for, read_note }
import ./speaker { Speaker }

with test_tabs, Speaker = Listener {}

// A slow, plain search that shares nothing with the program's. A chord is its pitches, up from C.
fn fewest_leaps(start: List<Int>) -> List<(List<Int>, Int)> {
  var fewest = Map<List<Int>, Int>(), seen = Set.of([start])
  var queue: List<(List<Int>, Int)> = [(start, 0)], at = 0
  while at < queue.size {
    (places, count) = copy queue[at]
    at += 1
    _ = fewest.get_or_insert(
      List.filled_by(12, pitch => Int(pitch)).filter(pitch => places.has(pitch)),
      count,
    )
    for leaper, from in places {
      for friend in places {
        var landed = copy places
        landed[leaper] = (friend + (friend - from) + 12) % 12
        if not seen.has(landed) {
          seen.add(landed)
          queue.push((landed, count + 1))
        }
      }
    }
  }

  fewest.map((chord, count) => (copy chord, count)).sorted()
}

// The chord that a cell stands for, going only by the headings of its row and its column.
fn chord_under(kind: Str, root: Str) -> List<Int> {
  if not kind.starts_with("0·") { return played_for("{root} {kind}").map(pitch => Int(pitch)) }
  steps = kind.split_text("·").list().map(step => step.to_int() else panic("a step is a number"))
  steps.map(step => (read_note(root) + step) % 12).sorted()
}

// Each number on the map and the chord that it's for.
fn read_map(tab: BrowserTab) -> List<(List<Int>, Int)> {
  roots = tab.texts(css("thead th"))[1..]
  kinds = tab.texts(css("tbody th"))
  var found = List<(List<Int>, Int)>()
  for at, cell in tab.texts(css("tbody tr:not(.divider) td")) {
    count = cell.to_int() else continue
    found.push((chord_under(kinds[at / 12], roots[at % 12]), count))
  }

  found.sorted()
}

test "the map that's drawn has each reachable chord once, with the fewest leaps to it" {
  start: List<Int> =
    each([0, 4, 7], [5, 5, 5], [1, 5, 9], [0, 3, 6, 9], [0, 4, 7, 11], [3, 3, 4, 8, 11])
  expect read_map(open_atlas(start)) == fewest_leaps(start)
}

test "the map is redrawn in full for a new start" {
  tab = open_atlas([0, 4, 7])
  tab.click("Journey")
  tab.click("One more")
  tab.click("Atlas")
  tab.click("Undo")
  expect read_map(tab) == fewest_leaps([0, 4, 7])
  tab.click("Redo")
  expect read_map(tab) == fewest_leaps([0, 4, 7, 2])
}

test "each button is named for its cell, and the last in each row takes the children there" {
  tab = open_atlas([0, 4, 7])
  tab.set_frame_rate(1)
  roots = tab.texts(css("thead th"))[1..]
  cells = tab.texts(css("tbody tr:not(.divider) td"))
  for row, kind in tab.texts(css("tbody th")) {
    columns = List.filled_by(12, column => column).filter(column => cells[row * 12 + column] != "")
    for column in columns {
      button = css("#island-{row}-{column}")
      (chord, count) = (chord_under(kind, roots[column]), cells[row * 12 + column])
      label = tab.name_of(button)
      (name, leaps_away) = label.cut(':')
      expect played_for(name) == chord and leaps_away?.starts_with(" {count} leap") == true
      if column != columns.last() { continue }

      tab.click(button)
      wait(10s)
      expect played_for(chord_shown(tab)) == chord and "{leap_lines(tab).size}" == count
    }
  }
}

// The rows are keyed by their headings, so two that shared one couldn't both be drawn.
test "every shape's heading reads as that shape" {
  for pitches in every_chord() {
    spelling = names.spell(chords.Chord.of(pitches))
    expect chord_under(chart.label(spelling.shape), names.pitch_name(spelling.root)) == pitches
  }
}

test "a button's tint and tip go with its chord, and a row's picture with its shape" {
  tab = open_atlas([0, 4, 7])
  for count in 0..=5 {
    expect Set.of(tab.texts(css(".away-{count}"))) == Set.of(["{count}"])
  }

  expect tab.attribute("A minor: 3 leaps", "data-tip") == "A minor"

  // A sus4 chord's corners are at twelve, five and seven o'clock.
  points = tab.attribute(css("tbody tr:nth-child(3) polygon"), "points") else ""
  expect points.replace(",", "").words().list().map(word => word.to_float()?.round())
    == [0.0, -11.0, 5.0, 9.0, -5.0, 9.0]
}

// Between them, these starts have the longest names of each sort.
test "on a phone, a row's name breaks only between phrases, and stays clear of the chords" {
  set_time_limit(120s)
  tab = open_atlas(
    each([0, 4, 7, 11], [0, 3, 7, 11, 5], [0, 3, 6, 9], [0, 2, 4, 7, 9]).map(pitch => pitch)
  )
  tab.resize(360, 700)
  boxes = tab.bounding_boxes(css(".phrase"))
  edge = tab.bounding_box(css("tbody tr:first-child td:first-of-type")).x
  expect boxes.all(box => box.height < 18.0 and box.x + box.width <= edge + 1.0)
  expect not tab.overflows_horizontally(css(".sea"))
}

test "a name's phrases never leave a number by itself" {
  expect phrases("major 7, no 5") == ["major 7, ", "no 5"]
  expect phrases("minor-major 7") == ["minor-", "major 7"]
  expect phrases("diminished 7") == ["diminished 7"]
}
