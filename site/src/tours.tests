import test_tabs { css, open_tab, wait }
import ./helpers { Listener, choose_tour, chord_shown }
import ./speaker { Speaker }

fn chords_on(tour: Tour) -> List<Text> {
  Trip.round_and_round(tour.plan()).stops[1..].map(places => names.chord_name(places))
}

test "each tour is what its summary says" {
  thirds = chords_on(:thirds)
  expect thirds.size == 24 and Set.of(thirds).size == 24
  expect thirds.all(name => name.ends_with("major 7") or name.ends_with("minor 7"))
  expect chords_on(:stairs).filter(name => name.ends_with("major"))[..2] == ["D major", "E major"]
  expect chords_on(:cloud)[..4] == ["D 7sus4", "D minor 7", "G 7sus4", "G minor 7"]
  expect chords_on(:lanterns)[..3] == ["E minor 7", "E 7sus4", "D 6/9"]
  expect chords_on(:attic).all(name => name.contains("diminished") or name.contains("minor third"))
  expect chords_on(:long_way).size == 560 and Tour.long_way.plan().order.size == 7
}

test "a surprise gives each child a leap" (start: Places, seed: Int) {
  plan = surprise(start.size, seed)
  expect plan.start.size == start.size
  expect plan.order.size == start.size
    and Set.of(plan.order.map(leap => leap.leaper)).size == start.size
}

test "a tour plays at once, and can be undone" with test_tabs, Speaker = Listener {} {
  tab = open_tab("/")
  choose_tour(tab, "Up the stairs")
  wait(2s)
  expect chord_shown(tab) == "E minor 7, no 5" and tab.is_visible("Pause")
  tab.click("Undo")
  expect chord_shown(tab) == "C major 7"
}

test "each surprise is another plan" with test_tabs, Speaker = Listener {} {
  tab = open_tab("/")
  var addresses = Set<Text>()
  for _ in 0..3 {
    choose_tour(tab, "Surprise me")
    addresses.add(tab.address())
  }

  expect addresses.size == 3
}
