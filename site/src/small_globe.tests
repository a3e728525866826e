import test_tabs { BrowserTab, css, open_tab, wait }
import ./helpers { Listener, link_to }
import ./sight { Sight }
import ./speaker { Speaker }

with test_tabs, Speaker = Listener {}

fn rosa(tab: BrowserTab) -> Text? {
  tab.attribute(css(".small-child:has(.child-3)"), "transform")
}

fn are_children_in_sight(tab: BrowserTab, window: (Int, Int)) -> Bool {
  sight = Sight(tab, window, under: ".route, .transport button")
  boxes = tab.bounding_boxes(css(".small-child"))
  boxes.size == 4 and boxes.all(box => box.width > 5.0 and sight.shows(box))
}

test "on a phone, the children are seen to leap during a route or a progression" {
  set_time_limit(120s)
  (width, height) = each((320, 568), (390, 800), (740, 360))
  tab = open_tab(link_to(["A minor 7", "C major"]))
  tab.set_frame_rate(20)
  tab.resize(width, height)
  tab.type("Tempo", "30")
  if each(true, false) {
    tab.click("Atlas")
    tab.click("A minor 7: 1 leap")
  } else {
    tab.focus(css(".progression ol li:last-child button"))
    tab.click("Play")
  }

  // Rosa is in the air for the last 900 ms of the first bar.
  expect rosa(tab) == "rotate(330.0) translate(0 -70.0)"
  wait(1550ms)
  expect rosa(tab) == "rotate(480.0) translate(0 -88.4)"
    and are_children_in_sight(tab, (width, height))
  wait(500ms)
  expect rosa(tab) == "rotate(270.0) translate(0 -70.0)"
    and are_children_in_sight(tab, (width, height))
  expect not tab.overflows_horizontally(css("html"))
    and not tab.overflows_horizontally(css(".transport"))
}

test "there's no small globe for a journey, or in a wide window" {
  tab = open_tab(link_to(["A minor 7"]))
  tab.resize(1280, 800)
  expect not tab.is_visible(css(".small-globe"))
  tab.resize(390, 800)
  expect tab.is_visible(css(".small-globe"))
  tab.click("Journey")
  expect not tab.is_visible(css(".small-globe"))
}
