// Works out how much of something can be seen, from the boxes that the page has laid out.
import test_tabs { BoundingBox, BrowserTab, css }

// A thing is seen where it's inside all of the frames, and under none of the covers.
pub type Sight { frames: List<BoundingBox>, covers: List<BoundingBox> }

// The window is always a frame. `under` is a selector for the covers, and `inside` for more frames.
pub fn Sight.new(tab: BrowserTab, window: (Int, Int), under: Str, inside: Str? = none) -> Sight {
  var frames: List<BoundingBox> = [
    BoundingBox { x: 0.0, y: 0.0, width: F64(window.0), height: F64(window.1) },
  ]
  if inside is some(selector) { frames.append(tab.bounding_boxes(css(selector))) }
  covers = if tab.count(css(under)) == 0 { [] } else { tab.bounding_boxes(css(under)) }
  Sight { frames, covers }
}

// How many pixels of a box can't be seen at its top, at its bottom, and at either side.
pub data Hidden { above: F64 = 0.0, below: F64 = 0.0, aside: F64 = 0.0 }

pub fn Hidden.most(self) -> F64 { max(max(@above, @below), @aside) }

// Whatever floats rests at the window's foot, so a cover hides a box from below.
pub fn Sight.hidden_parts(self, box: BoundingBox) -> Hidden {
  (right, bottom) = (box.x + box.width, box.y + box.height)
  var hidden = Hidden {}
  for frame in @frames {
    hidden.above = max(hidden.above, frame.y - box.y)
    hidden.below = max(hidden.below, bottom - (frame.y + frame.height))
    hidden.aside = max(hidden.aside, max(frame.x - box.x, right - (frame.x + frame.width)))
  }

  for cover in @covers {
    if cover.overlaps(box) { hidden.below = max(hidden.below, bottom - cover.y) }
  }

  hidden
}

pub fn Sight.shows(self, box: BoundingBox) -> Bool { @hidden_parts(box).most() == 0.0 }

test "a box is out of sight if it's past any edge of a frame, or under a cover" {
  square = BoundingBox { x: 0.0, y: 0.0, width: 10.0, height: 10.0 }
  sight = Sight {
    frames: [BoundingBox { ..square, width: 100.0, height: 100.0 }],
    covers: [BoundingBox { ..square, x: 50.0, y: 90.0 }],
  }

  (x, y, hidden) = each(
    (0.0, 0.0, Hidden {}),
    (90.0, 90.0, Hidden {}),
    (0.0, -2.0, Hidden { above: 2.0 }),
    (0.0, 93.0, Hidden { below: 3.0 }),
    (-4.0, 0.0, Hidden { aside: 4.0 }),
    (95.0, 0.0, Hidden { aside: 5.0 }),
    (45.0, 86.0, Hidden { below: 6.0 }),
  )
  box = BoundingBox { ..square, x, y }
  expect sight.hidden_parts(box) == hidden and sight.shows(box) == (hidden == Hidden {})
}
