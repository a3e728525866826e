const a = Leap { leaper: 0, over: 1 }
const b = Leap { leaper: 3, over: 2 }
const c = Leap { leaper: 1, over: 3 }
const sample = Plan { start: [0, 4, 7, 5], order: [a, b, c, a] }

test "one child's start is changed" { expect sample.with_start(2, 9).start == [0, 4, 9, 5] }

test "leaps are added at the end, removed and moved" {
  expect sample.with_leap(b).order == [a, b, c, a, b]
  expect sample.without_leap(1).order == [a, c, a]
  expect sample.with_leap_moved(0, 2).order == [b, c, a, a]
  expect sample.with_leap_moved(2, 0).order == [c, a, b, a]
}

test "a newcomer passes over pitches that are taken" {
  expect sample.with_another_child().start == [0, 4, 7, 5, 2]
}

test "a child who leaves takes their leaps along, whichever side they were on" {
  expect sample.without_last_child() == Plan { start: [0, 4, 7], order: [a, a] }
}

// The claims say that the pitch is free, but not that the search for it ends.
test "there's always a pitch for a newcomer" {
  for at in 0..12 * 12 * 12 * 12 {
    four = [1, 12, 144, 1728].map(digit => leaps.wrap(at / digit))
    for start in [four[..3], four[..]] {
      expect Plan { start, order: [] }.with_another_child().start.size == start.size + 1
    }
  }
}
