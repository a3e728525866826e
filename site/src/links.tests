test "a plan is written as its pitches and initials" {
  expect write_plan(Plan { start: [0, 11, 7], order: [Leap { leaper: 2, over: 0 }] }) == "0.11.7-PM"
}

test "every plan reads back as it was written" (start: Places, any_leaps: List<Leap>) {
  order = any_leaps.filter(leap => leap.fits(start.size))
  plan = Plan { start, order: order[..min(order.size, longest_order)] }
  expect read_plan(write_plan(plan)) == plan
}

test "text that isn't an allowed plan is refused" {
  too_long = "0.4.7-MJ{".MJ".repeat(12)}"
  for text in [
    "",
    "0.4",
    "0.1.2.3.4.5",
    "0.4.12",
    "0.4.x",
    "0.4.7-MM",
    "0.4.7-MR",
    "0.4.7-é",
    too_long,
  ] {
    expect read_plan(text) is none and read_sketch(text) is none
  }
}

test "a progression follows the plan, and without one the link is as it always was" {
  plan = Plan { start: [0, 4, 7], order: [Leap { leaper: 0, over: 1 }] }
  chords: List<Chord> = [Chord.of([9, 0, 4]), Chord.of([11])]
  expect write_sketch(Sketch { plan }) == "0.4.7-MJ" and read_sketch("0.4.7-MJ") == Sketch { plan }
  expect write_sketch(Sketch { plan, progression: Progression { chords, comes_home: true } })
    == "0.4.7-MJ_0.4.9_11_home"
  expect write_sketch(Sketch { plan, progression: Progression { is_named_only: true } })
    == "0.4.7-MJ_named"
}

test "every sketch reads back as it was written" (
  start: Places,
  any_leaps: [Leap; 6],
  stood_on: List<Places>,
  comes_home: Bool,
  is_named_only: Bool,
) {
  chords = stood_on[..min(stood_on.size, most_chords)].map(places => Chord.of(places))
  sketch = Sketch {
    plan: Plan { start, order: any_leaps.filter(leap => leap.fits(start.size)) },
    progression: Progression { chords, comes_home, is_named_only },
  }

  expect read_sketch(write_sketch(sketch)) == sketch
}

test "a damaged progression is refused, and its plan with it" {
  expect read_sketch("0.4.7{"_0.4.9".repeat(8)}_home_named") is not none
  for ending in [
    "_",
    "_0.4.",
    "_0.4.12",
    "_4.0.9",
    "_0.0.4",
    "_0.1.2.3.4.5",
    "_0.4__0.4",
    "_hom",
    "_home_0.4",
    "_home_home",
    "_named_home",
    "_0.4.9".repeat(9),
  ] {
    expect read_sketch("0.4.7{ending}") is none
  }

  expect read_sketch("_0.4.9") is none and read_sketch("0.4.7-MR_0.4.9") is none
}
