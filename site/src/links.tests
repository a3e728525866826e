test "a plan is written as its pitches and initials" {
  expect write(Plan { start: [0, 11, 7], order: [Leap { leaper: 2, over: 0 }] }) == "0.11.7-PM"
}

test "every plan reads back as it was written" (start: Places, any_leaps: List<Leap>) {
  order = any_leaps.filter(leap => leap.fits(start.size))
  plan = Plan { start, order: order[..min(order.size, longest_order)] }
  expect read(write(plan)) == plan
}

test "text that isn't an allowed plan is refused" {
  too_long = "0.4.7-MJ{".MJ".repeat(12)}"
  for text in [
    "",
    "0.4",
    "0.1.2.3.4.5",
    "0.4.12",
    "0.4.x",
    "0.4.7-MM",
    "0.4.7-MR",
    "0.4.7-é",
    too_long,
  ] {
    expect read(text) is none
  }
}
