test "C major rolls up and back down" {
  expect arpeggio([0, 4, 7], :rolling) == [60, 64, 67, 72, 76, 72, 67, 64]
}

test "a falling arpeggio goes from the top to the bottom" {
  expect arpeggio([0, 4, 7, 11, 2], :falling) == [74, 71, 67, 64, 71, 67, 64, 60]
}

test "a rising arpeggio climbs twice, and a rippling one goes up in skips" {
  expect arpeggio([0, 4, 7, 11, 2], :rising) == [60, 64, 67, 71, 64, 67, 71, 74]
  expect arpeggio([0, 4, 7, 11, 2], :rippling) == [60, 67, 64, 71, 67, 74, 71, 64]
}

test "a leap leaves the other children's keys alone" (places: [Pitch; 5], leap: leaps.Leap) {
  landed = ladder(leaps.after(places, leap))
  expect ladder(places).all(key => landed.has(key) or pitch_of(key) == places[leap.leaper])
}
