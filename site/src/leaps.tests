const first_over_second = Leap { leaper: 0, over: 1 }

test "a leaper lands equally far beyond" {
  expect after([0, 4, 7], first_over_second) == [8, 4, 7]
  expect after([0, 4, 7], Leap { leaper: 2, over: 1 }) == [0, 4, 1]
}

test "a leap wraps at twelve, either way round" {
  expect after([7, 11, 2], first_over_second) == [3, 11, 2]
  expect after([4, 0, 7], first_over_second) == [8, 0, 7]
}

test "a leap over a child on the same pitch, or straight opposite, lands where it began" {
  expect after([5, 5, 7], first_over_second) == [5, 5, 7]
  expect after([1, 7, 2], first_over_second) == [1, 7, 2]
}

test "each child can leap over each of the others" {
  expect [3, 4, 5].map(count => possible_leaps(count).size) == [6, 12, 20]
}
