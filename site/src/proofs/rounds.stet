// Why every journey comes home. A round can be undone, so the first way of standing to come up a
// second time has to be the start. There are only so many ways to stand, so one does come up again.
part of rounds

proof fn follow_in_two_parts(start: Places, first: [Leap], second: [Leap]) {
  require all_fit(first, start.size) and all_fit(second, start.size)
  claim follow(start, first + second) == follow(follow(start, first), second)

  if second.size > 0 { follow_in_two_parts(start, first, second[..second.size - 1]) }
}

proof fn one_more_round(plan: Plan, rounds: Int) {
  require rounds >= 0
  claim after_rounds(plan, rounds + 1) == follow(after_rounds(plan, rounds), plan.order)

  follow_in_two_parts(plan.start, plan.order.repeat(rounds), plan.order)
}

// Each leap undoes itself, so the same leaps never bring two different starts together.
proof fn stay_apart(a: Places, b: Places, route: [Leap]) {
  require a.size == b.size and a != b and all_fit(route, a.size)
  claim follow(a, route) != follow(b, route)

  if route.last() is some(last) {
    earlier = route[..route.size - 1]
    stay_apart(a, b, earlier)

    // If the last leap brought them together, making it again couldn't restore them both.
    leaps.the_same_leap_twice_restores(follow(a, earlier), last)
    leaps.the_same_leap_twice_restores(follow(b, earlier), last)
  }
}

proof fn no_repeat_before_home(plan: Plan, early: Int, late: Int) {
  require 0 <= early < late and after_rounds(plan, late - early) != plan.start
  claim after_rounds(plan, early) != after_rounds(plan, late)

  if early > 0 {
    no_repeat_before_home(plan, early - 1, late - 1)
    one_more_round(plan, early - 1)
    stay_apart(after_rounds(plan, early - 1), after_rounds(plan, late - 1), plan.order)
  }
}

proof fn cannot_stay_away(plan: Plan, rounds: Int) {
  require rounds >= 0
  require every round in 1..=rounds { after_rounds(plan, round) != plan.start }
  claim rounds < ways_to_stand

  prove every late in 0..=rounds {
    every early in 0..late {
      serial_number(after_rounds(plan, early)) != serial_number(after_rounds(plan, late))
    }
  } by {
    no_repeat_before_home(plan, early, late)
  }

  pigeonhole_in_range(
    range_list(0, rounds + 1),
    round => serial_number(after_rounds(plan, max(round, 0))),
    0,
    ways_to_stand,
  )
}
