// However the leaps are ordered, repeating them brings everyone home in the end.
import ./leaps { Leap, Places, after, all_fit, follow, serial_number, ways_to_stand }
import ./plan { Plan }

part proofs/rounds

pub spec fn after_rounds(plan: Plan, rounds: Int) -> Places {
  require rounds >= 0
  claim result.size == plan.start.size

  follow(plan.start, plan.order.repeat(rounds))
}

pub fn rounds_until_home(plan: Plan) -> Int {
  claim terminates
  claim result >= 1 and after_rounds(plan, result) == plan.start
  claim every sooner in 1..result { after_rounds(plan, sooner) != plan.start }

  var places = play_round(plan.start, plan.order), rounds = 1
  proof one_more_round(plan, 0)
  while places != plan.start {
    invariant 1 <= rounds <= ways_to_stand and places == after_rounds(plan, rounds)
    decreases ways_to_stand - rounds

    proof cannot_stay_away(plan, rounds)
    proof one_more_round(plan, rounds)
    places = play_round(places, plan.order)
    rounds += 1
  }

  rounds
}

fn play_round(start: Places, order: [Leap]) -> Places {
  proved require all_fit(order, start.size)
  claim result == follow(start, order)

  var places = start
  for leap in order { places = after(places, leap) }

  places
}
