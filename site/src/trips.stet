// A trip is a series of leaps written out, with where everyone stands after each.
import ./leaps { Leap, Places, after, all_fit, follow }
import ./plan { Plan }
import ./rounds { rounds_until_home }

pub type Trip { pub readonly stops: List<Places>, pub readonly leaps: List<Leap> }
  // Each stop is one true leap on from the stop before it.
  claim @stops.size == @leaps.size + 1
  claim every at, leap in @leaps {
    leap.fits(@stops[at].size) and @stops[at + 1] == after(@stops[at], leap)
  }

pub fn Trip.start(self) -> Places { @stops[0] }

pub fn Trip.end(self) -> Places {
  claim @stops.last() == result

  @stops[@stops.size - 1]
}

pub fn Trip.staying_at(start: Places) -> Trip { Trip { stops: [start], leaps: [] } }

pub fn Trip.along(start: Places, route: [Leap]) -> Trip {
  proved require all_fit(route, start.size)
  claim result.start() == start and result.leaps == route
  claim result.end() == follow(start, route)

  var trip = Trip.staying_at(start)
  for at, leap in route {
    invariant trip.end() == follow(start, route[..at])

    trip.add(leap)
  }

  trip
}

// Repeats the plan's order until a round of it ends with everyone back where they started.
pub fn Trip.round_and_round(plan: Plan) -> Trip {
  claim result.start() == plan.start and result.end() == plan.start
  claim result.leaps == plan.order.repeat(rounds_until_home(plan))
  claim never panics except [prelude.Slice.repeat]  // The prover can't rule out a panic in there.
  claim terminates

  Trip.along(plan.start, plan.order.repeat(rounds_until_home(plan)))
}

fn Trip.add(edit self, leap: Leap) {
  require leap.fits(@end().size)

  @stops.push(after(@end(), leap))
  @leaps.push(leap)
}
