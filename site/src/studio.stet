// The plan that's being worked on, and the trip that it leads to.
import ./leaps { Leap }
import ./plan { Plan }
import ./trips { Trip }

pub var plan = Plan {
  start: [0, 4, 7, 11],
  order: [
    Leap { leaper: 3, over: 1 },
    Leap { leaper: 2, over: 0 },
    Leap { leaper: 1, over: 3 },
    Leap { leaper: 0, over: 2 },
  ],
}

pub live trip = Trip.round_and_round(@plan)
