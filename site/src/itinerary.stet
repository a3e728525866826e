// What the page says about a progression: its trip, or else what's in the way.
import ./atlas { Atlas }
import ./chords { Chord }
import ./leaps { Leap, Places, all_fit, follow }
import ./names { is_named }
import ./pathfinder { Headway, Ramble, find_route, finishes, headway_along, stop_on }
import ./progression { Progression }
import ./trips { Trip }

part proofs/itinerary

// Each chord of the progression has an arrival, which is the stop where it's reached.
pub data Itinerary { trip: Trip, arrivals: List<Size> }

// This is the rule for a progression's trip, whoever plans it. A Trip is always made of true leaps.
spec fn Itinerary.meets(self, wanted: Progression, start: Places) -> Bool {
  @trip.start() == start
    and @arrivals.size == wanted.chords.size
    and are_in_turn(@arrivals, wanted.chords, @trip.stops)
    and (if wanted.comes_home { @trip.end() == start })
    and (if wanted.is_named_only {
      every stop in 1..@trip.stops.size {
        is_named(Chord.of(@trip.stops[stop]))
          or @arrivals.has(stop)
          or (wanted.comes_home and stop == @trip.leaps.size)
      }
    })
}

// Whether each arrival is on its chord, and in order. A chord that the children are already on
// takes no leap.
spec fn are_in_turn(arrivals: [Size], chords: [Chord], stops: [Places]) -> Bool {
  arrivals.size <= chords.size
    and (every turn, stop in arrivals {
      stop < stops.size and Chord.of(stops[stop]) == chords[turn]
    })
    and (every turn, stop in arrivals {
      every earlier in 0..turn { arrivals[earlier] <= stop }
    })
    and (every turn in 1..arrivals.size {
      if chords[turn] == chords[turn - 1] { arrivals[turn] == arrivals[turn - 1] }
    })
    and (if arrivals.size > 0 and chords[0] == Chord.of(stops[0]) { arrivals[0] == 0 })
}

spec fn has_a_way(wanted: Progression, start: Places) -> Bool {
  any itinerary: Itinerary { itinerary.meets(wanted, start) }
}

pub type Outlook = ready(Itinerary) | out_of_reach | chord_blocked(turn: Size) | home_blocked

pub fn outlook(atlas: Atlas, wanted: Progression) -> Outlook {
  claim if result is :ready(found) { found.meets(wanted, atlas.start) }

  // If any trip meets the progression, there's one on offer, and it's no longer.
  claim every other: Itinerary {
    if other.meets(wanted, atlas.start) {
      result is :ready(found) and found.trip.leaps.size <= other.trip.leaps.size
    }
  }

  claim (result is :out_of_reach) == any chord in wanted.chords { not atlas.routes.has(chord) }

  // With that switch off, chords that are in reach always have a way.
  claim if result is :chord_blocked(_) | :home_blocked { wanted.is_named_only }

  // What's said to be blocked is the first thing that is.
  claim if result is :chord_blocked(turn) {
    turn < wanted.chords.size
      and has_a_way(wanted.first(turn), atlas.start)
      and not has_a_way(wanted.first(turn + 1), atlas.start)
  }

  claim if result is :home_blocked {
    wanted.comes_home and has_a_way(wanted.first(wanted.chords.size), atlas.start)
  }

  claim never panics
  claim terminates

  if wanted.chords.any(chord => not atlas.routes.has(chord)) {
    prove every other: Itinerary { not other.meets(wanted, atlas.start) } by {
      arrivals_are_in_the_atlas(atlas, wanted, other)
    }

    return :out_of_reach
  }

  proof if not wanted.is_named_only {
    each_chord_in_reach_can_be_visited(atlas, wanted, wanted.chords.size)
  }

  if shortest(wanted, atlas.start) is some(found) { return :ready(found) }

  proof no_chords_have_a_way(wanted.first(0), atlas.start)
  for turn in 0..wanted.chords.size {
    // Every chord before this one can be got through.
    invariant has_a_way(wanted.first(turn), atlas.start)

    if shortest(wanted.first(turn + 1), atlas.start) is none { return :chord_blocked(turn) }
  }

  :home_blocked
}

fn shortest(wanted: Progression, start: Places) -> Itinerary? {
  claim if result is some(found) { found.meets(wanted, start) }
  claim every other: Ramble {
    if finishes(wanted, start, other.leaps) { result is not none }
  }

  claim every other: Itinerary {
    if other.meets(wanted, start) {
      result is some(found) and found.trip.leaps.size <= other.trip.leaps.size
    }
  }

  prove every other: Itinerary {
    if other.meets(wanted, start) { finishes(wanted, start, other.trip.leaps) }
  } by {
    the_search_allows_it(other, wanted, start)
  }

  route = try find_route(wanted, start)
  proof allowed_leaps_fit(wanted, start, route)
  trip = Trip.along(start, route)
  Itinerary { arrivals: arrivals_along(trip, wanted), trip }
}

fn arrivals_along(trip: Trip, wanted: Progression) -> List<Size> {
  proved require finishes(wanted, trip.start(), trip.leaps)
  proved require every stop in 0..trip.leaps.size {
    not finishes(wanted, trip.start(), trip.leaps[..stop])
  }

  claim Itinerary { trip, arrivals: result }.meets(wanted, trip.start())

  var arrivals = List<Size>()
  for stop, places in trip.stops {
    invariant are_in_turn(arrivals, wanted.chords, trip.stops)
    invariant every arrival in arrivals { arrival < stop }
    invariant if stop > 0 {
      headway_along(wanted, trip.start(), trip.leaps[..stop - 1]) is some(headway)
        and headway.reached == arrivals.size
        and headway.places == trip.stops[stop - 1]
    }

    invariant if stop > 0 and arrivals.size < wanted.chords.size {
      wanted.chords[arrivals.size]
        != if arrivals.size == 0 {
          Chord.of(trip.start())
        } else {
          wanted.chords[arrivals.size - 1]
        }
    }

    invariant every passed in 1..stop {
      not wanted.is_named_only
        or is_named(Chord.of(trip.stops[passed]))
        or arrivals.has(passed)
        or (wanted.comes_home and passed == trip.leaps.size)
    }

    proof allowed_all_the_way(wanted, trip.start(), trip.leaps, stop)
    proof one_stop_on(wanted, trip, stop)
    arrivals.grow_by(stop_on(wanted, places, arrivals.size).reached - arrivals.size, stop)
  }

  arrivals
}
