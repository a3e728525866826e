// Why the search, which counts a chord as soon as it can, keeps to the rule and misses no trip.
part of itinerary

proof fn allowed_leaps_fit(wanted: Progression, start: Places, route: [Leap]) {
  require headway_along(wanted, start, route) is not none
  claim all_fit(route, start.size)

  if route.size > 0 { allowed_leaps_fit(wanted, start, route[..route.size - 1]) }
}

proof fn allowed_all_the_way(wanted: Progression, start: Places, route: [Leap], stop: Int) {
  require headway_along(wanted, start, route) is not none and 0 <= stop <= route.size
  claim headway_along(wanted, start, route[..stop]) is not none

  if stop < route.size {
    allowed_all_the_way(wanted, start, route[..route.size - 1], stop)
  }
}

proof fn one_stop_on(wanted: Progression, trip: Trip, stop: Int) {
  require 0 <= stop <= trip.leaps.size
  claim if stop == 0 {
    headway_along(wanted, trip.start(), trip.leaps[..stop]) == stop_on(wanted, trip.start(), 0)
  }

  claim if stop > 0
      and headway_along(wanted, trip.start(), trip.leaps[..stop - 1]) is some(from)
      and from.places == trip.stops[stop - 1] {
    headway_along(wanted, trip.start(), trip.leaps[..stop])
      == pathfinder.advance(wanted, trip.start(), from, trip.leaps[stop - 1])
  }
}

proof fn no_chords_have_a_way(wanted: Progression, start: Places) {
  require wanted.chords.is_empty()
  claim has_a_way(wanted, start)

  prove Itinerary { trip: Trip.staying_at(start), arrivals: [] }.meets(wanted, start)
}

proof fn stops_follow_the_leaps(trip: Trip, stop: Int) {
  require 0 <= stop <= trip.leaps.size
  claim all_fit(trip.leaps[..stop], trip.start().size)
    and follow(trip.start(), trip.leaps[..stop]) == trip.stops[stop]

  if stop > 0 { stops_follow_the_leaps(trip, stop - 1) }
}

proof fn arrivals_are_in_the_atlas(atlas: Atlas, wanted: Progression, other: Itinerary) {
  claim if other.meets(wanted, atlas.start) {
    every chord in wanted.chords { atlas.routes.has(chord) }
  }

  if other.meets(wanted, atlas.start) {
    prove every turn in 0..wanted.chords.size { atlas.routes.has(wanted.chords[turn]) } by {
      stops_follow_the_leaps(other.trip, other.arrivals[turn])
    }
  }
}

proof fn the_search_allows_it(other: Itinerary, wanted: Progression, start: Places) {
  require other.meets(wanted, start)
  claim finishes(wanted, start, other.trip.leaps)

  the_search_keeps_up(other, wanted, start, other.trip.leaps.size)
}

// The search is never behind another trip's arrivals. With Named chords only, it's never ahead by a
// nameless chord either, so each nameless arrival is still in its turn.
proof fn the_search_keeps_up(other: Itinerary, wanted: Progression, start: Places, stop: Int) {
  require other.meets(wanted, start) and 0 <= stop <= other.trip.leaps.size
  claim headway_along(wanted, start, other.trip.leaps[..stop]) is some(headway)
    and keeps_up(other, wanted, stop, headway)

  if stop > 0 {
    the_search_keeps_up(other, wanted, start, stop - 1)
    if headway_along(wanted, start, other.trip.leaps[..stop - 1]) is some(from) {
      it_keeps_up_for_a_leap(other, wanted, start, stop, from)
    }
  }
}

spec fn keeps_up(other: Itinerary, wanted: Progression, stop: Int, headway: Headway) -> Bool {
  require other.arrivals.size == wanted.chords.size and 0 <= stop < other.trip.stops.size

  headway.places == other.trip.stops[stop]
    and headway.reached <= wanted.chords.size
    and (headway.reached == wanted.chords.size or other.arrivals[headway.reached] > stop)
    and every turn in 0..headway.reached {
      if wanted.is_named_only and not is_named(wanted.chords[turn]) { other.arrivals[turn] <= stop }
    }
}

proof fn it_keeps_up_for_a_leap(
  other: Itinerary,
  wanted: Progression,
  start: Places,
  stop: Int,
  from: Headway,
) {
  require other.meets(wanted, start) and 1 <= stop <= other.trip.leaps.size
  require keeps_up(other, wanted, stop - 1, from)
  claim pathfinder.advance(wanted, start, from, other.trip.leaps[stop - 1]) is some(to)
    and keeps_up(other, wanted, stop, to)

  to = stop_on(wanted, other.trip.stops[stop], from.reached)
  if wanted.is_named_only and not is_named(Chord.of(to.places)) and other.arrivals.has(stop) {
    prove every turn in from.reached..to.reached { other.arrivals[turn] == stop } by {
      repeats_arrive_together(other, wanted, start, from.reached, turn)
    }
  }
}

proof fn repeats_arrive_together(
  other: Itinerary,
  wanted: Progression,
  start: Places,
  first: Int,
  last: Int,
) {
  require other.meets(wanted, start) and 0 <= first <= last < wanted.chords.size
  require every turn in first..=last { wanted.chords[turn] == wanted.chords[first] }
  claim other.arrivals[last] == other.arrivals[first]

  if first < last {
    repeats_arrive_together(other, wanted, start, first, last - 1)
  }
}

// Each leap undoes itself, so the children can take the atlas's route to each chord and retrace it.
spec fn there_and_back_to_each(atlas: Atlas, chords: [Chord]) -> [Leap] {
  last = chords.last() else return []
  route = atlas.routes.get(last) else return []
  there_and_back_to_each(atlas, chords[..chords.size - 1]) + route + retraced(route)
}

spec fn retraced(route: [Leap]) -> [Leap] {
  last = route.last() else return []
  [last] + retraced(route[..route.size - 1])
}

// Whether these leaps end on these places, with at least so many chords reached.
spec fn gets_to(
  wanted: Progression,
  start: Places,
  route: [Leap],
  end: Places,
  reached: Int,
) -> Bool {
  headway_along(wanted, start, route) is some(headway)
    and headway.places == end
    and headway.reached >= reached
}

proof fn each_chord_in_reach_can_be_visited(atlas: Atlas, wanted: Progression, count: Int) {
  require not wanted.is_named_only and 0 <= count <= wanted.chords.size
  require every chord in wanted.chords { atlas.routes.has(chord) }
  claim gets_to(
    wanted,
    atlas.start,
    there_and_back_to_each(atlas, wanted.chords[..count]),
    atlas.start,
    count,
  )

  if count > 0 {
    each_chord_in_reach_can_be_visited(atlas, wanted, count - 1)
    before = there_and_back_to_each(atlas, wanted.chords[..count - 1])
    route = atlas.routes[wanted.chords[count - 1]]
    going_there(wanted, atlas.start, before, route, count - 1)
    coming_back(wanted, atlas.start, before + route, route, count)
  }
}

proof fn going_there(
  wanted: Progression,
  start: Places,
  before: [Leap],
  route: [Leap],
  reached: Int,
) {
  require not wanted.is_named_only and all_fit(route, start.size)
  require gets_to(wanted, start, before, start, reached)
  claim gets_to(wanted, start, before + route, follow(start, route), reached)

  if route.size > 0 {
    going_there(wanted, start, before, route[..route.size - 1], reached)
  }
}

proof fn coming_back(
  wanted: Progression,
  start: Places,
  before: [Leap],
  route: [Leap],
  reached: Int,
) {
  require not wanted.is_named_only and all_fit(route, start.size)
  require gets_to(wanted, start, before, follow(start, route), reached)
  claim gets_to(wanted, start, before + retraced(route), start, reached)
  decreases route.size

  if route.last() is some(last) {
    earlier = route[..route.size - 1]

    // Making the last leap again undoes it.
    leaps.the_same_leap_twice_restores(follow(start, earlier), last)
    coming_back(wanted, start, before + [last], earlier, reached)
  }
}
