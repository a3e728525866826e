// Why the search misses nothing, and ends.
part of pathfinder

// Whether each route has this many leaps, and makes the headway that it's listed under.
spec fn are_routes(
  wanted: Progression,
  start: Places,
  routes: Map<Headway, Route>,
  size: Int,
) -> Bool {
  every headway, route in routes {
    headway_along(wanted, start, route) == headway and route.size == size
  }
}

spec fn are_numbers(seen: Set<Int>) -> Bool {
  every number in seen { 0 <= number < headway_count }
}

spec fn is_seen(wanted: Progression, start: Places, seen: Set<Int>, headway: Headway) -> Bool {
  is_possible(wanted, start, headway) and seen.has(number_of(headway))
}

// Whether every headway that takes no more than this many leaps has been seen.
spec fn covers(wanted: Progression, start: Places, seen: Set<Int>, depth: Int) -> Bool {
  every route: Route {
    if route.size <= depth and headway_along(wanted, start, route) is some(headway) {
      seen.has(number_of(headway))
    }
  }
}

// Whether this isn't the finish, and all that's one leap on from it has been seen.
spec fn is_ruled_out(wanted: Progression, start: Places, seen: Set<Int>, from: Headway) -> Bool {
  is_possible(wanted, start, from) and not is_finished(wanted, start, from) and every leap: Leap {
    if leap.fits(start.size) and advance(wanted, start, from, leap) is some(to) {
      seen.has(number_of(to))
    }
  }
}

proof fn numbers_differ(child_count: Int) {
  claim every a: Headway {
    every b: Headway {
      if a.places.size == child_count
          and b.places.size == child_count
          and number_of(a) == number_of(b) {
        a == b
      }
    }
  }
}

proof fn only_so_many(seen: Set<Int>) {
  require are_numbers(seen)
  claim seen.size <= headway_count

  pigeonhole_in_range(seen.keys(), number => number, 0, headway_count)
}

proof fn one_leap_further(
  wanted: Progression,
  start: Places,
  known: Set<Int>,
  seen: Set<Int>,
  depth: Int,
) {
  require depth >= 0 and covers(wanted, start, known, depth)
  require every number in known { seen.has(number) }
  require every headway: Headway {
    if is_seen(wanted, start, known, headway) { is_ruled_out(wanted, start, seen, headway) }
  }

  claim covers(wanted, start, seen, depth + 1)
  claim every route: Route {
    if route.size <= depth { not finishes(wanted, start, route) }
  }
}

// Once all that's been seen is ruled out, no series of leaps gets anywhere else.
proof fn nothing_gets_out(wanted: Progression, start: Places, seen: Set<Int>, route: [Leap]) {
  require seen.has(number_of(stop_on(wanted, start, 0)))
  require every headway: Headway {
    if is_seen(wanted, start, seen, headway) { is_ruled_out(wanted, start, seen, headway) }
  }

  claim if headway_along(wanted, start, route) is some(headway) { seen.has(number_of(headway)) }

  if route.size > 0 {
    nothing_gets_out(wanted, start, seen, route[..route.size - 1])
  }
}
